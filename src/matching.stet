// Finds the clock roughly, by matching the recorder's landmarks with the signals'. Times are in
// seconds.
//
// The clocks may be any distance apart, so the search doesn't scan offsets. It takes a recorded
// landmark as an anchor, supposes that it's each signal landmark of the same event in turn, and
// tries those guesses on more and more of the log, keeping only the best as it goes.
import ./dropouts
import ./inspection { Pair }
import ./landmarks { Event, Landmark }
import ./lines { Line }
import ./units { Span, in_seconds }

// The recorder may hold much else besides the test, and none of that counts in `share` or `doubt`.
pub data Match {
  lines: List<Line>,    // the best, and then any different ones that are about as good
  guesses: List<Line>,  // every line that was tried to the end, best first
  resolution: F64,      // how far apart two lines have to be to count as different
  share: F64,           // of all landmarks, how many line up, from 0 to 1
  doubt: F64,           // that of a typical landmark, on the channel where it's largest
  clues: Clues,
}

// A recorded landmark. `channel` is where `Clues` keeps its channel, and `targets` is where it
// keeps the signal's times for the same event. Each channel's weights add up to at most 1, so that
// a busy channel can't outvote the others.
pub data Clue { time: F64, doubt: F64, weight: F64, channel: Int, targets: Int }

// A channel whose signal has landmarks. The recorded ones are in order of time.
data ChannelMarks { fed_count: Int, fed_events: Set<Event>, stored: List<Landmark> }

pub type Clues {
  pub readonly all: List<Clue>,
  pub readonly targets: List<List<F64>>,
  channels: List<ChannelMarks>,
  pub readonly tested: Span,
  pub readonly blind_spot: F64? = none,  // the longest period of a channel that may miss a state
}

// The variances say how far off the line may be, at its `recorder_time` and in its slope.
data Guess { line: Line, time_variance: F64, slope_variance: F64, score: F64 = 0.0 }

const plausible_drift = 0.01
const parts_per_stretch = 4
const max_lines = 32

// How many clues each round may try, over all of its guesses.
const round_budget = 40_000

// Returns none if the logs have no event in common.
pub fn find(pairs: [Pair]) -> Match? {
  clues = gather_clues(pairs)
  guesses = clues.anchors()
    .flat_map(anchor => clues.grow_from(anchor))
    .sorted_by(guess => clues.rank(guess))
  best = try guesses.first()

  resolution = 2.0 * median(clues.all.map(clue => clue.doubt))
  var lines = List<Line>()
  for guess in guesses {
    if guess.score < 0.9 * best.score or lines.size == max_lines { break }
    is_new = lines.all(
      line => (line.at(guess.line.recorder_time) - guess.line.bench_time).abs() > resolution
    )
    if is_new { lines.push(guess.line) }
  }

  Match {
    lines,
    guesses: guesses.map(guess => guess.line),
    resolution,
    share: clues.share(best.line),
    doubt: clues.doubt(best.line),
    clues,
  }
}

fn median(numbers: [F64]) -> F64 { numbers.sorted()[numbers.size / 2] }

// Of guesses that fit equally well, as they do when a signal repeats, the best puts the most of the
// recording inside the test, or else has the clocks closest together.
fn Clues.rank(self, guess: Guess) -> (F64, Int, F64) {
  line = guess.line
  inside = @all.partition_point(clue => line.at(clue.time) <= in_seconds(@tested.end))
    - @all.partition_point(clue => line.at(clue.time) < in_seconds(@tested.start))
  (-guess.score.round_to(9), -inside, (line.recorder_time - line.bench_time).abs())
}

fn gather_clues(pairs: [Pair]) -> Clues {
  var clues = Clues { all: [], targets: [], channels: [], tested: inspection.tested_span(pairs) }
  for pair in pairs { clues.add_channel(pair) }
  clues.all.sort_by(clue => clue.time)
  clues
}

fn Clues.add_channel(edit self, pair: Pair) {
  fed = landmarks.find(pair.signal, pair.signal.samples)
  if fed.is_empty() { return }

  period = in_seconds(dropouts.period_of(pair.signal.channel, pair.recorded, pair.signal.span))
  if landmarks.has_brief_value(pair.signal, fed, period) {
    @blind_spot = max(period, @blind_spot else 0.0)
  }

  var positions = Map<Event, Int>()
  for landmark in (fed + landmarks.shortcuts(fed, period)).sorted_by(landmark => landmark.time) {
    position = positions.get_or_insert(landmark.event, @targets.size)
    if position == @targets.size { @targets.push([]) }
    @targets[position].push(landmark.time)
  }

  stored = landmarks.find(pair.signal, pair.recorded.samples).sorted_by(landmark => landmark.time)
  channel = @channels.size
  weight = 1.0 / F64(max(fed.size, stored.size))
  for landmark in stored {
    targets = positions.get(landmark.event) else continue

    // The recorder only sees a new state at its next sample, which is half a step late on average.
    delay = if landmark.event is :switches(_, _) { landmark.doubt / 2.0 } else { 0.0 }
    @all.push(Clue { time: landmark.time - delay, doubt: landmark.doubt, weight, channel, targets })
  }

  @channels.push(ChannelMarks { fed_count: fed.size, fed_events: Set.of(positions.keys()), stored })
}

// Returns the recorded landmarks that the line puts inside the test.
fn ChannelMarks.inside(self, line: Line, tested: Span) -> [Landmark] {
  later = @stored[@stored.partition_point(mark => line.at(mark.time) < in_seconds(tested.start))..]
  later[..later.partition_point(mark => line.at(mark.time) <= in_seconds(tested.end))]
}

fn Clues.share(self, line: Line) -> F64 {
  counts = @channels.map(channel => max(channel.fed_count, channel.inside(line, @tested).size))
  total =
    @all.sum(clue => if @lines_up(line, clue) { 1.0 / F64(counts[clue.channel]) } else { 0.0 })
  total / F64(@channels.size)
}

fn Clues.doubt(self, line: Line) -> F64 {
  var largest = 0.0
  for channel in @channels {
    if channel.stored.is_empty() { continue }
    inside = channel.inside(line, @tested)
    seen = if inside.is_empty() { channel.stored[..] } else { inside }

    // A jump that the signal never made, as when it's unplugged, doesn't make the line more exact.
    fed = seen.filter(landmark => channel.fed_events.has(landmark.event))
    typical = if fed.is_empty() { seen } else { fed[..] }
    largest = max(largest, median(typical.map(landmark => landmark.doubt)))
  }

  largest
}

// Returns the clues that could be in the test if this time is, even on a clock that gains a half.
fn Clues.around(self, time: F64) -> [Clue] {
  reach = 1.5 * in_seconds(@tested.length())
  later = @all[@all.partition_point(clue => clue.time < time - reach)..]
  later[..later.partition_point(clue => clue.time <= time + reach)]
}

// The test may be anywhere in the recording, so each stretch of half its length gets anchors.
fn Clues.anchors(self) -> List<Clue> {
  length = in_seconds(@tested.length()) / 2.0
  var anchors = List<Clue>()
  for stretch in @all.chunks_by(clue => ((clue.time - @all[0].time) / length).floor()) {
    anchors.append(@anchors_among(stretch))
  }

  anchors
}

// Rare events make the best anchors. But a faulty channel may have all of those, and nearly all of
// the other clues too, so the channels also take turns.
fn Clues.anchors_among(self, stretch: [Clue]) -> List<Clue> {
  groups = stretch.group_by(clue => clue.channel).values()
  var anchors = List<Clue>()
  for part in 0..parts_per_stretch {
    anchors.push_unique(@rarest_in_part(stretch, part))
    anchors.push_unique(@rarest_in_part(groups[groups.size * part / parts_per_stretch], part))
  }

  anchors
}

fn Clues.rarest_in_part(self, clues: [Clue], part: Int) -> Clue {
  start = clues.size * part / parts_per_stretch
  end = (clues.size * (part + 1)).ceil_div(parts_per_stretch)
  clues[start..end].min_by(clue => @targets[clue.targets].size) else panic("no part is empty")
}

fn Clues.grow_from(self, anchor: Clue) -> List<Guess> {
  var guesses = @targets[anchor.targets].map(bench_time => Guess {
    line: Line { recorder_time: anchor.time, bench_time, slope: 1.0 },
    time_variance: anchor.variance(),
    slope_variance: plausible_drift.powi(2),
  })

  candidates = @around(anchor.time)
  middle = candidates.partition_point(clue => clue.time < anchor.time)
  var reach = 8
  loop {
    nearby = candidates[max(middle - reach, 0)..min(middle + reach + 1, candidates.size)]
    for edit guess in guesses {
      guess = @refit(@refit(guess, nearby), nearby)
      guess.score = @score(guess.line, nearby)
    }

    if nearby.size == candidates.size { return guesses }
    reach *= 2
    guesses.sort_by(guess => @rank(guess))
    guesses.truncate(max(round_budget / (2 * reach), 2))
  }
}

// This is the variance of a time that's equally likely to be anywhere between the samples.
fn Clue.variance(self) -> F64 { @doubt * @doubt / 12.0 }

// Returns how long after the line's answer the nearest signal landmark of the same event is.
fn Clues.miss(self, line: Line, clue: Clue) -> F64 {
  times = @targets[clue.targets]
  predicted = line.at(clue.time)
  next = min(times.partition_point(time => time < predicted), times.size - 1)
  (early, late) = (times[max(next - 1, 0)] - predicted, times[next] - predicted)
  if early.abs() < late.abs() { early } else { late }
}

fn Clues.lines_up(self, line: Line, clue: Clue) -> Bool { @miss(line, clue).abs() <= clue.doubt }

fn Clues.score(self, line: Line, nearby: [Clue]) -> F64 {
  nearby.sum(clue => if @lines_up(line, clue) { clue.weight } else { 0.0 })
}

// One round of weighted least squares, which trusts a clue less the more it surprises the guess.
fn Clues.refit(self, guess: Guess, nearby: [Clue]) -> Guess {
  line = guess.line
  var total = 0.0, sum_x = 0.0, sum_y = 0.0, sum_xx = 0.0, sum_xy = 0.0
  for clue in nearby {
    (x, y) = (clue.time - line.recorder_time, @miss(line, clue))
    surprise = y * y / (clue.variance() + guess.time_variance + x * x * guess.slope_variance)
    if surprise > 9.0 { continue }

    weight = 1.0 / (clue.variance() * (1.0 + surprise))
    total += weight
    sum_x += weight * x
    sum_y += weight * y
    sum_xx += weight * x * x
    sum_xy += weight * x * y
  }

  if total == 0.0 { return guess }

  // `prior` pulls the slope toward 1, so that a few clues close together can't suggest a wild
  // drift.
  prior = 1.0 / plausible_drift.powi(2)
  spread = max(sum_xx - sum_x * sum_x / total, 0.0) + prior
  tilt = (sum_xy - sum_x * sum_y / total + prior * (1.0 - line.slope)) / spread
  center = line.recorder_time + sum_x / total
  Guess {
    line: Line {
      recorder_time: center,
      bench_time: line.at(center) + sum_y / total,
      slope: line.slope + tilt,
    },
    time_variance: 1.0 / total,
    slope_variance: 1.0 / spread,
  }
}
