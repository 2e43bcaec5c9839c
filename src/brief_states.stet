// If a state can fall between two samples, the true line may line up fewer landmarks than a wrong
// one does, or none. So a recorder that may have missed a brief state isn't failed until the other
// lines have been searched for a flawless clock. That's one with a plausible drift, under which
// there's no gap, and no sample is wrong even with no slack.
import ./clocks { Correction }
import ./edges { Edges }
import ./fitting { Witness }
import ./inspection { Pair }
import ./lines { Line }
import ./matching { Clues, Match }
import ./placements
import ./polls { Poll }
import ./regions { Best, Region }
import ./signals { checked_span }
import ./units { Span, in_seconds }
import ./verdicts { Choice }

// Returns none if the recorder may be sound and have missed every change, which leaves no clock to
// go by.
pub fn reconsider(voted: Choice, pairs: [Pair], found: Match, everyone: [Witness]) -> Choice? {
  proved require every pair in pairs { pair.recorded.is_in_order() }

  doubt = found.clues.blind_spot else return voted
  if inspection_upholds(pairs, voted.clock) { return voted }

  long_shots = found.guesses + lines_after_silence(found.clues)
  around = find_flawless(pairs, long_shots, doubt) else {
    may_be_sound = find_flawless(pairs, lines_in_lulls(pairs, found), doubt) is not none
    return if may_be_sound { none } else { voted }
  }

  var poll = Poll(pairs, around)
  clock = verdicts.choose(verdicts.reach(edit poll, everyone), everyone, around.pivot).clock
  if inspection_upholds(pairs, clock) { Choice { clock, is_in_doubt: true } } else { voted }
}

// Returns true if the report would have no finding under this clock. A channel that's too slow
// doesn't count, unless a large drift may have made it so.
fn inspection_upholds(pairs: [Pair], clock: Correction) -> Bool {
  proved require every pair in pairs { pair.recorded.is_in_order() }

  inspection.inspect(pairs, clock).all(strip => {
    strip.episodes.is_empty()
      and strip.dropouts.all(dropout => dropout is :too_slow(_) and clock.is_plausible())
  })
}

const long_silences = 16.0  // how many fit in the test

// A busy flight right beside a quiet test may get all of the match's anchors. So these lines go by
// the clue that ends each long silence.
fn lines_after_silence(clues: Clues) -> List<Line> {
  long_silence = in_seconds(clues.tested.length()) / long_silences
  var lines = List<Line>()
  for at in 1..clues.all.size {
    clue = clues.all[at]
    if clue.time - clues.all[at - 1].time < long_silence { continue }
    for bench_time in clues.targets[clue.targets] {
      lines.push(Line { recorder_time: clue.time, bench_time, slope: 1.0 })
    }
  }

  lines
}

// These lines put the test where the recorder stored none of its events.
fn lines_in_lulls(pairs: [Pair], found: Match) -> List<Line> {
  first = pairs.filter_map(pair => pair.recorded.samples.first()?.time).min() else return []
  last = pairs.filter_map(pair => pair.recorded.samples.last()?.time).max() else return []
  times = [in_seconds(first)] + found.clues.all.map(clue => clue.time) + [in_seconds(last)]
  tested = found.clues.tested
  bench_time = in_seconds(tested.start + tested.length() / 2)
  var lines = List<Line>()
  for at in 1..times.size {
    if times[at] - times[at - 1] + found.resolution < in_seconds(tested.length()) { continue }
    lines.push(Line { recorder_time: (times[at - 1] + times[at]) / 2.0, bench_time, slope: 1.0 })
  }

  lines
}

// A channel's sample that was wrong under some clock, or had a dropout before it. The position may
// also be the end of the log.
data Snag { channel: Int, position: Int }

// A flawless clock may be in a very narrow range, as when one sample has to land in a brief state,
// and the rest have to miss others. The search finds a clock that avoids the snags so far, and then
// a snag under that clock, until there's no such clock or no snag. So most lines are ruled out by a
// few samples.
type Search { pairs: [Pair], edges: List<Edges>, tested: Span, snags: List<Snag> = [] }

const max_snags = 200

// A real fault tends to rule out the next region too, so that one starts with the last few snags.
const kept_snags = 4

// Returns the surroundings of the first line that has a flawless clock, centered on that clock.
fn find_flawless(pairs: [Pair], lines: [Line], doubt: F64) -> Region? {
  tested = inspection.tested_span(pairs)
  candidates = lines.filter_map(line => line.surroundings(doubt, tested))
  likeliest = try candidates.first()
  var edges = List<Edges>()
  for pair in pairs { edges.push(Edges(pair, likeliest)) }

  var search = Search { pairs, edges, tested }
  for around in candidates {
    if search.find_clock(around) is some(center) { return Region { ..around, center } }
    search.snags.remove_range(0, max(search.snags.size - kept_snags, 0))
  }

  none
}

fn Search.find_clock(edit self, around: Region) -> Correction? {
  while @snags.size < max_snags {
    var best = Best { clock: around.center, cost: 1 }
    for region in around.plausible() {
      region.search(@tested, edit best, part => @snags.count(snag => @rules_out(snag, part)))
    }

    if best.cost > 0 { return none }
    snag = @find_snag(best.clock) else return best.clock
    @snags.push(snag)
  }

  none
}

// Returns true only if that's so under every clock in the region. As in the vote, there's no slack.
fn Search.rules_out(self, snag: Snag, region: Region) -> Bool {
  if @edges[snag.channel].has_dropout_before(snag.position, region) { return true }

  pair = @pairs[snag.channel]
  sample = pair.recorded.samples.get(snag.position) else return false
  placements.place(pair.signal, sample, region).is_mistimed_in_test()
}

// A wrong clock usually shows in many samples, so this skims them before it tries every one.
fn Search.find_snag(self, clock: Correction) -> Snag? {
  Span { start, end } = checked_span(@tested)
  for step in [4096, 64, 1] {
    for channel, pair in @pairs {
      first = pair.recorded.samples.partition_point(sample => clock.bench_time(sample.time) < start)
      last = pair.recorded.samples.partition_point(sample => clock.bench_time(sample.time) <= end)
      for back in 0..=last - first by step {
        snag = Snag { channel, position: last - back }
        if @rules_out(snag, Region.only(clock)) { return snag }
      }
    }
  }

  none
}
