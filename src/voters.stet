// One channel's say about the clock. A channel accepts any clock under which about as few of its
// samples are wrong as under the clock that suits it best. That means the same for a ramp, a step
// and a state, and it holds no fault against a clock if no other clock would mend it.
import ./clocks { Correction }
import ./edges { Edges }
import ./inspection { Pair }
import ./logs { Sample, Track }
import ./mismatches
import ./placements { Placement }
import ./regions { Best, Region }
import ./signals { Signal }
import ./units { Span }

pub type Voter {
  pair: read Pair,
  edges: Edges,
  changes: List<Change>,
  samples: List<Sample>,        // those that clocks are judged by
  doubtful: List<Sample> = [],  // those that are either faults, or from just outside the test
  middle: Change? = none,       // the middle change that lines up, which has to stay in the test
  flaw: Flaw = :timing,         // what its best clock leaves wrong
  allowance: Int = 0,           // how many may be wrong under a clock that it accepts
  is_elsewhere: Bool = false,   // its best clock is in quite another region

  // Of the changes, how many line up under its best clock, from 0 to 1.
  pub readonly share: F64 = 0.0,
  pub readonly needs_large_drift: Bool = false,
}

// What's wrong with a channel even under its best clock: at most timing that the slack may forgive,
// or else values where the signal is level, or else values on its slopes.
type Flaw = timing | levels | slopes

// The samples just before and after it.
type Change = [Sample; 2]

// What channels hold against a clock, most important first.
pub data Tally {
  dissenters: Int = 0,     // channels that don't accept it
  blamed: Int = 0,         // channels that wouldn't even with their slack
  mismatches: Int = 0,     // wrong samples on the channels that aren't blamed
  edge_findings: Int = 0,  // dropouts at the ends of the test, and doubtful samples inside it
  mistimed: Int = 0,       // samples that would be wrong with no slack, on channels that accept it
}

Tally is Ordered

const nearly_all = 0.9

// The channel's best clock is sought in the region `around`.
pub fn Voter.new(pair: Pair, max_changes: Int, around: Region, tested: Span) -> Voter {
  all = find_changes(pair, around)
  count = min(all.size, max_changes)
  changes = List.filled_by(count, at => all[at * all.size / count])
  var samples = List<Sample>()
  for change in changes { samples.extend(change) }
  samples.dedup()

  var voter = Voter { pair, edges: Edges(pair, around), changes, samples }
  voter.find_best_clock(around, tested)
  voter
}

// There's a change whenever the value has moved further since the last one than noise could take
// it.
fn find_changes(pair: Pair, around: Region) -> List<Change> {
  channel = pair.signal.channel
  span = pair.signal.span
  samples = pair.recorded.samples
  var found = List<Change>(), last = 0
  for at, sample in samples {
    moved = signals.change(channel.kind, samples[last].value, sample.value)
    if moved.abs() <= 2 * channel.tolerance { continue }
    last = at

    time = around.center.bench_time(sample.time)
    if span.start - around.shift <= time <= span.end + around.shift {
      found.push([samples[at - 1], sample])
    }
  }

  found
}

fn Voter.find_best_clock(edit self, around: Region, tested: Span) {
  // A clock that's clearly worse than the rough one isn't worth looking for.
  (roughly, _) = @own_cost(Region.only(around.center))
  var best = Best { clock: around.center, cost: (Flaw.slopes.allowance(roughly) + 1, 0) }
  for region in around.plausible() { region.search(tested, edit best, part => @own_cost(part)) }
  plausible = best
  around.search(tested, edit best, part => @own_cost(part))

  // A large drift mustn't make up a fault inside the test, just to match what's outside it.
  if plausible.cost.1 == 0 and best.cost.1 > 0 { best = plausible }

  own = Region.only(best.clock)
  inside = @changes.filter(change => change.all(sample => @place(sample, own).is_tested()))
  lined_up = inside.filter(change => not change.any(sample => @place(sample, own).is_mistimed()))
  @share = if inside.is_empty() { 0.0 } else { F64(lined_up.size) / F64(inside.size) }
  @middle = lined_up.get(lined_up.size / 2) else middle_step(@pair, around.center)
  for sample in replace(edit @samples, []) {
    is_doubtful = @is_unfed(sample, own) and not @starts_or_ends_unfed(sample, around.center)
    if is_doubtful { @doubtful.push(sample) } else { @samples.push(sample) }
  }

  wrong = @samples.filter(sample => @place(sample, own).is_mistimed_in_test())
  @flaw = diagnose(@pair.signal, best.clock.apply(Track { samples: wrong }).samples)
  @allowance = @flaw.allowance(wrong.size)
  @needs_large_drift = plausible.cost.0 > @flaw.allowance(best.cost.0)

  // A channel that's mostly wrong under every clock says nothing about time.
  if 2 * wrong.size > @samples.size { @samples.clear() }
}

// Counts the mistimed samples, and then those of them that are inside the test. So it's better to
// make a sample right than to put it outside.
fn Voter.own_cost(self, region: Region) -> (Int, Int) {
  var mistimed = 0, inside = 0
  for sample in @samples {
    placed = @place(sample, region)
    if not placed.is_mistimed() { continue }
    mistimed += 1
    if placed.is_tested() { inside += 1 }
  }

  // On a noisy channel, it would take long to rule out that some clock gains a little by luck. So
  // a region is passed over unless it could gain more than that.
  luck = if region.is_one_clock() { 0 } else { inside / 4 }
  (mistimed + luck, inside)
}

// A channel with no change that lines up goes by its samples on either side of the test's middle.
fn middle_step(pair: Pair, rough: Correction) -> Change? {
  (samples, span) = (pair.recorded.samples, pair.signal.span)
  middle = span.start + span.length() / 2
  next = samples.partition_point(sample => rough.bench_time(sample.time) < middle)
  [try samples.get(next - 1), try samples.get(next)]
}

fn Voter.is_unfed(self, sample: Sample, own: Region) -> Bool {
  placed = @place(sample, own)
  placed.is_mistimed() and not placed.is_tested()
}

// Returns true if at this sample's end of the log, the recorder was plainly running with no signal.
fn Voter.starts_or_ends_unfed(self, sample: Sample, rough: Correction) -> Bool {
  all = @pair.recorded.samples
  span = @pair.signal.span
  is_early = rough.bench_time(sample.time) < span.start + span.length() / 2
  outermost = all[if is_early { 0 } else { all.size - 1 }]
  outermost != sample and @is_unfed(outermost, Region.only(rough))
}

fn diagnose(signal: Signal, wrong: [Sample]) -> Flaw {
  // The edge of a step is over within the slack, so it doesn't count as a slope.
  slack = signal.channel.slack
  if wrong.any(
    sample => signal.is_sloping(sample.time) and signal.is_sloping(sample.time + slack)
  ) {
    return :slopes
  }

  // The channel's best clock may itself be off by the slack.
  is_timing = wrong.all(sample => signal.agrees_within(2 * slack, sample.time, sample.value))
  if is_timing { :timing } else { :levels }
}

// Under the best of many clocks, a few faulty samples are right by luck. On slopes, half may be.
fn Flaw.allowance(self, fewest_wrong: Int) -> Int {
  wrong = if self is :slopes { 2 * fewest_wrong } else { fewest_wrong }
  wrong + (2 * wrong).isqrt()
}

fn Voter.place(self, sample: Sample, region: Region) -> Placement {
  placements.place(@pair.signal, sample, region)
}

fn Voter.count_edge_findings(self, region: Region) -> Int {
  @edges.count_dropouts(region) + @doubtful.count(sample => @place(sample, region).is_mismatch())
}

// Nothing is wrong outside the test, so a clock could suit every channel by putting their changes
// there. This returns true if every clock in the region does that to half of this one's, and leaves
// an end of the test unrecorded. Without that, they may be from another flight.
fn Voter.is_evaded(self, region: Region) -> Bool {
  [before, after] = @middle else return false
  span = @pair.signal.span
  (region.latest(after.time) < span.start or region.earliest(before.time) > span.end)
    and @edges.count_dropouts(region) > 0
}

// Adds what the channel holds against every clock in the region.
pub fn Voter.vote(self, region: Region, edit tally: Tally) {
  if @is_elsewhere or @is_evaded(region) {
    tally.dissenters += 1
    tally.blamed += 1
    return
  }

  var mistimed = 0, wrong = 0
  for sample in @samples {
    placed = @place(sample, region)
    if not placed.is_mistimed_in_test() { continue }
    mistimed += 1
    if placed.is_mismatch() { wrong += 1 }
    if wrong > @allowance { break }
  }

  // No clock gets credit for hiding a wrong value. The slack would forgive one that's put beside a
  // step, and on a slope some come right by luck.
  (strictly, with_slack) = match @flaw {
    :timing => (mistimed, wrong)
    :levels => (mistimed, mistimed)
    :slopes => (0, 0)
  }

  if mistimed > @allowance { tally.dissenters += 1 } else { tally.mistimed += strictly }
  if wrong > @allowance { tally.blamed += 1 } else { tally.mismatches += with_slack }
  tally.edge_findings += @count_edge_findings(region)
}

fn Voter.tally(self, region: Region) -> Tally {
  var tally = Tally {}
  @vote(region, edit tally)
  tally
}

// Returns false only if the channel accepts no clock in the region.
pub fn Voter.accepts(self, region: Region) -> Bool {
  if @is_elsewhere or @is_evaded(region) { return false }

  var mistimed = 0
  for sample in @samples {
    if @place(sample, region).is_mistimed_in_test() { mistimed += 1 }
    if mistimed > @allowance { return false }
  }

  true
}

pub fn Voter.is_blamed(self, clock: Correction) -> Bool { @tally(Region.only(clock)).blamed > 0 }

// Returns true if nothing that the vote goes by is a finding under this clock.
pub fn Voter.passes(self, clock: Correction) -> Bool {
  tally = @tally(Region.only(clock))
  @flaw is :timing and tally.blamed + tally.mismatches + tally.edge_findings == 0
}

// Returns true if the clock puts an unusable or a doubtful sample in the test, and nothing outside
// the test shows that it's just what the recorder stores with no signal.
pub fn Voter.has_bad_sample(self, clock: Correction) -> Bool {
  blanks = @pair.recorded.blanks
  are_all_tested = blanks.all(blank => @pair.signal.covers(clock.bench_time(blank.time)))
  if are_all_tested and not blanks.is_empty() { return true }

  @doubtful.any(sample => {
    @place(sample, Region.only(clock)).is_mismatch() and not @starts_or_ends_unfed(sample, clock)
  })
}

// A state that changes at random would get a quarter.
pub fn Voter.lines_up(self) -> Bool { @share > 0.25 }

// A large drift may only be a way of reaching a few changes that are far off.
pub fn Voter.may_be_astray(self) -> Bool {
  not @changes.is_empty() and (@share < nearly_all or @needs_large_drift)
}

// `other` is the same channel, in another region.
pub fn Voter.defer_to(edit self, other: Voter) {
  is_likelier =
    @needs_large_drift and not other.needs_large_drift and other.share >= nearly_all * @share
  @is_elsewhere = other.lines_up() and (is_likelier or @share < nearly_all * other.share)
}

// A vote goes by a few of the samples. If those show nothing wrong with the channel, this checks
// all of them under the winning clock. It returns true if that turned up one more to go by.
pub fn Voter.appeal(edit self, clock: Correction, around: Region, tested: Span) -> Bool {
  is_known = (@samples + @doubtful).any(sample => @place(sample, Region.only(clock)).is_mismatch())
  if is_known or @allowance > 0 or @is_elsewhere { return false }

  found = mismatches.find(@pair.signal, clock.apply(@pair.recorded).samples)
  largest = found.map(mismatch => mismatch.error.abs()).max() else return false
  worst = found.filter(mismatch => mismatch.error.abs() == largest)
  @samples.push(@pair.recorded.samples[worst[worst.size / 2].position])
  @find_best_clock(around, tested)
  true
}
