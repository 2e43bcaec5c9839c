// One channel's say about the clock. A channel accepts any clock under which about as few of its
// samples are wrong as under the clock that suits it best. That means the same for a ramp, a step
// and a state, and it holds no fault against a clock if no other clock would mend it.
import ./baselines { Baseline, Change }
import ./clocks { Correction }
import ./edges { Edges }
import ./inspection { Pair }
import ./logs { Sample }
import ./mismatches
import ./placements { Placement }
import ./regions { Region }
import ./signals
import ./units { Span }

pub type Voter {
  pair: read Pair,
  edges: Edges,
  changes: List<Change>,
  pub readonly baseline: Baseline,
  is_elsewhere: Bool = false,  // its best clock is in quite another region
}

// What channels hold against a clock, most important first.
pub data Tally {
  dissenters: Int = 0,     // channels that don't accept it
  blamed: Int = 0,         // channels that wouldn't even with their slack
  mismatches: Int = 0,     // wrong samples on the channels that aren't blamed
  edge_findings: Int = 0,  // dropouts at the ends of the test, and doubtful samples inside it
  mistimed: Int = 0,       // samples that would be wrong with no slack, on channels that accept it
}

Tally is Ordered

const nearly_all = 0.9

// The channel's best clock is sought in the region `around`.
pub fn Voter.new(pair: Pair, max_changes: Int, around: Region, tested: Span) -> Voter {
  all = find_changes(pair, around)
  count = min(all.size, max_changes)
  changes = List.filled_by(count, at => all[at * all.size / count])
  var samples = List<Sample>()
  for change in changes { samples.extend(change) }
  samples.dedup()

  baseline = Baseline(pair, changes, samples, around, tested)
  Voter { pair, edges: Edges(pair, around), changes, baseline }
}

// There's a change whenever the value has moved further since the last one than noise could take
// it.
fn find_changes(pair: Pair, around: Region) -> List<Change> {
  channel = pair.signal.channel
  span = pair.signal.span
  samples = pair.recorded.samples
  var found = List<Change>(), last = 0
  for at, sample in samples {
    moved = signals.change(channel.kind, samples[last].value, sample.value)
    if moved.abs() <= 2 * channel.tolerance { continue }
    last = at

    time = around.center.bench_time(sample.time)
    if span.start - around.shift <= time <= span.end + around.shift {
      found.push([samples[at - 1], sample])
    }
  }

  found
}

fn Voter.place(self, sample: Sample, region: Region) -> Placement {
  placements.place(@pair.signal, sample, region)
}

fn Voter.count_edge_findings(self, region: Region) -> Int {
  @edges.count_dropouts(region)
    + @baseline.doubtful.count(sample => @place(sample, region).is_mismatch())
}

// Nothing is wrong outside the test, so a clock could suit every channel by putting their changes
// there. This returns true if every clock in the region does that to half of this one's, and leaves
// an end of the test unrecorded. Without that, they may be from another flight.
fn Voter.is_evaded(self, region: Region) -> Bool {
  [before, after] = @baseline.midpoint else return false
  span = @pair.signal.span
  (region.latest(after.time) < span.start or region.earliest(before.time) > span.end)
    and @edges.count_dropouts(region) > 0
}

// Adds what the channel holds against every clock in the region.
pub fn Voter.vote(self, region: Region, edit tally: Tally) {
  if @is_elsewhere or @is_evaded(region) {
    tally.dissenters += 1
    tally.blamed += 1
    return
  }

  var mistimed = 0, wrong = 0
  for sample in @baseline.samples {
    placed = @place(sample, region)
    if not placed.is_mistimed_in_test() { continue }
    mistimed += 1
    if placed.is_mismatch() { wrong += 1 }
    if wrong > @baseline.allowance { break }
  }

  // No clock gets credit for hiding a wrong value. The slack would forgive one that's put beside a
  // step, and on a slope some come right by luck.
  (strictly, with_slack) = match @baseline.flaw {
    :timing => (mistimed, wrong)
    :levels => (mistimed, mistimed)
    :slopes => (0, 0)
  }

  if mistimed > @baseline.allowance { tally.dissenters += 1 } else { tally.mistimed += strictly }
  if wrong > @baseline.allowance { tally.blamed += 1 } else { tally.mismatches += with_slack }
  tally.edge_findings += @count_edge_findings(region)
}

fn Voter.tally(self, region: Region) -> Tally {
  var tally = Tally {}
  @vote(region, edit tally)
  tally
}

// Returns false only if the channel accepts no clock in the region.
pub fn Voter.accepts(self, region: Region) -> Bool {
  if @is_elsewhere or @is_evaded(region) { return false }

  var mistimed = 0
  for sample in @baseline.samples {
    if @place(sample, region).is_mistimed_in_test() { mistimed += 1 }
    if mistimed > @baseline.allowance { return false }
  }

  true
}

pub fn Voter.is_blamed(self, clock: Correction) -> Bool { @tally(Region.only(clock)).blamed > 0 }

// Returns true if nothing that the vote goes by is a finding under this clock.
pub fn Voter.sees_no_finding(self, clock: Correction) -> Bool {
  tally = @tally(Region.only(clock))
  @baseline.flaw is :timing and tally.blamed + tally.mismatches + tally.edge_findings == 0
}

// Returns true if the clock puts an unusable or a doubtful sample in the test, and nothing outside
// the test shows that it's just what the recorder stores with no signal.
pub fn Voter.has_bad_sample(self, clock: Correction) -> Bool {
  blanks = @pair.recorded.blanks
  are_all_tested = blanks.all(blank => @pair.signal.covers(clock.bench_time(blank.time)))
  if are_all_tested and not blanks.is_empty() { return true }

  @baseline.doubtful.any(sample => {
    @place(sample, Region.only(clock)).is_mismatch()
      and not baselines.starts_or_ends_unfed(@pair, sample, clock)
  })
}

// A state that changes at random would get a quarter.
pub fn Voter.lines_up(self) -> Bool { @baseline.share > 0.25 }

// A large drift may only be a way of reaching a few changes that are far off.
pub fn Voter.may_be_astray(self) -> Bool {
  not @changes.is_empty() and (@baseline.share < nearly_all or @baseline.needs_large_drift)
}

// `other` is the same channel, in another region.
pub fn Voter.defer_to(edit self, other: Voter) {
  here = @baseline
  there = other.baseline
  is_likelier = here.needs_large_drift
    and not there.needs_large_drift
    and there.share >= nearly_all * here.share
  @is_elsewhere = other.lines_up() and (is_likelier or here.share < nearly_all * there.share)
}

// A vote goes by a few of the samples. If those show nothing wrong with the channel, this checks
// all of them under the winning clock. It returns true if that turned up one more to go by.
pub fn Voter.appeal(edit self, clock: Correction, around: Region, tested: Span) -> Bool {
  is_known = (@baseline.samples + @baseline.doubtful).any(
    sample => @place(sample, Region.only(clock)).is_mismatch()
  )
  if is_known or @baseline.allowance > 0 or @is_elsewhere { return false }

  found = mismatches.find(@pair.signal, clock.apply(@pair.recorded).samples)
  largest = found.map(mismatch => mismatch.error.abs()).max() else return false
  worst = found.filter(mismatch => mismatch.error.abs() == largest)
  evidence = @baseline.samples + [@pair.recorded.samples[worst[worst.size / 2].position]]
  revised = Baseline(@pair, @changes, evidence, around, tested)
  @baseline = Baseline { ..revised, doubtful: @baseline.doubtful + revised.doubtful }
  true
}
