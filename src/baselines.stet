// Finds the clock that suits one channel best, and what's still wrong with the channel under it.
// The channel's vote on any other clock is measured against that.
import ./clocks { Correction }
import ./inspection { Pair }
import ./logs { Sample, Track }
import ./placements { place }
import ./regions { Best, Region }
import ./signals { Signal }
import ./units { Span }

pub data Baseline {
  samples: List<Sample>,   // those that clocks are judged by
  doubtful: List<Sample>,  // those that are either faults, or from just outside the test
  flaw: Flaw,
  allowance: Int,  // how many may be wrong under a clock that the channel accepts
  share: F64,      // of the changes, how many line up, from 0 to 1
  needs_large_drift: Bool,

  // Two samples in a row that have to stay in the test. They're the middle one of the changes that
  // line up, or if none does, those on either side of the test's middle.
  midpoint: [Sample; 2]?,
}

// What's wrong with a channel even under its best clock: at most timing that the slack may forgive,
// or else values where the signal is level, or else values on its slopes.
pub type Flaw = timing | levels | slopes

// The samples just before and after it.
pub type Change = [Sample; 2]

// The channel's best clock is sought in the region `around`, by how well it suits `evidence`.
pub fn Baseline.new(
  pair: Pair,
  changes: [Change],
  evidence: [Sample],
  around: Region,
  tested: Span,
) -> Baseline {
  signal = pair.signal
  (best, plausible) = find_best_clocks(signal, evidence, around, tested)
  own = Region.only(best.clock)
  (share, middle_change) = line_up(signal, changes, own)

  var samples = List<Sample>(), doubtful = List<Sample>()
  for sample in evidence {
    is_doubtful =
      is_unfed(signal, sample, best.clock) and not starts_or_ends_unfed(pair, sample, around.center)
    if is_doubtful { doubtful.push(sample) } else { samples.push(sample) }
  }

  wrong = samples.filter(sample => place(signal, sample, own).is_mistimed_in_test())
  flaw = diagnose(signal, best.clock.apply(Track { samples: wrong }).samples)

  // A channel that's mostly wrong under every clock says nothing about time.
  if 2 * wrong.size > samples.size { samples.clear() }

  Baseline {
    samples,
    doubtful,
    flaw,
    allowance: flaw.allowance(wrong.size),
    share,
    needs_large_drift: plausible.cost.mistimed > flaw.allowance(best.cost.mistimed),
    midpoint: middle_change else samples_around_middle(pair, around.center),
  }
}

// A clock's mistimed samples, and then those of them that are inside the test. So it's better to
// make a sample right than to put it outside.
data Cost { mistimed: Int, inside: Int }

Cost is Ordered

// Returns the best clock of all, and the best one with a plausible drift.
fn find_best_clocks(
  signal: Signal,
  samples: [Sample],
  around: Region,
  tested: Span,
) -> (Best<Cost>, Best<Cost>) {
  // A clock that's clearly worse than the rough one isn't worth looking for.
  roughly = least_cost(signal, samples, Region.only(around.center)).mistimed
  to_beat = Cost { mistimed: Flaw.slopes.allowance(roughly) + 1, inside: 0 }
  var best = Best { clock: around.center, cost: to_beat }
  for region in around.plausible() {
    region.search(tested, edit best, part => least_cost(signal, samples, part))
  }

  plausible = best
  around.search(tested, edit best, part => least_cost(signal, samples, part))

  // A large drift mustn't make up a fault inside the test, just to match what's outside it.
  if plausible.cost.inside == 0 and best.cost.inside > 0 { best = plausible }
  (best, plausible)
}

fn least_cost(signal: Signal, samples: [Sample], region: Region) -> Cost {
  var mistimed = 0, inside = 0
  for sample in samples {
    placed = place(signal, sample, region)
    if not placed.is_mistimed() { continue }
    mistimed += 1
    if placed.is_tested() { inside += 1 }
  }

  // On a noisy channel, it would take long to rule out that some clock gains a little by luck. So
  // a region is passed over unless it could gain more than that.
  luck = if region.is_one_clock() { 0 } else { inside / 4 }
  Cost { mistimed: mistimed + luck, inside }
}

// Of the changes in the test, returns the share that line up, and the middle one of those.
fn line_up(signal: Signal, changes: [Change], own: Region) -> (F64, Change?) {
  inside = changes.filter(change => change.all(sample => place(signal, sample, own).is_tested()))
  lined_up =
    inside.filter(change => not change.any(sample => place(signal, sample, own).is_mistimed()))
  share = if inside.is_empty() { 0.0 } else { F64(lined_up.size) / F64(inside.size) }
  (share, lined_up.get(lined_up.size / 2))
}

fn samples_around_middle(pair: Pair, rough: Correction) -> [Sample; 2]? {
  samples = pair.recorded.samples
  span = pair.signal.span
  middle = span.start + span.length() / 2
  next = samples.partition_point(sample => rough.bench_time(sample.time) < middle)
  [try samples.get(next - 1), try samples.get(next)]
}

// The sample is outside the test, and isn't the value that the signal starts or ends on.
fn is_unfed(signal: Signal, sample: Sample, clock: Correction) -> Bool {
  placed = place(signal, sample, Region.only(clock))
  placed.is_mistimed() and not placed.is_tested()
}

// Returns true if at this sample's end of the log, the recorder was plainly running with no signal.
pub fn starts_or_ends_unfed(pair: Pair, sample: Sample, rough: Correction) -> Bool {
  all = pair.recorded.samples
  span = pair.signal.span
  is_early = rough.bench_time(sample.time) < span.start + span.length() / 2
  outermost = all[if is_early { 0 } else { all.size - 1 }]
  outermost != sample and is_unfed(pair.signal, outermost, rough)
}

fn diagnose(signal: Signal, wrong: [Sample]) -> Flaw {
  // The edge of a step is over within the slack, so it doesn't count as a slope.
  slack = signal.channel.slack
  if wrong.any(
    sample => signal.is_sloping(sample.time) and signal.is_sloping(sample.time + slack)
  ) {
    return :slopes
  }

  // The channel's best clock may itself be off by the slack.
  is_timing = wrong.all(sample => signal.agrees_within(2 * slack, sample.time, sample.value))
  if is_timing { :timing } else { :levels }
}

// Under the best of many clocks, a few faulty samples are right by luck. On slopes, half may be.
fn Flaw.allowance(self, fewest_wrong: Int) -> Int {
  wrong = if self is :slopes { 2 * fewest_wrong } else { fewest_wrong }
  wrong + (2 * wrong).isqrt()
}
