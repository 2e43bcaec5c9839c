// Nudges a clock until the recorded values fit the signals best. One sample can only count for so
// much however wrong it is, so faults don't drag the clock toward themselves.
import ./clocks { Correction, Drift, billion }
import ./inspection { Pair }
import ./logs { Sample }
import ./regions { Region }
import ./signals { Signal }
import ./units { Span }

// The recorded samples of one channel that a correction is judged by.
pub data Witness {
  signal: read Signal,
  samples: List<Sample>,
  may_be_biased: Bool = false,  // it costs nothing if they all read high or low by the same amount
}

// How many samples the channels may bring between them.
const sample_budget = 30_000

const fine_step = 20  // microseconds

// Only samples beside a change of value say anything about time.
pub fn to_witness(pair: Pair) -> Witness {
  all = pair.recorded.samples
  var samples = List<Sample>()
  for at, sample in all {
    neighbors = all[max(at - 1, 0)..min(at + 2, all.size)]
    if neighbors.any(other => other.value != sample.value) { samples.push(sample) }
  }

  Witness { signal: pair.signal, samples }
}

// Keeps an even spread of the chosen witnesses' samples that a rough correction puts inside the
// test.
pub fn thin_out(
  witnesses: [Witness],
  chosen: [Int],
  rough: Correction,
  budget: Int = sample_budget,
) -> List<Witness> {
  var thinned = List<Witness>()
  for position in chosen {
    witness = witnesses[position]
    span = witness.signal.span
    start = witness.samples.partition_point(sample => rough.bench_time(sample.time) < span.start)
    end = witness.samples.partition_point(sample => rough.bench_time(sample.time) <= span.end)
    count = min(end - start, budget.ceil_div(witnesses.size))
    if count == 0 { continue }
    samples = List.filled_by(count, at => witness.samples[start + at * (end - start) / count])
    thinned.push(Witness { signal: witness.signal, samples })
  }

  thinned
}

// Each channel adds from 0 to 1. A sample that's just at its tolerance costs half of the most.
pub fn misfit(correction: Correction, witnesses: [Witness]) -> F64 {
  witnesses.sum(witness => {
    scale = F64(max(witness.signal.channel.tolerance, 1))
    bias = if witness.may_be_biased { witness.mean_error(correction) } else { 0.0 }
    total = witness.samples.sum(sample => {
      error = (F64(witness.error(sample, correction)) - bias) / scale
      error * error / (1.0 + error * error)
    })

    total / F64(witness.samples.size)
  })
}

fn Witness.error(self, sample: Sample, correction: Correction) -> Int {
  @signal.error_at(correction.bench_time(sample.time), sample.value)
}

fn Witness.mean_error(self, correction: Correction) -> F64 {
  @samples.sum(sample => F64(@error(sample, correction))) / F64(@samples.size)
}

// A wild value would spoil the mean, so this keeps just the samples that a clock with no mismatches
// puts inside the test.
pub fn allow_bias(witnesses: [Witness], passing: Correction) -> List<Witness> {
  var biased = thin_out(witnesses, List.filled_by(witnesses.size, at => at), passing)
  for edit witness in biased { witness.may_be_biased = true }
  biased
}

// Starts from the region's center, and looks about as far as its shift.
pub fn fit(
  around: Region,
  witnesses: [Witness],
  span: Span,
  allows: fn(Correction) -> Bool,
) -> Correction {
  (level, reach) = (around.center.with_drift(0, around.pivot), around.shift)
  drifting = refine(around.center, witnesses, span, reach, shifts_and_tilts, allows)
  var steady = refine(level, witnesses, span, reach, shifts, allows)
  if is_clearly_better(drifting, steady, witnesses) {
    // If there's no noise, a tiny drift may only be making up for the size of the last step.
    steady = refine(steady, witnesses, span, 2 * fine_step, shifts, allows, finest_step: 1)
  }

  has_drift = not allows(steady) or is_clearly_better(drifting, steady, witnesses)
  if has_drift { drifting } else { steady }
}

// Steps and states only fix a clock to within a range. This leaves them out, and returns true if
// the samples on slopes clearly fit the freer clock better.
pub fn slopes_prefer(freer: Correction, other: Correction, witnesses: [Witness]) -> Bool {
  var sloping = List<Witness>()
  for witness in witnesses {
    samples = witness.samples.filter(sample => {
      [freer, other].all(clock => witness.signal.is_sloping(clock.bench_time(sample.time)))
    })

    if samples.size > several { sloping.push(Witness { signal: witness.signal, samples }) }
  }

  is_clearly_better(freer, other, sloping)
}

// With a bias, a steady ramp fits every offset alike, but for what a log has rounded.
const rounding_misfit = 1e-9

// Like `slopes_prefer`, but with the level stretches too, which tell a bias from an offset.
pub fn values_prefer(freer: Correction, other: Correction, witnesses: [Witness]) -> Bool {
  misfit(other, witnesses) > rounding_misfit and is_clearly_better(freer, other, witnesses)
}

const several = 8

// A freer clock always fits noise a little better, so it has to gain what several samples would
// cost.
fn is_clearly_better(freer: Correction, other: Correction, witnesses: [Witness]) -> Bool {
  gain = misfit(other, witnesses) - misfit(freer, witnesses)
  sample_count = F64(witnesses.sum(witness => witness.samples.size))
  gain * sample_count > F64(several) * misfit(freer, witnesses)
}

// How many steps to move the offset at each end of the test.
data Move { start: Int, end: Int }

const shifts = [Move { start: 1, end: 1 }]

const shifts_and_tilts = [
  Move { start: 1, end: 1 },
  Move { start: -1, end: 1 },
  Move { start: 1, end: 0 },
  Move { start: 0, end: 1 },
]

// Tries each move up to `reach` either way, keeps what's best, and repeats with smaller steps.
fn refine(
  first: Correction,
  witnesses: [Witness],
  span: Span,
  reach: Int,
  moves: [Move],
  allows: fn(Correction) -> Bool,
  finest_step: Int = fine_step,
) -> Correction {
  var best = first, least = misfit(first, witnesses), step = reach / 4
  while step >= finest_step {
    for move in moves {
      center = best
      for count in [1, -1, 2, -2, 3, -3, 4, -4] {
        trial = moved(center, span, move, count * step) else continue
        if not allows(trial) { continue }
        cost = misfit(trial, witnesses)
        if cost < least { (best, least) = (trial, cost) }
      }
    }

    step /= 2
  }

  best
}

fn moved(correction: Correction, span: Span, move: Move, step: Int) -> Correction? {
  tilt = try ((move.end - move.start) * step).mul_div(billion, span.length(), :half_even)
  drift = try Drift.of(try tilt.checked_add(correction.drift))
  Correction { ..correction, offset: correction.offset + move.start * step, drift }
}
