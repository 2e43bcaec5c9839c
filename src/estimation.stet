// Estimates the recorder's clock. Landmarks find it roughly, and then it's nudged until the
// recorded values fit the signals best. Every channel has an equal say, and one sample can only
// count for so much however wrong it is, so faults don't drag the clock toward themselves.
import ./clocks { Correction, Drift, billion }
import ./inspection { Pair }
import ./logs { Sample }
import ./matching { Line }
import ./signals { Signal }
import ./units { Span, in_seconds, nearest, second }

pub data Estimate {
  correction: Correction,
  is_weak: Bool,       // most landmarks don't line up
  is_ambiguous: Bool,  // quite another offset fits about as well
}

// The recorded samples of one channel that a correction is judged by.
data Witness { signal: read Signal, samples: List<Sample> }

// How many samples the channels may bring between them.
const sample_budget = 30_000

const finest_step = 20  // microseconds

// Returns none if no signal changes in a way that can be found in the recording.
pub fn estimate(pairs: [Pair]) -> Estimate? {
  span = inspection.tested_span(pairs)
  found = try matching.find(pairs)
  everyone = pairs.map(pair => to_witness(pair))
  contenders = best_fitting(found.lines, everyone, span.start)
  line = try contenders.first()
  rough = try to_correction(line, span.start)
  witnesses = thin_out(everyone, rough)

  steady_line = Line { ..line, slope: 1.0 }
  reach = nearest(2.0 * found.doubt * F64(second))
  steady = refine(try to_correction(steady_line, span.start), witnesses, span, reach, shifts)
  drifting = refine(rough, witnesses, span, reach, shifts_and_tilts)

  // A drift always fits noise a little better, so it has to gain what several samples would cost.
  gain = misfit(steady, witnesses) - misfit(drifting, witnesses)
  sample_count = F64(witnesses.sum(witness => witness.samples.size))
  has_drift = gain * sample_count > 8.0 * misfit(drifting, witnesses)
  Estimate {
    correction: if has_drift { drifting } else { steady },
    is_weak: found.share < 0.5,
    is_ambiguous: contenders.size > 1,
  }
}

// Landmarks can't always tell lines apart that the values can. This keeps the lines' order.
fn best_fitting(lines: [Line], witnesses: [Witness], origin: Int) -> List<Line> {
  judged = lines.filter_map(line => {
    correction = try to_correction(line, origin)
    some((line, misfit(correction, thin_out(witnesses, correction))))
  })

  (_, least) = judged.min_by(((_, cost)) => cost) else return []
  judged.filter(((_, cost)) => cost <= 1.1 * least + 0.02).map(((line, _)) => line)
}

fn to_correction(line: Line, origin: Int) -> Correction? {
  drift = try Drift.of(try ((1.0 / line.slope - 1.0) * F64(billion)).round().to_int())
  reading = line.recorder_time + (in_seconds(origin) - line.bench_time) / line.slope
  Correction { origin, offset: nearest(reading * F64(second)) - origin, drift }
}

// Only samples beside a change of value say anything about time.
fn to_witness(pair: Pair) -> Witness {
  all = pair.recorded.samples
  var samples = List<Sample>()
  for at, sample in all {
    neighbors = all[max(at - 1, 0)..min(at + 2, all.size)]
    if neighbors.any(other => other.value != sample.value) { samples.push(sample) }
  }

  Witness { signal: pair.signal, samples }
}

// Keeps an even spread of the samples that a rough correction puts inside the test.
fn thin_out(witnesses: [Witness], rough: Correction) -> List<Witness> {
  var thinned = List<Witness>()
  for witness in witnesses {
    span = witness.signal.span
    start = witness.samples.partition_point(sample => rough.bench_time(sample.time) < span.start)
    end = witness.samples.partition_point(sample => rough.bench_time(sample.time) <= span.end)
    count = min(end - start, sample_budget.ceil_div(witnesses.size))
    if count == 0 { continue }
    samples = List.filled_by(count, at => witness.samples[start + at * (end - start) / count])
    thinned.push(Witness { signal: witness.signal, samples })
  }

  thinned
}

// Each channel adds from 0 to 1. A sample that's just at its tolerance costs half of the most.
fn misfit(correction: Correction, witnesses: [Witness]) -> F64 {
  witnesses.sum(witness => {
    scale = F64(max(witness.signal.channel.tolerance, 1))
    total = witness.samples.sum(sample => {
      error = F64(witness.signal.error_at(correction.bench_time(sample.time), sample.value)) / scale
      error * error / (1.0 + error * error)
    })

    total / F64(witness.samples.size)
  })
}

// How many steps to move the offset at each end of the test.
data Move { start: Int, end: Int }

const shifts = [Move { start: 1, end: 1 }]

const shifts_and_tilts = [
  Move { start: 1, end: 1 },
  Move { start: -1, end: 1 },
  Move { start: 1, end: 0 },
  Move { start: 0, end: 1 },
]

// Tries each move up to `reach` either way, keeps what's best, and repeats with smaller steps.
fn refine(
  first: Correction,
  witnesses: [Witness],
  span: Span,
  reach: Int,
  moves: [Move],
) -> Correction {
  var best = first, least = misfit(first, witnesses), step = reach / 4
  while step >= finest_step {
    for move in moves {
      center = best
      for count in [1, -1, 2, -2, 3, -3, 4, -4] {
        trial = moved(center, span, move, count * step) else continue
        cost = misfit(trial, witnesses)
        if cost < least { (best, least) = (trial, cost) }
      }
    }

    step /= 2
  }

  best
}

fn moved(correction: Correction, span: Span, move: Move, step: Int) -> Correction? {
  tilt = try ((move.end - move.start) * step).mul_div(billion, span.length(), :half_even)
  drift = try Drift.of(try tilt.checked_add(correction.drift))
  Correction { ..correction, offset: correction.offset + move.start * step, drift }
}
