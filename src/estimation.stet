// Estimates the recorder's clock. Landmarks find it roughly, the channels vote on the clocks near
// that, and then it's fitted to the values of those that won.
import ./clocks { Correction, Drift, billion }
import ./fitting { Witness, misfit, thin_out }
import ./inspection { Pair }
import ./matching { Line, Match }
import ./passes
import ./polls { Poll }
import ./regions { Region }
import ./units { Span, in_seconds, nearest, second }
import ./verdicts { Choice }

pub data Estimate {
  correction: Correction,
  is_weak: Bool,       // most landmarks don't line up
  is_ambiguous: Bool,  // quite another offset fits about as well
}

// Returns none if no signal changes in a way that can be found in the recording of the test.
pub fn estimate(pairs: [Pair]) -> Estimate? {
  proved require every pair in pairs { pair.recorded.is_in_order() }

  span = inspection.tested_span(pairs)
  found = try matching.find(pairs)
  everyone = pairs.map(pair => fitting.to_witness(pair))
  contenders = best_fitting(found, everyone, span)
  around = try surroundings(try contenders.first(), found.doubt, span)
  var poll = Poll(pairs, around)
  var reached = List<verdicts.Verdict>()
  if find_strays(pairs, poll) is some(elsewhere) {
    var other = Poll(pairs, elsewhere)
    poll.divide_voters(edit other)
    reached = verdicts.reach(edit other, everyone).filter(verdict => not verdict.backers.is_empty())
  }

  reached.append(verdicts.reach(edit poll, everyone))
  var choice = verdicts.choose(reached, everyone, around.pivot)

  // A recorder that may have missed a brief state isn't failed until the other lines are tried.
  if found.long_shots is some(shots) and not is_pass(pairs, choice.clock) {
    if find_pass(pairs, shots.lines, shots.doubt) is some(passing) {
      var again = Poll(pairs, passing)
      clock = verdicts.choose(verdicts.reach(edit again, everyone), everyone, passing.pivot).clock
      if is_pass(pairs, clock) { choice = Choice { clock, is_in_doubt: true } }
    } else if find_pass(pairs, shots.lulls, shots.doubt) is not none {
      return none  // It may be sound and have missed every change, which leaves no clock to go by.
    }
  }

  is_weak = found.share < 0.5
  Estimate {
    correction: choice.clock,
    is_weak,
    is_ambiguous: choice.is_in_doubt or (contenders.size > 1 and not is_weak),
  }
}

fn find_pass(pairs: [Pair], lines: [Line], doubt: F64) -> Region? {
  span = inspection.tested_span(pairs)
  passes.find(pairs, lines.filter_map(line => surroundings(line, doubt, span)))
}

// A channel that's too slow doesn't move the clock, unless a large drift may have made it so.
fn is_pass(pairs: [Pair], clock: Correction) -> Bool {
  proved require every pair in pairs { pair.recorded.is_in_order() }

  inspection.inspect(pairs, clock).all(strip => {
    strip.episodes.is_empty()
      and strip.dropouts.all(dropout => dropout is :too_slow(_) and clock.is_plausible())
  })
}

// Channels that line up nowhere in a poll's region may have a clock of their own, far from it.
fn find_strays(pairs: [Pair], poll: Poll) -> Region? {
  var strays = List<Pair>()
  for at, voter in poll.voters {
    if voter.may_be_astray() { strays.push(pairs[at]) }
  }

  if strays.is_empty() or strays.size == pairs.size { return none }
  found = try matching.find(strays)

  // A few landmarks always line up somewhere, so it takes over half of a channel's.
  if found.share * F64(strays.size) <= 0.5 { return none }
  surroundings(found.lines[0], found.doubt, poll.tested)
}

// How badly the values fit a line as it is, and once it has been fitted to a few of them.
data Trial { line: Line, rough: F64, refined: F64 }

const samples_per_trial = 200

// Landmarks can't always tell lines apart that the values can. On a steep signal the right line may
// be too rough to fit them, and a quick fit may be unlucky, so a line is only dropped if it loses
// both ways. This keeps the lines' order.
fn best_fitting(found: Match, witnesses: [Witness], span: Span) -> List<Line> {
  all = List.filled_by(witnesses.size, at => at)
  trials = found.lines.filter_map(line => {
    around = try surroundings(line, found.doubt, span)
    few = thin_out(witnesses, all, around.center, samples_per_trial)
    fitted = fitting.fit(around, few, span, _ => true)
    many = thin_out(witnesses, all, around.center)
    some(Trial { line, rough: misfit(around.center, many), refined: misfit(fitted, many) })
  })

  trials
    .filter(trial => {
      trials.all(other => is_about_as_good(trial.rough, other.rough))
        or trials.all(other => is_about_as_good(trial.refined, other.refined))
    })
    .map(trial => trial.line)
}

fn is_about_as_good(cost: F64, other: F64) -> Bool { cost <= 1.1 * other + 0.02 }

// Returns the clocks that a line's landmarks can't rule out.
fn surroundings(line: Line, doubt: F64, span: Span) -> Region? {
  center = try to_correction(line, span.start)
  shift = nearest(2.0 * doubt * F64(second))
  tilt =
    min(2.0 * F64(shift) / F64(span.length()) * F64(billion), F64(billion / 2 - center.drift.abs()))
  Region { center, pivot: nearest(line.bench_time * F64(second)), shift, tilt: nearest(tilt) }
}

fn to_correction(line: Line, origin: Int) -> Correction? {
  drift = try Drift.of(try ((1.0 / line.slope - 1.0) * F64(billion)).round().to_int())
  reading = line.recorder_time + (in_seconds(origin) - line.bench_time) / line.slope
  Correction { origin, offset: nearest(reading * F64(second)) - origin, drift }
}
