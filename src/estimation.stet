// Estimates the recorder's clock. Landmarks find it roughly, the channels vote on the clocks near
// that, and then it's fitted to the values of those that won.
import ./clocks { Correction }
import ./fitting { Witness, misfit, thin_out }
import ./inspection { Pair }
import ./lines { Line }
import ./matching { Match }
import ./passes
import ./polls { Poll }
import ./regions { Region }
import ./strays
import ./units { Span }
import ./verdicts { Choice }

pub data Estimate {
  correction: Correction,
  is_weak: Bool,       // most landmarks don't line up
  is_ambiguous: Bool,  // quite another offset fits about as well
}

// Returns none if no signal changes in a way that can be found in the recording of the test.
pub fn estimate(pairs: [Pair]) -> Estimate? {
  proved require every pair in pairs { pair.recorded.is_in_order() }

  span = inspection.tested_span(pairs)
  found = try matching.find(pairs)
  everyone = pairs.map(pair => fitting.to_witness(pair))
  contenders = best_fitting(found, everyone, span)
  around = try (try contenders.first()).surroundings(found.doubt, span)
  var poll = Poll(pairs, around)
  of_strays = strays.poll_separately(edit poll, pairs, everyone)
  reached = of_strays + verdicts.reach(edit poll, everyone)
  var choice = verdicts.choose(reached, everyone, around.pivot)

  // A recorder that may have missed a brief state isn't failed until the other lines are tried.
  if found.long_shots is some(shots) and not is_pass(pairs, choice.clock) {
    if find_pass(pairs, shots.lines, shots.doubt) is some(passing) {
      var again = Poll(pairs, passing)
      clock = verdicts.choose(verdicts.reach(edit again, everyone), everyone, passing.pivot).clock
      if is_pass(pairs, clock) { choice = Choice { clock, is_in_doubt: true } }
    } else if find_pass(pairs, shots.lulls, shots.doubt) is not none {
      return none  // It may be sound and have missed every change, which leaves no clock to go by.
    }
  }

  is_weak = found.share < 0.5
  Estimate {
    correction: choice.clock,
    is_weak,
    is_ambiguous: choice.is_in_doubt or (contenders.size > 1 and not is_weak),
  }
}

fn find_pass(pairs: [Pair], lines: [Line], doubt: F64) -> Region? {
  span = inspection.tested_span(pairs)
  passes.find(pairs, lines.filter_map(line => line.surroundings(doubt, span)))
}

// A channel that's too slow doesn't move the clock, unless a large drift may have made it so.
fn is_pass(pairs: [Pair], clock: Correction) -> Bool {
  proved require every pair in pairs { pair.recorded.is_in_order() }

  inspection.inspect(pairs, clock).all(strip => {
    strip.episodes.is_empty()
      and strip.dropouts.all(dropout => dropout is :too_slow(_) and clock.is_plausible())
  })
}

// How badly the values fit a line as it is, and once it has been fitted to a few of them.
data Trial { line: Line, rough: F64, refined: F64 }

const samples_per_trial = 200

// Landmarks can't always tell lines apart that the values can. On a steep signal the right line may
// be too rough to fit them, and a quick fit may be unlucky, so a line is only dropped if it loses
// both ways. This keeps the lines' order.
fn best_fitting(found: Match, witnesses: [Witness], span: Span) -> List<Line> {
  all = List.filled_by(witnesses.size, at => at)
  trials = found.lines.filter_map(line => {
    around = try line.surroundings(found.doubt, span)
    few = thin_out(witnesses, all, around.center, samples_per_trial)
    fitted = fitting.fit(around, few, span, _ => true)
    many = thin_out(witnesses, all, around.center)
    some(Trial { line, rough: misfit(around.center, many), refined: misfit(fitted, many) })
  })

  trials
    .filter(trial => {
      trials.all(other => is_about_as_good(trial.rough, other.rough))
        or trials.all(other => is_about_as_good(trial.refined, other.refined))
    })
    .map(trial => trial.line)
}

fn is_about_as_good(cost: F64, other: F64) -> Bool { cost <= 1.1 * other + 0.02 }
