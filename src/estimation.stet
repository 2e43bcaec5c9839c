// Estimates the recorder's clock. Landmarks find it roughly, the channels vote on the clocks near
// that, and then it's fitted to the values of those that won.
import ./brief_states
import ./clocks { Correction }
import ./fitting { Witness, misfit, thin_out }
import ./inspection { Pair }
import ./lines { Line }
import ./matching { Match }
import ./polls { Poll }
import ./strays
import ./units { Span }
import ./verdicts

pub data Estimate {
  correction: Correction,
  is_weak: Bool,       // most landmarks don't line up
  is_ambiguous: Bool,  // quite another offset fits about as well
}

// Returns none if no signal changes in a way that can be found in the recording of the test.
pub fn estimate(pairs: [Pair]) -> Estimate? {
  proved require every pair in pairs { pair.recorded.is_in_order() }

  span = inspection.tested_span(pairs)
  found = try matching.find(pairs)
  everyone = pairs.map(pair => fitting.to_witness(pair))
  contenders = best_fitting(found, everyone, span)
  line = try contenders.first()
  around = try line.surroundings(found.doubt, span)

  var poll = Poll(pairs, around)
  of_strays = strays.poll_separately(edit poll, pairs, everyone)
  voted = verdicts.choose(of_strays + verdicts.reach(edit poll, everyone), everyone, around.pivot)
  choice = try brief_states.reconsider(voted, pairs, found, everyone)

  is_weak = found.share < 0.5
  Estimate {
    correction: choice.clock,
    is_weak,
    is_ambiguous: choice.is_in_doubt or (contenders.size > 1 and not is_weak),
  }
}

// How badly the values fit a line as it is, and once it has been fitted to a few of them.
data Trial { line: Line, rough: F64, refined: F64 }

const samples_per_trial = 200

// Landmarks can't always tell lines apart that the values can. On a steep signal the right line may
// be too rough to fit them, and a quick fit may be unlucky, so a line is only dropped if it loses
// both ways. This keeps the lines' order.
fn best_fitting(found: Match, witnesses: [Witness], span: Span) -> List<Line> {
  all = List.filled_by(witnesses.size, at => at)
  trials = found.lines.filter_map(line => {
    around = try line.surroundings(found.doubt, span)
    few = thin_out(witnesses, all, around.center, samples_per_trial)
    fitted = fitting.fit(around, few, span, _ => true)
    many = thin_out(witnesses, all, around.center)
    some(Trial { line, rough: misfit(around.center, many), refined: misfit(fitted, many) })
  })

  trials
    .filter(trial => {
      trials.all(other => is_about_as_good(trial.rough, other.rough))
        or trials.all(other => is_about_as_good(trial.refined, other.refined))
    })
    .map(trial => trial.line)
}

fn is_about_as_good(cost: F64, other: F64) -> Bool { cost <= 1.1 * other + 0.02 }
