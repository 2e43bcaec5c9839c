// Turns a poll's largest parties into exact clocks, and chooses between them.
import ./clocks { Correction }
import ./fitting { Witness, misfit }
import ./polls { Party, Poll }
import ./regions { Region }

// The lists hold positions of channels.
pub data Verdict {
  clock: Correction,
  backers: List<Int>,  // they accept the clock, and have changes that line up
  blamed: List<Int>,   // they have mismatches that another clock would mend
  share: F64,          // the sum of the backers' shares of changes that line up
  edge_findings: Int,
  is_plausible: Bool,  // the backers agree without a large drift, even if the fit has one
  is_contested: Bool,  // most channels tolerate the clock, but clearly fit another one better
}

pub fn reach(edit poll: Poll, everyone: [Witness]) -> List<Verdict> {
  var fits = Map<List<Int>, Correction>()
  loop {
    var verdicts = List<Verdict>(), must_repeat = false
    for party in poll.largest_parties() {
      // The channels that were outvoted have no part in the fit.
      witnesses = fitting.thin_out(everyone, party.members, poll.around.center)
      fitted = fits.get_or_insert_by(party.members, () => fit(poll, party, witnesses))
      verdicts.push(to_verdict(poll, party, settle(poll, party, fitted, witnesses), witnesses))
    }

    for verdict in verdicts {
      if poll.hear_appeals(verdict.clock) { must_repeat = true }
    }

    if not must_repeat { return verdicts }
  }
}

// The rough clock goes by every channel, so it's only a fair start if none was outvoted.
fn fit(poll: Poll, party: Party, witnesses: [Witness]) -> Correction {
  center = if party.members.size == poll.voters.size { poll.around.center } else { party.clock }
  fitting.fit(Region { ..poll.around, center }, witnesses, poll.tested, _ => true)
}

// The fit is more exact than the vote, but it may cause findings that the party's clock doesn't. It
// may only do so where sloping signals insist, and never at the cost of blaming a member or of
// failing a sound recorder.
fn settle(poll: Poll, party: Party, fitted: Correction, witnesses: [Witness]) -> Correction {
  blames_member = party.members.any(at => poll.voters[at].is_blamed(fitted))
  if not blames_member and harm(poll, fitted) <= harm(poll, party.clock) { return fitted }

  harmless = fit_harmlessly(poll, party, witnesses)
  if blames_member or not fitting.slopes_prefer(fitted, harmless, witnesses) { return harmless }
  acquit(poll, party, fitted, witnesses) else fitted
}

// On a slope, reading high or low looks like being early or late, so an error that's within
// tolerance can drag the fit. If only the fit fails the recorder, this returns a clock that passes
// it.
fn acquit(poll: Poll, party: Party, fitted: Correction, witnesses: [Witness]) -> Correction? {
  if poll.sees_no_finding(fitted) or not poll.sees_no_finding(party.clock) { return none }

  biased = fitting.allow_bias(witnesses, party.clock)
  passing = fit_harmlessly(poll, party, biased)

  // A bad sample isn't pushed out of the test if the values insist on it, even allowing for a bias.
  hides_fault = poll.voters.any(voter => voter.has_bad_sample(fitted))
    and fitted.is_plausible()
    and fitting.values_prefer(fitted, passing, biased)
  if hides_fault { none } else { passing }
}

// Only tries clocks that do as well in the vote as the party's.
fn fit_harmlessly(poll: Poll, party: Party, witnesses: [Witness]) -> Correction {
  voted = poll.tally(party.clock)
  around = Region { ..poll.around, center: party.clock }
  fitting.fit(around, witnesses, poll.tested, clock => {
    (clock.is_plausible() or not party.clock.is_plausible())
      and poll.tally(clock) <= voted
      and party.members.all(at => poll.voters[at].accepts(Region.only(clock)))
  })
}

fn harm(poll: Poll, clock: Correction) -> (Int, Int, Int, Bool) {
  tally = poll.tally(clock)
  (tally.blamed, tally.mismatches, tally.edge_findings, not clock.is_plausible())
}

fn to_verdict(poll: Poll, party: Party, clock: Correction, witnesses: [Witness]) -> Verdict {
  backers = party.members.filter(at => poll.voters[at].lines_up())
  var blamed = List<Int>()
  for at, voter in poll.voters {
    if voter.is_blamed(clock) { blamed.push(at) }
  }

  Verdict {
    clock,
    backers,
    blamed,
    share: backers.sum(at => poll.voters[at].baseline.share),
    edge_findings: poll.tally(clock).edge_findings,
    is_plausible: party.clock.is_plausible(),
    is_contested: is_contested(clock, witnesses),
  }
}

// Returns true if most of the channels would clearly fit better a whole slack away, on the same
// side.
fn is_contested(clock: Correction, witnesses: [Witness]) -> Bool {
  [-1, 1].any(side => {
    count = witnesses.count(witness => {
      offset = clock.offset + side * witness.signal.channel.slack
      fitting.slopes_prefer(Correction { ..clock, offset }, clock, [witness])
    })

    count > 1 and 2 * count > witnesses.size
  })
}

fn Verdict.standing(self) -> (Int, Bool) { (@backers.size, @is_plausible) }

pub data Choice { clock: Correction, is_in_doubt: Bool }

// Shares that differ by less than this are as good as equal.
const share_margin = 0.25

// A recorder can store a value late, but not before it's fed. So if as many channels back one clock
// as another, this takes the one under which the rest are late at bench time `pivot`, unless
// the other outweighs it.
pub fn choose(verdicts: [Verdict], everyone: [Witness], pivot: Int) -> Choice {
  standing = verdicts.map(verdict => verdict.standing()).max() else panic("a poll has a winner")
  tied = verdicts
    .filter(verdict => verdict.standing() == standing)
    .sorted_by(verdict => verdict.clock.with_drift(0, pivot).offset)
  var chosen = 0
  for at, verdict in tied {
    if verdict.outweighs(tied[chosen], everyone) { chosen = at }
  }

  // Nothing speaks for a later clock that fits worse, so that one leaves no doubt.
  best = tied[chosen]
  rivals = tied[..chosen] + tied[chosen + 1..].filter(other => {
    not fitting.slopes_prefer(best.clock, other.clock, best.shared_witnesses(other, everyone))
  })

  is_tied = rivals.any(other => best.blamed.any(at => not other.blamed.has(at)))
  Choice { clock: best.clock, is_in_doubt: is_tied or best.is_contested }
}

fn Verdict.outweighs(self, other: Verdict, everyone: [Witness]) -> Bool {
  if (@share - other.share).abs() > share_margin { return @share > other.share }
  witnesses = @shared_witnesses(other, everyone)
  if witnesses.is_empty() { return @edge_findings < other.edge_findings }
  misfit(other.clock, witnesses) > 4.0 * misfit(@clock, witnesses) + 0.02
}

// A slow signal may be within tolerance under both clocks, and still show which is right.
fn Verdict.shared_witnesses(self, other: Verdict, everyone: [Witness]) -> List<Witness> {
  fitting.thin_out(everyone, @backers.filter(at => other.backers.has(at)), @clock)
}
