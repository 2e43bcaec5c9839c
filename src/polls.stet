// Lets the channels vote on the clocks near a rough one. Each channel has one vote.
import ./clocks { Correction }
import ./inspection { Pair }
import ./regions { Best, Region }
import ./units { Span }
import ./voters { Tally, Voter }

pub data Poll { around: Region, tested: Span, voters: List<Voter> }

// A clock, and the positions of the channels that accept it.
pub data Party { clock: Correction, members: List<Int> }

// How many changes the channels may bring between them, and how many each may bring regardless.
const change_budget = 1000
const min_changes = 32

pub fn Poll.new(pairs: [Pair], around: Region) -> Poll {
  tested = inspection.tested_span(pairs)
  var voters = List<Voter>()
  for pair in pairs {
    voters.push(Voter(pair, max(change_budget / pairs.size, min_changes), around, tested))
  }

  Poll { around, tested, voters }
}

// A channel that clearly lines up better in one poll's region accepts no clock in the other's.
pub fn Poll.divide_voters(edit self, edit other: Poll) {
  for at, edit voter in @voters {
    voter.defer_to(other.voters[at])
    other.voters[at].defer_to(voter)
  }
}

pub fn Poll.tally(self, region: Region) -> Tally {
  var tally = Tally {}
  for voter in @voters { voter.vote(region, edit tally) }
  tally
}

pub fn Poll.passes(self, clock: Correction) -> Bool { @voters.all(voter => voter.passes(clock)) }

// Returns the largest party, and one for each other channel that can gather as many.
pub fn Poll.largest_parties(self) -> List<Party> {
  rough = @tally(Region { center: @around.center })
  winner = @search(Tally { dissenters: rough.dissenters + 1 }, region => @tally(region))
  var parties: List<Party> = [@party_of(winner.clock)]
  lost = Tally { dissenters: winner.cost.dissenters + 1 }
  for at, voter in @voters {
    if parties.any(party => party.members.has(at)) { continue }
    rival = @search(lost, region => if voter.accepts(region) { @tally(region) } else { lost })
    if rival.cost < lost { parties.push(@party_of(rival.clock)) }
  }

  parties
}

// A large drift could reconcile a late channel with sound ones, so it's only tried if some channel
// needs one by itself.
fn Poll.search(self, to_beat: Tally, tally: fn(Region) -> Tally) -> Best<Tally> {
  var best = Best { clock: @around.center, cost: to_beat }
  for region in @around.plausible() { region.search(@tested, edit best, tally) }
  if @voters.any(voter => voter.needs_large_drift) { @around.search(@tested, edit best, tally) }
  best
}

fn Poll.party_of(self, clock: Correction) -> Party {
  var members = List<Int>()
  for at, voter in @voters {
    if voter.accepts(Region { center: clock }) { members.push(at) }
  }

  Party { clock, members }
}

// Returns true if any channel has new evidence against the clock, so that the vote must be
// repeated.
pub fn Poll.hear_appeals(edit self, clock: Correction) -> Bool {
  var has_news = false
  for edit voter in @voters {
    if voter.appeal(clock, @around, @tested) { has_news = true }
  }

  has_news
}
