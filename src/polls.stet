// Lets the channels vote on the clocks near a rough one. Each channel has one vote.
import ./clocks { Correction }
import ./inspection { Pair }
import ./regions { Best, Region }
import ./units { Span }
import ./voters { Tally, Voter }

pub data Poll { around: Region, tested: Span, voters: List<Voter> }

// A clock, and the positions of the channels that accept it.
pub data Party { clock: Correction, members: List<Int> }

// How many changes the channels may bring between them, and how many each may bring regardless.
const change_budget = 1000
const min_changes = 32

// Every region that's searched costs a vote of each channel. So with more channels, there are fewer
// searches for rivals, and each may split fewer regions. Both budgets are divided by their number.
const rival_budget = 256
const split_budget = 32_000
const min_splits = 64

// With no more dissenters than this, it doesn't pay to count them first.
const crowd = 16

pub fn Poll.new(pairs: [Pair], around: Region) -> Poll {
  tested = inspection.tested_span(pairs)
  var voters = List<Voter>()
  for pair in pairs {
    voters.push(Voter(pair, max(change_budget / pairs.size, min_changes), around, tested))
  }

  Poll { around, tested, voters }
}

// A channel that clearly lines up better in one poll's region accepts no clock in the other's.
pub fn Poll.divide_voters(edit self, edit other: Poll) {
  from constants

  for at, edit voter in @voters {
    voter.defer_to(other.voters[at])
    other.voters[at].defer_to(voter)
  }
}

pub fn Poll.tally(self, clock: Correction) -> Tally { @tally_over(Region.only(clock)) }

// Returns what the channels hold against every clock in the region.
fn Poll.tally_over(self, region: Region) -> Tally {
  var tally = Tally {}
  for voter in @voters { voter.vote(region, edit tally) }
  tally
}

// This goes by the voters' few samples, so the report may still have a finding.
pub fn Poll.sees_no_finding(self, clock: Correction) -> Bool {
  @voters.all(voter => voter.sees_no_finding(clock))
}

// Returns the largest party, and one for each other channel that can gather as many. If there are
// many channels, it's one for each group of them.
pub fn Poll.largest_parties(self) -> List<Party> {
  rough = @tally(@around.center)
  winner = @search(Tally { dissenters: rough.dissenters + 1 }, _ => true)
  var parties: List<Party> = [@party_of(winner.clock)]
  lost = Tally { dissenters: winner.cost.dissenters + 1 }
  all = List.filled_by(@voters.size, at => at)
  for group in all.chunks(all.size.ceil_div(max(rival_budget / all.size, 1))) {
    outsiders = group.filter(at => not parties.any(party => party.members.has(at)))
    if outsiders.is_empty() { continue }
    rival = @search(lost, region => outsiders.any(at => @voters[at].accepts(region)))
    if rival.cost < lost { parties.push(@party_of(rival.clock)) }
  }

  parties
}

// A large drift could reconcile a late channel with sound ones, so it's only tried if some channel
// needs one by itself.
fn Poll.search(self, to_beat: Tally, is_wanted: fn(Region) -> Bool) -> Best<Tally> {
  var searched = @around.plausible()
  if @voters.any(voter => voter.baseline.needs_large_drift) { searched.push(@around) }

  var best = Best { clock: @around.center, cost: to_beat }, least = to_beat
  splits = (split_budget / @voters.size).clamp(min_splits, regions.max_splits)
  for whole in searched {
    whole.search(@tested, edit best, region => {
      if not is_wanted(region) { return to_beat }
      tally = @tally_to_beat(least, region)
      if region.is_one_clock() { least = min(least, tally) }
      tally
    }, splits)
  }

  best
}

// A whole tally goes through every sample of each dissenter, where a count of them stops at the
// first few. So if there's a crowd of them, this gives just that count, as long as it settles the
// matter.
fn Poll.tally_to_beat(self, least: Tally, region: Region) -> Tally {
  if least.dissenters <= crowd { return @tally_over(region) }

  counted = Tally { dissenters: @voters.count(voter => not voter.accepts(region)) }
  may_be_split = counted.dissenters < least.dissenters and not region.is_one_clock()
  if counted >= least or may_be_split { counted } else { @tally_over(region) }
}

fn Poll.party_of(self, clock: Correction) -> Party {
  var members = List<Int>()
  for at, voter in @voters {
    if voter.accepts(Region.only(clock)) { members.push(at) }
  }

  Party { clock, members }
}

// Returns true if any channel has new evidence against the clock, so that the vote must be
// repeated.
pub fn Poll.hear_appeals(edit self, clock: Correction) -> Bool {
  var has_news = false
  for edit voter in @voters {
    if voter.appeal(clock, @around, @tested) { has_news = true }
  }

  has_news
}
