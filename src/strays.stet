// Channels that line up nowhere in a poll's region may have a clock of their own, far from it. They
// get a second poll there, so that the two sides can be weighed against each other.
import ./fitting { Witness }
import ./inspection { Pair }
import ./matching
import ./polls { Poll }
import ./regions { Region }
import ./verdicts { Verdict }

// Returns the second poll's verdicts, if there are strays. A channel that lines up better there
// accepts no clock in `poll` after this.
pub fn poll_separately(edit poll: Poll, pairs: [Pair], everyone: [Witness]) -> List<Verdict> {
  elsewhere = find_region(poll, pairs) else return []
  var other = Poll(pairs, elsewhere)
  poll.divide_voters(edit other)
  verdicts.reach(edit other, everyone).filter(verdict => not verdict.backers.is_empty())
}

fn find_region(poll: Poll, pairs: [Pair]) -> Region? {
  var strays = List<Pair>()
  for at, voter in poll.voters {
    if voter.may_be_astray() { strays.push(pairs[at]) }
  }

  if strays.is_empty() or strays.size == pairs.size { return none }
  found = try matching.find(strays)

  // A few landmarks always line up somewhere, so it takes over half of a channel's.
  if found.share * F64(strays.size) <= 0.5 { return none }
  found.lines[0].surroundings(found.doubt, poll.tested)
}
