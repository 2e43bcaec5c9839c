// Looks near many rough clocks for one under which nothing is wrong or lost. It may be in a very
// narrow range, as when one sample has to land in a brief state, and the rest have to miss others.
//
// The search finds a clock that avoids the snags so far, and then a snag under that clock, until
// there's no such clock or no snag. So most rough clocks are ruled out by a few samples.
import ./clocks { Correction }
import ./edges { Edges }
import ./inspection { Pair }
import ./placements
import ./regions { Best, Region }
import ./signals { checked_span }
import ./units { Span }

// A channel's sample that was wrong under some clock, or had a dropout before it. The position may
// also be the end of the log.
data Snag { channel: Int, position: Int }

type Search { pairs: [Pair], edges: List<Edges>, tested: Span, snags: List<Snag> = [] }

const max_snags = 200

// A real fault tends to rule out the next region too, so that one starts with the last few snags.
const kept_snags = 4

// Returns the first of the regions that has such a clock with a plausible drift, centered on it.
pub fn find(pairs: [Pair], candidates: [Region]) -> Region? {
  likeliest = try candidates.first()
  var edges = List<Edges>()
  for pair in pairs { edges.push(Edges(pair, likeliest)) }

  var search = Search { pairs, edges, tested: inspection.tested_span(pairs) }
  for around in candidates {
    if search.find_clock(around) is some(center) { return Region { ..around, center } }
    search.snags.remove_range(0, max(search.snags.size - kept_snags, 0))
  }

  none
}

fn Search.find_clock(edit self, around: Region) -> Correction? {
  while @snags.size < max_snags {
    var best = Best { clock: around.center, cost: 1 }
    for region in around.plausible() {
      region.search(@tested, edit best, part => @snags.count(snag => @rules_out(snag, part)))
    }

    if best.cost > 0 { return none }
    snag = @find_snag(best.clock) else return best.clock
    @snags.push(snag)
  }

  none
}

// Returns true only if that's so under every clock in the region. As in the vote, there's no slack.
fn Search.rules_out(self, snag: Snag, region: Region) -> Bool {
  if @edges[snag.channel].has_dropout_before(snag.position, region) { return true }

  pair = @pairs[snag.channel]
  sample = pair.recorded.samples.get(snag.position) else return false
  placements.place(pair.signal, sample, region).is_mistimed_in_test()
}

// A wrong clock usually shows in many samples, so this skims them before it tries every one.
fn Search.find_snag(self, clock: Correction) -> Snag? {
  Span { start, end } = checked_span(@tested)
  for step in [4096, 64, 1] {
    for channel, pair in @pairs {
      first = pair.recorded.samples.partition_point(sample => clock.bench_time(sample.time) < start)
      last = pair.recorded.samples.partition_point(sample => clock.bench_time(sample.time) <= end)
      for back in 0..=last - first by step {
        snag = Snag { channel, position: last - back }
        if @rules_out(snag, Region.only(clock)) { return snag }
      }
    }
  }

  none
}
