import ./channels { Channel }
import ./clocks { Correction }
import ./fixtures { samples_of }
import ./logs { Blank, Track }
import ./rates
import ./signals { Signal }
import ./units { second }

type Slot = usable | unusable | lost
type Shift = Int where -second <= it <= second

// The test lasts from 3 to 6 s, so some clock in the region puts any gap in it at an end.
const around = Region {
  ..Region.only(Correction { origin: 0, offset: 0, drift: 0 }),
  shift: 2 * second,
}

test "the vote sees a dropout just when the report would" (slots: [Slot; 10], offset: Shift) {
  var recorded = Track {}
  for number, slot in slots {
    if slot is :usable { recorded.samples.append(samples_of([(F64(number), 0.0)])) }
    if slot is :unusable {
      recorded.blanks.push(Blank { number, time: number * second })
    }
  }

  channel = Channel { name: "a", kind: :number, rate: rates.parse(each("1", "0.2")) }

  pair = Pair {
    signal: Signal(channel, samples_of([(3.0, 0.0), (6.0, 0.0)]), 6 * second),
    recorded,
  }

  clock = Correction { ..around.center, offset }
  edges = Edges(pair, around)
  count = edges.count_dropouts(Region.only(clock))
  expect (count == 0) == inspection.inspect([pair], clock)[0].dropouts.is_empty()

  // A search relies on a region's count being no more than any of its clocks'.
  expect edges.count_dropouts(Region { ..around, shift: offset.abs() }) <= count
}
