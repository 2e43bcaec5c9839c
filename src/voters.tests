import ./fixtures { millionths }
import ./profiles { Profile, toggled }
import ./rig { Rig }
import ./units { one, second }

const tested = Span { start: 0, end: 60 * second }
const around = Region { ..offset_by(0.0), pivot: 30 * second, shift: 2 * second, tilt: 50_000_000 }

fn offset_by(offset: F64) -> Region {
  Region.only(Correction { origin: 0, offset: millionths(offset), drift: 0 })
}

// The samples are taken on whole seconds.
fn gear(times: [F64], ppm: F64 = 0.0) -> Pair {
  Profile { name: "gear", kind: :state, corners: toggled(times, 60.0) }.record(Rig {
    ppm,
    length: 60.0,
  })
}

test "a state accepts the clocks that its changes allow, and its slack saves it from blame" {
  pair = gear([10.2, 25.5, 40.7])
  voter = Voter(pair, 100, around, tested)
  tallies = [-0.45, -0.35, -0.25, 0.25, 0.35, 0.45].map(offset => voter.tally(offset_by(offset)))
  expect tallies.map(tally => tally.dissenters) == [1, 1, 1, 0, 1, 1]
  expect tallies.map(tally => tally.blamed) == [1, 1, 0, 0, 0, 1]
  expect voter.baseline.share == 1.0 and not voter.baseline.needs_large_drift
}

test "a fault that no clock mends isn't held against one" {
  var pair = gear([10.2, 25.5, 40.7])
  pair.recorded.samples[33].value = one
  voter = Voter(pair, 100, around, tested)
  expect voter.tally(offset_by(0.0)) == Tally { mismatches: 1, mistimed: 1 }
  expect voter.tally(offset_by(1.0)).dissenters == 1
}

test "a channel accepts a region just when its vote there isn't a dissent" (
  offset: i8,
  shift: u8,
  wrong: List<u8>,
) {
  var pair = gear([10.2, 25.5, 40.7])
  for at in wrong { pair.recorded.samples[at % 61].value = one }
  voter = Voter(pair, 100, around, tested)
  region = Region { ..offset_by(F64(offset) / each(3.0, 100.0)), shift: Int(shift) * 1000 }
  expect voter.accepts(region) == (voter.tally(region).dissenters == 0)
}

test "a channel knows if only a large drift suits it" {
  pair = gear([5.1, 15.9, 25.1, 35.9, 45.1, 55.9], ppm: 20_000.0)
  expect Voter(pair, 100, around, tested).baseline.needs_large_drift
}

test "an appeal finds a sample that a clock puts in a pulse which the recorder never saw" {
  pair = gear([10.5, 25.1, 25.45, 40.5])
  var voter = Voter(pair, 100, around, tested)
  in_pulse = offset_by(-0.3)
  expect voter.tally(in_pulse).dissenters == 0
  expect not voter.appeal(around.center, around, tested)
  expect voter.appeal(in_pulse.center, around, tested)
  expect voter.tally(in_pulse).dissenters == 1
  expect not voter.appeal(in_pulse.center, around, tested)
}
