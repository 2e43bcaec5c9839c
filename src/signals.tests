import ./fixtures { millionths, signal_of }
import ./units { one, second }

fn Signal.accepts(self, time: F64, value: F64) -> Bool {
  @agrees(millionths(time), millionths(value))
}

test "a number moves in a straight line, and holds at its ends" {
  signal = signal_of(:number, [(0.0, 100.0), (10.0, 0.0)])
  expect [-1, 0, 3, 10, 11].map(time => signal.value_at(time * second) / one)
    == [100, 100, 70, 0, 0]
}

test "a heading turns through north, and not through south" {
  signal = signal_of(:heading, [(0.0, 350.0), (10.0, 10.0)])
  expect [4, 5, 6].map(time => signal.value_at(time * second) / one) == [358, 0, 2]
  expect signal.accepts(5.0, each(359.0, 360.0, -0.5, 1.0))
  expect not signal.accepts(5.0, each(180.0, 179.9, 358.0))
  expect signal.error_at(4 * second, 3 * one) == 5 * one
}

test "a state holds until its next sample, and has nothing in between" {
  signal = signal_of(:state, [(0.0, 0.0), (10.0, 2.0)])
  expect signal.value_at(10 * second - 1) == 0 and signal.value_at(10 * second) == 2 * one
  expect signal.accepts(9.9, 2.0) and signal.accepts(10.09, 0.0)
  expect not signal.accepts(9.89, 2.0) and not signal.accepts(10.1, 0.0)
  expect not signal.accepts(each(5.0, 10.0), 1.0)
}

test "the tolerance and the slack both include their limits" {
  signal = signal_of(:number, [(0.0, 0.0), (10.0, 1000.0), (20.0, 0.0)])
  expect signal.accepts(5.0, 511.0) and not signal.accepts(5.0, 511.000001)
  expect signal.accepts(5.0, 489.0) and not signal.accepts(5.0, 488.999999)
  expect signal.accepts(10.05, 1001.0) and not signal.accepts(10.05, 1001.000001)
}

test "the largest values and times don't overflow" {
  signal = signal_of(:number, [(-1e10, -1e12), (1e10, 1e12)])
  expect signal.accepts(0.0, 0.0) and not signal.accepts(-1e10, 1e12)
}

type Degrees = Int where 0 <= it < 360

test "turning the whole bench doesn't change a verdict" (
  a: Degrees,
  b: Degrees,
  recorded: Degrees,
  by: Degrees,
  step: u8,
) {
  time = F64(step) / 255.0
  plain = signal_of(:heading, [(0.0, F64(a)), (1.0, F64(b))])
  turned = signal_of(:heading, [(0.0, F64((a + by) % 360)), (1.0, F64((b + by) % 360))])
  expect plain.accepts(time, F64(recorded)) == turned.accepts(time, F64((recorded + by) % 360))
}
