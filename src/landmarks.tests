import ./fixtures { samples_of, signal_of }
import ./units { one }

test "a ramp has the same landmarks at any rate" {
  signal = signal_of(:number, [(0.0, 0.0), (16.0, 160.0)])
  samples = each(signal.samples, samples_of([(0.0, 0.0), (4.0, 40.0), (8.0, 80.0), (16.0, 160.0)]))
  found = find(signal, samples)
  expect found.map(landmark => landmark.time) == [1.0, 3.0, 5.0, 7.0, 9.0, 11.0, 13.0, 15.0]
  expect found[0].event == :rises(10 * one)
}

test "noise around a level isn't a landmark" {
  signal = signal_of(:number, [(0.0, 0.0), (16.0, 160.0)])
  expect find(signal, samples_of([(0.0, 9.0), (1.0, 11.0), (2.0, 9.0)])).is_empty()
}

test "a turn through north crosses north, and not south" {
  samples = samples_of([(0.0, 350.0), (2.0, 10.0)])
  expect crossings(:heading, samples, 0, one)
    == [Landmark { event: :rises(0), time: 1.0, doubt: 2.0 }]
  expect crossings(:heading, samples, half_turn, one).is_empty()
}

test "each change of state is a landmark" {
  signal = signal_of(:state, [(0.0, 0.0), (1.0, 0.0), (3.0, 2.0)])
  expect find(signal, signal.samples)
    == [Landmark { event: :switches(0, 2 * one), time: 3.0, doubt: 2.0 }]
}
