import ./fixtures { samples_of, signal_of }

test "a sample that's caught partway up a step, a little early or late, is a matter of timing" {
  signal = signal_of(:number, [(0.0, 0.0), (4.99, 0.0), (5.0, 100.0), (8.0, 100.0), (9.0, 0.0)])
  flaws = [4.9, 4.991, 5.1, 6.0, 8.2].map(time => diagnose(signal, samples_of([(time, 50.0)])))
  expect flaws == [:timing, :timing, :timing, :levels, :slopes]
}
