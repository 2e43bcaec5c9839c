import ./fixtures { samples_of, signal_of }
import ./units { one }

test "only samples that disagree during the test are found" {
  signal = signal_of(:heading, [(0.0, 350.0), (20.0, 10.0)])
  recorded = samples_of([(-1.0, 90.0), (9.5, 0.0), (10.0, 357.0), (10.5, 359.9), (21.0, 90.0)])
  expect find(signal, recorded)
    == [Mismatch { position: 2, sample: recorded[2], expected: 0, error: -3 * one }]
}
