import ./clocks { Correction }
import ./fixtures { millionths, samples_of, signal_of }

// The state changes at 5 s, in a test of 10 s, and the recorder stores the new one.
fn verdicts_at(time: F64, shift: F64) -> (Bool, Bool, Bool) {
  signal = signal_of(:state, [(0.0, 0.0), (5.0, 1.0), (10.0, 1.0)])
  exact = Region.only(Correction { origin: 0, offset: 0, drift: 0 })
  placed = place(signal, samples_of([(time, 1.0)])[0], Region { ..exact, shift: millionths(shift) })
  (placed.is_mistimed(), placed.is_mistimed_in_test(), placed.is_mismatch())
}

test "a sample is mistimed before it's a mismatch, and only if every clock says so" {
  expect verdicts_at(4.999, shift: 0.0) == (false, false, false)
  expect verdicts_at(4.95, shift: 0.0) == (true, true, false)
  expect verdicts_at(4.5, shift: 0.0) == (true, true, true)
  expect verdicts_at(4.5, shift: 0.5) == (false, false, false)
}

test "a sample that some clock puts outside the test is no mismatch" {
  expect verdicts_at(0.4, shift: 0.5) == (true, false, false)
}
