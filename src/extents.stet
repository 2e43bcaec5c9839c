// The range of values that a channel covers.
import ./channels { Kind }
import ./compass { full_turn, half_turn }
import ./signals
import ./units { Value }

// A heading's extent runs clockwise, and `high` is past 360 degrees if it takes in north.
pub data Extent { low: Int, high: Int }

pub const whole_compass = Extent { low: 0, high: full_turn }

pub fn Extent.width(self) -> Int { @high - @low }

pub spec fn Extent.has_heading(self, heading: Int) -> Bool {
  (heading - @low).floor_mod(full_turn) <= @high - @low
}

pub fn covering(kind: Kind, values: [Value]) -> Extent {
  require values.size > 0

  // Headings get the whole compass, or an arc of under half a turn that has them all.
  claim if kind is :heading and result != whole_compass {
    result.width() < half_turn and every value in values { result.has_heading(value) }
  }

  var below = 0, above = 0
  for at, value in values {
    invariant every seen in values[..at] { below <= signals.change(kind, values[0], seen) <= above }

    change = signals.change(kind, values[0], value)
    (below, above) = (min(below, change), max(above, change))
  }

  if kind is not :heading {
    return Extent { low: values[0] + below, high: values[0] + above }
  }

  // On a wider arc, the shorter way between two headings may lie outside it.
  if above - below >= half_turn { return whole_compass }
  low = compass.bearing(values[0] + below)
  Extent { low, high: low + above - below }
}

test "headings on both sides of north cover a narrow arc" {
  one = units.one
  expect covering(:number, [10 * one, 350 * one]) == Extent { low: 10 * one, high: 350 * one }
  expect covering(:heading, [10 * one, 350 * one]) == Extent { low: 350 * one, high: 370 * one }
  expect covering(:heading, [0, 120 * one, 240 * one]) == whole_compass
}
