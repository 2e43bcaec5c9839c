// Arithmetic on headings, which wrap around at north.
import ./units { Value, one }

pub const full_turn = 360 * one
pub const half_turn = 180 * one

pub type Bearing = Int where 0 <= it < full_turn
pub type Turn = Int where -half_turn < it <= half_turn

pub fn bearing(angle: Int) -> Bearing { angle.floor_mod(full_turn) }

// Returns the shorter way around from one heading to another. Clockwise is positive.
pub fn turn(start: Value, end: Value) -> Turn {
  claim (start + result - end).floor_mod(full_turn) == 0

  clockwise = bearing(end - start)
  if clockwise > half_turn { clockwise - full_turn } else { clockwise }
}

// Headings on either side of north are only as far apart as their distances from it add up to.
pub proof fn north_is_no_obstacle(west: Turn, east: Turn) {
  require west >= 0 and east >= 0 and west + east < half_turn

  claim turn(full_turn - west, east) == west + east
  claim turn(east, full_turn - west) == -(west + east)
}

expect turn(359 * one, 1 * one) == 2 * one
expect turn(-10 * one, 350 * one) == 0
expect turn(270 * one, 90 * one) == half_turn
