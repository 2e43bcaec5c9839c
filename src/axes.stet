// Chooses the round numbers that an axis is labeled with.
import ./channels { Kind }
import ./compass
import ./extents { Extent }
import ./units { exact, one }

pub data Tick { value: Int, label: Text }

// The ticks divide the extent into at most `max_steps` steps.
pub fn ticks(kind: Kind, extent: Extent, max_steps: Int) -> List<Tick> {
  require max_steps > 0

  step = round_step(kind, extent.width().ceil_div(max_steps))
  var found = List<Tick>()
  for count in extent.low.ceil_div(step)..=extent.high.floor_div(step) {
    found.push(Tick { value: count * step, label: label(kind, count * step) })
  }

  found
}

fn round_step(kind: Kind, least: Int) -> Int {
  if kind is :heading and least > 20 * one { return least.round_up(45 * one) }

  var power = 1
  loop {
    for digit in [1, 2, 5] {
      if digit * power >= least { return digit * power }
    }

    power *= 10
  }
}

fn label(kind: Kind, value: Int) -> Text {
  if kind is not :heading { return exact(value) }
  if compass.bearing(value) == 0 { "N" } else { exact(compass.bearing(value)) }
}
