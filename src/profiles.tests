// Test signals whose logs have just their corners, and what a simulated recorder stores of them.
import random
import ./channels { Channel, Kind }
import ./fixtures { millionths, samples_of }
import ./inspection { Pair }
import ./logs { Track }
import ./rig { Rig }
import ./signals { Signal }

// Times are in seconds. A heading's corners run on past 360 degrees.
pub data Profile {
  name: Text,
  kind: Kind,
  corners: List<(F64, F64)>,
  tolerance: F64 = 0.0,
  slack: F64 = 0.1,
  rate: F64 = 1.0,
  phase: F64 = 0.0,  // when the test's first sample is taken
  lag: F64 = 0.0,
  noise: F64 = 0.0,  // the most that's added either way, as a share of the tolerance
}

// Each change takes a hundredth of a second.
pub fn stepped(levels: [(F64, F64)]) -> List<(F64, F64)> {
  var corners = List<(F64, F64)>()
  for at, (time, level) in levels {
    if at > 0 and level != levels[at - 1].1 { corners.push((time - 0.01, levels[at - 1].1)) }
    corners.push((time, level))
  }

  corners
}

// The state changes at each of these times, and is logged once more at the end.
pub fn toggled(times: [F64], end: F64) -> List<(F64, F64)> {
  var corners: List<(F64, F64)> = [(0.0, 0.0)]
  for at, time in times { corners.push((time, F64((at + 1) % 2))) }
  corners + [(end, F64(times.size % 2))]
}

pub fn every_ten_seconds(values: [Int]) -> List<(F64, F64)> {
  List.filled_by(values.size, at => (10.0 * F64(at), F64(values[at])))
}

fn Profile.at(self, time: F64) -> F64 {
  next = @corners.partition_point(corner => corner.0 <= time)
  (start, from) = @corners[max(next - 1, 0)]
  if @kind is :state or next == 0 or next == @corners.size { return from }
  (end, to) = @corners[next]
  from + (to - from) * (time - start) / (end - start)
}

// The recorder runs for `overrun` whole seconds before the test, and as long after it.
pub fn Profile.record(self, rig: Rig, overrun: Int = 0) -> Pair {
  var rng = random.stream(rig.seed, millionths(@phase)), stored = List<(F64, F64)>()
  loop {
    time = @phase - F64(overrun) + F64(stored.size) / @rate
    if time > rig.length + F64(overrun) { break }
    error = (2.0 * rng.float() - 1.0) * @noise
    stored.push((rig.recorder_time(time), @at(time - @lag) + error * @tolerance))
  }

  channel = Channel {
    name: @name,
    kind: @kind,
    tolerance: millionths(@tolerance),
    slack: millionths(@slack),
  }

  Pair {
    signal: Signal(channel, samples_of(@corners), millionths(rig.length)),
    recorded: Track { samples: samples_of(stored) },
  }
}

pub table Shape | kind: Kind | tolerance: F64 {
  ramps         | :number    | 25.0
  turns         | :heading   | 2.0
  steps         | :number    | 25.0
  states        | :state     | 0.0
}

// Draws a signal that has a corner or a change every `shortest` to `longest` seconds, often on
// whole seconds, for a channel that takes 1 to 8 samples a second.
pub fn Shape.draw(
  self,
  edit rng: random.Rng,
  name: Str,
  length: F64,
  shortest: F64,
  longest: F64,
) -> Profile {
  places = if rng.chance(0.5) { 0 } else { 2 }
  var levels: List<(F64, F64)> = [(0.0, 0.0)], time = 0.0, level = 0.0
  loop {
    gap = (shortest + rng.float() * (longest - shortest)).round_to(places)
    time += gap
    if time > length - 1.0 { break }
    way = if rng.chance(0.6) { 1.0 } else { -1.0 }
    level = match self {
      :ramps => level + way * gap * F64(rng.between(40, 400))
      :turns => level + way * min(gap * F64(rng.between(3, 10)), 170.0)
      :steps => level + way * 1000.0
      :states => 1.0 - level
    }

    levels.push((time, level))
  }

  levels.push((length, level))
  rate = F64(2.pow(rng.below(4)))
  Profile {
    name,
    kind: @kind,
    corners: if self is :steps { stepped(levels) } else { levels },
    tolerance: @tolerance,
    rate,
    phase: rng.float() / rate,
    noise: [0.0, 0.2, 0.9][rng.below(3)],
  }
}
