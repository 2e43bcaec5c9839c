// What a recorder stored before or after its test doesn't mislead the estimate.
import random
import /src/fixtures { millionths }
import /src/inspection { Pair }
import /src/logs { Blank, Sample, Track }
import /src/profiles { Profile, Shape, every_ten_seconds }
import /src/rig { Rig }
import /src/units { in_seconds, one, second }
import ./helpers {
  channels_with_wrong_values, draw_rig, draws, estimate_for, estimated_findings, gear_cycles,
  minute_rig, record_minute, seconds_off, slow_turn,
}
import ./skews { Skew, draw_skewed, slow_climb }

// Adds `length` seconds of some other flight, which began `start` seconds after the test did.
fn add_flight(
  edit rng: random.Rng,
  edit pair: Pair,
  shape: Shape,
  rig: Rig,
  start: F64,
  length: F64,
) {
  flight = shape.draw(edit rng, "flight", length, 5.0, 15.0)
  stored = flight.record(Rig { ..rig, offset: rig.recorder_time(start), length }).recorded
  pair.recorded.samples.extend(stored.samples)
  pair.recorded.samples.sort_by(sample => sample.time)
}

// What a recorder may hold from before or after its test.
type Idling = nothing | other_flight | unusable

// `way` is -1 to add ten samples before the log, and 1 to add them after it.
fn Idling.apply(self, way: Int, edit recorded: Track) {
  period = recorded.samples[1].time - recorded.samples[0].time
  edge = recorded.samples[if way < 0 { 0 } else { recorded.samples.size - 1 }]
  for count in 1..=10 {
    time = edge.time + way * count * period
    match self {
      :nothing => {}
      :other_flight => recorded.samples.push(Sample { ..edge, time: time + way * 20 * second })
      :unusable => recorded.blanks.push(Blank { number: 0, time })
    }
  }

  recorded.samples.sort_by(sample => sample.time)
  recorded.blanks.sort_by(blank => blank.time)
}

fn check_idling(seed: u32, skew: Skew, before: Idling, after: Idling) {
  var rng = random.new(seed)
  for _ in 0..draws {
    rig = draw_rig(edit rng, 60)
    var pair = draw_skewed(edit rng, rig, skew)
    after.apply(1, edit pair.recorded)
    before.apply(-1, edit pair.recorded)
    expect estimated_findings([pair]) == []
  }
}

// The recorder stores one steady value before the test, and another after it.
fn check_idle_levels(seed: u32, before: Int, after: Int) {
  var rng = random.new(seed)
  for skew in Skew.all {
    rig = draw_rig(edit rng, 60)
    step = rng.between(60, 250)
    corners = every_ten_seconds([0, 0, step, 2 * step, 3 * step, 4 * step, 4 * step])
    var pair = Profile { ..slow_climb, corners }.record(rig, overrun: 10)
    skew.apply(1.8 * rng.float() - 0.9, edit pair)
    for edit sample in pair.recorded.samples {
      if in_seconds(sample.time) < rig.recorder_time(0.0) { sample.value = before * one }
      if in_seconds(sample.time) > rig.recorder_time(60.0) { sample.value = after * one }
    }

    expect estimated_findings([pair]) == []
  }
}

test "a minute's test is found after an hour of earlier flights" {
  var rng = random.new(1)
  var pairs = record_minute([Profile { ..gear_cycles, rate: 4.0, phase: 0.12 }])
  add_flight(edit rng, edit pairs[0], :states, minute_rig, -3610.0, 3600.0)
  found = estimate_for(pairs)
  expect channels_with_wrong_values(pairs, found) == []
  expect seconds_off(found, minute_rig) < 0.25 and not found.is_weak
}

test "whatever a recorder holds outside the test, its clock is found with no warning" (seed: u32) {
  set_time_limit(120s)
  var rng = random.new(seed), pairs = List<Pair>()
  rig = draw_rig(edit rng, 60)
  before = F64(rng.between(20, 1180))
  for shape in [Shape.turns, :states, Shape.all[rng.below(4)]] {
    var pair = shape.draw(edit rng, "sound", rig.length, 5.0, 15.0).record(rig, overrun: 2)
    add_flight(edit rng, edit pair, shape, rig, -before - 5.0, before)
    add_flight(edit rng, edit pair, shape, rig, rig.length + 5.0, 1200.0 - before)
    pairs.push(pair)
  }

  found = estimate_for(pairs)
  expect channels_with_wrong_values(pairs, found) == [] and seconds_off(found, rig) < 0.5
  expect not found.is_weak and not found.is_ambiguous
}

test "what a recorder stored before it was fed isn't pulled into the test" {
  // Reading a degree high, which is within tolerance, looks like a third of a second on the clock.
  var pairs = [Profile { ..slow_turn, phase: 0.8 }.record(minute_rig, overrun: 5)]
  for at, edit sample in pairs[0].recorded.samples {
    sample.value = if at < 5 { 0 } else { sample.value + one }
  }

  expect estimated_findings(pairs) == []
}

test "a recorder that reads a little high passes, though it holds an earlier flight" {
  var pairs = record_minute([slow_climb])
  for edit sample in pairs[0].recorded.samples { sample.value += 10 * one }
  pairs[0].recorded.samples.insert(0, Sample { number: 0, time: 50 * second, value: 0 })
  expect estimated_findings(pairs) == []
}

test "a recorder that reads a little high passes, though it stored no values until it was fed" {
  var pairs = record_minute([Profile { ..slow_climb, rate: 1.0, phase: 0.8 }])
  for edit sample in pairs[0].recorded.samples { sample.value += 10 * one }
  pairs[0].recorded.blanks = [98.8, 99.8].map(time => Blank { number: 0, time: millionths(time) })
  expect estimated_findings(pairs) == []
}

test "whatever it holds outside the test, a recorder that's within tolerance has no finding" (
  seed: u32,
  skew: Skew,
  before: Idling,
  after: Idling,
) {
  set_time_limit(120s)
  check_idling(seed, skew, before, after)
}

test "a gain that passes for a drift, and so shortens the period, makes no dropout" {
  check_idling(999_999_999, :gain, :nothing, :nothing)
}

test "a recorder that reads a little low passes, though it fell to 0 once it wasn't fed" {
  corners = every_ten_seconds([2000, 2000, 2100, 2200, 2300, 2300, 2300])
  var pairs = [
    Profile { ..slow_climb, corners, rate: 16.0, phase: 0.03 }.record(minute_rig, overrun: 5),
  ]
  for edit sample in pairs[0].recorded.samples {
    sample.value = if sample.time > 160 * second { 0 } else { sample.value - 5 * one }
  }

  expect estimated_findings(pairs) == []
}

test "whatever level it jumps to with no signal, a recorder within tolerance has no finding" (
  seed: u32,
  before: i16,
  after: i16,
) {
  set_time_limit(120s)
  check_idle_levels(seed, before, after)
}

test "a recorder passes though it idled just beyond the tolerance of the first value" {
  check_idle_levels(seed: 20, before: 26, after: 0)
}
