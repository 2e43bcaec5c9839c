// A sound recorder passes on steps, states and steep waves, and one wrong sample is then the only
// finding.
import random
import /src/inspection { Pair }
import /src/profiles { Profile, Shape, every_ten_seconds, stepped, toggled }
import /src/rig { Rig }
import /src/units { one }
import ./helpers {
  altitude, draw_rig, draws, estimate_for, estimated_findings, faulty_channels, findings, gear,
  gear_cycles, minute_rig, record_minute, zigzag,
}

// A minute of a sine wave that takes `period` seconds, for a channel that's sampled once a second.
fn steep_wave(period: F64, phase: F64) -> Profile {
  corners = List.filled_by(601, at => {
    time = F64(at) / 10.0
    (time, 1000.0 * (360.0 * time / period).to_radians().sin())
  })

  altitude(corners, 1.0, phase)
}

// Draws up to three channels, mostly steps and states, over a test of up to `longest` seconds.
fn draw_sound(edit rng: random.Rng, longest: Int) -> List<Pair> {
  length = rng.between(180, longest)
  rig = draw_rig(edit rng, length)
  overrun = 2 * rng.below(2)
  var pairs = List<Pair>()
  for at in 0..rng.between(1, 3) {
    shape = [Shape.steps, :steps, :steps, :states, :states, :states, :ramps, :turns][rng.below(8)]
    pairs.push(shape.draw(edit rng, "{at}", rig.length, 10.0, 60.0).record(rig, overrun))
  }

  pairs
}

test "states alone line up well enough to pass" {
  rig = Rig { offset: 40.0, ppm: each(0.0, 8000.0), seed: each(0..10) }
  pairs = [rig.record(:gear)]
  expect faulty_channels(pairs, estimate_for(pairs)).is_empty()
}

test "a sound recorder passes on steps, which only a drift lines up" {
  times: List<Int> = [0, 24, 50, 66, 92, 122, 137, 161, 175, 202, 232, 261, 285, 314]
    + [329, 339, 351, 362, 379, 389, 409, 437, 463, 493, 518, 530, 560, 600]
  levels = [0, 1, 0, 1, 2, 1, 2, 3, 4, 3, 4, 5, 4, 3, 2, 1, 2, 3, 2, 3, 4, 5, 6, 7, 8, 9, 10, 10]
  corners = stepped(List.filled_by(times.size, at => (F64(times[at]), 1000.0 * F64(levels[at]))))
  rig = Rig { offset: 3657.423, ppm: 199.0, length: 600.0, seed: each(0..3) }
  pairs = [Profile { ..altitude(corners, 4.0, 0.24945), noise: 0.2 }.record(rig)]
  expect estimated_findings(pairs) == []
}

test "a sound recorder passes on a few changes of state" {
  corners = toggled([31.03, 77.06, 139.56, 193.75, 253.04, 280.98], 300.0)
  pairs = [gear(corners, 1.0, 0.0454).record(Rig { offset: -1556.701, ppm: -144.0, length: 300.0 })]
  expect estimated_findings(pairs) == []
}

test "a sound recorder passes on a wave that it samples about three times a cycle" {
  pairs = [steep_wave(2.7, 0.0).record(minute_rig, overrun: 2)]
  expect estimated_findings(pairs) == []
}

test "a sound recorder passes on waves of any steepness" (seed: u32) {
  set_time_limit(120s)
  var rng = random.new(seed)
  for _ in 0..draws {
    wave = Profile { ..steep_wave(2.5 + 4.0 * rng.float(), rng.float()), noise: rng.float() * 0.9 }
    pairs = [wave.record(draw_rig(edit rng, 60), overrun: 2 * rng.below(2))]
    expect estimated_findings(pairs) == []
  }
}

test "a sound recorder passes on steps and states, and one wrong sample is then the only finding" {
  rig = Rig { offset: 100.0, ppm: -200.0, length: 180.0 }
  stairs = stepped(every_ten_seconds(List.filled_by(19, at => 1000 * min(at, 17))))
  var pairs = [
    Profile { ..altitude(stairs, 1.0, 0.02), noise: 0.2 },
    gear(toggled([29.9, 48.5, 83.6, 97.1, 128.2, 155.3], 180.0), 1.0, 0.57),
  ].map(profile => profile.record(rig, overrun: 2))
  expect estimated_findings(pairs) == []

  pairs[0].recorded.samples[66].value += 128 * one
  found = estimate_for(pairs)
  expect findings(pairs, found) == ["altitude mismatch"] and not found.is_ambiguous
  wrong = inspection.inspect(pairs, found.correction)[0].episodes[0].mismatches
  expect wrong.map(mismatch => mismatch.sample.number) == [67]
}

test "the clock isn't moved to where the slack would take a wrong sample for part of a step" {
  stairs = stepped([(0.0, 0.0), (19.95, 1000.0), (30.0, 2000.0), (39.95, 3000.0), (60.0, 3000.0)])
  var pairs = record_minute([altitude(stairs, 1.0, 0.5)])
  pairs[0].recorded.samples[29].value += 128 * one
  expect estimated_findings(pairs) == ["altitude mismatch"]
}

test "a wrong first or last sample isn't pushed out of the test" {
  var pairs =
    record_minute([Profile { ..zigzag, phase: 0.0 }, Profile { ..gear_cycles, phase: 0.0 }])
  channel = each(0, 1)
  edit samples = pairs[channel].recorded.samples
  samples[each(0, samples.size - 1)].value += 900 * one
  found = estimate_for(pairs)
  expect findings(pairs, found) == ["{pairs[channel].signal.channel.name} mismatch"]
  expect not found.is_ambiguous
}

test "a sound recorder has no finding, and one wrong sample is then the only one" (seed: u32) {
  set_time_limit(120s)
  var rng = random.new(seed)
  for _ in 0..draws {
    var pairs = draw_sound(edit rng, 400)
    expect estimated_findings(pairs) == []

    edit samples = pairs[0].recorded.samples
    wrong = rng.between(samples.size / 10, samples.size * 9 / 10)

    // It's moved away from its neighbors, since beside a step, a value between them can be right.
    is_low = 2 * samples[wrong].value < samples[wrong - 1].value + samples[wrong + 1].value
    samples[wrong].value += if is_low { -128 * one } else { 128 * one }
    expect estimated_findings(pairs) == ["0 mismatch"]
  }
}

test "sound recorders have no finding in tests of up to an hour" {
  set_time_limit(120s)
  var rng = random.new(each(0..4))
  pairs = draw_sound(edit rng, 3600)
  expect estimated_findings(pairs) == []
}
