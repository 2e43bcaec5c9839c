// A channel that's faulty in some other way than being late doesn't get the sound ones blamed.
import random
import /src/clocks { Correction }
import /src/inspection { Pair }
import /src/profiles { Profile, Shape, every_ten_seconds, toggled }
import /src/rig { Feed, Rig }
import /src/units { one }
import ./helpers {
  altitude, channels_with_wrong_values, draw_rig, estimate_for, gear, gear_cycles, record_minute,
  seconds_off, slow_turn, zigzag,
}

// The channel stores values at random, as one with a loose wire may.
fn scramble(edit rng: random.Rng, edit pair: Pair) {
  is_state = pair.signal.channel.kind is :state
  for edit sample in pair.recorded.samples {
    sample.value = if is_state { rng.below(2) } else { rng.between(-5000, 5000) * one }
  }
}

type Breakage = scrambled | dead | frozen | biased

fn Breakage.apply(self, edit rng: random.Rng, edit pair: Pair) {
  if self is :scrambled { return scramble(edit rng, edit pair) }

  edit samples = pair.recorded.samples
  frozen_from = rng.below(samples.size)
  for at in 0..samples.size {
    if self is :dead { samples[at].value = 0 }
    if self is :frozen { samples[at].value = samples[min(at, frozen_from)].value }
    if self is :biased { samples[at].value += 128 * one }
  }
}

// It rises and falls by just a few tolerances, so it only gives the time very roughly.
fn draw_gentle(edit rng: random.Rng, rig: Rig) -> Profile {
  peak = (rig.length * (0.3 + 0.4 * rng.float()), 25.0 + 2.0 * rng.float())
  corners: List<(F64, F64)> = [(0.0, 20.0), peak, (rig.length, 20.0)]
  Profile { name: "sound", kind: :number, corners, tolerance: 2.0, rate: 0.25 }
}

fn count_checked(pairs: [Pair], clock: Correction) -> Int {
  pairs.sum(pair => {
    pair.recorded.samples.count(sample => pair.signal.covers(clock.bench_time(sample.time)))
  })
}

test "faults on every channel don't move the clock" {
  rig = Rig { offset: 3600.0, ppm: -900.0, seed: each(0..3) }
  var pairs = Feed.all.map(feed => rig.record(feed))
  for at, edit pair in pairs {
    edit samples = pair.recorded.samples
    tenth = samples.size / 10
    for stuck in at * tenth..(at + 2) * tenth { samples[stuck].value = samples[at * tenth].value }
    for spike in 0..samples.size by 37 { samples[spike].value = 99_999 * one }
    samples.remove_range(7 * tenth, 8 * tenth)
  }

  expect seconds_off(estimate_for(pairs), rig) < 0.01
}

test "a channel that stores random values doesn't get the sound ones blamed" {
  var rng = random.new(each(0..4))
  loose = Profile { ..altitude([(0.0, 0.0), (60.0, 3000.0)], 8.0, 0.0), name: "loose" }
  var pairs = record_minute([
    loose,
    Profile { ..zigzag, rate: 4.0 },
    Profile { ..gear_cycles, rate: 4.0, phase: 0.12 },
  ])
  scramble(edit rng, edit pairs[0])
  expect channels_with_wrong_values(pairs, estimate_for(pairs)) == ["loose"]
}

test "however one channel is broken, sound ones are only blamed in a tie" (seed: u32) {
  set_time_limit(120s)
  var rng = random.new(seed)
  for breakage in Breakage.all {
    rig = draw_rig(edit rng, 180)
    var pairs = List<Pair>()
    for (name, longest) in [("broken", 90.0), ("sound", 15.0), ("sound", 15.0)] {
      shape = Shape.all[rng.below(4)]
      pairs.push(shape.draw(edit rng, name, rig.length, 5.0, longest).record(rig))
    }

    breakage.apply(edit rng, edit pairs[0])
    rng.shuffle(edit pairs)
    found = estimate_for(pairs)
    blamed = channels_with_wrong_values(pairs, found).count(name => name == "sound")

    // A biased ramp is also an early one, and one sound channel may accept its clock too.
    is_tie = breakage is :biased and blamed == 1 and found.is_ambiguous
    expect blamed == 0 or is_tie
  }
}

test "a biased ramp is a tie for a heading, if a slow state accepts either clock" {
  climb = altitude([(0.0, 0.0), (50.0, 13_600.0), (60.0, 13_600.0)], 2.0, 0.25)
  turns = Profile {
    ..slow_turn,
    corners: every_ten_seconds([0, 95, 10, 120, 200, 130, 40]),
    rate: 4.0,
    phase: 0.1,
  }

  var pairs = record_minute([climb, turns, gear(toggled([11.0, 24.0, 35.0, 41.0], 60.0), 1.0, 0.2)])
  for edit sample in pairs[0].recorded.samples { sample.value += 128 * one }
  found = estimate_for(pairs)
  blamed = channels_with_wrong_values(pairs, found)
  expect found.is_ambiguous and blamed.has("altitude") and not blamed.has("gear")
}

test "however rough a channel's timing, a fault isn't put outside the test to clear it" (
  seed: u32,
) {
  set_time_limit(120s)
  var rng = random.new(seed)
  for breakage in [none, some(Breakage.dead), some(Breakage.frozen)] {
    rig = draw_rig(edit rng, 60)
    var pairs: List<Pair> = [draw_gentle(edit rng, rig).record(rig)]
    for name in ["faulty", "sound", "sound"] {
      var profile = Shape.all[rng.below(4)].draw(edit rng, name, rig.length, 5.0, 15.0)
      if name == "faulty" and breakage is none { profile.lag = 3.0 }
      pairs.push(profile.record(rig))
    }

    if breakage is some(broken) { broken.apply(edit rng, edit pairs[1]) }
    found = estimate_for(pairs)
    stored = pairs.sum(pair => pair.recorded.samples.size)
    expect 10 * count_checked(pairs, found.correction) > 9 * stored
    expect not channels_with_wrong_values(pairs, found).has("sound")
  }
}
