// The clock goes with the larger number of channels, and a tie gets a warning.
import random
import /src/inspection { Pair }
import /src/profiles { Profile, Shape, every_ten_seconds, stepped, toggled }
import /src/rig { Feed, Rig }
import ./helpers {
  altitude, channels_with_wrong_values, draw_rig, draws, estimate_for, faulty_channels, findings,
  gear, gear_cycles, minute_rig, record_minute, seconds_off, slow_turn, zigzag,
}

// Draws channels of any shapes. The late ones are named "late", and may be anywhere in the list.
fn draw_late(edit rng: random.Rng, sound: Int, late: Int, lag: F64) -> List<Pair> {
  length = rng.between(60, 150)
  rig = draw_rig(edit rng, length)
  overrun = 2 * rng.below(2)
  var pairs = List<Pair>()
  for at in 0..sound + late {
    shape = Shape.all[rng.below(4)]
    profile = shape.draw(edit rng, "sound", rig.length, 5.0, 15.0)
    played = if at < sound { profile } else { Profile { ..profile, name: "late", lag } }
    pairs.push(played.record(rig, overrun))
  }

  rng.shuffle(edit pairs)
  pairs
}

type Hardship = no_slack | long_slack | short_test | full_noise | lost_samples

// Draws a channel of any shape. It's named "late" if it has a lag, and otherwise "sound".
fn Hardship.draw(self, edit rng: random.Rng, rig: Rig, lag: F64) -> Pair {
  shape = Shape.all[rng.below(4)]
  var profile =
    shape.draw(edit rng, if lag > 0.0 { "late" } else { "sound" }, rig.length, 5.0, 15.0)
  profile.lag = lag
  if self is :no_slack { profile.slack = 0.0 }
  if self is :long_slack { profile.slack = 0.5 }
  if self is :full_noise { profile.noise = 0.995 }

  var pair = profile.record(rig)
  if self is :lost_samples {
    sixth = pair.recorded.samples.size / 6
    first = rng.below(5 * sixth)
    pair.recorded.samples.remove_range(first, first + sixth)
  }

  pair
}

test "a channel that lags is reported, and doesn't get a clock of its own" {
  rig = Rig { offset: -12.0, ppm: 400.0 }
  late: Feed = each(:altitude, :heading, :gear, :wave, :steps)
  lag = each(0.9, 3.0)
  pairs = Feed.all.map(feed => rig.record(feed, if feed == late { lag } else { 0.0 }))
  found = estimate_for(pairs)
  expect seconds_off(found, rig) < 0.01
  expect faulty_channels(pairs, found) == [late.name]
}

test "a heading and a state outvote a late altitude" {
  pairs = record_minute([Profile { ..zigzag, lag: 1.0 }, slow_turn, gear_cycles])
  found = estimate_for(pairs)
  expect findings(pairs, found) == ["altitude mismatch"]
  expect seconds_off(found, minute_rig) < 0.00005 and found.correction.drift == 0
  expect not found.is_weak and not found.is_ambiguous
}

test "steps and a state outvote a late altitude" {
  climbs = every_ten_seconds([1000, 4500, 500, 2000, 500, 3500, 3500])
  times = [0.0, 8.9, 17.4, 25.2, 34.2, 44.8, 53.4]
  settings = List.filled_by(times.size, at => (times[at], 5.0 * F64(at))) + [(60.0, 30.0)]
  pairs = record_minute([
    Profile { ..zigzag, corners: climbs, lag: 1.0 },
    Profile {
      name: "flaps",
      kind: :number,
      corners: stepped(settings),
      tolerance: 1.0,
      rate: 2.0,
      phase: 0.15,
    },
    gear(toggled([10.6, 21.6, 31.2, 38.6, 51.8], 60.0), 2.0, 0.35),
  ])

  found = estimate_for(pairs)
  expect findings(pairs, found) == ["altitude mismatch"]
  expect not found.is_weak and not found.is_ambiguous
}

test "a slow heading that tolerates both clocks still settles which is right" {
  lag = each(0.3, 0.5, -0.6)
  pairs = record_minute([Profile { ..zigzag, lag }, slow_turn, gear_cycles])
  found = estimate_for(pairs)
  expect channels_with_wrong_values(pairs, found) == ["altitude"]
  expect seconds_off(found, minute_rig) < 0.001

  // An early altitude could also be a late gear, and a heading that reads low.
  expect found.is_ambiguous == (lag < 0.0)
}

test "a clock that clears every channel is taken, but is ambiguous if most fit another better" {
  pairs = record_minute([Profile { ..zigzag, lag: 0.5 }, slow_turn, slow_turn])
  found = estimate_for(pairs)
  expect findings(pairs, found) == [] and found.is_ambiguous
}

test "whatever their shapes, the larger number of channels is never blamed for late ones" (
  seed: u32,
) {
  set_time_limit(120s)
  var rng = random.new(seed)
  for _ in 0..draws {
    (sound, late) = [(2, 1), (2, 1), (3, 1), (4, 1), (3, 2)][rng.below(5)]
    lag = [1.5, 3.0, 10.0, 0.3, 0.5, 1.0][rng.below(if late == 1 { 6 } else { 3 })]
    pairs = draw_late(edit rng, sound, late, lag)
    blamed = channels_with_wrong_values(pairs, estimate_for(pairs))
    expect not blamed.has("sound")

    // A shorter lag can hide between the samples, and within the tolerances.
    if lag > 2.0 { expect blamed.size == late }
  }
}

test "no hardship gets a sound channel blamed, whether or not another is late" (seed: u32) {
  set_time_limit(120s)
  var rng = random.new(seed)
  for hardship in Hardship.all {
    rig = draw_rig(edit rng, if hardship is :short_test { 30 } else { 60 })
    var pairs = List<Pair>()
    for lag in [0.0, 0.0, 1.0].first_items(rng.between(1, 3)) {
      pairs.push(hardship.draw(edit rng, rig, lag))
    }

    expect not channels_with_wrong_values(pairs, estimate_for(pairs)).has("sound")
  }
}

test "one channel against one is ambiguous, and only one of them is blamed" {
  pairs = record_minute([Profile { ..zigzag, lag: 1.0 }, slow_turn])
  found = estimate_for(pairs)
  expect found.is_ambiguous
  expect findings(pairs, found) == ["altitude mismatch"]
}

test "a drift at the very limit doesn't decide a tie" {
  rig = Rig { ..minute_rig, ppm: each(-1000.0, 1000.0), seed: each(0..4) }
  pairs = [Profile { ..zigzag, lag: 1.0, noise: 0.2 }, Profile { ..slow_turn, noise: 0.02 }].map(
    profile => profile.record(rig)
  )
  found = estimate_for(pairs)
  expect found.is_ambiguous and channels_with_wrong_values(pairs, found) == ["altitude"]
}

test "a state with one change is a tie for a slow ramp, however late it is" {
  late = Profile { ..gear(toggled([36.0], 60.0), 1.0, 0.5), lag: F64(each(3..16)) }
  pairs = record_minute([late, slow_turn])
  found = estimate_for(pairs)
  expect found.is_ambiguous and channels_with_wrong_values(pairs, found) == ["gear"]
}

test "a tie goes to the side under which the recording covers the test" {
  pairs = record_minute([zigzag, Profile { ..slow_turn, lag: -4.0 }])
  found = estimate_for(pairs)
  expect found.is_ambiguous and faulty_channels(pairs, found) == ["heading"]
}

test "whatever their shapes, equal numbers of channels are ambiguous" (seed: u32) {
  set_time_limit(120s)
  var rng = random.new(seed)
  for _ in 0..draws {
    (side, lag) = (rng.between(1, 2), [2.5, 4.0, 10.0][rng.below(3)])
    pairs = draw_late(edit rng, side, side, lag)
    found = estimate_for(pairs)
    blamed = channels_with_wrong_values(pairs, found)
    expect found.is_ambiguous
    expect blamed.size == side and blamed.all(name => name == blamed[0])
  }
}

test "among many channels, the larger number still wins, and equal numbers are ambiguous" {
  set_time_limit(120s)
  var rng = random.new(each(0..2))
  late = each(19, 20)
  pairs = draw_late(edit rng, 20, late, 3.0)
  found = estimate_for(pairs)
  blamed = channels_with_wrong_values(pairs, found)
  expect found.is_ambiguous == (late == 20)
  expect blamed.size == late and blamed.all(name => name == blamed[0])
}
