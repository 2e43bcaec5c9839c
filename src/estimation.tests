import random
import ./fixtures { millionths }
import ./logs { Blank, Sample, Track }
import ./profiles { Profile, Shape, every_ten_seconds, stepped, toggled }
import ./rig { Feed, Rig }
import ./units { one }

fn estimate_for(pairs: [Pair]) -> Estimate { estimate(pairs) else panic("no estimate") }

// Returns how many seconds the estimate is off by, at the worse end of the test.
fn Estimate.error(self, rig: Rig) -> F64 {
  errors = [0.0, rig.length].map(time => {
    (in_seconds(@correction.bench_time(millionths(rig.recorder_time(time)))) - time).abs()
  })

  max(errors[0], errors[1])
}

fn faulty_channels(pairs: [Pair], found: Estimate) -> List<Text> {
  inspection.inspect(pairs, found.correction)
    .filter(strip => strip.episodes.size + strip.dropouts.size > 0)
    .map(strip => strip.signal.channel.name)
}

type Ppm = Int where -20_000 <= it <= 20_000

test "a sound recorder's clock is found, and nothing is reported" (
  offset: i32,
  ppm: Ppm,
  seed: u8,
) {
  set_time_limit(120s)
  rig = Rig { offset: F64(offset) / 7.0, ppm: F64(ppm), length: 30.0, seed }
  pairs = Feed.all.map(feed => rig.record(feed))
  found = estimate_for(pairs)
  expect found.error(rig) < 0.02 and not found.is_weak and not found.is_ambiguous
  expect faulty_channels(pairs, found).is_empty()
}

test "a crystal's small drift is measured over a long test" {
  rig = Rig { offset: 1.8e9, ppm: 23.0, length: 1800.0 }
  found = estimate_for(Feed.all.map(feed => rig.record(feed)))
  expect (found.correction.drift - 23_000).abs() < 500
}

test "states alone line up well enough to pass" {
  rig = Rig { offset: 40.0, ppm: each(0.0, 8000.0), seed: each(0..10) }
  pairs = [rig.record(:gear)]
  expect faulty_channels(pairs, estimate_for(pairs)).is_empty()
}

test "a channel that lags is reported, and doesn't get a clock of its own" {
  rig = Rig { offset: -12.0, ppm: 400.0 }
  late: Feed = each(:altitude, :heading, :gear, :wave, :steps)
  lag = each(0.9, 3.0)
  pairs = Feed.all.map(feed => rig.record(feed, if feed == late { lag } else { 0.0 }))
  found = estimate_for(pairs)
  expect found.error(rig) < 0.01
  expect faulty_channels(pairs, found) == [late.name]
}

test "faults on every channel don't move the clock" {
  rig = Rig { offset: 3600.0, ppm: -900.0, seed: each(0..3) }
  var pairs = Feed.all.map(feed => rig.record(feed))
  for at, edit pair in pairs {
    edit samples = pair.recorded.samples
    tenth = samples.size / 10
    for stuck in at * tenth..(at + 2) * tenth { samples[stuck].value = samples[at * tenth].value }
    for spike in 0..samples.size by 37 { samples[spike].value = 99_999 * one }
    samples.remove_range(7 * tenth, 8 * tenth)
  }

  expect estimate_for(pairs).error(rig) < 0.01
}

test "a recording of some other test is called weak" {
  rig = Rig {}
  var pairs = List<Pair>()
  for at, feed in [Feed.altitude, Feed.heading, Feed.gear, Feed.steps] {
    pairs.push(rig.record(feed, lag: 1000.0 + 777.0 * F64(at)))
  }

  expect estimate_for(pairs).is_weak
}

test "a signal that repeats is ambiguous, until another channel settles it" {
  set_time_limit(120s)
  rig = Rig { offset: 1234.5, ppm: 5000.0, length: each(300.0, 20_000.0) }
  alone = estimate_for([rig.record(:wave)])
  expect alone.is_ambiguous and alone.error(rig) < 0.05

  together = estimate_for([rig.record(:wave), rig.record(:steps)])
  expect not together.is_ambiguous and together.error(rig) < 0.05
}

fn findings(pairs: [Pair], found: Estimate) -> List<Text> {
  inspection.list_findings(inspection.inspect(pairs, found.correction))
    .map(finding => "{pairs[finding.strip].signal.channel.name} {finding.fault().noun}")
}

const minute_rig = Rig { offset: 100.0, length: 60.0 }

fn altitude(take corners: List<(F64, F64)>, rate: F64, phase: F64) -> Profile {
  Profile { name: "altitude", kind: :number, corners, tolerance: 25.0, rate, phase }
}

fn gear(take corners: List<(F64, F64)>, rate: F64, phase: F64) -> Profile {
  Profile { name: "gear", kind: :state, corners, rate, phase }
}

const zigzag = altitude(every_ten_seconds([0, 3500, 500, 3000, 1000, 5000, 0]), 2.0, 0.25)
const gear_cycles = gear(toggled([10.1, 25.7, 36.2, 45.9], 60.0), 1.0, 0.95)

const slow_turn = Profile {
  name: "heading",
  kind: :heading,
  corners: [(0.0, 330.0), (30.0, 420.0), (60.0, 510.0)],
  tolerance: 2.0,
  phase: 0.5,
}

fn record_minute(played: [Profile]) -> List<Pair> {
  played.map(profile => profile.record(minute_rig))
}

test "a heading and a state outvote a late altitude" {
  pairs = record_minute([Profile { ..zigzag, lag: 1.0 }, slow_turn, gear_cycles])
  found = estimate_for(pairs)
  expect findings(pairs, found) == ["altitude mismatch"]
  expect found.error(minute_rig) < 0.00005 and found.correction.drift == 0
  expect not found.is_weak and not found.is_ambiguous
}

test "steps and a state outvote a late altitude" {
  climbs = every_ten_seconds([1000, 4500, 500, 2000, 500, 3500, 3500])
  times = [0.0, 8.9, 17.4, 25.2, 34.2, 44.8, 53.4]
  settings = List.filled_by(times.size, at => (times[at], 5.0 * F64(at))) + [(60.0, 30.0)]
  pairs = record_minute([
    Profile { ..zigzag, corners: climbs, lag: 1.0 },
    Profile {
      name: "flaps",
      kind: :number,
      corners: stepped(settings),
      tolerance: 1.0,
      rate: 2.0,
      phase: 0.15,
    },
    gear(toggled([10.6, 21.6, 31.2, 38.6, 51.8], 60.0), 2.0, 0.35),
  ])

  found = estimate_for(pairs)
  expect findings(pairs, found) == ["altitude mismatch"]
  expect not found.is_weak and not found.is_ambiguous
}

test "one channel against one is ambiguous, and only one of them is blamed" {
  pairs = record_minute([Profile { ..zigzag, lag: 1.0 }, slow_turn])
  found = estimate_for(pairs)
  expect found.is_ambiguous
  expect findings(pairs, found) == ["altitude mismatch"]
}

test "a sound recorder passes on steps, which only a drift lines up" {
  times: List<Int> = [0, 24, 50, 66, 92, 122, 137, 161, 175, 202, 232, 261, 285, 314]
    + [329, 339, 351, 362, 379, 389, 409, 437, 463, 493, 518, 530, 560, 600]
  levels = [0, 1, 0, 1, 2, 1, 2, 3, 4, 3, 4, 5, 4, 3, 2, 1, 2, 3, 2, 3, 4, 5, 6, 7, 8, 9, 10, 10]
  corners = stepped(List.filled_by(times.size, at => (F64(times[at]), 1000.0 * F64(levels[at]))))
  rig = Rig { offset: 3657.423, ppm: 199.0, length: 600.0, seed: each(0..3) }
  pairs = [Profile { ..altitude(corners, 4.0, 0.24945), noise: 0.2 }.record(rig)]
  expect findings(pairs, estimate_for(pairs)) == []
}

test "a sound recorder passes on a few changes of state" {
  corners = toggled([31.03, 77.06, 139.56, 193.75, 253.04, 280.98], 300.0)
  pairs = [gear(corners, 1.0, 0.0454).record(Rig { offset: -1556.701, ppm: -144.0, length: 300.0 })]
  expect findings(pairs, estimate_for(pairs)) == []
}

test "a sound recorder passes on steps and states, and one wrong sample is then the only finding" {
  rig = Rig { offset: 100.0, ppm: -200.0, length: 180.0 }
  stairs = stepped(every_ten_seconds(List.filled_by(19, at => 1000 * min(at, 17))))
  var pairs = [
    Profile { ..altitude(stairs, 1.0, 0.02), noise: 0.2 },
    gear(toggled([29.9, 48.5, 83.6, 97.1, 128.2, 155.3], 180.0), 1.0, 0.57),
  ].map(profile => profile.record(rig, overrun: 2))
  expect findings(pairs, estimate_for(pairs)) == []

  pairs[0].recorded.samples[66].value += 128 * one
  found = estimate_for(pairs)
  expect findings(pairs, found) == ["altitude mismatch"] and not found.is_ambiguous
  wrong = inspection.inspect(pairs, found.correction)[0].episodes[0].mismatches
  expect wrong.map(mismatch => mismatch.sample.number) == [67]
}

test "the clock isn't moved to where the slack would take a wrong sample for part of a step" {
  stairs = stepped([(0.0, 0.0), (19.95, 1000.0), (30.0, 2000.0), (39.95, 3000.0), (60.0, 3000.0)])
  var pairs = record_minute([altitude(stairs, 1.0, 0.5)])
  pairs[0].recorded.samples[29].value += 128 * one
  expect findings(pairs, estimate_for(pairs)) == ["altitude mismatch"]
}

test "the best fit isn't given up for a clock that lets more noise through by luck" {
  rig = Rig { ..minute_rig, seed: each(0..5) }
  pairs = [zigzag, slow_turn].map(profile => Profile { ..profile, noise: 1.5 }.record(rig))
  (rough, span) = (try matching.find(pairs), inspection.tested_span(pairs))
  around = try surroundings(rough.lines[0], rough.doubt, span)
  witnesses = thin_out(pairs.map(pair => fitting.to_witness(pair)), [0, 1], around.center)

  found = estimate_for(pairs)
  expect found.correction == fitting.fit(around, witnesses, span, _ => true)
  expect not found.is_ambiguous
}

test "what a recorder stored before it was fed isn't pulled into the test" {
  // Reading a degree high, which is within tolerance, looks like a third of a second on the clock.
  var pairs = [Profile { ..slow_turn, phase: 0.8 }.record(minute_rig, overrun: 5)]
  for at, edit sample in pairs[0].recorded.samples {
    sample.value = if at < 5 { 0 } else { sample.value + one }
  }

  expect findings(pairs, estimate_for(pairs)) == []
}

test "a wrong first or last sample isn't pushed out of the test" {
  var pairs =
    record_minute([Profile { ..zigzag, phase: 0.0 }, Profile { ..gear_cycles, phase: 0.0 }])
  channel = each(0, 1)
  edit samples = pairs[channel].recorded.samples
  samples[each(0, samples.size - 1)].value += 900 * one
  found = estimate_for(pairs)
  expect findings(pairs, found) == ["{pairs[channel].signal.channel.name} mismatch"]
  expect not found.is_ambiguous
}

test "a slow heading that tolerates both clocks still settles which is right" {
  lag = each(0.3, 0.5, -0.6)
  pairs = record_minute([Profile { ..zigzag, lag }, slow_turn, gear_cycles])
  found = estimate_for(pairs)
  expect channels_with_wrong_values(pairs, found) == ["altitude"]
  expect found.error(minute_rig) < 0.001

  // An early altitude could also be a late gear, and a heading that reads low.
  expect found.is_ambiguous == (lag < 0.0)
}

test "a clock that clears every channel is taken, but is ambiguous if most fit another better" {
  pairs = record_minute([Profile { ..zigzag, lag: 0.5 }, slow_turn, slow_turn])
  found = estimate_for(pairs)
  expect findings(pairs, found) == [] and found.is_ambiguous
}

test "a drift at the very limit doesn't decide a tie" {
  rig = Rig { ..minute_rig, ppm: each(-1000.0, 1000.0), seed: each(0..4) }
  pairs = [Profile { ..zigzag, lag: 1.0, noise: 0.2 }, Profile { ..slow_turn, noise: 0.02 }].map(
    profile => profile.record(rig)
  )
  found = estimate_for(pairs)
  expect found.is_ambiguous and channels_with_wrong_values(pairs, found) == ["altitude"]
}

test "a state with one change is a tie for a slow ramp, however late it is" {
  late = Profile { ..gear(toggled([36.0], 60.0), 1.0, 0.5), lag: F64(each(3..16)) }
  pairs = record_minute([late, slow_turn])
  found = estimate_for(pairs)
  expect found.is_ambiguous and channels_with_wrong_values(pairs, found) == ["gear"]
}

test "a tie goes to the side under which the recording covers the test" {
  pairs = record_minute([zigzag, Profile { ..slow_turn, lag: -4.0 }])
  found = estimate_for(pairs)
  expect found.is_ambiguous and faulty_channels(pairs, found) == ["heading"]
}

// Each input of a test stands for this many drawn bench tests.
const draws = 4

fn draw_rig(edit rng: random.Rng, length: Int) -> Rig {
  Rig {
    offset: F64(rng.between(-5_000_000, 5_000_000)) / 1000.0,
    ppm: F64([0, rng.between(-200, 200), rng.between(-1000, 1000)][rng.below(3)]),
    length: F64(length),
    seed: rng.below(1000),
  }
}

// Draws channels of any shapes. The late ones are named "late", and may be anywhere in the list.
fn draw_late(edit rng: random.Rng, sound: Int, late: Int, lag: F64) -> List<Pair> {
  length = rng.between(60, 150)
  rig = draw_rig(edit rng, length)
  overrun = 2 * rng.below(2)
  var pairs = List<Pair>()
  for at in 0..sound + late {
    shape = Shape.all[rng.below(4)]
    profile = shape.draw(edit rng, "sound", rig.length, 5.0, 15.0)
    played = if at < sound { profile } else { Profile { ..profile, name: "late", lag } }
    pairs.push(played.record(rig, overrun))
  }

  rng.shuffle(edit pairs)
  pairs
}

fn channels_with_wrong_values(pairs: [Pair], found: Estimate) -> List<Text> {
  inspection.inspect(pairs, found.correction)
    .filter(strip => strip.episodes.size > 0)
    .map(strip => strip.signal.channel.name)
}

test "whatever their shapes, the larger number of channels is never blamed for late ones" (
  seed: u32,
) {
  set_time_limit(120s)
  var rng = random.new(seed)
  for _ in 0..draws {
    (sound, late) = [(2, 1), (2, 1), (3, 1), (4, 1), (3, 2)][rng.below(5)]
    lag = [1.5, 3.0, 10.0, 0.3, 0.5, 1.0][rng.below(if late == 1 { 6 } else { 3 })]
    pairs = draw_late(edit rng, sound, late, lag)
    blamed = channels_with_wrong_values(pairs, estimate_for(pairs))
    expect not blamed.has("sound")

    // A shorter lag can hide between the samples, and within the tolerances.
    if lag > 2.0 { expect blamed.size == late }
  }
}

test "whatever their shapes, equal numbers of channels are ambiguous" (seed: u32) {
  set_time_limit(120s)
  var rng = random.new(seed)
  for _ in 0..draws {
    (side, lag) = (rng.between(1, 2), [2.5, 4.0, 10.0][rng.below(3)])
    pairs = draw_late(edit rng, side, side, lag)
    found = estimate_for(pairs)
    blamed = channels_with_wrong_values(pairs, found)
    expect found.is_ambiguous
    expect blamed.size == side and blamed.all(name => name == blamed[0])
  }
}

test "among many channels, the larger number still wins, and equal numbers are ambiguous" {
  set_time_limit(120s)
  var rng = random.new(each(0..2))
  late = each(19, 20)
  pairs = draw_late(edit rng, 20, late, 3.0)
  found = estimate_for(pairs)
  blamed = channels_with_wrong_values(pairs, found)
  expect found.is_ambiguous == (late == 20)
  expect blamed.size == late and blamed.all(name => name == blamed[0])
}

// Draws up to three channels, mostly steps and states, over a test of up to `longest` seconds.
fn draw_sound(edit rng: random.Rng, longest: Int) -> List<Pair> {
  length = rng.between(180, longest)
  rig = draw_rig(edit rng, length)
  overrun = 2 * rng.below(2)
  var pairs = List<Pair>()
  for at in 0..rng.between(1, 3) {
    shape = [Shape.steps, :steps, :steps, :states, :states, :states, :ramps, :turns][rng.below(8)]
    pairs.push(shape.draw(edit rng, "{at}", rig.length, 10.0, 60.0).record(rig, overrun))
  }

  pairs
}

test "a sound recorder has no finding, and one wrong sample is then the only one" (seed: u32) {
  set_time_limit(120s)
  var rng = random.new(seed)
  for _ in 0..draws {
    var pairs = draw_sound(edit rng, 400)
    expect findings(pairs, estimate_for(pairs)) == []

    edit samples = pairs[0].recorded.samples
    wrong = rng.between(samples.size / 10, samples.size * 9 / 10)

    // It's moved away from its neighbors, since beside a step, a value between them can be right.
    is_low = 2 * samples[wrong].value < samples[wrong - 1].value + samples[wrong + 1].value
    samples[wrong].value += if is_low { -128 * one } else { 128 * one }
    expect findings(pairs, estimate_for(pairs)) == ["0 mismatch"]
  }
}

test "sound recorders have no finding in tests of up to an hour" {
  set_time_limit(120s)
  var rng = random.new(each(0..4))
  pairs = draw_sound(edit rng, 3600)
  expect findings(pairs, estimate_for(pairs)) == []
}

type Hardship = no_slack | long_slack | short_test | full_noise | lost_samples

// Draws a channel of any shape. It's named "late" if it has a lag, and otherwise "sound".
fn Hardship.draw(self, edit rng: random.Rng, rig: Rig, lag: F64) -> Pair {
  shape = Shape.all[rng.below(4)]
  var profile =
    shape.draw(edit rng, if lag > 0.0 { "late" } else { "sound" }, rig.length, 5.0, 15.0)
  profile.lag = lag
  if self is :no_slack { profile.slack = 0.0 }
  if self is :long_slack { profile.slack = 0.5 }
  if self is :full_noise { profile.noise = 0.995 }

  var pair = profile.record(rig)
  if self is :lost_samples {
    sixth = pair.recorded.samples.size / 6
    first = rng.below(5 * sixth)
    pair.recorded.samples.remove_range(first, first + sixth)
  }

  pair
}

test "no hardship gets a sound channel blamed, whether or not another is late" (seed: u32) {
  set_time_limit(120s)
  var rng = random.new(seed)
  for hardship in Hardship.all {
    rig = draw_rig(edit rng, if hardship is :short_test { 30 } else { 60 })
    var pairs = List<Pair>()
    for lag in [0.0, 0.0, 1.0].first_items(rng.between(1, 3)) {
      pairs.push(hardship.draw(edit rng, rig, lag))
    }

    expect not channels_with_wrong_values(pairs, estimate_for(pairs)).has("sound")
  }
}

// Adds `length` seconds of some other flight, which began `start` seconds after the test did.
fn add_flight(
  edit rng: random.Rng,
  edit pair: Pair,
  shape: Shape,
  rig: Rig,
  start: F64,
  length: F64,
) {
  flight = shape.draw(edit rng, "flight", length, 5.0, 15.0)
  stored = flight.record(Rig { ..rig, offset: rig.recorder_time(start), length }).recorded
  pair.recorded.samples.extend(stored.samples)
  pair.recorded.samples.sort_by(sample => sample.time)
}

test "a minute's test is found after an hour of earlier flights" {
  var rng = random.new(1)
  var pairs = record_minute([Profile { ..gear_cycles, rate: 4.0, phase: 0.12 }])
  add_flight(edit rng, edit pairs[0], :states, minute_rig, -3610.0, 3600.0)
  found = estimate_for(pairs)
  expect channels_with_wrong_values(pairs, found) == []
  expect found.error(minute_rig) < 0.25 and not found.is_weak
}

test "whatever a recorder holds outside the test, its clock is found with no warning" (seed: u32) {
  set_time_limit(120s)
  var rng = random.new(seed), pairs = List<Pair>()
  rig = draw_rig(edit rng, 60)
  before = F64(rng.between(20, 1180))
  for shape in [Shape.turns, :states, Shape.all[rng.below(4)]] {
    var pair = shape.draw(edit rng, "sound", rig.length, 5.0, 15.0).record(rig, overrun: 2)
    add_flight(edit rng, edit pair, shape, rig, -before - 5.0, before)
    add_flight(edit rng, edit pair, shape, rig, rig.length + 5.0, 1200.0 - before)
    pairs.push(pair)
  }

  found = estimate_for(pairs)
  expect channels_with_wrong_values(pairs, found) == [] and found.error(rig) < 0.5
  expect not found.is_weak and not found.is_ambiguous
}

// The channel stores values at random, as one with a loose wire may.
fn scramble(edit rng: random.Rng, edit pair: Pair) {
  is_state = pair.signal.channel.kind is :state
  for edit sample in pair.recorded.samples {
    sample.value = if is_state { rng.below(2) } else { rng.between(-5000, 5000) * one }
  }
}

test "a channel that stores random values doesn't get the sound ones blamed" {
  var rng = random.new(each(0..4))
  loose = Profile { ..altitude([(0.0, 0.0), (60.0, 3000.0)], 8.0, 0.0), name: "loose" }
  var pairs = record_minute([
    loose,
    Profile { ..zigzag, rate: 4.0 },
    Profile { ..gear_cycles, rate: 4.0, phase: 0.12 },
  ])
  scramble(edit rng, edit pairs[0])
  expect channels_with_wrong_values(pairs, estimate_for(pairs)) == ["loose"]
}

type Breakage = scrambled | dead | frozen | biased

fn Breakage.apply(self, edit rng: random.Rng, edit pair: Pair) {
  if self is :scrambled { return scramble(edit rng, edit pair) }

  edit samples = pair.recorded.samples
  frozen_from = rng.below(samples.size)
  for at in 0..samples.size {
    if self is :dead { samples[at].value = 0 }
    if self is :frozen { samples[at].value = samples[min(at, frozen_from)].value }
    if self is :biased { samples[at].value += 128 * one }
  }
}

test "however one channel is broken, sound ones are only blamed in a tie" (seed: u32) {
  set_time_limit(120s)
  var rng = random.new(seed)
  for breakage in Breakage.all {
    rig = draw_rig(edit rng, 180)
    var pairs = List<Pair>()
    for (name, longest) in [("broken", 90.0), ("sound", 15.0), ("sound", 15.0)] {
      shape = Shape.all[rng.below(4)]
      pairs.push(shape.draw(edit rng, name, rig.length, 5.0, longest).record(rig))
    }

    breakage.apply(edit rng, edit pairs[0])
    rng.shuffle(edit pairs)
    found = estimate_for(pairs)
    blamed = channels_with_wrong_values(pairs, found).count(name => name == "sound")

    // A biased ramp is also an early one, and one sound channel may accept its clock too.
    is_tie = breakage is :biased and blamed == 1 and found.is_ambiguous
    expect blamed == 0 or is_tie
  }
}

// It rises and falls by just a few tolerances, so it only gives the time very roughly.
fn draw_gentle(edit rng: random.Rng, rig: Rig) -> Profile {
  peak = (rig.length * (0.3 + 0.4 * rng.float()), 25.0 + 2.0 * rng.float())
  corners: List<(F64, F64)> = [(0.0, 20.0), peak, (rig.length, 20.0)]
  Profile { name: "sound", kind: :number, corners, tolerance: 2.0, rate: 0.25 }
}

fn count_checked(pairs: [Pair], clock: Correction) -> Int {
  pairs.sum(pair => {
    pair.recorded.samples.count(sample => pair.signal.covers(clock.bench_time(sample.time)))
  })
}

test "however rough a channel's timing, a fault isn't put outside the test to clear it" (
  seed: u32,
) {
  set_time_limit(120s)
  var rng = random.new(seed)
  for breakage in [none, some(Breakage.dead), some(Breakage.frozen)] {
    rig = draw_rig(edit rng, 60)
    var pairs: List<Pair> = [draw_gentle(edit rng, rig).record(rig)]
    for name in ["faulty", "sound", "sound"] {
      var profile = Shape.all[rng.below(4)].draw(edit rng, name, rig.length, 5.0, 15.0)
      if name == "faulty" and breakage is none { profile.lag = 3.0 }
      pairs.push(profile.record(rig))
    }

    if breakage is some(broken) { broken.apply(edit rng, edit pairs[1]) }
    found = estimate_for(pairs)
    stored = pairs.sum(pair => pair.recorded.samples.size)
    expect 10 * count_checked(pairs, found.correction) > 9 * stored
    expect not channels_with_wrong_values(pairs, found).has("sound")
  }
}

// A minute of a sine wave that takes `period` seconds, for a channel that's sampled once a second.
fn steep_wave(period: F64, phase: F64) -> Profile {
  corners = List.filled_by(601, at => {
    time = F64(at) / 10.0
    (time, 1000.0 * (360.0 * time / period).to_radians().sin())
  })

  altitude(corners, 1.0, phase)
}

test "a sound recorder passes on a wave that it samples about three times a cycle" {
  pairs = [steep_wave(2.7, 0.0).record(minute_rig, overrun: 2)]
  expect findings(pairs, estimate_for(pairs)) == []
}

test "a sound recorder passes on waves of any steepness" (seed: u32) {
  set_time_limit(120s)
  var rng = random.new(seed)
  for _ in 0..draws {
    wave = Profile { ..steep_wave(2.5 + 4.0 * rng.float(), rng.float()), noise: rng.float() * 0.9 }
    pairs = [wave.record(draw_rig(edit rng, 60), overrun: 2 * rng.below(2))]
    expect findings(pairs, estimate_for(pairs)) == []
  }
}

test "a biased ramp is a tie for a heading, if a slow state accepts either clock" {
  climb = altitude([(0.0, 0.0), (50.0, 13_600.0), (60.0, 13_600.0)], 2.0, 0.25)
  turns = Profile {
    ..slow_turn,
    corners: every_ten_seconds([0, 95, 10, 120, 200, 130, 40]),
    rate: 4.0,
    phase: 0.1,
  }

  var pairs = record_minute([climb, turns, gear(toggled([11.0, 24.0, 35.0, 41.0], 60.0), 1.0, 0.2)])
  for edit sample in pairs[0].recorded.samples { sample.value += 128 * one }
  found = estimate_for(pairs)
  blamed = channels_with_wrong_values(pairs, found)
  expect found.is_ambiguous and blamed.has("altitude") and not blamed.has("gear")
}

const slow_climb = altitude([(0.0, 0.0), (10.0, 0.0), (50.0, 1000.0), (60.0, 1000.0)], 4.0, 0.125)

test "a recorder that reads a little high passes, unless it starts later than a clock explains" {
  var pairs = record_minute([slow_climb])
  for edit sample in pairs[0].recorded.samples { sample.value += 10 * one }
  found = estimate_for(pairs)
  expect findings(pairs, found) == []
  expect found.error(minute_rig) < 0.001 and not found.is_ambiguous

  pairs[0].recorded.samples.remove_range(0, 20)
  expect findings(pairs, estimate_for(pairs)) == ["altitude dropout"]
}

// Errors that stay within tolerance, but don't average out as noise does.
type Skew = bias | gain | truncation | wander

// `size` is the largest error, as a share of the tolerance, and may be negative.
fn Skew.apply(self, size: F64, edit pair: Pair) {
  most = size * F64(pair.signal.channel.tolerance)
  peak = pair.signal.samples.map(sample => sample.value.abs()).max() else panic("no signal")
  count = pair.recorded.samples.size
  for at, edit sample in pair.recorded.samples {
    share = match self {
      :bias => 1.0
      :gain => F64(sample.value) / F64(peak)
      :truncation => F64(sample.value.floor_mod(7 * one)) / F64(7 * one)
      :wander => (5.0 * F64(at) / F64(count)).sin()
    }

    sample.value += nearest(most * share)
  }
}

// Draws a channel that's stored throughout the test and no longer. Its slopes are so gentle that
// its tolerance is worth several samples.
fn draw_skewed(edit rng: random.Rng, rig: Rig, skew: Skew) -> Pair {
  shape = [Shape.ramps, :turns][rng.below(2)]
  var profile = shape.draw(edit rng, "sound", rig.length, 15.0, 55.0)
  profile.tolerance *= if shape is :ramps { 6.0 } else { 3.0 }
  profile.noise /= 10.0
  var pair = profile.record(rig)
  skew.apply(1.8 * rng.float() - 0.9, edit pair)
  pair
}

fn check_skews(seed: u32) {
  var rng = random.new(seed)
  for skew in Skew.all {
    rig = draw_rig(edit rng, 60)
    var pairs = List<Pair>()
    for _ in 0..rng.between(1, 2) { pairs.push(draw_skewed(edit rng, rig, skew)) }
    expect findings(pairs, estimate_for(pairs)) == []
  }
}

test "no error that's within tolerance gets a recorder a finding" (seed: u32) {
  set_time_limit(120s)
  check_skews(seed)
}

test "a usual gap that's a microsecond shorter under the final clock makes no dropout" {
  check_skews(5_000_001)
}

test "a bad first sample stays in the test, unless it only seemed to be there because of a bias" {
  // A recorder that reads high has it just before the test, and an exact one just inside.
  is_high = each(false, true)
  var pairs = record_minute([Profile { ..slow_climb, phase: if is_high { -0.125 } else { 0.125 } }])
  edit recorded = pairs[0].recorded
  for edit sample in recorded.samples {
    sample.value += if is_high { 10 * one } else { 0 }
  }

  fault = each("mismatch", "dropout")
  if fault == "mismatch" {
    recorded.samples[0].value = -900 * one
  } else {
    recorded.blanks.push(Blank { number: 1, time: recorded.samples.remove(0).time })
  }

  expected: List<Text> = if is_high { [] } else { ["altitude {fault}"] }
  expect findings(pairs, estimate_for(pairs)) == expected
}

test "a recorder that reads a little high, and loses a sample, has just that dropout" {
  var pairs = record_minute([slow_climb])
  for edit sample in pairs[0].recorded.samples { sample.value += 10 * one }
  pairs[0].recorded.samples.remove(100)
  found = estimate_for(pairs)
  expect findings(pairs, found) == ["altitude dropout"] and found.error(minute_rig) < 0.001
}

test "a recorder that reads a little high passes, though it holds an earlier flight" {
  var pairs = record_minute([slow_climb])
  for edit sample in pairs[0].recorded.samples { sample.value += 10 * one }
  pairs[0].recorded.samples.insert(0, Sample { number: 0, time: 50 * second, value: 0 })
  expect findings(pairs, estimate_for(pairs)) == []
}

test "a recorder that reads a little high passes, though it stored no values until it was fed" {
  var pairs = record_minute([Profile { ..slow_climb, rate: 1.0, phase: 0.8 }])
  for edit sample in pairs[0].recorded.samples { sample.value += 10 * one }
  pairs[0].recorded.blanks = [98.8, 99.8].map(time => Blank { number: 0, time: millionths(time) })
  expect findings(pairs, estimate_for(pairs)) == []
}

// What a recorder may hold from before or after its test.
type Idling = nothing | other_flight | unusable

// `way` is -1 to add ten samples before the log, and 1 to add them after it.
fn Idling.apply(self, way: Int, edit recorded: Track) {
  period = recorded.samples[1].time - recorded.samples[0].time
  edge = recorded.samples[if way < 0 { 0 } else { recorded.samples.size - 1 }]
  for count in 1..=10 {
    time = edge.time + way * count * period
    match self {
      :nothing => {}
      :other_flight => recorded.samples.push(Sample { ..edge, time: time + way * 20 * second })
      :unusable => recorded.blanks.push(Blank { number: 0, time })
    }
  }

  recorded.samples.sort_by(sample => sample.time)
  recorded.blanks.sort_by(blank => blank.time)
}

fn check_idling(seed: u32, skew: Skew, before: Idling, after: Idling) {
  var rng = random.new(seed)
  for _ in 0..draws {
    rig = draw_rig(edit rng, 60)
    var pair = draw_skewed(edit rng, rig, skew)
    after.apply(1, edit pair.recorded)
    before.apply(-1, edit pair.recorded)
    expect findings([pair], estimate_for([pair])) == []
  }
}

test "whatever it holds outside the test, a recorder that's within tolerance has no finding" (
  seed: u32,
  skew: Skew,
  before: Idling,
  after: Idling,
) {
  set_time_limit(120s)
  check_idling(seed, skew, before, after)
}

test "a gain that passes for a drift, and so shortens the period, makes no dropout" {
  check_idling(999_999_999, :gain, :nothing, :nothing)
}

test "a recorder that reads a little low passes, though it fell to 0 once it wasn't fed" {
  corners = every_ten_seconds([2000, 2000, 2100, 2200, 2300, 2300, 2300])
  var pairs = [
    Profile { ..slow_climb, corners, rate: 16.0, phase: 0.03 }.record(minute_rig, overrun: 5),
  ]
  for edit sample in pairs[0].recorded.samples {
    sample.value = if sample.time > 160 * second { 0 } else { sample.value - 5 * one }
  }

  expect findings(pairs, estimate_for(pairs)) == []
}

// The recorder stores one steady value before the test, and another after it.
fn check_idle_levels(seed: u32, before: Int, after: Int) {
  var rng = random.new(seed)
  for skew in Skew.all {
    rig = draw_rig(edit rng, 60)
    step = rng.between(60, 250)
    corners = every_ten_seconds([0, 0, step, 2 * step, 3 * step, 4 * step, 4 * step])
    var pair = Profile { ..slow_climb, corners }.record(rig, overrun: 10)
    skew.apply(1.8 * rng.float() - 0.9, edit pair)
    for edit sample in pair.recorded.samples {
      if in_seconds(sample.time) < rig.recorder_time(0.0) { sample.value = before * one }
      if in_seconds(sample.time) > rig.recorder_time(60.0) { sample.value = after * one }
    }

    expect findings([pair], estimate_for([pair])) == []
  }
}

test "whatever level it jumps to with no signal, a recorder within tolerance has no finding" (
  seed: u32,
  before: i16,
  after: i16,
) {
  set_time_limit(120s)
  check_idle_levels(seed, before, after)
}

test "a recorder passes though it idled just beyond the tolerance of the first value" {
  check_idle_levels(seed: 20, before: 26, after: 0)
}

// A state that's on for each of these stretches.
fn presses(stretches: [(F64, F64)], end: F64) -> Profile {
  times = stretches.flat_map(((on, off)) => [on, off])
  Profile { name: "ptt", kind: :state, corners: toggled(times, end) }
}

test "a channel that only changed outside the test doesn't vote against the true clock" {
  stairs = stepped([(0.0, 0.0), (30.0, 1000.0), (49.0, 2000.0), (60.0, 2000.0)])
  ptt = presses(List.filled_by(11, at => (2.4 + 5.0 * F64(at), 2.7 + 5.0 * F64(at))), 60.0)
  var pairs = [ptt, altitude(stairs, 4.0, 0.0)].map(it => it.record(minute_rig, overrun: 15))
  for at in [4, 7, 8, 13] { pairs[0].recorded.samples[at].value = one }
  expect findings(pairs, estimate_for(pairs)) == []
}

test "a press that falls between samples doesn't move a repeating gear by a cycle" {
  cycles = gear(toggled(List.filled_by(23, at => 5.0 * F64(at + 1)), 120.0), 1.0, 0.0)
  pairs = [cycles, presses([(36.2, 36.7), (45.6, 46.1)], 120.0)].map(
    profile => profile.record(Rig { offset: 100.0, length: 120.0 }, overrun: 12)
  )
  expect findings(pairs, estimate_for(pairs)) == []
}

test "the one press that was stored isn't taken for one that fell between samples" {
  ptt = presses([(20.5, 21.5), (78.3, 78.6)], 300.0)
  pairs = [ptt.record(Rig { offset: 100.0, length: 300.0 })]
  expect findings(pairs, estimate_for(pairs)) == []
}

test "a press just before the test isn't pulled in to stand for one that fell between samples" {
  stairs = stepped([(0.0, 0.0), (20.1, 1000.0), (40.1, 2000.0), (60.0, 2000.0)])
  var pairs = [presses([(0.3, 0.6)], 60.0), altitude(stairs, 4.0, 0.0)].map(
    profile => profile.record(minute_rig, overrun: 5)
  )
  pairs[0].recorded.samples[3].value = one
  expect findings(pairs, estimate_for(pairs)) == []
}

// What may fall between two samples: a state that's on, a spike in a number, or a state on the way
// from one to another.
type Flicker = press | spike | transit

// Draws up to eight of them, each shorter than the second between samples. The first spans a
// sample, unless it's a transit, whose change shows anyway.
fn Flicker.draw(self, edit rng: random.Rng, length: F64) -> Profile {
  phase = rng.float()
  seconds = Set.of(List.filled_by(rng.between(2, 8), _ => 3 * rng.between(1, 18))).keys()
  var levels: List<(F64, F64)> = [(0.0, 0.0)], resting = 0.0
  for whole in seconds.sorted() {
    width = 0.1 + 0.8 * rng.float()
    is_stored = whole == seconds[0] and self is not :transit
    start = F64(whole) + if is_stored { phase - width / 2.0 } else { rng.float() }
    if self is :transit { resting = 1.0 - resting }
    levels.extend([(start, 1000.0), (start + width, resting)])
  }

  levels.push((length, resting))
  if self is :spike { altitude(stepped(levels), 1.0, phase) } else { gear(levels, 1.0, phase) }
}

// What else is on the bench. None of these tells the flickers apart by its own changes.
type Company = alone | steady | repeating | more_presses

test "whatever falls between its samples, a sound recorder has no finding" (
  seed: u32,
  company: Company,
) {
  set_time_limit(120s)
  var rng = random.new(seed)
  for flicker in Flicker.all {
    rig = draw_rig(edit rng, 60)
    var played: List<Profile> = [flicker.draw(edit rng, rig.length)]
    match company {
      :alone => {}
      :steady => played.push(altitude([(0.0, 0.0), (60.0, 0.0)], 1.0, rng.float()))
      :repeating => {
        played.push(gear(toggled(List.filled_by(19, at => 3.0 * F64(at + 1)), 60.0), 1.0, 0.5))
      }
      :more_presses => played.push(Flicker.press.draw(edit rng, rig.length))
    }

    overrun = [0, 2, 12, 100][rng.below(4)]
    pairs = played.map(profile => profile.record(rig, overrun))
    found = estimate(pairs) else panic("no estimate")
    expect findings(pairs, found) == []
  }
}

test "a fault is still found where presses fall between samples" {
  rig = Rig { offset: 100.0, length: 300.0 }
  var pairs = [presses([(20.5, 21.5), (78.3, 78.6), (200.5, 201.5)], 300.0).record(rig)]
  fault = each("mismatch", "dropout")
  edit samples = pairs[0].recorded.samples
  if fault == "mismatch" { samples[150].value = one } else { samples.remove(150) }
  expect findings(pairs, estimate_for(pairs)) == ["ptt {fault}"]
}

test "if every press of the test may have been missed, one from before it gives no clock" {
  var pairs = [presses([(20.2, 20.7), (41.3, 41.6)], 60.0).record(minute_rig, overrun: 12)]
  pairs[0].recorded.samples[4].value = one
  expect estimate(pairs) is none
}

test "a test's one stored press is found between busy stretches of other presses" {
  var pairs = [presses([(20.2, 20.7), (40.8, 41.3)], 60.0).record(minute_rig, overrun: 100)]
  spacing = each(3, 4, 5)
  for at, edit sample in pairs[0].recorded.samples {
    if not (100 <= at <= 160) and at % spacing == 0 { sample.value = one }
  }

  expect findings(pairs, estimate_for(pairs)) == []
}
