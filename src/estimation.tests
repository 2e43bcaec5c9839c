// How exact the estimate is, and when it's in doubt. tests/clock has the harder recordings.
import ./profiles { Profile }
import ./rig { Feed, Rig }
import ./tests/clock/helpers {
  estimate_for, faulty_channels, minute_rig, seconds_off, slow_turn, zigzag,
}

type Ppm = Int where -20_000 <= it <= 20_000

test "a sound recorder's clock is found, and nothing is reported" (
  offset: i32,
  ppm: Ppm,
  seed: u8,
) {
  set_time_limit(120s)
  rig = Rig { offset: F64(offset) / 7.0, ppm: F64(ppm), length: 30.0, seed }
  pairs = Feed.all.map(feed => rig.record(feed))
  found = estimate_for(pairs)
  expect seconds_off(found, rig) < 0.02 and not found.is_weak and not found.is_ambiguous
  expect faulty_channels(pairs, found).is_empty()
}

test "a crystal's small drift is measured over a long test" {
  rig = Rig { offset: 1.8e9, ppm: 23.0, length: 1800.0 }
  found = estimate_for(Feed.all.map(feed => rig.record(feed)))
  expect (found.correction.drift - 23_000).abs() < 500
}

test "the best fit isn't given up for a clock that lets more noise through by luck" {
  rig = Rig { ..minute_rig, seed: each(0..5) }
  pairs = [zigzag, slow_turn].map(profile => Profile { ..profile, noise: 1.5 }.record(rig))
  (rough, span) = (try matching.find(pairs), inspection.tested_span(pairs))
  around = try rough.lines[0].surroundings(rough.doubt, span)
  witnesses = thin_out(pairs.map(pair => fitting.to_witness(pair)), [0, 1], around.center)

  found = estimate_for(pairs)
  expect found.correction == fitting.fit(around, witnesses, span, _ => true)
  expect not found.is_ambiguous
}

test "a recording of some other test is called weak" {
  rig = Rig {}
  var pairs = List<Pair>()
  for at, feed in [Feed.altitude, Feed.heading, Feed.gear, Feed.steps] {
    pairs.push(rig.record(feed, lag: 1000.0 + 777.0 * F64(at)))
  }

  expect estimate_for(pairs).is_weak
}

test "a signal that repeats is ambiguous, until another channel settles it" {
  set_time_limit(120s)
  rig = Rig { offset: 1234.5, ppm: 5000.0, length: each(300.0, 20_000.0) }
  alone = estimate_for([rig.record(:wave)])
  expect alone.is_ambiguous and seconds_off(alone, rig) < 0.05

  together = estimate_for([rig.record(:wave), rig.record(:steps)])
  expect not together.is_ambiguous and seconds_off(together, rig) < 0.05
}
