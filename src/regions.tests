import ./units { second }

const tested = Span { start: 0, end: 600 * second }

const region = Region {
  center: Correction { origin: 0, offset: 100 * second, drift: 0 },
  pivot: 200 * second,
  shift: 2 * second,
  tilt: 1_000_000,
}

type Permille = Int where -1000 <= it <= 1000

fn clock_in_region(shift: Permille, tilt: Permille) -> Correction {
  Correction {
    ..region.center,
    offset: region.center.offset + region.shift * shift / 1000,
  }.with_drift(region.tilt * tilt / 1000, region.pivot)
}

test "no clock in a region moves a sample by more than the leeway, but for rounding" (
  shift: Permille,
  tilt: Permille,
  reading: i32,
) {
  time = region.center.bench_time(reading)
  expect (clock_in_region(shift, tilt).bench_time(reading) - time).abs() <= region.leeway(time) + 1
}

test "the search finds a narrow range of clocks, with no slope to lead it there" (
  shift: Permille,
  tilt: Permille,
) {
  hidden = clock_in_region(shift, tilt)
  readings = [130 * second, 410 * second, 690 * second]
  var best = Best { clock: region.center, cost: Int.max_value() }
  region.search(tested, edit best, part => readings.count(reading => {
    time = part.center.bench_time(reading)
    (time - hidden.bench_time(reading)).abs() > 100 + part.leeway(time)
  }))

  expect readings.all(
    reading => (best.clock.bench_time(reading) - hidden.bench_time(reading)).abs() <= 100
  )
}
