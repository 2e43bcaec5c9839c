import ./rig { Feed, Rig }

fn Match.fits(self, rig: Rig, within: F64) -> Bool {
  [0.0, rig.length].all(time => (@lines[0].at(rig.recorder_time(time)) - time).abs() <= within)
}

test "any one channel finds the clock to half a sample, however far off it is" {
  rig = Rig { offset: each(0.0, -73.2, 1.8e9), ppm: each(0.0, 300.0, -10_000.0) }
  feed: Feed = each(:altitude, :heading, :gear, :steps)
  found = try find([rig.record(feed)])
  expect found.fits(rig, 0.5 / feed.rate)
  expect found.share > 0.8 and found.lines.size == 1
}

test "a signal that repeats fits in several places, and best where the logs overlap most" {
  rig = Rig { offset: 1234.5, ppm: 5000.0, length: 300.0 }
  found = try find([rig.record(:wave)])
  expect found.lines.size > 1 and found.fits(rig, 0.05)
}

test "a recording of part of the test is placed in that part" {
  rig = Rig { offset: 500.0 }
  var pairs = [Feed.altitude, Feed.heading].map(feed => rig.record(feed))
  for edit pair in pairs {
    pair.recorded.samples.retain(sample => sample.time > 650_000_000)
  }

  expect ((try find(pairs)).lines[0].at(675.0) - 175.0).abs() < 0.05
}

test "steady signals say nothing about the clock" { expect find([Rig {}.record(:level)]) is none }
