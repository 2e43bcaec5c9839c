// An error that's within tolerance doesn't drag the clock into giving a finding.
import random
import /src/inspection { Pair }
import /src/logs { Blank }
import /src/profiles { Profile }
import /src/units { one }
import ./helpers {
  draw_rig, estimate_for, estimated_findings, findings, minute_rig, record_minute, seconds_off,
}
import ./skews { Skew, draw_skewed, slow_climb }

fn check_skews(seed: u32) {
  var rng = random.new(seed)
  for skew in Skew.all {
    rig = draw_rig(edit rng, 60)
    var pairs = List<Pair>()
    for _ in 0..rng.between(1, 2) { pairs.push(draw_skewed(edit rng, rig, skew)) }
    expect estimated_findings(pairs) == []
  }
}

test "a recorder that reads a little high passes, unless it starts later than a clock explains" {
  var pairs = record_minute([slow_climb])
  for edit sample in pairs[0].recorded.samples { sample.value += 10 * one }
  found = estimate_for(pairs)
  expect findings(pairs, found) == []
  expect seconds_off(found, minute_rig) < 0.001 and not found.is_ambiguous

  pairs[0].recorded.samples.remove_range(0, 20)
  expect estimated_findings(pairs) == ["altitude dropout"]
}

test "no error that's within tolerance gets a recorder a finding" (seed: u32) {
  set_time_limit(120s)
  check_skews(seed)
}

test "a usual gap that's a microsecond shorter under the final clock makes no dropout" {
  check_skews(5_000_001)
}

test "a bad first sample stays in the test, unless it only seemed to be there because of a bias" {
  // A recorder that reads high has it just before the test, and an exact one just inside.
  is_high = each(false, true)
  var pairs = record_minute([Profile { ..slow_climb, phase: if is_high { -0.125 } else { 0.125 } }])
  edit recorded = pairs[0].recorded
  for edit sample in recorded.samples {
    sample.value += if is_high { 10 * one } else { 0 }
  }

  fault = each("mismatch", "dropout")
  if fault == "mismatch" {
    recorded.samples[0].value = -900 * one
  } else {
    recorded.blanks.push(Blank { number: 1, time: recorded.samples.remove(0).time })
  }

  expected: List<Text> = if is_high { [] } else { ["altitude {fault}"] }
  expect estimated_findings(pairs) == expected
}

test "a recorder that reads a little high, and loses a sample, has just that dropout" {
  var pairs = record_minute([slow_climb])
  for edit sample in pairs[0].recorded.samples { sample.value += 10 * one }
  pairs[0].recorded.samples.remove(100)
  found = estimate_for(pairs)
  expect findings(pairs, found) == ["altitude dropout"] and seconds_off(found, minute_rig) < 0.001
}
