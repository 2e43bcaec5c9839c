// A sound recorder passes though a state or a spike fell between its samples.
import random
import /src/estimation { estimate }
import /src/profiles { Profile, stepped, toggled }
import /src/rig { Rig }
import /src/units { one }
import ./helpers { altitude, draw_rig, estimated_findings, gear, minute_rig }

// A state that's on for each of these stretches.
fn presses(stretches: [(F64, F64)], end: F64) -> Profile {
  times = stretches.flat_map(((on, off)) => [on, off])
  Profile { name: "ptt", kind: :state, corners: toggled(times, end) }
}

// What may fall between two samples: a state that's on, a spike in a number, or a state on the way
// from one to another.
type Flicker = press | spike | transit

// Draws up to eight of them, each shorter than the second between samples. The first spans a
// sample, unless it's a transit, whose change shows anyway.
fn Flicker.draw(self, edit rng: random.Rng, length: F64) -> Profile {
  phase = rng.float()
  seconds = Set.of(List.filled_by(rng.between(2, 8), _ => 3 * rng.between(1, 18))).keys()
  var levels: List<(F64, F64)> = [(0.0, 0.0)], resting = 0.0
  for whole in seconds.sorted() {
    width = 0.1 + 0.8 * rng.float()
    is_stored = whole == seconds[0] and self is not :transit
    start = F64(whole) + if is_stored { phase - width / 2.0 } else { rng.float() }
    if self is :transit { resting = 1.0 - resting }
    levels.extend([(start, 1000.0), (start + width, resting)])
  }

  levels.push((length, resting))
  if self is :spike { altitude(stepped(levels), 1.0, phase) } else { gear(levels, 1.0, phase) }
}

// What else is on the bench. None of these tells the flickers apart by its own changes.
type Company = alone | steady | repeating | more_presses

test "a channel that only changed outside the test doesn't vote against the true clock" {
  stairs = stepped([(0.0, 0.0), (30.0, 1000.0), (49.0, 2000.0), (60.0, 2000.0)])
  ptt = presses(List.filled_by(11, at => (2.4 + 5.0 * F64(at), 2.7 + 5.0 * F64(at))), 60.0)
  var pairs = [ptt, altitude(stairs, 4.0, 0.0)].map(it => it.record(minute_rig, overrun: 15))
  for at in [4, 7, 8, 13] { pairs[0].recorded.samples[at].value = one }
  expect estimated_findings(pairs) == []
}

test "a press that falls between samples doesn't move a repeating gear by a cycle" {
  cycles = gear(toggled(List.filled_by(23, at => 5.0 * F64(at + 1)), 120.0), 1.0, 0.0)
  pairs = [cycles, presses([(36.2, 36.7), (45.6, 46.1)], 120.0)].map(
    profile => profile.record(Rig { offset: 100.0, length: 120.0 }, overrun: 12)
  )
  expect estimated_findings(pairs) == []
}

test "the one press that was stored isn't taken for one that fell between samples" {
  ptt = presses([(20.5, 21.5), (78.3, 78.6)], 300.0)
  pairs = [ptt.record(Rig { offset: 100.0, length: 300.0 })]
  expect estimated_findings(pairs) == []
}

test "a press just before the test isn't pulled in to stand for one that fell between samples" {
  stairs = stepped([(0.0, 0.0), (20.1, 1000.0), (40.1, 2000.0), (60.0, 2000.0)])
  var pairs = [presses([(0.3, 0.6)], 60.0), altitude(stairs, 4.0, 0.0)].map(
    profile => profile.record(minute_rig, overrun: 5)
  )
  pairs[0].recorded.samples[3].value = one
  expect estimated_findings(pairs) == []
}

test "whatever falls between its samples, a sound recorder has no finding" (
  seed: u32,
  company: Company,
) {
  set_time_limit(120s)
  var rng = random.new(seed)
  for flicker in Flicker.all {
    rig = draw_rig(edit rng, 60)
    var played: List<Profile> = [flicker.draw(edit rng, rig.length)]
    match company {
      :alone => {}
      :steady => played.push(altitude([(0.0, 0.0), (60.0, 0.0)], 1.0, rng.float()))
      :repeating => {
        played.push(gear(toggled(List.filled_by(19, at => 3.0 * F64(at + 1)), 60.0), 1.0, 0.5))
      }
      :more_presses => played.push(Flicker.press.draw(edit rng, rig.length))
    }

    overrun = [0, 2, 12, 100][rng.below(4)]
    pairs = played.map(profile => profile.record(rig, overrun))
    expect estimated_findings(pairs) == []
  }
}

test "a fault is still found where presses fall between samples" {
  rig = Rig { offset: 100.0, length: 300.0 }
  var pairs = [presses([(20.5, 21.5), (78.3, 78.6), (200.5, 201.5)], 300.0).record(rig)]
  fault = each("mismatch", "dropout")
  edit samples = pairs[0].recorded.samples
  if fault == "mismatch" { samples[150].value = one } else { samples.remove(150) }
  expect estimated_findings(pairs) == ["ptt {fault}"]
}

test "if every press of the test may have been missed, one from before it gives no clock" {
  var pairs = [presses([(20.2, 20.7), (41.3, 41.6)], 60.0).record(minute_rig, overrun: 12)]
  pairs[0].recorded.samples[4].value = one
  expect estimate(pairs) is none
}

test "a test's one stored press is found between busy stretches of other presses" {
  var pairs = [presses([(20.2, 20.7), (40.8, 41.3)], 60.0).record(minute_rig, overrun: 100)]
  spacing = each(3, 4, 5)
  for at, edit sample in pairs[0].recorded.samples {
    if not (100 <= at <= 160) and at % spacing == 0 { sample.value = one }
  }

  expect estimated_findings(pairs) == []
}
