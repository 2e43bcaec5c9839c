import ./fixtures { samples_of }
import ./units { second }

fn track_at(times: [F64]) -> Track {
  Track { samples: samples_of(times.map(time => (time, 0.0))) }
}

fn seconds(start: Int, end: Int) -> Span { Span { start: start * second, end: end * second } }

test "one lost sample is a dropout, and jitter isn't" {
  expect find_gaps(track_at([0.0, 1.4, 2.0, 4.0, 5.0]), second, seconds(0, 6))
    == [Gap { span: seconds(2, 4), after: 3, before: 4, blanks: [] }]
}

test "a late start and an early stop are dropouts" {
  expect find_gaps(track_at([3.0, 4.0]), second, seconds(0, 9)) == [
    Gap { span: seconds(0, 3), after: none, before: 1, blanks: [] },
    Gap { span: seconds(4, 9), after: 2, before: none, blanks: [] },
  ]
}

test "a channel that was never stored is one dropout, whatever its rate" {
  expect find_gaps(Track {}, each(0, second, 60 * second), seconds(0, 9))
    == [Gap { span: seconds(0, 9), after: none, before: none, blanks: [] }]
}

test "gaps outside the test don't count" {
  expect find_gaps(track_at([-9.0, 0.0, 1.0, 2.0, 20.0, 40.0]), second, seconds(0, 2)).is_empty()
}

test "a sample with no value is a dropout, even if the gap is short" {
  track = Track { ..track_at([0.0, 1.0]), blanks: [Blank { number: 9, time: second / 2 }] }
  expect find_gaps(track, second, seconds(0, 1))
    == [Gap { span: seconds(0, 1), after: 1, before: 2, blanks: [9] }]
  expect not follows_on(track, second, 1)
}

test "a sample with no value counts up to a millisecond outside the test, as a wrong one does" {
  outside = each(0, 10, 1000, 1001)
  blanks: List<Blank> = [
    Blank { number: 8, time: -outside },
    Blank { number: 9, time: 3 * second + outside },
  ]
  found = find_gaps(Track { ..track_at([1.0, 2.0]), blanks }, second, seconds(0, 3))
  expected: List<Int> = if outside <= 1000 { [8, 9] } else { [] }
  expect found.flat_map(gap => gap.blanks) == expected
}

test "a dropout that's over just before the test starts is put at its start" {
  track = Track { ..track_at([-0.0001, 1.0]), blanks: [Blank { number: 9, time: -500 }] }
  expect find_gaps(track, second, seconds(0, 1))
    == [Gap { span: seconds(0, 0), after: none, before: 1, blanks: [9] }]
}

test "the period is the usual gap, unless the channel list gives one" {
  track = track_at([0.0, 1.0, 9.0, 10.0])
  expect period_of(Channel { name: "a", kind: :number }, track, seconds(0, 10)) == second
  rate = rates.parse("200000")
  expect period_of(Channel { name: "a", kind: :number, rate }, track, seconds(0, 10)) == 5
}

test "a slow channel with no sample in the test has its samples on either side named" {
  expect find_gaps(track_at([-1.0, 63.0]), 64 * second, seconds(0, 60))
    == [Gap { span: seconds(0, 60), after: 1, before: 2, blanks: [] }]
}

test "a slow channel passes on a sample that's checked, though it's just outside the test" {
  expect find_gaps(track_at([-0.0001, 63.9999]), 64 * second, seconds(0, 60)).is_empty()
}

test "an unusable sample on the same microsecond as a usable one is cited once" {
  track = Track { ..track_at([0.0, 1.0, 2.0]), blanks: [Blank { number: 9, time: second }] }
  expect find_gaps(track, second, seconds(0, 2)).flat_map(gap => gap.blanks) == [9]
}

type Tick = Int where -2 <= it <= 6

test "each unusable sample in the test is cited just once" (
  usable: List<Tick>,
  unusable: List<Tick>,
) {
  var track = track_at(usable.sorted().map(tick => F64(tick)))
  for number, tick in unusable.sorted() { track.blanks.push(Blank { number, time: tick * second }) }
  tested = seconds(0, 4)
  expect find_gaps(track, second, tested).flat_map(gap => gap.blanks)
    == track.blanks.filter(blank => tested.has(blank.time)).map(blank => blank.number)
}
