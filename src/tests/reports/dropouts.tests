// Late starts, gaps and channels that are too slow.
import /src/bench { KnownClock }
import /src/channels { Kind }
import /src/rows { rows_of }
import /src/units
import ./helpers { compare_texts, same_clock }

// The channel has no declared rate, and the test lasts from 0 to `end` seconds.
fn dropouts_at(times: [Int], end: Int) -> List<units.Span> {
  stored = times.map(time => "0,{time},gear,UP\n").join("")
  clock = KnownClock { offset: 0, drift: 0 }
  compare_texts("channel,kind\ngear,state", "1,0,gear,UP\n2,{end},gear,UP", stored, clock).findings
    .map(finding => finding.span)
}

type Gap = Int where 1 <= it <= 8

// Few of these have a period that's a whole number of microseconds.
table Pace | rate: Str            | per_minute: Int {
  third    | "0.3333333333333333" | 20
  slow     | "0.7"                | 42
  steady   | "1"                  | 60
  sixth    | "6"                  | 360
  fast     | "17.5"               | 1050
}

type Percent = Int where 70 <= it <= 105

test "a recorder that starts late has a dropout, with no time allowed" {
  stored =
    List.filled_by(7, at => "{at + 1},{103 + at}.5,gear,{if at < 3 { "DOWN" } else { "UP" }}\n")
  outcome = compare_texts(
    "channel,kind,tolerance,rate\ngear,state,,1",
    "1,0,gear,DOWN\n2,6,gear,UP\n3,10,gear,UP",
    stored.join(""),
    KnownClock { offset: 100 * units.second, drift: 0 },
  )

  expect outcome.printed() == """
    Recorder clock: offset +100.000 s at bench time 0.000 s, drift +0.0 ppm.
    Checked 7 samples in 1 channel: 1 dropout, 0 stuck values, 0 mismatches.

    #1 gear: dropout from 0.000 to 3.500 s
      Nothing usable before recorded sample 1.

    """
}

test "a recorder that idled at a slow rate before the test still has its dropout found" {
  idling = List.filled_by(20, at => 4 * at - 80)
  expect dropouts_at(idling + [0, 1, 2, 6, 7, 8], 8)
    == [units.Span { start: 2 * units.second, end: 6 * units.second }]
}

test "nothing that's stored outside the test hides a dropout in it" (
  inside: [Gap; 6],
  earlier: List<Gap>,
  later: List<Gap>,
) {
  var times: List<Int> = [0]
  for gap in inside { times.push(times[times.size - 1] + gap) }
  end = times[times.size - 1]
  alone = dropouts_at(times, end)

  for gap in earlier { times.insert(0, times[0] - gap) }
  for gap in later { times.push(times[times.size - 1] + gap) }
  together = dropouts_at(times, end)
  expect alone.all(span => together.has(span))
}

test "a channel that's steadily slow has a dropout, and doesn't move the clock" {
  stored = List.filled_by(163, at => {
    time = 0.37 * F64(at)
    "{at + 1},{100.0 + time},alt,{30.0 * min(time, 60.0 - time)}\n"
  })

  list = "channel,kind,tolerance,rate\nalt,number,25,4"
  fed = "1,0,alt,0\n2,30,alt,900\n3,60,alt,0"
  expect compare_texts(list, fed, stored.join(""), none).printed() == """
    Recorder clock: offset +100.000 s at bench time 0.000 s, drift +0.0 ppm.
    Checked 163 samples in 1 channel: 1 dropout, 0 stuck values, 0 mismatches.

    #1 alt: dropout from 0.000 to 60.000 s
      Too slow: 163 samples were stored, where 240 were due.

    """
}

test "too slow is under nine tenths and three too few, with a rate and no other dropout" {
  list = "channel,kind,tolerance,rate\na,number,1,1\nb,number,1,1\nc,number,1,1\nd,state,,1\n"
    + "e,number,1,1\nf,number,1,"
  fed = ["a", "b", "e", "f"].map(name => "1,0,{name},5\n2,100,{name},5\n").join("")
    + "1,90,c,5\n2,100,c,5\n1,89.5,d,UP"
  stored = rows_of("a", "5 ".repeat(90), 1.0, 1.1, :by_row)
    + rows_of("b", "5 ".repeat(89), 1.0, 1.11, :by_row).replace("12.1,b,5", "12.1,b,9")
    + rows_of("c", "5 ".repeat(8), 90.5, 1.25, :by_row)
    + rows_of("d", "UP ".repeat(9), 89.1, 1.4, :by_row)
    + rows_of("e", "5 ".repeat(81), 0.0, 1.25, :by_row)
      .replace("41,50,e,5\n", "")
      .replace("42,51", "41,51")
    + rows_of("f", "5 ".repeat(51), 0.0, 2.0, :by_row)
  expect compare_texts(list, fed, stored, same_clock).printed() == """
    Recorder clock: offset +0.000 s at bench time 0.000 s, drift +0.0 ppm.
    Warning: no rate is listed, so a steady loss of samples would go unnoticed: f.
    Checked 325 samples in 6 channels: 3 dropouts, 0 stuck values, 1 mismatch.

    #1 b: dropout from 0.000 to 100.000 s
      Too slow: 89 samples were stored, where 100 were due.

    #2 b: mismatch at 12.100 s
      Wrong in recorded sample 11.
      Sample 11 has 9 instead of 5 (signal samples 1-2), off by +4.

    #3 e: dropout from 48.750 to 51.250 s
      Nothing usable between recorded samples 40 and 41.

    #4 d: dropout from 89.500 to 100.000 s
      Too slow: 7 samples were stored, where 10 were due.

    """
}

test "a channel is too slow just when a plain count of its samples says so" (
  kind: Kind,
  pace: Pace,
  percent: Percent,
  is_long: Bool,
) {
  // The samples are spread evenly over the test, and go on for a while on either side.
  minutes = if is_long { 2 } else { 1 }
  due = minutes * pace.per_minute
  count = due * percent / 100
  stored = List.filled_by(count + 20, at => {
    "{at},{100.0 + (F64(at) - 9.5) * F64(60 * minutes) / F64(count)},a,0\n"
  })

  printed = compare_texts(
    "channel,kind,tolerance,rate\na,{kind.name},0,{pace.rate}",
    rows_of("a", "0 0", step: F64(60 * minutes)),
    stored.join(""),
    KnownClock { offset: 100 * units.second, drift: 0 },
  ).printed()

  expected: List<Text> = if 10 * count < 9 * due and due - count >= 3 {
    [
      "",
      "#1 a: dropout from 0.000 to {60 * minutes}.000 s",
      "  Too slow: {count.with_commas()} samples were stored, where {due.with_commas()} were due.",
    ]
  } else {
    []
  }

  expect printed.lines()[2..].join("\n") == expected.join("\n")
}
