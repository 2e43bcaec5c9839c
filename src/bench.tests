// Whole runs, on extreme logs and with an estimated clock. tests/reports has the other subjects.
import ./channels { Kind }
import ./pages
import ./rows { rows_of }
import ./tests/reports/helpers { altitudes, compare_texts }
import ./units

table Extreme | number: F64 {
  lowest      | -1e12
  below       | -1.0
  zero        | 0.0
  tiny        | 1e-6
  half        | 180.0
  highest     | 1e12
}

const odd_times = [-1e10, -1.0, 0.0, 1e-6, 2e-6, 1.0, 2.0, 1e10]

fn odd_log(values: [Extreme?; 8]) -> Text {
  var log = ""
  for at, value in values {
    if value is some(extreme) { log.add("{at},{odd_times[at]},a,{extreme.number}\n") }
  }

  log
}

// The recorder's clock is 100 s ahead, and it stores altitude a second late.
fn compare_late_altitude(list: Str) -> Report {
  var fed = "1,0,gear,DOWN\n2,10.1,gear,UP\n3,25.7,gear,DOWN\n4,36.2,gear,UP\n5,45.9,gear,DOWN\n"
  for at, altitude in altitudes {
    fed.add("{at + 1},{10 * at},altitude,{altitude}\n")
    fed.add("{at + 1},{10 * at},heading,{(330 + 30 * at) % 360}\n")
  }

  var stored = ""
  for at in 0..60 {
    stored.add("{at + 1},{100 + at}.5,heading,{(331 + 3 * at) % 360}.5\n")
    stored.add(
      "{at + 1},{100 + at}.95,gear,{if at is 10..=24 | 36..=44 { "UP" } else { "DOWN" }}\n"
    )
  }

  for at in 0..120 {
    quarters = max(2 * at - 3, 0)
    (from, to) = (altitudes[quarters / 40], altitudes[quarters / 40 + 1])
    noise = if at == 109 { 10 } else { 0 }
    altitude = F64(from + noise) + F64((to - from) * (quarters % 40)) / 40.0
    stored.add("{at + 1},{100.25 + F64(at) / 2.0},altitude,{altitude}\n")
  }

  compare_texts(list, fed, stored, none)
}

fn headlines(outcome: Report) -> List<Text> {
  outcome.findings.map(finding => outcome.headline(finding))
}

test "the most extreme logs are reported on or refused, and never crash" (
  kind: Kind,
  tolerance: Extreme,
  fed: [Extreme?; 8],
  stored: [Extreme?; 8],
  clock: (Extreme, Drift)?,
) {
  list = "channel,kind,tolerance\na,{kind.name},{if kind is :state { 0.0 } else { tolerance.number.abs() }}"
  known =
    clock.map(((offset, drift)) => KnownClock { offset: units.nearest(offset.number * 2e4), drift })
  outcome = compare_texts(list, odd_log(fed), odd_log(stored), known) catch Problem(_) { return }
  expect outcome.printed().count("\n#") == outcome.findings.size
  for page in pages.list(outcome) {
    expect not pages.render(outcome, page).lower_ascii().contains("nan")
  }
}

test "the report blames a late channel, and warns if no more channels are against it" {
  list = "channel,kind,tolerance,rate\naltitude,number,25,2\nheading,heading,2,1\n"
  expect compare_late_altitude(list + "gear,state,,1\n").printed() == """
    Recorder clock: offset +100.000 s at bench time 0.000 s, drift +0.0 ppm.
    Checked 240 samples in 3 channels: 0 dropouts, 0 stuck values, 1 mismatch.

    #1 altitude: mismatch from 0.250 to 59.750 s
      Wrong in recorded samples 1-80, 82-120.
      Sample 110 has 3135 instead of 2625 (signal samples 6-7), off by +510.

    """
  expect compare_late_altitude(list).warnings
    .has("Warning: the clock may be wrong, as another offset fits about as well.")
}

test "a late channel isn't cleared by a clock that puts the whole recording outside the test" {
  list = "channel,kind,tolerance,rate\nalt,number,25,1\ntemp,number,2,0.25\ngear,state,,1"
  fed = rows_of("alt", "0 900 0", step: 30.0)
    + rows_of("temp", "20 25 20", step: 30.0)
    + "1,0,gear,DOWN\n2,10,gear,UP\n3,50,gear,DOWN"
  var stored = ""
  for at in 0..=60 {
    stored.add("{at + 1},{100 + at},alt,{30 * max(min(at - 2, 62 - at), 0)}\n")
    stored.add("{at + 1},{100 + at},gear,{if 10 <= at < 50 { "UP" } else { "DOWN" }}\n")
    temp = 20.0 + F64(min(at, 60 - at)) / 6.0
    if at % 4 == 0 {
      stored.add("{at / 4 + 1},{100 + at},temp,{temp.to_fixed(1)}\n")
    }
  }

  expect headlines(compare_texts(list, fed, stored, none))
    == ["#1 alt: mismatch from 1.000 to 60.000 s"]
}

test "an estimated clock that checks no sample is refused, though a given one isn't" {
  list = "channel,kind,rate\ngear,state,1"
  fed = "1,0,gear,UP\n2,5,gear,DOWN\n3,10,gear,DOWN"
  stored = rows_of("gear", "UP DOWN", step: 100.0)
  expect compare_texts(list, fed, stored, none) fails Problem.nothing_checked
  expect headlines(compare_texts(list, fed, stored, KnownClock { offset: units.second, drift: 0 }))
    == ["#1 gear: dropout from 0.000 to 10.000 s"]
}
