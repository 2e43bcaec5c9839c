// These tests go all the way from the text of the logs to the text of the report and the pages.
import ./channels { Kind }
import ./conversion { Recipe, Small, spell }
import ./pages
import ./units

const header = "sample,time,channel,value\n"

fn compare_texts(list: Str, fed: Str, stored: Str, known: KnownClock?) -> Report {
  compare_files(list, header + fed, header + stored, known)
}

fn compare_files(list: Str, fed: Str, stored: Str, known: KnownClock?) -> Report {
  listed = channels.parse(list)
  var states = StateNames(listed)
  fed_log = logs.parse(fed, :bench, listed, edit states)
  stored_log = logs.parse(stored, :recorder, listed, edit states)
  compare(listed, fed_log, stored_log, states, known)
}

table Reading | value: Int {
  north       | 0
  near        | 3
  beyond      | 8
  south       | 170
  west        | 358
}

// A plain model, for a tolerance of 3. It doubles everything, to stay in whole numbers.
fn is_wrong_halfway(kind: Kind, before: Int, after: Int, stored: Int) -> Bool {
  if kind is :state { return stored != before }
  if kind is :number { return (2 * stored - before - after).abs() > 6 }

  unwrapped = [after - 360, after, after + 360].min_by(end => (end - before).abs())
    else panic("there are three")
  [-720, 0, 720].all(turns => (2 * stored + turns - before - unwrapped).abs() > 6)
}

test "the report cites just the samples that a plain model finds wrong" (
  kind: Kind,
  rows: List<(Reading, Reading)>,
) {
  var fed = "0,0,a,0\n", stored = "", before = 0, wrong = List<Int>()
  for at, (signal, recorded) in rows {
    // The recorder samples halfway between the bench's samples, on a clock that's 25% fast.
    number = 500 + 2 * at
    fed.add("{at + 1},{8 * at + 8},a,{signal.value}\n")
    stored.add("{number},{1005 + 10 * at},a,{recorded.value}\n")
    if is_wrong_halfway(kind, before, signal.value, recorded.value) { wrong.push(number) }
    before = signal.value
  }

  list = "channel,kind,tolerance,slack\na,{kind.name},{if kind is :state { 0 } else { 3 }},0"
  clock = KnownClock { offset: 1000 * units.second, drift: clocks.billion / 4 }
  var cited = List<Int>()
  for line in compare_texts(list, fed, stored, clock).printed().lines() {
    (_, some(numbers)) = line.cut_text(" in recorded sample") else continue
    cited.append(numbers.split_in(ascii_set(" ,.")).filter_map(word => word.to_int()))
  }

  expect cited == wrong
}

// Reads back the numbers that the report cites after `words`, with each one's channel.
fn read_citations(printed: Str, words: Str) -> List<(Text, Int)> {
  var cited = List<(Text, Int)>(), channel = ""
  for line in printed.lines() {
    if line.starts_with("#") { channel = line.words().list()[1].trim_suffix(":") }
    (_, some(ranges)) = line.cut_text(" in recorded sample") else continue
    if not line.trim().starts_with(words) { continue }
    for range in ranges.trim_chars(ascii_set("s.")).split(',') {
      ends = range.trim().split('-').filter_map(digits => digits.to_int())
      for number in ends[0]..=ends[ends.size - 1] { cited.push((channel, number)) }
    }
  }

  cited
}

// A plain model, for a tolerance of 3. It walks the signal a unit at a time.
fn is_ever_fed(kind: Kind, corners: [Int], stored: Int) -> Bool {
  if kind is :state { return corners.has(stored) }

  var value = corners[0], visited: List<Int> = [corners[0]]
  for corner in corners {
    while value != corner {
      is_rising = if kind is :number { corner > value } else { (corner - value + 360) % 360 < 180 }
      value = (value + if is_rising { 1 } else { 359 }) % 360
      visited.push(value)
    }
  }

  visited.any(
    fed => (fed - stored).abs() <= 3 or (kind is :heading and (fed - stored).abs() >= 357)
  )
}

test "with slack, mixed channels and unusable values, the report cites what a plain model does" (
  rows: List<(Reading, Reading?)>,
) {
  // Every channel is fed and stores the same, once a second. The logs have no sample numbers.
  slack = each(0..3)
  corners = rows.map(((signal, _)) => signal.value) + [0]
  var fed = "time,channel,value\n", stored = "time,channel,value\n"
  var wrong = List<(Text, Int)>(), unusable = List<(Text, Int)>()
  for at, corner in corners {
    for kind in Kind.all {
      fed.add("{at},{kind.name},{corner}\n")
      (_, reading) = rows.get(at) else continue
      stored.add(
        "{1000.0 + 1.25 * F64(at)},{kind.name},{reading.map(it => "{it.value}") else ""}\n"
      )
      nearby = corners[max(at - slack, 0)..min(at + slack + 1, corners.size)]
      if reading is none { unusable.push((kind.name, at + 1)) }
      if reading is some(usable) and not is_ever_fed(kind, nearby, usable.value) {
        wrong.push((kind.name, at + 1))
      }
    }
  }

  list = """
    channel,kind,tolerance,slack
    number,number,3,{slack}
    heading,heading,3,{slack}
    state,state,,{slack}
    """
  clock = KnownClock { offset: 1000 * units.second, drift: clocks.billion / 4 }
  printed = compare_files(list, fed, stored, clock).printed()
  expect (read_citations(printed, "Wrong") + read_citations(printed, "Stuck")).sorted()
    == wrong.sorted()
  expect read_citations(printed, "No value").sorted() == unusable.sorted()
}

table Extreme | number: F64 {
  lowest      | -1e12
  below       | -1.0
  zero        | 0.0
  tiny        | 1e-6
  half        | 180.0
  highest     | 1e12
}

const odd_times = [-1e10, -1.0, 0.0, 1e-6, 2e-6, 1.0, 2.0, 1e10]

fn odd_log(values: [Extreme?; 8]) -> Text {
  var log = ""
  for at, value in values {
    if value is some(extreme) { log.add("{at},{odd_times[at]},a,{extreme.number}\n") }
  }

  log
}

test "the most extreme logs are reported on or refused, and never crash" (
  kind: Kind,
  tolerance: Extreme,
  fed: [Extreme?; 8],
  stored: [Extreme?; 8],
  clock: (Extreme, Drift)?,
) {
  list = "channel,kind,tolerance\na,{kind.name},{if kind is :state { 0.0 } else { tolerance.number.abs() }}"
  known =
    clock.map(((offset, drift)) => KnownClock { offset: units.nearest(offset.number * 2e4), drift })
  outcome = compare_texts(list, odd_log(fed), odd_log(stored), known) catch Problem(_) { return }
  expect outcome.printed().count("\n#") == outcome.findings.size
  for page in pages.list(outcome) {
    expect not pages.render(outcome, page).lower_ascii().contains("nan")
  }
}

test "a large value that's just within tolerance isn't reported" {
  outcome = compare_texts(
    "channel,kind,tolerance\na,number,1",
    "1,0,a,999999999998\n2,1,a,999999999998",
    "1,0,a,999999999999\n2,1,a,999999999997",
    KnownClock { offset: 0, drift: 0 },
  )

  expect outcome.findings.is_empty()
}

test "a wrong gain that passes for a drift is warned of" {
  stored = List.filled_by(101, at => "{at},{at},a,{at * 101}\n").join("")
  outcome = compare_texts(
    "channel,kind,tolerance,rate\na,number,5,1",
    "1,0,a,0\n2,100,a,10000",
    stored,
    none,
  )
  expect outcome.warnings
    == ["Warning: so large a drift may be hiding a fault, such as a wrong gain."]
}

const altitudes = [0, 3500, 500, 3000, 1000, 5000, 0]

// The recorder's clock is 100 s ahead, and it stores altitude a second late.
fn compare_late_altitude(list: Str) -> Report {
  var fed = "1,0,gear,DOWN\n2,10.1,gear,UP\n3,25.7,gear,DOWN\n4,36.2,gear,UP\n5,45.9,gear,DOWN\n"
  for at, altitude in altitudes {
    fed.add("{at + 1},{10 * at},altitude,{altitude}\n")
    fed.add("{at + 1},{10 * at},heading,{(330 + 30 * at) % 360}\n")
  }

  var stored = ""
  for at in 0..60 {
    stored.add("{at + 1},{100 + at}.5,heading,{(331 + 3 * at) % 360}.5\n")
    stored.add(
      "{at + 1},{100 + at}.95,gear,{if at is 10..=24 | 36..=44 { "UP" } else { "DOWN" }}\n"
    )
  }

  for at in 0..120 {
    quarters = max(2 * at - 3, 0)
    (from, to) = (altitudes[quarters / 40], altitudes[quarters / 40 + 1])
    noise = if at == 109 { 10 } else { 0 }
    altitude = F64(from + noise) + F64((to - from) * (quarters % 40)) / 40.0
    stored.add("{at + 1},{100.25 + F64(at) / 2.0},altitude,{altitude}\n")
  }

  compare_texts(list, fed, stored, none)
}

test "the report blames a late channel, and warns if no more channels are against it" {
  list = "channel,kind,tolerance,rate\naltitude,number,25,2\nheading,heading,2,1\n"
  expect compare_late_altitude(list + "gear,state,,1\n").printed() == """
    Recorder clock: offset +100.000 s at bench time 0.000 s, drift +0.0 ppm.
    Checked 240 samples in 3 channels: 0 dropouts, 0 stuck values, 1 mismatch.

    #1 altitude: mismatch from 0.250 to 59.750 s
      Wrong in recorded samples 1-80, 82-120.
      Sample 110 has 3135 instead of 2625 (signal samples 6-7), off by +510.

    """
  expect compare_late_altitude(list).warnings
    .has("Warning: the clock may be wrong, as another offset fits about as well.")
}

test "a recorder that starts late has a dropout, with no time allowed" {
  stored =
    List.filled_by(7, at => "{at + 1},{103 + at}.5,gear,{if at < 3 { "DOWN" } else { "UP" }}\n")
  outcome = compare_texts(
    "channel,kind,tolerance,rate\ngear,state,,1",
    "1,0,gear,DOWN\n2,6,gear,UP\n3,10,gear,UP",
    stored.join(""),
    KnownClock { offset: 100 * units.second, drift: 0 },
  )

  expect outcome.printed() == """
    Recorder clock: offset +100.000 s at bench time 0.000 s, drift +0.0 ppm.
    Checked 7 samples in 1 channel: 1 dropout, 0 stuck values, 0 mismatches.

    #1 gear: dropout from 0.000 to 3.500 s
      Nothing usable before recorded sample 1.

    """
}

// The channel has no declared rate, and the test lasts from 0 to `end` seconds.
fn dropouts_at(times: [Int], end: Int) -> List<units.Span> {
  stored = times.map(time => "0,{time},gear,UP\n").join("")
  clock = KnownClock { offset: 0, drift: 0 }
  compare_texts("channel,kind\ngear,state", "1,0,gear,UP\n2,{end},gear,UP", stored, clock).findings
    .map(finding => finding.span)
}

test "a recorder that idled at a slow rate before the test still has its dropout found" {
  idling = List.filled_by(20, at => 4 * at - 80)
  expect dropouts_at(idling + [0, 1, 2, 6, 7, 8], 8)
    == [units.Span { start: 2 * units.second, end: 6 * units.second }]
}

type Gap = Int where 1 <= it <= 8

test "nothing that's stored outside the test hides a dropout in it" (
  inside: [Gap; 6],
  earlier: List<Gap>,
  later: List<Gap>,
) {
  var times: List<Int> = [0]
  for gap in inside { times.push(times[times.size - 1] + gap) }
  end = times[times.size - 1]
  alone = dropouts_at(times, end)

  for gap in earlier { times.insert(0, times[0] - gap) }
  for gap in later { times.push(times[times.size - 1] + gap) }
  together = dropouts_at(times, end)
  expect alone.all(span => together.has(span))
}

test "a recording that shows few of the signal's changes is warned of" {
  changes = [0, 5, 12, 20, 31, 45]
  fed = List.filled_by(6, at => "{at},{changes[at]},gear,{at}\n").join("")
  stored = List.filled_by(46, at => "{at},{at},gear,{min(at / 5, 1)}\n").join("")
  expect compare_texts("channel,kind,rate\ngear,state,1", fed, stored, none).warnings == [
    "Warning: the clock may be wrong, as most changes in the logs don't line up.",
    "{early_stop}: gear.",
  ]
}

const later_run = "Warning: the recording goes on long after the test, so it may hold a later run that isn't checked."

// The bench feeds in the altitudes, ten seconds apart.
fn compare_altitude(stored: Str, known: KnownClock? = none) -> Report {
  fed = List.filled_by(altitudes.size, at => "{at + 1},{10 * at},altitude,{altitudes[at]}\n")
  compare_texts("channel,kind,tolerance,rate\naltitude,number,25,1", fed.join(""), stored, known)
}

// What's stored of a run that begins at `start` on the recorder's clock.
fn altitude_run(start: Int, stuck_from: Int = 60) -> Text {
  var stored = ""
  for at in 0..60 {
    halves = 2 * min(at, stuck_from) + 1
    (from, to) = (altitudes[halves / 20], altitudes[halves / 20 + 1])
    stored.add("{start + at},{start + at}.5,altitude,{from + (to - from) * (halves % 20) / 20}\n")
  }

  stored
}

test "a later run is warned of, unless the clock is given" {
  stored = altitude_run(100) + altitude_run(170, stuck_from: 25)
  expect compare_altitude(stored).printed() == """
    Recorder clock: offset +100.000 s at bench time 0.000 s, drift +0.0 ppm.
    {later_run}
    Checked 60 samples in 1 channel: 0 dropouts, 0 stuck values, 0 mismatches.

    """
  given = compare_altitude(stored, KnownClock { offset: 100 * units.second, drift: 0 })
  expect given.warnings == [] and given.findings == []
}

test "any sample over half the test's length after it may be a later run, but no earlier one" {
  stored = "0,5,altitude,0\n" + altitude_run(100)
  value = each("0", "")
  expect compare_altitude("{stored}0,190,altitude,{value}").warnings == []
  expect compare_altitude("{stored}0,190.000001,altitude,{value}").warnings == [later_run]
  expect compare_altitude("{stored}0,500,pitch,{value}").warnings
    == ["Warning: not in the channel list, so not checked: pitch."]
}

// Rows for one channel, `step` seconds apart. Their numbers count the seconds from 1.
fn rows_of(channel: Str, values: Str, start: F64 = 0.0, step: Int = 1) -> Text {
  var rows = ""
  for at, value in values.words().list() {
    rows.add("{at * step + 1},{start + F64(at * step)},{channel},{value}\n")
  }

  rows
}

const same_clock = KnownClock { offset: 0, drift: 0 }

test "each channel with no rate is named, and a skipped sample number isn't a dropout" {
  list = "channel,kind,tolerance,rate\naltitude,number,25,\nflaps,number,1,1\ngear,state,,"
  fed = "1,0,gear,DOWN\n1,0,altitude,0\n2,10,altitude,1000\n1,0,flaps,5\n2,10,flaps,5"
  stored = rows_of("altitude", "0 200 400 600 800 1000", step: 2)
    + rows_of("flaps", "5 ".repeat(11))
    + rows_of("gear", "DOWN ".repeat(11))
    + rows_of("pitch", "2")
  expect compare_texts(list, fed, stored, same_clock).printed() == """
    Recorder clock: offset +0.000 s at bench time 0.000 s, drift +0.0 ppm.
    Warning: not in the channel list, so not checked: pitch.
    Warning: no rate is listed, so a steady loss of samples would go unnoticed: altitude, gear.
    Checked 28 samples in 3 channels: 0 dropouts, 0 stuck values, 0 mismatches.

    """
}

const early_stop = "Warning: the test signal stops too soon, so later samples aren't checked"

test "each signal that stops too soon is named, and what follows it still isn't checked" {
  list = """
    channel,kind,tolerance,rate
    flaps,number,1,1
    heading,heading,2,
    gear,state,,1
    brake,state,,1
    """
  fed = "1,0,gear,DOWN\n2,4,gear,UP\n3,10,gear,DOWN\n1,0,flaps,0\n2,3,flaps,15\n"
    + "1,0,heading,90\n2,5,heading,90\n1,0,brake,ON\n2,2,brake,OFF"
  stored = rows_of("flaps", "2.5 7.5 12.5" + " 40".repeat(11), 0.5)
    + rows_of("heading", "90 ".repeat(14), 0.5)
    + rows_of("gear", "DOWN ".repeat(4) + "UP ".repeat(10), 0.5)
    + rows_of("brake", "ON ON" + " OFF".repeat(12), 0.5)
  expect compare_texts(list, fed, stored, same_clock).printed() == """
    Recorder clock: offset +0.000 s at bench time 0.000 s, drift +0.0 ppm.
    Warning: no rate is listed, so a steady loss of samples would go unnoticed: heading.
    {early_stop}: flaps, gear.
    Checked 28 samples in 4 channels: 0 dropouts, 0 stuck values, 0 mismatches.

    """
}

// The test ends at 10 s, though a channel that isn't listed goes on.
fn is_named_as_stopping(kind: Kind, fed: Str) -> Bool {
  list = "channel,kind,tolerance\na,{kind.name},0\nb,number,0"
  compare_texts(list, "1,0,b,0\n2,10,b,0\n1,99,unlisted,0\n{fed}", "", same_clock).warnings
    .has("{early_stop}: a.")
}

test "a number or a heading may stop up to 5 s before the test does" {
  kind: Kind = each(:number, :heading)
  expect is_named_as_stopping(kind, each("1,0,a,0", "1,0,a,0\n2,4.999999,a,0"))
  expect not is_named_as_stopping(kind, "1,0,a,0\n2,{each(5, 10)},a,1")
}

test "a state stops too soon only if it changes at the very end" {
  expect is_named_as_stopping(:state, "1,0,a,UP\n2,10,a,DOWN")
  expect not is_named_as_stopping(
    :state,
    each("1,0,a,UP\n2,9.999999,a,DOWN", "1,0,a,DOWN\n2,1,a,UP\n3,10,a,UP", "1,0,a,UP", "1,10,a,UP"),
  )
}

// Returns the report's last line, for a steady signal and one wrong sample.
fn last_line(kind: Kind, tolerance: Int, fed: Str, stored: Str) -> Text {
  list = "channel,kind,tolerance,rate\na,{kind.name},{tolerance},1"
  outcome = compare_texts(list, rows_of("a", "{fed} {fed}"), rows_of("a", stored, 0.5), same_clock)
  outcome.printed().lines().last() else panic("a report is never empty")
}

test "an error is rounded, unless that would bring it within tolerance" {
  expect last_line(:number, 1, fed: "9.998", stored: "11")
    == "  Sample 1 has 11 instead of 9.998 (signal samples 1-2), off by +1.002."
  expect last_line(:number, 1, fed: "9.998", stored: "13")
    == "  Sample 1 has 13 instead of 10 (signal samples 1-2), off by +3."
}

fn number_after(words: Str, printed: Str) -> Int {
  (_, some(rest)) = printed.cut_text(words) else panic("the report doesn't say that")
  units.parse_value(rest.words().list()[0].trim_suffix(".")) else panic("not a number")
}

type Tolerance = Int where 0 <= it <= 100 * units.one

test "the printed error of a mismatch or a stuck value is beyond the tolerance" (
  tolerance: Tolerance,
  excess: u16,
  held: i32,
) {
  // The signal moves away from a value that the recorder holds, for one sample or for three.
  (kind, count) = (each("number", "heading"), each(1, 3))
  error = each(-1, 1) * (tolerance + excess + 1)
  printed = compare_texts(
    "channel,kind,tolerance,slack\na,{kind},{units.exact(tolerance)},0",
    rows_of("a", units.exact(held) + " {units.exact(held - error)}".repeat(count)),
    rows_of("a", "{units.exact(held)} ".repeat(count + 1)),
    same_clock,
  ).printed()
  expect printed.contains("Stuck at") == (count == 3)
  expect number_after("off by", printed) * error.sign() > tolerance
}

test "an expected heading that rounds to 360 is printed as 0, and a number isn't" {
  expect last_line(:heading, 2, fed: "359.999", stored: "10")
    == "  Sample 1 has 10 instead of 0 (signal samples 1-2), off by +10."
  expect last_line(:heading, 2, fed: "359.999", stored: "2")
    == "  Sample 1 has 2 instead of 359.999 (signal samples 1-2), off by +2.001."
  expect last_line(:number, 2, fed: "359.999", stored: "10")
    == "  Sample 1 has 10 instead of 360 (signal samples 1-2), off by -350."
}

type Stored = word(u32) | small(Small) | halves(i32) | too_wide

fn Stored.in_halves(self) -> Int {
  match self {
    :word(word) => 2 * Int(word)
    :small(count) => 2 * count
    :halves(halves) => halves
    :too_wide => 2 * 4_294_967_296
  }
}

fn printed_or_problem(list: Str, fed: Str, stored: Str, known: KnownClock?) -> Text {
  outcome = compare_texts(list, fed, stored, known) catch Problem(problem) { return "{problem}" }
  outcome.printed()
}

// Each row has what the bench feeds in, and what's stored instead if there's a fault.
test "a raw log gets the report of its conversion, and each finding gives its own row" (
  recipes: [Recipe; 3],
  rows: [(Stored, Stored?); 10],
  is_estimated: Bool,
) {
  var plain_list = "channel,kind,tolerance,rate\n"
  var raw_list = "channel,kind,tolerance,rate,source,{conversion.columns}\n"
  var fed = "", raw = "", converted = ""
  stored = rows.map(((sound, faulty)) => (faulty else sound).in_halves())
  for at, halves in stored { raw.add("{at},{100 + at},W5,{spell(halves)}\n") }
  for name, recipe in recipes {
    plain_list.add("{name},{recipe.kind.name},0,1\n")
    raw_list.add("{name},{recipe.kind.name},0,1,W5,{recipe.cells()}\n")
    fed.add("0,-1,{name},0\n")
    for at, (sound, _) in rows {
      signal = recipe.convert(sound.in_halves())
      if not signal.is_empty() { fed.add("{at + 1},{at},{name},{signal}\n") }
      converted.add("{at},{100 + at},{name},{recipe.convert(stored[at])}\n")
    }
  }

  known: KnownClock? = if is_estimated {
    none
  } else {
    KnownClock { offset: 100 * units.second, drift: 0 }
  }

  var expected = List<Text>(), channel = 0
  for line in printed_or_problem(plain_list, fed, converted, known).lines() {
    expected.push(line)
    subject = line.words().get(1)?.trim_suffix(":").to_int() else continue
    if line.starts_with("#") { channel = subject }
    if not line.starts_with("  Sample ") { continue }
    count = recipes[channel].count(stored[subject]) else panic("an unusable sample is called wrong")
    aside: Text = if recipes[channel].bits is none { "" } else { " (count {spell(count)})" }
    expected.push("  Sample {subject} was stored in W5 as {spell(stored[subject])}{aside}.")
  }

  expect printed_or_problem(raw_list, fed, raw, known).trim_end() == expected.join("\n")
}

// Rows for one channel, `step` hundredths of a second apart, from `start` until `end`.
fn steady_rows(channel: Str, value: Str, start: Int, step: Int, end: Int) -> Text {
  List
    .filled_by((end - start) / step + 1, at => {
      "{at + 1},{F64(start + at * step) / 100.0},{channel},{value}\n"
    })
    .join("")
}

test "a channel that's steadily slow has a dropout, and doesn't move the clock" {
  stored = List.filled_by(163, at => {
    time = 0.37 * F64(at)
    "{at + 1},{100.0 + time},alt,{30.0 * min(time, 60.0 - time)}\n"
  })

  list = "channel,kind,tolerance,rate\nalt,number,25,4"
  fed = "1,0,alt,0\n2,30,alt,900\n3,60,alt,0"
  expect compare_texts(list, fed, stored.join(""), none).printed() == """
    Recorder clock: offset +100.000 s at bench time 0.000 s, drift +0.0 ppm.
    Checked 163 samples in 1 channel: 1 dropout, 0 stuck values, 0 mismatches.

    #1 alt: dropout from 0.000 to 60.000 s
      Too slow: 163 samples were stored, where 240 were due.

    """
}

test "too slow is under nine tenths and three too few, with a rate and no other dropout" {
  list = "channel,kind,tolerance,rate\na,number,1,1\nb,number,1,1\nc,number,1,1\nd,state,,1\n"
    + "e,number,1,1\nf,number,1,"
  fed = ["a", "b", "e", "f"].map(name => "1,0,{name},5\n2,100,{name},5\n").join("")
    + "1,90,c,5\n2,100,c,5\n1,89.5,d,UP"
  stored = steady_rows("a", "5", 100, 110, 9890)
    + steady_rows("b", "5", 100, 111, 9868).replace("12.1,b,5", "12.1,b,9")
    + steady_rows("c", "5", 9050, 125, 9925)
    + steady_rows("d", "UP", 8910, 140, 10_030)
    + steady_rows("e", "5", 0, 125, 10_000).replace("41,50,e,5\n", "").replace("42,51", "41,51")
    + steady_rows("f", "5", 0, 200, 10_000)
  expect compare_texts(list, fed, stored, same_clock).printed() == """
    Recorder clock: offset +0.000 s at bench time 0.000 s, drift +0.0 ppm.
    Warning: no rate is listed, so a steady loss of samples would go unnoticed: f.
    Checked 325 samples in 6 channels: 3 dropouts, 0 stuck values, 1 mismatch.

    #1 b: dropout from 0.000 to 100.000 s
      Too slow: 89 samples were stored, where 100 were due.

    #2 b: mismatch at 12.100 s
      Wrong in recorded sample 11.
      Sample 11 has 9 instead of 5 (signal samples 1-2), off by +4.

    #3 e: dropout from 48.750 to 51.250 s
      Nothing usable between recorded samples 40 and 41.

    #4 d: dropout from 89.500 to 100.000 s
      Too slow: 7 samples were stored, where 10 were due.

    """
}

// Few of these have a period that's a whole number of microseconds.
table Pace | rate: Str            | per_minute: Int {
  third    | "0.3333333333333333" | 20
  slow     | "0.7"                | 42
  steady   | "1"                  | 60
  sixth    | "6"                  | 360
  fast     | "17.5"               | 1050
}

type Percent = Int where 70 <= it <= 105

test "a channel is too slow just when a plain count of its samples says so" (
  kind: Kind,
  pace: Pace,
  percent: Percent,
  is_long: Bool,
) {
  // The samples are spread evenly over the test, and go on for a while on either side.
  minutes = if is_long { 2 } else { 1 }
  due = minutes * pace.per_minute
  count = due * percent / 100
  stored = List.filled_by(count + 20, at => {
    "{at},{100.0 + (F64(at) - 9.5) * F64(60 * minutes) / F64(count)},a,0\n"
  })

  printed = compare_texts(
    "channel,kind,tolerance,rate\na,{kind.name},0,{pace.rate}",
    rows_of("a", "0 0", step: 60 * minutes),
    stored.join(""),
    KnownClock { offset: 100 * units.second, drift: 0 },
  ).printed()

  expected: List<Text> = if 10 * count < 9 * due and due - count >= 3 {
    [
      "",
      "#1 a: dropout from 0.000 to {60 * minutes}.000 s",
      "  Too slow: {count.with_commas()} samples were stored, where {due.with_commas()} were due.",
    ]
  } else {
    []
  }

  expect printed.lines()[2..].join("\n") == expected.join("\n")
}

fn headlines(outcome: Report) -> List<Text> {
  outcome.findings.map(finding => outcome.headline(finding))
}

test "a late channel isn't cleared by a clock that puts the whole recording outside the test" {
  list = "channel,kind,tolerance,rate\nalt,number,25,1\ntemp,number,2,0.25\ngear,state,,1"
  fed = rows_of("alt", "0 900 0", step: 30)
    + rows_of("temp", "20 25 20", step: 30)
    + "1,0,gear,DOWN\n2,10,gear,UP\n3,50,gear,DOWN"
  var stored = ""
  for at in 0..=60 {
    stored.add("{at + 1},{100 + at},alt,{30 * max(min(at - 2, 62 - at), 0)}\n")
    stored.add("{at + 1},{100 + at},gear,{if 10 <= at < 50 { "UP" } else { "DOWN" }}\n")
    temp = 20.0 + F64(min(at, 60 - at)) / 6.0
    if at % 4 == 0 {
      stored.add("{at / 4 + 1},{100 + at},temp,{temp.to_fixed(1)}\n")
    }
  }

  expect headlines(compare_texts(list, fed, stored, none))
    == ["#1 alt: mismatch from 1.000 to 60.000 s"]
}

test "an estimated clock that checks no sample is refused, though a given one isn't" {
  list = "channel,kind,rate\ngear,state,1"
  fed = "1,0,gear,UP\n2,5,gear,DOWN\n3,10,gear,DOWN"
  stored = rows_of("gear", "UP DOWN", step: 100)
  expect compare_texts(list, fed, stored, none) fails Problem.no_landmarks
  expect headlines(compare_texts(list, fed, stored, KnownClock { offset: units.second, drift: 0 }))
    == ["#1 gear: dropout from 0.000 to 10.000 s"]
}
