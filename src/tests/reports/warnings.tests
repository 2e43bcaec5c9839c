// What the report warns of, about the clock and about what it didn't check.
import /src/bench { KnownClock }
import /src/channels { Kind }
import /src/report { Report }
import /src/rows { rows_of }
import /src/units
import ./helpers { altitudes, compare_texts, same_clock }

const later_run = "Warning: the recording goes on long after the test, so it may hold a later run that isn't checked."

const early_stop = "Warning: the test signal stops too soon, so later samples aren't checked"

// The bench feeds in the altitudes, ten seconds apart.
fn compare_altitude(stored: Str, known: KnownClock? = none) -> Report {
  fed = List.filled_by(altitudes.size, at => "{at + 1},{10 * at},altitude,{altitudes[at]}\n")
  compare_texts("channel,kind,tolerance,rate\naltitude,number,25,1", fed.join(""), stored, known)
}

// What's stored of a run that begins at `start` on the recorder's clock.
fn altitude_run(start: Int, stuck_from: Int = 60) -> Text {
  var stored = ""
  for at in 0..60 {
    halves = 2 * min(at, stuck_from) + 1
    (from, to) = (altitudes[halves / 20], altitudes[halves / 20 + 1])
    stored.add("{start + at},{start + at}.5,altitude,{from + (to - from) * (halves % 20) / 20}\n")
  }

  stored
}

// The test ends at 10 s, though a channel that isn't listed goes on.
fn is_named_as_stopping(kind: Kind, fed: Str) -> Bool {
  list = "channel,kind,tolerance\na,{kind.name},0\nb,number,0"
  compare_texts(list, "1,0,b,0\n2,10,b,0\n1,99,unlisted,0\n{fed}", "", same_clock).warnings
    .has("{early_stop}: a.")
}

test "a wrong gain that passes for a drift is warned of" {
  stored = List.filled_by(101, at => "{at},{at},a,{at * 101}\n").join("")
  outcome = compare_texts(
    "channel,kind,tolerance,rate\na,number,5,1",
    "1,0,a,0\n2,100,a,10000",
    stored,
    none,
  )
  expect outcome.warnings
    == ["Warning: so large a drift may be hiding a fault, such as a wrong gain."]
}

test "a recording that shows few of the signal's changes is warned of" {
  changes = [0, 5, 12, 20, 31, 45]
  fed = List.filled_by(6, at => "{at},{changes[at]},gear,{at}\n").join("")
  stored = List.filled_by(46, at => "{at},{at},gear,{min(at / 5, 1)}\n").join("")
  expect compare_texts("channel,kind,rate\ngear,state,1", fed, stored, none).warnings == [
    "Warning: the clock may be wrong, as most changes in the logs don't line up.",
    "{early_stop}: gear.",
  ]
}

test "a later run is warned of, unless the clock is given" {
  stored = altitude_run(100) + altitude_run(170, stuck_from: 25)
  expect compare_altitude(stored).printed() == """
    Recorder clock: offset +100.000 s at bench time 0.000 s, drift +0.0 ppm.
    {later_run}
    Checked 60 samples in 1 channel: 0 dropouts, 0 stuck values, 0 mismatches.

    """
  given = compare_altitude(stored, KnownClock { offset: 100 * units.second, drift: 0 })
  expect given.warnings == [] and given.findings == []
}

test "any sample over half the test's length after it may be a later run, but no earlier one" {
  stored = "0,5,altitude,0\n" + altitude_run(100)
  value = each("0", "")
  expect compare_altitude("{stored}0,190,altitude,{value}").warnings == []
  expect compare_altitude("{stored}0,190.000001,altitude,{value}").warnings == [later_run]
  expect compare_altitude("{stored}0,500,pitch,{value}").warnings
    == ["Warning: not in the channel list, so not checked: pitch."]
}

test "each channel with no rate is named, and a skipped sample number isn't a dropout" {
  list = "channel,kind,tolerance,rate\naltitude,number,25,\nflaps,number,1,1\ngear,state,,"
  fed = "1,0,gear,DOWN\n1,0,altitude,0\n2,10,altitude,1000\n1,0,flaps,5\n2,10,flaps,5"
  stored = rows_of("altitude", "0 200 400 600 800 1000", step: 2.0)
    + rows_of("flaps", "5 ".repeat(11))
    + rows_of("gear", "DOWN ".repeat(11))
    + rows_of("pitch", "2")
  expect compare_texts(list, fed, stored, same_clock).printed() == """
    Recorder clock: offset +0.000 s at bench time 0.000 s, drift +0.0 ppm.
    Warning: not in the channel list, so not checked: pitch.
    Warning: no rate is listed, so a steady loss of samples would go unnoticed: altitude, gear.
    Checked 28 samples in 3 channels: 0 dropouts, 0 stuck values, 0 mismatches.

    """
}

test "each signal that stops too soon is named, and what follows it still isn't checked" {
  list = """
    channel,kind,tolerance,rate
    flaps,number,1,1
    heading,heading,2,
    gear,state,,1
    brake,state,,1
    """
  fed = "1,0,gear,DOWN\n2,4,gear,UP\n3,10,gear,DOWN\n1,0,flaps,0\n2,3,flaps,15\n"
    + "1,0,heading,90\n2,5,heading,90\n1,0,brake,ON\n2,2,brake,OFF"
  stored = rows_of("flaps", "2.5 7.5 12.5" + " 40".repeat(11), 0.5)
    + rows_of("heading", "90 ".repeat(14), 0.5)
    + rows_of("gear", "DOWN ".repeat(4) + "UP ".repeat(10), 0.5)
    + rows_of("brake", "ON ON" + " OFF".repeat(12), 0.5)
  expect compare_texts(list, fed, stored, same_clock).printed() == """
    Recorder clock: offset +0.000 s at bench time 0.000 s, drift +0.0 ppm.
    Warning: no rate is listed, so a steady loss of samples would go unnoticed: heading.
    {early_stop}: flaps, gear.
    Checked 28 samples in 4 channels: 0 dropouts, 0 stuck values, 0 mismatches.

    """
}

test "a number or a heading may stop up to 5 s before the test does" {
  kind: Kind = each(:number, :heading)
  expect is_named_as_stopping(kind, each("1,0,a,0", "1,0,a,0\n2,4.999999,a,0"))
  expect not is_named_as_stopping(kind, "1,0,a,0\n2,{each(5, 10)},a,1")
}

test "a state stops too soon only if it changes at the very end" {
  expect is_named_as_stopping(:state, "1,0,a,UP\n2,10,a,DOWN")
  expect not is_named_as_stopping(
    :state,
    each("1,0,a,UP\n2,9.999999,a,DOWN", "1,0,a,DOWN\n2,1,a,UP\n3,10,a,UP", "1,0,a,UP", "1,10,a,UP"),
  )
}
