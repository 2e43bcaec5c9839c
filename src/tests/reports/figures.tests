// The values and the error that are printed for a wrong sample.
import /src/bench { KnownClock }
import /src/channels { Kind }
import /src/rows { rows_of }
import /src/units
import ./helpers { compare_texts, same_clock }

// Returns the report's last line, for a steady signal and one wrong sample.
fn last_line(kind: Kind, tolerance: Int, fed: Str, stored: Str) -> Text {
  list = "channel,kind,tolerance,rate\na,{kind.name},{tolerance},1"
  outcome = compare_texts(list, rows_of("a", "{fed} {fed}"), rows_of("a", stored, 0.5), same_clock)
  outcome.printed().lines().last() else panic("a report is never empty")
}

fn number_after(words: Str, printed: Str) -> Int {
  (_, some(rest)) = printed.cut_text(words) else panic("the report doesn't say that")
  units.parse_value(rest.words().list()[0].trim_suffix(".")) else panic("not a number")
}

type Tolerance = Int where 0 <= it <= 100 * units.one

test "a large value that's just within tolerance isn't reported" {
  outcome = compare_texts(
    "channel,kind,tolerance\na,number,1",
    "1,0,a,999999999998\n2,1,a,999999999998",
    "1,0,a,999999999999\n2,1,a,999999999997",
    KnownClock { offset: 0, drift: 0 },
  )

  expect outcome.findings.is_empty()
}

test "an error is rounded, unless that would bring it within tolerance" {
  expect last_line(:number, 1, fed: "9.998", stored: "11")
    == "  Sample 1 has 11 instead of 9.998 (signal samples 1-2), off by +1.002."
  expect last_line(:number, 1, fed: "9.998", stored: "13")
    == "  Sample 1 has 13 instead of 10 (signal samples 1-2), off by +3."
}

test "the printed error of a mismatch or a stuck value is beyond the tolerance" (
  tolerance: Tolerance,
  excess: u16,
  held: i32,
) {
  // The signal moves away from a value that the recorder holds, for one sample or for three.
  (kind, count) = (each("number", "heading"), each(1, 3))
  error = each(-1, 1) * (tolerance + excess + 1)
  printed = compare_texts(
    "channel,kind,tolerance,slack\na,{kind},{units.exact(tolerance)},0",
    rows_of("a", units.exact(held) + " {units.exact(held - error)}".repeat(count)),
    rows_of("a", "{units.exact(held)} ".repeat(count + 1)),
    same_clock,
  ).printed()
  expect printed.contains("Stuck at") == (count == 3)
  expect number_after("off by", printed) * error.sign() > tolerance
}

test "an expected heading that rounds to 360 is printed as 0, and a number isn't" {
  expect last_line(:heading, 2, fed: "359.999", stored: "10")
    == "  Sample 1 has 10 instead of 0 (signal samples 1-2), off by +10."
  expect last_line(:heading, 2, fed: "359.999", stored: "2")
    == "  Sample 1 has 2 instead of 359.999 (signal samples 1-2), off by +2.001."
  expect last_line(:number, 2, fed: "359.999", stored: "10")
    == "  Sample 1 has 10 instead of 360 (signal samples 1-2), off by -350."
}
