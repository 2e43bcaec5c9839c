// Times and values are whole millionths, so that a comparison with a tolerance is exact.

pub const one = 1_000_000
pub const second = 1_000_000

// Millionths of a channel's unit, or the code of a state. The range leaves room for sums of a few.
pub type Value = Int where -max_value <= it <= max_value
const max_value = 1_000_000_000_000 * one

// This is over 300 years, so a log may count its seconds from 1970.
pub const max_time = 10_000_000_000 * second

// A float is quicker to read, but beyond this it can't tell one millionth from the next.
const max_precise_float = 4e9

fn parse_millionths(text: Str, limit: Int) -> Int? {
  require limit >= 0

  number = try text.to_float()
  if number.abs() < max_precise_float { return (number * F64(one)).round().to_int(-limit, limit) }

  magnitude = try parse_magnitude(text)
  if magnitude > limit { return none }
  if number < 0.0 { -magnitude } else { magnitude }
}

// Reads the millionths from the digits of a large number, which has to be a valid float.
fn parse_magnitude(text: Str) -> Int? {
  unsigned = text.trim_prefix("-").trim_prefix("+").lower_ascii()
  (mantissa, exponent) = unsigned.cut('e')
  kept = mantissa.find_or_end('.') + (try (exponent else "0").to_int()) + 6
  digits = mantissa.replace(".", "").pad_end(kept + 1, '0')
  (try digits[..kept].to_int()).checked_add(if digits[kept] >= '5' { 1 } else { 0 })
}

pub fn parse_value(text: Str) -> Value? { Value.of(try parse_millionths(text, max_value)) }

// Reads seconds, and returns microseconds.
pub fn parse_time(text: Str) -> Int? { parse_millionths(text, max_time) }

pub fn in_seconds(time: Int) -> F64 { F64(time) / F64(second) }

pub fn nearest(number: F64) -> Int {
  number.round().to_int() else panic("ranges are checked where numbers come in")
}

// Writes a number of millionths, rounded to so many decimal places.
pub fn fixed(millionths: Int, places: Int) -> Text {
  require 0 <= places <= 6

  step = 10.pow(6 - places)
  rounded = (millionths.abs() + step / 2) / step * step
  sign = if millionths < 0 and rounded > 0 { "-" } else { "" }
  if places == 0 { return "{sign}{rounded / one}" }
  "{sign}{rounded / one}.{(rounded % one / step).zero_pad(places)}"
}

pub fn exact(millionths: Int) -> Text { fixed(millionths, 6).without_trailing_zeros() }

pub fn with_sign(number: Str) -> Text {
  if number.starts_with("-") { number } else { "+{number}" }
}

// A stretch of time, in microseconds, which includes both of its ends.
pub data Span { start: Int, end: Int }

pub fn Span.length(self) -> Int { @end - @start }
pub fn Span.has(self, time: Int) -> Bool { @start <= time <= @end }
pub fn Span.clamp(self, time: Int) -> Int { time.clamp(@start, @end) }

expect parse_value("-1.5e2") == -150 * one
expect parse_value("NaN") is none
expect parse_value("3.4e38") is none
expect parse_time("1799359520.000001") == 1_799_359_520_000_001
expect fixed(-1_999_600, 3) == "-2.000"
expect fixed(-400, 3) == "0.000"
expect fixed(2_500_000, 0) == "3"
expect exact(100_050_000) == "100.05"

expect parse_value("999999999999") == 999_999_999_999 * one
expect parse_value("-9.999999999991234565E+11") == -999_999_999_999_123_457
expect parse_value("+.0005e13") == 5_000_000_000 * one
expect parse_value("000000000000000000005000000000000001499e-9") == 5_000_000_000_000_001
expect parse_value(each("1000000000000.000001", "9223372036854.7758079", "-1e308")) is none
expect parse_time("9999999999.000001") == 9_999_999_999_000_001

test "a value of any size reads back to the millionth" (value: Value) {
  scaled = value / 10.pow(each(0..7))
  expect parse_value(exact(scaled)) == scaled
}
