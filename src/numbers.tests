import ./units { Value }

test "every digit is kept, however the number is spelled" {
  (given, written) = each(
    ("+007", "7"),
    ("320.50", "320.5"),
    ("-0.0", "0"),
    ("1002.0000001", "1002.0000001"),
    ("-.25E-8", "-0.0000000025"),
    ("1200e-2", "12"),
    ("+1.e20", "100000000000000000000"),
    ("-9223372036854775809", "-9223372036854775809"),
    ("0e99999999999999999999", "0"),
    ("1e-99999999999999999999", "0"),
  )
  expect parse(given)?.text() == written
}

expect parse(each("", "DOWN", "NaN", "inf", "0x10", "1e", ".", "1 2", "1e999")) is none
expect parse(each("1002", "1002.000", "1.002e3", "10020e-1"))?.to_int() == 1002
expect parse(each("1002.5", "1002.00000000000000000001", "1e19"))?.to_int() is none

test "a value is written as it is elsewhere in the report" (value: Value) {
  scaled = value / 10.pow(each(0, 6, 12))
  expect parse(each(units.fixed(scaled, 6), "{scaled}e-6"))?.text() == units.exact(scaled)
}

table Symbol | spelling: Str {
  zero       | "0"
  seven      | "7"
  point      | "."
  exponent   | "E"
  minus      | "-"
  plus       | "+"
}

test "any text reads as the number that a float would be near" (symbols: [Symbol; 7]) {
  text = symbols[..each(1..=7)].map(symbol => symbol.spelling).join("")
  expect parse(text)?.text().to_float() == text.to_float()
}
