// Numbers just as a file gives them. A scale can magnify any digit of a stored number, or bring a
// huge one into range, so millionths won't do until it has been applied.
import big { Integer }

// It stands for `digits` / 10^`places`, with no zero at the end of a fraction.
pub type Number { pub readonly digits: Integer, pub readonly places: Size }

pub fn Number.new(whole: Int) -> Number { Number { digits: Integer.from_int(whole), places: 0 } }

pub fn parse(text: Str) -> Number? {
  if text.to_int() is some(whole) { return Number(whole) }

  // A float's range keeps an exponent from adding more than a few hundred digits.
  if (try text.to_float()) == 0.0 { return Number(0) }

  lower = text.lower_ascii()
  (mantissa, exponent) = lower.cut('e')
  shift = (exponent else "0").to_int() else panic("the float would be 0 or too large")
  var digits = mantissa.replace(".", ""), places = (mantissa.cut('.').1 else "").size - shift
  while places > 0 and digits.ends_with("0") {
    digits.truncate(digits.size - 1)
    places -= 1
  }

  if places < 0 {
    digits.add("0".repeat(-places))
    places = 0
  }

  Number {
    digits: Integer.parse_decimal(digits, digits.size) else panic("a float has digits"),
    places,
  }
}

pub const trillion = 1_000_000_000_000

// Rounds to 12 decimal places, with halves away from zero. Returns none if the result doesn't fit.
pub fn parse_trillionths(text: Str) -> Int? {
  number = try parse(text)
  number.digits.mul_int(trillion).div_rounded(ten_to(number.places), :half_up)?.to_int()
}

// Returns none unless the number is whole and fits.
pub fn Number.to_int(self) -> Int? {
  if @places == 0 { @digits.to_int() } else { none }
}

pub fn ten_to(exponent: Size) -> Integer {
  claim result.value() == big.power(10, exponent)

  if 10.checked_pow(exponent) is some(small) { return Integer.from_int(small) }
  Integer.from_int(10).pow(exponent)
}

// It's written as `units.exact` writes a value, but with any further places.
pub fn Number.text(self) -> Text {
  if @places == 0 { return @digits.decimal() }
  padded = @digits.magnitude.decimal().pad_start(@places + 1, '0')
  point = padded.size - @places
  "{if @digits.negative { "-" } else { "" }}{padded[..point]}.{padded[point..]}"
}
