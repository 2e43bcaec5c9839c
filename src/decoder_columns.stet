// Reads the columns of the channel list that say how to decode a raw log.
import csv
import ./channels { Kind }
import ./decoders { Decoder, Scale, unit_scale }
import ./fields { Bit, Field }
import ./numbers
import ./sheets { bad, cell }
import ./units { Value }

// A channel is decoded if it has any of these. `signed` only says how to read `bits`.
const steps: List<Text> = ["bits", "invalid", "scale", "bias", "codes"]

pub const names: List<Text> = steps + ["signed"]

fn is_given(row: csv.Reader, column: Str) -> Bool { not cell(row, column).is_empty() }

// Returns none if the channel's values are taken as they are.
pub fn parse(row: csv.Reader, kind: Kind) -> Decoder? {
  // With bits, no listed count is one that they can't give.
  claim if succeeds and result is some(given) and given.field is some(field) {
    (every count in given.invalid { field.limits().0 <= count <= field.limits().1 })
      and every count, _ in given.codes { field.limits().0 <= count <= field.limits().1 }
  }

  decoder = Decoder {
    field: parse_field(row),
    invalid: parse_invalid(row),
    scale: parse_scale(row),
    bias: parse_bias(row),
    codes: parse_codes(row),
  }

  check_columns_suit(row, kind)
  if decoder.field is some(field) {
    check_counts_fit(row, field, "invalid", decoder.invalid.keys())
    check_counts_fit(row, field, "codes", decoder.codes.keys())
  }

  if steps.any(column => is_given(row, column)) { decoder } else { none }
}

fn check_columns_suit(row: csv.Reader, kind: Kind) {
  if kind is not :state {
    if is_given(row, "codes") { fail bad(row, "only a state can have codes") }
    return
  }

  for column in ["scale", "bias"] {
    if is_given(row, column) { fail bad(row, "a state can't have a {column}") }
  }

  for column in ["bits", "invalid"] {
    if is_given(row, column) and not is_given(row, "codes") {
      fail bad(row, "a state with {column} needs codes")
    }
  }
}

// A count that no word gives would never match, so a word that means no data could pass as a value.
fn check_counts_fit(row: csv.Reader, field: Field, column: Str, counts: [Int]) {
  claim succeeds == every count in counts { field.limits().0 <= count <= field.limits().1 }

  (lowest, highest) = field.limits()
  for count in counts {
    if count < lowest or count > highest {
      fail bad(row, "count {count} in {column} is outside the bits' range of {lowest} to {highest}")
    }
  }
}

fn parse_field(row: csv.Reader) -> Field? {
  is_signed = match cell(row, "signed") {
    "yes" => true
    "no" | "" => false
    else => fail bad(row, "signed must be yes or no")
  }

  if not is_given(row, "bits") {
    if is_signed { fail bad(row, "a signed channel needs bits") }
    return none
  }

  (first, last) = cell(row, "bits").cut('-')
  (some(low), some(high)) = (read_bit(first), read_bit(last else first))
    else fail bad(row, "the bits must be one bit, or a range such as 3-12, from 1 to 32")
  if low > high {
    fail bad(row, "the bits must run upward, as in {high}-{low}")
  }

  Field { low, high, is_signed }
}

fn read_bit(text: Str) -> Bit? { Bit.of(try text.trim().parse_digits(10)) }

fn parse_invalid(row: csv.Reader) -> Set<Int> {
  Set.of(items(row, "invalid").map(item => {
    read_count(item) else fail bad(row, "invalid must be whole counts, such as 4094;4095")
  }))
}

fn parse_scale(row: csv.Reader) -> Scale {
  text = cell(row, "scale")
  if text.is_empty() { return unit_scale }
  if read_scale(text) is some(scale) and scale != 0 { return scale }
  fail bad(row, "the scale must be a number from -1e6 to 1e6 that isn't 0 to 12 decimal places")
}

fn read_scale(text: Str) -> Scale? { Scale.of(try numbers.parse_trillionths(text)) }

fn parse_bias(row: csv.Reader) -> Value {
  text = cell(row, "bias")
  if text.is_empty() { return 0 }
  units.parse_value(text) else fail bad(row, "the bias must be a number from -1e12 to 1e12")
}

fn items(row: csv.Reader, column: Str) -> List<Str> {
  from row

  if is_given(row, column) { cell(row, column).split(';').list() } else { [] }
}

fn read_count(text: Str) -> Int? { numbers.parse(text.trim())?.to_int() }

fn parse_codes(row: csv.Reader) -> Map<Int, Text> {
  var codes = Map<Int, Text>()
  for item in items(row, "codes") {
    (digits, rest) = item.cut('=')
    (some(count), some(name)) = (read_count(digits), rest)
      else fail bad(row, "the codes must be whole counts and their names, such as 0=UP;1=DOWN")
    if name.is_blank() { fail bad(row, "count {count} has no name in the codes") }
    if codes.has(count) { fail bad(row, "count {count} is in the codes twice") }
    codes[count] = name.trim()
  }

  codes
}
