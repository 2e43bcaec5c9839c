// The channel list, which says what each channel holds and how closely it has to match.
import csv
import ./decoders { Decoder, Scale, unit_scale }
import ./fields { Bit, Field }
import ./numbers
import ./rates { Rate }
import ./sheets { bad, cell }
import ./units { Value, second }

pub type Kind = number | heading | state

pub data Channel {
  name: Text,
  kind: Kind,
  unit: Text = "",
  tolerance: Value = 0,
  slack: Int = default_slack,  // how early or late a recorded value may be
  rate: Rate? = none,          // how often the recorder should store it
  source: Text? = none,        // its name in the recorder's log, if the list gives one
  decoder: Decoder? = none,    // how to read that log's values, unless they're taken as they are
} where tolerance >= 0 and slack >= 0 and (kind is not :state or tolerance == 0)

const default_slack = second / 10

pub fn Channel.stored_name(self) -> Str {
  if @source is some(source) { source } else { @name }
}

const known_columns: List<Text> = ["channel", "kind", "tolerance", "unit", "rate", "slack"]
  + ["source", "bits", "signed", "invalid", "scale", "bias", "codes"]

pub fn parse(text: Str) -> List<Channel> {
  // A misspelt column would read as empty, and so turn its check off.
  sheets.refuse_unknown_columns(text, name => {
    known_columns.has(name) or name.is_empty() or name.starts_with("note")
  })

  var channels = List<Channel>()
  sheets.each_row(text, ["channel", "kind"], row => {
    channel = parse_channel(row)
    if channels.any(other => other.name == channel.name) {
      fail bad(row, "{channel.name} is listed twice")
    }

    channels.push(channel)
  })

  if channels.is_empty() {
    fail sheets.BadLine { line: 1, reason: "no channels are listed" }
  }

  channels
}

fn parse_channel(row: csv.Reader) -> Channel {
  name = cell(row, "channel")
  if name.is_empty() { fail bad(row, "the channel has no name") }
  kind = Kind.from_name(cell(row, "kind"))
    else fail bad(row, "the kind must be number, heading or state")

  source = cell(row, "source")
  Channel {
    name,
    kind,
    unit: cell(row, "unit"),
    tolerance: parse_tolerance(row, kind),
    slack: parse_slack(row),
    rate: parse_rate(row),
    source: if source.is_empty() { none } else { source },
    decoder: parse_decoder(row, kind),
  }
}

fn parse_tolerance(row: csv.Reader, kind: Kind) -> Value {
  text = cell(row, "tolerance")
  if kind is :state {
    if text.is_empty() or text == "0" { return 0 }
    fail bad(row, "a state can't have a tolerance")
  }

  if units.parse_value(text) is some(tolerance) and tolerance >= 0 { return tolerance }
  fail bad(row, "the tolerance must be a number from 0 to 1e12")
}

fn parse_slack(row: csv.Reader) -> Int {
  text = cell(row, "slack")
  if text.is_empty() { return default_slack }
  if units.parse_time(text) is some(slack) and slack >= 0 { return slack }
  fail bad(row, "the slack must be a number of seconds from 0 to 1e10")
}

fn parse_rate(row: csv.Reader) -> Rate? {
  text = cell(row, "rate")
  if text.is_empty() { return none }
  rates.parse(text)
    else fail bad(row, "the rate must be a number of samples a second from 1e-6 to 1e6")
}

fn is_given(row: csv.Reader, column: Str) -> Bool { not cell(row, column).is_empty() }

fn parse_decoder(row: csv.Reader, kind: Kind) -> Decoder? {
  // With bits, no listed count is one that they can't give.
  claim if succeeds and result is some(given) and given.field is some(field) {
    (every count in given.invalid { field.limits().0 <= count <= field.limits().1 })
      and every count, _ in given.codes { field.limits().0 <= count <= field.limits().1 }
  }

  decoder = Decoder {
    field: parse_field(row),
    invalid: parse_invalid(row),
    scale: parse_scale(row),
    bias: parse_bias(row),
    codes: parse_codes(row),
  }

  check_columns_suit(row, kind)
  if decoder.field is some(field) {
    check_counts_fit(row, field, "invalid", decoder.invalid.keys())
    check_counts_fit(row, field, "codes", decoder.codes.keys())
  }

  columns = ["bits", "invalid", "scale", "bias", "codes"]
  if columns.any(column => is_given(row, column)) { decoder } else { none }
}

fn check_columns_suit(row: csv.Reader, kind: Kind) {
  if kind is not :state {
    if is_given(row, "codes") { fail bad(row, "only a state can have codes") }
    return
  }

  for column in ["scale", "bias"] {
    if is_given(row, column) { fail bad(row, "a state can't have a {column}") }
  }

  for column in ["bits", "invalid"] {
    if is_given(row, column) and not is_given(row, "codes") {
      fail bad(row, "a state with {column} needs codes")
    }
  }
}

// A count that no word gives would never match, so a word that means no data could pass as a value.
fn check_counts_fit(row: csv.Reader, field: Field, column: Str, counts: [Int]) {
  claim succeeds == every count in counts { field.limits().0 <= count <= field.limits().1 }

  (lowest, highest) = field.limits()
  for count in counts {
    if count < lowest or count > highest {
      fail bad(row, "count {count} in {column} is outside the bits' range of {lowest} to {highest}")
    }
  }
}

fn parse_field(row: csv.Reader) -> Field? {
  is_signed = match cell(row, "signed") {
    "yes" => true
    "no" | "" => false
    else => fail bad(row, "signed must be yes or no")
  }

  if not is_given(row, "bits") {
    if is_signed { fail bad(row, "a signed channel needs bits") }
    return none
  }

  (first, last) = cell(row, "bits").cut('-')
  (some(low), some(high)) = (read_bit(first), read_bit(last else first))
    else fail bad(row, "the bits must be one bit, or a range such as 3-12, from 1 to 32")
  if low > high {
    fail bad(row, "the bits must run upward, as in {high}-{low}")
  }

  Field { low, high, is_signed }
}

fn read_bit(text: Str) -> Bit? { Bit.of(try text.trim().parse_digits(10)) }

fn parse_invalid(row: csv.Reader) -> Set<Int> {
  Set.of(items(row, "invalid").map(item => {
    read_count(item) else fail bad(row, "invalid must be whole counts, such as 4094;4095")
  }))
}

fn parse_scale(row: csv.Reader) -> Scale {
  text = cell(row, "scale")
  if text.is_empty() { return unit_scale }
  if read_scale(text) is some(scale) and scale != 0 { return scale }
  fail bad(row, "the scale must be a number from -1e6 to 1e6 that isn't 0 to 12 decimal places")
}

fn read_scale(text: Str) -> Scale? { Scale.of(try numbers.parse_trillionths(text)) }

fn parse_bias(row: csv.Reader) -> Value {
  text = cell(row, "bias")
  if text.is_empty() { return 0 }
  units.parse_value(text) else fail bad(row, "the bias must be a number from -1e12 to 1e12")
}

fn items(row: csv.Reader, column: Str) -> List<Str> {
  from row

  if is_given(row, column) { cell(row, column).split(';').list() } else { [] }
}

fn read_count(text: Str) -> Int? { numbers.parse(text.trim())?.to_int() }

fn parse_codes(row: csv.Reader) -> Map<Int, Text> {
  var codes = Map<Int, Text>()
  for item in items(row, "codes") {
    (digits, rest) = item.cut('=')
    (some(count), some(name)) = (read_count(digits), rest)
      else fail bad(row, "the codes must be whole counts and their names, such as 0=UP;1=DOWN")
    if name.is_blank() { fail bad(row, "count {count} has no name in the codes") }
    if codes.has(count) { fail bad(row, "count {count} is in the codes twice") }
    codes[count] = name.trim()
  }

  codes
}
