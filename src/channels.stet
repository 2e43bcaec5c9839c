// The channel list, which says what each channel holds and how closely it has to match.
import csv
import ./decoder_columns
import ./decoders { Decoder }
import ./rates { Rate }
import ./sheets { bad, cell }
import ./units { Value, second }

pub type Kind = number | heading | state

pub data Channel {
  name: Text,
  kind: Kind,
  unit: Text = "",
  tolerance: Value = 0,
  slack: Int = default_slack,  // how early or late a recorded value may be
  rate: Rate? = none,          // how often the recorder should store it
  source: Text? = none,        // its name in the recorder's log, if the list gives one
  decoder: Decoder? = none,    // how to read that log's values, unless they're taken as they are
} where tolerance >= 0 and slack >= 0 and (kind is not :state or tolerance == 0)

const default_slack = second / 10

pub fn Channel.stored_name(self) -> Str {
  if @source is some(source) { source } else { @name }
}

const known_columns: List<Text> =
  ["channel", "kind", "tolerance", "unit", "rate", "slack", "source"] + decoder_columns.names

pub fn parse(text: Str) -> List<Channel> {
  // A misspelt column would read as empty, and so turn its check off.
  sheets.refuse_unknown_columns(text, name => {
    known_columns.has(name) or name.is_empty() or name.starts_with("note")
  })

  var channels = List<Channel>()
  sheets.each_row(text, ["channel", "kind"], row => {
    channel = parse_channel(row)
    if channels.any(other => other.name == channel.name) {
      fail bad(row, "{channel.name} is listed twice")
    }

    channels.push(channel)
  })

  if channels.is_empty() {
    fail sheets.BadLine { line: 1, reason: "no channels are listed" }
  }

  channels
}

fn parse_channel(row: csv.Reader) -> Channel {
  name = cell(row, "channel")
  if name.is_empty() { fail bad(row, "the channel has no name") }
  kind = Kind.from_name(cell(row, "kind"))
    else fail bad(row, "the kind must be number, heading or state")

  source = cell(row, "source")
  Channel {
    name,
    kind,
    unit: cell(row, "unit"),
    tolerance: parse_tolerance(row, kind),
    slack: parse_slack(row),
    rate: parse_rate(row),
    source: if source.is_empty() { none } else { source },
    decoder: decoder_columns.parse(row, kind),
  }
}

fn parse_tolerance(row: csv.Reader, kind: Kind) -> Value {
  text = cell(row, "tolerance")
  if kind is :state {
    if text.is_empty() or text == "0" { return 0 }
    fail bad(row, "a state can't have a tolerance")
  }

  if units.parse_value(text) is some(tolerance) and tolerance >= 0 { return tolerance }
  fail bad(row, "the tolerance must be a number from 0 to 1e12")
}

fn parse_slack(row: csv.Reader) -> Int {
  text = cell(row, "slack")
  if text.is_empty() { return default_slack }
  if units.parse_time(text) is some(slack) and slack >= 0 { return slack }
  fail bad(row, "the slack must be a number of seconds from 0 to 1e10")
}

fn parse_rate(row: csv.Reader) -> Rate? {
  text = cell(row, "rate")
  if text.is_empty() { return none }
  rates.parse(text)
    else fail bad(row, "the rate must be a number of samples a second from 1e-6 to 1e6")
}
