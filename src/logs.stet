// Reads a log, whose rows are the samples of all of its channels.
import csv
import ./channels { Channel, Kind }
import ./decoders { Decoder }
import ./numbers { Number }
import ./sheets { bad, cell }
import ./units { Span, Value }

// `number` is the sample's number in the log that it came from.
pub data Sample { number: Int, time: Int, value: Value }

pub spec fn times_rise(samples: [Sample]) -> Bool {
  every later in 0..samples.size {
    every earlier in 0..later { samples[earlier].time < samples[later].time }
  }
}

// A sample that was stored without a usable value.
pub data Blank { number: Int, time: Int }

// One channel of one log, in order of time.
pub data Track { samples: List<Sample> = [], blanks: List<Blank> = [] }

pub fn Track.is_empty(self) -> Bool { @samples.is_empty() and @blanks.is_empty() }

// Two times may be equal, as they can be after a clock correction.
pub spec fn Track.is_in_order(self) -> Bool {
  (every later in 0..@samples.size {
    every earlier in 0..later { @samples[earlier].time <= @samples[later].time }
  })
    and every later in 0..@blanks.size {
      every earlier in 0..later { @blanks[earlier].time <= @blanks[later].time }
    }
}

spec fn Track.is_within(self, range: Span) -> Bool {
  (every sample in @samples { range.start <= sample.time <= range.end })
    and every blank in @blanks { range.start <= blank.time <= range.end }
}

// The number that each usable sample of a channel was decoded from, or nothing if it isn't decoded.
// They're kept apart from the samples, so that other channels don't pay for them.
pub type RawNumbers = List<Frozen<Number>>

pub data Logbook {
  tracks: List<Track>,    // one for each listed channel, in the list's order
  raw: List<RawNumbers>,  // for each track
  unlisted: Set<Text>,    // the names of the other channels
}

spec fn Logbook.is_in_step(self, listed: [Channel]) -> Bool {
  @tracks.size == listed.size and @raw.size == listed.size and every at, channel in listed {
    if channel.decoder is not none { @raw[at].size == @tracks[at].samples.size }
  }
}

// Whose log it is.
pub type Writer = bench | recorder

// Both logs are read with the same StateNames, so that a state has the same code in each.
pub type StateNames { codes: List<Map<Text, Value>> }

pub fn StateNames.new(listed: [Channel]) -> StateNames {
  StateNames { codes: listed.map(_ => Map<Text, Value>()) }
}

// Returns each channel's states. A state's code is its position among them.
pub fn StateNames.list(self) -> List<List<Text>> { @codes.map(codes => codes.keys()) }

// Rows outside the `range` are left out, but still count toward the default sample numbers.
pub fn parse(
  text: Str,
  writer: Writer,
  listed: [Channel],
  edit states: StateNames,
  range: Span? = none,
) -> Logbook {
  claim if succeeds {
    every track in result.tracks { track.is_in_order() }
  }

  // A decoded channel has as many stored numbers as usable samples.
  claim if succeeds and writer is :recorder { result.is_in_step(listed) }

  // No sample, usable or not, is from outside the range.
  claim if succeeds and range is some(kept) {
    every track in result.tracks { track.is_within(kept) }
  }

  var reader = LogReader(writer, listed)
  sheets.each_row(text, ["time", "channel", "value"], row => {
    invariant if writer is :recorder { reader.log.is_in_step(listed) }

    if range is some(kept) and is_outside(row, kept) {
      reader.leave_out(row)
    } else {
      reader.keep(row, edit states)
    }
  })

  take reader.log
}

// A row whose time can't be read isn't outside any range.
fn is_outside(row: csv.Reader, range: Span) -> Bool {
  units.parse_time(cell(row, "time")) is some(time) and not range.has(time)
}

type LogReader {
  writer: Writer,
  listed: [Channel],
  positions: Map<Text, List<Int>>,  // the channels that read each name's rows
  left_out: List<Int>,              // how many of each channel's rows, so far
  log: Logbook,
}

fn LogReader.new(writer: Writer, listed: [Channel]) -> LogReader {
  // In the recorder's log, several channels may share a name.
  var positions = Map<Text, List<Int>>()
  for at, channel in listed {
    name: Str = if writer is :recorder { channel.stored_name() } else { channel.name }
    positions.get_or_insert(name, []).push(at)
  }

  log = Logbook {
    tracks: listed.map(_ => Track {}),
    raw: listed.map(_ => RawNumbers()),
    unlisted: Set(),
  }

  LogReader { writer, listed, positions, left_out: List.filled(listed.size, 0), log }
}

fn LogReader.leave_out(edit self, row: csv.Reader) {
  positions = @positions.get(cell(row, "channel")) else return
  for at in positions { @left_out[at] += 1 }
}

// Adds the row to each channel that reads it.
fn LogReader.keep(edit self, row: csv.Reader, edit states: StateNames) {
  claim if succeeds and @writer is :recorder and (old @log).is_in_step(@listed) {
    @log.is_in_step(@listed)
  }

  name = cell(row, "channel")
  positions = @positions.get(name) else {
    @log.unlisted.add(name)
    return
  }

  logged = @value_cell(row, positions)
  for at in positions {
    invariant if @writer is :recorder and (old @log).is_in_step(@listed) {
      @log.is_in_step(@listed)
    }

    value = logged.value_for(@listed[at], edit states.codes[at], edit @log.raw[at])
    if value is none and @writer is :bench { fail bad(row, "{name} has no usable value") }
    @log.tracks[at].add(row, value, @left_out[at])
  }
}

// If the cell is raw, some channel decodes it, and all that do share one copy of its number.
data ValueCell { text: Str, is_raw: Bool, stored: Frozen<Number>? }

fn LogReader.value_cell(self, row: csv.Reader, positions: [Int]) -> ValueCell {
  from row

  text = cell(row, "value")
  is_raw = @writer is :recorder and positions.any(at => @listed[at].decoder is not none)
  ValueCell { text, is_raw, stored: if is_raw { parse_shared(text) } else { none } }
}

fn ValueCell.value_for(
  self,
  channel: Channel,
  edit codes: Map<Text, Value>,
  edit raw: RawNumbers,
) -> Value? {
  if @is_raw and channel.decoder is some(decoder) {
    return decode(@stored, decoder, channel.kind, edit codes, edit raw)
  }

  parse_value(@text, channel, edit codes)
}

fn parse_value(text: Str, channel: Channel, edit codes: Map<Text, Value>) -> Value? {
  if text.is_empty() { return none }
  if channel.kind is not :state { return units.parse_value(text) }
  code_of(text, edit codes)
}

fn parse_shared(text: Str) -> Frozen<Number>? { Frozen.of(try numbers.parse(text)) }

// Also adds the stored number to `raw`, if it's usable.
fn decode(
  stored: Frozen<Number>?,
  decoder: Decoder,
  kind: Kind,
  edit codes: Map<Text, Value>,
  edit raw: RawNumbers,
) -> Value? {
  number = try stored
  count = try decoder.count(number.value)
  value = if kind is :state {
    code_of(decoder.state(count), edit codes)
  } else {
    try decoder.value(count)
  }

  raw.push(number)
  value
}

fn code_of(state: Str, edit codes: Map<Text, Value>) -> Value {
  next = codes.size
  codes.get_or_insert(state, next)
}

fn Track.add(edit self, row: csv.Reader, reading: Value?, left_out: Int) {
  claim if (old self).is_in_order() { @is_in_order() }

  time = units.parse_time(cell(row, "time"))
    else fail bad(row, "the time must be a number of seconds from -1e10 to 1e10")
  if @reaches(time) {
    fail bad(row, "the time isn't after that of the channel's previous sample")
  }

  number = if row.get("sample") is some(given) {
    given.trim().to_int() else fail bad(row, "the sample number must be a whole number")
  } else {
    left_out + @samples.size + @blanks.size + 1
  }

  if reading is some(value) {
    @samples.push(Sample { number, time, value })
  } else {
    @blanks.push(Blank { number, time })
  }
}

fn Track.reaches(self, time: Int) -> Bool {
  (@samples.last() is some(sample) and sample.time >= time)
    or (@blanks.last() is some(blank) and blank.time >= time)
}
