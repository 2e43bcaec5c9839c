// A test signal: what the bench fed to one channel at any time, on the bench's clock.
import ./channels { Channel, Kind }
import ./compass
import ./logs { Sample }
import ./units { Span, Value }

pub type Signal {
  pub readonly channel: Channel,
  pub readonly samples: List<Sample>,
  pub readonly span: Span,  // when the signal is known
}
  claim @samples.size > 0 and @span.start == @samples[0].time

// A state may be logged only when it changes, so its last sample lasts until the bench log ends.
pub fn Signal.new(take channel: Channel, take samples: List<Sample>, log_end: Int) -> Signal {
  require samples.size > 0

  end = if channel.kind is :state { log_end } else { samples[samples.size - 1].time }
  span = Span { start: samples[0].time, end }
  Signal { channel, samples, span }
}

// An estimated clock is never exact, so a sample taken just as the test starts or ends may seem to
// be outside it.
const edge_margin = units.second / 1000

pub fn Signal.covers(self, time: Int) -> Bool {
  @span.start - edge_margin <= time <= @span.end + edge_margin
}

// Returns how far `end` is above `start`. Two states are only the same, which is 0, or not, which
// is 1.
pub fn change(kind: Kind, start: Value, end: Value) -> Int {
  claim if kind is :heading { result == compass.turn(start, end) }

  match kind {
    :number => end - start
    :heading => compass.turn(start, end)
    :state => if start == end { 0 } else { 1 }
  }
}

// Returns the position of the latest sample at `time`, or of the first if they're all later.
pub fn Signal.position(self, time: Int) -> Int {
  claim 0 <= result < @samples.size
  claim if time >= @span.start { @samples[result].time <= time }
  claim if time >= @span.start and result + 1 < @samples.size { time < @samples[result + 1].time }

  // Most signals are logged at a steady rate, and guessing saves a long log's search its cache
  // misses.
  last = @samples.size - 1
  guess = (time - @span.start).mul_div(last, @samples[last].time - @span.start, :floor)
  if guess is some(at) and 0 <= at < last and @samples[at].time <= time < @samples[at + 1].time {
    return at
  }

  max(@samples.partition_point(sample => sample.time <= time) - 1, 0)
}

// Numbers move in a straight line between samples, and headings turn the shorter way.
pub fn Signal.value_at(self, time: Int) -> Value {
  // A state is never interpolated.
  claim if @channel.kind is :state { result == @samples[@position(time)].value }

  at = @position(time)
  before = @samples[at]
  if @channel.kind is :state or time <= before.time { return before.value }
  after = @samples.get(at + 1) else return before.value
  moved = change(@channel.kind, before.value, after.value)
      .mul_div(time - before.time, after.time - before.time, :half_even)
    else panic("a part of a change is smaller than the whole")

  if @channel.kind is :heading {
    compass.bearing(before.value + moved)
  } else {
    before.value + moved
  }
}

pub fn Signal.is_sloping(self, time: Int) -> Bool {
  if @channel.kind is :state or not @span.has(time) { return false }
  at = @position(time)
  @samples.get(at + 1) is some(after) and after.value != @samples[at].value
}

// Returns the numbers of the samples that `value_at` takes its answer from.
pub fn Signal.sources(self, time: Int) -> List<Int> {
  at = @position(time)
  is_between = @channel.kind is not :state and time > @samples[at].time
  @samples[at..].first_items(if is_between { 2 } else { 1 }).map(sample => sample.number)
}

pub fn Signal.error_at(self, time: Int, recorded: Value) -> Int {
  claim if @channel.kind is :heading { result == compass.turn(@value_at(time), recorded) }

  change(@channel.kind, @value_at(time), recorded)
}

// Returns true if the signal comes within the channel's tolerance of a recorded value, at some time
// that's within the channel's slack.
pub fn Signal.agrees(self, time: Int, recorded: Value) -> Bool {
  claim if @error_at(time, recorded).abs() <= @channel.tolerance { result }
  claim if result and @channel.slack == 0 { @error_at(time, recorded).abs() <= @channel.tolerance }

  @agrees_within(@channel.slack, time, recorded)
}

pub fn Signal.agrees_within(self, slack: Int, time: Int, recorded: Value) -> Bool {
  claim if @error_at(time, recorded).abs() <= @channel.tolerance { result }
  claim if result and slack == 0 { @error_at(time, recorded).abs() <= @channel.tolerance }

  if @error_at(time, recorded).abs() <= @channel.tolerance { return true }

  (earliest, latest) = (time - slack, time + slack)
  var previous = @value_at(earliest)
  for at in @position(earliest) + 1..=@position(latest) {
    if passes_near(@channel, previous, @samples[at].value, recorded) { return true }
    previous = @samples[at].value
  }

  passes_near(@channel, previous, @value_at(latest), recorded)
}

fn passes_near(channel: Channel, start: Value, end: Value, recorded: Value) -> Bool {
  if channel.kind is :state { return recorded == start or recorded == end }
  if change(channel.kind, end, recorded).abs() <= channel.tolerance { return true }

  step = change(channel.kind, start, end)
  min(step, 0) - channel.tolerance
    <= change(channel.kind, start, recorded)
    <= max(step, 0) + channel.tolerance
}
