// A test signal: what the bench fed to one channel at any time, on the bench's clock.
part proofs/signals

import ./channels { Channel, Kind }
import ./compass
import ./logs { Sample }
import ./units { Span, Value }

pub type Signal {
  pub readonly channel: Channel,
  pub readonly samples: List<Sample>,
  pub readonly span: Span,  // when the signal is known
}
  claim @samples.size > 0 and @span.start == @samples[0].time
  claim logs.times_rise(@samples) and @samples[@samples.size - 1].time <= @span.end

// A state may be logged only when it changes, so its last sample lasts until the bench log ends.
pub fn Signal.new(take channel: Channel, take samples: List<Sample>, log_end: Int) -> Signal {
  require samples.size > 0 and samples[samples.size - 1].time <= log_end
  require every at in 1..samples.size { samples[at - 1].time < samples[at].time }

  end = if channel.kind is :state { log_end } else { samples[samples.size - 1].time }
  span = Span { start: samples[0].time, end }
  Signal { channel, samples, span }
}

// An estimated clock is never exact, so a sample taken just as the test starts or ends may seem to
// be outside it.
const edge_margin = units.second / 1000

// The time is within a millisecond of the test.
pub spec fn is_checked(tested: Span, time: Int) -> Bool {
  tested.start - 1000 <= time <= tested.end + 1000
}

// The time in which samples are checked.
pub fn checked_span(tested: Span) -> Span {
  Span { start: tested.start - edge_margin, end: tested.end + edge_margin }
}

pub fn Signal.covers(self, time: Int) -> Bool {
  claim result == is_checked(@span, time)

  checked_span(@span).has(time)
}

// The samples' times are on the bench's clock.
pub fn Signal.count_checked(self, recorded: [Sample]) -> Int {
  claim result == recorded.count(sample => is_checked(@span, sample.time))

  recorded.count(sample => @covers(sample.time))
}

// Returns how far `end` is above `start`. Two states are only the same, which is 0, or not, which
// is 1.
pub fn change(kind: Kind, start: Value, end: Value) -> Int {
  claim if kind is :number { start + result == end }
  claim if kind is :heading { result == compass.turn(start, end) }
  claim if kind is :state { (result == 0) == (start == end) }

  match kind {
    :number => end - start
    :heading => compass.turn(start, end)
    :state => if start == end { 0 } else { 1 }
  }
}

// The position of the latest sample at `time`, or of the first if they're all later.
pub spec fn Signal.latest(self, time: Int) -> Int {
  claim 0 <= result < @samples.size
  claim every at in 1..@samples.size { (at <= result) == (@samples[at].time <= time) }

  @samples.find_last_where(sample => sample.time <= time) else 0
}

pub fn Signal.position(self, time: Int) -> Int {
  claim result == @latest(time)
  claim 0 <= result < @samples.size
  claim if time >= @span.start { @samples[result].time <= time }
  claim if time >= @span.start and result + 1 < @samples.size { time < @samples[result + 1].time }

  // Most signals are logged at a steady rate, and guessing saves a long log's search its cache
  // misses.
  last = @samples.size - 1
  guess = (time - @span.start).mul_div(last, @samples[last].time - @span.start, :floor)
  if guess is some(at) and 0 <= at < last and @samples[at].time <= time < @samples[at + 1].time {
    return at
  }

  max(@samples.partition_point(sample => sample.time <= time) - 1, 0)
}

// The part of a steady change that's made after `elapsed`, to the nearest millionth. A tie goes to
// the even one.
spec fn part_of(whole: Int, elapsed: Int, duration: Int) -> Int {
  require duration > 0
  claim (2 * (result * duration - whole * elapsed)).abs() <= duration
  claim if 0 <= elapsed <= duration { min(whole, 0) <= result <= max(whole, 0) }

  below = (whole * elapsed).floor_div(duration)
  excess = 2 * (whole * elapsed - below * duration)
  if excess > duration or (excess == duration and below % 2 != 0) { below + 1 } else { below }
}

// What the bench fed in at `time`. Between samples, a number moves in a straight line, a heading
// turns steadily the shorter way, and a state holds. Beyond the samples, the nearest one holds.
pub spec fn Signal.fed(self, time: Int) -> Value {
  at = @latest(time)
  before = @samples[at]
  if @channel.kind is :state or time <= before.time or at == @samples.size - 1 {
    return before.value
  }

  after = @samples[at + 1]
  whole = change(@channel.kind, before.value, after.value)
  value = before.value + part_of(whole, time - before.time, after.time - before.time)
  if @channel.kind is :heading { value.floor_mod(compass.full_turn) } else { value }
}

pub fn Signal.value_at(self, time: Int) -> Value {
  claim result == @fed(time)

  // A heading makes no detour: by way of the result, it turns no further than the shorter way.
  claim every at in 1..@samples.size {
    (before, after) = (@samples[at - 1], @samples[at])
    if @channel.kind is :heading and before.time <= time < after.time {
      compass.turn(before.value, result).abs() + compass.turn(result, after.value).abs()
        == compass.turn(before.value, after.value).abs()
    }
  }

  // A state is never interpolated.
  claim if @channel.kind is :state { result == @samples[@position(time)].value }

  at = @position(time)
  before = @samples[at]
  if @channel.kind is :state or time <= before.time { return before.value }
  after = @samples.get(at + 1) else return before.value
  interpolate(@channel.kind, before, after, time)
}

// Returns a number's or a heading's value at a time between two of its samples.
pub fn interpolate(kind: Kind, before: Sample, after: Sample, time: Int) -> Value {
  require kind is not :state

  moved = change(kind, before.value, after.value)
      .mul_div(time - before.time, after.time - before.time, :half_even)
    else panic("a part of a change is smaller than the whole")
  if kind is :heading { compass.bearing(before.value + moved) } else { before.value + moved }
}

pub fn Signal.is_sloping(self, time: Int) -> Bool {
  if @channel.kind is :state or not @span.has(time) { return false }
  at = @position(time)
  @samples.get(at + 1) is some(after) and after.value != @samples[at].value
}

// Returns the numbers of the samples that `value_at` takes its answer from.
pub fn Signal.numbers_used_at(self, time: Int) -> List<Int> {
  spec latest = @latest(time)
  claim if @channel.kind is :state or time <= @samples[latest].time or latest == @samples.size - 1 {
    result == [@samples[latest].number]
  } else {
    result == [@samples[latest].number, @samples[latest + 1].number]
  }

  at = @position(time)
  is_between = @channel.kind is not :state and time > @samples[at].time
  @samples[at..].first_items(if is_between { 2 } else { 1 }).map(sample => sample.number)
}

pub fn Signal.error_at(self, time: Int, recorded: Value) -> Int {
  claim result == change(@channel.kind, @fed(time), recorded)
  claim if @channel.kind is :heading { result == compass.turn(@value_at(time), recorded) }

  change(@channel.kind, @value_at(time), recorded)
}

// The signal is within tolerance of the value at this microsecond.
pub spec fn Signal.is_near(self, time: Int, value: Value) -> Bool {
  change(@channel.kind, @fed(time), value).abs() <= @channel.tolerance
}

// The signal passes the value on its way to the next microsecond, as a steep one may. A state never
// does.
pub spec fn Signal.crosses(self, time: Int, value: Value) -> Bool {
  @channel.kind is not :state and is_on_the_way(@channel.kind, @fed(time), value, @fed(time + 1))
}

spec fn is_on_the_way(kind: Kind, start: Value, middle: Value, end: Value) -> Bool {
  whole = change(kind, start, end)
  min(whole, 0) <= change(kind, start, middle) <= max(whole, 0)
}

pub spec fn Signal.comes_near(self, start: Int, end: Int, value: Value) -> Bool {
  (any time in start..=end { @is_near(time, value) })
    or (any time in start..end { @crosses(time, value) })
}

// Returns true if the signal comes within the channel's tolerance of a recorded value, at some time
// that's within the channel's slack.
pub fn Signal.agrees(self, time: Int, recorded: Value) -> Bool {
  claim result == @comes_near(time - @channel.slack, time + @channel.slack, recorded)
  claim if @error_at(time, recorded).abs() <= @channel.tolerance { result }
  claim if result and @channel.slack == 0 { @error_at(time, recorded).abs() <= @channel.tolerance }

  @agrees_within(@channel.slack, time, recorded)
}

pub fn Signal.agrees_within(self, slack: Int, time: Int, recorded: Value) -> Bool {
  require slack >= 0

  claim result == @comes_near(time - slack, time + slack, recorded)

  if @error_at(time, recorded).abs() <= @channel.tolerance { return true }

  (earliest, latest) = (time - slack, time + slack)
  var previous = @value_at(earliest)
  spec var reached = earliest
  for at in @position(earliest) + 1..@position(latest) + 1 {
    invariant earliest <= reached <= latest and @latest(reached) == at - 1
    invariant previous == @fed(reached)
    invariant reached == earliest or not @comes_near(earliest, reached, recorded)

    proof ends_decide(self, at - 1, reached, @samples[at].time, recorded)
    if passes_near(@channel, previous, @samples[at].value, recorded) { return true }
    previous = @samples[at].value
    spec reached = @samples[at].time
  }

  proof ends_decide(self, @latest(latest), reached, latest, recorded)
  passes_near(@channel, previous, @value_at(latest), recorded)
}

fn passes_near(channel: Channel, start: Value, end: Value, recorded: Value) -> Bool {
  if channel.kind is :state { return recorded == start or recorded == end }
  if change(channel.kind, end, recorded).abs() <= channel.tolerance { return true }

  step = change(channel.kind, start, end)
  min(step, 0) - channel.tolerance
    <= change(channel.kind, start, recorded)
    <= max(step, 0) + channel.tolerance
}

// However much slack there is, a state only agrees if the bench logged that very state.
pub proof fn no_state_is_made_up(signal: Signal, start: Int, end: Int, recorded: Value) {
  require signal.channel.kind is :state and signal.comes_near(start, end, recorded)

  claim signal.samples.any(sample => sample.value == recorded)
}

// The slack excuses only timing, so where the signal is steady, it excuses nothing.
pub proof fn slack_hides_no_wrong_level(signal: Signal, start: Int, end: Int, recorded: Value) {
  require start <= end and every time in start..=end { signal.fed(time) == signal.fed(start) }

  claim signal.comes_near(start, end, recorded) == signal.is_near(start, recorded)
}
