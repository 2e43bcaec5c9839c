// Why `agrees_within` needs only the signal's corners, and not every microsecond of the slack.
part of signals

// No sample lies between the two times: they're both on the leg from sample `at` to the next.
spec fn Signal.is_one_leg(self, at: Int, start: Int, end: Int) -> Bool {
  0 <= at < @samples.size
    and start <= end
    and (at == 0 or @samples[at].time <= start)
    and (at == @samples.size - 1 or end <= @samples[at + 1].time)
}

proof fn parts_grow(whole: Int, earlier: Int, later: Int, duration: Int) {
  require duration > 0 and earlier <= later

  claim if whole >= 0 {
    part_of(whole, earlier, duration) <= part_of(whole, later, duration)
  }

  claim if whole <= 0 {
    part_of(whole, earlier, duration) >= part_of(whole, later, duration)
  }
}

proof fn has_moved_a_part(signal: Signal, at: Int, time: Int) {
  require signal.channel.kind is not :state
  require signal.is_one_leg(at, time, time) and at + 1 < signal.samples.size

  spec before = signal.samples[at]
  spec after = signal.samples[at + 1]
  spec whole = change(signal.channel.kind, before.value, after.value)
  claim change(signal.channel.kind, before.value, signal.fed(time))
    == part_of(whole, max(time - before.time, 0), after.time - before.time)
}

proof fn never_turns_back(signal: Signal, at: Int, start: Int, middle: Int, end: Int) {
  require signal.channel.kind is not :state
  require signal.is_one_leg(at, start, end) and start <= middle <= end

  claim is_on_the_way(signal.channel.kind, signal.fed(start), signal.fed(middle), signal.fed(end))

  if signal.samples.get(at + 1) is some(after) {
    before = signal.samples[at]
    whole = change(signal.channel.kind, before.value, after.value)
    duration = after.time - before.time
    parts_grow(whole, max(start - before.time, 0), max(middle - before.time, 0), duration)
    parts_grow(whole, max(middle - before.time, 0), max(end - before.time, 0), duration)
    has_moved_a_part(signal, at, start)
    has_moved_a_part(signal, at, middle)
    has_moved_a_part(signal, at, end)
  }
}

proof fn a_pass_splits(channel: Channel, start: Value, middle: Value, end: Value, value: Value) {
  require channel.kind is not :state and is_on_the_way(channel.kind, start, middle, end)

  claim passes_near(channel, start, end, value)
    == (passes_near(channel, start, middle, value)
      or is_on_the_way(channel.kind, middle, value, end)
      or change(channel.kind, end, value).abs() <= channel.tolerance)
}

// On one leg, the values at the two ends say whether the signal comes near a value in between.
proof fn ends_decide(signal: Signal, at: Int, start: Int, end: Int, value: Value) {
  require signal.is_one_leg(at, start, end)
  decreases end - start

  claim passes_near(signal.channel, signal.fed(start), signal.fed(end), value)
    == signal.comes_near(start, end, value)

  if start < end {
    ends_decide(signal, at, start, end - 1, value)

    // One more microsecond adds a crossing and a point, just as it does to a pass.
    prove signal.comes_near(start, end, value)
      == (signal.comes_near(start, end - 1, value)
        or signal.crosses(end - 1, value)
        or signal.is_near(end, value))
    if signal.channel.kind is not :state {
      never_turns_back(signal, at, start, end - 1, end)
      a_pass_splits(signal.channel, signal.fed(start), signal.fed(end - 1), signal.fed(end), value)
    }
  }
}
