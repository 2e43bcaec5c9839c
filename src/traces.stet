// Turns samples into the strokes and bars that a strip shows, before any thought of pixels.
import ./channels { Kind }
import ./compass { full_turn, half_turn }
import ./dropouts
import ./logs { Sample, Track }
import ./signals { Signal }
import ./units { Span, Value }

// `height` is how far above the bottom of the strip a point is, in the channel's own unit.
pub data Point { time: Int, height: Int }
pub data Stroke { start: Point, end: Point }

// Returns the height of a value on a strip whose bottom edge stands for `bottom`.
pub fn height_of(kind: Kind, bottom: Int, value: Value) -> Int {
  if kind is :heading { compass.bearing(value - bottom) } else { value - bottom }
}

// Joins two samples. A heading that leaves by one edge of the strip comes back in by the other.
pub fn join(kind: Kind, bottom: Int, before: Sample, after: Sample) -> List<Stroke> {
  claim result.first()?.start
    == Point { time: before.time, height: height_of(kind, bottom, before.value) }
  claim result.last()?.end
    == Point { time: after.time, height: height_of(kind, bottom, after.value) }

  // The pen travels just as far as the heading turned, so no stroke spans over half of the compass.
  claim if kind is :heading {
    result.sum(stroke => (stroke.end.height - stroke.start.height).abs())
      == compass.turn(before.value, after.value).abs()
  }

  claim if kind is :heading {
    every stroke in result { (stroke.end.height - stroke.start.height).abs() <= half_turn }
  }

  start = Point { time: before.time, height: height_of(kind, bottom, before.value) }
  end = Point { time: after.time, height: height_of(kind, bottom, after.value) }
  if kind is not :heading { return [Stroke { start, end }] }
  turn = compass.turn(before.value, after.value)
  if start.height + turn == end.height { return [Stroke { start, end }] }

  edge = if turn > 0 { full_turn } else { 0 }
  to_edge = (end.time - start.time).mul_div((edge - start.height).abs(), turn.abs(), :floor)
    else panic("the edge is reached before the turn ends")
  time = start.time + to_edge
  [
    Stroke { start, end: Point { time, height: edge } },
    Stroke { start: Point { time, height: full_turn - edge }, end },
  ]
}

pub data Bar { span: Span, state: Value }

// A bar takes in its start but not its end, where the next may begin.
pub spec fn shows(row: [Bar], time: Int, state: Value) -> Bool {
  any bar in row { bar.state == state and bar.span.start <= time < bar.span.end }
}

spec fn lasts(samples: [Sample], ends: [Int], time: Int, state: Value) -> Bool {
  require samples.size <= ends.size

  any at in 0..samples.size {
    samples[at].value == state and samples[at].time <= time < ends[at]
  }
}

// `ends` has the time that each sample lasts until. Samples that meet in the same state share a
// bar.
fn bars(samples: [Sample], ends: [Int]) -> List<Bar> {
  require ends.size == samples.size
  require every at in 0..samples.size { samples[at].time <= ends[at] }

  // The bars show a state just when a sample in that state lasts.
  claim every time: Int, state: Value {
    shows(result, time, state) == lasts(samples, ends, time, state)
  }

  // A bar begins at a sample and shows that sample's state, so it never shows one in between.
  claim every bar in result {
    samples.any(sample => sample.time == bar.span.start and sample.value == bar.state)
  }

  var found = List<Bar>()
  for at, sample in samples {
    invariant every bar in found { bar.span.start <= bar.span.end }

    if found.last() is some(bar) and bar.state == sample.value and bar.span.end == sample.time {
      found[found.size - 1].span.end = ends[at]
    } else {
      found.push(Bar { span: Span { start: sample.time, end: ends[at] }, state: sample.value })
    }
  }

  found
}

// Here and in `recorded_bars`, the first and last bars may reach beyond the window.
pub fn signal_bars(signal: Signal, window: Span) -> List<Bar> {
  require signal.channel.kind is :state and window.start <= window.end

  // Throughout the test, they show the state that was fed in, and no other.
  claim every time in window.start..window.end {
    every state: Value {
      shows(result, time, state)
        == (signal.span.start <= time < signal.span.end and state == signal.fed(time))
    }
  }

  first = signal.position(window.start)
  samples = signal.samples[first..signal.position(window.end) + 1]
  ends = List.filled_by(
    samples.size,
    at => signal.samples.get(first + at + 1)?.time else signal.span.end,
  )

  bars(samples, ends)
}

// A recorded state lasts until the next sample, or for one period if that sample was lost.
pub spec fn end_of_hold(track: Track, period: Int, at: Int) -> Int {
  require 0 <= at < track.samples.size

  start = track.samples[at].time
  next = track.samples.get(at + 1) else return start + period
  is_lost = dropouts.is_broken(track, period, start, next.time)
  if is_lost { min(start + period, next.time) } else { next.time }
}

fn held_until(track: Track, period: Int, at: Int) -> Int {
  claim if track.is_in_order() { result == end_of_hold(track, period, at) }

  due = track.samples[at].time + period
  next = track.samples.get(at + 1) else return due
  if dropouts.follows_on(track, period, at + 1) { next.time } else { min(due, next.time) }
}

pub fn recorded_bars(track: Track, period: Int, window: Span) -> List<Bar> {
  proved require track.is_in_order()

  // They show each sample's state from its own time for as long as it's held, and nothing else.
  claim every time in window.start..window.end {
    every state: Value {
      shows(result, time, state) == any at, sample in track.samples {
        sample.value == state and sample.time <= time < end_of_hold(track, period, at)
      }
    }
  }

  all = track.samples
  first = max(all.partition_point(sample => sample.time <= window.start) - 1, 0)
  samples = all[first..all.partition_point(sample => sample.time <= window.end)]
  bars(samples, List.filled_by(samples.size, at => held_until(track, period, first + at)))
}
