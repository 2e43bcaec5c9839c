// Draws one channel's strip: traces for a number or a heading, and bars for a state.
import unicode
import ./axes
import ./channels { Kind }
import ./compass
import ./dropouts
import ./extents { Extent }
import ./inspection { Strip }
import ./logs { Sample }
import ./mismatches
import ./signals { Signal }
import ./svg { Canvas, Dot, Pen, Rect }
import ./traces { Bar, Point }
import ./units { Span, Value }

// Where a strip goes on the page, and the time that it shows.
pub data Frame { box: Rect, window: Span, is_enlarged: Bool = false }
  where window.start < window.end

pub fn Frame.x(self, time: Int) -> F64 {
  @box.x + @box.width * (F64(time - @window.start) / F64(@window.length())).clamp(0.0, 1.0)
}

fn Frame.time_ticks(self) -> List<axes.Tick> {
  // Times that count from 1970 need more room.
  max_steps = if units.fixed(@window.end, 0).size > 6 { 9 } else { 15 }
  axes.ticks(:number, Extent { low: @window.start, high: @window.end }, max_steps)
}

fn Frame.visible(self, samples: [Sample]) -> [Sample] {
  from samples

  later = samples[samples.partition_point(sample => sample.time < @window.start)..]
  later[..later.partition_point(sample => sample.time <= @window.end)]
}

pub fn draw_time_axis(edit canvas: Canvas, frame: Frame) {
  y = frame.box.bottom() + 16.0
  canvas.text("end", frame.box.x - 50.0, y, "bench time, s")
  for tick in frame.time_ticks() { canvas.text("middle", frame.x(tick.value), y, tick.label) }
}

pub fn draw_paper(edit canvas: Canvas, frame: Frame) {
  canvas.rect("strip", frame.box)
  for tick in frame.time_ticks() {
    x = frame.x(tick.value)
    canvas.line("grid", x, frame.box.y, x, frame.box.bottom())
  }
}

// A frame with a vertical scale.
data Plot { frame: Frame, kind: Kind, extent: Extent }

// As on a pen recorder, a number that's off the scale runs along the edge.
fn Plot.y(self, height: Int) -> F64 {
  @frame.box.bottom() - @frame.box.height * (F64(height) / F64(@extent.width())).clamp(0.0, 1.0)
}

fn Plot.dot(self, point: Point) -> Dot { Dot { x: @frame.x(point.time), y: @y(point.height) } }

fn Plot.trace(self, samples: [Sample], is_joined: fn(Int) -> Bool) -> Pen {
  var pen = Pen()
  for at, sample in samples {
    // A sample that stands alone is joined to itself, which draws a dot.
    previous = if at > 0 and is_joined(at) { samples[at - 1] } else { sample }
    for stroke in traces.join(@kind, @extent.low, previous, sample) {
      pen.stroke(@dot(stroke.start), @dot(stroke.end))
    }
  }

  pen
}

pub fn draw_traces(edit canvas: Canvas, frame: Frame, strip: Strip) {
  channel = strip.signal.channel
  fed = visible_signal(strip.signal, frame)
  (first, stored) = visible_recording(strip, frame.window)
  if fed.is_empty() { return }

  // One wild number mustn't flatten the overview. A heading can't be wild, and has to be on the
  // scale for its strokes to take the shorter way.
  var values = fed.map(sample => sample.value)
  if channel.kind is :heading {
    values.extend(stored.map(sample => sample.value))
  } else if frame.is_enlarged {
    values.extend(frame.visible(strip.recorded.samples).map(sample => sample.value))
  }

  plot = Plot {
    frame,
    kind: channel.kind,
    extent: scale_for(channel.kind, values, channel.tolerance),
  }

  for tick in axes.ticks(plot.kind, plot.extent, 6) {
    y = plot.y(tick.value - plot.extent.low)
    canvas.line("grid", frame.box.x, y, frame.box.right(), y)
    canvas.text("end", frame.box.x - 6.0, y + 4.0, tick.label)
  }

  canvas.path("signal", plot.trace(fed, _ => true))
  canvas.path(
    "recorded",
    plot.trace(stored, at => dropouts.follows_on(strip.recorded, strip.period, first + at)),
  )
  mark_samples(
    edit canvas,
    frame,
    strip,
    sample => plot.y(traces.height_of(plot.kind, plot.extent.low, sample.value)),
  )
}

// An enlargement has a dot for each sample and a ring around each wrong one, if there's room.
fn mark_samples(edit canvas: Canvas, frame: Frame, strip: Strip, y_of: fn(Sample) -> F64) {
  stored = frame.visible(strip.recorded.samples)
  if not frame.is_enlarged or F64(stored.size) * 5.0 > frame.box.width { return }
  for sample in stored {
    (x, y) = (frame.x(sample.time), y_of(sample))
    canvas.circle("sample", x, y, 2.0)
    if mismatches.disagrees(strip.signal, sample) { canvas.circle("wrong", x, y, 4.5) }
  }
}

fn scale_for(kind: Kind, values: [Value], tolerance: Int) -> Extent {
  // Every heading is on the scale, and the turn between any two is less than the strip's height.
  claim if kind is :heading {
    every value in values {
      result.has_heading(value)
        and every other in values { compass.turn(value, other).abs() < result.width() }
    }
  }

  tight = extents.covering(kind, values)
  room = max(tight.width() / 10, tolerance)
  margin = if room == 0 { units.one } else { room }
  roomy = Extent { low: tight.low - margin, high: tight.high + margin }
  if kind is :heading and roomy.width() >= extents.whole_compass.width() {
    extents.whole_compass
  } else {
    roomy
  }
}

// A signal may have few samples or none in the window, so this adds its values at both edges.
fn visible_signal(signal: Signal, frame: Frame) -> List<Sample> {
  (start, end) =
    (max(frame.window.start, signal.span.start), min(frame.window.end, signal.span.end))
  if start > end { return [] }

  var samples: List<Sample> = [resampled(signal, start)]
  samples.extend(frame.visible(signal.samples))
  samples.push(resampled(signal, end))
  samples
}

fn resampled(signal: Signal, time: Int) -> Sample {
  Sample { ..signal.samples[signal.position(time)], time, value: signal.value_at(time) }
}

// Returns the position of the first sample to draw, and the samples from there. One that's beyond
// the window is moved along its line to the edge, if it's in the test and nothing was lost.
fn visible_recording(strip: Strip, window: Span) -> (Int, List<Sample>) {
  all = strip.recorded.samples
  start = all.partition_point(sample => sample.time < window.start)
  end = all.partition_point(sample => sample.time <= window.end)
  kind = strip.signal.channel.kind

  var shown = List<Sample>()
  if has_line_to(strip, start) and strip.signal.covers(all[start - 1].time) {
    shown.push(partway(kind, all[start - 1], all[start], window.start))
  }

  first = start - shown.size
  shown.extend(all[start..end])
  if has_line_to(strip, end) and strip.signal.covers(all[end].time) {
    shown.push(partway(kind, all[end - 1], all[end], window.end))
  }

  (first, shown)
}

fn has_line_to(strip: Strip, position: Int) -> Bool {
  position < strip.recorded.samples.size
    and dropouts.follows_on(strip.recorded, strip.period, position)
}

fn partway(kind: Kind, before: Sample, after: Sample, time: Int) -> Sample {
  Sample { ..before, time, value: signals.interpolate(kind, before, after, time) }
}

pub fn draw_states(edit canvas: Canvas, frame: Frame, strip: Strip, names: [Text]) {
  height = (frame.box.height - 18.0) / 2.0
  upper = Frame { ..frame, box: Rect { ..frame.box, y: frame.box.y + 6.0, height } }
  lower = Frame { ..frame, box: Rect { ..upper.box, y: upper.box.bottom() + 4.0 } }

  fed = traces.signal_bars(strip.signal, frame.window)
  stored = traces.recorded_bars(strip.recorded, strip.period, frame.window)
  draw_bars(edit canvas, upper, "signal", fed, names)
  draw_bars(edit canvas, lower, "recorded", stored, names)
  mark_samples(edit canvas, frame, strip, _ => lower.box.bottom())
}

const state_colors = 8  // This is how many style.html has.
const max_push = 3.0    // pixels

fn draw_bars(edit canvas: Canvas, row: Frame, label: Str, bars: [Bar], names: [Text]) {
  baseline = row.box.y + row.box.height / 2.0 + 4.0
  canvas.text("end", row.box.x - 6.0, baseline, label)

  // A bar is at least a pixel wide, and pushes the next one along. One is left out if the last of
  // its state already reaches past it, or if it would be pushed too far.
  var drawn_to = Map<Int, F64>(), reached = row.box.x
  for bar in bars {
    (left, right) = (row.x(bar.span.start), row.x(bar.span.end))
    if right <= (drawn_to.get(bar.state) else row.box.x) or right + max_push < reached { continue }
    x = max(left, reached)
    box = Rect { ..row.box, x, width: max(right - x, 1.0) }
    reached = box.right()
    drawn_to[bar.state] = reached
    canvas.rect("state{bar.state % state_colors}", box)

    name = names[bar.state]
    if F64(unicode.display_width(name)) * 7.5 + 4.0 <= box.width {
      canvas.text("on-bar middle", x + box.width / 2.0, baseline, name)
    }
  }
}

// Names the colors, for bars that are too short to hold their names.
pub fn draw_state_key(edit canvas: Canvas, box: Rect, names: [Text]) {
  if names.size > state_colors { return }
  for code, name in names {
    (x, y) = (box.right() + 10.0 + F64(code / 4) * 58.0, box.y + 5.0 + F64(code % 4) * 14.0)
    canvas.rect("state{code}", Rect { x, y, width: 10.0, height: 10.0 })
    canvas.text("", x + 14.0, y + 9.0, unicode.truncate(name, if names.size > 4 { 5 } else { 13 }))
  }
}
