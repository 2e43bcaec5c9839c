// Landmarks are the moments that can be recognized in both logs: a state changes, or a value
// crosses one of a few levels. The clock is estimated from them. Their times are in seconds.
import ./channels { Kind }
import ./compass { half_turn }
import ./extents
import ./logs { Sample }
import ./signals { Signal }
import ./units { Value, in_seconds }

pub type Event = rises(level: Value) | falls(level: Value) | switches(before: Value, after: Value)

// `doubt` is the time between the samples that the event certainly lies between.
pub data Landmark { event: Event, time: F64, doubt: F64 }

const level_count = 8

// The levels depend only on the signal, so that its samples and the recorder's give the same
// events.
pub fn find(signal: Signal, samples: [Sample]) -> List<Landmark> {
  kind = signal.channel.kind
  if kind is :state { return switches(samples) }

  extent = extents.covering(kind, signal.samples.map(sample => sample.value))
  spacing = extent.width() / level_count
  if spacing == 0 { return [] }

  margin = max(signal.channel.tolerance, spacing / 8)
  var found = List<Landmark>()
  for step in 0..level_count {
    found.append(crossings(kind, samples, extent.low + spacing * step + spacing / 2, margin))
  }

  found
}

// Samples may be one and a half periods apart with no dropout.
fn is_brief(length: F64, period: F64) -> Bool { length <= 1.5 * period }

// Returns true if the signal leaves a state, or comes back across a level, so soon that a recorder
// with this period may store nothing of it. `fed` is what `find` gave for the signal.
pub fn has_brief_value(signal: Signal, fed: [Landmark], period: F64) -> Bool {
  if signal.channel.kind is :state {
    times =
      [in_seconds(signal.span.start)] + fed.map(mark => mark.time) + [in_seconds(signal.span.end)]
    for at in 1..times.size {
      if is_brief(times[at] - times[at - 1], period) { return true }
    }
  }

  for at in 1..fed.size {
    is_back = match (fed[at - 1].event, fed[at].event) {
      (:rises(one), :falls(other)) | (:falls(one), :rises(other)) => one == other
      else => false
    }

    if is_back and is_brief(fed[at].time - fed[at - 1].time, period) { return true }
  }

  false
}

const max_skipped_states = 3

// Returns the switches that a recorder sees if it misses brief states, as from UP straight to DOWN.
pub fn shortcuts(fed: [Landmark], period: F64) -> List<Landmark> {
  var found = List<Landmark>()
  for at, end in fed {
    for start in fed[..at].last_items(max_skipped_states) {
      (:switches(before, _), :switches(_, after)) = (start.event, end.event) else continue
      if before != after and is_brief(end.time - start.time, period) {
        found.push(Landmark { ..end, event: :switches(before, after) })
      }
    }
  }

  found
}

fn switches(samples: [Sample]) -> List<Landmark> {
  var found = List<Landmark>()
  for at in 1..samples.size {
    (before, after) = (samples[at - 1], samples[at])
    if before.value == after.value { continue }
    found.push(Landmark {
      event: :switches(before.value, after.value),
      time: in_seconds(after.time),
      doubt: in_seconds(after.time - before.time),
    })
  }

  found
}

// A crossing has to get from `margin` on one side of the level to `margin` on the other, so that
// noise doesn't make any.
fn crossings(kind: Kind, samples: [Sample], level: Value, margin: Int) -> List<Landmark> {
  var found = List<Landmark>()
  var side = 0, side_time = 0, crossed_at = 0.0
  for at, sample in samples {
    previous = samples[max(at - 1, 0)]
    was = signals.change(kind, level, previous.value)
    height = signals.change(kind, level, sample.value)
    if kind is :heading and (height - was).abs() > half_turn {
      side = 0  // It changed sides by way of the opposite heading.
    } else if (was < 0) != (height < 0) {
      share = F64(was) / F64(was - height)
      crossed_at = in_seconds(previous.time) + share * in_seconds(sample.time - previous.time)
    }

    if height.abs() <= margin { continue }
    if side == -height.sign() {
      event: Event = if height > 0 { :rises(level) } else { :falls(level) }
      found.push(Landmark { event, time: crossed_at, doubt: in_seconds(sample.time - side_time) })
    }

    (side, side_time) = (height.sign(), sample.time)
  }

  found
}
