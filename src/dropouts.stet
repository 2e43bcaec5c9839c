// Finds the times at which a signal was fed in, and the recorder stored nothing usable, or too
// little.
import ./channels { Channel, Rate }
import ./decoders { unit_scale }
import ./logs { Blank, Sample, Track }
import ./signals { Signal, checked_span }
import ./units { Span, second }

// `after` and `before` are the numbers of the usable samples on either side, if there are any.
pub data Dropout {
  span: Span,
  after: Int?,
  before: Int?,
  blanks: List<Int>,
  shortfall: Shortfall? = none,  // if it's no gap, but a channel that's too slow throughout
}

pub data Shortfall { stored: Int, due: Int }

// Returns the declared time between samples. Otherwise it's the median one in the test or in the
// whole log, whichever is shorter, or 0 if there's no telling.
pub fn period_of(channel: Channel, track: Track, tested: Span) -> Int {
  if channel.rate is some(declared) { return declared.period }
  overall = median_gap(track.samples) else return 0
  min(overall, median_gap(track.samples.filter(sample => tested.has(sample.time))) else overall)
}

fn median_gap(samples: [Sample]) -> Int? {
  if samples.size < 2 { return none }

  steps = List.filled_by(samples.size - 1, at => samples[at + 1].time - samples[at].time).sorted()
  steps[(steps.size - 1) / 2]
}

// One lost sample doubles a gap, so this is halfway between a sound gap and a dropout.
pub fn is_too_long(gap: Int, period: Int) -> Bool { 2 * gap > 3 * period }

pub fn blanks_in(track: Track, span: Span) -> [Blank] {
  claim if track.is_in_order() {
    every blank: Blank {
      result.has(blank) == (track.blanks.has(blank) and span.start <= blank.time <= span.end)
    }
  }

  later = track.blanks[track.blanks.partition_point(blank => blank.time < span.start)..]
  later[..later.partition_point(blank => blank.time <= span.end)]
}

// Something was lost between two times: they're over one and a half periods apart, or an unusable
// sample was stored.
pub spec fn is_broken(track: Track, period: Int, start: Int, end: Int) -> Bool {
  2 * (end - start) > 3 * period or any blank in track.blanks { start <= blank.time <= end }
}

// Returns true if nothing was lost between the sample at this position and the one before it.
pub fn follows_on(track: Track, period: Int, position: Int) -> Bool {
  claim if track.is_in_order() and position > 0 {
    result
      != is_broken(track, period, track.samples[position - 1].time, track.samples[position].time)
  }

  if position == 0 { return false }
  gap = Span { start: track.samples[position - 1].time, end: track.samples[position].time }
  not is_too_long(gap.length(), period) and blanks_in(track, gap).is_empty()
}

// The gap is inside the test, lasts over one and a half periods, and has no usable sample.
pub spec fn is_unrecorded(track: Track, period: Int, tested: Span, gap: Span) -> Bool {
  tested.start <= gap.start < gap.end <= tested.end
    and 2 * (gap.end - gap.start) > 3 * period
    and every sample in track.samples { sample.time <= gap.start or gap.end <= sample.time }
}

pub spec fn Dropout.covers(self, gap: Span) -> Bool {
  @span.start <= gap.start and gap.end <= @span.end
}

pub spec fn Dropout.is_real(self, track: Track, period: Int, tested: Span) -> Bool {
  (@blanks.size > 0 or is_unrecorded(track, period, tested, @span)) and every number in @blanks {
    any blank in track.blanks {
      blank.number == number and signals.is_checked(tested, blank.time)
    }
  }
}

// It lies between the usable samples that it names, which follow one another. One that's outside
// the test counts as at its edge.
pub spec fn Dropout.names_neighbors(self, track: Track, tested: Span) -> Bool {
  any at in 0..=track.samples.size {
    @after == track.samples.get(at - 1)?.number
      and @before == track.samples.get(at)?.number
      and (at == 0 or min(track.samples[at - 1].time, tested.end) <= @span.start)
      and (at == track.samples.size or @span.end <= max(track.samples[at].time, tested.start))
  }
}

pub fn find(track: Track, period: Int, tested: Span) -> List<Dropout> {
  require tested.start <= tested.end and period >= 0
  proved require track.is_in_order()

  // Each unusable sample within a millisecond of the test is cited.
  claim every blank in track.blanks {
    if signals.is_checked(tested, blank.time) {
      result.any(dropout => dropout.blanks.has(blank.number))
    }
  }

  // No stretch of the test goes unrecorded for over one and a half periods without a dropout.
  claim every gap: Span {
    if is_unrecorded(track, period, tested, gap) { result.any(dropout => dropout.covers(gap)) }
  }

  // A channel with a sample that's checked has no dropout but those.
  claim if track.samples.any(sample => signals.is_checked(tested, sample.time)) {
    every dropout in result { dropout.is_real(track, period, tested) }
  }

  claim every dropout in result { dropout.names_neighbors(track, tested) }
  claim every dropout in result { dropout.shortfall is none }

  covered = checked_span(tested)
  var found = List<Dropout>()
  for at in 0..track.samples.size + 1 {
    invariant every blank in track.blanks {
      is_passed = at > track.samples.size or (at > 0 and blank.time < track.samples[at - 1].time)
      if is_passed and signals.is_checked(tested, blank.time) {
        found.any(dropout => dropout.blanks.has(blank.number))
      }
    }

    invariant every gap: Span {
      is_passed = at > track.samples.size or (at > 0 and gap.start < track.samples[at - 1].time)
      if is_passed and is_unrecorded(track, period, tested, gap) {
        found.any(dropout => dropout.covers(gap))
      }
    }

    previous = track.samples.get(at - 1)
    next = track.samples.get(at)
    checked = Span {
      start: max(previous?.time else Int.min_value(), covered.start),
      end: min(next?.time else Int.max_value(), covered.end + 1),
    }

    span = Span { start: tested.clamp(checked.start), end: tested.clamp(checked.end) }

    // An unusable sample at the very time of the next usable one belongs to the next gap.
    blanks = blanks_in(track, Span { ..checked, end: checked.end - 1 }).map(blank => blank.number)
    if is_too_long(span.length(), period) or not blanks.is_empty() {
      found.push(Dropout { span, after: previous?.number, before: next?.number, blanks })
    }
  }

  // However short the test was, a channel can't pass it without one sample being checked.
  if found.is_empty() and not track.samples.any(sample => covered.has(sample.time)) {
    at = track.samples.partition_point(sample => sample.time < tested.start)
    (after, before) = (track.samples.get(at - 1)?.number, track.samples.get(at)?.number)
    found.push(Dropout { span: tested, after, before, blanks: [] })
  }

  found
}

// How many whole periods fit in the test, once their total is rounded to a microsecond.
pub spec fn samples_due(rate: Rate, tested: Span) -> Int {
  ((2 * (tested.end - tested.start) + 1) * rate.trillionths).floor_div(
    2_000_000 * 1_000_000_000_000
  )
}

// The checked samples are under nine tenths of those that are due, and at least three too few.
pub spec fn is_short_of_rate(signal: Signal, track: Track) -> Bool {
  rate = signal.channel.rate else return false
  checked = track.samples.count(sample => signals.is_checked(signal.span, sample.time))
  due = samples_due(rate, signal.span)
  10 * checked < 9 * due and checked + 3 <= due
}

// A channel can fall short of its rate with no gap that's too long. That's a dropout if it has no
// other.
pub fn find_all(signal: Signal, track: Track, period: Int) -> List<Dropout> {
  require period >= 0
  proved require track.is_in_order()

  spec gaps = find(track, period, signal.span)
  claim if gaps.is_empty() and is_short_of_rate(signal, track) {
    result.size == 1
      and result[0].span == signal.span
      and signal.channel.rate is some(rate)
      and result[0].shortfall == Shortfall {
        stored: track.samples.count(sample => signals.is_checked(signal.span, sample.time)),
        due: samples_due(rate, signal.span),
      }
  } else {
    result == gaps
  }

  found = find(track, period, signal.span)
  if not found.is_empty() { return found }
  shortfall = find_shortfall(signal, track) else return found
  [Dropout { span: signal.span, after: none, before: none, blanks: [], shortfall }]
}

fn find_shortfall(signal: Signal, track: Track) -> Shortfall? {
  rate = try signal.channel.rate
  due = (2 * signal.span.length() + 1).mul_div(rate.trillionths, 2 * second * unit_scale, :floor)
    else panic("at most one sample is due each microsecond")
  stored = signal.count_checked(track.samples)
  if 10 * stored < 9 * due and due - stored >= 3 { Shortfall { stored, due } } else { none }
}
