// Finds the times at which a signal was fed in, and the recorder stored nothing usable, or too
// little.
import ./channels { Channel }
import ./logs { Blank, Sample, Track }
import ./numbers { trillion }
import ./rates { Rate }
import ./signals { Signal, checked_span }
import ./units { Span, second }

pub type Dropout = gap(Gap) | too_slow(Shortfall)

// `after` and `before` are the numbers of the usable samples on either side, if there are any.
pub data Gap { span: Span, after: Int?, before: Int?, blanks: List<Int> }

// How many samples a channel stored in its whole tested time, and how many its rate calls for.
pub data Shortfall { span: Span, stored: Int, due: Int }

pub fn Dropout.span(self) -> Span {
  match self {
    :gap(gap) => gap.span
    :too_slow(shortfall) => shortfall.span
  }
}

// Returns the declared time between samples. Otherwise it's the median one in the test or in the
// whole log, whichever is shorter, or 0 if there's no telling.
pub fn period_of(channel: Channel, track: Track, tested: Span) -> Int {
  if channel.rate is some(declared) { return declared.period }
  overall = median_gap(track.samples) else return 0
  min(overall, median_gap(track.samples.filter(sample => tested.has(sample.time))) else overall)
}

fn median_gap(samples: [Sample]) -> Int? {
  if samples.size < 2 { return none }

  steps = List.filled_by(samples.size - 1, at => samples[at + 1].time - samples[at].time).sorted()
  steps[(steps.size - 1) / 2]
}

// One lost sample doubles a gap, so this is halfway between a sound gap and a dropout.
pub fn is_too_long(gap: Int, period: Int) -> Bool { 2 * gap > 3 * period }

pub fn blanks_in(track: Track, span: Span) -> [Blank] {
  claim if track.is_in_order() {
    every blank: Blank {
      result.has(blank) == (track.blanks.has(blank) and span.start <= blank.time <= span.end)
    }
  }

  later = track.blanks[track.blanks.partition_point(blank => blank.time < span.start)..]
  later[..later.partition_point(blank => blank.time <= span.end)]
}

// Something was lost between two times: they're over one and a half periods apart, or an unusable
// sample was stored.
pub spec fn is_broken(track: Track, period: Int, start: Int, end: Int) -> Bool {
  2 * (end - start) > 3 * period or any blank in track.blanks { start <= blank.time <= end }
}

// Returns true if nothing was lost between the sample at this position and the one before it.
pub fn follows_on(track: Track, period: Int, position: Int) -> Bool {
  claim if track.is_in_order() and position > 0 {
    result
      != is_broken(track, period, track.samples[position - 1].time, track.samples[position].time)
  }

  if position == 0 { return false }
  gap = Span { start: track.samples[position - 1].time, end: track.samples[position].time }
  not is_too_long(gap.length(), period) and blanks_in(track, gap).is_empty()
}

// The stretch is inside the test, lasts over one and a half periods, and has no usable sample.
pub spec fn is_unrecorded(track: Track, period: Int, tested: Span, stretch: Span) -> Bool {
  tested.start <= stretch.start < stretch.end <= tested.end
    and 2 * (stretch.end - stretch.start) > 3 * period
    and every sample in track.samples { sample.time <= stretch.start or stretch.end <= sample.time }
}

pub spec fn Gap.covers(self, stretch: Span) -> Bool {
  @span.start <= stretch.start and stretch.end <= @span.end
}

pub spec fn Gap.is_real(self, track: Track, period: Int, tested: Span) -> Bool {
  (@blanks.size > 0 or is_unrecorded(track, period, tested, @span)) and every number in @blanks {
    any blank in track.blanks {
      blank.number == number and signals.is_checked(tested, blank.time)
    }
  }
}

// It lies between the usable samples that it names, which follow one another. One that's outside
// the test counts as at its edge.
pub spec fn Gap.names_neighbors(self, track: Track, tested: Span) -> Bool {
  any at in 0..=track.samples.size {
    @after == track.samples.get(at - 1)?.number
      and @before == track.samples.get(at)?.number
      and (at == 0 or min(track.samples[at - 1].time, tested.end) <= @span.start)
      and (at == track.samples.size or @span.end <= max(track.samples[at].time, tested.start))
  }
}

pub fn find_gaps(track: Track, period: Int, tested: Span) -> List<Gap> {
  require tested.start <= tested.end and period >= 0
  proved require track.is_in_order()

  // Each unusable sample within a millisecond of the test is cited.
  claim every blank in track.blanks {
    if signals.is_checked(tested, blank.time) { result.any(gap => gap.blanks.has(blank.number)) }
  }

  // No stretch of the test goes unrecorded for over one and a half periods without a gap.
  claim every stretch: Span {
    if is_unrecorded(track, period, tested, stretch) { result.any(gap => gap.covers(stretch)) }
  }

  // A channel with a sample that's checked has no gap but those.
  claim if track.samples.any(sample => signals.is_checked(tested, sample.time)) {
    every gap in result { gap.is_real(track, period, tested) }
  }

  claim every gap in result { gap.names_neighbors(track, tested) }

  covered = checked_span(tested)
  var found = List<Gap>()
  for at in 0..track.samples.size + 1 {
    invariant every blank in track.blanks {
      is_passed = at > track.samples.size or (at > 0 and blank.time < track.samples[at - 1].time)
      if is_passed and signals.is_checked(tested, blank.time) {
        found.any(gap => gap.blanks.has(blank.number))
      }
    }

    invariant every stretch: Span {
      is_passed = at > track.samples.size or (at > 0 and stretch.start < track.samples[at - 1].time)
      if is_passed and is_unrecorded(track, period, tested, stretch) {
        found.any(gap => gap.covers(stretch))
      }
    }

    previous = track.samples.get(at - 1)
    next = track.samples.get(at)
    checked = Span {
      start: max(previous?.time else Int.min_value(), covered.start),
      end: min(next?.time else Int.max_value(), covered.end + 1),
    }

    span = Span { start: tested.clamp(checked.start), end: tested.clamp(checked.end) }

    // An unusable sample at the very time of the next usable one belongs to the next gap.
    blanks = blanks_in(track, Span { ..checked, end: checked.end - 1 }).map(blank => blank.number)
    if is_too_long(span.length(), period) or not blanks.is_empty() {
      found.push(Gap { span, after: previous?.number, before: next?.number, blanks })
    }
  }

  // However short the test was, a channel can't pass it without one sample being checked.
  if found.is_empty() and not track.samples.any(sample => covered.has(sample.time)) {
    at = track.samples.partition_point(sample => sample.time < tested.start)
    (after, before) = (track.samples.get(at - 1)?.number, track.samples.get(at)?.number)
    found.push(Gap { span: tested, after, before, blanks: [] })
  }

  found
}

// How many whole periods fit in the test, once their total is rounded to a microsecond.
pub spec fn samples_due(rate: Rate, tested: Span) -> Int {
  ((2 * (tested.end - tested.start) + 1) * rate.trillionths).floor_div(
    2_000_000 * 1_000_000_000_000
  )
}

// The checked samples are under nine tenths of those that are due, and at least three too few.
pub spec fn is_short_of_rate(signal: Signal, track: Track) -> Bool {
  rate = signal.channel.rate else return false
  checked = track.samples.count(sample => signals.is_checked(signal.span, sample.time))
  due = samples_due(rate, signal.span)
  10 * checked < 9 * due and checked + 3 <= due
}

// Returns a channel's gaps. It can also fall short of its rate with no gap that's too long, and
// that's a dropout if it has no other.
pub fn find(signal: Signal, track: Track, period: Int) -> List<Dropout> {
  require period >= 0
  proved require track.is_in_order()

  spec gaps = find_gaps(track, period, signal.span)
  claim if gaps.is_empty() and is_short_of_rate(signal, track) {
    result.size == 1
      and signal.channel.rate is some(rate)
      and result[0] == :too_slow(Shortfall {
        span: signal.span,
        stored: track.samples.count(sample => signals.is_checked(signal.span, sample.time)),
        due: samples_due(rate, signal.span),
      })
  } else {
    result == gaps.map(gap => Dropout.gap(gap))
  }

  found = find_gaps(track, period, signal.span)
  if found.is_empty() and find_shortfall(signal, track) is some(shortfall) {
    return [:too_slow(shortfall)]
  }

  found.map(gap => Dropout.gap(gap))
}

fn find_shortfall(signal: Signal, track: Track) -> Shortfall? {
  rate = try signal.channel.rate
  due = (2 * signal.span.length() + 1).mul_div(rate.trillionths, 2 * second * trillion, :floor)
    else panic("at most one sample is due each microsecond")
  stored = signal.count_checked(track.samples)
  is_short = 10 * stored < 9 * due and due - stored >= 3
  if is_short { Shortfall { span: signal.span, stored, due } } else { none }
}
