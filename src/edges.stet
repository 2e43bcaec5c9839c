// The gaps in a recording at either end of its test, which are dropouts under only some clocks.
import ./clocks { billion }
import ./dropouts
import ./inspection { Pair }
import ./logs { Sample }
import ./regions { Region }
import ./signals { checked_span }
import ./units { Span }

pub type Edges {
  pair: read Pair,
  period: Int,                  // under a clock with no drift
  gaps: List<List<LoggedGap>>,  // those near the start, and those near the end
}

// The recorder's times for the usable samples on either side, unless the log ends there.
data LoggedGap { after: Int?, before: Int? }

// Keeps the gaps that a clock in the region, or a plausible one near it, may put at an end.
pub fn Edges.new(pair: Pair, around: Region) -> Edges {
  span = pair.signal.span
  aligned = around.center.with_drift(0, around.pivot).apply(pair.recorded)
  period = dropouts.period_of(pair.signal.channel, aligned, span)

  samples = pair.recorded.samples
  var all = List<LoggedGap>()
  for at in 0..=samples.size {
    // Even with nothing lost, a slow channel's gap may hold the whole test.
    is_harmless = at < samples.size
      and dropouts.follows_on(aligned, period, at)
      and samples[at].time - samples[at - 1].time < span.length() / 2
    if is_harmless { continue }
    all.push(gap_before(samples, at))
  }

  searched = around.plausible() + [around]
  gaps = [span.start, span.end].map(edge => {
    all.filter(gap => searched.any(region => gap.may_hold(edge, region)))
  })

  Edges { pair, period, gaps }
}

fn gap_before(samples: [Sample], position: Int) -> LoggedGap {
  LoggedGap { after: samples.get(position - 1)?.time, before: samples.get(position)?.time }
}

// Under every clock in the region, the gap lasts at least from this start to this end.
fn LoggedGap.start(self, region: Region) -> Int {
  @after.map(time => region.latest(time)) else Int.min_value()
}

fn LoggedGap.end(self, region: Region) -> Int {
  @before.map(time => region.earliest(time)) else Int.max_value()
}

fn LoggedGap.may_hold(self, time: Int, region: Region) -> Bool {
  start = @after.map(after => region.earliest(after)) else Int.min_value()
  end = @before.map(before => region.latest(before)) else Int.max_value()
  start <= time <= end
}

// A gap that's wholly inside the test is a dropout, unless it's one of a slow channel's few.
const enough_gaps = 4

// Returns how many of the two ends have a dropout under every clock in the region.
pub fn Edges.count_dropouts(self, region: Region) -> Int {
  start = checked_span(@pair.signal.span).start
  @gaps.count(nearby => {
    first = nearby.partition_point(gap => gap.end(region) < start)
    nearby[first..].first_items(enough_gaps).any(gap => @is_dropout(gap, region))
  })
}

// This gap may be anywhere in the log.
pub fn Edges.has_dropout_before(self, position: Int, region: Region) -> Bool {
  @is_dropout(gap_before(@pair.recorded.samples, position), region)
}

// As in `dropouts.find_gaps`, it leaves no sample in the test, or is too long, or has an unusable
// one.
fn Edges.is_dropout(self, gap: LoggedGap, region: Region) -> Bool {
  tested = @pair.signal.span
  covered = checked_span(tested)
  (start, end) = (gap.start(region), gap.end(region))
  if start < covered.start and end > covered.end { return true }
  if dropouts.is_too_long(tested.clamp(end) - tested.clamp(start), @period_under(region)) {
    return true
  }

  between = Span { start: gap.after else Int.min_value(), end: gap.before else Int.max_value() }
  blanks = dropouts.blanks_in(@pair.recorded, between)
  first = blanks.partition_point(blank => region.earliest(blank.time) < covered.start)
  blanks.get(first) is some(blank) and region.latest(blank.time) <= covered.end
}

// Unless a rate is listed, the period is measured on the corrected clock. It's a median, which
// also varies a little with the samples that are in the test, so this keeps a hundredth in hand.
fn Edges.period_under(self, region: Region) -> Int {
  if @pair.signal.channel.rate is not none { return @period }
  (@period - @period / 100).mul_div(billion, billion + region.center.drift - region.tilt, :floor)
    else panic("twice a log's length fits in an Int")
}
