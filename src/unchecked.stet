// Warns of what a comparison leaves unchecked, where a faulty recorder could pass.
import ./inspection { Strip }
import ./logs { Track }
import ./signals { Signal }
import ./units { Span }

const later_run = "Warning: the recording goes on long after the test, so it may hold a later run that isn't checked."
const no_rate = "Warning: no rate is listed, so a steady loss of samples would go unnoticed"
const early_stop = "Warning: the test signal stops too soon, so later samples aren't checked"

// How long before the test's end a number's or a heading's last row may be.
const max_unchecked_time = 5 * units.second

// The channel has a rate, a number or a heading is tested to within 5 s of the end, and an
// estimated clock puts no sample long after that.
pub spec fn is_well_checked(strip: Strip, tested: Span, is_estimated: Bool) -> Bool {
  strip.signal.channel.rate is not none
    and (strip.signal.channel.kind is :state or tested.end - strip.signal.span.end <= 5_000_000)
    and not (is_estimated and has_late_sample(strip.recorded, tested))
}

pub fn warnings(strips: [Strip], tested: Span, is_estimated: Bool) -> List<Text> {
  claim if result.is_empty() {
    every strip in strips { is_well_checked(strip, tested, is_estimated) }
  }

  var found = List<Text>()

  // A clock that's given says which run is meant.
  if is_estimated and strips.any(strip => goes_on_long_after(strip.recorded, tested)) {
    found.push(later_run)
  }

  unrated = names_where(strips, signal => signal.channel.rate is none)
  if not unrated.is_empty() { found.push("{no_rate}: {unrated.join(", ")}.") }

  stopped = names_where(strips, signal => stops_too_soon(signal, tested.end))
  if not stopped.is_empty() { found.push("{early_stop}: {stopped.join(", ")}.") }

  found
}

fn names_where(strips: [Strip], applies: fn(Signal) -> Bool) -> List<Text> {
  var names = List<Text>()
  for at, strip in strips {
    invariant if names.is_empty() {
      every seen in strips[..at] { not applies(seen.signal) }
    }

    if applies(strip.signal) { names.push(strip.signal.channel.name) }
  }

  names
}

// Some sample, usable or not, is over half the test's length after its end.
spec fn has_late_sample(recorded: Track, tested: Span) -> Bool {
  length = tested.end - tested.start
  (any sample in recorded.samples { 2 * (sample.time - tested.end) > length })
    or any blank in recorded.blanks { 2 * (blank.time - tested.end) > length }
}

fn goes_on_long_after(recorded: Track, tested: Span) -> Bool {
  proved require recorded.is_in_order()

  claim result == has_late_sample(recorded, tested)

  limit = tested.end + tested.length().floor_div(2)
  (recorded.samples.last() is some(sample) and sample.time > limit)
    or (recorded.blanks.last() is some(blank) and blank.time > limit)
}

// A state holds until the test ends, so only a change at that very time is never looked for.
fn stops_too_soon(signal: Signal, end: Int) -> Bool {
  if signal.channel.kind is not :state { return end - signal.span.end > max_unchecked_time }
  signal.samples.last_items(2) is [before, last] and last.time == end and last.value != before.value
}
