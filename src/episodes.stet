// Gathers a channel's mismatches into episodes, and tells a stuck value from other disagreements.
import ./dropouts
import ./logs { Sample, Track }
import ./mismatches { Mismatch }
import ./signals { Signal }
import ./units { Span, second }

pub data Episode { is_stuck: Bool, mismatches: List<Mismatch> }

// Fewer wrong samples than this are a glitch, even if they happen to be equal.
const min_stuck_samples = 3

pub fn Episode.first(self) -> Mismatch { @mismatches[0] }
pub fn Episode.last(self) -> Mismatch { @mismatches[@mismatches.size - 1] }

pub spec fn Episode.times_cited(self, number: Int) -> Int {
  @mismatches.count(mismatch => mismatch.sample.number == number)
}

pub fn Episode.numbers(self) -> List<Int> {
  claim every number: Int { result.count_of(number) == @times_cited(number) }

  @mismatches.map(mismatch => mismatch.sample.number)
}

pub fn Episode.span(self) -> Span {
  Span { start: @first().sample.time, end: @last().sample.time }
}

pub fn Episode.worst(self) -> Mismatch {
  claim @mismatches.has(result)
  claim every mismatch in @mismatches { mismatch.error.abs() <= result.error.abs() }

  @mismatches.min_by(mismatch => -mismatch.error.abs()) else panic("an episode is never empty")
}

pub fn gather(found: [Mismatch], signal: Signal, track: Track, period: Int) -> List<Episode> {
  // No mismatch is lost, repeated or changed.
  claim result.flat_map(episode => episode.mismatches) == found
  claim every episode in result { episode.mismatches.size > 0 }

  holds = stuck_holds(found, signal, track, period)
  var episodes = List<Episode>()
  for at, mismatch in found {
    invariant episodes.flat_map(episode => episode.mismatches) == found[..at]

    continues = at > 0
      and holds[at] == holds[at - 1]
      and (holds[at] is not none or are_close(found[at - 1], mismatch, period))
    if continues {
      episodes[episodes.size - 1].mismatches.push(mismatch)
    } else {
      episodes.push(Episode { is_stuck: holds[at] is not none, mismatches: [mismatch] })
    }
  }

  episodes
}

// An error that hovers around the tolerance is one episode, and not hundreds.
fn are_close(earlier: Mismatch, later: Mismatch, period: Int) -> Bool {
  later.sample.time - earlier.sample.time <= max(second, period * 5 / 2)
}

// A hold is an unbroken run of samples with the same value. For each mismatch, this returns the
// position at which its hold starts if the recorder was stuck there, and otherwise none.
fn stuck_holds(found: [Mismatch], signal: Signal, track: Track, period: Int) -> List<Int?> {
  starts = hold_starts(track, period)
  var holds = List<Int?>()
  for run in found.chunks_by(mismatch => starts[mismatch.position]) {
    last = run[run.size - 1].position
    start = starts[last]

    // If the signal only moves to catch up with a new value, that value was early and not stuck.
    is_new = start > 0 and signal.covers(track.samples[start - 1].time)
    end = if is_new { last + 1 } else { starts.partition_point(other => other <= start) }
    is_stuck = run.size >= min_stuck_samples and moves_during(signal, track.samples[start..end])
    holds.grow_by(run.size, if is_stuck { start } else { none })
  }

  holds
}

fn hold_starts(track: Track, period: Int) -> List<Int> {
  var starts = List<Int>()
  for at, sample in track.samples {
    is_held = dropouts.follows_on(track, period, at) and track.samples[at - 1].value == sample.value
    starts.push(if is_held { starts[at - 1] } else { at })
  }

  starts
}

fn moves_during(signal: Signal, held: [Sample]) -> Bool {
  initial = signal.value_at(held[0].time)
  held.any(sample => signal.error_at(sample.time, initial).abs() > signal.channel.tolerance)
}
