// One run on the bench, from its two logs to its report.
import ./channels { Channel }
import ./clocks { Correction, Drift }
import ./dropouts
import ./estimation
import ./inspection { Pair }
import ./logs { Logbook, StateNames, Track }
import ./report { Report }
import ./signals { Signal }
import ./unchecked

pub type Problem =
  | no_signal(channel: Text)
  | no_landmarks     // nothing in the logs gives a clock
  | nothing_checked  // the estimated clock puts every usable sample outside the test

pub data KnownClock { offset: Int, drift: Drift }

// The signal has all of its track's samples, and is tested until the last of them, or for a state,
// until the last of any track.
pub spec fn is_whole_signal(signal: Signal, tracks: [Track], at: Int) -> Bool {
  require 0 <= at < tracks.size

  end = signal.span.end
  signal.samples == tracks[at].samples
    and if signal.channel.kind is :state {
      (any track in tracks { track.samples.last()?.time == end })
        and every track in tracks { track.samples.last() is some(last) and last.time <= end }
    } else {
      signal.samples.last()?.time == end
    }
}

pub fn compare(
  listed: [Channel],
  fed: Logbook,
  stored: Logbook,
  states: StateNames,
  known: KnownClock?,
) -> Report {
  require listed.size > 0
  proved require every track in stored.tracks { track.is_in_order() }

  // Each strip has its own channel's two logs. The correction that the report gives is applied to
  // every recording, and to no test signal.
  claim if succeeds {
    result.strips.size == listed.size and every at, strip in result.strips {
      strip.signal.channel == listed[at]
        and is_whole_signal(strip.signal, fed.tracks[..listed.size], at)
        and clocks.is_corrected(strip.recorded, stored.tracks[at], result.correction)
    }
  }

  claim if succeeds { result.findings == inspection.list_findings(result.strips) }

  // The findings cite each wrong sample once, by its number in the recorder's log, and no other.
  claim if succeeds {
    every at, strip in result.strips {
      every number: Int {
        inspection.times_cited(result.findings, at, number) == strip.count_wrong(number)
      }
    }
  }

  // A channel that's short of its rate never passes.
  claim if succeeds and result.findings.is_empty() {
    every strip in result.strips { not dropouts.is_short_of_rate(strip.signal, strip.recorded) }
  }

  // An estimated clock always leaves something to check.
  claim if succeeds and known is none {
    any strip in result.strips {
      any sample in strip.recorded.samples { signals.is_checked(strip.signal.span, sample.time) }
    }
  }

  claim if succeeds and known is some(clock) {
    result.correction.offset == clock.offset and result.correction.drift == clock.drift
  }

  claim if succeeds and result.warnings.is_empty() {
    every strip in result.strips { unchecked.is_well_checked(strip, result.span, known is none) }
  }

  pairs = pair_up(listed, fed, stored)
  span = inspection.tested_span(pairs)
  var warnings = List<Text>()
  correction = if known is some(clock) {
    Correction { origin: span.start, offset: clock.offset, drift: clock.drift }
  } else {
    estimate_clock(pairs, edit warnings)
  }

  unlisted = fed.unlisted.union(stored.unlisted).keys()
  if not unlisted.is_empty() {
    warnings.push("Warning: not in the channel list, so not checked: {unlisted.join(", ")}.")
  }

  strips = inspection.inspect(pairs, correction)
  if known is none and strips.all(strip => strip.count_checked() == 0) {
    fail Problem.nothing_checked
  }

  findings = inspection.list_findings(strips)
  warnings.append(unchecked.warnings(strips, span, is_estimated: known is none))
  Report {
    span,
    correction,
    strips,
    findings,
    state_names: states.list(),
    raw: stored.raw,
    warnings,
  }
}

fn estimate_clock(pairs: [Pair], edit warnings: List<Text>) -> Correction {
  proved require every pair in pairs { pair.recorded.is_in_order() }

  estimate = estimation.estimate(pairs) else fail Problem.no_landmarks
  if estimate.is_weak {
    warnings.push("Warning: the clock may be wrong, as most changes in the logs don't line up.")
  }

  if estimate.is_ambiguous {
    warnings.push("Warning: the clock may be wrong, as another offset fits about as well.")
  }

  // On a plain ramp, a wrong gain looks just like a drift, and the correction would hide it.
  if not estimate.correction.is_plausible() {
    warnings.push("Warning: so large a drift may be hiding a fault, such as a wrong gain.")
  }

  estimate.correction
}

fn pair_up(listed: [Channel], fed: Logbook, stored: Logbook) -> List<Pair> {
  claim if succeeds {
    result.size == listed.size and every at, pair in result {
      pair.signal.channel == listed[at]
        and is_whole_signal(pair.signal, fed.tracks[..listed.size], at)
        and pair.recorded == stored.tracks[at]
    }
  }

  var log_end = Int.min_value()
  for at, channel in listed {
    last = fed.tracks[at].samples.last() else fail Problem.no_signal(channel.name)
    log_end = max(log_end, last.time)
  }

  List.filled_by(listed.size, at => Pair {
    signal: Signal(listed[at], fed.tracks[at].samples, log_end),
    recorded: stored.tracks[at],
  })
}
