// Lines every channel up with its test signal, and lists what's wrong.
import ./clocks { Correction }
import ./dropouts { Dropout }
import ./episodes { Episode }
import ./logs { Track }
import ./mismatches
import ./signals { Signal }
import ./units { Span }

// What was fed to one channel and what it stored, each on its own clock.
pub data Pair { signal: Signal, recorded: Track }

// One channel on the bench's clock.
pub data Strip {
  signal: Signal,
  recorded: Track,
  period: Int,
  dropouts: List<Dropout>,
  episodes: List<Episode>,
}

pub fn inspect(pairs: [Pair], correction: Correction) -> List<Strip> {
  // One clock correction applies to all channels.
  claim result.size == pairs.size and every at in 0..pairs.size {
    clocks.is_corrected(result[at].recorded, pairs[at].recorded, correction)
      and result[at].signal == pairs[at].signal
  }

  pairs.map(pair => inspect_channel(pair, correction))
}

fn inspect_channel(pair: Pair, correction: Correction) -> Strip {
  claim clocks.is_corrected(result.recorded, pair.recorded, correction)
  claim result.signal == pair.signal

  // The episodes hold each sample that disagrees once, and no others.
  claim result.episodes.flat_map(episode => episode.mismatches).map(mismatch => mismatch.sample)
    == result.recorded.samples.filter(sample => mismatches.disagrees(pair.signal, sample))

  signal = pair.signal
  recorded = correction.apply(pair.recorded)
  period = dropouts.period_of(signal.channel, recorded)
  lost = dropouts.find(recorded, period, signal.span)
  wrong = episodes.gather(mismatches.find(signal, recorded.samples), signal, recorded, period)
  Strip { signal, recorded, period, dropouts: lost, episodes: wrong }
}

pub fn tested_span(pairs: [Pair]) -> Span {
  require pairs.size > 0

  var span = pairs[0].signal.span
  for pair in pairs {
    span = Span {
      start: min(span.start, pair.signal.span.start),
      end: max(span.end, pair.signal.span.end),
    }
  }

  span
}

pub type Evidence = lost(Dropout) | wrong(Episode)

pub table Fault | noun: Str     | plural: Str {
  dropout       | "dropout"     | "dropouts"
  stuck         | "stuck value" | "stuck values"
  mismatch      | "mismatch"    | "mismatches"
}

// `number` names a finding in both the report and the pages. `strip` is its channel's position.
pub data Finding { number: Int = 0, strip: Int, span: Span, evidence: Evidence }

pub fn Finding.fault(self) -> Fault {
  match @evidence {
    :lost(_) => :dropout
    :wrong(episode) => if episode.is_stuck { :stuck } else { :mismatch }
  }
}

// Returns the findings of all channels, numbered from 1 in order of time.
pub fn list_findings(strips: [Strip]) -> List<Finding> {
  var findings = List<Finding>()
  for at, strip in strips {
    for dropout in strip.dropouts {
      findings.push(Finding { strip: at, span: dropout.span, evidence: :lost(dropout) })
    }

    for episode in strip.episodes {
      findings.push(Finding { strip: at, span: episode.span(), evidence: :wrong(episode) })
    }
  }

  findings.sort_by(finding => finding.span.start)
  for at, edit finding in findings { finding.number = at + 1 }
  findings
}
