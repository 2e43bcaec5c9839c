// Lines every channel up with its test signal, and lists what's wrong.
part proofs/inspection

import ./clocks { Correction }
import ./dropouts { Dropout }
import ./episodes { Episode }
import ./logs { Track }
import ./mismatches
import ./signals { Signal }
import ./units { Span }

// What was fed to one channel and what it stored, each on its own clock.
pub data Pair { signal: Signal, recorded: Track }

// One channel on the bench's clock.
pub type Strip {
  pub readonly signal: Signal,
  pub readonly recorded: Track,
  pub readonly period: Int,
  pub readonly dropouts: List<Dropout>,
  pub readonly episodes: List<Episode>,
}
  claim @recorded.is_in_order()
  claim @dropouts == dropouts.find(@signal, @recorded, @period)
  claim if dropouts.is_short_of_rate(@signal, @recorded) { @dropouts.size > 0 }
  // The episodes hold each wrong sample once, and no others.
  claim @episodes.flat_map(episode => episode.mismatches).map(mismatch => mismatch.sample)
    == @recorded.samples.filter(sample => mismatches.is_wrong(@signal, sample))
  claim every mismatch in @episodes.flat_map(episode => episode.mismatches) {
    mismatch.is_measured_against(@signal)
  }
  // The report looks up a wrong sample's stored number by this position.
  claim every mismatch in @episodes.flat_map(episode => episode.mismatches) {
    @recorded.samples.get(mismatch.position) == mismatch.sample
  }

pub fn Strip.count_checked(self) -> Int { @signal.count_checked(@recorded.samples) }

// How many wrong samples have this number. A log's own numbers may repeat.
pub spec fn Strip.count_wrong(self, number: Int) -> Int {
  @recorded.samples.count(
    sample => sample.number == number and mismatches.is_wrong(@signal, sample)
  )
}

pub fn inspect(pairs: [Pair], correction: Correction) -> List<Strip> {
  proved require every pair in pairs { pair.recorded.is_in_order() }

  // One clock correction applies to all channels.
  claim result.size == pairs.size and every at in 0..pairs.size {
    clocks.is_corrected(result[at].recorded, pairs[at].recorded, correction)
      and result[at].signal == pairs[at].signal
  }

  pairs.map(pair => inspect_channel(pair, correction))
}

fn inspect_channel(pair: Pair, correction: Correction) -> Strip {
  proved require pair.recorded.is_in_order()

  claim clocks.is_corrected(result.recorded, pair.recorded, correction)
  claim result.signal == pair.signal

  signal = pair.signal
  recorded = correction.apply(pair.recorded)
  period = dropouts.period_of(signal.channel, recorded, signal.span)
  lost = dropouts.find(signal, recorded, period)
  wrong = episodes.gather(mismatches.find(signal, recorded.samples), signal, recorded, period)
  Strip { signal, recorded, period, dropouts: lost, episodes: wrong }
}

pub fn tested_span(pairs: [Pair]) -> Span {
  require pairs.size > 0

  var span = pairs[0].signal.span
  for pair in pairs {
    span = Span {
      start: min(span.start, pair.signal.span.start),
      end: max(span.end, pair.signal.span.end),
    }
  }

  span
}

pub type Evidence = lost(Dropout) | wrong(Episode)

pub table Fault | noun: Str     | plural: Str {
  dropout       | "dropout"     | "dropouts"
  stuck         | "stuck value" | "stuck values"
  mismatch      | "mismatch"    | "mismatches"
}

// `number` names a finding in both the report and the pages. `strip` is its channel's position.
pub data Finding { number: Int = 0, strip: Int, span: Span, evidence: Evidence }

pub fn Finding.fault(self) -> Fault {
  match @evidence {
    :lost(_) => :dropout
    :wrong(episode) => if episode.is_stuck { :stuck } else { :mismatch }
  }
}

pub spec fn Strip.has(self, evidence: Evidence) -> Bool {
  match evidence {
    :lost(dropout) => @dropouts.has(dropout)
    :wrong(episode) => @episodes.has(episode)
  }
}

// How many times the findings say that a strip's sample with this number is wrong.
pub spec fn times_cited(findings: [Finding], strip: Int, number: Int) -> Int {
  findings.sum(finding => {
    if finding.strip == strip and finding.evidence is :wrong(episode) {
      episode.times_cited(number)
    } else {
      0
    }
  })
}

// Returns the findings of all channels, numbered from 1 in order of time.
pub fn list_findings(strips: [Strip]) -> List<Finding> {
  // Each wrong sample is cited once, under its own channel, and no other is.
  claim every at, strip in strips {
    every number: Int { times_cited(result, at, number) == strip.count_wrong(number) }
  }

  // No dropout is left out.
  claim every at, strip in strips {
    every dropout in strip.dropouts {
      result.any(finding => finding.strip == at and finding.evidence == :lost(dropout))
    }
  }

  claim result.size == strips.sum(strip => strip.dropouts.size + strip.episodes.size)
  claim every at, finding in result {
    finding.number == at + 1
      and 0 <= finding.strip < strips.size
      and strips[finding.strip].has(finding.evidence)
  }

  var findings = List<Finding>()
  for at, strip in strips {
    invariant every finding in findings {
      0 <= finding.strip < at and strips[finding.strip].has(finding.evidence)
    }

    invariant every other in 0..strips.size {
      every number: Int {
        times_cited(findings, other, number)
          == if other < at { strips[other].count_wrong(number) } else { 0 }
      }
    }

    findings.append(strip.findings(at))
  }

  findings.sort_by(finding => finding.span.start)
  numbered(findings)
}

// `at` is the strip's own position.
fn Strip.findings(self, at: Int) -> List<Finding> {
  claim result.size == @dropouts.size + @episodes.size
  claim every finding in result { finding.strip == at and @has(finding.evidence) }
  claim every dropout in @dropouts { result.any(finding => finding.evidence == :lost(dropout)) }
  claim every number: Int { times_cited(result, at, number) == @count_wrong(number) }

  lost =
    @dropouts.map(dropout => Finding { strip: at, span: dropout.span(), evidence: :lost(dropout) })
  wrong =
    @episodes.map(episode => Finding { strip: at, span: episode.span(), evidence: :wrong(episode) })

  prove every number: Int {
    times_cited(lost + wrong, at, number) == @count_wrong(number)
  } by {
    episodes_cite_the_wrong(self, number)

    // A dropout calls no sample wrong.
    prove times_cited(lost, at, number) == 0
  }

  lost + wrong
}

fn numbered(take findings: List<Finding>) -> List<Finding> {
  claim result.size == (old findings).size
  claim every at, finding in result { finding == Finding { ..(old findings)[at], number: at + 1 } }
  claim every strip: Int, number: Int {
    times_cited(result, strip, number) == times_cited(old findings, strip, number)
  }

  for at, edit finding in findings { finding.number = at + 1 }
  findings
}
