// Finds the recorded samples that disagree with a test signal. Times are on the bench's clock.
import ./logs { Sample }
import ./signals { Signal }
import ./units { Value }

pub data Mismatch {
  position: Int,  // among the channel's usable samples
  sample: Sample,
  expected: Value,
  error: Int,
}

pub spec fn Mismatch.is_measured_against(self, signal: Signal) -> Bool {
  @expected == signal.fed(@sample.time)
    and @error == signals.change(signal.channel.kind, @expected, @sample.value)
    and @error.abs() > signal.channel.tolerance
}

// A sample is wrong if it's within a millisecond of the test, and at no time within its slack does
// the signal come within tolerance of it.
pub spec fn is_wrong(signal: Signal, sample: Sample) -> Bool {
  slack = signal.channel.slack
  signals.is_checked(signal.span, sample.time)
    and not signal.comes_near(sample.time - slack, sample.time + slack, sample.value)
}

// A sample from before or after the test has nothing to disagree with.
pub fn disagrees(signal: Signal, sample: Sample) -> Bool {
  claim result == is_wrong(signal, sample)

  signal.covers(sample.time) and not signal.agrees(sample.time, sample.value)
}

pub fn find(signal: Signal, recorded: [Sample]) -> List<Mismatch> {
  // These are just the samples that disagree, each once and with the number that it came with.
  claim result.map(mismatch => mismatch.sample)
    == recorded.filter(sample => is_wrong(signal, sample))
  claim every mismatch in result { mismatch.is_measured_against(signal) }
  claim every mismatch in result { recorded.get(mismatch.position) == mismatch.sample }

  var found = List<Mismatch>()
  for position, sample in recorded {
    if not disagrees(signal, sample) { continue }
    expected = signal.value_at(sample.time)
    found.push(Mismatch {
      position,
      sample,
      expected,
      error: signal.error_at(sample.time, sample.value),
    })
  }

  found
}
