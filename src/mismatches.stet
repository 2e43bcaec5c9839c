// Finds the recorded samples that disagree with a test signal. Times are on the bench's clock.
import ./logs { Sample }
import ./signals { Signal }
import ./units { Value }

pub data Mismatch {
  position: Int,  // among the channel's usable samples
  sample: Sample,
  expected: Value,
  error: Int,
}

// A sample from before or after the test has nothing to disagree with.
pub fn disagrees(signal: Signal, sample: Sample) -> Bool {
  signal.covers(sample.time) and not signal.agrees(sample.time, sample.value)
}

pub fn find(signal: Signal, recorded: [Sample]) -> List<Mismatch> {
  // These are just the samples that disagree, each once and with the number that it came with.
  claim result.map(mismatch => mismatch.sample)
    == recorded.filter(sample => disagrees(signal, sample))

  var found = List<Mismatch>()
  for position, sample in recorded {
    if not disagrees(signal, sample) { continue }
    expected = signal.value_at(sample.time)
    found.push(Mismatch {
      position,
      sample,
      expected,
      error: signal.error_at(sample.time, sample.value),
    })
  }

  found
}
