// Judges a recorded sample under a whole region of clocks at once. Each question here is answered
// true only if that's so under every one of them.
import ./logs { Sample }
import ./regions { Region }
import ./signals { Signal }
import ./units { Value }

// The region's clocks put the sample within `leeway` of this bench time.
pub type Placement { signal: read Signal, value: Value, time: Int, leeway: Int }

// A sound recorder needs no slack under its true clock, and if the estimate allowed any, a clock
// halfway to a late channel could clear it. This much is left for times that a log has rounded.
const rounding = units.second / 1000

pub fn place(signal: Signal, sample: Sample, region: Region) -> Placement {
  time = region.center.bench_time(sample.time)
  Placement { signal, value: sample.value, time, leeway: region.leeway(time) }
}

pub fn Placement.is_tested(self) -> Bool {
  @signal.covers(@time - @leeway) and @signal.covers(@time + @leeway)
}

// It would be wrong with no slack, whether or not it's in the test.
pub fn Placement.is_mistimed(self) -> Bool { @is_wrong(min(@signal.channel.slack, rounding)) }

pub fn Placement.is_mistimed_in_test(self) -> Bool { @is_tested() and @is_mistimed() }

// The report would call it wrong.
pub fn Placement.is_mismatch(self) -> Bool { @is_tested() and @is_wrong(@signal.channel.slack) }

fn Placement.is_wrong(self, slack: Int) -> Bool {
  not @signal.agrees_within(slack + @leeway, @time, @value)
}
