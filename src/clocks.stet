// The correction that moves the recorder's times onto the bench's clock.
import ./logs { Blank, Sample, Track }

pub const billion = 1_000_000_000

// Parts per billion by which the recorder's clock runs fast, up to a half.
pub type Drift = Int where -billion / 2 <= it <= billion / 2

// The recorder's clock reads `offset` more than the bench's when the bench's reads `origin`.
pub data Correction { origin: Int, offset: Int, drift: Drift }

// This is 1,000 ppm, which is far beyond what a crystal does.
pub const max_plausible_drift = billion / 1000

pub fn Correction.is_plausible(self) -> Bool { @drift.abs() <= max_plausible_drift }

pub fn Correction.bench_time(self, recorder_time: Int) -> Int {
  claim result == exact_bench_time(self, recorder_time)

  elapsed = (recorder_time - @offset - @origin).mul_div(billion, billion + @drift, :floor)
    else panic("twice a log's time fits in an Int")
  @origin + elapsed
}

// Returns the clock with this drift that reads the same at bench time `pivot`.
pub fn Correction.with_drift(self, drift: Drift, pivot: Int) -> Correction {
  gained = (pivot - @origin).mul_div(drift - @drift, billion, :half_even)
    else panic("two drifts differ by no more than the whole")
  Correction { ..self, offset: @offset - gained, drift }
}

// A correction never changes the order of two samples.
pub proof fn order_is_kept(correction: Correction, earlier: Int, later: Int) {
  require earlier <= later

  claim exact_bench_time(correction, earlier) <= exact_bench_time(correction, later)
}

// Each sample has its corrected time, whether or not it's usable, and keeps its number and any
// value.
pub spec fn is_corrected(aligned: Track, original: Track, correction: Correction) -> Bool {
  aligned.samples.size == original.samples.size
    and aligned.blanks.size == original.blanks.size
    and every at, sample in original.samples {
      aligned.samples[at].number == sample.number
        and aligned.samples[at].value == sample.value
        and aligned.samples[at].time == exact_bench_time(correction, sample.time)
    }
    and every at, blank in original.blanks {
      aligned.blanks[at].number == blank.number
        and aligned.blanks[at].time == exact_bench_time(correction, blank.time)
    }
}

pub spec fn exact_bench_time(correction: Correction, recorder_time: Int) -> Int {
  correction.origin + ((recorder_time - correction.offset - correction.origin) * billion).floor_div(
    billion + correction.drift
  )
}

pub fn Correction.apply(self, track: Track) -> Track {
  claim is_corrected(result, track, self)
  claim if track.is_in_order() { result.is_in_order() }

  prove every earlier: Int, later: Int {
    if earlier <= later {
      exact_bench_time(self, earlier) <= exact_bench_time(self, later)
    }
  } by {
    order_is_kept(self, earlier, later)
  }

  Track {
    samples: track.samples.map(sample => Sample { ..sample, time: @bench_time(sample.time) }),
    blanks: track.blanks.map(blank => Blank { ..blank, time: @bench_time(blank.time) }),
  }
}

test "a clock that starts 5 s ahead and gains 1,000 ppm is 6 s ahead after 1,000 s" {
  correction = Correction { origin: 100_000_000, offset: 5_000_000, drift: 1_000_000 }
  aligned = correction.apply(Track {
    samples: [Sample { number: 7, time: 105_000_000, value: 1 }],
    blanks: [Blank { number: 8, time: 1_106_000_000 }],
  })

  expect aligned.samples == [Sample { number: 7, time: 100_000_000, value: 1 }]
  expect aligned.blanks == [Blank { number: 8, time: 1_100_000_000 }]
}
