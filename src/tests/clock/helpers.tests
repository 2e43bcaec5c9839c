// The signals that tests of the estimated clock share, and short ways to read what comes of them.
import random
import /src/estimation { Estimate, estimate }
import /src/fixtures { millionths }
import /src/inspection { Pair }
import /src/profiles { Profile, every_ten_seconds, toggled }
import /src/rig { Rig }
import /src/units { in_seconds }

pub const minute_rig = Rig { offset: 100.0, length: 60.0 }

pub fn altitude(take corners: List<(F64, F64)>, rate: F64, phase: F64) -> Profile {
  Profile { name: "altitude", kind: :number, corners, tolerance: 25.0, rate, phase }
}

pub fn gear(take corners: List<(F64, F64)>, rate: F64, phase: F64) -> Profile {
  Profile { name: "gear", kind: :state, corners, rate, phase }
}

pub const zigzag = altitude(every_ten_seconds([0, 3500, 500, 3000, 1000, 5000, 0]), 2.0, 0.25)

pub const gear_cycles = gear(toggled([10.1, 25.7, 36.2, 45.9], 60.0), 1.0, 0.95)

pub const slow_turn = Profile {
  name: "heading",
  kind: :heading,
  corners: [(0.0, 330.0), (30.0, 420.0), (60.0, 510.0)],
  tolerance: 2.0,
  phase: 0.5,
}

pub fn record_minute(played: [Profile]) -> List<Pair> {
  played.map(profile => profile.record(minute_rig))
}

// Each input of a test stands for this many drawn bench tests.
pub const draws = 4

pub fn draw_rig(edit rng: random.Rng, length: Int) -> Rig {
  Rig {
    offset: F64(rng.between(-5_000_000, 5_000_000)) / 1000.0,
    ppm: F64([0, rng.between(-200, 200), rng.between(-1000, 1000)][rng.below(3)]),
    length: F64(length),
    seed: rng.below(1000),
  }
}

pub fn estimate_for(pairs: [Pair]) -> Estimate { estimate(pairs) else panic("no estimate") }

// Returns how many seconds the estimate is off by, at the worse end of the test.
pub fn seconds_off(found: Estimate, rig: Rig) -> F64 {
  errors = [0.0, rig.length].map(time => {
    (in_seconds(found.correction.bench_time(millionths(rig.recorder_time(time)))) - time).abs()
  })

  max(errors[0], errors[1])
}

pub fn findings(pairs: [Pair], found: Estimate) -> List<Text> {
  inspection.list_findings(inspection.inspect(pairs, found.correction))
    .map(finding => "{pairs[finding.strip].signal.channel.name} {finding.fault().noun}")
}

pub fn estimated_findings(pairs: [Pair]) -> List<Text> { findings(pairs, estimate_for(pairs)) }

pub fn faulty_channels(pairs: [Pair], found: Estimate) -> List<Text> {
  inspection.inspect(pairs, found.correction)
    .filter(strip => strip.episodes.size + strip.dropouts.size > 0)
    .map(strip => strip.signal.channel.name)
}

pub fn channels_with_wrong_values(pairs: [Pair], found: Estimate) -> List<Text> {
  inspection.inspect(pairs, found.correction)
    .filter(strip => strip.episodes.size > 0)
    .map(strip => strip.signal.channel.name)
}
