// A simulated bench and recorder. The signals are formulas, so that what the recorder stores owes
// nothing to the program's own interpolation.
import random
import ./channels { Channel, Kind }
import ./fixtures { millionths, samples_of }
import ./inspection { Pair }
import ./logs { Track }
import ./signals { Signal }

pub table Feed | kind: Kind | tolerance: F64 | rate: F64 {
  altitude     | :number    | 20.0           | 4.0
  heading      | :heading   | 1.0            | 2.0
  gear         | :state     | 0.0            | 1.0
  wave         | :number    | 0.1            | 8.0
  steps        | :number    | 1.0            | 2.0
  level        | :number    | 1.0            | 1.0
}

fn Feed.at(self, time: F64) -> F64 {
  tick = (time * 10.0 + 1e-6).floor() / 10.0  // The bench only switches when it logs a sample.
  match self {
    :altitude => 5000.0 + 3000.0 * (time / 31.0).sin() + 400.0 * (time / 4.7).sin()
    :heading => (time * 3.0 + 60.0 * (time / 9.0).sin()).floor_mod(360.0)
    :gear => ((tick / 3.1).sin() + (tick / 1.7).sin() * 0.4 + 1.5).floor()
    :wave => 5.0 * (time * 36.0).to_radians().sin()
    :steps => 10.0 * (3.0 * (tick / 7.3).sin() + tick / 50.0).floor()
    :level => 28.0
  }
}

pub data Rig { offset: F64 = 0.0, ppm: F64 = 0.0, length: F64 = 200.0, seed: Int = 0 }

pub fn Rig.recorder_time(self, bench_time: F64) -> F64 { @offset + bench_time * (1.0 + @ppm / 1e6) }

// The recorder adds noise of up to a quarter of the tolerance, and sees the signal `lag` late.
pub fn Rig.record(self, feed: Feed, lag: F64 = 0.0) -> Pair {
  var rng = random.stream(@seed, Int(feed))
  fed = List.filled_by(count(@length * 10.0) + 1, at => (F64(at) / 10.0, feed.at(F64(at) / 10.0)))
  phase = rng.float()
  stored = List.filled_by(count(@length * feed.rate), at => {
    time = (F64(at) + phase) / feed.rate
    (@recorder_time(time), feed.at(time - lag) + (rng.float() - 0.5) * feed.tolerance / 2.0)
  })

  channel = Channel { name: feed.name, kind: feed.kind, tolerance: millionths(feed.tolerance) }
  Pair {
    signal: Signal(channel, samples_of(fed), millionths(@length)),
    recorded: Track { samples: samples_of(stored) },
  }
}

fn count(number: F64) -> Int { number.floor().to_int() else panic("too many") }
