// Short ways for tests to write samples and signals, in seconds and whole units.
import ./channels { Channel, Kind }
import ./logs { Sample }
import ./signals { Signal }

pub fn millionths(number: F64) -> Int { (number * 1e6).round().to_int() else panic("too large") }

pub fn each_second(values: [Int]) -> List<(F64, F64)> {
  List.filled_by(values.size, at => (F64(at), F64(values[at])))
}

pub fn samples_of(points: [(F64, F64)]) -> List<Sample> {
  List.filled_by(points.size, at => Sample {
    number: at + 1,
    time: millionths(points[at].0),
    value: millionths(points[at].1),
  })
}

// Numbers and headings get a tolerance of 1.
pub fn signal_of(kind: Kind, points: [(F64, F64)]) -> Signal {
  channel = Channel {
    name: kind.name,
    kind,
    tolerance: if kind is :state { 0 } else { millionths(1.0) },
  }

  Signal(channel, samples_of(points), millionths(points[points.size - 1].0))
}
