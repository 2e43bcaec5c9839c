// A rough clock, as the landmarks give it. Its times are in seconds.
import ./clocks { Correction, Drift, billion }
import ./regions { Region }
import ./units { Span, in_seconds, nearest, second }

// A straight line from the recorder's time to the bench's.
pub data Line { recorder_time: F64, bench_time: F64, slope: F64 }

pub fn Line.at(self, time: F64) -> F64 { @bench_time + (time - @recorder_time) * @slope }

// Returns the clocks that the line's landmarks can't rule out.
pub fn Line.surroundings(self, doubt: F64, span: Span) -> Region? {
  center = try @to_correction(span.start)
  shift = nearest(2.0 * doubt * F64(second))
  tilt =
    min(2.0 * F64(shift) / F64(span.length()) * F64(billion), F64(billion / 2 - center.drift.abs()))
  Region { center, pivot: nearest(@bench_time * F64(second)), shift, tilt: nearest(tilt) }
}

fn Line.to_correction(self, origin: Int) -> Correction? {
  drift = try Drift.of(try ((1.0 / @slope - 1.0) * F64(billion)).round().to_int())
  reading = @recorder_time + (in_seconds(origin) - @bench_time) / @slope
  Correction { origin, offset: nearest(reading * F64(second)) - origin, drift }
}
