// How often the recorder should store a channel.
import ./numbers { trillion }
import ./units { second }

// The period is rounded to a microsecond, which would miscount a long run of them. So the samples a
// second are kept too.
pub data Rate { period: Int, trillionths: Trillionths }

type Trillionths = Int where 0 <= it <= 1_000_000 * trillion

// Reads a number of samples a second, from 1e-6 to 1e6.
pub fn parse(text: Str) -> Rate? {
  rate = try text.to_float()
  if not (1e-6 <= rate <= 1e6) { return none }
  trillionths = try Trillionths.of(try numbers.parse_trillionths(text))
  Rate { period: units.nearest(F64(second) / rate), trillionths }
}
