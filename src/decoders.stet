// Turns the numbers that a recorder stored into one channel's values.
import ./fields { Field }
import ./numbers { Number, ten_to }
import ./units { Value }

// A scale counts trillionths, up to ±1e6.
pub type Scale = Int where -max_scale <= it <= max_scale
pub const unit_scale = 1_000_000_000_000
const max_scale = 1_000_000 * unit_scale

pub data Decoder {
  field: Field? = none,
  invalid: Set<Int> = Set(),  // the counts that mean no data
  scale: Scale = unit_scale,
  bias: Value = 0,
  codes: Map<Int, Text> = Map(),  // the state that each count stands for
}

// Returns none if the sample is unusable.
pub fn Decoder.count(self, stored: Number) -> Number? {
  count = if @field is some(field) {
    Number(field.count(try u32.of(try stored.to_int())))
  } else {
    stored
  }

  if count.to_int() is some(whole) and @invalid.has(whole) { none } else { count }
}

// Returns count × scale + bias, or none if that's out of range.
pub fn Decoder.value(self, count: Number) -> Value? {
  // The bias is added before rounding, since it can change which way is away from zero.
  millionth = ten_to(count.places + 6)
  exact = count.digits.mul_int(@scale).add(millionth.mul_int(@bias))
  rounded = exact.div_rounded(millionth, :half_up) else panic("a power of ten isn't 0")
  Value.of(try rounded.to_int())
}

pub fn Decoder.state(self, count: Number) -> Text {
  if count.to_int() is some(whole) and @codes.get(whole) is some(name) { return name }
  "code {count.text()}"
}
