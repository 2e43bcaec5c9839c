// Turns the numbers that a recorder stored into one channel's values.
import big
import ./fields { Field }
import ./numbers { Number, ten_to }
import ./units { Value }

// A scale counts trillionths, up to ±1e6.
pub type Scale = Int where -max_scale <= it <= max_scale
pub const unit_scale = numbers.trillion
const max_scale = 1_000_000 * unit_scale

pub data Decoder {
  field: Field? = none,
  invalid: Set<Int> = Set(),  // the counts that mean no data
  scale: Scale = unit_scale,
  bias: Value = 0,
  codes: Map<Int, Text> = Map(),  // the state that each count stands for
}

// Returns none if the sample is unusable.
pub fn Decoder.count(self, stored: Number) -> Number? {
  claim if @field is some(field) {
    if stored.to_int() is some(word) and 0 <= word <= 4_294_967_295 {
      (result is none) == @invalid.has(field.count(u32(word)))
        and if result is some(given) { given.to_int() == field.count(u32(word)) }
    } else {
      result is none
    }
  } else if stored.to_int() is some(whole) and @invalid.has(whole) {
    result is none
  } else {
    result == stored
  }

  count = if @field is some(field) {
    Number(field.count(try u32.of(try stored.to_int())))
  } else {
    stored
  }

  if count.to_int() is some(whole) and @invalid.has(whole) { none } else { count }
}

// A value or a state comes from the count alone, so the word's other bits can't change it, or
// whether it's usable.
pub proof fn other_bits_are_ignored(decoder: Decoder, word: u32, other: u32) {
  require decoder.field is some(field) and field.is_same_in(word, other)

  claim decoder.count(Number(word)) == decoder.count(Number(other))

  if decoder.field is some(field) { fields.only_its_bits_count(field, word, other) }
}

// Returns count × scale + bias, or none if that's out of range.
pub fn Decoder.value(self, count: Number) -> Value? {
  // It's the nearest millionth to the exact answer, and of two, the one that's further from zero.
  spec unit = big.power(10, count.places + 6)
  spec answer = count.digits.value() * @scale + @bias * unit
  claim if result is some(value) {
    2 * (value * unit - answer).abs() < unit
      or (2 * (value * unit - answer).abs() == unit and (value * unit).abs() > answer.abs())
  }

  // It's only unusable if it rounds to beyond ±1e12.
  claim (result is none) == (2 * answer.abs() >= 2_000_000_000_000_000_001 * unit)

  // The bias is added before rounding, since it can change which way is away from zero.
  millionth = ten_to(count.places + 6)
  exact = count.digits.mul_int(@scale).add(millionth.mul_int(@bias))
  rounded = exact.div_rounded(millionth, :half_up) else panic("a power of ten isn't 0")
  Value.of(try rounded.to_int())
}

pub fn Decoder.state(self, count: Number) -> Text {
  if count.to_int() is some(whole) and @codes.get(whole) is some(name) { return name }
  "code {count.text()}"
}
