// A plain model of converting a raw log by hand. It shares no code with the decoders.
import ./channels { Kind }

pub type Place = Int where 1 <= it <= 32
pub type Small = Int where -4 <= it <= 4

pub table Factor | cell: Str             | trillionths: Int {
  absent         | ""                    | 1_000_000_000_000
  four           | "4"                   | 4_000_000_000_000
  synchro        | "0.087890625"         | 87_890_625_000
  tiny           | "-5e-7"               | -500_000
  huge           | "999999.999999999999" | 999_999_999_999_999_999
}

// One channel's row in the list. A state has no scale or bias, and the other kinds have no codes.
pub data Recipe {
  kind: Kind,
  bits: (Place, Place)?,
  is_signed: Bool,
  invalid: Small,
  scale: Factor,
  bias: Small,
}

pub const columns = "bits,signed,invalid,scale,bias,codes"

// A count that the bits can't give is left off, since the list would be refused.
pub fn Recipe.cells(self) -> Text {
  field: Text = if @bits is some((a, b)) {
    "{min(a, b)}-{max(a, b)},{if @is_signed { "yes" } else { "no" }}"
  } else {
    ","
  }

  invalid: Text = if @can_give(@invalid) { "{@invalid}" } else { "" }
  if @kind is not :state { return "{field},{invalid},{@scale.cell},{@bias}," }

  downs = [1, -1].filter(count => @can_give(count)).map(count => "{count}=DOWN")
  "{field},{invalid},,,0=UP;{downs.join(";")}"
}

// Stores the count in the bits, and sees whether it comes back.
fn Recipe.can_give(self, count: Int) -> Bool {
  (a, b) = @bits else return true
  word = (count * 2.pow(min(a, b) - 1)).floor_mod(2.pow(32))
  @count(2 * word) == 2 * count
}

// Writes a number of halves.
pub fn spell(halves: Int) -> Text {
  "{if halves < 0 { "-" } else { "" }}{halves.abs() / 2}{if halves % 2 == 0 { "" } else { ".5" }}"
}

// Both the stored number and the count are in halves.
pub fn Recipe.count(self, stored: Int) -> Int? {
  (a, b) = @bits else return stored
  if stored % 2 != 0 or not (0 <= stored / 2 <= 4_294_967_295) { return none }

  binary = (stored / 2).to_radix(2, 32)
  var count = if @is_signed and binary[32 - max(a, b)] == '1' { -1 } else { 0 }
  for digit in binary[32 - max(a, b)..33 - min(a, b)].bytes { count = 2 * count + Int(digit - '0') }
  2 * count
}

// Returns the converted log's cell, which is empty if the sample is unusable.
pub fn Recipe.convert(self, stored: Int) -> Text {
  count = @count(stored) else return ""
  if count == 2 * @invalid { return "" }
  if @kind is :state {
    return match count {
      0 => "UP"
      2 | -2 => "DOWN"
      else => "code {spell(count)}"
    }
  }

  exact = i128(count) * @scale.trillionths + i128(@bias) * 2_000_000_000_000
  millionths = (exact.abs() + 1_000_000) / 2_000_000
  if millionths > 1_000_000_000_000_000_000 { return "" }
  "{if exact < 0 { "-" } else { "" }}{millionths}e-6"
}
