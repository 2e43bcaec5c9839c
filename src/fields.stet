// The bits of a stored word that hold one channel's count.

// Bit 1 is the least significant.
pub type Bit = Int where 1 <= it <= 32

pub data Field { low: Bit, high: Bit, is_signed: Bool } where low <= high

pub fn Field.count(self, word: u32) -> Int {
  width = @high - @low + 1
  unsigned = (Int(word) >> (@low - 1)) & ((1 << width) - 1)
  if @is_signed and unsigned >= (1 << (width - 1)) { unsigned - (1 << width) } else { unsigned }
}

expect Field { low: 3, high: 12, is_signed: false }.count(2226) == 556
expect Field { low: 1, high: 12, is_signed: true }.count(4092) == -4
expect Field { low: 1, high: 12, is_signed: true }.count(0xf7ff) == 2047
expect Field { low: 1, high: 32, is_signed: false }.count(0xffff_ffff) == 4_294_967_295
expect Field { low: 1, high: 32, is_signed: true }.count(0x8000_0000) == -2_147_483_648
expect Field { low: 32, high: 32, is_signed: true }.count(0x8000_0000) == -1
