// The bits of a stored word that hold one channel's count.

// Bit 1 is the least significant.
pub type Bit = Int where 1 <= it <= 32

pub data Field { low: Bit, high: Bit, is_signed: Bool } where low <= high

pub fn Field.count(self, word: u32) -> Int {
  // The bits are read as a binary number. In two's complement, the top one counts negatively.
  spec binary = (Int(word) % (1 << @high)) >> (@low - 1)
  spec is_negative = @is_signed and has_bit32(word, @high - 1)
  claim result == binary - if is_negative { 2 << (@high - @low) } else { 0 }

  width = @high - @low + 1
  unsigned = (Int(word) >> (@low - 1)) & ((1 << width) - 1)
  if @is_signed and unsigned >= (1 << (width - 1)) { unsigned - (1 << width) } else { unsigned }
}

// Returns the lowest and the highest count. Some word gives each one between them.
pub fn Field.limits(self) -> (Int, Int) {
  size = 1 << (@high - @low + 1)
  if @is_signed { (-size / 2, size / 2 - 1) } else { (0, size - 1) }
}

// No word gives a count beyond the limits.
pub proof fn counts_are_within_limits(field: Field, word: u32) {
  claim field.limits().0 <= field.count(word) <= field.limits().1
}

// Each count within the limits is given by the word that has it in the field's bits.
pub proof fn limits_hold_only_counts(field: Field, count: Int) {
  require field.limits().0 <= count <= field.limits().1

  claim field.count(u32.wrap(count * (1 << (field.low - 1)))) == count
}

pub spec fn Field.is_same_in(self, word: u32, other: u32) -> Bool {
  every at in 0..32 {
    if @low <= at + 1 <= @high { has_bit32(word, at) == has_bit32(other, at) }
  }
}

// Each of the field's bits matters to the count, and no other does.
pub proof fn only_its_bits_count(field: Field, word: u32, other: u32) {
  claim (field.count(word) == field.count(other)) == field.is_same_in(word, other)
}

expect Field { low: 3, high: 12, is_signed: false }.count(2226) == 556
expect Field { low: 1, high: 12, is_signed: true }.count(4092) == -4
expect Field { low: 1, high: 12, is_signed: true }.count(0xf7ff) == 2047
expect Field { low: 1, high: 32, is_signed: false }.count(0xffff_ffff) == 4_294_967_295
expect Field { low: 1, high: 32, is_signed: true }.count(0x8000_0000) == -2_147_483_648
expect Field { low: 32, high: 32, is_signed: true }.count(0x8000_0000) == -1
