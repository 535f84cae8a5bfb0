// Shifts and bit operations. They treat a negative number as two's complement, with endless ones in
// front of it.
part of bigint

// The number of bits in the absolute value, which is 0 for zero.
pub fn BigInt.bit_length(self) -> Size {
  spec size = max(@value(), -@value())
  claim size < 1 << result and (result == 0 or 1 << (result - 1) <= size)

  @magnitude.bit_length()
}

// Multiplies by 2^count. If the result's `bit_length` would be over `limit`, it fails with
// :too_large before it allocates anything.
pub fn BigInt.shl(self, count: Int, limit: Int? = none) -> BigInt fails Error {
  claim if count < 0 {
    fails :negative_shift
  } else if count > 1 << 54 and @value() != 0 {
    fails :too_large
  } else if not is_within_limit(@value() * (1 << count), limit) {
    fails :too_large
  } else {
    succeeds and result.value() == @value() * (1 << count)
  }

  // A result that's within the limit, and could be held, is never refused.
  claim if fails :too_large and is_within_limit(@value() * (1 << count), limit) {
    is_beyond_reach(@value() * (1 << count))
  }

  // A refusal is cheap, since nothing is shifted.
  claim if fails { Natural.shl never called }

  if count < 0 { fail :negative_shift }
  if limit is some(bits) {
    // The power of two above the number moves up by `count` bits.
    proof shift_of_sum(@bit_length(), count)

    // So does the one below it.
    proof shift_of_sum(max(@bit_length() - 1, 0), count)
    length = if @is_zero() { 0 } else { i128(@bit_length()) + count }
    if length > bits { fail :too_large }
  }

  if @is_zero() { return self }
  if count > max_bits {
    proof too_many_bits(@value() * (1 << count), count)
    fail :too_large
  }

  with_sign(@negative, @magnitude.shl(count))
}

// Divides by 2^count and rounds toward negative infinity, so a negative number ends at -1.
pub fn BigInt.shr(self, count: Int) -> BigInt fails Error {
  claim if count < 0 {
    fails :negative_shift
  } else {
    succeeds and result.value() * (1 << count) <= @value() < (result.value() + 1) * (1 << count)
  }

  if count < 0 { fail :negative_shift }
  if not @negative { return with_sign(false, @magnitude.shr(count)) }
  with_sign(false, @bit_not().magnitude.shr(count)).bit_not()
}

// Flips every bit, which gives -self - 1.
pub fn BigInt.bit_not(self) -> BigInt {
  claim result.value() == -@value() - 1
  claim every i: Position { result.word(i) == ~@word(i) } by {
    bitwise.flipping_negates(@value(), i)
  }

  BigInt(-1).sub(self)
}

pub fn BigInt.bit_and(self, other: BigInt) -> BigInt {
  claim every i: Position { result.word(i) == @word(i) & other.word(i) }

  from_pattern(bitwise.combine(:bit_and, @pattern(), other.pattern()))
}

pub fn BigInt.bit_or(self, other: BigInt) -> BigInt {
  claim every i: Position { result.word(i) == @word(i) | other.word(i) }

  from_pattern(bitwise.combine(:bit_or, @pattern(), other.pattern()))
}

pub fn BigInt.bit_xor(self, other: BigInt) -> BigInt {
  claim every i: Position { result.word(i) == @word(i) ^ other.word(i) }

  from_pattern(bitwise.combine(:bit_xor, @pattern(), other.pattern()))
}

// Returns whether the bit that's worth 2^position is set.
pub fn BigInt.has_bit(self, position: Int) -> Bool fails Error {
  claim if position < 0 {
    fails :negative_shift
  } else {
    succeeds and result == ((@word(position / 64) >> (position % 64)) & 1 == 1)
  }

  if position < 0 { fail :negative_shift }
  (bitwise.word_at(@negative, @magnitude.limbs(), position / 64) >> (position % 64)) & 1 == 1
}

// The 64 bits at this position in the two's complement form, counting words from the lowest.
pub spec fn BigInt.word(self, position: Int) -> u64 { bitwise.word(@value(), position) }

fn BigInt.pattern(self) -> Pattern {
  claim result.value() == @value()

  Pattern { is_flipped: @negative, bits: if @negative { @bit_not().magnitude } else { @magnitude } }
}

fn from_pattern(take pattern: Pattern) -> BigInt {
  claim result.value() == pattern.value()

  unflipped = with_sign(false, pattern.bits)
  if pattern.is_flipped { unflipped.bit_not() } else { unflipped }
}
