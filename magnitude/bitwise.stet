// Applies AND, OR and XOR to the two's complement forms of numbers.
import ./limbs
import ./natural { Natural }

pub type Position = Int where it >= 0

// The 64 bits at this position in an integer's two's complement form, counting words from the
// lowest. Those are what's left over each time that it's divided by 2^64, rounding down.
pub spec fn word(n: Int, position: Int) -> u64 {
  opaque

  decreases position

  low = (n % (1 << 64) + (1 << 64)) % (1 << 64)
  if position <= 0 { u64(low) } else { word((n - low) / (1 << 64), position - 1) }
}

// An integer as an endless row of bits. They're those of `bits`, or if it `is_flipped`, their
// opposites, which stand for -bits - 1.
pub data Pattern { is_flipped: Bool, bits: Natural }

pub spec fn Pattern.value(self) -> Int {
  if @is_flipped { -@bits.value() - 1 } else { @bits.value() }
}

// The word that repeats forever at the top.
inline fn Pattern.padding(self) -> u64 {
  if @is_flipped { u64.max_value() } else { 0 }
}

pub type Operation = bit_and | bit_or | bit_xor

pub inline fn Operation.on_words(self, a: u64, b: u64) -> u64 {
  match self {
    :bit_and => a & b
    :bit_or => a | b
    :bit_xor => a ^ b
  }
}

pub inline fn combine(operation: Operation, a: Pattern, b: Pattern) -> Pattern {
  claim every i: Position {
    word(result.value(), i) == operation.on_words(word(a.value(), i), word(b.value(), i))
  }

  (a_limbs, a_padding) = (a.bits.limbs(), a.padding())
  (b_limbs, b_padding) = (b.bits.limbs(), b.padding())
  padding = operation.on_words(a_padding, b_padding)
  var out = List.filled(max(a_limbs.size, b_limbs.size), u64(0))
  for i in 0..out.size {
    invariant every j in 0..i {
      out[j] ^ padding
        == operation.on_words(limb(a_limbs, j) ^ a_padding, limb(b_limbs, j) ^ b_padding)
    }

    out[i] =
      operation.on_words(limb(a_limbs, i) ^ a_padding, limb(b_limbs, i) ^ b_padding) ^ padding
  }

  spec all = out
  combined = Pattern { is_flipped: padding != 0, bits: Natural.from_limbs(out) }
  prove every i: Position {
    word(combined.value(), i) == operation.on_words(word(a.value(), i), word(b.value(), i))
  } by {
    words_of_pattern(a, a_limbs, i)
    words_of_pattern(b, b_limbs, i)
    words_of_pattern(combined, all, i)
  }

  combined
}

// Returns one word of a number, which is given by its sign and its magnitude.
pub fn word_at(negative: Bool, magnitude: [u64], position: Position) -> u64 {
  spec size = limbs.value(magnitude)
  claim result == word(if negative { -size } else { size }, position)

  proof words_are_limbs(magnitude, position)
  if not negative { return limb(magnitude, position) }

  // Negating flips every bit and adds 1, which only carries this far through zeros.
  proof words_of_negative(magnitude, position)
  carry = magnitude.first_items(position).all(below => below == 0)
  ~limb(magnitude, position) +% u64(carry)
}

// Every limb above a number's top is 0.
inline fn limb(number: [u64], position: Position) -> u64 { number.get(position) else 0 }

pub proof fn flipping_negates(n: Int, position: Int) {
  claim word(-n - 1, position) == ~word(n, position)
  decreases position

  spec low = (n % (1 << 64) + (1 << 64)) % (1 << 64)
  if position > 0 { flipping_negates((n - low) / (1 << 64), position - 1) }
}

// A bit is set just if dividing by its worth, and rounding down, gives an odd quotient.
pub proof fn bit_is_parity(n: Int, position: Int, quotient: Int) {
  require position >= 0, quotient * (1 << position) <= n < (quotient + 1) * (1 << position)
  claim ((word(n, position / 64) >> (position % 64)) & 1 == 1) == (quotient % 2 != 0)
  decreases position

  spec low = (n % (1 << 64) + (1 << 64)) % (1 << 64)
  spec high = (n - low) / (1 << 64)
  if position < 64 {
    prove word(n, 0) == low
    prove (u64(low) >> position) == quotient - high * (1 << (64 - position))
  } else {
    shift_of_sum(64, position - 64)
    bit_is_parity(high, position - 64, quotient)
  }
}

proof fn words_are_limbs(number: [u64], position: Int) {
  require position >= 0
  claim word(limbs.value(number), position) == (number.get(position) else 0)
  claim word(-limbs.value(number) - 1, position) == ~word(limbs.value(number), position)
  decreases position

  if number.size > 0 { limbs.lowest_limb(number, 0) }
  if position > 0 { words_are_limbs(number[min(1, number.size)..], position - 1) }
}

proof fn words_of_negative(number: [u64], position: Int) {
  require position >= 0

  spec own = number.get(position) else 0
  spec carries = every i in 0..min(position, number.size) { number[i] == 0 }
  claim word(-limbs.value(number), position) == ~own +% u64(carries)

  decreases position

  if number.size > 0 { limbs.lowest_limb(number, 0) }
  if position > 0 {
    words_of_negative(number[min(1, number.size)..], position - 1)
    words_are_limbs(number[min(1, number.size)..], position - 1)
  }
}

proof fn words_of_pattern(pattern: Pattern, number: [u64], position: Int) {
  require position >= 0, limbs.value(number) == pattern.bits.value()
  claim word(pattern.value(), position) == (number.get(position) else 0) ^ pattern.padding()

  words_are_limbs(number, position)
  spec own = number.get(position) else 0
  prove own ^ u64.max_value() == ~own and own ^ 0 == own by bits
  if pattern.is_flipped {
    prove word(pattern.value(), position) == ~own
  } else {
    prove word(pattern.value(), position) == own
  }
}
