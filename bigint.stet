// Signed integers of any size.
//
// The time that a call takes depends on the values that it's given, so don't use these for secrets.

pub module

// A caller that has this line too can only be released if each recursion here has a proved depth.
must not panic

part amounts, bits, division, floats, powers, splitting, text
part proofs/amounts, proofs/division, proofs/floats, proofs/powers, proofs/splitting

import u128
import ./magnitude/bitwise { Pattern, Position }
import ./magnitude/digits
import ./magnitude/exponentiation
import ./magnitude/limbs
import ./magnitude/multiplication
import ./magnitude/natural { Natural }
import ./magnitude/roots

// A List holds at most 2^48 limbs, which have this many bits. Claims spell the limit out, and don't
// name this, so that changing it breaks them.
const max_bits = 1 << 54

// A whole number of any size. It works with `==`, and as the key of a Map or a Set.
pub type BigInt { negative: Bool, magnitude: Natural }
  // There's no negative zero.
  claim not @negative or @magnitude.value() > 0

BigInt is Equal

// Why an operation has no answer.
pub type Error =
  | division_by_zero
  | out_of_range
  | too_large
  | negative_shift
  | negative_exponent
  | invalid_degree
  | even_root_of_negative
  | invalid_radix
  | no_digits
  | invalid_digit(Size)  // This is the offset of the first bad byte in the text.
  | malformed(Size)  // So is this for an amount, unless it's the size of one that ends too soon.
  | invalid_places
  | inexact
  | negative_weight
  | invalid_scale
  | not_finite

Error is Shown {
  fn text(self) -> LogLine {
    match self {
      :division_by_zero => "can't divide by zero"
      :out_of_range => "the number doesn't fit in the type that was asked for"
      :too_large => "the result would have more bits than are allowed"
      :negative_shift => "a shift's count or a bit's position can't be negative"
      :negative_exponent => "an exponent can't be negative"
      :invalid_degree => "a root's degree has to be at least 1"
      :even_root_of_negative => "a negative number has no root of an even degree"
      :invalid_radix => "a radix has to be from 2 to 36"
      :no_digits => "the text has no digits"
      :invalid_digit(at) => "the text has something other than a digit at offset {at}"
      :invalid_places => "an amount's decimal places have to be from 0 to 1,000"
      :malformed(at) => "the amount has an unexpected character, or ends too soon, at offset {at}"
      :inexact => "the amount has a digit other than 0 beyond its decimal places"
      :negative_weight => "a weight can't be negative"
      :invalid_scale => "a scale has to be from 0 to 10,000"
      :not_finite => "a NaN or an infinity can't be converted to an integer"
    }
  }
}

// The integer that this stands for, for use in claims.
pub spec fn BigInt.value(self) -> Int {
  if @negative { -@magnitude.value() } else { @magnitude.value() }
}

// Two BigInts are `==` exactly when they stand for the same integer.
pub proof fn equality_is_by_value(a: BigInt, b: BigInt) {
  claim (a == b) == (a.value() == b.value())

  if a.value() == b.value() { natural.equal_values_are_equal(a.magnitude, b.magnitude) }
}

// No BigInt stands for this integer, since its limbs wouldn't fit in a List.
pub spec fn is_beyond_reach(n: Int) -> Bool {
  every other: BigInt { other.value() != n }
}

// This integer has at most `limit` bits, not counting its sign, or there's no limit.
pub spec fn is_within_limit(n: Int, limit: Int?) -> Bool {
  bits = limit else return true
  bits >= 0 and max(n, -n) < 1 << bits
}

proof fn too_many_bits(n: Int, bits: Int) {
  require bits >= 1 << 54, max(n, -n) >= 1 << bits
  claim is_beyond_reach(n)

  prove every other: BigInt { other.value() != n } by { natural.is_bounded(other.magnitude, bits) }
}

internal inline fn with_sign(negative: Bool, take magnitude: Natural) -> BigInt {
  claim result.value() == if negative { -magnitude.value() } else { magnitude.value() }

  BigInt { negative: negative and not magnitude.is_zero(), magnitude }
}

// Converts a machine integer of any type, as in `BigInt(-5)`.
pub inline fn BigInt.new(n: i128) -> BigInt {
  claim result.value() == n

  bits = u128.wrap(n)
  with_sign(n < 0, Natural.from_u128(if n < 0 { u128.zero.wrapping_sub(bits) } else { bits }))
}

pub fn BigInt.to_i128(self) -> i128 fails Error {
  claim if -(1 << 127) <= @value() < 1 << 127 {
    succeeds and result == @value()
  } else {
    fails :out_of_range
  }

  magnitude = @magnitude.to_u128() else fail :out_of_range
  n = (if @negative { u128.zero.wrapping_sub(magnitude) } else { magnitude }).wrap_to_i128()

  // A number that's too large wraps around to the other sign.
  if (n < 0) != @negative { fail :out_of_range }
  n
}

pub fn BigInt.to_int(self) -> Int fails Error {
  claim if -(1 << 63) <= @value() < 1 << 63 {
    succeeds and result == @value()
  } else {
    fails :out_of_range
  }

  Int.of(@to_i128()) else fail :out_of_range
}

pub fn BigInt.to_u64(self) -> u64 fails Error {
  claim if 0 <= @value() < 1 << 64 { succeeds and result == @value() } else { fails :out_of_range }

  u64.of(@to_i128()) else fail :out_of_range
}

pub fn BigInt.is_zero(self) -> Bool {
  claim result == (@value() == 0)

  @magnitude.is_zero()
}

fn BigInt.is_even(self) -> Bool {
  claim result == (@value() % 2 == 0)

  @magnitude.is_even()
}

// Returns -1, 0 or 1.
pub fn BigInt.sign(self) -> Int {
  claim result == if @value() < 0 { -1 } else if @value() == 0 { 0 } else { 1 }

  if @negative { -1 } else if @is_zero() { 0 } else { 1 }
}

// Stands in for `<`, as in `numbers.sort_with((a, b) => a.is_less(b))`.
pub fn BigInt.is_less(self, other: BigInt) -> Bool {
  claim result == (@value() < other.value())

  if @negative != other.negative { return @negative }
  if @negative { other.magnitude.is_less(@magnitude) } else { @magnitude.is_less(other.magnitude) }
}

// Returns -1 if this is less than `other`, 0 if they're equal, and 1 if it's greater.
pub fn BigInt.compare(self, other: BigInt) -> Int {
  claim result
    == if @value() < other.value() { -1 } else if @value() == other.value() { 0 } else { 1 }

  if @is_less(other) { -1 } else if other.is_less(self) { 1 } else { 0 }
}

pub fn BigInt.neg(take self) -> BigInt {
  claim result.value() == -@value()

  with_sign(not @negative, @magnitude)
}

pub fn BigInt.abs(take self) -> BigInt {
  claim result.value() == max(@value(), -@value())

  with_sign(false, @magnitude)
}

pub fn BigInt.add(self, other: BigInt) -> BigInt {
  claim result.value() == @value() + other.value()

  @add_signed(other.negative, other.magnitude)
}

pub fn BigInt.sub(self, other: BigInt) -> BigInt {
  claim result.value() == @value() - other.value()

  @add_signed(not other.negative, other.magnitude)
}

inline fn BigInt.add_signed(self, negative: Bool, magnitude: Natural) -> BigInt {
  claim result.value() == @value() + if negative { -magnitude.value() } else { magnitude.value() }

  if @negative == negative {
    with_sign(negative, @magnitude.add(magnitude))
  } else if @magnitude.is_less(magnitude) {
    with_sign(negative, magnitude.sub(@magnitude))
  } else {
    with_sign(@negative, @magnitude.sub(magnitude))
  }
}

pub fn BigInt.mul(self, other: BigInt) -> BigInt {
  claim result.value() == @value() * other.value()

  // The schoolbook method is only used if one operand has fewer than 24 limbs, and no more pairs
  // of limbs are multiplied than Karatsuba's method needs.
  spec size = max(@magnitude.limbs().size, other.magnitude.limbs().size)
  claim before multiplication.schoolbook(_, a, b) { min(a.size, b.size) < 24 }
  claim limbs.multiply_add.calls.size <= multiplication.allowance(size)

  with_sign(@negative != other.negative, @magnitude.mul(other.magnitude))
}
