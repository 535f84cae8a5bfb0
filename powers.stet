// Powers and roots.
part of bigint

// Raises this to a power. Any number to the power 0 is 1, even 0. If the result's `bit_length`
// would be over `limit`, it fails with :too_large, at no more cost than a result of twice the
// limit's length.
pub fn BigInt.pow(self, exponent: Int, limit: Int? = none) -> BigInt fails Error {
  claim if exponent < 0 {
    fails :negative_exponent
  } else if (@bit_length() - 1) * exponent > 1 << 54 {
    fails :too_large
  } else if not is_within_limit(@value().power(exponent), limit) {
    fails :too_large
  } else {
    succeeds and result.value() == @value().power(exponent)
  }

  // A result that's within the limit, and could be held, is never refused.
  claim if fails :too_large and is_within_limit(@value().power(exponent), limit) {
    is_beyond_reach(@value().power(exponent))
  }

  // A refusal is cheap, since no power of more than twice the limit's bits is worked out.
  claim before exponentiation.pow(base, n) {
    if limit is some(bits) { base.value().power(n) < 1 << max(2 * bits, 0) }
  }

  if exponent < 0 { fail :negative_exponent }
  proof power_of_negative(@magnitude.value(), exponent)

  // Unless it's 0, the power has more bits than this.
  too_few_bits = i128(@bit_length() - 1) * exponent
  if too_few_bits > max_bits {
    proof power_is_long(@magnitude.value(), @bit_length() - 1, exponent)
    proof too_many_bits(@value().power(exponent), (@bit_length() - 1) * exponent)
    fail :too_large
  }

  if limit is some(bits) and too_few_bits >= bits {
    proof power_is_over_limit(@magnitude.value(), @bit_length(), exponent, bits)
    fail :too_large
  }

  // A power that gets this far has at most twice the limit's bits, so it's worked out and measured.
  proof power_is_short(@magnitude.value(), @bit_length(), exponent)
  magnitude = exponentiation.pow(@magnitude, exponent)
  if limit is some(bits) and magnitude.bit_length() > bits { fail :too_large }
  with_sign(@negative and exponent % 2 == 1, magnitude)
}

// Returns the Euclidean remainder of a power, without working out the whole power. So the result is
// never negative, and the modulus's sign makes no difference.
pub fn BigInt.pow_mod(self, exponent: BigInt, modulus: BigInt) -> BigInt fails Error {
  spec size = max(modulus.value(), -modulus.value())
  claim if size == 0 {
    fails :division_by_zero
  } else if exponent.value() < 0 {
    fails :negative_exponent
  } else {
    succeeds
      and 0 <= result.value() < size
      and (@value().power(exponent.value()) - result.value()) % size == 0
  }

  if modulus.is_zero() { fail :division_by_zero }
  if exponent.negative { fail :negative_exponent }

  base = @short_residue(modulus.magnitude)
  magnitude = exponentiation.pow_mod(base.magnitude, exponent.magnitude, modulus.magnitude)
  power = with_sign(base.negative and not exponent.is_even(), magnitude)
  proof power_of_negative(base.magnitude.value(), exponent.value())
  proof powers_share_a_remainder(@value(), base.value(), size, exponent.value())
  if power.negative { power.add_signed(false, modulus.magnitude) } else { power }
}

// Takes a multiple of the modulus from this number, to leave one that's quick to multiply. That may
// be negative, since adding the modulus would make a short negative number as long as the modulus.
fn BigInt.short_residue(self, modulus: Natural) -> BigInt {
  proved require modulus.value() > 0
  claim (@value() - result.value()) % modulus.value() == 0

  remainder = with_sign(@negative, @magnitude.div_rem(modulus).1)

  // Adding the modulus only shrinks a negative remainder that's over half of its size. Such a one
  // may have one bit fewer than the modulus, as 3 - 2^100 does modulo 2^100.
  may_shrink = remainder.negative and remainder.bit_length() >= modulus.bit_length() - 1
  if may_shrink { remainder.add_signed(false, modulus) } else { remainder }
}

// Returns the root of this degree, rounded toward zero. So the cube root of -26 is -2.
pub fn BigInt.root(self, degree: Int) -> BigInt fails Error {
  claim if degree < 1 {
    fails :invalid_degree
  } else if @value() >= 0 {
    succeeds
      and result.value() >= 0
      and result.value().power(degree) <= @value() < (result.value() + 1).power(degree)
  } else if degree % 2 == 1 {
    succeeds
      and result.value() <= 0
      and (result.value() - 1).power(degree) < @value() <= result.value().power(degree)
  } else {
    fails :even_root_of_negative
  }

  if degree < 1 { fail :invalid_degree }
  if @negative and degree % 2 == 0 { fail :even_root_of_negative }
  magnitude = roots.root(@magnitude, degree)
  proof power_of_negative(magnitude.value(), degree)
  with_sign(@negative, magnitude)
}

// Returns the square root, rounded down.
pub fn BigInt.sqrt(self) -> BigInt fails Error {
  claim if @value() < 0 {
    fails :even_root_of_negative
  } else {
    succeeds
      and result.value() >= 0
      and result.value().power(2) <= @value() < (result.value() + 1).power(2)
  }

  @root(2)
}
