// Powers and roots.
part of bigint

// Raises this to a power. Any number to the power 0 is 1, even 0. If the result's `bit_length`
// would be over `limit`, it fails with :too_large, at no more cost than a result of twice the
// limit's length.
pub fn BigInt.pow(self, exponent: Int, limit: Int? = none) -> BigInt fails Error {
  claim if exponent < 0 {
    fails :negative_exponent
  } else if (@bit_length() - 1) * exponent > 1 << 54 {
    fails :too_large
  } else if not is_within_limit(@value().power(exponent), limit) {
    fails :too_large
  } else {
    succeeds and result.value() == @value().power(exponent)
  }

  // A result that's within the limit, and could be held, is never refused.
  claim if fails :too_large and is_within_limit(@value().power(exponent), limit) {
    is_beyond_reach(@value().power(exponent))
  }

  // A refusal is cheap, since no power of more than twice the limit's bits is worked out.
  claim before exponentiation.pow(base, n) {
    if limit is some(bits) { base.value().power(n) < 1 << max(2 * bits, 0) }
  }

  if exponent < 0 { fail :negative_exponent }
  proof power_of_negative(@magnitude.value(), exponent)

  // Unless it's 0, the power has more bits than this.
  too_few_bits = i128(@bit_length() - 1) * exponent
  if too_few_bits > max_bits {
    proof power_is_long(@magnitude.value(), @bit_length() - 1, exponent)
    proof too_many_bits(@value().power(exponent), (@bit_length() - 1) * exponent)
    fail :too_large
  }

  if limit is some(bits) and too_few_bits >= bits {
    proof power_is_over_limit(@magnitude.value(), @bit_length(), exponent, bits)
    fail :too_large
  }

  // A power that gets this far has at most twice the limit's bits, so it's worked out and measured.
  proof power_is_short(@magnitude.value(), @bit_length(), exponent)
  magnitude = exponentiation.pow(@magnitude, exponent)
  if limit is some(bits) and magnitude.bit_length() > bits { fail :too_large }
  with_sign(@negative and exponent % 2 == 1, magnitude)
}

// Returns the Euclidean remainder of a power, without working out the whole power. So the result is
// never negative, and the modulus's sign makes no difference.
pub fn BigInt.pow_mod(self, exponent: BigInt, modulus: BigInt) -> BigInt fails Error {
  spec size = max(modulus.value(), -modulus.value())
  claim if size == 0 {
    fails :division_by_zero
  } else if exponent.value() < 0 {
    fails :negative_exponent
  } else {
    succeeds
      and 0 <= result.value() < size
      and (@value().power(exponent.value()) - result.value()) % size == 0
  }

  if modulus.is_zero() { fail :division_by_zero }
  if exponent.negative { fail :negative_exponent }

  base = @short_residue(modulus.magnitude)
  magnitude = exponentiation.pow_mod(base.magnitude, exponent.magnitude, modulus.magnitude)
  power = with_sign(base.negative and not exponent.is_even(), magnitude)
  proof power_of_negative(base.magnitude.value(), exponent.value())
  proof powers_share_a_remainder(@value(), base.value(), size, exponent.value())
  if power.negative { power.add_signed(false, modulus.magnitude) } else { power }
}

// Takes a multiple of the modulus from this number, to leave one that's quick to multiply. That may
// be negative, since adding the modulus would make a short negative number as long as the modulus.
fn BigInt.short_residue(self, modulus: Natural) -> BigInt {
  proved require modulus.value() > 0
  claim (@value() - result.value()) % modulus.value() == 0

  remainder = with_sign(@negative, @magnitude.div_rem(modulus).1)

  // Adding the modulus only shrinks a negative remainder that's over half of its size. Such a one
  // may have one bit fewer than the modulus, as 3 - 2^100 does modulo 2^100.
  may_shrink = remainder.negative and remainder.bit_length() >= modulus.bit_length() - 1
  if may_shrink { remainder.add_signed(false, modulus) } else { remainder }
}

// Returns the root of this degree, rounded toward zero. So the cube root of -26 is -2.
pub fn BigInt.root(self, degree: Int) -> BigInt fails Error {
  claim if degree < 1 {
    fails :invalid_degree
  } else if @value() >= 0 {
    succeeds
      and result.value() >= 0
      and result.value().power(degree) <= @value() < (result.value() + 1).power(degree)
  } else if degree % 2 == 1 {
    succeeds
      and result.value() <= 0
      and (result.value() - 1).power(degree) < @value() <= result.value().power(degree)
  } else {
    fails :even_root_of_negative
  }

  if degree < 1 { fail :invalid_degree }
  if @negative and degree % 2 == 0 { fail :even_root_of_negative }
  magnitude = roots.root(@magnitude, degree)
  proof power_of_negative(magnitude.value(), degree)
  with_sign(@negative, magnitude)
}

// Returns the square root, rounded down.
pub fn BigInt.sqrt(self) -> BigInt fails Error {
  claim if @value() < 0 {
    fails :even_root_of_negative
  } else {
    succeeds
      and result.value() >= 0
      and result.value().power(2) <= @value() < (result.value() + 1).power(2)
  }

  @root(2)
}

proof fn power_of_negative(base: Int, exponent: Int) {
  require exponent >= 0
  claim (-base).power(exponent)
    == if exponent % 2 == 0 { base.power(exponent) } else { -base.power(exponent) }
}

proof fn power_is_long(base: Int, bits: Int, exponent: Int) {
  require bits >= 0, exponent >= 0, base >= 1 << bits
  claim base.power(exponent) >= 1 << (bits * exponent)

  shift_is_power(bits * exponent)
  power_of_power(2, bits, exponent)
  power_grows_with_base(1 << bits, base, exponent)
}

proof fn power_is_over_limit(base: Int, length: Int, exponent: Int, limit: Int) {
  require base >= 0, length >= 0, exponent >= 0, length == 0 or base >= 1 << (length - 1)
  require (length - 1) * exponent >= limit
  claim limit < 0 or base.power(exponent) >= 1 << limit

  if length > 0 { power_is_long(base, length - 1, exponent) }
}

proof fn power_is_short(base: Int, length: Int, exponent: Int) {
  require length >= 0, exponent >= 0, 0 <= base < 1 << length
  claim base.power(exponent) < 1 << max(2 * (length - 1) * exponent + 1, 0)

  if length > 1 {
    shift_is_power(length * exponent)
    power_of_power(2, length, exponent)
    power_grows_with_base(base, 1 << length, exponent)
  }
}

// How many times `modulus` goes into the difference between two powers, if it goes `times` times
// into the difference between their bases.
spec fn gap(a: Int, b: Int, modulus: Int, times: Int, exponent: Int) -> Int {
  claim if a == b + times * modulus { a.power(exponent) == b.power(exponent) + result * modulus }

  if exponent <= 0 {
    0
  } else {
    a * gap(a, b, modulus, times, exponent - 1) + times * b.power(exponent - 1)
  }
}

spec fn euclidean_remainder(n: Int, modulus: Int) -> Int {
  require modulus > 0

  rest = n.abs() % modulus
  if n < 0 and rest > 0 { modulus - rest } else { rest }
}

proof fn powers_share_a_remainder(a: Int, b: Int, modulus: Int, exponent: Int) {
  require modulus > 0, (a - b) % modulus == 0

  spec rest = euclidean_remainder(b.power(exponent), modulus)
  claim (a.power(exponent) - rest) % modulus == 0
  claim 0 <= rest < modulus

  // The difference is a whole number of moduli.
  spec times = (a - b) / modulus
  prove a == b + times * modulus
  spec whole = (b.power(exponent) - rest) / modulus
  prove b.power(exponent) - rest == whole * modulus
  prove a.power(exponent) - rest == (gap(a, b, modulus, times, exponent) + whole) * modulus
}
