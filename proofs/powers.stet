// Lemmas for powers.stet.
part of bigint

proof fn power_of_negative(base: Int, exponent: Int) {
  require exponent >= 0
  claim (-base).power(exponent)
    == if exponent % 2 == 0 { base.power(exponent) } else { -base.power(exponent) }
}

proof fn power_is_long(base: Int, bits: Int, exponent: Int) {
  require bits >= 0, exponent >= 0, base >= 1 << bits
  claim base.power(exponent) >= 1 << (bits * exponent)

  shift_is_power(bits * exponent)
  power_of_power(2, bits, exponent)
  power_grows_with_base(1 << bits, base, exponent)
}

proof fn power_is_over_limit(base: Int, length: Int, exponent: Int, limit: Int) {
  require base >= 0, length >= 0, exponent >= 0, length == 0 or base >= 1 << (length - 1)
  require (length - 1) * exponent >= limit
  claim limit < 0 or base.power(exponent) >= 1 << limit

  if length > 0 { power_is_long(base, length - 1, exponent) }
}

proof fn power_is_short(base: Int, length: Int, exponent: Int) {
  require length >= 0, exponent >= 0, 0 <= base < 1 << length
  claim base.power(exponent) < 1 << max(2 * (length - 1) * exponent + 1, 0)

  if length > 1 {
    shift_is_power(length * exponent)
    power_of_power(2, length, exponent)
    power_grows_with_base(base, 1 << length, exponent)
  }
}

// How many times `modulus` goes into the difference between two powers, if it goes `times` times
// into the difference between their bases.
spec fn moduli_between(a: Int, b: Int, modulus: Int, times: Int, exponent: Int) -> Int {
  claim if a == b + times * modulus { a.power(exponent) == b.power(exponent) + result * modulus }

  if exponent <= 0 {
    0
  } else {
    a * moduli_between(a, b, modulus, times, exponent - 1) + times * b.power(exponent - 1)
  }
}

spec fn euclidean_remainder(n: Int, modulus: Int) -> Int {
  require modulus > 0

  rest = n.abs() % modulus
  if n < 0 and rest > 0 { modulus - rest } else { rest }
}

proof fn powers_share_a_remainder(a: Int, b: Int, modulus: Int, exponent: Int) {
  require modulus > 0, (a - b) % modulus == 0

  spec rest = euclidean_remainder(b.power(exponent), modulus)
  claim (a.power(exponent) - rest) % modulus == 0
  claim 0 <= rest < modulus

  // The difference is a whole number of moduli.
  spec times = (a - b) / modulus
  spec whole = (b.power(exponent) - rest) / modulus
  prove b.power(exponent) - rest == whole * modulus
  prove a.power(exponent) - rest
    == (moduli_between(a, b, modulus, times, exponent) + whole) * modulus
}
