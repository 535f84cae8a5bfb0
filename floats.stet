// Conversions from and to 64-bit floats. With a scale, a BigInt counts units of 2^-scale.
//
// Every finite float is a whole number of steps, where a step is the smallest one, 2^-1074. So
// both conversions work on integers alone, and round once, in `times_power_of_two`.
part of bigint

const max_scale = 10_000

// At this scale, a unit is one step.
const step_scale = 1074

// A float's bits are a sign, an exponent of 11 bits and a fraction of 52.
const sign_bit: u64 = 1 << 63
const fraction_bits = 52

// Returns the float's exact value times 2^scale, rounded to the nearest integer, and a tie to the
// even one. The scale is from 0 to 10,000, and one of 1,074 loses nothing.
pub fn BigInt.from_float(x: F64, scale: Int = 0) -> BigInt fails Error {
  if not 0 <= scale <= max_scale { fail :invalid_scale }
  if not x.is_finite() { fail :not_finite }

  (significand, shift) = unpack(Int(x.bits() % sign_bit))
  size = BigInt(significand).times_power_of_two(shift + scale - step_scale)
  if x.bits() >= sign_bit { size.neg() } else { size }
}

// Returns the significand and the shift of a float with no sign, which is significand * 2^shift
// steps. Unless it's subnormal, the significand has a leading 1 that's counted in the exponent.
fn unpack(bits: Int) -> (Int, Int) {
  require bits >= 0

  shift = max((bits >> fraction_bits) - 1, 0)
  (bits - (shift << fraction_bits), shift)
}

// Multiplies by 2^exponent, and rounds to the nearest integer, and a tie to the even one.
fn BigInt.times_power_of_two(self, exponent: Int) -> BigInt fails Error {
  require -max_bits <= exponent <= max_bits

  if exponent >= 0 { @shl(exponent) } else { @div_rem_half_even(BigInt(1).shl(-exponent)).quotient }
}
