// Conversions from and to 64-bit floats. With a scale, a BigInt counts units of 2^-scale.
//
// Every finite float is a whole number of steps, where a step is the smallest one, 2^-1074. So
// both conversions work on integers alone, and round once, in `times_power_of_two`.
part of bigint

const max_scale = 10_000

// At this scale, a unit is one step.
const step_scale = 1074

// A float's bits are a sign, an exponent of 11 bits and a fraction of 52.
const sign_bit: u64 = 1 << 63
const fraction_bits = 52

// The largest floats are a significand times 2^2045 steps.
const max_shift = 2045

// A finite float's exact value times 2^1074, as IEEE 754 defines it, for use in claims.
pub spec fn float_steps(x: F64) -> Int {
  exponent = Int(x.bits()) / (1 << 52) % (1 << 11)
  fraction = Int(x.bits()) % (1 << 52)
  size = if exponent == 0 { fraction } else { ((1 << 52) + fraction) * (1 << (exponent - 1)) }
  if x.bits() >= 1 << 63 { -size } else { size }
}

// Unless the two floats have the same value, x is closer to n / 2^scale, or is as close and has a
// last bit of 0. The distances are multiplied by 2^(1074 + scale), to keep them whole.
pub spec fn is_preferred(x: F64, other: F64, n: Int, scale: Int) -> Bool {
  require scale >= 0

  ours = (n * (1 << 1074) - float_steps(x) * (1 << scale)).abs()
  theirs = (n * (1 << 1074) - float_steps(other) * (1 << scale)).abs()
  float_steps(x) == float_steps(other) or ours < theirs or (ours == theirs and x.bits() % 2 == 0)
}

// The size of n / 2^scale is at least halfway from the largest float to 2^1024.
pub spec fn is_beyond_floats(n: Int, scale: Int) -> Bool {
  require scale >= 0

  n.abs() >= ((1 << 1024) - (1 << 970)) * (1 << scale)
}

// Returns the float's exact value times 2^scale, rounded to the nearest integer, and a tie to the
// even one. The scale is from 0 to 10,000, and one of 1,074 loses nothing.
pub fn BigInt.from_float(x: F64, scale: Int = 0) -> BigInt fails Error {
  claim if not 0 <= scale <= 10_000 {
    fails :invalid_scale
  } else if not x.is_finite() {
    fails :not_finite
  } else {
    succeeds and is_half_even(result.value(), float_steps(x) * (1 << scale), 1 << 1074)
  }

  claim if succeeds and scale == 1074 { result.value() == float_steps(x) }

  if not 0 <= scale <= max_scale { fail :invalid_scale }
  if not x.is_finite() { fail :not_finite }

  (significand, shift) = unpack(Int(x.bits() % sign_bit))
  signed = if x.bits() >= sign_bit { -significand } else { significand }
  prove float_steps(x) == signed * (1 << shift)
  rounded = BigInt(signed).times_power_of_two(shift + scale - step_scale)
  proof common_shift_cancels(rounded.value(), signed, shift + scale, step_scale)
  proof shift_of_sum(shift, scale)
  rounded
}

// Returns the float that's nearest to this number divided by 2^scale, and in a tie the one whose
// last bit is 0. A negative number that rounds to zero gives -0.0. Where IEEE 754 would round to an
// infinity, this fails with :out_of_range.
pub fn BigInt.to_float(self, scale: Int = 0) -> F64 fails Error {
  claim if not 0 <= scale <= 10_000 {
    fails :invalid_scale
  } else if is_beyond_floats(@value(), scale) {
    fails :out_of_range
  } else {
    succeeds and result.is_finite()
  }

  claim if succeeds {
    every other: F64 {
      if other.is_finite() { is_preferred(result, other, @value(), scale) }
    }
  }

  // Even a zero has the number's sign.
  claim if succeeds { (result.bits() >= 1 << 63) == (@value() < 0) }

  if not 0 <= scale <= max_scale { fail :invalid_scale }
  if @is_zero() { return 0.0 }

  // The shift leaves a significand of 53 bits, or fewer for a subnormal float.
  shift = max(@bit_length() + step_scale - scale - (fraction_bits + 1), 0)
  proof shift_leaves_53_bits(@value().abs(), @bit_length(), scale, shift)
  proof too_large_by_shift(@value().abs(), scale, shift)
  if shift > max_shift { fail :out_of_range }

  rounded = @times_power_of_two(step_scale - scale - shift)
  proof common_shift_cancels(rounded.value(), @value(), step_scale, scale + shift)
  proof rounding_keeps_53_bits(rounded.value(), @value() * (1 << 1074), 1 << (scale + shift), shift)
  significand = rounded.to_int().abs()

  // A significand that was rounded up to 2^53 carries into the exponent.
  bits = u64((shift << fraction_bits) + significand)
  nearest = F64.from_bits(if @negative { sign_bit + bits } else { bits })
  if not nearest.is_finite() { fail :out_of_range }
  proof steps_of_packed(nearest, rounded.value(), shift)
  prove every other: F64 { is_preferred(nearest, other, @value(), scale) } by {
    no_float_is_closer(other, @value() * (1 << 1074), scale, rounded.value(), shift)
  }

  nearest
}

// Returns the significand and the shift of a float with no sign, which is significand * 2^shift
// steps. Unless it's subnormal, the significand has a leading 1 that's counted in the exponent.
fn unpack(bits: Int) -> (Int, Int) {
  require bits >= 0

  shift = max((bits >> fraction_bits) - 1, 0)
  (bits - (shift << fraction_bits), shift)
}

// Multiplies by 2^exponent, and rounds to the nearest integer, and a tie to the even one.
fn BigInt.times_power_of_two(self, exponent: Int) -> BigInt fails Error {
  require -max_bits <= exponent <= max_bits
  claim succeeds
    and is_half_even(result.value(), @value() * (1 << max(exponent, 0)), 1 << max(-exponent, 0))

  if exponent >= 0 { @shl(exponent) } else { @div_rem_half_even(BigInt(1).shl(-exponent)).quotient }
}
