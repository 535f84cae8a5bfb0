// Lemmas for floats.stet.
part of bigint

// Rounding n * 2^up / 2^down goes by the difference of the two counts alone.
proof fn common_shift_cancels(rounded: Int, n: Int, up: Int, down: Int) {
  require up >= 0, down >= 0
  require is_half_even(rounded, n * (1 << max(up - down, 0)), 1 << max(down - up, 0))
  claim is_half_even(rounded, n * (1 << up), 1 << down)

  spec common = min(up, down)
  common_factor_cancels(rounded, n * (1 << (up - common)), 1 << (down - common), 1 << common)
}

proof fn common_factor_cancels(rounded: Int, dividend: Int, divisor: Int, factor: Int) {
  require divisor > 0, factor > 0, is_half_even(rounded, dividend, divisor)
  claim is_half_even(rounded, dividend * factor, divisor * factor)
}

// Unless it's subnormal, the true significand is from 2^52 up to 2^53.
spec fn leaves_53_bits(dividend: Int, divisor: Int, shift: Int) -> Bool {
  dividend < (1 << 53) * divisor and (shift == 0 or dividend >= (1 << 52) * divisor)
}

proof fn shift_leaves_53_bits(size: Int, length: Int, scale: Int, shift: Int) {
  require length >= 1, 1 << (length - 1) <= size < 1 << length
  require scale >= 0, shift == max(length + 1074 - scale - 53, 0)
  claim leaves_53_bits(size * (1 << 1074), 1 << (scale + shift), shift)

  shift_of_sum(length, 1074)
  shift_of_sum(53, scale + shift)
}

// The shift settles whether a number is too large, unless it's that of the largest floats.
proof fn too_large_by_shift(size: Int, scale: Int, shift: Int) {
  require size >= 0, scale >= 0, shift >= 0
  require leaves_53_bits(size * (1 << 1074), 1 << (scale + shift), shift)
  claim is_beyond_floats(size, scale)
    == if shift == 2045 {
      2 * size * (1 << 1074) >= ((1 << 54) - 1) * (1 << (scale + shift))
    } else {
      shift > 2045
    }

  shift_of_sum(scale, 2045)
}

proof fn rounding_keeps_53_bits(rounded: Int, dividend: Int, divisor: Int, shift: Int) {
  require divisor > 0, leaves_53_bits(dividend.abs(), divisor, shift)
  require is_half_even(rounded, dividend, divisor)
  claim rounded.abs() <= 1 << 53 and (shift == 0 or rounded.abs() >= 1 << 52)
  claim (rounded.abs() == 1 << 53) == (2 * dividend.abs() >= ((1 << 54) - 1) * divisor)
  claim if dividend < 0 { rounded <= 0 } else { rounded >= 0 }
}

proof fn steps_of_packed(x: F64, signed: Int, shift: Int) {
  require shift >= 0, signed.abs() <= 1 << 53, shift == 0 or signed.abs() >= 1 << 52
  require Int(x.bits()) % (1 << 63) == shift * (1 << 52) + signed.abs()
  require if x.bits() >= 1 << 63 { signed <= 0 } else { signed >= 0 }
  claim float_steps(x) == signed * (1 << shift) and (x.bits() % 2 == 0) == (signed % 2 == 0)
}

// A float is a multiple of 2^shift steps, unless it's smaller than all those that have this shift.
proof fn no_float_is_closer(other: F64, dividend: Int, scale: Int, significand: Int, shift: Int) {
  require scale >= 0, shift >= 0, leaves_53_bits(dividend.abs(), 1 << (scale + shift), shift)
  require is_half_even(significand, dividend, 1 << (scale + shift))

  spec ours = (dividend - significand * (1 << shift) * (1 << scale)).abs()
  spec theirs = (dividend - float_steps(other) * (1 << scale)).abs()
  claim ours <= theirs
  claim if ours == theirs and float_steps(other) != significand * (1 << shift) {
    significand % 2 == 0
  }

  spec parts = unpack(Int(other.bits() % sign_bit))
  spec signed = if other.bits() >= sign_bit { -parts.0 } else { parts.0 }
  prove float_steps(other) == signed * (1 << parts.1)
  shift_of_sum(scale, shift)
  if parts.1 >= shift {
    shift_of_sum(parts.1 - shift, shift)
    spec multiple = signed * (1 << (parts.1 - shift))
    no_quotient_is_closer(multiple, significand, dividend, 1 << (scale + shift))
  } else {
    prove float_steps(other).abs() < (1 << 52) * (1 << shift)
    prove (float_steps(other) * (1 << scale)).abs() < (1 << 52) * (1 << (scale + shift))
    no_quotient_is_closer(dividend.sign() * (1 << 52), significand, dividend, 1 << (scale + shift))
  }
}

proof fn no_quotient_is_closer(other: Int, quotient: Int, dividend: Int, divisor: Int) {
  require divisor > 0, is_half_even(quotient, dividend, divisor)

  spec ours = (dividend - quotient * divisor).abs()
  spec theirs = (dividend - other * divisor).abs()
  claim ours <= theirs
  claim if ours == theirs and other != quotient { quotient % 2 == 0 }
}

// The claims on floats all rest on `float_steps`, and would share a slip in it. This ties it to how
// Stet compares floats.
internal proof fn steps_are_in_order(x: F64, y: F64) {
  require x.is_finite(), y.is_finite()
  claim (x < y) == (float_steps(x) < float_steps(y))
  claim (x == y) == (float_steps(x) == float_steps(y))

  spec a = Int(x.bits() % sign_bit)
  spec b = Int(y.bits() % sign_bit)

  // Apart from their signs, both floats' steps go by their bits.
  steps_of_unpacked(x)
  steps_of_unpacked(y)
  if a != b { steps_grow_with_bits(min(a, b), max(a, b)) }
}

spec fn unsigned_steps(bits: Int) -> Int {
  require 0 <= bits < 1 << 63

  (significand, shift) = unpack(bits)
  significand * (1 << shift)
}

proof fn steps_of_unpacked(x: F64) {
  spec size = unsigned_steps(Int(x.bits() % sign_bit))
  claim float_steps(x) == if x.bits() >= sign_bit { -size } else { size }
}

proof fn steps_grow_with_bits(low: Int, high: Int) {
  require 0 <= low < high < 1 << 63
  claim 0 <= unsigned_steps(low) < unsigned_steps(high)
}
