import big
import ./samples { from_reference }

fn two_to(exponent: Int) -> BigInt { BigInt(1).shl(exponent) }
fn float_two_to(exponent: Int) -> F64 { F64(1).ldexp(exponent) }

test "a float is rounded to the nearest integer, and a tie to the even one" {
  expect BigInt.from_float(-7.0) == BigInt(-7)
  expect BigInt.from_float(2.5) == BigInt(2)
  expect BigInt.from_float(3.5) == BigInt(4)
  expect BigInt.from_float(-2.5) == BigInt(-2)
  expect BigInt.from_float(2.75) == BigInt(3)
  expect BigInt.from_float(1e23) == BigInt(99999999999999991611392)
}

test "a scale snaps a float to a grid" {
  expect BigInt.from_float(0.1, 55) == BigInt(3602879701896397)
  expect BigInt.from_float(0.1, 10) == BigInt(102)
  expect BigInt.from_float(-0.375, 2) == BigInt(-2)
}

test "the smallest and largest floats come in exactly" {
  largest = two_to(53).sub(BigInt(1))
  expect BigInt.from_float(float_two_to(-1074), 1074) == BigInt(1)
  expect BigInt.from_float(1.7976931348623157e308, 1074) == largest.shl(2045)
  expect BigInt.from_float(-1.7976931348623157e308, 10_000) == largest.shl(10_971).neg()
}

test "a negative float that comes in as zero is the only zero" {
  expect BigInt.from_float(each(-0.0, -0.5, -float_two_to(-1074))) == BigInt(0)
  expect BigInt.from_float(-0.0, 10_000) == BigInt(0)
}

test "a NaN or an infinity is refused" {
  expect BigInt.from_float(each(F64.nan(), F64.infinity(), -F64.infinity())) fails :not_finite
}

test "a scale that's out of range is refused, whatever the float" {
  scale = each(-1, 10_001, Int.min_value(), Int.max_value())
  expect BigInt.from_float(each(1.0, 0.0, F64.nan()), scale) fails :invalid_scale
}

// This takes the float apart by arithmetic, and not by its bits.
fn reference_from_float(x: F64, scale: Int) -> BigInt {
  (fraction, exponent) = x.frexp()
  whole = big.Integer.from_float(fraction.ldexp(53)) else panic("the float is finite")
  rounded = whole.shl(2000 + exponent + scale).div_rounded(reference_two_to(2053), :half_even)
  from_reference(rounded else panic("the divisor isn't 0"))
}

fn reference_two_to(exponent: Int) -> big.Integer { big.Integer.from_int(1).shl(exponent) }

test "a float comes in as the reference says" (x: F64, bits: u64, any_scale: u16, kept: u8) {
  for float in [x, F64.from_bits(bits)] {
    if not float.is_finite() {
      expect BigInt.from_float(float) fails :not_finite
      continue
    }

    // Most scales keep all of a float's bits or none, so this one cuts through them.
    cutting = max(Int(kept % 56) - 2 - float.frexp().1, 0)
    for scale in [0, 1074, Int(any_scale) % 10_001, cutting] {
      expect BigInt.from_float(float, scale) == reference_from_float(float, scale)
    }
  }
}
