import big
import ./samples { Sample, from_reference }

fn two_to(exponent: Int) -> BigInt { BigInt(1).shl(exponent) }
fn float_two_to(exponent: Int) -> F64 { F64(1).ldexp(exponent) }

test "a float is rounded to the nearest integer, and a tie to the even one" {
  expect BigInt.from_float(-7.0) == BigInt(-7)
  expect BigInt.from_float(2.5) == BigInt(2)
  expect BigInt.from_float(3.5) == BigInt(4)
  expect BigInt.from_float(-2.5) == BigInt(-2)
  expect BigInt.from_float(2.75) == BigInt(3)
  expect BigInt.from_float(1e23) == BigInt(99999999999999991611392)
}

test "a scale snaps a float to a grid" {
  expect BigInt.from_float(0.1, 55) == BigInt(3602879701896397)
  expect BigInt.from_float(0.1, 10) == BigInt(102)
  expect BigInt.from_float(-0.375, 2) == BigInt(-2)
}

test "the smallest and largest floats come in exactly" {
  largest = two_to(53).sub(BigInt(1))
  expect BigInt.from_float(float_two_to(-1074), 1074) == BigInt(1)
  expect BigInt.from_float(1.7976931348623157e308, 1074) == largest.shl(2045)
  expect BigInt.from_float(-1.7976931348623157e308, 10_000) == largest.shl(10_971).neg()
}

test "a negative float that comes in as zero is the only zero" {
  expect BigInt.from_float(each(-0.0, -0.5, -float_two_to(-1074))) == BigInt(0)
  expect BigInt.from_float(-0.0, 10_000) == BigInt(0)
}

test "a NaN or an infinity is refused" {
  expect BigInt.from_float(each(F64.nan(), F64.infinity(), -F64.infinity())) fails :not_finite
}

test "a scale that's out of range is refused, whatever the float" {
  scale = each(-1, 10_001, Int.min_value(), Int.max_value())
  expect BigInt.from_float(each(1.0, 0.0, F64.nan()), scale) fails :invalid_scale
}

// This takes the float apart by arithmetic, and not by its bits.
fn reference_from_float(x: F64, scale: Int) -> BigInt {
  (fraction, exponent) = x.frexp()
  whole = big.Integer.from_float(fraction.ldexp(53)) else panic("the float is finite")
  rounded = whole.shl(2000 + exponent + scale).div_rounded(reference_two_to(2053), :half_even)
  from_reference(rounded else panic("the divisor isn't 0"))
}

fn reference_two_to(exponent: Int) -> big.Integer { big.Integer.from_int(1).shl(exponent) }

test "a float comes in as the reference says" (x: F64, bits: u64, any_scale: u16, kept: u8) {
  for float in [x, F64.from_bits(bits)] {
    if not float.is_finite() {
      expect BigInt.from_float(float) fails :not_finite
      continue
    }

    // Most scales keep all of a float's bits or none, so this one cuts through them.
    cutting = max(Int(kept % 56) - 2 - float.frexp().1, 0)
    for scale in [0, 1074, Int(any_scale) % 10_001, cutting] {
      expect BigInt.from_float(float, scale) == reference_from_float(float, scale)
    }
  }
}

test "a number gives the nearest float, and a tie the one whose last bit is 0" {
  expect two_to(53).add(BigInt(1)).to_float() == float_two_to(53)
  expect two_to(53).add(BigInt(3)).neg().to_float() == -(float_two_to(53) + 4.0)
  expect two_to(54).sub(BigInt(1)).to_float() == float_two_to(54)

  tie = two_to(200).add(two_to(147))
  expect tie.to_float() == float_two_to(200)
  expect tie.add(BigInt(1)).to_float() == float_two_to(200) + float_two_to(148)
  expect BigInt(3).shl(2147).to_float(2148) == 1.5
}

test "a subnormal float is rounded just once" {
  expect BigInt(3).to_float(1075) == float_two_to(-1073)
  expect two_to(60).add(BigInt(1)).to_float(1135) == float_two_to(-1074)
  expect two_to(53).sub(BigInt(1)).to_float(1075) == F64.smallest_normal()
}

// The two zeros are `==`, so this compares their bits.
test "only a negative number gives -0.0" {
  expect BigInt(1).to_float(1075).bits() == 0
  expect BigInt(-1).to_float(each(1075, 10_000)).bits() == 1 << 63
  expect BigInt(0).to_float(each(0, 1074, 10_000)).bits() == 0
  expect BigInt.from_float(-0.0, 1074).to_float(1074).bits() == 0
}

test "a number is too large for a float from halfway between the largest one and 2^1024" {
  scale = each(0, 1074, 10_000)
  halfway = two_to(1024).sub(two_to(970)).shl(scale)
  expect halfway.sub(BigInt(1)).to_float(scale) == F64.max_value()
  expect halfway.sub(BigInt(1)).neg().to_float(scale) == -F64.max_value()
  for number in [halfway, two_to(1024 + scale), halfway.shl(1), two_to(100_000)] {
    expect number.to_float(scale) fails :out_of_range
    expect number.neg().to_float(scale) fails :out_of_range
  }
}

test "a scale that's out of range is refused, whatever the number" {
  scale = each(-1, 10_001, Int.min_value(), Int.max_value())
  expect BigInt(0).to_float(scale) fails :invalid_scale
  expect two_to(100_000).to_float(scale) fails :invalid_scale
}

test "a float comes back unchanged with a scale of 1,074" (x: F64, bits: u64) {
  for float in [float_two_to(-1074), F64.max_value(), -0.1, x, F64.from_bits(bits)] {
    if float.is_finite() {
      expect BigInt.from_float(float, 1074).to_float(1074) == float
    }
  }
}

fn expect_reference_float(number: big.Integer, scale: Int) {
  if number.divide_to_float(reference_two_to(scale)) is some(expected) {
    expect from_reference(number).to_float(scale).bits() == expected.bits()
  } else {
    expect from_reference(number).to_float(scale) fails :out_of_range
  }
}

test "a number goes out as the reference says" (sample: Sample, any_scale: u16, offset: u8) {
  (number, length) = (sample.reference(), sample.number().bit_length())
  scale = Int(any_scale) % 10_001
  expect_reference_float(number, 0)
  expect_reference_float(number, scale)
  expect_reference_float(number.shl(scale), scale)

  // This one is near the subnormal floats, or among them.
  expect_reference_float(number, min(length + 1018 + Int(offset % 60), 10_000))
}

// A random number is almost never near a tie, so this builds those at one and on each side of it.
test "the lowest bit of a long number settles a tie" (bits: u64, is_tiny: Bool) {
  float = F64.from_bits(if is_tiny { bits % (1 << 54) } else { bits })
  next = float.nextafter(0.0)
  if not float.is_finite() or float == 0.0 { return }

  tie = BigInt.from_float(float, 9999).add(BigInt.from_float(next, 9999))
  outward = BigInt(tie.sign())
  expect tie.to_float(10_000) == if bits % 2 == 0 { float } else { next }
  expect tie.add(outward).to_float(10_000) == float
  expect tie.sub(outward).to_float(10_000) == next
}
