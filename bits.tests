import ./samples { Sample, from_reference }

test "shifts agree with the reference" (sample: Sample, count: u8) {
  expect sample.number().shl(count) == from_reference(sample.reference().shl(count))
  expect sample.number().shr(count) == from_reference(sample.reference().shr(count))
  expect sample.number().bit_length() == sample.reference().magnitude.bit_length()
}

test "a right shift agrees with the machine's" (n: i128, count: u8) {
  expect BigInt(n).shr(count % 128).to_i128() == n >> (count % 128)
}

test "a right shift rounds toward negative infinity, however far it goes" {
  expect BigInt(-5).shr(1) == BigInt(-3)
  expect BigInt(-5).shr(Int.max_value()) == BigInt(-1)
  expect BigInt(5).shr(Int.max_value()) == BigInt(0)
}

test "a shift that has no answer fails" {
  expect BigInt(1).shl(-1) fails :negative_shift
  expect BigInt(0).shl(-1) fails :negative_shift
  expect BigInt(1).shr(Int.min_value()) fails :negative_shift
  expect BigInt(1).shl(Int.max_value()) fails :too_large
  expect BigInt(0).shl(Int.max_value()) == BigInt(0)
}

test "a shift can make a number of millions of bits" {
  expect BigInt(each(1, -1)).shl(5_000_000).bit_length() == 5_000_001
}

test "a shift is refused from just past 2^54 bits" {
  expect BigInt(each(1, -1)).shl((1 << 54) + 1) fails :too_large
}

test "a shift can fill its limit, but not pass it" {
  expect BigInt(-5).shl(61, limit: 64) == BigInt(-11529215046068469760)
  expect BigInt(-5).shl(62, limit: 64) fails :too_large
  expect BigInt(1).shl(64).shl(0, limit: 64) fails :too_large
}

test "a limit refuses just the shifts that are longer" (sample: Sample, count: u8, other: Int) {
  expected = from_reference(sample.reference().shl(count))
  length = expected.bit_length()
  for limit in [length - 1, length, length + 1, other, Int.min_value(), Int.max_value()] {
    if length <= limit {
      expect sample.number().shl(count, limit) == expected
    } else {
      expect sample.number().shl(count, limit) fails :too_large
    }
  }
}

test "a shifted 0 is within any limit but a negative one" {
  expect BigInt(0).shl(Int.max_value(), limit: 0) == BigInt(0)
  expect BigInt(0).shl(3, limit: -1) fails :too_large
}

test "a shift's other errors don't depend on the limit" {
  limit = each(-1, 0, 64, Int.max_value())
  expect BigInt(2).shl(-1, limit) fails :negative_shift
  expect BigInt(1).shl((1 << 54) + 1, limit) fails :too_large
}

test "bit operations agree with the machine's" (a: i128, b: i128, position: u8) {
  expect BigInt(a).bit_and(BigInt(b)).to_i128() == a & b
  expect BigInt(a).bit_or(BigInt(b)).to_i128() == a | b
  expect BigInt(a).bit_xor(BigInt(b)).to_i128() == a ^ b
  expect BigInt(a).bit_not().to_i128() == ~a
  expect BigInt(a).has_bit(position) == ((a >> min(position, 127)) & 1 == 1)
}

test "bit operations agree with the reference" (a: Sample, b: Sample) {
  expect a.number().bit_and(b.number()) == from_reference(a.reference().bit_and(b.reference()))
  expect a.number().bit_or(b.number()) == from_reference(a.reference().bit_or(b.reference()))
  expect a.number().bit_xor(b.number()) == from_reference(a.reference().bit_xor(b.reference()))
  expect a.number().bit_not() == from_reference(a.reference().bit_not())
}

test "a bit is set when shifting it down gives an odd number" (sample: Sample, position: u8) {
  lowest = sample.number().shr(position).div_rem_euclidean(BigInt(2)).remainder
  expect sample.number().has_bit(position) == (lowest == BigInt(1))
}

test "an AND of negative numbers can need one more limb than either" {
  power = BigInt(1).shl(each(64, 128, 192))
  expect BigInt(1).sub(power).bit_and(BigInt(-2)) == power.neg()
}

test "the sign goes on forever" {
  expect BigInt(-1).has_bit(Int.max_value())
  expect not BigInt(1).has_bit(Int.max_value())
  expect BigInt(1).has_bit(-1) fails :negative_shift
}
