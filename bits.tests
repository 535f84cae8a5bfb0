import ./samples { Sample, from_reference }

test "shifts agree with the reference" (sample: Sample, count: u8) {
  expect sample.number().shl(count) == from_reference(sample.reference().shl(count))
  expect sample.number().shr(count) == from_reference(sample.reference().shr(count))
  expect sample.number().bit_length() == sample.reference().magnitude.bit_length()
}

test "a right shift agrees with the machine's" (n: i128, count: u8) {
  expect BigInt(n).shr(count % 128).to_i128() == n >> (count % 128)
}

test "a right shift rounds toward negative infinity, however far it goes" {
  expect BigInt(-5).shr(1) == BigInt(-3)
  expect BigInt(-5).shr(Int.max_value()) == BigInt(-1)
  expect BigInt(5).shr(Int.max_value()) == BigInt(0)
}

test "a shift that has no answer fails" {
  expect BigInt(1).shl(-1) fails :negative_shift
  expect BigInt(1).shr(Int.min_value()) fails :negative_shift
  expect BigInt(1).shl(Int.max_value()) fails :too_large
  expect BigInt(0).shl(Int.max_value()) == BigInt(0)
}
