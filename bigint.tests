import ./samples { Sample, from_reference }

test "a machine integer comes back unchanged" (wide: i128, n: Int, unsigned: u64) {
  expect BigInt(wide).to_i128() == wide
  expect BigInt(n).to_int() == n
  expect BigInt(unsigned).to_u64() == unsigned
}

test "a conversion succeeds at each end of its type's range, and fails just past it" {
  one = BigInt(1)
  expect BigInt(Int.max_value()).to_int() == Int.max_value()
  expect BigInt(Int.min_value()).to_int() == Int.min_value()
  expect BigInt(Int.max_value()).add(one).to_int() fails :out_of_range
  expect BigInt(Int.min_value()).sub(one).to_int() fails :out_of_range

  expect BigInt(u64.max_value()).to_u64() == u64.max_value()
  expect BigInt(u64.max_value()).add(one).to_u64() fails :out_of_range
  expect BigInt(-1).to_u64() fails :out_of_range

  lowest = BigInt(i128.min_value())
  expect lowest.to_i128() == i128.min_value()
  expect BigInt(i128.max_value()).to_i128() == i128.max_value()
  expect lowest.neg().to_i128() fails :out_of_range
  expect lowest.sub(one).to_i128() fails :out_of_range
  expect lowest.add(lowest).to_i128() fails :out_of_range
}

test "there's only one zero" (sample: Sample) {
  n = sample.number()
  expect n.sub(n) == BigInt(0)
  expect n.neg().add(n).neg() == BigInt(0)
  expect n.sub(n).is_zero()
}

test "sums and differences agree with the reference" (a: Sample, b: Sample) {
  expect a.number().add(b.number()) == from_reference(a.reference().add(b.reference()))
  expect a.number().sub(b.number()) == from_reference(a.reference().sub(b.reference()))
  expect a.number().abs() == from_reference(a.reference().abs())
}

test "signs and comparisons agree with the reference" (a: Sample, b: Sample) {
  expect a.number().sign() == a.reference().sign()
  expect a.number().compare(b.number()) == a.reference().compare(b.reference())
  expect a.number().compare(a.number()) == 0
}

test "numbers can be sorted, and used as keys" {
  huge = BigInt(i128.min_value()).add(BigInt(i128.min_value()))
  var numbers: List<BigInt> = [BigInt(3), huge.neg(), BigInt(-4), huge, BigInt(0)]
  numbers.sort_with((a, b) => a.is_less(b))
  expect numbers == [huge, BigInt(-4), BigInt(0), BigInt(3), huge.neg()]
  expect Set.of(numbers).has(huge.add(BigInt(3)).sub(huge))
}

test "products agree with the reference" (a: Sample, b: Sample) {
  expect a.number().mul(b.number()) == from_reference(a.reference().mul(b.reference()))
}

test "a product of two Ints is exact" (a: Int, b: Int) {
  expect BigInt(a).mul(BigInt(b)).to_i128() == i128(a) * b
}

fn message(error: Error) -> Text { "{error}" }

test message {
  :division_by_zero      => "can't divide by zero"
  :out_of_range          => "the number doesn't fit in the type that was asked for"
  :too_large             => "the result would have more bits than are allowed"
  :negative_shift        => "a shift's count or a bit's position can't be negative"
  :negative_exponent     => "an exponent can't be negative"
  :invalid_degree        => "a root's degree has to be at least 1"
  :even_root_of_negative => "a negative number has no root of an even degree"
  :invalid_radix         => "a radix has to be from 2 to 36"
  :no_digits             => "the text has no digits"
  :invalid_digit(3)      => "the text has something other than a digit at offset 3"
  :invalid_places        => "an amount's decimal places have to be from 0 to 1,000"
  :malformed(3)          => "the amount has an unexpected character, or ends too soon, at offset 3"
  :inexact               => "the amount has a digit other than 0 beyond its decimal places"
  :negative_weight       => "a weight can't be negative"
  :invalid_scale         => "a scale has to be from 0 to 10,000"
  :not_finite            => "a NaN or an infinity can't be converted to an integer"
}

// This also covers an error that's added later.
test "no two errors have the same message" (a: Error, b: Error) {
  expect (message(a) == message(b)) == (a == b)
}
