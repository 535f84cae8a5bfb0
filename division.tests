import big
import ./samples { Sample, from_reference }

fn as_ints(division: Division) -> (Int, Int) {
  (division.quotient.to_int(), division.remainder.to_int())
}

// The truncated, floored and Euclidean answers, in that order.
fn three_ways(dividend: Int, divisor: Int) -> [(Int, Int); 3] {
  (a, b) = (BigInt(dividend), BigInt(divisor))
  [as_ints(a.div_rem_truncated(b)), as_ints(a.div_rem_floored(b)), as_ints(a.div_rem_euclidean(b))]
}

test three_ways {
  7, 2   => [(3, 1), (3, 1), (3, 1)]
  -7, 2  => [(-3, -1), (-4, 1), (-4, 1)]
  7, -2  => [(-3, 1), (-4, -1), (-3, 1)]
  -7, -2 => [(3, -1), (3, -1), (4, 1)]
  -6, 2  => [(-3, 0), (-3, 0), (-3, 0)]
  6, -2  => [(-3, 0), (-3, 0), (-3, 0)]
  -1, 9  => [(0, -1), (-1, 8), (-1, 8)]
  0, -9  => [(0, 0), (0, 0), (0, 0)]
}

test "dividing by zero fails" (sample: Sample) {
  expect sample.number().div_rem_truncated(BigInt(0)) fails :division_by_zero
  expect sample.number().div_rem_floored(BigInt(0)) fails :division_by_zero
  expect sample.number().div_rem_euclidean(BigInt(0)) fails :division_by_zero
  expect sample.number().div_rem_half_even(BigInt(0)) fails :division_by_zero
  expect sample.number().div_rem_half_away(BigInt(0)) fails :division_by_zero
  expect sample.number().div_rem_ceiling(BigInt(0)) fails :division_by_zero
}

test "the one division that overflows an Int has an answer" {
  expect BigInt(Int.min_value()).div_rem_truncated(BigInt(-1)).quotient.to_u64() == 1 << 63
}

test "truncated and floored division agree with the reference" (a: Sample, b: Sample) {
  truncated = a.reference().div_rem_truncated(b.reference()) else return
  floored = a.reference().div_rem_floor(b.reference()) else return
  expect a.number().div_rem_truncated(b.number()) == converted(truncated)
  expect a.number().div_rem_floored(b.number()) == converted(floored)
}

fn converted(division: big.Division) -> Division {
  Division {
    quotient: from_reference(division.quotient),
    remainder: from_reference(division.remainder),
  }
}

test "Euclidean division recovers what a dividend was built from" (
  q: Sample,
  d: Sample,
  r: Sample,
) {
  (quotient, divisor, remainder) = (q.number(), d.number(), r.number().abs())
  if not remainder.is_less(divisor.abs()) { return }
  dividend = quotient.mul(divisor).add(remainder)
  expect dividend.div_rem_euclidean(divisor) == Division { quotient, remainder }
}

// The answers with ties to even, with ties away from zero, and rounded up, in that order.
fn rounded(dividend: Int, divisor: Int) -> [(Int, Int); 3] {
  (a, b) = (BigInt(dividend), BigInt(divisor))
  [as_ints(a.div_rem_half_even(b)), as_ints(a.div_rem_half_away(b)), as_ints(a.div_rem_ceiling(b))]
}

test rounded {
  25, 10  => [(2, 5), (3, -5), (3, -5)]
  35, 10  => [(4, -5), (4, -5), (4, -5)]
  21, 10  => [(2, 1), (2, 1), (3, -9)]
  -25, 10 => [(-2, -5), (-3, 5), (-2, -5)]
  25, -10 => [(-2, 5), (-3, -5), (-2, 5)]
  -5, 10  => [(0, -5), (-1, 5), (0, -5)]
  -8, -3  => [(3, 1), (3, 1), (3, 1)]
  5, 10   => [(0, 5), (1, -5), (1, -5)]
  -6, 2   => [(-3, 0), (-3, 0), (-3, 0)]
  0, -9   => [(0, 0), (0, 0), (0, 0)]
}

test "a tie is rounded beyond 128 bits" {
  (one, two) = (BigInt(1), BigInt(2))
  (dividend, half) = (one.shl(129).add(one), one.shl(128))
  above = Division { quotient: half.add(one), remainder: one.neg() }
  expect dividend.div_rem_half_even(two) == Division { quotient: half, remainder: one }
  expect dividend.div_rem_half_away(two) == above
  expect dividend.div_rem_ceiling(two) == above
}

test "a negative quotient is moved by one beyond 128 bits" {
  (one, two) = (BigInt(1), BigInt(2))
  dividend = one.shl(129).add(BigInt(3)).neg()
  below = Division { quotient: one.shl(128).add(two).neg(), remainder: one }
  expect dividend.div_rem_floored(two) == below
  expect dividend.div_rem_half_even(two) == below
  expect dividend.div_rem_ceiling(two)
    == Division { quotient: one.shl(128).add(one).neg(), remainder: one.neg() }
  expect dividend.div_rem_euclidean(two.neg())
    == Division { quotient: one.shl(128).add(two), remainder: one }
}

// A random dividend is almost never near a tie, so this builds those at one and on each side of it.
test "rounded division agrees with the reference" (q: Sample, h: Sample, other: Sample) {
  half = h.reference()
  if half.is_zero() { return }
  divisor = half.mul_int(2).add_int(each(0, half.sign()))
  tie = q.reference().mul(divisor).add(half)
  for dividend in [tie.sub_int(1), tie, tie.add_int(1), tie.sub(half), other.reference()] {
    (a, b) = (from_reference(dividend), from_reference(divisor))
    expect a.div_rem_half_even(b) == with_quotient(dividend.div_rounded(divisor, :half_even), a, b)
    expect a.div_rem_half_away(b) == with_quotient(dividend.div_rounded(divisor, :half_up), a, b)
    expect a.div_rem_ceiling(b) == with_quotient(dividend.div_rounded(divisor, :ceiling), a, b)
  }
}

fn with_quotient(reference: big.Integer?, dividend: BigInt, divisor: BigInt) -> Division {
  quotient = from_reference(reference else panic("the divisor isn't 0"))
  Division { quotient, remainder: dividend.sub(quotient.mul(divisor)) }
}

// bench/main.stet times the divisions of the next two tests.
test "a ledger's amounts are each divided by 100" {
  amounts = List.filled_by(100_000, i => BigInt(1000 + 7_919_317 * i))
  floors = amounts.map(amount => amount.div_rem_floored(BigInt(100)).quotient.to_int())
  expect floors.first() == 10 and floors.last() == 7_919_237_816
  expect floors.sum() == 395_961_891_292_000

  var tax = BigInt(0)
  for amount in amounts {
    tax = tax.add(amount.mul(BigInt(5)).div_rem_half_even(BigInt(100)).quotient)
  }

  expect tax == BigInt(1_979_809_456_707_500)
}

test "floored and Euclidean division agree on each divisor up to 100,000" {
  (dividend, last) =
    each((123_456_789_012, (1_234_567, 89_012)), (-123_456_789_012, (-1_234_568, 10_988)))

  for divisor in 1..=100_000 {
    (a, b) = (BigInt(dividend), BigInt(divisor))
    expected = (dividend.floor_div(divisor), dividend.floor_mod(divisor))
    expect as_ints(a.div_rem_floored(b)) == expected and as_ints(a.div_rem_euclidean(b)) == expected
  }

  expect three_ways(dividend, 100_000)[1..] == [last, last]
}
