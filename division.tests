import big
import ./samples { Sample, from_reference }

fn as_ints(division: Division) -> (Int, Int) {
  (division.quotient.to_int(), division.remainder.to_int())
}

// The truncated, floored and Euclidean answers, in that order.
fn three_ways(dividend: Int, divisor: Int) -> [(Int, Int); 3] {
  (a, b) = (BigInt(dividend), BigInt(divisor))
  [as_ints(a.div_rem_truncated(b)), as_ints(a.div_rem_floored(b)), as_ints(a.div_rem_euclidean(b))]
}

test three_ways {
  7, 2   => [(3, 1), (3, 1), (3, 1)]
  -7, 2  => [(-3, -1), (-4, 1), (-4, 1)]
  7, -2  => [(-3, 1), (-4, -1), (-3, 1)]
  -7, -2 => [(3, -1), (3, -1), (4, 1)]
  -6, 2  => [(-3, 0), (-3, 0), (-3, 0)]
  6, -2  => [(-3, 0), (-3, 0), (-3, 0)]
  -1, 9  => [(0, -1), (-1, 8), (-1, 8)]
  0, -9  => [(0, 0), (0, 0), (0, 0)]
}

test "dividing by zero fails" (sample: Sample) {
  expect sample.number().div_rem_truncated(BigInt(0)) fails :division_by_zero
  expect sample.number().div_rem_floored(BigInt(0)) fails :division_by_zero
  expect sample.number().div_rem_euclidean(BigInt(0)) fails :division_by_zero
}

test "the one division that overflows an Int has an answer" {
  expect BigInt(Int.min_value()).div_rem_truncated(BigInt(-1)).quotient.to_u64() == 1 << 63
}

test "truncated and floored division agree with the reference" (a: Sample, b: Sample) {
  truncated = a.reference().div_rem_truncated(b.reference()) else return
  floored = a.reference().div_rem_floor(b.reference()) else return
  expect a.number().div_rem_truncated(b.number()) == converted(truncated)
  expect a.number().div_rem_floored(b.number()) == converted(floored)
}

fn converted(division: big.Division) -> Division {
  Division {
    quotient: from_reference(division.quotient),
    remainder: from_reference(division.remainder),
  }
}

test "Euclidean division recovers what a dividend was built from" (
  q: Sample,
  d: Sample,
  r: Sample,
) {
  (quotient, divisor, remainder) = (q.number(), d.number(), r.number().abs())
  if not remainder.is_less(divisor.abs()) { return }
  dividend = quotient.mul(divisor).add(remainder)
  expect dividend.div_rem_euclidean(divisor) == Division { quotient, remainder }
}
