const full = u64.max_value()

test "zeros at the top don't make a different number" {
  expect Natural.from_limbs([0, 0, 0, 0]) == Natural.from_u64(0)
  expect Natural.from_limbs([7, 0, 0]) == Natural.from_u64(7)
  expect Natural.from_limbs([1, 2, 3, 0]).limbs() == [1, 2, 3]
}

test "a number moves to the heap at 2^128, and back" {
  one = Natural.from_u64(1)
  largest_short = Natural.from_limbs([full, full])
  smallest_long = largest_short.add(one)
  expect smallest_long.limbs() == [0, 0, 1]
  expect smallest_long.to_u128() is none
  expect largest_short.is_less(smallest_long)
  expect smallest_long.sub(one) == largest_short
}

test "subtracting undoes adding" (a: Natural, b: Natural) { expect a.add(b).sub(b) == a }
