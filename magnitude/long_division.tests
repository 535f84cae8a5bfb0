import big
import ../samples

const full = u64.max_value()
const half: u64 = 1 << 63

fn expect_right_division(dividend: [u64], divisor: [u64]) {
  (quotient, remainder) = divide(dividend, divisor)
  expected = big.Nat.from_limbs(dividend).div_rem(big.Nat.from_limbs(divisor)) else panic("zero")
  expect limbs.trimmed(quotient) == expected.quotient.limbs
  expect limbs.trimmed(remainder) == expected.remainder.limbs
}

// Random limbs almost never give an estimate that's too high, or one that doesn't fit in a limb.
test "every division of four awkward limbs by three agrees with the reference" {
  awkward: [u64; 5] = [0, 1, half - 1, half, full]
  for i in 0..625 {
    dividend = List.filled_by(4, place => awkward[i / Int(5).pow(place) % 5])
    for j in 25..125 {
      expect_right_division(
        dividend,
        List.filled_by(3, place => awkward[j / Int(5).pow(place) % 5]),
      )
    }
  }
}

test "long divisions agree with the reference" (size: u8, extra: u8, seed: Int) {
  divisor = samples.of_size(2 + size / 4, seed).bits()
  dividend = samples.of_size(divisor.size + extra / 4, ~seed).bits()
  expect_right_division(dividend, divisor)
}

test "dividing by one limb carries each remainder down" {
  var number: List<u64> = [1, 0, 1]
  expect divide_by_limb(edit number, 2) == 1
  expect number == [0, half, 0]
}
