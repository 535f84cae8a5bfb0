// Splits a total into shares, by the method of the largest remainder.
part of bigint

// Returns a share for each weight, and the shares add up to this total. Each is its exact share
// rounded down, and the units that are left go to those that lost the most, or the earlier in a
// tie. A negative total gives the shares of its absolute value, negated.
pub fn BigInt.split(self, weights: [BigInt]) -> List<BigInt> fails Error {
  if weights.any(weight => weight.negative) { fail :negative_weight }
  whole = sum_of(weights)
  if whole.is_zero() { fail :division_by_zero }

  shares = apportion(@abs(), weights, whole)
  if @negative { shares.map(share => share.neg()) } else { shares }
}

fn apportion(total: BigInt, weights: [BigInt], whole: BigInt) -> List<BigInt> fails Error {
  var shares = List<BigInt>(), losses = List<BigInt>()
  for weight in weights {
    Division { quotient, remainder } = total.mul(weight).div_rem_truncated(whole)
    shares.push(quotient)
    losses.push(remainder)
  }

  // The sort is stable, so the earlier share wins a tie.
  order = losses.sorted_indexes((a, b) => b.is_less(a))
  units_left = total.sub(sum_of(shares)).to_int()
  for at in order[..units_left] { shares[at] = shares[at].add(BigInt(1)) }
  shares
}

// Adds by halves, since a running total would copy one long number once for each that follows it.
// allow(deep-input): Each level halves the list, so there are fewer than 64.
fn sum_of(numbers: [BigInt]) -> BigInt {
  if numbers.size <= 1 { return numbers.first() else BigInt(0) }
  half = numbers.size / 2
  sum_of(numbers[..half]).add(sum_of(numbers[half..]))
}
