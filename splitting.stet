// Splits a total into shares, by the method of the largest remainder.
part of bigint

pub spec fn total_of(numbers: [BigInt]) -> Int { numbers.sum(n => n.value()) }

// A weight's exact share is `total * weight / whole`, where `whole` is the sum of the weights. This
// is how far a share is above that, multiplied by `whole` to keep it an integer.
pub spec fn excess(share: Int, total: Int, weight: Int, whole: Int) -> Int {
  share * whole - total * weight
}

// No unit is made or lost, and each share is less than one unit from its exact share.
pub spec fn is_fair_split(shares: [BigInt], total: Int, weights: [BigInt]) -> Bool {
  whole = total_of(weights)
  shares.size == weights.size and total_of(shares) == total and every i, share in shares {
    -whole < excess(share.value(), total, weights[i].value(), whole) < whole
  }
}

// Each share that's rounded up would have lost more than any that isn't, or as much and is earlier.
// Signs are left out, so that a refund is rounded as its charge was.
pub spec fn favors_largest_losses(shares: [BigInt], total: Int, weights: [BigInt]) -> Bool {
  whole = total_of(weights)
  shares.size == weights.size and every i in 0..shares.size {
    every j in 0..shares.size {
      gain = excess(shares[i].value().abs(), total.abs(), weights[i].value(), whole)
      loss = -excess(shares[j].value().abs(), total.abs(), weights[j].value(), whole)
      if gain > 0 and loss >= 0 { whole - gain > loss or (whole - gain == loss and i < j) }
    }
  }
}

// Returns a share for each weight, and the shares add up to this total. Each is its exact share
// rounded down, and the units that are left go to those that lost the most, or the earlier in a
// tie. A negative total gives the shares of its absolute value, negated.
pub fn BigInt.split(self, weights: [BigInt]) -> List<BigInt> fails Error {
  claim if weights.any(weight => weight.value() < 0) {
    fails :negative_weight
  } else if total_of(weights) == 0 {
    fails :division_by_zero
  } else {
    succeeds and is_fair_split(result, @value(), weights)
  }

  claim if succeeds { favors_largest_losses(result, @value(), weights) }

  if weights.any(weight => weight.negative) { fail :negative_weight }
  whole = sum_of(weights)
  if whole.is_zero() { fail :division_by_zero }

  shares = apportion(@abs(), weights, whole)
  if @negative { shares.map(share => share.neg()) } else { shares }
}

fn apportion(total: BigInt, weights: [BigInt], whole: BigInt) -> List<BigInt> fails Error {
  proved require total.value() >= 0 and weights.all(weight => weight.value() >= 0)
  proved require whole.value() == total_of(weights) and whole.value() > 0
  claim succeeds and result.all(share => share.value() >= 0)
  claim if succeeds { is_fair_split(result, total.value(), weights) }
  claim if succeeds { favors_largest_losses(result, total.value(), weights) }

  var shares = List<BigInt>(), losses = List<BigInt>()
  for at, weight in weights {
    invariant shares.size == at and losses.size == at
    invariant every i in 0..at {
      shares[i].value() >= 0
        and 0 <= losses[i].value() < whole.value()
        and excess(shares[i].value(), total.value(), weights[i].value(), whole.value())
          == -losses[i].value()
    }

    invariant total_of(shares) * whole.value() + total_of(losses)
      == total.value() * total_of(weights[..at])

    Division { quotient, remainder } = total.mul(weight).div_rem_truncated(whole)
    prove total_of(weights[..at + 1]) == total_of(weights[..at]) + weight.value()
    shares.push(quotient)
    losses.push(remainder)
  }

  prove total_of(losses) == (total.value() - total_of(shares)) * whole.value()
  proof sum_bounds(losses, loss => loss.value(), 0, whole.value())
  units_left = total.sub(sum_of(shares)).to_int()
  winners = largest(losses, units_left)
  proof winners_lost_something(losses, winners, whole.value())
  spec floors = shares
  add_units(edit shares, winners)
  prove every i in 0..shares.size {
    excess(shares[i].value(), total.value(), weights[i].value(), whole.value())
      == if winners.has(i) { whole.value() - losses[i].value() } else { -losses[i].value() }
  }

  shares
}

spec fn are_positions(positions: [Int], size: Int) -> Bool {
  positions.all_distinct(at => at) and every at in positions { 0 <= at < size }
}

// Each number at one of these positions is larger than all the rest, or as large and earlier.
spec fn are_largest(positions: [Int], numbers: [BigInt]) -> Bool {
  are_positions(positions, numbers.size) and every i in positions {
    every j in 0..numbers.size {
      positions.has(j)
        or numbers[i].value() > numbers[j].value()
        or (numbers[i].value() == numbers[j].value() and i < j)
    }
  }
}

// Returns the positions of this many of the largest numbers. The sort is stable, so the earlier
// one wins a tie.
fn largest(numbers: [BigInt], count: Int) -> List<Int> {
  proved require 0 <= count <= numbers.size
  claim result.size == count and are_largest(result, numbers)

  var order = numbers.sorted_indexes((a, b) => b.is_less(a))
  order.truncate(count)
  order
}

fn add_units(edit shares: [BigInt], winners: [Int]) {
  proved require are_positions(winners, shares.size)
  claim total_of(shares) == total_of(old shares) + winners.size
  claim every i, share in shares {
    share.value() == (old shares)[i].value() + Int(winners.has(i))
  }

  for done, at in winners {
    invariant total_of(shares) == total_of(old shares) + done

    shares[at] = shares[at].add(BigInt(1))
  }
}

// Adds by halves, since a running total would copy one long number once for each that follows it.
// Each level halves the list, so there are fewer than 64.
fn sum_of(numbers: [BigInt]) -> BigInt {
  claim result.value() == total_of(numbers)
  decreases numbers.size

  if numbers.size <= 1 { return numbers.first() else BigInt(0) }
  half = numbers.size / 2
  sum_of(numbers[..half]).add(sum_of(numbers[half..]))
}
