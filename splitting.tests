import big
import random
import ./samples { Sample, from_reference }

fn shares(total: Int, weights: [Int]) -> List<Int> {
  BigInt(total).split(weights.map(weight => BigInt(weight))).map(share => share.to_int())
}

test shares {
  10000, [1, 1, 1]  => [3334, 3333, 3333]
  -10000, [1, 1, 1] => [-3334, -3333, -3333]
  10, [0, 1, 2, 4]  => [0, 1, 3, 6]
  2, [1, 1, 0, 1]   => [1, 1, 0, 0]
  0, [3, 4]         => [0, 0]
  -7, [5]           => [-7]
  2, [1, 3]         => [1, 1]
  2, [3, 1]         => [2, 0]
}

test "long weights that differ only by 1 aren't tied" {
  (one, weight) = (BigInt(1), BigInt(1).shl(128))
  expect one.split([weight, weight.add(one)]) == [BigInt(0), one]
}

test "a split needs a weight above 0, and none below, whatever the total" {
  total = each(5, 0, -5)
  expect shares(total, []) fails :division_by_zero
  expect shares(total, [0, 0]) fails :division_by_zero
  expect shares(total, [1, -1]) fails :negative_weight
  expect shares(total, [-1, 2]) fails :negative_weight
  expect shares(total, [0, -1]) fails :negative_weight
}

// The model hands out one unit at a time, to the first share that's furthest below its exact one.
fn model(total: big.Integer, weights: [big.Integer]) -> List<BigInt>? {
  var whole = big.Integer.from_int(0)
  for weight in weights { whole = whole.add(weight) }
  if whole.is_zero() { return none }

  var given = List<big.Integer>(), left = total.abs()
  for at, weight in weights {
    given.push(try total.abs().mul(weight).div_rounded(whole, :floor))
    left = left.sub(given[at])
  }

  while not left.is_zero() {
    owed =
      List.filled_by(weights.size, at => total.abs().mul(weights[at]).sub(given[at].mul(whole)))
    at = try owed.find_where(most => owed.all(other => most.compare(other) >= 0))
    given[at] = given[at].add_int(1)
    left = left.sub_int(1)
  }

  given.map(share => from_reference(share.mul_int(total.sign())))
}

fn agrees_with_model(total: big.Integer, weights: [big.Integer]) -> Bool {
  expected = model(total, weights)
  found = from_reference(total).split(weights.map(from_reference)) catch e {
    return e == :division_by_zero and expected is none
  }

  found == expected
}

test "a split of long numbers agrees with the model" (total: Sample, weights: List<Sample>) {
  expect agrees_with_model(total.reference(), weights.map(weight => weight.reference().abs()))
}

// A sort may treat short lists differently, so these have up to 63 weights.
test "a split with many ties agrees with the model" (total: i16, count: u8, seed: Int) {
  var rng = random.new(seed)
  weights = List.filled_by(count / 4, _ => big.Integer.from_int(rng.below(4)))
  expect agrees_with_model(big.Integer.from_int(total), weights)
}
