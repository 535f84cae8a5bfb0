// Limits the work of calls that would give the same answers by a much slower method. A test counts
// its CPU time in calls and loop passes, so these don't depend on the machine or its load. Each
// limit is at least twice what the call takes, and no more than half of what that method would.
import tasks
import ../bigint { BigInt }
import ../samples

fn at_most(time: Duration) -> tasks.Limits { tasks.Limits { cpu: :total(time) } }

// The claims of `mul` only count products of limbs. This counts the sums and copies too.
test "a long product doesn't take quadratic time" {
  (first, second) = (samples.of_size(10_000, 1), samples.of_size(10_000, 2))
  (a, b) = (first.number(), second.number())
  product = tasks.isolated(limits: at_most(350ms), () => a.mul(b))
  expect product == samples.from_reference(first.reference().mul(second.reference()))
}

test "a short operand isn't padded to the length of a long one" {
  long = samples.of_size(10_000, 1)
  short = samples.of_size(30, 2)
  (a, b) = (long.number(), short.number())
  product = tasks.isolated(limits: at_most(15ms), () => a.mul(b))
  expect product == samples.from_reference(long.reference().mul(short.reference()))
}

test "parsing doesn't take quadratic time" {
  number = tasks.isolated(limits: at_most(420ms), () => BigInt.parse("9".repeat(200_000)))
  expect number.add(BigInt(1)) == BigInt(10).pow(200_000)
}

test "a radix that's a power of two is printed and parsed with no long products or divisions" {
  radix = each(2, 4, 8, 16, 32)
  number = samples.of_size(10_000, 1).number()
  read = tasks.isolated(limits: at_most(60ms), () => BigInt.parse(number.to_radix(radix), radix))
  expect read == number
}

test "a root takes only a few of Newton's steps at its full size" {
  degree = each(2, 3, 1000)
  number = samples.of_size(1000, 1).number().abs()
  root = tasks.isolated(limits: at_most(25ms), () => number.root(degree))
  expect not number.is_less(root.pow(degree)) and number.is_less(root.add(BigInt(1)).pow(degree))
}

test "division and decimal printing go a limb at a time, and not a bit or a digit" {
  (first, second) = (samples.of_size(2000, 1), samples.of_size(1000, 2))
  (a, b) = (first.number(), second.number())
  division = tasks.isolated(limits: at_most(40ms), () => a.div_rem_floored(b))
  expect division.quotient.mul(b).add(division.remainder) == a
  expect tasks.isolated(limits: at_most(90ms), () => "{a}") == first.reference().decimal()
}

test "powers are found by repeated squaring" {
  (three, prime) = (BigInt(3), BigInt(1_000_003))
  power = tasks.isolated(limits: at_most(25ms), () => three.pow(100_000))

  // By Fermat's little theorem, adding a multiple of prime - 1 to the exponent changes nothing.
  exponent = samples.of_size(1000, 1).number().abs().mul(prime.sub(BigInt(1))).add(BigInt(100_000))
  reduced = tasks.isolated(limits: at_most(10ms), () => three.pow_mod(exponent, prime))
  expect reduced == power.div_rem_euclidean(prime).remainder
}

test "a small negative base isn't made as long as the modulus" {
  m = BigInt(10).pow(40_000).add(BigInt(7))
  power = tasks.isolated(limits: at_most(1ms), () => BigInt(-3).pow_mod(BigInt(15), m))
  expect power == m.sub(BigInt(14_348_907))
}

// The short number's powers stay far below the modulus, so no long product is ever needed.
test "a negative base that's near any multiple of the modulus takes linear time" (
  size: u8,
  seed: Int,
  multiple: u8,
  n: u8,
) {
  (short, m) = (samples.of_size(size % 4, seed).number(), samples.of_size(2000, ~seed).number())
  base = m.mul(BigInt(multiple % 3)).add(short).abs().neg()
  power = tasks.isolated(limits: at_most(2ms), () => base.pow_mod(BigInt(n % 40), m))
  expect power == base.div_rem_half_even(m).remainder.pow(n % 40).div_rem_euclidean(m).remainder
}

test "so does one that's just above the negated modulus, and has one bit fewer" {
  m = BigInt(1).shl(128_000)
  power = tasks.isolated(limits: at_most(1ms), () => BigInt(3).sub(m).pow_mod(BigInt(15), m))
  expect power == BigInt(14_348_907)
}

test "sums, shifts and bit operations take linear time" {
  a = samples.of_size(2000, 1).number().mul(BigInt(each(1, -1)))
  b = samples.of_size(2000, 2).number().mul(BigInt(each(1, -1)))
  expect tasks.isolated(limits: at_most(1ms), () => {
    a.add(b).sub(a.bit_and(b)) == a.bit_or(b)
      and a.bit_xor(b).bit_xor(b.bit_not()) == a.bit_not()
      and a.shl(64_001).shr(64_001) == a
  })
}

test "a shift that's over its limit is refused without being made" {
  count = each(1_000_000, 1 << 50, Int.max_value())
  limits = tasks.Limits { cpu: :total(1ms), memory: 32 << 10 }
  expect tasks.isolated(limits, () => BigInt(1).shl(count, limit: 1_000_000)) fails :too_large
}

test "a power that's far over its limit is refused without being worked out" {
  (base, exponent) = each((10, 1_000_000_000_000), (3, 1 << 54), (3, 1_000_000))
  limits = tasks.Limits { cpu: :total(1ms), memory: 32 << 10 }
  expect tasks.isolated(limits, () => BigInt(base).pow(exponent, limit: 1_000_000)) fails :too_large
}

// No base's length says less about its powers than 3's, so this is the costliest refusal.
test "a power that has to be worked out still costs little to refuse" {
  limits = tasks.Limits { cpu: :total(25ms), memory: 256 << 10 }
  expect tasks.isolated(limits, () => BigInt(3).pow(99_999, limit: 100_000)) fails :too_large
}

test "a split doesn't search all the shares for each unit that's left" {
  weights = List.filled_by(20_000, i => BigInt(1 + i * 7919 % 20_011))
  shares = tasks.isolated(limits: at_most(25ms), () => BigInt(10_000).split(weights))
  expect shares.count(share => share == BigInt(1)) == 10_000
}

test "one long weight isn't copied for each of the others" {
  weights = [BigInt(1).shl(640_000)] + List.filled(20_000, BigInt(1))
  shares = tasks.isolated(limits: at_most(25ms), () => BigInt(5).split(weights))
  expect shares[0] == BigInt(5)
}

test "the longest number that has a float is converted in linear time" {
  number = BigInt(1).shl(11_023).sub(BigInt(1))
  expect tasks.isolated(limits: at_most(40us), () => number.to_float(10_000)) == F64(1).ldexp(1023)
}

test "a number that's far too long for a float is refused without being copied" {
  number = samples.of_size(10_000, 1).number()
  limits = tasks.Limits { cpu: :total(10us), memory: 32 << 10 }
  expect tasks.isolated(limits, () => number.to_float(10_000)) fails :out_of_range
}
