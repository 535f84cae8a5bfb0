// Limits the work of calls that would give the same answers by a much slower method. A test counts
// its CPU time in calls and loop passes, so these don't depend on the machine or its load. Each
// limit is at least twice what the call takes, and no more than half of what that method would.
import tasks
import ../bigint { BigInt }
import ../samples

fn at_most(time: Duration) -> tasks.Limits { tasks.Limits { cpu: :total(time) } }

// The claims of `mul` only count products of limbs. This counts the sums and copies too.
test "a long product doesn't take quadratic time" {
  (first, second) = (samples.of_size(10_000, 1), samples.of_size(10_000, 2))
  (a, b) = (first.number(), second.number())
  product = tasks.isolated(limits: at_most(350ms), () => a.mul(b))
  expect product == samples.from_reference(first.reference().mul(second.reference()))
}

test "a short operand isn't padded to the length of a long one" {
  long = samples.of_size(10_000, 1)
  short = samples.of_size(30, 2)
  (a, b) = (long.number(), short.number())
  product = tasks.isolated(limits: at_most(15ms), () => a.mul(b))
  expect product == samples.from_reference(long.reference().mul(short.reference()))
}

test "parsing doesn't take quadratic time" {
  number = tasks.isolated(limits: at_most(420ms), () => BigInt.parse("9".repeat(200_000)))
  expect number.add(BigInt(1)) == BigInt(10).pow(200_000)
}

test "a radix that's a power of two is printed and parsed with no long products or divisions" {
  radix = each(2, 4, 8, 16, 32)
  number = samples.of_size(10_000, 1).number()
  read = tasks.isolated(limits: at_most(60ms), () => BigInt.parse(number.to_radix(radix), radix))
  expect read == number
}

test "a root takes only a few of Newton's steps at its full size" {
  degree = each(2, 3, 1000)
  number = samples.of_size(1000, 1).number().abs()
  root = tasks.isolated(limits: at_most(25ms), () => number.root(degree))
  expect not number.is_less(root.pow(degree)) and number.is_less(root.add(BigInt(1)).pow(degree))
}
