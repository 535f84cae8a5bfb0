// Finds integer roots by Newton's method.
import ./exponentiation
import ./natural { Natural }

// `must not panic` needs a fixed limit on the depth of `from_top_bits`. It halves a root's bits
// until about 65 are left, and then takes off one at a time. A count of bits is an Int, which can
// be halved at most 63 times, so 63 + 65 levels are enough for any number.
const max_levels = 128

// This many levels are enough if `bit_length / degree`, which is about the root's length, is no
// more than this.
spec fn max_root_bits(levels: Int) -> Int {
  if levels < 65 { levels } else { 64 + (1 << (levels - 65)) }
}

// Returns the root, rounded down.
pub inline fn root(n: Natural, degree: Int) -> Natural {
  require degree >= 1
  claim result.value().power(degree) <= n.value() < (result.value() + 1).power(degree)

  proof natural.is_bounded(n, (max_root_bits(max_levels) + 1) * degree - 1)
  from_top_bits(n, degree, max_levels)
}

// First finds the root of the number's top bits, which is close enough that only a few of Newton's
// steps are needed at the full size. `levels_left` shows the depth to a release, and is proved
// never to run out.
fn from_top_bits(n: Natural, degree: Int, levels_left: Int) -> Natural {
  require degree >= 1, 0 <= levels_left <= max_levels
  proved require n.value() < 1 << ((max_root_bits(levels_left) + 1) * degree - 1)
  claim result.value().power(degree) <= n.value() < (result.value() + 1).power(degree)
  decreases levels_left

  if degree == 1 or n.is_zero() { return n }
  if degree == 2 and n.to_u64() is some(small) { return Natural.from_u64(small.isqrt()) }

  one = Natural.from_u64(1)
  bits = n.bit_length()
  if bits <= degree {
    proof power_grows_with_exponent(2, bits, degree)
    proof shift_is_power(bits)
    proof power_of_one(degree)
    return one
  }

  // Newton's method crawls until its guess is right to about one part in `degree`. So the bits up
  // to there are found one at a time.
  new_bits = max(1, (bits / degree - u64(degree).bit_width()) / 2)
  top = n.shr(new_bits * degree)
  proof uses_up_a_level(n.value(), top.value(), bits, new_bits, degree, levels_left)
  top_root = from_top_bits(top, degree, levels_left - 1)
  proof scaled_root_is_above(n.value(), top.value(), top_root.value() + 1, new_bits, degree)
  descend(n, degree, top_root.add(one).shl(new_bits).sub(one))
}

// Takes Newton's steps down to the root, from a guess that isn't below it.
fn descend(n: Natural, degree: Int, take start: Natural) -> Natural {
  require degree >= 2
  proved require 0 < n.value() < (start.value() + 1).power(degree)
  claim result.value().power(degree) <= n.value() < (result.value() + 1).power(degree)

  var guess = start
  loop {
    // The guess never drops below the root.
    invariant n.value() < (guess.value() + 1).power(degree)
    decreases guess.value()

    lower_power = exponentiation.pow(guess, degree - 1)
    if not n.is_less(lower_power.mul(guess)) { return guess }

    quotient = n.div_rem(lower_power).0
    prove quotient.value() < guess.value()
    sum = guess.mul(Natural.from_u64(u64(degree - 1))).add(quotient)
    next = sum.div_rem(Natural.from_u64(u64(degree))).0
    proof step_stays_above(n.value(), degree, guess.value(), quotient.value(), next.value() + 1)
    guess = next
  }
}

// If these levels are enough for a number that has top bits, one fewer is enough for those.
proof fn uses_up_a_level(n: Int, top: Int, bits: Int, new_bits: Int, degree: Int, levels: Int) {
  require 1 <= degree < bits, levels >= 0, new_bits >= max(1, (bits / degree - 64) / 2)
  require 1 << (bits - 1) <= n < 1 << ((max_root_bits(levels) + 1) * degree - 1)
  require top * (1 << (new_bits * degree)) <= n < 1 << bits
  claim levels >= 1 and top < 1 << ((max_root_bits(levels - 1) + 1) * degree - 1)

  // The levels that are left are enough for the rest of the root's bits.
  prove bits / degree - new_bits <= max_root_bits(levels - 1)

  spec top_bits = (max_root_bits(levels - 1) + 1) * degree - 1
  prove bits <= top_bits + new_bits * degree
  shift_of_sum(top_bits, new_bits * degree)
}

proof fn power_of_one(n: Int) { claim Int(1).power(n) == 1 }

proof fn scaled_root_is_above(n: Int, top: Int, bound: Int, bits: Int, degree: Int) {
  require bits >= 0, degree >= 0
  require n < (top + 1) * (1 << (bits * degree)), top < bound.power(degree)
  claim n < (bound * (1 << bits)).power(degree)

  shift_is_power(bits)
  power_of_power(2, bits, degree)
  power_of_product(bound, 1 << bits, degree)
}

// The curve y^k lies above its tangent at x, which is why Newton's steps never pass the root.
proof fn above_tangent(x: Int, y: Int, k: Int) {
  require x >= 1, y >= 0, k >= 1
  claim y.power(k) >= (k * y - (k - 1) * x) * x.power(k - 1)
  decreases k

  if k > 1 {
    above_tangent(x, y, k - 1)
    spec p = x.power(k - 2)
    mul_monotonic(((k - 1) * y - (k - 2) * x) * p, y.power(k - 1), y)
    prove (x - y) * (x - y) >= 0
  }
}

proof fn step_stays_above(n: Int, degree: Int, guess: Int, quotient: Int, bound: Int) {
  require degree >= 1, guess >= 1, bound >= 0
  require n < (quotient + 1) * guess.power(degree - 1)
  require (degree - 1) * guess + quotient < degree * bound
  claim n < bound.power(degree)

  above_tangent(guess, bound, degree)
}
