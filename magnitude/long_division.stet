// Divides slices of limbs by long division, which is Algorithm D in section 4.3.1 of Knuth's "The
// Art of Computer Programming".
import u128 { U128 }
import ./limbs { is_trimmed, value, weight }
import ./shifts

// Long division's estimates are only close if the divisor's top bit is set. Otherwise its answers
// would still be right, but correcting one estimate could take up to 2^64 passes.
spec fn has_top_bit(divisor: [u64]) -> Bool {
  divisor.size > 0 and divisor[divisor.size - 1] >= 1 << 63
}

// Returns the quotient and the remainder.
internal fn divide(dividend: [u64], divisor: [u64]) -> (List<u64>, List<u64>) {
  require 2 <= divisor.size <= dividend.size, divisor[divisor.size - 1] != 0
  claim value(result.0) * value(divisor) + value(result.1) == value(dividend)
  claim value(result.1) < value(divisor)

  // Both are scaled up until the divisor's top bit is set, which keeps the estimates close.
  scale = 64 - divisor[divisor.size - 1].bit_width()
  scaled = shifts.left(divisor, scale)
  var rest = shifts.left(dividend, scale)
  proof scaling_leaves_room(dividend, divisor, scale, rest, scaled)
  proof scaling_sets_top_bit(divisor, scale, scaled[..divisor.size])
  quotient = divide_scaled(edit rest, scaled[..divisor.size])
  limbs.shorten(edit rest, divisor.size)

  // Scaling leaves the quotient as it was, but the remainder has to be scaled back.
  prove value(rest) == (value(dividend) - value(quotient) * value(divisor)) * (1 << scale)
  shifts.right_in_place(edit rest, scale)
  (quotient, rest)
}

// Divides a number in place by one limb, and returns the remainder.
internal fn divide_by_limb(edit number: [u64], divisor: u64) -> u64 {
  require divisor > 0
  claim value(number) * divisor + result == value(old number) and result < divisor

  var remainder: u64 = 0
  for i in reverse 0..number.size {
    invariant value(number[i..]) * divisor + remainder == value((old number)[i..])

    (number[i], remainder) = remainder.div_wide(number[i], divisor)
    proof limbs.lowest_limb(number, i)
    proof limbs.lowest_limb(old number, i)
  }

  remainder
}

// Returns the quotient, and leaves the remainder in the first `divisor.size` limbs of `rest`.
fn divide_scaled(edit rest: [u64], divisor: [u64]) -> List<u64> {
  spec size = divisor.size
  require 2 <= divisor.size <= rest.size
  proved require has_top_bit(divisor) and value(rest[rest.size - size..]) < value(divisor)
  claim value(result) * value(divisor) + value(rest[..size]) == value(old rest)
  claim value(rest[..size]) < value(divisor)

  var quotient = List.filled(rest.size - divisor.size, u64(0))
  for at in reverse 0..quotient.size {
    invariant value(quotient[at..]) * value(divisor) + value(rest[at..at + size])
      == value((old rest)[at..])
    invariant value(rest[at..at + size]) < value(divisor) and rest[..at] == (old rest)[..at]

    end = at + divisor.size
    top = rest[end]
    proof limbs.lowest_limb(rest[..end + 1], at)
    quotient[at] = quotient_limb(top, edit rest[at..end], divisor)
    proof limbs.lowest_limb(quotient, at)
    proof limbs.lowest_limb(old rest, at)
  }

  quotient
}

// One step of long division. It divides the number that's made of `top` and then `window`, whose
// quotient fits in a limb, and leaves the remainder in `window`.
fn quotient_limb(top: u64, edit window: [u64], divisor: [u64]) -> u64 {
  spec whole = value(old window) + top * weight(divisor.size)
  require divisor.size >= 2, window.size == divisor.size
  proved require has_top_bit(divisor) and whole < value(divisor) * (1 << 64)
  claim result * value(divisor) + value(window) == whole and value(window) < value(divisor)

  // The estimate is corrected at most once.
  claim limbs.add.calls.size <= 1

  var quotient = estimate(top, window, divisor)

  // The estimate is seldom too high. When it is, the subtraction goes below zero.
  var deficit = limbs.subtract_product(edit window, divisor, quotient) - top
  while deficit > 0 {
    invariant quotient * value(divisor) + value(window) - deficit * weight(divisor.size) == whole

    // The quotient is never too low, and began at most 1 too high.
    invariant whole < (quotient + 1) * value(divisor)
    invariant (quotient + limbs.add.calls.size - 1) * value(divisor) <= whole
    decreases quotient

    quotient -= 1
    deficit -= limbs.add(edit window, divisor)
  }

  quotient
}

// Estimates a limb of the quotient from the three top limbs of the dividend and the two of the
// divisor. It's never too low, and at most 1 too high.
inline fn estimate(top: u64, window: [u64], divisor: [u64]) -> u64 {
  spec whole = value(window) + top * weight(divisor.size)
  require divisor.size >= 2, window.size == divisor.size
  proved require has_top_bit(divisor) and whole < value(divisor) * (1 << 64)
  claim (result - 1) * value(divisor) <= whole < (result + 1) * value(divisor)

  last = divisor.size - 1
  if top >= divisor[last] { return u64.max_value() }
  leading = U128 { high: divisor[last], low: divisor[last - 1] }
  quotient = divide_three_by_two(top, window[last], window[last - 1], leading)
  proof {
    top_two_limbs(window)

    // The bound on the top limbs scales up to the whole numbers.
    mul_monotonic(
      top * (1 << 128) + window[last] * (1 << 64) + window[last - 1] + 1,
      (quotient + 1) * leading.value(),
      weight(last - 1),
    )
    mul_monotonic(leading.value() * weight(last - 1), value(divisor), quotient + 1)
    top_limbs_are_enough(top, window, divisor, quotient)
  }

  quotient
}

inline fn divide_three_by_two(top: u64, middle: u64, low: u64, divisor: U128) -> u64 {
  spec whole = top * (1 << 128) + middle * (1 << 64) + low
  require top < divisor.high
  proved require divisor.high >= 1 << 63
  claim result * divisor.value() <= whole < (result + 1) * divisor.value()

  (first_guess, first_remainder) = top.div_wide(middle, divisor.high)
  var quotient = first_guess, remainder = first_remainder
  while U128 { high: remainder, low }.less(u128.mul_wide(quotient, divisor.low)) {
    invariant quotient * divisor.high + remainder == top * (1 << 64) + middle

    // The first guess is corrected at most twice. README.md calls that proved, so keep this.
    invariant first_guess - 2 <= quotient <= first_guess
    decreases quotient

    quotient -= 1
    remainder = remainder.checked_add(divisor.high) else break
  }

  quotient
}

proof fn top_two_limbs(number: [u64]) {
  require number.size >= 2

  spec below = number.size - 2
  spec leading = number[below + 1] * (1 << 64) + number[below]
  claim leading * weight(below) <= value(number) < (leading + 1) * weight(below)
  claim weight(number.size) == (1 << 128) * weight(below)
}

// If the top two limbs of the divisor go this many times into the top three of the dividend, all of
// it goes in at most one time fewer.
proof fn top_limbs_are_enough(top: u64, window: [u64], divisor: [u64], quotient: u64) {
  require divisor.size >= 2, window.size == divisor.size, has_top_bit(divisor)

  spec below = divisor.size - 2
  spec top_two = divisor[below + 1] * (1 << 64) + divisor[below]
  spec top_three = top * (1 << 128) + window[below + 1] * (1 << 64) + window[below]

  require quotient * top_two <= top_three

  claim (quotient - 1) * value(divisor) <= value(window) + top * weight(divisor.size)

  top_two_limbs(window)
  top_two_limbs(divisor)
  if quotient > 0 {
    mul_monotonic(value(divisor), (top_two + 1) * weight(below), quotient - 1)
    mul_monotonic((quotient - 1) * (top_two + 1), top_three, weight(below))
  }
}

// The scaled divisor has no more limbs than before, and is more than the top of the scaled
// dividend.
proof fn scaling_leaves_room(
  dividend: [u64],
  divisor: [u64],
  scale: Int,
  rest: [u64],
  scaled: [u64],
) {
  require 2 <= divisor.size <= dividend.size, is_trimmed(divisor), 0 <= scale < 64
  require divisor[divisor.size - 1] < 1 << (64 - scale)
  require rest.size == dividend.size + 1, value(rest) == value(dividend) * (1 << scale)
  require scaled.size == divisor.size + 1, value(scaled) == value(divisor) * (1 << scale)
  claim value(scaled[..divisor.size]) == value(scaled)
  claim value(rest[rest.size - divisor.size..]) < value(scaled)

  spec last = divisor.size - 1
  prove value(divisor) < (1 << (64 - scale)) * weight(last)
  prove value(scaled) < weight(divisor.size)

  spec at = rest.size - divisor.size
  limbs.trimmed_is_large(divisor)
  limbs.split_value(rest, at)
  limbs.weight_of_sum(at, last)
  prove value(rest[at..]) * weight(at) < weight(last) * (1 << scale) * weight(at)
}

proof fn scaling_sets_top_bit(divisor: [u64], scale: Int, scaled: [u64]) {
  require divisor.size > 0, 0 <= scale < 64, divisor[divisor.size - 1] >= 1 << (63 - scale)
  require scaled.size == divisor.size, value(scaled) == value(divisor) * (1 << scale)
  claim has_top_bit(scaled)

  spec last = divisor.size - 1
  prove value(divisor) >= (1 << (63 - scale)) * weight(last)
  prove value(scaled) >= (1 << 63) * weight(last)
}
