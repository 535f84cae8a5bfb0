// Loops over limbs, which are the digits of a number in base 2^64, with the lowest first.
//
// Only `shorten` allocates. A slice may have zeros at its top, and what doesn't fit in it is
// returned as a carry or a borrow.

// What a limb at this position is multiplied by, which is 2^(64 * position).
internal spec fn weight(position: Int) -> Int {
  claim result >= 1

  if position <= 0 { 1 } else { (1 << 64) * weight(position - 1) }
}

// The number that some limbs stand for. Every claim about arithmetic rests on this definition.
internal spec fn value(limbs: [u64]) -> Int {
  claim 0 <= result < weight(limbs.size)

  if limbs.size == 0 { return 0 }
  top = limbs.size - 1
  value(limbs[..top]) + limbs[top] * weight(top)
}

internal spec fn is_trimmed(limbs: [u64]) -> Bool { limbs.size == 0 or limbs[limbs.size - 1] != 0 }

internal proof fn weight_of_sum(m: Int, n: Int) {
  require m >= 0, n >= 0
  claim weight(m + n) == weight(m) * weight(n)
}

internal proof fn weight_grows(m: Int, n: Int) {
  require m <= n
  claim weight(m) <= weight(n)
}

internal proof fn split_value(limbs: [u64], at: Int) {
  require 0 <= at <= limbs.size
  claim value(limbs) == value(limbs[..at]) + weight(at) * value(limbs[at..])
  claim weight(limbs.size) == weight(at) * weight(limbs.size - at)
  decreases limbs.size

  if at < limbs.size { split_value(limbs[..limbs.size - 1], at) }
}

// A loop that works down from the top sees the value of `limbs[at..]` grow by one limb at a time.
internal proof fn lowest_limb(limbs: [u64], at: Int) {
  require 0 <= at < limbs.size
  claim value(limbs[at..]) == limbs[at] + (1 << 64) * value(limbs[at + 1..])
}

internal proof fn zeros_have_no_value(limbs: [u64]) {
  require every limb in limbs { limb == 0 }
  claim value(limbs) == 0
}

internal proof fn trimmed_is_large(limbs: [u64]) {
  require is_trimmed(limbs)
  claim limbs.size == 0 or value(limbs) >= weight(limbs.size - 1)
}

internal proof fn smaller_is_no_longer(smaller: [u64], larger: [u64]) {
  require is_trimmed(smaller), value(smaller) <= value(larger)
  claim smaller.size <= larger.size

  if larger.size < smaller.size { weight_grows(larger.size, smaller.size - 1) }
}

internal proof fn trimmed_is_unique(a: [u64], b: [u64]) {
  require is_trimmed(a), is_trimmed(b), value(a) == value(b)
  claim a == b

  smaller_is_no_longer(a, b)
  smaller_is_no_longer(b, a)
  limbs_are_unique(a, b)
}

proof fn limbs_are_unique(a: [u64], b: [u64]) {
  require a.size == b.size, value(a) == value(b)
  claim a == b
  decreases a.size

  if a.size > 0 {
    top = a.size - 1
    prove a[top] == b[top]
    limbs_are_unique(a[..top], b[..top])
  }
}

// Returns the limbs without the zeros at their top.
internal fn trimmed(limbs: [u64]) -> [u64] {
  claim result.size <= limbs.size and result == limbs[..result.size]
  claim is_trimmed(result) and value(result) == value(limbs)

  var size = limbs.size
  while size > 0 and limbs[size - 1] == 0 { size -= 1 }

  limbs[..size]
}

// Cuts a list down to this size. `truncate` alone would keep all of its memory, so a small result
// would cost as much as the long operands that it came from, for as long as the user kept it.
internal inline fn shorten(edit limbs: List<u64>, size: Size) {
  is_mostly_spare = size < limbs.size / 2
  limbs.truncate(size)
  if is_mostly_spare { limbs.shrink_to_fit() }
}

internal fn is_less(left: [u64], right: [u64]) -> Bool {
  claim result == (value(left) < value(right))

  a = trimmed(left)
  b = trimmed(right)
  proof {
    if a.size < b.size { weight_grows(a.size, b.size - 1) }
    if b.size < a.size { weight_grows(b.size, a.size - 1) }
  }

  if a.size != b.size { return a.size < b.size }
  for i in reverse 0..a.size {
    invariant value(a) - value(b) == value(a[..i]) - value(b[..i])

    if a[i] != b[i] { return a[i] < b[i] }
  }

  false
}

// Adds one limb to a number, and returns the carry.
internal fn add_limb(edit total: [u64], limb: u64) -> u64 {
  claim value(total) + result * weight(total.size) == value(old total) + limb

  var carry = limb
  for i in 0..total.size {
    invariant value(total[..i]) + carry * weight(i) == value((old total)[..i]) + limb

    if carry == 0 {
      proof split_value(total, i)
      proof split_value(old total, i)
      return 0
    }

    total[i] +%= carry
    carry = u64(total[i] < carry)
  }

  carry
}

// Subtracts one limb from a number, and returns the borrow.
internal fn subtract_limb(edit total: [u64], limb: u64) -> u64 {
  claim value(total) - result * weight(total.size) == value(old total) - limb

  var borrow = limb
  for i in 0..total.size {
    invariant value(total[..i]) - borrow * weight(i) == value((old total)[..i]) - limb
    invariant total[i..] == (old total)[i..]

    if borrow == 0 {
      proof split_value(total, i)
      proof split_value(old total, i)
      return 0
    }

    (total[i], borrow) = (total[i] -% borrow, u64(total[i] < borrow))
  }

  borrow
}

// Adds a number to one that's at least as long, and returns the carry.
internal fn add(edit total: [u64], addend: [u64]) -> u64 {
  require addend.size <= total.size
  claim value(total) + result * weight(total.size) == value(old total) + value(addend)
  claim result <= 1

  var carry: u64 = 0
  for i in 0..addend.size {
    invariant value(total[..i]) + carry * weight(i) == value((old total)[..i]) + value(addend[..i])
    invariant total[i..] == (old total)[i..] and carry <= 1

    partial = total[i] +% addend[i]
    sum = partial +% carry
    total[i] = sum
    carry = u64((partial < addend[i]) | (sum < partial))
  }

  carry = add_limb(edit total[addend.size..], carry)
  proof split_value(total, addend.size)
  proof split_value(old total, addend.size)
  carry
}

// Subtracts a number from one that's at least as long, and returns the borrow.
internal fn subtract(edit total: [u64], amount: [u64]) -> u64 {
  require amount.size <= total.size
  claim value(total) - result * weight(total.size) == value(old total) - value(amount)
  claim result <= 1

  var borrow: u64 = 0
  for i in 0..amount.size {
    invariant value(total[..i]) - borrow * weight(i) == value((old total)[..i]) - value(amount[..i])
    invariant total[i..] == (old total)[i..] and borrow <= 1

    before = total[i]
    partial = before -% amount[i]
    total[i] = partial -% borrow
    borrow = u64((before < amount[i]) | (partial < borrow))
  }

  borrow = subtract_limb(edit total[amount.size..], borrow)
  proof split_value(total, amount.size)
  proof split_value(old total, amount.size)
  borrow
}

// Returns the low and high limbs of a * b + c + d, which always fits in two.
internal inline fn multiply_add(a: u64, b: u64, c: u64, d: u64) -> (u64, u64) {
  claim result.0 + result.1 * (1 << 64) == a * b + c + d

  partial = (a *% b) +% c
  low = partial +% d
  (low, a.mul_high(b) +% u64(partial < c) +% u64(low < d))
}

// Adds `number * factor` to `total`, and returns the limb that's carried out.
internal fn add_product(edit total: [u64], number: [u64], factor: u64) -> u64 {
  require total.size == number.size
  claim value(total) + result * weight(total.size) == value(old total) + value(number) * factor
  claim multiply_add.calls.size <= number.size

  var carry: u64 = 0
  for i in 0..number.size {
    invariant value(total[..i]) + carry * weight(i)
      == value((old total)[..i]) + value(number[..i]) * factor
    invariant total[i..] == (old total)[i..]

    (total[i], carry) = multiply_add(number[i], factor, total[i], carry)
  }

  carry
}

// Subtracts `number * factor` from `total`, and returns the limb that's borrowed.
internal fn subtract_product(edit total: [u64], number: [u64], factor: u64) -> u64 {
  require total.size == number.size
  claim value(total) - result * weight(total.size) == value(old total) - value(number) * factor

  var borrow: u64 = 0
  for i in 0..number.size {
    invariant value(total[..i]) - borrow * weight(i)
      == value((old total)[..i]) - value(number[..i]) * factor
    invariant total[i..] == (old total)[i..]

    // Subtracting from a limb is adding to its complement, which makes for one chain of carries.
    (low, high) = multiply_add(number[i], factor, ~total[i], borrow)
    (total[i], borrow) = (~low, high)
  }

  borrow
}

// Replaces a number with `number * factor + addend`, and returns the limb that's carried out.
internal fn scale_and_add(edit number: [u64], factor: u64, addend: u64) -> u64 {
  claim value(number) + result * weight(number.size) == value(old number) * factor + addend

  var carry = addend
  for i in 0..number.size {
    invariant value(number[..i]) + carry * weight(i) == value((old number)[..i]) * factor + addend

    (number[i], carry) = multiply_add(number[i], factor, carry, 0)
  }

  carry
}
