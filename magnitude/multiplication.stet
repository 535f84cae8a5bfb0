// Multiplies slices of limbs, by the schoolbook method when one is short, and otherwise by
// Karatsuba's.
import ./limbs { value, weight }

// Karatsuba's method is used when both operands have at least this many limbs.
const karatsuba_threshold = 24

// The least k for which this size is at most 16 * 2^k limbs.
pub spec fn doublings(size: Int) -> Int {
  claim result >= 0 and size <= 16 * Int(2).power(result)
  decreases size

  if size <= 16 { 0 } else { 1 + doublings((size + 1) / 2) }
}

// How many pairs of limbs may be multiplied, if neither operand has more limbs than this. Doubling
// the size triples it, where the schoolbook method would take four times as many.
pub spec fn allowance(size: Int) -> Int { 256 * Int(3).power(doublings(size)) }

internal fn product(a: [u64], b: [u64]) -> List<u64> {
  claim value(result) == value(a) * value(b)
  claim limbs.multiply_add.calls.size <= allowance(max(a.size, b.size))

  (longer, shorter) = if a.size >= b.size { (a, b) } else { (b, a) }
  var out = List.filled(a.size + b.size, u64(0))
  proof covers_short_rows(longer.size)
  if shorter.size < karatsuba_threshold {
    schoolbook(edit out, longer, shorter)
  } else {
    var scratch = List.filled(4 * longer.size, u64(0))
    multiply(edit out, longer, shorter, edit scratch)
  }

  out
}

// How many times a size can be halved, rounding up, before it's 1. This limits the recursion's
// depth, and isn't a spec function because the check on depth can't read those. No List needs
// more than 48, and unless that's spelled out, a release asks for more stack than JavaScript has.
fn halvings(size: Size) -> Int { min(u64(max(size - 1, 0)).bit_width(), 48) }

// Writes a * b to `out`. All the levels of the recursion share one scratch space. Each level is two
// calls deep, and halves the longer operand.
fn multiply(edit out: [u64], a: [u64], b: [u64], edit scratch: [u64]) {
  require b.size <= a.size, out.size == a.size + b.size, scratch.size >= 4 * a.size
  claim value(out) == value(a) * value(b)
  claim limbs.multiply_add.calls.size <= allowance(a.size)
  decreases 2 * halvings(a.size) + 1

  proof covers_short_rows(a.size)
  if b.size < karatsuba_threshold {
    schoolbook(edit out, a, b)
  } else if b.size <= (a.size + 1) / 2 {
    by_halves(edit out, a, b, edit scratch)
  } else {
    karatsuba(edit out, a, b, edit scratch)
  }
}

// Writes a * b to `out`, a row for each limb of b. It's quickest if a is the longer.
fn schoolbook(edit out: [u64], a: [u64], b: [u64]) {
  require out.size == a.size + b.size
  claim value(out) == value(a) * value(b)
  claim limbs.multiply_add.calls.size <= a.size * b.size

  out[..a.size].fill(0)
  proof limbs.zeros_have_no_value(out[..a.size])
  for row, factor in b {
    // The rows so far add up to a times the low limbs of b.
    invariant value(out[..row + a.size]) == value(a) * value(b[..row])
    invariant limbs.multiply_add.calls.size <= a.size * row

    end = row + a.size
    proof mul_monotonic(row + 1, b.size, a.size)
    proof limbs.split_value(out[..end], row)
    out[end] = limbs.add_product(edit out[row..end], a, factor)
    proof limbs.split_value(out[..end], row)
  }
}

// Multiplies each half of a by all of b, which is too short to be split at the same place.
fn by_halves(edit out: [u64], a: [u64], b: [u64], edit scratch: [u64]) {
  require karatsuba_threshold <= b.size <= (a.size + 1) / 2
  require out.size == a.size + b.size, scratch.size >= 4 * a.size
  claim value(out) == value(a) * value(b)
  claim limbs.multiply_add.calls.size <= allowance(a.size)
  decreases 2 * halvings(a.size)

  // The high half is the longer one, and so is at least as long as b.
  half = a.size / 2
  proof {
    covers_a_level(a.size)
    allowance_grows(half, (a.size + 1) / 2)
    allowance_grows(b.size, (a.size + 1) / 2)
  }

  multiply(edit out[half..], a[half..], b, edit scratch)
  out[..half].fill(0)
  proof {
    limbs.zeros_have_no_value(out[..half])
    limbs.split_value(out, half)
    limbs.split_value(a, half)
    product_fits(a, b)
  }

  size = half + b.size
  if b.size <= half {
    multiply(edit scratch[..size], a[..half], b, edit scratch[size..])
  } else {
    multiply(edit scratch[..size], b, a[..half], edit scratch[size..])
  }

  prove value(out) + value(scratch[..size]) == value(a) * value(b)
  add_at(edit out, 0, scratch[..size])
}

// Splits each number into a low and a high half, and needs three products of halves in place of
// four, because a0 * b1 + a1 * b0 == a0 * b0 + a1 * b1 - (a0 - a1) * (b0 - b1).
fn karatsuba(edit out: [u64], a: [u64], b: [u64], edit scratch: [u64]) {
  require karatsuba_threshold <= b.size <= a.size, b.size > (a.size + 1) / 2
  require out.size == a.size + b.size, scratch.size >= 4 * a.size
  claim value(out) == value(a) * value(b)
  claim limbs.multiply_add.calls.size <= allowance(a.size)
  decreases 2 * halvings(a.size)

  half = (a.size + 1) / 2
  whole = 2 * half
  proof covers_a_level(a.size)
  proof allowance_grows(a.size - half, half)
  (a0, a1, b0, b1) = (a[..half], a[half..], b[..half], b[half..])

  // The differences are kept in `out` until their product is known.
  a_is_negative = difference(edit out[..half], a0, a1)
  b_is_negative = difference(edit out[half..whole], b0, b1)
  multiply(edit scratch[..whole], out[..half], out[half..whole], edit scratch[whole..])
  cross_is_negative = a_is_negative != b_is_negative
  spec cross = (value(a0) - value(a1)) * (value(b0) - value(b1))
  prove value(scratch[..whole]) == if cross_is_negative { -cross } else { cross }

  multiply(edit out[..whole], a0, b0, edit scratch[whole..])
  multiply(edit out[whole..], a1, b1, edit scratch[whole..])
  proof {
    karatsuba_identity(a, b, half)
    product_fits(a, b)
    limbs.split_value(out, whole)
    prove value(out[..whole]) == value(a0) * value(b0)
    prove value(out[whole..]) == value(a1) * value(b1)
    prove value(scratch[..whole]) == if cross_is_negative { -cross } else { cross }
  }

  add_middle(edit out, half, scratch[..whole], cross_is_negative, edit scratch[whole..2 * whole])
}

// Karatsuba's last step. `out` holds a0 * b0 and a1 * b1 side by side, and `cross` is the magnitude
// of (a0 - a1) * (b0 - b1). This works out the middle term in `middle`, and adds it to `out`.
fn add_middle(edit out: [u64], half: Size, cross: [u64], is_negative: Bool, edit middle: [u64]) {
  spec signed_cross = if is_negative { -value(cross) } else { value(cross) }
  spec term = value((old out)[..2 * half]) + value((old out)[2 * half..]) - signed_cross

  require cross.size == 2 * half, middle.size == 2 * half, 3 * half <= out.size <= 4 * half
  proved require term >= 0 and value(out) + weight(half) * term < weight(out.size)
  claim value(out) == value(old out) + weight(half) * term

  middle.copy_from(out[..2 * half])
  var top = limbs.add(edit middle, out[2 * half..])
  if is_negative {
    top += limbs.add(edit middle, cross)
  } else {
    top -= limbs.subtract(edit middle, cross)
  }

  prove value(middle) + top * weight(2 * half) == term
  proof limbs.weight_of_sum(half, 2 * half)
  add_at(edit out, half, middle)
  if top > 0 { add_at(edit out, 3 * half, [top]) }
}

// Adds a part of a product to the rest, at a limb's position.
fn add_at(edit out: [u64], at: Size, addend: [u64]) {
  require at + addend.size <= out.size
  proved require value(out) + weight(at) * value(addend) < weight(out.size)
  claim value(out) == value(old out) + weight(at) * value(addend)

  proof limbs.split_value(out, at)
  _ = limbs.add(edit out[at..], addend)
  proof limbs.split_value(out, at)
}

// Writes the magnitude of a - b to `out`, and returns whether a - b is negative.
fn difference(edit out: [u64], a: [u64], b: [u64]) -> Bool {
  require out.size == a.size, b.size <= a.size
  claim value(out) == if result { value(b) - value(a) } else { value(a) - value(b) }

  is_negative = limbs.is_less(a, b)
  if is_negative {
    out[..b.size].copy_from(b)
    out[b.size..].fill(0)
    proof limbs.zeros_have_no_value(out[b.size..])
    proof limbs.split_value(out, b.size)
    _ = limbs.subtract(edit out, a)
  } else {
    out.copy_from(a)
    _ = limbs.subtract(edit out, b)
  }

  is_negative
}

proof fn product_fits(a: [u64], b: [u64]) {
  claim 0 <= value(a) * value(b) < weight(a.size + b.size)

  limbs.weight_of_sum(a.size, b.size)
}

proof fn karatsuba_identity(a: [u64], b: [u64], half: Int) {
  require 0 <= half <= b.size <= a.size

  spec a0 = value(a[..half])
  spec a1 = value(a[half..])
  spec b0 = value(b[..half])
  spec b1 = value(b[half..])
  spec middle = a0 * b0 + a1 * b1 - (a0 - a1) * (b0 - b1)
  claim middle >= 0
  claim value(a) * value(b) == a0 * b0 + weight(half) * middle + weight(2 * half) * (a1 * b1)

  limbs.split_value(a, half)
  limbs.split_value(b, half)
  limbs.weight_of_sum(half, half)
}

proof fn allowance_grows(smaller: Int, larger: Int) {
  require smaller <= larger
  claim doublings(smaller) <= doublings(larger) and allowance(smaller) <= allowance(larger)
  decreases larger

  if smaller > 16 { allowance_grows((smaller + 1) / 2, (larger + 1) / 2) }
}

// There's enough for three products of half the size.
proof fn covers_a_level(size: Int) {
  require size > 16
  claim allowance(size) == 3 * allowance((size + 1) / 2)
}

// There's enough for the schoolbook method, when one operand is short.
proof fn covers_short_rows(size: Int) {
  require size >= 0
  claim allowance(size) >= size * min(size, karatsuba_threshold - 1)
  decreases size

  if size > 16 { covers_short_rows((size + 1) / 2) }
}
