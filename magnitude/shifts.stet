// Shifts slices of limbs, and measures them in bits.
import ./limbs { is_trimmed, value, weight }

// A shift by less than a whole limb.
internal type BitCount = Int where 0 <= it < 64

internal proof fn weight_in_bits(position: Int, bits: Int) {
  require position >= 0, bits >= 0
  claim 1 << (64 * position + bits) == weight(position) * (1 << bits)
  decreases position

  if position > 0 {
    weight_in_bits(position - 1, bits)
    shift_of_sum(64, 64 * (position - 1) + bits)
  }
}

// Returns the low and high limbs of limb * 2^count + below.
inline fn shift_limb_up(limb: u64, count: BitCount, below: u64) -> (u64, u64) {
  proved require below < 1 << count
  claim result.0 + result.1 * (1 << 64) == limb * (1 << count) + below
      and result.1 < 1 << count by {
    cases count
  }

  // Two shifts are needed, since a count of 0 would make one of 64.
  ((limb <<% count) +% below, (limb >> 1) >> (63 - count))
}

// Divides above * 2^64 + limb by 2^count, and returns the quotient and the remainder.
inline fn shift_limb_down(limb: u64, count: BitCount, above: u64) -> (u64, u64) {
  proved require above < 1 << count
  claim result.0 * (1 << count) + result.1 == above * (1 << 64) + limb and result.1 < 1 << count

  kept = limb >> count
  (kept +% ((above <<% 1) <<% (63 - count)), limb -% (kept <<% count))
}

// Returns number * 2^count, with one limb more than the whole limbs of that shift call for.
internal fn left(number: [u64], count: Size) -> List<u64> {
  claim value(result) == value(number) * (1 << count)
  claim result.size == number.size + count / 64 + 1

  whole = count / 64
  var out = List.filled(whole + number.size + 1, u64(0)), carry: u64 = 0
  for i, limb in number {
    invariant value(out[..whole + i]) + carry * weight(whole + i)
      == value(number[..i]) * weight(whole) * (1 << (count % 64))

    proof limbs.weight_of_sum(whole, i)
    (out[whole + i], carry) = shift_limb_up(limb, count % 64, carry)
  }

  out[whole + number.size] = carry
  proof weight_in_bits(whole, count % 64)
  out
}

// Returns number / 2^count, rounded down.
internal fn right(number: [u64], count: Int) -> List<u64> {
  require count >= 0
  claim value(result) * (1 << count) <= value(number) < (value(result) + 1) * (1 << count)

  whole = count / 64
  proof weight_in_bits(whole, count % 64)
  if whole >= number.size {
    proof limbs.weight_grows(number.size, whole)
    return []
  }

  var out = copy number[whole..]
  right_in_place(edit out, count % 64)
  proof limbs.split_value(number, whole)
  out
}

internal fn right_in_place(edit number: [u64], count: BitCount) {
  claim value(number) * (1 << count) <= value(old number) < (value(number) + 1) * (1 << count)

  var lost: u64 = 0
  for i in reverse 0..number.size {
    invariant value(number[i..]) * (1 << count) + lost == value((old number)[i..])
    invariant number[..i] == (old number)[..i] and lost < 1 << count

    (number[i], lost) = shift_limb_down(number[i], count, lost)
    proof limbs.lowest_limb(number, i)
    proof limbs.lowest_limb(old number, i)
  }
}

inline fn limb_width(limb: u64) -> Int {
  require limb > 0
  claim 1 <= result <= 64 and 1 << (result - 1) <= limb < 1 << result

  limb.bit_width()
}

internal fn bit_length(number: [u64]) -> Size {
  proved require is_trimmed(number)
  claim value(number) < 1 << result and (result == 0 or 1 << (result - 1) <= value(number))

  if number.is_empty() { return 0 }
  top = number.size - 1
  width = limb_width(number[top])
  proof weight_in_bits(top, width)
  64 * top + width
}
