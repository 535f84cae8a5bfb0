// Forbids crashes, and makes each call in README.md's table on arguments that it's given.
// test/release.sh releases and runs it.
must not panic

import bigint { BigInt }
import bytes
import json

pub fn call_all(
  a: BigInt,
  b: BigInt,
  c: BigInt,
  weights: [BigInt],
  n: Int,
  limit: Int?,
  wide: i128,
  float: F64,
  text: Str,
  style: bigint.Style,
) {
  _ = (BigInt(n), BigInt(wide), b.to_int(), b.to_u64(), b.to_i128())
  _ = (BigInt.from_float(float, n), b.to_float(n))
  _ = (BigInt.parse(text, n), "{a}", a.to_radix(n))
  _ = (a == b, a.is_less(b), a.compare(b), a.sign(), a.is_zero())
  _ = (a.add(c), a.sub(c), a.mul(c), a.neg(), a.abs())
  _ = (a.div_rem_truncated(c), a.div_rem_floored(c), a.div_rem_euclidean(c))
  _ = (a.div_rem_ceiling(c), a.div_rem_half_even(c), a.div_rem_half_away(c))
  _ = (a.pow(n, limit), a.pow_mod(b, c), a.sqrt(), a.root(n))
  _ = (a.shl(n, limit), a.shr(n), a.has_bit(n), a.bit_length())
  _ = (a.bit_and(c), a.bit_or(c), a.bit_xor(c), a.bit_not())
  _ = (BigInt.parse_amount(text, n, style), a.format_amount(n, style), a.split(weights))

  // README.md promises these below its table.
  _ = (Set.of(weights).has(a), Map.of_pairs([(a, b)]).get(c))
  _ = (json.encode(a), json.decode<BigInt>(text))
  _ = (bytes.encode(a), bytes.try_decode<BigInt>(text))
}

fn main() {
  text = "7".repeat(5000)
  (a, b, c) = (BigInt.parse(text), BigInt(15), BigInt(3).pow(4000))
  call_all(a, b, c, [a, b, c], 10, none, -1, 0.5, text, :comma_grouped) catch e {
    Console.print("{e}")
    return
  }

  Console.print("every call returned")
}
