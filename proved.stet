// Laws that are about several calls. Each is a function that makes the calls, and most are proved
// to return true. This file is only here for its proofs, and users can't import it.
import json
import ./bigint { BigInt }
import ./magnitude/bitwise

fn same(a: BigInt, b: BigInt) -> Bool {
  claim result == (a.value() == b.value())

  proof bigint.equality_is_by_value(a, b)
  a == b
}

pub fn obeys_the_laws_of_addition(a: BigInt, b: BigInt, c: BigInt) -> Bool {
  claim result

  same(a.add(b), b.add(a))
    and same(a.add(b).add(c), a.add(b.add(c)))
    and same(a.add(BigInt(0)), a)
    and same(a.add(a.neg()), BigInt(0))
    and same(a.sub(b), a.add(b.neg()))
}

pub fn obeys_the_laws_of_multiplication(a: BigInt, b: BigInt, c: BigInt) -> Bool {
  claim result

  same(a.mul(b), b.mul(a))
    and same(a.mul(b).mul(c), a.mul(b.mul(c)))
    and same(a.mul(BigInt(1)), a)
    and same(a.mul(b.add(c)), a.mul(b).add(a.mul(c)))
}

pub fn reads_back_from_text(n: BigInt, radix: Int) -> Bool {
  require 2 <= radix <= 36
  claim succeeds and result

  same(BigInt.parse(n.to_radix(radix), radix), n) and same(BigInt.parse("{n}"), n)
}

pub fn reads_back_as_an_amount(n: BigInt, places: Int, style: bigint.Style) -> Bool {
  require 0 <= places <= 1000
  claim succeeds and result

  same(BigInt.parse_amount(n.format_amount(places, style), places, style), n)
}

pub fn reads_back_from_json(n: BigInt) -> Bool {
  claim result

  json.try_decode<BigInt>(json.encode(n)) == n
}

pub fn comes_back_as_the_same_float(x: F64) -> Bool {
  require x.is_finite()
  claim succeeds and result

  n = BigInt.from_float(x, 1074)
  proof bigint.steps_are_in_order(F64.max_value(), x)
  proof bigint.steps_are_in_order(x, -F64.max_value())
  back = n.to_float(1074)

  // x is at no distance from the number, so the nearest float has x's value.
  prove bigint.is_preferred(back, x, n.value(), 1074)
  proof bigint.steps_are_in_order(back, x)
  back == x
}

// Each point is (x, y). The true cross product is in square steps, which doesn't change its sign.
pub fn orientation(a: (F64, F64), b: (F64, F64), c: (F64, F64)) -> Int {
  require a.0.is_finite(), b.0.is_finite(), c.0.is_finite()
  require a.1.is_finite(), b.1.is_finite(), c.1.is_finite()

  spec cross = true_span(a.0, b.0) * true_span(a.1, c.1) - true_span(a.1, b.1) * true_span(a.0, c.0)
  claim succeeds and result == cross.sign()

  span(a.0, b.0).mul(span(a.1, c.1)).sub(span(a.1, b.1).mul(span(a.0, c.0))).sign()
}

spec fn true_span(from: F64, to: F64) -> Int { bigint.float_steps(to) - bigint.float_steps(from) }

fn span(from: F64, to: F64) -> BigInt {
  require from.is_finite(), to.is_finite()
  claim succeeds and result.value() == true_span(from, to)

  BigInt.from_float(to, 1074).sub(BigInt.from_float(from, 1074))
}

// The claims on bits all rest on `word`, and would share a slip in it. This ties it to arithmetic.
pub fn reads_a_bit_by_its_worth(n: BigInt, position: Int) -> Bool {
  require position >= 0
  claim succeeds and result

  shifted = n.shr(position)
  proof bitwise.bit_is_parity(n.value(), position, shifted.value())
  is_odd = not shifted.div_rem_euclidean(BigInt(2)).remainder.is_zero()
  n.has_bit(position) == is_odd
}

// Calls every operation, to prove that none of them can loop forever. That none can panic is proved
// by `must not panic` in bigint.stet.
pub fn every_call_ends(
  a: BigInt,
  b: BigInt,
  c: BigInt,
  weights: [BigInt],
  n: Int,
  limit: Int?,
  wide: i128,
  float: F64,
  text: Str,
  style: bigint.Style,
  error: bigint.Error,
) {
  claim terminates

  _ = (a.add(b), a.sub(b), a.mul(b), a.neg(), a.abs(), a.compare(b), a.sign(), a.bit_length())
  _ = (a.bit_and(b), a.bit_or(b), a.bit_xor(b), a.bit_not(), BigInt(n), "{a}")
  _ = (a == b, a.is_less(b), a.is_zero(), BigInt(wide), BigInt.read(text), "{error}")
  _ = a.div_rem_truncated(b) catch _ {}
  _ = a.div_rem_floored(b) catch _ {}
  _ = a.div_rem_euclidean(b) catch _ {}
  _ = a.div_rem_ceiling(b) catch _ {}
  _ = a.div_rem_half_even(b) catch _ {}
  _ = a.div_rem_half_away(b) catch _ {}
  _ = a.split(weights) catch _ {}
  _ = a.pow(n, limit) catch _ {}
  _ = a.pow_mod(b, c) catch _ {}
  _ = a.root(n) catch _ {}
  _ = a.sqrt() catch _ {}
  _ = a.shl(n, limit) catch _ {}
  _ = a.shr(n) catch _ {}
  _ = a.has_bit(n) catch _ {}
  _ = a.to_int() catch _ {}
  _ = a.to_u64() catch _ {}
  _ = a.to_i128() catch _ {}
  _ = a.to_float(n) catch _ {}
  _ = a.to_radix(n) catch _ {}
  _ = a.format_amount(n, style) catch _ {}
  _ = BigInt.from_float(float, n) catch _ {}
  _ = BigInt.parse(text, n) catch _ {}
  _ = BigInt.parse_amount(text, n, style) catch _ {}
}
