// Tries the package on numbers of up to a million digits, and on splits among a million holders,
// which is too slow for an ordinary test. The digits that are spelled out here came from Python.
import bigint { BigInt }
import json

const one = BigInt(1)

fn main() {
  // Each has about half a million digits.
  a = BigInt(3).pow(1_000_000)
  b = BigInt(-7).pow(620_001)
  product = a.mul(b)

  confirm_text(product)
  confirm_amounts(product)
  confirm_floats(product)
  confirm_divisions(a, b, product)
  confirm_roots(a, b)
  confirm_bits(a, b)
  confirm_limits(a)
  confirm_modular_powers(b)
  confirm_payouts()
}

fn confirm_text(product: BigInt) {
  text = "{product}"
  confirm("printing", text.size == 1_001_084)
  confirm("the first digits", text.starts_with("-766701903854682161414900810977"))
  confirm("the last digits", text.ends_with("040500698862734627144344000007"))
  confirm("parsing", BigInt.parse(text) == product)
  confirm("bare JSON", json.decode<BigInt>(text) == product)
  confirm("hexadecimal", BigInt.parse(product.to_radix(16), 16) == product)
}

fn confirm_amounts(product: BigInt) {
  amount = product.format_amount(1000, :comma_grouped)
  confirm("printing an amount", amount.starts_with("-766,701,903,") and amount.size == 1_334_445)
  confirm("reading an amount", BigInt.parse_amount(amount + "0", 1000, :comma_grouped) == product)
}

fn confirm_floats(product: BigInt) {
  largest = BigInt.from_float(F64.max_value(), 10_000)
  confirm("the largest float and scale", largest.to_float(10_000) == F64.max_value())
  confirm("a million digits as a float", fails_with(:out_of_range, () => product.to_float(10_000)))
}

fn confirm_divisions(a: BigInt, b: BigInt, product: BigInt) {
  division = product.sub(one).div_rem_euclidean(a)
  confirm("division", division.quotient == b.sub(one) and division.remainder == a.sub(one))

  just_over = product.add(one)
  confirm(
    "ties to even",
    just_over.div_rem_half_even(a) == bigint.Division { quotient: b, remainder: one },
  )
  confirm("ties away from zero", product.div_rem_half_away(a.add(a)).quotient == b.shr(1))
  confirm("rounding up", just_over.div_rem_ceiling(a).quotient == b.add(one))
}

fn confirm_roots(a: BigInt, b: BigInt) {
  half = BigInt(3).pow(500_000)
  confirm("a square root", a.sqrt() == half and a.sub(one).sqrt() == half.sub(one))
  confirm("a root of a high degree", b.add(one).root(620_001) == BigInt(-6))
}

fn confirm_bits(a: BigInt, b: BigInt) {
  confirm("shifts", b.shl(1_000_003).shr(1_000_003) == b)
  confirm("a long power of two", BigInt(2).pow(5_000_000) == one.shl(5_000_000))
  confirm("a shift by a billion bits", one.shl(1_000_000_000).bit_length() == 1_000_000_001)
  confirm("AND and OR", a.bit_and(b).add(a.bit_or(b)) == a.add(b))
  confirm("XOR", a.bit_xor(b) == a.bit_or(b).sub(a.bit_and(b)))
}

fn confirm_limits(a: BigInt) {
  bits = a.bit_length()
  confirm("a power that fills its limit", BigInt(3).pow(1_000_000, limit: bits) == a)
  confirm(
    "a power one bit over",
    fails_with(:too_large, () => BigInt(3).pow(1_000_000, limit: bits - 1)),
  )
  confirm("a shift that fills its limit", a.shl(bits, limit: 2 * bits) == a.shl(bits))
  confirm("a shift one bit over", fails_with(:too_large, () => a.shl(bits + 1, limit: 2 * bits)))
}

fn confirm_modular_powers(b: BigInt) {
  prime = one.shl(4423).sub(one)
  confirm("a modular power", b.pow_mod(prime, prime) == b.div_rem_euclidean(prime).remainder)

  m = BigInt(10).pow(1_000_000).add(BigInt(7))
  for modulus in [m, m.neg()] {
    odd = BigInt(14_348_907)
    confirm("an odd power of -3", is_quick_power(BigInt(-3), 15, modulus, m.sub(odd)))
    confirm("an even power of -3", is_quick_power(BigInt(-3), 14, modulus, BigInt(4_782_969)))
    confirm("a power of 3 - m", is_quick_power(BigInt(3).sub(m), 15, modulus, odd))
  }
}

fn confirm_payouts() {
  holders = 1_000_000
  tied = BigInt(2_500_000).split(List.filled(holders, BigInt(7)))
  expected = List.filled(holders / 2, BigInt(3)) + List.filled(holders / 2, BigInt(2))
  confirm("a payout to a million equal holders", tied == expected)

  // The holdings are 1 to a million times a long number, shuffled. Every exact share is below one
  // unit, so the largest holders get one each.
  ranks = List.filled_by(holders, i => 1 + i * 7919 % holders)
  scale = BigInt(10).pow(60)
  shares = BigInt(400_000).split(ranks.map(rank => scale.mul(BigInt(rank))))
  confirm("a payout to unequal holders", shares == ranks.map(rank => BigInt(Int(rank > 600_000))))
}

fn confirm(what: Str, holds: Bool) {
  if not holds { panic("wrong answer for {what}") }
  Console.print("{what}: ok")
}

fn fails_with<T>(expected: bigint.Error, call: fn() -> T fails bigint.Error) -> Bool {
  _ = call() catch e { return e == expected }
  false
}

fn is_quick_power(base: BigInt, exponent: Int, modulus: BigInt, expected: BigInt) -> Bool {
  start = Clock.monotonic()
  base.pow_mod(BigInt(exponent), modulus) == expected and Clock.monotonic() - start < 1s
}
