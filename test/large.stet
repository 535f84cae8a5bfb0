// Runs each operation on numbers of up to a million digits, which is too slow for an ordinary test.
// The digits that are spelled out here came from Python.
import bigint { BigInt }
import json

fn confirm(what: Str, holds: Bool) {
  if not holds { panic("wrong answer for {what}") }
  Console.print("{what}: ok")
}

fn is_too_large(call: fn() -> BigInt fails bigint.Error) -> Bool {
  _ = call() catch e { return e == :too_large }
  false
}

fn has_no_float(n: BigInt, scale: Int) -> Bool {
  _ = n.to_float(scale) catch e { return e == :out_of_range }
  false
}

fn is_quick_power(base: BigInt, exponent: Int, modulus: BigInt, expected: BigInt) -> Bool {
  start = Clock.monotonic()
  base.pow_mod(BigInt(exponent), modulus) == expected and Clock.monotonic() - start < 1s
}

fn main() {
  one = BigInt(1)
  a = BigInt(3).pow(1_000_000)
  b = BigInt(-7).pow(620_001)
  product = a.mul(b)

  text = "{product}"
  confirm("printing", text.size == 1_001_084)
  confirm("the first digits", text.starts_with("-766701903854682161414900810977"))
  confirm("the last digits", text.ends_with("040500698862734627144344000007"))
  confirm("parsing", BigInt.parse(text) == product)
  confirm("bare JSON", json.decode<BigInt>(text) == product)
  confirm("hexadecimal", BigInt.parse(product.to_radix(16), 16) == product)

  division = product.sub(one).div_rem_euclidean(a)
  confirm("division", division.quotient == b.sub(one) and division.remainder == a.sub(one))

  half = BigInt(3).pow(500_000)
  confirm("a square root", a.sqrt() == half and a.sub(one).sqrt() == half.sub(one))
  confirm("a root of a high degree", b.add(one).root(620_001) == BigInt(-6))

  confirm("shifts", b.shl(1_000_003).shr(1_000_003) == b)
  confirm("a long power of two", BigInt(2).pow(5_000_000) == one.shl(5_000_000))
  confirm("a shift by a billion bits", one.shl(1_000_000_000).bit_length() == 1_000_000_001)
  confirm("AND and OR", a.bit_and(b).add(a.bit_or(b)) == a.add(b))
  confirm("XOR", a.bit_xor(b) == a.bit_or(b).sub(a.bit_and(b)))

  bits = a.bit_length()
  confirm("a power that fills its limit", BigInt(3).pow(1_000_000, limit: bits) == a)
  confirm("a power one bit over", is_too_large(() => BigInt(3).pow(1_000_000, limit: bits - 1)))
  confirm("a shift that fills its limit", a.shl(bits, limit: 2 * bits) == a.shl(bits))
  confirm("a shift one bit over", is_too_large(() => a.shl(bits + 1, limit: 2 * bits)))

  largest = BigInt.from_float(F64.max_value(), 10_000)
  confirm("the largest float and scale", largest.to_float(10_000) == F64.max_value())
  confirm("a million digits as a float", has_no_float(product, 10_000))

  prime = one.shl(4423).sub(one)
  confirm("a modular power", b.pow_mod(prime, prime) == b.div_rem_euclidean(prime).remainder)

  m = BigInt(10).pow(1_000_000).add(BigInt(7))
  for modulus in [m, m.neg()] {
    odd = BigInt(14_348_907)
    confirm("an odd power of -3", is_quick_power(BigInt(-3), 15, modulus, m.sub(odd)))
    confirm("an even power of -3", is_quick_power(BigInt(-3), 14, modulus, BigInt(4_782_969)))
    confirm("a power of 3 - m", is_quick_power(BigInt(3).sub(m), 15, modulus, odd))
  }
}
