import big
import ./samples { Sample, from_reference }

test "a power is a repeated product" (sample: Sample, exponent: u8) {
  var product = BigInt(1)
  for _ in 0..exponent % 20 { product = product.mul(sample.number()) }
  expect sample.number().pow(exponent % 20) == product
}

test "0, 1 and -1 can be raised to any power" {
  expect BigInt(0).pow(0) == BigInt(1)
  expect BigInt(0).pow(Int.max_value()) == BigInt(0)
  expect BigInt(1).pow(Int.max_value()) == BigInt(1)
  expect BigInt(-1).pow(Int.max_value()) == BigInt(-1)
  expect BigInt(-1).pow(Int.max_value() - 1) == BigInt(1)
}

test "a power that has no answer fails" {
  expect BigInt(2).pow(-1) fails :negative_exponent
  expect BigInt(2).pow(Int.max_value()) fails :too_large
  expect BigInt(2).pow_mod(BigInt(-1), BigInt(7)) fails :negative_exponent
  expect BigInt(2).pow_mod(BigInt(3), BigInt(0)) fails :division_by_zero
}

test "a zero modulus is reported ahead of a negative exponent, which even a modulus of 1 refuses" {
  expect BigInt(2).pow_mod(BigInt(-1), BigInt(0)) fails :division_by_zero
  expect BigInt(2).pow_mod(BigInt(-1), BigInt(1)) fails :negative_exponent
}

test "a power is refused from just past 2^54 bits" {
  expect BigInt(each(2, -3)).pow((1 << 54) + 1) fails :too_large
  expect BigInt(1).shl(64).pow((1 << 48) + 1) fails :too_large
}

test "a power can fill its limit, but not pass it" {
  expect BigInt(3).pow(40, limit: 64) == BigInt(12157665459056928801)
  expect BigInt(-2).pow(63, limit: 64) == BigInt(-9223372036854775808)
  expect BigInt(3).pow(41, limit: 64) fails :too_large
  expect BigInt(2).pow(64, limit: 64) fails :too_large
}

test "a limit refuses just the powers that are longer" (sample: Sample, small: i8, other: Int) {
  for base in [sample.number(), BigInt(small)] {
    var product = BigInt(1)
    for exponent in 0..8 {
      length = product.bit_length()
      for limit in [length - 1, length, length + 1, other, Int.min_value(), Int.max_value()] {
        if length <= limit {
          expect base.pow(exponent, limit) == product
        } else {
          expect base.pow(exponent, limit) fails :too_large
        }
      }

      product = product.mul(base)
    }
  }
}

test "a limit on a power of 0 or -1 goes by the result, and not the exponent" {
  expect BigInt(-1).pow(Int.max_value(), limit: 1) == BigInt(-1)
  expect BigInt(0).pow(each(5, Int.max_value()), limit: 0) == BigInt(0)
  expect BigInt(0).pow(0, limit: 0) fails :too_large
  expect BigInt(0).pow(each(1, 5), limit: -1) fails :too_large
}

test "a power's other errors don't depend on the limit" {
  limit = each(-1, 0, 64, Int.max_value())
  expect BigInt(2).pow(-1, limit) fails :negative_exponent
  expect BigInt(2).pow((1 << 54) + 1, limit) fails :too_large
}

test "a modular power is the Euclidean remainder of the power" (base: Sample, n: u8, m: Sample) {
  if m.number().is_zero() { return }
  expect base.number().pow_mod(BigInt(n % 40), m.number())
    == base.number().pow(n % 40).div_rem_euclidean(m.number()).remainder
}

test "modular powers with long exponents agree with the reference" (seed: Int, size: u8) {
  base = samples.of_size(size % 7, seed)
  exponent = samples.of_size(size % 3, seed ^ 1)
  modulus = samples.of_size(1 + size % 5, seed ^ 2)
  expected = big.pow_mod(
    base.reference().magnitude,
    exponent.reference().magnitude,
    modulus.reference().magnitude,
  ) else panic("the modulus isn't zero")
  expect base.number().abs().pow_mod(exponent.number().abs(), modulus.number())
    == from_reference(expected.to_integer())
}

test "Fermat's little theorem holds for the prime 2^521 - 1" {
  prime = BigInt(2).pow(521).sub(BigInt(1))
  expect BigInt(-3).pow_mod(prime.sub(BigInt(1)), prime) == BigInt(1)
}

test "everything is 0 modulo 1" { expect BigInt(5).pow_mod(BigInt(0), BigInt(1)) == BigInt(0) }

fn small_pow_mod(base: Int, exponent: Int, modulus: Int) -> Int {
  BigInt(base).pow_mod(BigInt(exponent), BigInt(modulus)).to_int()
}

test small_pow_mod {
  -3, 15, 7  => 1
  -3, 15, -7 => 1
  -4, 15, 7  => 6
  -7, 3, 7   => 0
  -3, 0, 7   => 1
  -2, 3, 8   => 0
  -3, 3, 100 => 73
  -3, 4, 100 => 81
  -3, 0, 1   => 0
  5, 0, -1   => 0
  0, 0, -7   => 1
}

test "a negative base's sign goes by the parity of an exponent beyond 128 bits" {
  even = BigInt(1).shl(128)
  expect BigInt(-3).pow_mod(even.add(BigInt(1)), BigInt(100)) == BigInt(37)
  expect BigInt(-3).pow_mod(even, BigInt(100)) == BigInt(21)
}

fn small_root(n: Int, degree: Int) -> Int { BigInt(n).root(degree).to_int() }

test small_root {
  0, 2                => 0
  24, 2               => 4
  25, 2               => 5
  26, 3               => 2
  -26, 3              => -2
  -27, 3              => -3
  -28, 3              => -3
  -9, 1               => -9
  9, Int.max_value()  => 1
  -9, Int.max_value() => -1
}

test "a root that has no answer fails" {
  expect BigInt(-1).sqrt() fails :even_root_of_negative
  expect BigInt(-16).root(4) fails :even_root_of_negative
  expect BigInt(8).root(each(0, -3, Int.min_value())) fails :invalid_degree
  expect BigInt(-8).root(each(0, -2)) fails :invalid_degree
}

test "square roots agree with the reference" (sample: Sample) {
  expect sample.number().abs().sqrt()
    == from_reference(sample.reference().magnitude.sqrt().to_integer())
}

test "a root steps up exactly at each perfect power" (sample: Sample, extra: u8) {
  (one, degree) = (BigInt(1), 2 + extra % 12)
  root = sample.number().abs().add(one)
  power = root.pow(degree)
  expect power.sub(one).root(degree) == root.sub(one)
  expect power.root(degree) == root
  expect power.add(one).root(degree) == root
}

test "a root of a high degree is found quickly" {
  power = BigInt(1000).pow(3001)
  expect power.root(3001) == BigInt(1000)
  expect power.sub(BigInt(1)).neg().root(3001) == BigInt(-999)
}
