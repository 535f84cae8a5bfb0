import big
import ./samples { Sample, from_reference }

test "a power is a repeated product" (sample: Sample, exponent: u8) {
  var product = BigInt(1)
  for _ in 0..exponent % 20 { product = product.mul(sample.number()) }
  expect sample.number().pow(exponent % 20) == product
}

test "0, 1 and -1 can be raised to any power" {
  expect BigInt(0).pow(0) == BigInt(1)
  expect BigInt(0).pow(Int.max_value()) == BigInt(0)
  expect BigInt(1).pow(Int.max_value()) == BigInt(1)
  expect BigInt(-1).pow(Int.max_value()) == BigInt(-1)
  expect BigInt(-1).pow(Int.max_value() - 1) == BigInt(1)
}

test "a power that has no answer fails" {
  expect BigInt(2).pow(-1) fails :negative_exponent
  expect BigInt(2).pow(Int.max_value()) fails :too_large
  expect BigInt(2).pow_mod(BigInt(-1), BigInt(7)) fails :negative_exponent
  expect BigInt(2).pow_mod(BigInt(3), BigInt(0)) fails :division_by_zero
}

test "a modular power is the Euclidean remainder of the power" (base: Sample, n: u8, m: Sample) {
  if m.number().is_zero() { return }
  expect base.number().pow_mod(BigInt(n % 40), m.number())
    == base.number().pow(n % 40).div_rem_euclidean(m.number()).remainder
}

test "modular powers with long exponents agree with the reference" (seed: Int, size: u8) {
  base = samples.of_size(size % 7, seed)
  exponent = samples.of_size(size % 3, seed ^ 1)
  modulus = samples.of_size(1 + size % 5, seed ^ 2)
  expected = big.pow_mod(
    base.reference().magnitude,
    exponent.reference().magnitude,
    modulus.reference().magnitude,
  ) else panic("the modulus isn't zero")
  expect base.number().abs().pow_mod(exponent.number().abs(), modulus.number())
    == from_reference(expected.to_integer())
}

test "Fermat's little theorem holds for the prime 2^521 - 1" {
  prime = BigInt(2).pow(521).sub(BigInt(1))
  expect BigInt(-3).pow_mod(prime.sub(BigInt(1)), prime) == BigInt(1)
}

test "everything is 0 modulo 1" { expect BigInt(5).pow_mod(BigInt(0), BigInt(1)) == BigInt(0) }
