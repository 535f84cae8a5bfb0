// Raises natural numbers to powers, by repeated squaring.
import ./limbs
import ./natural { Natural }

// Each level halves the exponent, so there are at most 64.
pub fn pow(base: Natural, exponent: Int) -> Natural {
  require exponent >= 0
  claim result.value() == base.value().power(exponent)

  // No power on the way is larger than the result.
  claim before pow(factor, n) { factor.value().power(n) <= base.value().power(exponent) }
  decreases exponent

  if exponent == 0 { return Natural.from_u64(1) }

  // allow(repeated-copy): Only the deepest call makes this copy.
  if exponent == 1 { return base }
  proof if base.value() > 0 {
    power_grows_with_exponent(base.value(), exponent / 2, exponent)
  }

  root = pow(base, exponent / 2)
  square = root.mul(root)
  proof power_of_sum(base.value(), exponent / 2, exponent / 2)
  if exponent % 2 == 0 { square } else { square.mul(base) }
}

// Reads the exponent a hexadecimal digit at a time, from the top. Each digit costs four squarings,
// and one product with a small power of the base.
pub fn pow_mod(base: Natural, exponent: Natural, modulus: Natural) -> Natural {
  spec b = base.value()
  spec m = modulus.value()
  proved require m > 0
  claim result.value() == b.power(exponent.value()) % m

  digits = hex_digits(exponent)
  small = small_powers(base, Int(digits.max() else 0), modulus)
  var power = small[0]
  for at, digit in digits {
    invariant power.value() == b.power(hex_value(digits[..at])) % m

    spec done = hex_value(digits[..at])
    for squarings in 0..4 {
      invariant power.value() == b.power(done * (1 << squarings)) % m

      proof powers_multiply(b, done * (1 << squarings), done * (1 << squarings), m)
      power = mul_mod(power, power, modulus)
    }

    proof powers_multiply(b, 16 * done, digit, m)
    if digit > 0 { power = mul_mod(power, small[digit], modulus) }
  }

  power
}

// Returns each power of the base from 0 to `highest`, reduced by the modulus.
fn small_powers(base: Natural, highest: Size, modulus: Natural) -> List<Natural> {
  proved require modulus.value() > 0
  claim result.size == highest + 1
  claim every n, power in result { power.value() == base.value().power(n) % modulus.value() }

  var powers: List<Natural> = [remainder(Natural.from_u64(1), modulus)]
  reduced = remainder(base, modulus)
  for last in 0..highest {
    invariant powers.size == last + 1
    invariant every n, power in powers { power.value() == base.value().power(n) % modulus.value() }

    proof powers_multiply(base.value(), last, 1, modulus.value())
    powers.push(mul_mod(powers[last], reduced, modulus))
  }

  powers
}

fn mul_mod(a: Natural, b: Natural, modulus: Natural) -> Natural {
  proved require modulus.value() > 0
  claim result.value() == a.value() * b.value() % modulus.value()

  remainder(a.mul(b), modulus)
}

fn remainder(n: Natural, modulus: Natural) -> Natural {
  proved require modulus.value() > 0
  claim result.value() == n.value() % modulus.value()

  n.div_rem(modulus).1
}

// The number that some hexadecimal digits stand for, with the highest first.
spec fn hex_value(digits: [u8]) -> Int {
  claim result >= 0

  last = digits.last() else return 0
  16 * hex_value(digits[..digits.size - 1]) + last
}

fn hex_digits(n: Natural) -> List<u8> {
  claim hex_value(result) == n.value()

  var digits = List<u8>()
  all = n.limbs()
  for at, limb in reverse all {
    invariant hex_value(digits) == limbs.value(all[at..])

    spec above = hex_value(digits)
    var rest = limb
    for done in 0..16 {
      invariant hex_value(digits) * (1 << 64) + rest
        == (above * (1 << 64) + limb) * Int(16).power(done)

      digits.push(u8(rest >> 60))
      rest = rest <<% 4
    }

    proof limbs.lowest_limb(all, at)
  }

  digits
}

proof fn powers_multiply(base: Int, i: Int, j: Int, modulus: Int) {
  require base >= 0, i >= 0, j >= 0, modulus > 0
  claim (base.power(i) % modulus) * (base.power(j) % modulus) % modulus
    == base.power(i + j) % modulus
}
