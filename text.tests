import random
import ./samples

fn parsed_int(text: Str, radix: Int) -> Int { BigInt.parse(text, radix).to_int() }

test parsed_int {
  "0", 10                                => 0
  "-0", 10                               => 0
  "+42", 10                              => 42
  "-0000000000000000000000000000042", 10 => -42
  "-101", 2                              => -5
  "fF", 16                               => 255
  "Zz", 36                               => 1295
}

test "text that isn't a number is refused, with the place of the first bad byte" {
  expect BigInt.parse(each("", "-", "+")) fails :no_digits
  expect BigInt.parse(each(" 1", "é", "a")) fails :invalid_digit(0)
  expect BigInt.parse(each("--1", "+-1", "1 ", "1_000", "1.0", "0x1f")) fails :invalid_digit(1)
  expect BigInt.parse("-102", 2) fails :invalid_digit(3)
  expect BigInt.parse("0", each(-2, 0, 1, 37)) fails :invalid_radix
  expect BigInt.parse("", 37) fails :invalid_radix
}

// The claims and the code each have their own idea of a digit, and this is a third.
test "a character is a digit only if it's in the radix's alphabet" {
  for radix in 2..=36 {
    alphabet = "0123456789abcdefghijklmnopqrstuvwxyz"[..radix]
    for code in 0..256 {
      byte = u8(code)
      text = "-1{Char(byte)}0"
      if alphabet.bytes.find(byte.lower_ascii()) is some(digit) {
        expect parsed_int(text, radix) == -(radix + digit) * radix
      } else {
        expect BigInt.parse(text, radix) fails :invalid_digit(2)
      }
    }
  }
}

// The sizes are on each side of where a number is cut once, twice and three times.
test "parsing agrees with adding one digit at a time" {
  radix = each(2, 3, 8, 10, 16, 36)
  size = each(19, 20, 39, 300, 301, 600, 601, 1200, 1201, 2403)
  var rng = random.new(size), text = "", expected = BigInt(0)
  for _ in 0..size {
    digit = rng.below(radix)
    text.add(digit.to_radix(radix))
    expected = expected.mul(BigInt(radix)).add(BigInt(digit))
  }

  expect BigInt.parse(text, radix) == expected
}

test "a machine integer prints as it does by itself" (n: i128, m: Int, radix: digits.Radix) {
  expect "{BigInt(n)}" == "{n}"
  expect BigInt(m).to_radix(radix) == m.to_radix(radix)
}

test "printing agrees with the reference, and reads back" (
  size: u8,
  seed: Int,
  radix: digits.Radix,
) {
  sample = samples.of_size(size, seed)
  text = sample.number().to_radix(radix)
  expect text == sample.reference().to_radix(radix)
  expect BigInt.parse(text, radix) == sample.number()
}

test "zeros are kept on both sides of a cut" {
  size = each(1, 19, 38, 599, 600, 1201, 2500)
  power = BigInt(10).pow(size)
  expect "{power}" == "1{"0".repeat(size)}"
  expect "{power.sub(BigInt(1))}" == "9".repeat(size)
  expect "{power.add(BigInt(1)).neg()}" == "-1{"0".repeat(size - 1)}1"
}

test "printing needs a radix from 2 to 36" {
  expect BigInt(5).to_radix(each(-2, 0, 1, 37)) fails :invalid_radix
}

// Each cut is rounded up, so after eight of them the top piece is too short to be cut again.
test "a number with a very short top piece reads back" {
  text = "1" + "0123456789abcdef".repeat(2400)
  number = BigInt.parse(text, 16)
  expect number.shr(4 * (text.size - 5)) == BigInt(0x10123)
  expect number.to_radix(16) == text
}
