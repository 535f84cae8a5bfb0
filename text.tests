import bytes
import json
import random
import ./samples

fn small(text: Str, radix: Int) -> Int { BigInt.parse(text, radix).to_int() }

test small {
  "0", 10                                => 0
  "-0", 10                               => 0
  "+42", 10                              => 42
  "-0000000000000000000000000000042", 10 => -42
  "-101", 2                              => -5
  "fF", 16                               => 255
  "Zz", 36                               => 1295
}

test "text that isn't a number is refused, with the place of the first bad byte" {
  expect BigInt.parse(each("", "-", "+")) fails :no_digits
  expect BigInt.parse(each(" 1", "é", "a")) fails :invalid_digit(0)
  expect BigInt.parse(each("--1", "+-1", "1 ", "1_000", "1.0", "0x1f")) fails :invalid_digit(1)
  expect BigInt.parse("-102", 2) fails :invalid_digit(3)
  expect BigInt.parse("0", each(-2, 0, 1, 37)) fails :invalid_radix
  expect BigInt.parse("", 37) fails :invalid_radix
}

// The claims and the code each have their own idea of a digit, and this is a third.
test "a character is a digit only if it's in the radix's alphabet" {
  for radix in 2..=36 {
    alphabet = "0123456789abcdefghijklmnopqrstuvwxyz"[..radix]
    for code in 0..256 {
      byte = u8(code)
      text = "-1{Char(byte)}0"
      if alphabet.bytes.find(byte.lower_ascii()) is some(digit) {
        expect small(text, radix) == -(radix + digit) * radix
      } else {
        expect BigInt.parse(text, radix) fails :invalid_digit(2)
      }
    }
  }
}

// The sizes are on each side of where a number is cut once, twice and three times.
test "parsing agrees with adding one digit at a time" {
  radix = each(2, 3, 8, 10, 16, 36)
  size = each(19, 20, 39, 300, 301, 600, 601, 1200, 1201, 2403)
  var rng = random.new(size), text = "", expected = BigInt(0)
  for _ in 0..size {
    digit = rng.below(radix)
    text.add(digit.to_radix(radix))
    expected = expected.mul(BigInt(radix)).add(BigInt(digit))
  }

  expect BigInt.parse(text, radix) == expected
}

test "a machine integer prints as it does by itself" (n: i128, m: Int, radix: digits.Radix) {
  expect "{BigInt(n)}" == "{n}"
  expect BigInt(m).to_radix(radix) == m.to_radix(radix)
}

test "printing agrees with the reference, and reads back" (
  size: u8,
  seed: Int,
  radix: digits.Radix,
) {
  sample = samples.of_size(size, seed)
  text = sample.number().to_radix(radix)
  expect text == sample.reference().to_radix(radix)
  expect BigInt.parse(text, radix) == sample.number()
}

test "zeros are kept on both sides of a cut" {
  size = each(1, 19, 38, 599, 600, 1201, 2500)
  power = BigInt(10).pow(size)
  expect "{power}" == "1{"0".repeat(size)}"
  expect "{power.sub(BigInt(1))}" == "9".repeat(size)
  expect "{power.add(BigInt(1)).neg()}" == "-1{"0".repeat(size - 1)}1"
}

test "printing needs a radix from 2 to 36" {
  expect BigInt(5).to_radix(each(-2, 0, 1, 37)) fails :invalid_radix
}

data Account is json.Json { balance: BigInt }

test "JSON holds a number as its text" {
  account = Account { balance: BigInt(-10).pow(41) }
  expect json.encode(account) == `{"balance":"-100000000000000000000000000000000000000000"}`
  expect json.decode<Account>(json.encode(account)) == account
}

test "the binary format holds a number as its text, and so does a Map's key in JSON" {
  expect bytes.encode(BigInt(-12)) == [64 + 3, '-', '1', '2']
  expect json.encode(Map.of_pairs([(BigInt(12), 5)])) == `{"12":5}`
}

test "a Map's key is read in any spelling, but only once" {
  expect json.encode(json.decode<Map<BigInt, Int>>(`{"+012":5}`)) == `{"12":5}`
  expect json.decode<Map<BigInt, Int>>(`{"12":5,"+012":6}`) fails json.Error {
    reason: "appears twice",
    ..,
  }
}

test "a long number comes back from JSON" (size: u8, seed: Int) {
  account = Account { balance: samples.of_size(size, seed).number() }
  expect json.decode<Account>(json.encode(account)) == account
}

test "JSON that doesn't hold a whole number is refused" {
  expect json.try_decode<Account>(`{"balance":"1.5"}`) is none
}

test "JSON is read with or without quotes" {
  expect json.try_decode<Account>(`{"balance":"12"}`) == Account { balance: BigInt(12) }
  expect json.try_decode<Account>(`{"balance":12}`) == Account { balance: BigInt(12) }
  expect json.decode<BigInt>(`"+012"`) == BigInt(12)
}

test "-0 in JSON is 0" {
  account = json.decode<Account>(`{"balance":-0}`)
  expect account.balance == BigInt(0)
  expect json.encode(account) == `{"balance":"0"}`
}

test "bare JSON numbers aren't rounded, and are written back in quotes" {
  one = BigInt(1)
  numbers =
    json.decode<List<BigInt>>(`[9007199254740993,"7",-340282366920938463463374607431768211457]`)
  expect numbers == [one.shl(53).add(one), BigInt(7), one.shl(128).add(one).neg()]
  expect json.encode(numbers)
    == `["9007199254740993","7","-340282366920938463463374607431768211457"]`
}

test "each JSON reader takes a long bare number exactly" (size: u8, seed: Int) {
  sample = samples.of_size(size, seed)
  text = sample.reference().decimal()
  expect json.try_decode<BigInt>(text) == sample.number()
  expect json.decode<BigInt>(text) == sample.number()
  expect json.decode_strict<BigInt>(text) == sample.number()
  expect json.parse(text).root().decode<BigInt>() == sample.number()
}

// `decode` would read 12.0 as an Int, so it's tried as well as `try_decode`.
test "bare JSON that isn't just an integer's digits is refused" {
  text = each("12.0", "12.5", "1e2", "1E2", "1e+0", "-0.0", "012", "+12", "-", "null", "true")
  expect json.try_decode<BigInt>(text) is none
  expect json.decode<BigInt>(text) fails json.Error { .. }
  expect json.decode<Account>(`{"balance":` + text + `}`) fails json.Error { .. }
}

data SmallAccount is json.Json { balance: Int }

test "a balance that was saved as an Int is read as a BigInt" (balance: Int) {
  expect json.decode<Account>(json.encode(SmallAccount { balance })).balance == BigInt(balance)
}

// Each cut is rounded up, so after eight of them the top piece is too short to be cut again.
test "a number with a very short top piece reads back" {
  text = "1" + "0123456789abcdef".repeat(2400)
  number = BigInt.parse(text, 16)
  expect number.shr(4 * (text.size - 5)) == BigInt(0x10123)
  expect number.to_radix(16) == text
}
