// How a number is written to JSON and the binary format, and read from them.
import bytes
import json
import ../bigint { BigInt }
import ../samples

data Account is json.Json { balance: BigInt }

test "JSON holds a number as its text" {
  account = Account { balance: BigInt(-10).pow(41) }
  expect json.encode(account) == `{"balance":"-100000000000000000000000000000000000000000"}`
  expect json.decode<Account>(json.encode(account)) == account
}

test "the binary format holds a number as its text, and so does a Map's key in JSON" {
  expect bytes.encode(BigInt(-12)) == [64 + 3, '-', '1', '2']
  expect json.encode(Map.of_pairs([(BigInt(12), 5)])) == `{"12":5}`
}

test "a Map's key is read in any spelling, but only once" {
  expect json.encode(json.decode<Map<BigInt, Int>>(`{"+012":5}`)) == `{"12":5}`
  expect json.decode<Map<BigInt, Int>>(`{"12":5,"+012":6}`) fails json.Error {
    reason: "appears twice",
    ..,
  }
}

test "a long number comes back from JSON" (size: u8, seed: Int) {
  account = Account { balance: samples.of_size(size, seed).number() }
  expect json.decode<Account>(json.encode(account)) == account
}

test "JSON that doesn't hold a whole number is refused" {
  expect json.try_decode<Account>(`{"balance":"1.5"}`) is none
}

test "JSON is read with or without quotes" {
  expect json.try_decode<Account>(`{"balance":"12"}`) == Account { balance: BigInt(12) }
  expect json.try_decode<Account>(`{"balance":12}`) == Account { balance: BigInt(12) }
  expect json.decode<BigInt>(`"+012"`) == BigInt(12)
}

test "-0 in JSON is 0" {
  account = json.decode<Account>(`{"balance":-0}`)
  expect account.balance == BigInt(0)
  expect json.encode(account) == `{"balance":"0"}`
}

test "bare JSON numbers aren't rounded, and are written back in quotes" {
  one = BigInt(1)
  numbers =
    json.decode<List<BigInt>>(`[9007199254740993,"7",-340282366920938463463374607431768211457]`)
  expect numbers == [one.shl(53).add(one), BigInt(7), one.shl(128).add(one).neg()]
  expect json.encode(numbers)
    == `["9007199254740993","7","-340282366920938463463374607431768211457"]`
}

test "each JSON reader takes a long bare number exactly" (size: u8, seed: Int) {
  sample = samples.of_size(size, seed)
  text = sample.reference().decimal()
  expect json.try_decode<BigInt>(text) == sample.number()
  expect json.decode<BigInt>(text) == sample.number()
  expect json.decode_strict<BigInt>(text) == sample.number()
  expect json.parse(text).root().decode<BigInt>() == sample.number()
}

// `decode` would read 12.0 as an Int, so it's tried as well as `try_decode`.
test "bare JSON that isn't just an integer's digits is refused" {
  text = each("12.0", "12.5", "1e2", "1E2", "1e+0", "-0.0", "012", "+12", "-", "null", "true")
  expect json.try_decode<BigInt>(text) is none
  expect json.decode<BigInt>(text) fails json.Error { .. }
  expect json.decode<Account>(`{"balance":` + text + `}`) fails json.Error { .. }
}

data SmallAccount is json.Json { balance: Int }

test "a balance that was saved as an Int is read as a BigInt" (balance: Int) {
  expect json.decode<Account>(json.encode(SmallAccount { balance })).balance == BigInt(balance)
}
