// README.md's way to read a charge, which is one number or a list of them, with no tag in JSON.
import json { Json }
import ../bigint { BigInt }
import ../samples

type Charge = one(BigInt) | many(List<BigInt>)
Charge is Json

Charge is StandIn {
  rejection = "must be an integer or a list of integers"

  fn stand_in(self) -> json.RawJson {
    match self {
      :one(n) => json.encode_raw(n)
      :many(numbers) => json.encode_raw(numbers)
    }
  }

  fn from_stand_in(take raw: json.RawJson) -> Charge? {
    if json.try_decode<BigInt>(raw.text()) is some(n) { return :one(n) }
    :many(try json.try_decode<List<BigInt>>(raw.text()))
  }
}

test "a charge is read with or without quotes" {
  expect json.decode<Charge>(each("12", `"12"`)) == :one(BigInt(12))
  expect json.decode<Charge>(`[12,"7"]`) == :many([BigInt(12), BigInt(7)])
}

test "a bare charge can be too long for a machine integer" {
  one = BigInt(1)
  expect json.decode<Charge>("9223372036854775808") == :one(one.shl(63))
  expect json.decode<Charge>("-340282366920938463463374607431768211457")
    == :one(one.shl(128).add(one).neg())
}

test "a charge that isn't made of integers is refused" {
  text = each("12.0", "1e2", "[12.0]", "[7,1e2]", "[[12]]", `"[12]"`, `""`, "null", "012")
  expect json.decode<Charge>(text) fails json.Error { .. }
}

type SmallCharge = one(Int) | many(List<Int>)
SmallCharge is Json { tag = :untagged }

data SmallBill is Json { charges: List<SmallCharge> }
data Bill is Json { charges: List<Charge> }

test "charges that were saved with Ints are read as the same numbers" (saved: SmallBill) {
  charges = saved.charges.map(charge => match charge {
    :one(n) => Charge.one(BigInt(n))
    :many(numbers) => Charge.many(numbers.map(n => BigInt(n)))
  })

  expect json.decode<Bill>(json.encode(saved)) == Bill { charges }
}

test "each JSON reader takes a long bare charge exactly" (size: u8, seed: Int) {
  sample = samples.of_size(size, seed)
  (n, digits) = (sample.number(), sample.reference().decimal())
  text = `{"charges": ` + "[ {digits} , [ {digits} ] ]" + `}`
  bill = Bill { charges: [:one(n), :many([n])] }
  expect json.try_decode<Bill>(text) == bill
  expect json.decode<Bill>(text) == bill
  expect json.decode_strict<Bill>(text) == bill
  expect json.decode_saved<Bill>(text) == bill
  expect json.parse(text).root().decode<Bill>() == bill
}

type UntaggedCharge = one(BigInt) | many(List<BigInt>)
UntaggedCharge is Json { tag = :untagged }

// If a later Stet reads this, README.md's limit and its stand-in can go.
test "with no stand-in, a bare integer is refused, as README.md warns" {
  expect json.decode<UntaggedCharge>("12") fails json.Error {
    reason: "must be a string or a list",
    ..,
  }
}

test "the stand-in writes what an untagged variant does, and reads it back" (n: BigInt) {
  expect json.encode(Charge.one(n)) == json.encode(UntaggedCharge.one(n))
  expect json.encode(Charge.many([n, n])) == json.encode(UntaggedCharge.many([n, n]))

  bill = Bill { charges: [:one(n), :many([n, n]), :many([])] }
  expect json.decode<Bill>(json.encode(bill)) == bill
}
