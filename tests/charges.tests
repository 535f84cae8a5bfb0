// A charge is one number or a list of them, with no tag in JSON.
import json { Json }
import ../bigint { BigInt }
import ../samples

type Charge = one(BigInt) | many(List<BigInt>)
Charge is Json { tag = :untagged }

test "a charge is read with or without quotes" {
  expect json.decode<Charge>(each("12", `"12"`)) == :one(BigInt(12))
  expect json.decode<Charge>(`[12,"7"]`) == :many([BigInt(12), BigInt(7)])
}

test "a bare charge can be too long for a machine integer" {
  one = BigInt(1)
  expect json.decode<Charge>("9223372036854775808") == :one(one.shl(63))
  expect json.decode<Charge>("-340282366920938463463374607431768211457")
    == :one(one.shl(128).add(one).neg())
}

test "a charge that isn't made of integers is refused" {
  text = each("12.0", "1e2", "[12.0]", "[7,1e2]", "[[12]]", `"[12]"`, `""`, "null", "012")
  expect json.decode<Charge>(text) fails json.Error { .. }
}

type SmallCharge = one(Int) | many(List<Int>)
SmallCharge is Json { tag = :untagged }

data SmallBill is Json { charges: List<SmallCharge> }
data Bill is Json { charges: List<Charge> }

test "charges that were saved with Ints are read as the same numbers" (saved: SmallBill) {
  charges = saved.charges.map(charge => match charge {
    :one(n) => Charge.one(BigInt(n))
    :many(numbers) => Charge.many(numbers.map(n => BigInt(n)))
  })

  expect json.decode<Bill>(json.encode(saved)) == Bill { charges }
}

test "each JSON reader takes a long bare charge exactly" (size: u8, seed: Int) {
  sample = samples.of_size(size, seed)
  (n, digits) = (sample.number(), sample.reference().decimal())
  text = `{"charges": ` + "[ {digits} , [ {digits} ] ]" + `}`
  bill = Bill { charges: [:one(n), :many([n])] }
  expect json.try_decode<Bill>(text) == bill
  expect json.decode<Bill>(text) == bill
  expect json.decode_strict<Bill>(text) == bill
  expect json.decode_saved<Bill>(text) == bill
  expect json.parse(text).root().decode<Bill>() == bill
}
