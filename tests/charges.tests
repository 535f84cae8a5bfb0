// A charge is one number or a list of them, with no tag in JSON.
import json { Json }
import ../bigint { BigInt }

type Charge = one(BigInt) | many(List<BigInt>)
Charge is Json { tag = :untagged }

test "a charge is read with or without quotes" {
  expect json.decode<Charge>(each("12", `"12"`)) == :one(BigInt(12))
  expect json.decode<Charge>(`[12,"7"]`) == :many([BigInt(12), BigInt(7)])
}

test "a bare charge can be too long for a machine integer" {
  one = BigInt(1)
  expect json.decode<Charge>("9223372036854775808") == :one(one.shl(63))
  expect json.decode<Charge>("-340282366920938463463374607431768211457")
    == :one(one.shl(128).add(one).neg())
}

test "a charge that isn't made of integers is refused" {
  text = each("12.0", "1e2", "[12.0]", "[7,1e2]", "[[12]]", `"[12]"`, `""`, "null", "012")
  expect json.decode<Charge>(text) fails json.Error { .. }
}
