// Laws that are about several calls. Each is a function that makes the calls, and is proved to
// return true. This file is only here for its proofs, and users can't import it.
import ./bigint { BigInt }

fn same(a: BigInt, b: BigInt) -> Bool {
  claim result == (a.value() == b.value())

  proof bigint.equality_is_by_value(a, b)
  a == b
}

pub fn obeys_the_laws_of_addition(a: BigInt, b: BigInt, c: BigInt) -> Bool {
  claim result

  same(a.add(b), b.add(a))
    and same(a.add(b).add(c), a.add(b.add(c)))
    and same(a.add(BigInt(0)), a)
    and same(a.add(a.neg()), BigInt(0))
    and same(a.sub(b), a.add(b.neg()))
}

pub fn obeys_the_laws_of_multiplication(a: BigInt, b: BigInt, c: BigInt) -> Bool {
  claim result

  same(a.mul(b), b.mul(a))
    and same(a.mul(b).mul(c), a.mul(b.mul(c)))
    and same(a.mul(BigInt(1)), a)
    and same(a.mul(b.add(c)), a.mul(b).add(a.mul(c)))
}

pub fn reads_back_from_text(n: BigInt, radix: Int) -> Bool {
  require 2 <= radix <= 36
  claim succeeds and result

  same(BigInt.parse(n.to_radix(radix), radix), n) and same(BigInt.parse("{n}"), n)
}
