// Uses the package for a ledger's total, an orientation test, and a few famous numbers.
import bigint { BigInt }

data Point { x: Int, y: Int }

// Returns 1 if going from a to b to c turns left, -1 if it turns right, and 0 if it goes straight.
fn orientation(a: Point, b: Point, c: Point) -> Int {
  left = span(a.x, b.x).mul(span(a.y, c.y))
  right = span(a.y, b.y).mul(span(a.x, c.x))
  left.compare(right)
}

fn span(from: Int, to: Int) -> BigInt { BigInt(to).sub(BigInt(from)) }

fn show_ledger(entries: [Str]) {
  var total = BigInt(0)
  for entry in entries {
    amount = BigInt.parse(entry) catch e {
      Console.print("Refused the entry \"{entry}\": {e}")
      continue
    }

    total = total.add(amount)
  }

  shares = total.div_rem_euclidean(BigInt(7))
  Console.print("The total is {total}")
  Console.print("Seven shares are {shares.quotient} each, with {shares.remainder} left over")
}

fn main() {
  show_ledger(["9223372036854775807", "9223372036854775807", "1,000", "-14"])

  // Floats would round these three points onto one line, and Ints would overflow.
  far = Int.max_value()
  turn = orientation(Point { x: -far, y: -far }, Point { x: far, y: far }, Point { x: 0, y: 1 })
  Console.print("The orientation is {turn}")

  prime = BigInt(2).pow(127).sub(BigInt(1))
  Console.print("2^127 - 1 is {prime}, or {prime.to_radix(16)} in hexadecimal")
  Console.print("3 to that power, modulo that prime, is {BigInt(3).pow_mod(prime, prime)}")
  Console.print("The square root of 2 has the digits {BigInt(2).mul(BigInt(10).pow(80)).sqrt()}")
}
