// The orientation test that README.md shows.
import ../bigint { BigInt }

data Point { x: F64, y: F64 }

fn span(from: F64, to: F64) -> BigInt {
  BigInt.from_float(to, 1074).sub(BigInt.from_float(from, 1074))
}

fn cross(a: Point, b: Point, c: Point) -> BigInt {
  span(a.x, b.x).mul(span(a.y, c.y)).sub(span(a.y, b.y).mul(span(a.x, c.x)))
}

// The point that's this many floats to the right of (0.5, 0.5), and this many above it.
fn nudged(right: Int, up: Int) -> Point {
  Point { x: 0.5 + F64(right).ldexp(-53), y: 0.5 + F64(up).ldexp(-53) }
}

fn on_diagonal(x: F64) -> Point { Point { x, y: x } }

test "a left turn that floats miss is found, and its size goes back out as a float" {
  (a, b, c) = (nudged(0, 1), on_diagonal(12.0), on_diagonal(24.0))
  expect (b.x - a.x) * (c.y - a.y) - (b.y - a.y) * (c.x - a.x) == 0.0
  expect cross(a, b, c) == BigInt(3).shl(2097)
  expect cross(a, b, c).to_float(2148) == F64(3).ldexp(-51)
}

test "16,384 nearly straight triples all have their true orientation" {
  (b, c) = (on_diagonal(12.0), on_diagonal(24.0))
  for right in 0..128 {
    for up in 0..128 {
      expect cross(nudged(right, up), b, c).sign() == (up - right).sign()
    }
  }
}

test "the smallest float decides an orientation among the largest" {
  (a, b) = (on_diagonal(-F64.max_value()), on_diagonal(F64.max_value()))
  side = each(-1, 0, 1)
  expect cross(a, b, Point { x: 0.0, y: F64(side).ldexp(-1074) }).sign() == side
}
