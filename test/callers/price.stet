// Money code that forbids crashes, which test/release.sh releases and runs.
must not panic

import bigint { BigInt }

fn total(price: Str, count: Int) -> Text {
  BigInt.parse_amount(price, 2).mul(BigInt(count)).format_amount(2)
}

fn main() {
  Console.print(total("19.99", 3) catch e { "{e}" })
}
