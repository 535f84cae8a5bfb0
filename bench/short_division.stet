// Times short divisions in bulk, through `map` and through a function that's passed as a value.
//
// Their time depends on what's inlined, and so on the rest of the program. main.stet runs them
// among other calls, which can hide a slowdown, so build this file by itself too.
import bigint { BigInt }
import extra/timing

fn floored_bits(divisor: Int) -> Int {
  division = BigInt(123_456_789_012).div_rem_floored(BigInt(divisor))
  division.quotient.bit_length() + division.remainder.bit_length()
}

fn euclidean_bits(divisor: Int) -> Int {
  division = BigInt(123_456_789_012).div_rem_euclidean(BigInt(divisor))
  division.quotient.bit_length() + division.remainder.bit_length()
}

fn sum_up_to(count: Int, f: fn(Int) -> Int fails bigint.Error) -> Int {
  var sum = 0
  for i in 1..=count { sum += f(i) }
  sum
}

pub fn time_all() {
  count = 100_000
  amounts = timing.inputs([List.filled_by(count, i => BigInt(1000 + 7_919_317 * i))])
  counts = timing.inputs([count])
  report = timing.run((edit bench) => {
    bench.time("floored, mapped", amounts, list => {
      list.map(amount => amount.div_rem_floored(BigInt(100)).quotient)
    })

    bench.time("floored, passed", counts, n => sum_up_to(n, floored_bits))
    bench.time("Euclidean, passed", counts, n => sum_up_to(n, euclidean_bits))
  })

  Console.print("{count.with_commas()} short divisions\n{report.text()}")
}

fn main() { time_all() }
