// Runs a ledger's operations on amounts of a million digits, and splits among a million holders.
import bigint { BigInt }

fn confirm(what: Str, holds: Bool) {
  if not holds { panic("wrong answer for {what}") }
  Console.print("{what}: ok")
}

fn confirm_payouts() {
  holders = 1_000_000
  tied = BigInt(2_500_000).split(List.filled(holders, BigInt(7)))
  expected = List.filled(holders / 2, BigInt(3)) + List.filled(holders / 2, BigInt(2))
  confirm("a payout to a million equal holders", tied == expected)

  // The holdings are 1 to a million times a long number, shuffled. Every exact share is below one
  // unit, so the largest holders get one each.
  ranks = List.filled_by(holders, i => 1 + i * 7919 % holders)
  scale = BigInt(10).pow(60)
  shares = BigInt(400_000).split(ranks.map(rank => scale.mul(BigInt(rank))))
  confirm("a payout to unequal holders", shares == ranks.map(rank => BigInt(Int(rank > 600_000))))
}

fn main() {
  one = BigInt(1)
  a = BigInt(3).pow(1_000_000)
  b = BigInt(-7).pow(620_001)
  product = a.mul(b)

  just_over = product.add(one)
  confirm(
    "ties to even",
    just_over.div_rem_half_even(a) == bigint.Division { quotient: b, remainder: one },
  )
  confirm("ties away from zero", product.div_rem_half_away(a.add(a)).quotient == b.shr(1))
  confirm("rounding up", just_over.div_rem_ceiling(a).quotient == b.add(one))

  amount = product.format_amount(1000, :comma_grouped)
  confirm("printing an amount", amount.starts_with("-766,701,903,") and amount.size == 1_334_445)
  confirm("reading an amount", BigInt.parse_amount(amount + "0", 1000, :comma_grouped) == product)
  confirm_payouts()
}
