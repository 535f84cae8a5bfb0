// The invoice that README.md shows.
import ../bigint { BigInt }

test "an invoice is read, taxed, split and printed" {
  net = BigInt.parse_amount("1,234.50", 2, :comma_grouped)
  tax = net.mul(BigInt(5)).div_rem_half_even(BigInt(100)).quotient
  expect tax == BigInt(6172)
  expect net.mul(BigInt(5)).div_rem_half_away(BigInt(100)).quotient == BigInt(6173)

  total = net.add(tax)
  expect total.format_amount(2, :comma_grouped) == "1,296.22"

  shares = total.split([BigInt(3), BigInt(2), BigInt(2)])
  expect shares.map(share => share.format_amount(2, :comma_grouped))
    == ["555.52", "370.35", "370.35"]
}

test "a refund is read, split and printed in the point-grouped style" {
  refund = BigInt.parse_amount("-1.000,00", 2, :point_grouped)
  shares = refund.split([BigInt(1), BigInt(0), BigInt(1), BigInt(1)])
  expect shares.map(share => share.format_amount(2, :point_grouped))
    == ["-333,34", "0,00", "-333,33", "-333,33"]
}
