// Lemmas for division.stet.
part of bigint

proof fn half_is_nearest(quotient: Int, dividend: Int, divisor: Int) {
  require 2 * (dividend - quotient * divisor).abs() <= divisor.abs()
  claim is_nearest(quotient, dividend, divisor)
}
