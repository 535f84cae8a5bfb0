// Lemmas for floats.stet.
part of bigint

// Rounding n * 2^up / 2^down goes by the difference of the two counts alone.
proof fn common_shift_cancels(rounded: Int, n: Int, up: Int, down: Int) {
  require up >= 0, down >= 0
  require is_half_even(rounded, n * (1 << max(up - down, 0)), 1 << max(down - up, 0))
  claim is_half_even(rounded, n * (1 << up), 1 << down)

  spec common = min(up, down)
  shift_of_sum(up - common, common)
  shift_of_sum(down - common, common)
  common_factor_cancels(rounded, n * (1 << (up - common)), 1 << (down - common), 1 << common)
}

proof fn common_factor_cancels(rounded: Int, dividend: Int, divisor: Int, factor: Int) {
  require divisor > 0, factor > 0, is_half_even(rounded, dividend, divisor)
  claim is_half_even(rounded, dividend * factor, divisor * factor)

  half_is_nearest(rounded, dividend * factor, divisor * factor)
}
