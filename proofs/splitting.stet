// Lemmas for splitting.stet.
part of bigint

// No loss is over a unit, so at least as many shares lost something as there are units left.
proof fn winners_lost_something(losses: [BigInt], winners: [Int], whole: Int) {
  require whole > 0, total_of(losses) == winners.size * whole, are_largest(winners, losses)
  require every loss in losses { 0 <= loss.value() < whole }
  claim every at in winners { losses[at].value() > 0 }

  spec values = losses.map(loss => loss.value())
  prove every rank, at in winners { values[at] > 0 } by {
    if values[at] == 0 { sum_is_limited(values, winners.without(rank), whole) }
  }
}

// If only the values at these positions can be above 0, that limits their sum.
proof fn sum_is_limited(values: [Int], positions: [Int], limit: Int) {
  require limit >= 0, every at in positions { 0 <= at < values.size }
  require every i, value in values { 0 <= value <= limit and (value == 0 or positions.has(i)) }
  claim values.sum() <= positions.size * limit
  decreases positions.size

  if positions.last() is some(last) {
    sum_is_limited(values.with_item_at(last, 0), positions[..positions.size - 1], limit)
  }
}
