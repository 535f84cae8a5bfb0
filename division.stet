// The six kinds of division. They differ only in how they round a quotient that isn't exact.
part of bigint

pub data Division { quotient: BigInt, remainder: BigInt }

// What every kind of division promises. Each adds a rule for the remainder, which leaves one
// answer.
pub spec fn Division.divides(self, dividend: Int, divisor: Int) -> Bool {
  size = max(divisor, -divisor)
  @quotient.value() * divisor + @remainder.value() == dividend and -size < @remainder.value() < size
}

// This quotient is within a half of the true one, and no integer is closer. The distances are
// multiplied by the divisor, to keep them whole. `other` can't be an Int, which has only 64 bits.
pub spec fn is_nearest(quotient: Int, dividend: Int, divisor: Int) -> Bool {
  distance = (dividend - quotient * divisor).abs()
  2 * distance <= divisor.abs()
    and every other: BigInt { distance <= (dividend - other.value() * divisor).abs() }
}

// A quotient that leaves this remainder is just a half from the true one, and so ties with another.
spec fn leaves_a_tie(remainder: Int, divisor: Int) -> Bool { 2 * remainder.abs() == divisor.abs() }

// The true quotient is halfway between this one and the next.
pub spec fn Division.is_tie(self, divisor: Int) -> Bool {
  leaves_a_tie(@remainder.value(), divisor)
}

// This is the nearest integer to the true quotient, and in a tie it's the even one.
pub spec fn is_half_even(quotient: Int, dividend: Int, divisor: Int) -> Bool {
  is_nearest(quotient, dividend, divisor)
    and (not leaves_a_tie(dividend - quotient * divisor, divisor) or quotient % 2 == 0)
}

// Rounds the quotient toward zero, as Stet's `/` and `%` do. The remainder is 0 or has the sign of
// the dividend.
pub fn BigInt.div_rem_truncated(self, divisor: BigInt) -> Division fails Error {
  claim if divisor.value() == 0 { fails :division_by_zero } else { succeeds }
  claim if succeeds { result.divides(@value(), divisor.value()) }
  claim if succeeds {
    if @value() < 0 { result.remainder.value() <= 0 } else { result.remainder.value() >= 0 }
  }

  if divisor.is_zero() { fail :division_by_zero }
  (quotient, remainder) = @magnitude.div_rem(divisor.magnitude)
  Division {
    quotient: with_sign(@negative != divisor.negative, quotient),
    remainder: with_sign(@negative, remainder),
  }
}

// Rounds the quotient toward negative infinity, as Python's `//` and `%` do. The remainder is 0 or
// has the sign of the divisor.
pub fn BigInt.div_rem_floored(self, divisor: BigInt) -> Division fails Error {
  claim if divisor.value() == 0 { fails :division_by_zero } else { succeeds }
  claim if succeeds { result.divides(@value(), divisor.value()) }
  claim if succeeds {
    if divisor.value() < 0 { result.remainder.value() <= 0 } else { result.remainder.value() >= 0 }
  }

  truncated = @div_rem_truncated(divisor)
  if truncated.remainder.sign() != -divisor.sign() { return truncated }
  truncated.step(:down, divisor)
}

// Rounds the quotient so that the remainder is never negative.
pub fn BigInt.div_rem_euclidean(self, divisor: BigInt) -> Division fails Error {
  claim if divisor.value() == 0 { fails :division_by_zero } else { succeeds }
  claim if succeeds {
    result.divides(@value(), divisor.value()) and result.remainder.value() >= 0
  }

  truncated = @div_rem_truncated(divisor)
  if not truncated.remainder.negative { return truncated }

  // This is `step`, in the direction that adds the divisor's size to the remainder. Calling that,
  // with a direction that isn't a constant, makes short divisions about 10% slower.
  Division {
    quotient: truncated.quotient.sub(BigInt(divisor.sign())),
    remainder: truncated.remainder.add_signed(false, divisor.magnitude),
  }
}

// Rounds the quotient toward positive infinity. The remainder is 0 or has the opposite sign to the
// divisor.
pub fn BigInt.div_rem_ceiling(self, divisor: BigInt) -> Division fails Error {
  claim if divisor.value() == 0 { fails :division_by_zero } else { succeeds }
  claim if succeeds { result.divides(@value(), divisor.value()) }
  claim if succeeds {
    if divisor.value() < 0 { result.remainder.value() >= 0 } else { result.remainder.value() <= 0 }
  }

  below = @div_rem_floored(divisor)
  if below.remainder.is_zero() { below } else { below.step(:up, divisor) }
}

// Rounds the quotient to the nearest integer, and a tie to the even one.
pub fn BigInt.div_rem_half_even(self, divisor: BigInt) -> Division fails Error {
  claim if divisor.value() == 0 { fails :division_by_zero } else { succeeds }
  claim if succeeds { result.divides(@value(), divisor.value()) }
  claim if succeeds {
    is_nearest(result.quotient.value(), @value(), divisor.value())
  }

  claim if succeeds and result.is_tie(divisor.value()) { result.quotient.value() % 2 == 0 }

  @div_rem_nearest(divisor, :to_even)
}

// Rounds the quotient to the nearest integer, and a tie away from zero.
pub fn BigInt.div_rem_half_away(self, divisor: BigInt) -> Division fails Error {
  claim if divisor.value() == 0 { fails :division_by_zero } else { succeeds }
  claim if succeeds { result.divides(@value(), divisor.value()) }
  claim if succeeds {
    is_nearest(result.quotient.value(), @value(), divisor.value())
  }

  claim if succeeds and result.is_tie(divisor.value()) {
    (result.quotient.value() * divisor.value()).abs() > @value().abs()
  }

  @div_rem_nearest(divisor, :away_from_zero)
}

type Ties = to_even | away_from_zero

// Of the quotients on each side of the true one, the nearer leaves the smaller remainder.
fn BigInt.div_rem_nearest(self, divisor: BigInt, ties: Ties) -> Division fails Error {
  claim if divisor.value() == 0 { fails :division_by_zero } else { succeeds }
  claim if succeeds { result.divides(@value(), divisor.value()) }
  claim if succeeds {
    is_nearest(result.quotient.value(), @value(), divisor.value())
  } by {
    half_is_nearest(result.quotient.value(), @value(), divisor.value())
  }

  claim if succeeds and result.is_tie(divisor.value()) {
    match ties {
      :to_even => result.quotient.value() % 2 == 0
      :away_from_zero => (result.quotient.value() * divisor.value()).abs() > @value().abs()
    }
  }

  below = @div_rem_floored(divisor)
  above = below.step(:up, divisor)
  if below.remainder.magnitude.is_less(above.remainder.magnitude) { return below }
  if above.remainder.magnitude.is_less(below.remainder.magnitude) { return above }

  is_below_chosen = match ties {
    // `is_even` changes what's inlined here, and made some negative divisions 10% slower.
    :to_even => below.quotient.div_rem_truncated(BigInt(2)).remainder.is_zero()
    :away_from_zero => below.quotient.negative
  }

  if is_below_chosen { below } else { above }
}

type Direction = down | up

// The same division, with its quotient moved by 1, and a remainder that makes up for that.
//
// This calls `add` and `sub`, and not the inline `add_signed`, to keep a division small enough to
// be inlined in its caller. A larger one is slower even when it takes no step.
inline fn Division.step(self, direction: Direction, divisor: BigInt) -> Division {
  match direction {
    :down => Division { quotient: @quotient.sub(BigInt(1)), remainder: @remainder.add(divisor) }
    :up => Division { quotient: @quotient.add(BigInt(1)), remainder: @remainder.sub(divisor) }
  }
}
