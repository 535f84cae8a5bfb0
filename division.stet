// The three kinds of division. They differ only when an operand is negative, and the division
// isn't exact.
part of bigint

pub data Division { quotient: BigInt, remainder: BigInt }

// What every kind of division promises. Each adds a sign for the remainder, which leaves one
// answer.
pub spec fn Division.divides(self, dividend: Int, divisor: Int) -> Bool {
  size = max(divisor, -divisor)
  @quotient.value() * divisor + @remainder.value() == dividend and -size < @remainder.value() < size
}

// Rounds the quotient toward zero, as Stet's `/` and `%` do. The remainder is 0 or has the sign of
// the dividend.
pub fn BigInt.div_rem_truncated(self, divisor: BigInt) -> Division fails Error {
  claim if divisor.value() == 0 { fails :division_by_zero } else { succeeds }
  claim if succeeds { result.divides(@value(), divisor.value()) }
  claim if succeeds {
    if @value() < 0 { result.remainder.value() <= 0 } else { result.remainder.value() >= 0 }
  }

  if divisor.is_zero() { fail :division_by_zero }
  (quotient, remainder) = @magnitude.div_rem(divisor.magnitude)
  Division {
    quotient: with_sign(@negative != divisor.negative, quotient),
    remainder: with_sign(@negative, remainder),
  }
}

// Rounds the quotient toward negative infinity, as Python's `//` and `%` do. The remainder is 0 or
// has the sign of the divisor.
pub fn BigInt.div_rem_floored(self, divisor: BigInt) -> Division fails Error {
  claim if divisor.value() == 0 { fails :division_by_zero } else { succeeds }
  claim if succeeds { result.divides(@value(), divisor.value()) }
  claim if succeeds {
    if divisor.value() < 0 { result.remainder.value() <= 0 } else { result.remainder.value() >= 0 }
  }

  truncated = @div_rem_truncated(divisor)
  if truncated.remainder.sign() != -divisor.sign() { return truncated }
  Division {
    quotient: truncated.quotient.sub(BigInt(1)),
    remainder: truncated.remainder.add(divisor),
  }
}

// Rounds the quotient so that the remainder is never negative.
pub fn BigInt.div_rem_euclidean(self, divisor: BigInt) -> Division fails Error {
  claim if divisor.value() == 0 { fails :division_by_zero } else { succeeds }
  claim if succeeds {
    result.divides(@value(), divisor.value()) and result.remainder.value() >= 0
  }

  truncated = @div_rem_truncated(divisor)
  if not truncated.remainder.negative { return truncated }
  Division {
    quotient: truncated.quotient.sub(BigInt(divisor.sign())),
    remainder: truncated.remainder.add_signed(false, divisor.magnitude),
  }
}
