// Whole numbers that aren't negative, which are the magnitudes of BigInts.
import u128 { U128 }
import ./limbs { is_trimmed }
import ./long_division
import ./multiplication
import ./shifts

// A number below 2^128 is kept off the heap, since most totals and most products of two
// coordinates are that small.
type Storage = short([u64; 2]) | long(List<u64>)

pub type Natural { storage: Storage }
  // Each number has just one form, which is what makes `==` right.
  claim if @storage is :long(long) { long.size > 2 and is_trimmed(long) }

Natural is Equal

pub spec fn Natural.value(self) -> Int {
  claim result >= 0

  match @storage {
    :short(short) => limbs.value(short)
    :long(long) => limbs.value(long)
  }
}

pub proof fn equal_values_are_equal(a: Natural, b: Natural) {
  require a.value() == b.value()
  claim a == b

  limbs.trimmed_is_unique(a.limbs(), b.limbs())
}

// A List holds at most 2^48 limbs.
pub proof fn is_bounded(n: Natural, bits: Int) {
  require bits >= 1 << 54
  claim n.value() < 1 << bits

  spec size = n.limbs().size
  shifts.weight_in_bits(size, bits - 64 * size)
}

pub inline fn Natural.from_u128(n: U128) -> Natural {
  claim result.value() == n.value()

  Natural { storage: :short([n.low, n.high]) }
}

pub inline fn Natural.from_u64(n: u64) -> Natural {
  claim result.value() == n

  Natural.from_u128(U128 { low: n })
}

// The limbs may have zeros at their top.
pub fn Natural.from_limbs(take all: List<u64>) -> Natural {
  claim result.value() == limbs.value(all)

  size = limbs.trimmed(all).size
  limbs.shorten(edit all, size)

  match all {
    [] => Natural.from_u64(0)
    [low] => Natural.from_u64(low)
    [low, high] => Natural.from_u128(U128 { high, low })
    else => Natural { storage: :long(all) }
  }
}

pub fn Natural.limbs(self) -> [u64] {
  claim limbs.value(result) == @value() and is_trimmed(result)

  match @storage {
    :short(short) => limbs.trimmed(short)
    :long(long) => long[..]
  }
}

pub inline fn Natural.to_u128(self) -> U128? {
  claim (result is not none) == (@value() < 1 << 128)
  claim if result is some(n) { n.value() == @value() }

  match @storage {
    :short(short) => U128 { high: short[1], low: short[0] }
    :long(long) => {
      proof limbs.trimmed_is_large(long)
      none
    }
  }
}

pub inline fn Natural.to_u64(self) -> u64? {
  claim (result is not none) == (@value() < 1 << 64)
  claim if result is some(n) { n == @value() }

  wide = try @to_u128()
  if wide.high == 0 { wide.low } else { none }
}

pub inline fn Natural.is_zero(self) -> Bool {
  claim result == (@value() == 0)

  @to_u64() == 0
}

// Each limb above the lowest stands for a multiple of 2^64, so the lowest decides.
pub fn Natural.is_even(self) -> Bool {
  claim result == (@value() % 2 == 0)

  lowest = @limbs().first() else return true
  proof limbs.lowest_limb(@limbs(), 0)
  lowest % 2 == 0
}

pub inline fn Natural.is_less(self, other: Natural) -> Bool {
  claim result == (@value() < other.value())

  if @to_u128() is some(a) and other.to_u128() is some(b) { return a.less(b) }
  limbs.is_less(@limbs(), other.limbs())
}

pub inline fn Natural.add(self, other: Natural) -> Natural {
  claim result.value() == @value() + other.value()

  if @to_u128() is some(a) and other.to_u128() is some(b) and a.checked_add(b) is some(sum) {
    return Natural.from_u128(sum)
  }

  a = @limbs()
  b = other.limbs()
  if a.size >= b.size { long_sum(a, b) } else { long_sum(b, a) }
}

fn long_sum(longer: [u64], shorter: [u64]) -> Natural {
  require shorter.size <= longer.size
  claim result.value() == limbs.value(longer) + limbs.value(shorter)

  var sum = List<u64>()
  sum.reserve(longer.size + 1)
  sum.extend(longer)
  carry = limbs.add(edit sum, shorter)
  sum.push(carry)
  Natural.from_limbs(sum)
}

pub inline fn Natural.sub(self, other: Natural) -> Natural {
  proved require other.value() <= @value()
  claim result.value() == @value() - other.value()

  if @to_u128() is some(a) and other.to_u128() is some(b) {
    return Natural.from_u128(a.wrapping_sub(b))
  }

  long_difference(@limbs(), other.limbs())
}

fn long_difference(larger: [u64], smaller: [u64]) -> Natural {
  proved require limbs.value(smaller) <= limbs.value(larger) and is_trimmed(smaller)
  claim result.value() == limbs.value(larger) - limbs.value(smaller)

  proof limbs.smaller_is_no_longer(smaller, larger)
  var difference = copy larger
  _ = limbs.subtract(edit difference, smaller)
  Natural.from_limbs(difference)
}

pub inline fn Natural.mul(self, other: Natural) -> Natural {
  claim result.value() == @value() * other.value()

  if @to_u64() is some(a) and other.to_u64() is some(b) {
    return Natural.from_u128(u128.mul_wide(a, b))
  }

  Natural.from_limbs(multiplication.product(@limbs(), other.limbs()))
}

pub fn Natural.bit_length(self) -> Size {
  claim @value() < 1 << result and (result == 0 or 1 << (result - 1) <= @value())

  shifts.bit_length(@limbs())
}

pub fn Natural.shl(self, count: Size) -> Natural {
  claim result.value() == @value() * (1 << count)

  Natural.from_limbs(shifts.left(@limbs(), count))
}

// Divides by 2^count, and rounds down.
pub fn Natural.shr(self, count: Int) -> Natural {
  require count >= 0
  claim result.value() * (1 << count) <= @value() < (result.value() + 1) * (1 << count)

  Natural.from_limbs(shifts.right(@limbs(), count))
}

// Returns the quotient and the remainder.
pub fn Natural.div_rem(self, divisor: Natural) -> (Natural, Natural) {
  proved require divisor.value() > 0
  claim result.0.value() * divisor.value() + result.1.value() == @value()
  claim result.1.value() < divisor.value()

  if @is_less(divisor) { return (Natural.from_u64(0), self) }
  if divisor.to_u64() is some(limb) { return @div_rem_by_limb(limb) }
  (quotient, remainder) = long_division.divide(@limbs(), divisor.limbs())
  (Natural.from_limbs(quotient), Natural.from_limbs(remainder))
}

inline fn Natural.div_rem_by_limb(self, divisor: u64) -> (Natural, Natural) {
  require divisor > 0
  claim result.0.value() * divisor + result.1.value() == @value() and result.1.value() < divisor

  if @to_u128() is some(n) {
    (low, remainder) = (n.high % divisor).div_wide(n.low, divisor)
    return (Natural.from_u128(U128 { high: n.high / divisor, low }), Natural.from_u64(remainder))
  }

  var quotient = copy @limbs()
  remainder = long_division.divide_by_limb(edit quotient, divisor)
  (Natural.from_limbs(quotient), Natural.from_u64(remainder))
}
