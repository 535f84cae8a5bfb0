// Converts between natural numbers and their digits, which are ASCII bytes with the highest first.
//
// A long number is cut in two again and again, so that most of the work is in a few large products
// or divisions.
import ./exponentiation
import ./limbs
import ./natural { Natural }

pub type Radix = Int where 2 <= it <= 36

// A run of up to this many digits isn't cut any further.
const longest_run = 600

// What a byte is worth as a digit. One that isn't a digit in any radix gets 36.
pub spec fn worth(byte: u8) -> Int {
  match byte {
    '0'..='9' => byte - '0'
    'a'..='z' => byte - 'a' + 10
    'A'..='Z' => byte - 'A' + 10
    else => 36
  }
}

pub spec fn are_digits(digits: [u8], radix: Int) -> Bool {
  every byte in digits { worth(byte) < radix }
}

// The number that some digits stand for.
pub spec fn spelled(digits: [u8], radix: Int) -> Int {
  last = digits.last() else return 0
  spelled(digits[..digits.size - 1], radix) * radix + worth(last)
}

proof fn split_digits(digits: [u8], at: Int, radix: Int) {
  require 0 <= at <= digits.size
  claim spelled(digits, radix)
    == spelled(digits[..at], radix) * radix.power(digits.size - at) + spelled(digits[at..], radix)
  decreases digits.size

  if at < digits.size {
    split_digits(digits[..digits.size - 1], at, radix)
    prove digits[..digits.size - 1][..at] == digits[..at]
    prove digits[..digits.size - 1][at..] == digits[at..][..digits.size - at - 1]
  }
}

// What the digits above a cut are multiplied by. If the radix is a power of two, a shift does that.
type Scale = shift(Size) | factor(Natural)

spec fn Scale.value(self) -> Int {
  match self {
    :shift(bits) => 1 << bits
    :factor(factor) => factor.value()
  }
}

// A place to cut a number, with `low_size` digits below it.
type Cut { low_size: Size, scale: Scale }

spec fn are_right(cuts: [Cut], radix: Int) -> Bool {
  every cut in cuts { cut.scale.value() == radix.power(cut.low_size) }
}

// Returns the cuts for a number with this many digits. The last halves the number, the one before
// it halves each of those halves, and so on.
fn plan_cuts(size: Size, radix: Radix) -> List<Cut> {
  claim are_right(result, radix)

  var cuts = List<Cut>(), low_size = size
  while low_size > longest_run { low_size = (low_size + 1) / 2 }
  while low_size < size {
    invariant are_right(cuts, radix) and (low_size > 0 or size == 0)
    invariant if cuts.last() is some(last) { low_size == 2 * last.low_size }
    decreases size - low_size

    scale: Scale = if u64(radix).is_power_of_two() {
      bits = u64(radix).trailing_zeros()
      prove radix == 1 << bits by { cases radix }
      proof shift_is_power(bits)
      proof shift_is_power(bits * low_size)
      proof power_of_power(2, bits, low_size)
      :shift(bits * low_size)
    } else if cuts.last() is some(last) and last.scale is :factor(half) {
      proof power_of_sum(radix, last.low_size, last.low_size)
      :factor(half.mul(half))
    } else {
      :factor(exponentiation.pow(Natural.from_u64(u64(radix)), low_size))
    }

    cuts.push(Cut { low_size, scale })
    low_size *= 2
  }

  cuts
}

// Returns the position of the first byte that isn't a digit in this radix.
pub fn find_invalid(digits: [u8], radix: Radix) -> Size? {
  claim (result is none) == are_digits(digits, radix)
  claim if result is some(at) {
    at < digits.size and worth(digits[at]) >= radix and are_digits(digits[..at], radix)
  }

  digits.find_where(byte => byte.to_digit(radix) is none)
}

pub fn parse(digits: [u8], radix: Radix) -> Natural {
  proved require are_digits(digits, radix)
  claim result.value() == spelled(digits, radix)

  parse_with(plan_cuts(digits.size, radix), digits, radix)
}

// allow(deep-input): Each level uses up a cut, and there are fewer than 64.
fn parse_with(cuts: [Cut], digits: [u8], radix: Radix) -> Natural {
  proved require are_right(cuts, radix) and are_digits(digits, radix)
  claim result.value() == spelled(digits, radix)
  decreases cuts.size

  cut = cuts.last() else return parse_run(digits, radix)
  finer = cuts[..cuts.size - 1]
  if digits.size <= cut.low_size { return parse_with(finer, digits, radix) }

  at = digits.size - cut.low_size
  high = parse_with(finer, digits[..at], radix)
  low = parse_with(finer, digits[at..], radix)
  proof split_digits(digits, at, radix)
  match cut.scale {
    :shift(bits) => high.shl(bits).add(low)
    :factor(factor) => high.mul(factor).add(low)
  }
}

// Gathers as many digits as a limb can hold, before each pass over the number.
fn parse_run(digits: [u8], radix: Radix) -> Natural {
  proved require are_digits(digits, radix)
  claim result.value() == spelled(digits, radix)

  largest_scale = u64.max_value() / u64(radix)
  var number = List<u64>(), gathered: u64 = 0, scale: u64 = 1
  for at, byte in digits {
    invariant limbs.value(number) * scale + gathered == spelled(digits[..at], radix)
    invariant gathered < scale

    if scale > largest_scale {
      append_digits(edit number, scale, gathered)
      (gathered, scale) = (0, 1)
    }

    digit = byte.to_digit(radix) else panic("the digits have been checked")
    gathered = gathered * u64(radix) + u64(digit)
    scale *= u64(radix)
  }

  if number.is_empty() { return Natural.from_u64(gathered) }
  append_digits(edit number, scale, gathered)
  Natural.from_limbs(number)
}

fn append_digits(edit number: List<u64>, scale: u64, gathered: u64) {
  claim limbs.value(number) == limbs.value(old number) * scale + gathered

  carry = limbs.scale_and_add(edit number, scale, gathered)
  if carry > 0 { number.push(carry) }
}
