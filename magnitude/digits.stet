// Converts between natural numbers and their digits, which are ASCII bytes with the highest first.
//
// A long number is cut in two again and again, so that most of the work is in a few large products
// or divisions.
import ./exponentiation
import ./limbs
import ./long_division
import ./natural { Natural }

pub type Radix = Int where 2 <= it <= 36

// A run of up to this many digits isn't cut any further.
const longest_run = 300

// Each cut halves a number's digits, and a List holds at most 2^48 of them. This limits the depth
// of reading and writing, which use up a cut at each level.
const max_cuts = 48

// What a byte is worth as a digit. One that isn't a digit in any radix gets 36.
pub spec fn worth(byte: u8) -> Int {
  match byte {
    '0'..='9' => byte - '0'
    'a'..='z' => byte - 'a' + 10
    'A'..='Z' => byte - 'A' + 10
    else => 36
  }
}

pub spec fn are_digits(digits: [u8], radix: Int) -> Bool {
  every byte in digits { worth(byte) < radix }
}

pub spec fn are_lower_digits(digits: [u8], radix: Int) -> Bool {
  every byte in digits { worth(byte) < radix and byte is not 'A'..='Z' }
}

// The digits are in lower case, with no zero in front unless it's the only one.
pub spec fn are_canonical(digits: [u8], radix: Int) -> Bool {
  are_lower_digits(digits, radix) and (digits.size == 1 or (digits.size > 1 and digits[0] != '0'))
}

// The number that some digits stand for.
pub spec fn spelled(digits: [u8], radix: Int) -> Int {
  last = digits.last() else return 0
  spelled(digits[..digits.size - 1], radix) * radix + worth(last)
}

proof fn split_digits(digits: [u8], at: Int, radix: Int) {
  require 0 <= at <= digits.size
  claim spelled(digits, radix)
    == spelled(digits[..at], radix) * radix.power(digits.size - at) + spelled(digits[at..], radix)
  decreases digits.size

  if at < digits.size { split_digits(digits[..digits.size - 1], at, radix) }
}

pub proof fn leading_zeros_add_nothing(digits: [u8], zeros: Int) {
  require 0 <= zeros <= digits.size, every at in 0..zeros { digits[at] == '0' }
  claim spelled(digits, 10) == spelled(digits[zeros..], 10)
}

// Each zero at the end of some decimal digits multiplies them by 10.
pub proof fn trailing_zeros_scale(front: [u8], digits: [u8]) {
  require front.is_prefix_of(digits), every at in front.size..digits.size { digits[at] == '0' }
  claim spelled(digits, 10) == spelled(front, 10) * Int(10).power(digits.size - front.size)
  decreases digits.size

  if front.size < digits.size { trailing_zeros_scale(front, digits[..digits.size - 1]) }
}

// A number has only one canonical spelling.
pub proof fn spelling_is_unique(a: [u8], b: [u8], radix: Int) {
  require 2 <= radix <= 36, are_canonical(a, radix), are_canonical(b, radix)
  require spelled(a, radix) == spelled(b, radix)
  claim a == b
  decreases a.size

  spec a_front = a[..a.size - 1]
  spec b_front = b[..b.size - 1]
  if b.size > 1 { is_positive(b_front, radix) }

  // The last digit is the remainder by the radix, and the others spell the quotient.
  prove a[a.size - 1] == b[b.size - 1] and spelled(a_front, radix) == spelled(b_front, radix)
  if a.size > 1 { spelling_is_unique(a_front, b_front, radix) }
}

// The canonical decimal digits of a number that isn't negative.
pub spec fn decimal(n: Int) -> List<u8> {
  claim are_canonical(result, 10) and spelled(result, 10) == max(n, 0)
  claim every byte in result { '0' <= byte <= '9' }
  decreases n

  last = u8('0' + max(n, 0) % 10)
  if n < 10 { [last] } else { decimal(n / 10) + [last] }
}

proof fn is_positive(digits: [u8], radix: Int) {
  require radix >= 2, digits.size > 0, digits[0] != '0'
  claim spelled(digits, radix) > 0
  decreases digits.size

  if digits.size > 1 { is_positive(digits[..digits.size - 1], radix) }
}

// What the digits above a cut are multiplied by. If the radix is a power of two, a shift does that.
type Scale = shift(Size) | factor(Natural)

spec fn Scale.value(self) -> Int {
  match self {
    :shift(bits) => 1 << bits
    :factor(factor) => factor.value()
  }
}

// A place to cut a number, with `low_size` digits below it.
type Cut { low_size: Size, scale: Scale }

spec fn are_right(cuts: [Cut], radix: Int) -> Bool {
  every cut in cuts { cut.scale.value() == radix.power(cut.low_size) }
}

// Returns the cuts for a number with this many digits. The last halves the number, the one before
// it halves each of those halves, and so on.
fn plan_cuts(size: Size, radix: Radix) -> List<Cut> {
  proved require size <= 1 << 48  // No List is longer.
  claim are_right(result, radix) and result.size <= max_cuts

  var cuts = List<Cut>(), low_size = size
  while low_size > longest_run { low_size = (low_size + 1) / 2 }
  while low_size < size {
    invariant are_right(cuts, radix) and (low_size > 0 or size == 0)
    invariant if cuts.last() is some(last) { low_size == 2 * last.low_size }
    invariant cuts.size <= max_cuts and (size == 0 or low_size >= 1 << cuts.size)
    decreases size - low_size

    scale: Scale = if u64(radix).is_power_of_two() {
      bits = u64(radix).trailing_zeros()
      prove radix == 1 << bits by { cases radix }
      proof shift_is_power(bits)
      proof power_of_power(2, bits, low_size)
      :shift(bits * low_size)
    } else if cuts.last() is some(last) and last.scale is :factor(half) {
      proof power_of_sum(radix, last.low_size, last.low_size)
      :factor(half.mul(half))
    } else {
      :factor(exponentiation.pow(Natural.from_u64(u64(radix)), low_size))
    }

    cuts.push(Cut { low_size, scale })
    low_size *= 2
  }

  cuts
}

// Returns the position of the first byte that isn't a digit in this radix.
pub fn find_invalid(digits: [u8], radix: Radix) -> Size? {
  claim (result is none) == are_digits(digits, radix)
  claim if result is some(at) {
    at < digits.size and worth(digits[at]) >= radix and are_digits(digits[..at], radix)
  }

  digits.find_where(byte => byte.to_digit(radix) is none)
}

pub fn parse(digits: [u8], radix: Radix) -> Natural {
  proved require are_digits(digits, radix)
  claim result.value() == spelled(digits, radix)

  parse_with(plan_cuts(digits.size, radix), digits, radix)
}

fn parse_with(cuts: [Cut], digits: [u8], radix: Radix) -> Natural {
  require cuts.size <= max_cuts
  proved require are_right(cuts, radix) and are_digits(digits, radix)
  claim result.value() == spelled(digits, radix)
  decreases cuts.size

  cut = cuts.last() else return parse_run(digits, radix)
  finer = cuts[..cuts.size - 1]
  if digits.size <= cut.low_size { return parse_with(finer, digits, radix) }

  at = digits.size - cut.low_size
  high = parse_with(finer, digits[..at], radix)
  low = parse_with(finer, digits[at..], radix)
  proof split_digits(digits, at, radix)
  match cut.scale {
    :shift(bits) => high.shl(bits).add(low)
    :factor(factor) => high.mul(factor).add(low)
  }
}

// Gathers as many digits as a limb can hold, before each pass over the number.
fn parse_run(digits: [u8], radix: Radix) -> Natural {
  proved require are_digits(digits, radix)
  claim result.value() == spelled(digits, radix)

  largest_scale = u64.max_value() / u64(radix)
  var number = List<u64>(), gathered: u64 = 0, scale: u64 = 1
  for at, byte in digits {
    invariant limbs.value(number) * scale + gathered == spelled(digits[..at], radix)
    invariant gathered < scale

    if scale > largest_scale {
      append_digits(edit number, scale, gathered)
      (gathered, scale) = (0, 1)
    }

    digit = byte.to_digit(radix) else panic("the digits have been checked")
    gathered = gathered * u64(radix) + u64(digit)
    scale *= u64(radix)
  }

  if number.is_empty() { return Natural.from_u64(gathered) }
  append_digits(edit number, scale, gathered)
  Natural.from_limbs(number)
}

fn append_digits(edit number: List<u64>, scale: u64, gathered: u64) {
  claim limbs.value(number) == limbs.value(old number) * scale + gathered

  carry = limbs.scale_and_add(edit number, scale, gathered)
  if carry > 0 { number.push(carry) }
}

// Returns the digits in lower case, with no zeros in front unless the number is 0.
pub fn format(n: Natural, radix: Radix) -> List<u8> {
  claim spelled(result, radix) == n.value() and are_canonical(result, radix)

  group = Group.of(radix)
  var out = List.filled(group.digits_for(n, radix), u8('0'))
  write_with(plan_cuts(out.size, radix), edit out, n, radix, group)

  var zeros = 0
  while zeros < out.size - 1 and out[zeros] == '0' {
    invariant spelled(out[..zeros], radix) == 0

    zeros += 1
  }

  proof split_digits(out, zeros, radix)
  out.remove_range(0, zeros)
  out
}

// As many digits as fit in a limb, and the radix to that power.
type Group { size: Size, scale: u64 } where size <= 64

spec fn Group.is_for(self, radix: Int) -> Bool {
  @size >= 1 and @scale == radix.power(@size) and @scale >= 2
}

fn Group.of(radix: Radix) -> Group {
  claim result.is_for(radix)

  if radix == 10 { return Group { size: 19, scale: 10_000_000_000_000_000_000 } }

  var group = Group { size: 1, scale: u64(radix) }
  for size in 2..64 {
    group = Group { size, scale: group.scale.checked_mul(u64(radix)) else return group }
  }

  group
}

// Returns a number of digits that's enough for n, and not many more.
fn Group.digits_for(self, n: Natural, radix: Radix) -> Int {
  proved require @is_for(radix)
  claim result >= 1 and n.value() < radix.power(result)

  group_bits = Natural.from_u64(@scale).bit_length() - 1
  bits = n.bit_length()
  groups = bits / group_bits + 1
  proof {
    shift_is_power(group_bits)
    power_grows_with_exponent(2, bits, group_bits * groups)
    power_of_power(2, group_bits, groups)
    power_grows_with_base(1 << group_bits, @scale, groups)
    power_of_power(radix, @size, groups)
  }

  @size * groups
}

// Fills `out` with the number's digits, and with zeros in front of them.
fn write_with(cuts: [Cut], edit out: [u8], n: Natural, radix: Radix, group: Group) {
  require cuts.size <= max_cuts
  proved require are_right(cuts, radix) and group.is_for(radix)
  proved require n.value() < radix.power(out.size)
  claim spelled(out, radix) == n.value() and are_lower_digits(out, radix)
  decreases cuts.size

  cut = cuts.last() else return write_run(edit out, n, radix, group)
  finer = cuts[..cuts.size - 1]
  if out.size <= cut.low_size { return write_with(finer, edit out, n, radix, group) }

  at = out.size - cut.low_size
  (high, low) = cut.scale.divide(n)
  proof power_of_sum(radix, at, cut.low_size)
  write_with(finer, edit out[..at], high, radix, group)
  write_with(finer, edit out[at..], low, radix, group)
  proof split_digits(out, at, radix)
}

fn Scale.divide(self, n: Natural) -> (Natural, Natural) {
  proved require @value() > 0
  claim result.0.value() * @value() + result.1.value() == n.value() and result.1.value() < @value()

  match self {
    :shift(bits) => {
      high = n.shr(bits)
      (high, n.sub(high.shl(bits)))
    }
    :factor(factor) => n.div_rem(factor)
  }
}

// Divides off a group of digits in each pass over the number.
fn write_run(edit out: [u8], n: Natural, radix: Radix, group: Group) {
  proved require group.is_for(radix) and n.value() < radix.power(out.size)
  claim spelled(out, radix) == n.value() and are_lower_digits(out, radix)

  var rest = copy n.limbs(), end = out.size
  while end > 0 {
    invariant end <= out.size
      and are_lower_digits(out[end..], radix)
      and limbs.value(rest) < radix.power(end)
    invariant limbs.value(rest) * radix.power(out.size - end) + spelled(out[end..], radix)
      == n.value()
    decreases end

    start = max(0, end - group.size)
    spec before = limbs.value(rest)
    lowest = long_division.divide_by_limb(edit rest, group.scale)
    rest.truncate(limbs.trimmed(rest).size)
    proof power_grows_with_exponent(radix, end - start, group.size)
    proof power_of_sum(radix, start, end - start)
    prove before == limbs.value(rest) * radix.power(end - start) + lowest

    // Decimal gets its own copy of the loop, since dividing by a constant is much quicker.
    if radix == 10 {
      write_limb(edit out[start..end], lowest, 10)
    } else {
      write_limb(edit out[start..end], lowest, radix)
    }

    proof split_digits(out[start..], end - start, radix)
    proof power_of_sum(radix, end - start, out.size - end)
    end = start
  }
}

inline fn write_limb(edit out: [u8], limb: u64, radix: Radix) {
  proved require limb < radix.power(out.size)
  claim spelled(out, radix) == limb and are_lower_digits(out, radix)

  var rest = limb
  for at in reverse 0..out.size {
    invariant rest * radix.power(out.size - at) + spelled(out[at..], radix) == limb

    digit = u8(rest % u64(radix))
    out[at] = if digit < 10 { '0' + digit } else { 'a' + (digit - 10) }
    rest /= u64(radix)
    proof split_digits(out[at..], 1, radix)
  }
}
