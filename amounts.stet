// Reads and prints amounts. An amount is a BigInt that counts the smallest unit, so with 2 decimal
// places, 1250 is "12.50".
part of bigint

const max_places = 1000
const decimal_digits = ascii_set("0123456789")

// How an amount is written: 1234.50, 1,234.50 or 1.234,50.
pub table Style | decimal_mark: u8 | group_mark: u8? {
  plain         | '.'              | none
  comma_grouped | '.'              | ','
  point_grouped | ','              | '.'
}

// Where the whole part of an amount with no sign ends.
pub spec fn point_of(text: [u8], style: Style) -> Int {
  text.find_where(byte => byte == style.decimal_mark) else text.size
}

pub spec fn whole_part(text: [u8], style: Style) -> [u8] { text[..point_of(text, style)] }

pub spec fn fraction_part(text: [u8], style: Style) -> [u8] {
  text[min(point_of(text, style) + 1, text.size)..]
}

// One to three digits that don't begin with 0, and then groups of three, each after a group mark.
pub spec fn is_grouped(whole: [u8], style: Style) -> Bool {
  whole.size % 4 != 0 and whole[0] != '0' and every at, byte in whole {
    if (whole.size - at) % 4 == 0 { byte == style.group_mark } else { byte.is_digit() }
  }
}

pub spec fn is_whole_part(whole: [u8], style: Style) -> Bool {
  (whole.size > 0 and digits.are_digits(whole, 10)) or is_grouped(whole, style)
}

// A whole part, and then optionally the decimal mark and at least one digit.
pub spec fn is_unsigned_amount(text: [u8], style: Style) -> Bool {
  is_whole_part(whole_part(text, style), style)
    and point_of(text, style) != text.size - 1
    and digits.are_digits(fraction_part(text, style), 10)
}

pub spec fn is_amount(text: [u8], style: Style) -> Bool {
  is_unsigned_amount(unsigned(text), style)
}

// Bytes of any length, where a `[u8]` would only range over those that fit in a List.
pub spec data AnyText { bytes: List<u8> }

// Some amount with no sign begins with these bytes.
pub spec fn can_begin_amount(front: [u8], style: Style) -> Bool {
  any text: AnyText {
    front.is_prefix_of(text.bytes) and is_unsigned_amount(text.bytes, style)
  }
}

// This is the offset of the first byte that can't follow what's before it, or the text's size if
// there's no such byte.
pub spec fn goes_wrong_at(text: [u8], at: Int, style: Style) -> Bool {
  0 <= at <= text.size
    and can_begin_amount(text[..at], style)
    and (at == text.size or not can_begin_amount(text[..at + 1], style))
}

// What a whole part and a fraction spell, if their marks are ignored.
pub spec fn spelled_without_marks(whole: [u8], fraction: [u8]) -> Int {
  digits.spelled(whole.filter(byte => byte.is_digit()) + fraction, 10)
}

// The amount is exactly this many units of 10^-places.
pub spec fn is_worth(text: [u8], units: Int, places: Int, style: Style) -> Bool {
  fraction = fraction_part(unsigned(text), style)
  written = spelled_without_marks(whole_part(unsigned(text), style), fraction)
  units * Int(10).power(fraction.size)
    == (if text.size > 0 and text[0] == '-' { -written } else { written }) * Int(10).power(places)
}

pub spec fn fits_places(fraction: [u8], places: Int) -> Bool {
  every at, digit in fraction { at < places or digit == '0' }
}

// Reads an optional + or -, a whole part, and optionally the style's decimal mark and some digits.
// Nothing is rounded, so any digits beyond the places, which are from 0 to 1,000, have to be zeros.
pub fn BigInt.parse_amount(text: Str, places: Int, style: Style = :plain) -> BigInt fails Error {
  spec sign_size = text.size - unsigned(text.bytes).size
  claim if not (0 <= places <= 1000) {
    fails :invalid_places
  } else if unsigned(text.bytes).size == 0 {
    fails :no_digits
  } else if not is_amount(text.bytes, style) {
    fails :malformed(at) and goes_wrong_at(unsigned(text.bytes), at - sign_size, style)
  } else if not fits_places(fraction_part(unsigned(text.bytes), style), places) {
    fails :inexact
  } else {
    succeeds and is_worth(text.bytes, result.value(), places, style)
  }

  if not (0 <= places <= max_places) { fail :invalid_places }
  negative = text.get(0) == '-'
  start = if negative or text.get(0) == '+' { 1 } else { 0 }
  rest = text.bytes[start..]
  if rest.is_empty() { fail :no_digits }

  match scan_amount(rest, style) {
    :malformed(at) => fail :malformed(start + at)
    :whole_part_ends(point) => {
      fraction = rest[min(point + 1, rest.size)..]
      with_sign(negative, count_units(rest[..point], fraction, places) else fail :inexact)
    }
  }
}

type Scan = whole_part_ends(Size) | malformed(Size)

// Checks the form of an amount that has no sign.
fn scan_amount(text: [u8], style: Style) -> Scan {
  claim if result is :whole_part_ends(point) {
    is_unsigned_amount(text, style) and point == point_of(text, style)
  }

  claim if result is :malformed(at) {
    not is_unsigned_amount(text, style) and goes_wrong_at(text, at, style)
  }

  var point = text.skip(0, decimal_digits)
  if point == 0 {
    proof needs_a_first_digit(text, style)
    return :malformed(0)
  }

  if point <= 3 and text[0] != '0' {
    while point < text.size and text[point] == style.group_mark {
      invariant point <= text.size and is_grouped(text[..point], style)
      invariant point == text.size or not text[point].is_digit()
      decreases text.size - point

      end = text.skip(point + 1, decimal_digits)
      if end != point + 4 {
        proof group_goes_wrong(text, point, min(end, point + 4), style)
        return :malformed(min(end, point + 4))
      }

      point = end
    }
  }

  if point < text.size {
    if text[point] != style.decimal_mark {
      proof mark_goes_wrong(text, point, style)
      return :malformed(point)
    }

    end = text.skip(point + 1, decimal_digits)
    if end == point + 1 or end < text.size {
      proof fraction_goes_wrong(text, point, end, style)
      return :malformed(end)
    }
  }

  :whole_part_ends(point)
}

// Returns how many of the smallest unit an amount's two parts make, if that's a whole number.
fn count_units(whole: [u8], fraction: [u8], places: Size) -> Natural? {
  proved require digits.are_digits(fraction, 10)
  claim (result is not none) == fits_places(fraction, places)
  claim if result is some(count) {
    count.value() * Int(10).power(fraction.size)
      == spelled_without_marks(whole, fraction) * Int(10).power(places)
  }

  kept = fraction.first_items(places)
  if fraction[kept.size..].any(digit => digit != '0') { return none }

  var units = whole.filter(byte => byte.is_digit())
  spec written = units + fraction
  units.extend(kept)
  spec shared = units
  units.grow_by(places - kept.size, '0')
  proof digits.trailing_zeros_scale(shared, units)
  proof digits.trailing_zeros_scale(shared, written)
  proof power_of_sum(10, kept.size, places - kept.size)
  proof power_of_sum(10, kept.size, fraction.size - kept.size)
  digits.parse(units, 10)
}

// The whole part has no needless zeros, and is grouped if the style and its length call for that.
pub spec fn is_printed_whole(whole: [u8], style: Style) -> Bool {
  is_whole_part(whole, style)
    and (whole.size == 1 or whole[0] != '0')
    and (whole.size <= 3 or style == :plain or is_grouped(whole, style))
}

// The text spells n units with exactly this many places, no +, and a - just if n is negative.
pub spec fn is_printed_amount(text: [u8], n: Int, places: Int, style: Style) -> Bool {
  is_amount(text, style)
    and is_worth(text, n, places, style)
    and (if n < 0 { text[0] == '-' } else { text[0].is_digit() })
    and is_printed_whole(whole_part(unsigned(text), style), style)
    and fraction_part(unsigned(text), style).size == places
}

// Writes an amount with exactly this many decimal places, from 0 to 1,000, and a - in front if it's
// negative.
pub fn BigInt.format_amount(self, places: Int, style: Style = :plain) -> Text fails Error {
  claim if 0 <= places <= 1000 {
    succeeds and is_printed_amount(result.bytes, @value(), places, style)
  } else {
    fails :invalid_places
  }

  if not (0 <= places <= max_places) { fail :invalid_places }

  // Zeros in front fill the places, and leave a digit for the whole part.
  significant = digits.format(@magnitude, 10)
  zeros = max(0, places + 1 - significant.size)
  padded = List.filled(zeros, u8('0')) + significant
  point = padded.size - places

  proof digits.leading_zeros_add_nothing(padded, zeros)
  prove digits.spelled(padded, 10) == @magnitude.value()
  var bytes = with_groups(padded[..point], style)
  spec whole = bytes
  if places > 0 {
    bytes.push(style.decimal_mark)
    bytes.extend(padded[point..])
  }

  spec body = bytes
  prove whole_part(body, style) == whole and fraction_part(body, style) == padded[point..]
  if @negative { bytes.insert(0, '-') }
  prove unsigned(bytes) == body
  prove is_printed_amount(bytes, @value(), places, style)
  bytes.into_text() else panic("digits and marks are ASCII")
}

// Puts the style's group mark, if it has one, before each three digits, counting from the end.
fn with_groups(whole: [u8], style: Style) -> List<u8> {
  proved require digits.are_canonical(whole, 10)
  claim is_printed_whole(result, style) and result.filter(byte => byte.is_digit()) == whole

  mark = style.group_mark else return copy whole
  var bytes = List<u8>()
  spec missing = 2 - (whole.size - 1) % 3  // The first group is this many digits short of three.
  for at, digit in whole {
    invariant if at == 0 {
      bytes.size == 0
    } else {
      bytes.size == at + (at + missing - 1) / 3 and bytes[0] == whole[0]
    }

    invariant every i, byte in bytes {
      if (i + missing) % 4 == 3 { byte == mark } else { byte.is_digit() }
    }

    if at > 0 and (whole.size - at) % 3 == 0 { bytes.push(mark) }
    bytes.push(digit)
  }

  bytes
}
