// Reads and prints amounts. An amount is a BigInt that counts the smallest unit, so with 2 decimal
// places, 1250 is "12.50".
part of bigint

const max_places = 1000
const decimal_digits = ascii_set("0123456789")

// How an amount is written: 1234.50, 1,234.50 or 1.234,50.
pub table Style | decimal_mark: u8 | group_mark: u8? {
  plain         | '.'              | none
  comma_grouped | '.'              | ','
  point_grouped | ','              | '.'
}

// Reads an optional + or -, a whole part, and optionally the style's decimal mark and some digits.
// Nothing is rounded, so any digits beyond the places, which are from 0 to 1,000, have to be zeros.
pub fn BigInt.parse_amount(text: Str, places: Int, style: Style = :plain) -> BigInt fails Error {
  if not (0 <= places <= max_places) { fail :invalid_places }
  negative = text.get(0) == '-'
  start = if negative or text.get(0) == '+' { 1 } else { 0 }
  rest = text.bytes[start..]
  if rest.is_empty() { fail :no_digits }

  match scan_amount(rest, style) {
    :malformed(at) => fail :malformed(start + at)
    :whole_part_ends(point) => {
      fraction = rest[min(point + 1, rest.size)..]
      with_sign(negative, count_units(rest[..point], fraction, places) else fail :inexact)
    }
  }
}

type Scan = whole_part_ends(Size) | malformed(Size)

// Checks the form of an amount that has no sign.
fn scan_amount(text: [u8], style: Style) -> Scan {
  var point = text.skip(0, decimal_digits)
  if point == 0 { return :malformed(0) }

  if point <= 3 and text[0] != '0' {
    while point < text.size and text[point] == style.group_mark {
      end = text.skip(point + 1, decimal_digits)
      if end != point + 4 { return :malformed(min(end, point + 4)) }
      point = end
    }
  }

  if point < text.size {
    if text[point] != style.decimal_mark { return :malformed(point) }
    end = text.skip(point + 1, decimal_digits)
    if end == point + 1 or end < text.size { return :malformed(end) }
  }

  :whole_part_ends(point)
}

// Returns how many of the smallest unit an amount's two parts make, if that's a whole number.
fn count_units(whole: [u8], fraction: [u8], places: Size) -> Natural? {
  kept = fraction.first_items(places)
  if fraction[kept.size..].any(digit => digit != '0') { return none }

  var units = whole.filter(byte => byte.is_digit())
  units.extend(kept)
  units.grow_by(places - kept.size, '0')
  digits.parse(units, 10)
}

// Writes an amount with exactly this many decimal places, from 0 to 1,000, and a - in front if it's
// negative.
pub fn BigInt.format_amount(self, places: Int, style: Style = :plain) -> Text fails Error {
  if not (0 <= places <= max_places) { fail :invalid_places }

  // Zeros in front fill the places, and leave a digit for the whole part.
  significant = digits.format(@magnitude, 10)
  padded = List.filled(max(0, places + 1 - significant.size), u8('0')) + significant
  point = padded.size - places

  var bytes = with_groups(padded[..point], style)
  if places > 0 {
    bytes.push(style.decimal_mark)
    bytes.extend(padded[point..])
  }

  if @negative { bytes.insert(0, '-') }
  bytes.into_text() else panic("digits and marks are ASCII")
}

// Puts the style's group mark, if it has one, before each three digits, counting from the end.
fn with_groups(whole: [u8], style: Style) -> List<u8> {
  mark = style.group_mark else return copy whole
  var bytes = List<u8>()
  for at, digit in whole {
    if at > 0 and (whole.size - at) % 3 == 0 { bytes.push(mark) }
    bytes.push(digit)
  }

  bytes
}
