// Reads and prints amounts. An amount is a BigInt that counts the smallest unit, so with 2 decimal
// places, 1250 is "12.50".
part of bigint

const max_places = 1000

// How an amount is written: 1234.50, 1,234.50 or 1.234,50.
pub table Style | decimal_mark: u8 | group_mark: u8? {
  plain         | '.'              | none
  comma_grouped | '.'              | ','
  point_grouped | ','              | '.'
}

// Writes an amount with exactly this many decimal places, from 0 to 1,000, and a - in front if it's
// negative.
pub fn BigInt.format_amount(self, places: Int, style: Style = :plain) -> Text fails Error {
  if not (0 <= places <= max_places) { fail :invalid_places }

  // Zeros in front fill the places, and leave a digit for the whole part.
  significant = digits.format(@magnitude, 10)
  padded = List.filled(max(0, places + 1 - significant.size), u8('0')) + significant
  point = padded.size - places

  var bytes = with_groups(padded[..point], style)
  if places > 0 {
    bytes.push(style.decimal_mark)
    bytes.extend(padded[point..])
  }

  if @negative { bytes.insert(0, '-') }
  bytes.into_text() else panic("digits and marks are ASCII")
}

// Puts the style's group mark, if it has one, before each three digits, counting from the end.
fn with_groups(whole: [u8], style: Style) -> List<u8> {
  mark = style.group_mark else return copy whole
  var bytes = List<u8>()
  for at, digit in whole {
    if at > 0 and (whole.size - at) % 3 == 0 { bytes.push(mark) }
    bytes.push(digit)
  }

  bytes
}
