// Conversion to and from text.
part of bigint

// The bytes of a numeral that come after its sign, if it has one.
pub spec fn unsigned(text: [u8]) -> [u8] {
  if text.size > 0 and text[0] is '+' | '-' { text[1..] } else { text }
}

// A numeral is an optional sign, and then at least one digit.
pub spec fn is_numeral(text: [u8], radix: Int) -> Bool {
  unsigned(text).size > 0 and digits.are_digits(unsigned(text), radix)
}

pub spec fn numeral_value(text: [u8], radix: Int) -> Int {
  magnitude = digits.spelled(unsigned(text), radix)
  if text.size > 0 and text[0] == '-' { -magnitude } else { magnitude }
}

// Reads an optional + or -, and then digits in a radix from 2 to 36. Letters may be in either case.
// Spaces, separators and prefixes such as 0x aren't allowed.
pub fn BigInt.parse(text: Str, radix: Int = 10) -> BigInt fails Error {
  claim if not (2 <= radix <= 36) {
    fails :invalid_radix
  } else if is_numeral(text.bytes, radix) {
    succeeds and result.value() == numeral_value(text.bytes, radix)
  } else {
    fails :no_digits or fails :invalid_digit(_)
  }

  if not (2 <= radix <= 36) { fail :invalid_radix }
  negative = text.get(0) == '-'
  start = if negative or text.get(0) == '+' { 1 } else { 0 }
  rest = text.bytes[start..]
  if rest.is_empty() { fail :no_digits }
  if digits.find_invalid(rest, radix) is some(at) { fail :invalid_digit(start + at) }
  with_sign(negative, digits.parse(rest, radix))
}
