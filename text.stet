// Conversion to and from text.
part of bigint

// The bytes of a numeral that come after its sign, if it has one.
pub spec fn unsigned(text: [u8]) -> [u8] {
  if text.size > 0 and text[0] is '+' | '-' { text[1..] } else { text }
}

// A numeral is an optional sign, and then at least one digit.
pub spec fn is_numeral(text: [u8], radix: Int) -> Bool {
  unsigned(text).size > 0 and digits.are_digits(unsigned(text), radix)
}

pub spec fn numeral_value(text: [u8], radix: Int) -> Int {
  magnitude = digits.spelled(unsigned(text), radix)
  if text.size > 0 and text[0] == '-' { -magnitude } else { magnitude }
}

// The byte at this offset comes after any sign and isn't a digit, and all that's between them is.
pub spec fn is_first_bad_byte(text: [u8], at: Int, radix: Int) -> Bool {
  start = text.size - unsigned(text).size
  start <= at < text.size
    and digits.are_digits(text[start..at], radix)
    and digits.worth(text[at]) >= radix
}

// The text spells n in the one way that's printed: a - just if n is negative, and then digits in
// lower case with no needless zeros. So it's never "-0", "+5", "007" or "FF".
pub spec fn is_printed_form(text: [u8], n: Int, radix: Int) -> Bool {
  start = if n < 0 { 1 } else { 0 }
  text.size > start
    and (text[0] == '-') == (n < 0)
    and digits.are_canonical(text[start..], radix)
    and digits.spelled(text[start..], radix) == max(n, -n)
}

// That leaves no choice, so the claims below fix every byte that's printed.
pub proof fn printed_form_is_unique(a: [u8], b: [u8], n: Int, radix: Int) {
  require 2 <= radix <= 36, is_printed_form(a, n, radix), is_printed_form(b, n, radix)
  claim a == b

  spec start = if n < 0 { 1 } else { 0 }
  digits.spelling_is_unique(a[start..], b[start..], radix)
}

// Reads an optional + or -, and then digits in a radix from 2 to 36. Letters may be in either case.
// Spaces, separators and prefixes such as 0x aren't allowed.
pub fn BigInt.parse(text: Str, radix: Int = 10) -> BigInt fails Error {
  claim if not (2 <= radix <= 36) {
    fails :invalid_radix
  } else if is_numeral(text.bytes, radix) {
    succeeds and result.value() == numeral_value(text.bytes, radix)
  } else if unsigned(text.bytes).size == 0 {
    fails :no_digits
  } else {
    fails :invalid_digit(at) and is_first_bad_byte(text.bytes, at, radix)
  }

  if not (2 <= radix <= 36) { fail :invalid_radix }
  negative = text.get(0) == '-'
  start = if negative or text.get(0) == '+' { 1 } else { 0 }
  rest = text.bytes[start..]
  if rest.is_empty() { fail :no_digits }
  if digits.find_invalid(rest, radix) is some(at) { fail :invalid_digit(start + at) }
  with_sign(negative, digits.parse(rest, radix))
}

// Writes the number in a radix from 2 to 36, with lower-case letters, no prefix, and a - in front
// if it's negative. For decimal, "{n}" does the same.
pub fn BigInt.to_radix(self, radix: Int) -> Text fails Error {
  claim if 2 <= radix <= 36 {
    succeeds and is_printed_form(result.bytes, @value(), radix)
  } else {
    fails :invalid_radix
  }

  if not (2 <= radix <= 36) { fail :invalid_radix }
  @numeral(radix)
}

BigInt is Shown {
  fn text(self) -> Text {
    claim is_printed_form(result.bytes, @value(), 10)

    // The proof that a number reads back from JSON needs the same fact in terms of `printed`.
    claim result.bytes == @printed() by {
      printed_form_is_unique(result.bytes, @printed(), @value(), 10)
    }

    @numeral(10)
  }
}

// Formats such as JSON write a BigInt as its decimal text, so that no reader rounds it.
pub BigInt is FromText {
  // JSON also gives `read` a number without quotes, just as it's spelled. So none is rounded, and a
  // fraction or an exponent is refused.
  is_number = true

  // A proof that a number reads back from a format goes by this.
  spec fn printed(self) -> List<u8> {
    claim is_printed_form(result, @value(), 10)
    claim is_utf8(result) by { utf8_ascii(result) }

    if @negative { ['-'] + digits.decimal(-@value()) } else { digits.decimal(@value()) }
  }

  fn read(text: Str) -> BigInt? {
    claim (result is not none) == is_numeral(text.bytes, 10)
    claim if result is some(n) { n.value() == numeral_value(text.bytes, 10) }
    claim every n: BigInt {
      if text.bytes == n.printed() { result == n }
    } by {
      if result is some(found) { equality_is_by_value(found, n) }
    }

    BigInt.parse(text) catch _ { none }
  }
}

fn BigInt.numeral(self, radix: digits.Radix) -> Text {
  claim is_printed_form(result.bytes, @value(), radix)

  var bytes = digits.format(@magnitude, radix)
  if @negative { bytes.insert(0, '-') }
  bytes.into_text() else panic("digits are ASCII")
}
