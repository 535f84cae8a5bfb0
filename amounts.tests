import ./samples { Sample }

// The plain, comma-grouped and point-grouped texts, in that order.
fn printed(amount: Int, places: Int) -> List<Text> {
  Style.all.map(style => BigInt(amount).format_amount(places, style))
}

test printed {
  -123456780, 2 => ["-1234567.80", "-1,234,567.80", "-1.234.567,80"]
  -5, 2         => ["-0.05", "-0.05", "-0,05"]
  0, 2          => ["0.00", "0.00", "0,00"]
  0, 0          => ["0", "0", "0"]
  12, 2         => ["0.12", "0.12", "0,12"]
  99999, 2      => ["999.99", "999.99", "999,99"]
  100000, 2     => ["1000.00", "1,000.00", "1.000,00"]
  100000, 0     => ["100000", "100,000", "100.000"]
  -100000, 0    => ["-100000", "-100,000", "-100.000"]
  1234567, 6    => ["1.234567", "1.234567", "1,234567"]
}

test "an amount is printed with 0 to 1,000 places, and plainly by default" {
  expect BigInt(-123456780).format_amount(2) == "-1234567.80"
  expect BigInt(7).format_amount(1000) == "0.{"0".repeat(999)}7"
  expect BigInt(7)
    .format_amount(each(Int.min_value(), -1, 1001, Int.max_value())) fails :invalid_places
}

fn with_marks_swapped(text: Str) -> Text {
  text.split(',').map(part => part.replace(".", ",")).join(".")
}

test "printing an amount agrees with dividing by a power of ten" (sample: Sample, places: u8) {
  unit = BigInt(10).pow(places)
  parts = sample.number().abs().div_rem_truncated(unit)
  sign = if sample.number().sign() < 0 { "-" } else { "" }
  fraction = if places == 0 { "" } else { "." + "{parts.remainder}".pad_start(places, '0') }
  plain = "{sign}{parts.quotient}{fraction}"

  expect sample.number().format_amount(places) == plain
  expect sample.number().format_amount(places, :comma_grouped) == plain.with_commas()
  expect sample.number().format_amount(places, :point_grouped)
    == with_marks_swapped(plain.with_commas())
}

fn units(text: Str, places: Int, style: Style) -> Int {
  BigInt.parse_amount(text, places, style).to_int()
}

test units {
  "12.5", 2, :plain                => 1250
  "+012.500", 2, :plain            => 1250
  "-0.05", 2, :plain               => -5
  "12.0", 0, :plain                => 12
  "12", 2, :plain                  => 1200
  "1,234,567.8", 2, :comma_grouped => 123456780
  "1234567.8", 2, :comma_grouped   => 123456780
  "1.234.567,8", 2, :point_grouped => 123456780
  "1.234", 3, :comma_grouped       => 1234
  "1.234", 3, :point_grouped       => 1234000
}

test "an amount is read at any size, and plainly by default" {
  expect BigInt.parse_amount("-0.00", 2) == BigInt(0)
  expect BigInt.parse_amount("340282366920938463463.374607431768211457", 18)
    == BigInt(1).shl(128).add(BigInt(1))
  expect BigInt.parse_amount("7", 1000) == BigInt(7).mul(BigInt(10).pow(1000))
  expect BigInt.parse_amount("0.{"0".repeat(999)}7{"0".repeat(2000)}", 1000) == BigInt(7)
}

fn refusal(text: Str, style: Style) -> Error? {
  _ = BigInt.parse_amount(text, 2, style) catch e { return e }
  none
}

test refusal {
  "12.505", :plain           => :inexact
  "12.500001", :plain        => :inexact
  "", :plain                 => :no_digits
  "-", :plain                => :no_digits
  "+", :plain                => :no_digits
  "12.505x", :plain          => :malformed(6)
  "1,234", :plain            => :malformed(1)
  ".5", :plain               => :malformed(0)
  "5.", :plain               => :malformed(2)
  "1e2", :plain              => :malformed(1)
  "-1.5€", :plain            => :malformed(4)
  "12,50", :comma_grouped    => :malformed(5)
  "0,125", :comma_grouped    => :malformed(1)
  "1234,567", :comma_grouped => :malformed(4)
  "1,2345", :comma_grouped   => :malformed(5)
  "12.50", :point_grouped    => :malformed(5)
}

test "places that are out of range are reported before the text is looked at" {
  places = each(Int.min_value(), -1, 1001, Int.max_value())
  expect BigInt.parse_amount(each("", "x", "1", "0.5"), places) fails :invalid_places
}

test "what's printed as an amount reads back" (size: u8, seed: Int, places: u8, style: Style) {
  amount = samples.of_size(size / 4, seed).number()
  expect BigInt.parse_amount(amount.format_amount(places, style), places, style) == amount
}

// The model reads with 2 places, by cutting the text at its marks.
fn model(text: Str, style: Style) -> Int fails Error {
  if text is "" | "+" | "-" { fail :no_digits }
  if not is_well_formed(text, style) {
    for at in 0..text.size {
      if not can_be_finished(text[..at + 1], style) { fail :malformed(at) }
    }

    fail :malformed(text.size)
  }

  (whole, fraction) = with_point(text, style).replace(",", "").cut('.')
  decimals = (fraction else "").trim_end_chars("0")
  if decimals.size > 2 { fail :inexact }
  "{whole}{decimals.pad_end(2, '0')}".to_int() else panic("the model's texts are short")
}

fn with_point(text: Str, style: Style) -> Text {
  if style == :point_grouped { with_marks_swapped(text) } else { text }
}

fn is_well_formed(text: Str, style: Style) -> Bool {
  (whole, fraction) = with_point(text.strip_prefix("+") else text.trim_prefix("-"), style).cut('.')
  groups = whole.split(',').list()
  is_in_threes =
    groups[0].size <= 3 and not whole.starts_with("0") and groups[1..].all(group => group.size == 3)

  groups.all(is_digits)
    and is_digits(fraction else "0")
    and (groups.size == 1 or (style != :plain and is_in_threes))
}

fn is_digits(text: Str) -> Bool { text.size > 0 and text.bytes.all(byte => byte.is_digit()) }

fn can_be_finished(text: Str, style: Style) -> Bool {
  ["", "1", "11", "111"].any(ending => is_well_formed(text + ending, style))
}

fn agrees_with_model(text: Str, style: Style) -> Bool {
  expected = model(text, style) catch e { return refusal(text, style) == e }
  units(text, 2, style) == expected
}

// Only a text that could still be an amount is made longer, which lets this reach a second group.
test "reading agrees with the model on every short text" {
  style = each(Style.all)
  var texts: List<Text> = [""]
  while texts.pop() is some(text) {
    for ending in ["", "0", "7", ",", ".", "-", "+", "x", "x7"] {
      expect agrees_with_model(text + ending, style)
    }

    if text.size < 6 or (text.size < 10 and (text.starts_with("7,") or text.starts_with("-7."))) {
      longer = ["0", "7", ",", ".", "-", "+"].map(ending => text + ending)
      texts.append(longer.filter(next => can_be_finished(next, style)))
    }
  }
}

test "each ASCII character is read as the model reads it, wherever it stands" {
  style = each(Style.all)
  valid = BigInt(-1234560).format_amount(2, style) + "0"
  for at in 0..valid.size {
    for code in 0..128 {
      expect agrees_with_model("{valid[..at]}{Char(u8(code))}{valid[at + 1..]}", style)
    }
  }
}
