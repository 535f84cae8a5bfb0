import ./samples { Sample }

// The plain, comma-grouped and point-grouped texts, in that order.
fn printed(amount: Int, places: Int) -> List<Text> {
  Style.all.map(style => BigInt(amount).format_amount(places, style))
}

test printed {
  -123456780, 2 => ["-1234567.80", "-1,234,567.80", "-1.234.567,80"]
  -5, 2         => ["-0.05", "-0.05", "-0,05"]
  0, 2          => ["0.00", "0.00", "0,00"]
  0, 0          => ["0", "0", "0"]
  12, 2         => ["0.12", "0.12", "0,12"]
  99999, 2      => ["999.99", "999.99", "999,99"]
  100000, 2     => ["1000.00", "1,000.00", "1.000,00"]
  100000, 0     => ["100000", "100,000", "100.000"]
  -100000, 0    => ["-100000", "-100,000", "-100.000"]
  1234567, 6    => ["1.234567", "1.234567", "1,234567"]
}

test "an amount is printed with 0 to 1,000 places, and plainly by default" {
  expect BigInt(-123456780).format_amount(2) == "-1234567.80"
  expect BigInt(7).format_amount(1000) == "0.{"0".repeat(999)}7"
  expect BigInt(7)
    .format_amount(each(Int.min_value(), -1, 1001, Int.max_value())) fails :invalid_places
}

fn with_marks_swapped(text: Str) -> Text {
  text.replace(",", "_").replace(".", ",").replace("_", ".")
}

test "printing an amount agrees with dividing by a power of ten" (sample: Sample, places: u8) {
  unit = BigInt(10).pow(places)
  parts = sample.number().abs().div_rem_truncated(unit)
  sign = if sample.number().sign() < 0 { "-" } else { "" }
  fraction = if places == 0 { "" } else { "." + "{parts.remainder}".pad_start(places, '0') }
  plain = "{sign}{parts.quotient}{fraction}"

  expect sample.number().format_amount(places) == plain
  expect sample.number().format_amount(places, :comma_grouped) == plain.with_commas()
  expect sample.number().format_amount(places, :point_grouped)
    == with_marks_swapped(plain.with_commas())
}
