// Lemmas for amounts.stet.
part of bigint

// To show where a text goes wrong, finish what's before that offset, and rule out what's there.
proof fn goes_wrong(text: [u8], at: Int, ending: [u8], style: Style) {
  require 0 <= at <= text.size, is_unsigned_amount(text[..at] + ending, style)
  require at == text.size or not can_begin_amount(text[..at + 1], style)
  claim goes_wrong_at(text, at, style)

  // This is the amount that begins with what's before the offset.
  spec finished = AnyText { bytes: text[..at] + ending }
  prove text[..at].is_prefix_of(finished.bytes) and is_unsigned_amount(finished.bytes, style)
}

proof fn needs_a_first_digit(text: [u8], style: Style) {
  require text.size == 0 or not text[0].is_digit()
  claim goes_wrong_at(text, 0, style)

  goes_wrong(text, 0, ['0'], style)
}

// The group after the mark at `mark` is cut short at `at`, or has a fourth digit there.
proof fn group_goes_wrong(text: [u8], mark: Int, at: Int, style: Style) {
  require 0 <= mark < at <= min(mark + 4, text.size)
  require is_grouped(text[..mark], style), text[mark] == style.group_mark
  require every i in mark + 1..at { text[i].is_digit() }
  require (at == mark + 4) == (at < text.size and text[at].is_digit())
  claim goes_wrong_at(text, at, style)

  spec zeros = repeated_byte('0', mark + 4 - at)
  prove point_of(text[..at] + zeros, style) == mark + 4
  goes_wrong(text, at, zeros, style)  // Zeros would finish the group.
}

// The whole part is followed by something other than a mark that could stand there.
proof fn mark_goes_wrong(text: [u8], at: Int, style: Style) {
  require 0 <= at < text.size, is_whole_part(text[..at], style)
  require not text[at].is_digit(), text[at] != style.decimal_mark
  require text[at] != style.group_mark or not is_grouped(text[..at], style)
  claim goes_wrong_at(text, at, style)

  prove point_of(text[..at], style) == at

  goes_wrong(text, at, [], style)  // The whole part is an amount already.
}

proof fn fraction_goes_wrong(text: [u8], point: Int, at: Int, style: Style) {
  require 0 <= point < at <= text.size
  require is_whole_part(text[..point], style), text[point] == style.decimal_mark
  require every i in point + 1..at { text[i].is_digit() }
  require at == text.size or not text[at].is_digit()
  claim goes_wrong_at(text, at, style)

  prove point_of(text[..at] + ['0'], style) == point

  goes_wrong(text, at, ['0'], style)  // One more digit would finish the fraction.
}
