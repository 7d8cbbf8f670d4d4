// Lemmas for encoding.stet.
part of encoding

proof fn part_is_checked(stored: [u8], from: Int, to: Int) {
  require 0 <= from <= to <= stored.size
  require if is_utf8(stored) {
    not is_continuation_byte(stored, from) and not is_continuation_byte(stored, to)
  }

  claim is_checked(is_utf8(stored[from..to]), stored, from, to)

  if is_utf8(stored[from..to]) { has_only_characters(stored, from, to) }
}

proof fn has_only_characters(stored: [u8], from: Int, to: Int) {
  require 0 <= from <= to <= stored.size, is_utf8(stored[from..to])
  decreases to - from
  claim every at in from..to { is_in_character(stored, at) }

  if from < to {
    has_only_characters(stored, from + utf8_width(stored[from]), to)
  }
}

// A byte that continues a character is at most three from its first.
proof fn has_no_long_tail(stored: [u8], at: Int) {
  require is_utf8(stored)
  claim if is_continuation_byte(stored, at) {
    any start in max(at - 3, 0)..at { not is_continuation_byte(stored, start) }
  }

  has_only_characters(stored, 0, stored.size)
}
