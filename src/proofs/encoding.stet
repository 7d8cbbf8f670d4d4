// Lemmas for encoding.stet.
part of encoding

proof fn part_is_checked(stored: [u8], from: Int, to: Int) {
  require 0 <= from <= to <= stored.size
  require if is_utf8(stored) {
    not is_continuation_byte(stored, from) and not is_continuation_byte(stored, to)
  }

  claim is_checked(is_utf8(stored[from..to]), stored, from, to)

  if is_utf8(stored[from..to]) { has_only_characters(stored, from, to) }
}

proof fn has_only_characters(stored: [u8], from: Int, to: Int) {
  require 0 <= from <= to <= stored.size, is_utf8(stored[from..to])
  decreases to - from
  claim every at in from..to { is_in_character(stored, at) }

  if from < to {
    has_only_characters(stored, from + utf8_width(stored[from]), to)
  }
}

// A byte that continues a character is at most three from its first.
proof fn has_no_long_tail(stored: [u8], at: Int) {
  require is_utf8(stored)
  claim if is_continuation_byte(stored, at) {
    any start in max(at - 3, 0)..at { not is_continuation_byte(stored, start) }
  }

  has_only_characters(stored, 0, stored.size)
}

// The window inside a read is the file's once it's plain, and the check has covered it.
pub proof fn window_is_known(
  read: [u8],
  plain: [u8],
  offset: Int,
  is_last: Bool,
  passed: Bool,
  window: Window,
  file: File,
) {
  spec from = if offset == 0 { 0 } else { overhang }
  spec to = if is_last { read.size } else { read.size - overhang }

  require is_read_of(read, offset, is_last, file.as_stored)
  require plain_text.is_plain_of(file.bytes, file.as_stored), plain_text.is_plain_of(plain, read)
  require is_checked(passed, file.as_stored, offset + from, offset + to)
  require window.offset == offset + from,
    from <= max(from, to) <= plain.size,
    window.bytes == plain[from..max(from, to)]

  claim window.is_in(file)
  claim is_checked(passed, file.as_stored, window.offset, window.offset + window.end)
}
