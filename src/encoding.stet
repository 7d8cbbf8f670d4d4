// Finds where UTF-8's characters begin, and checks that a file is UTF-8, one read at a time.
part proofs/encoding

import ./mentions { File }

// How far a character may reach beyond a byte of it.
pub const overhang = 3

// Returns a point that's inside no character, at most three bytes on from `at`.
pub fn next_boundary(text: [u8], at: Size) -> Size {
  require at <= text.size
  claim at <= result <= min(at + 3, text.size)
  claim every earlier in at..result { is_continuation_byte(text, earlier) }
  claim result == at + 3 or not is_continuation_byte(text, result)

  next = text[at..].first_items(3)
  at + (next.find_where(byte => byte is not 0x80..=0xBF) else next.size)
}

// Whether the byte at that point is part of a whole and well-formed character.
spec fn is_in_character(stored: [u8], at: Int) -> Bool {
  any start in max(at - overhang, 0)..min(at + 1, stored.size) {
    utf8_whole(stored, start) and at < start + utf8_width(stored[start])
  }
}

// Whether a check of `from..to` was right. It may also have seen a bad byte outside that part.
pub spec fn is_checked(passed: Bool, stored: [u8], from: Int, to: Int) -> Bool {
  opaque

  if passed {
    every at in from..to { is_in_character(stored, at) }
  } else {
    not is_utf8(stored)
  }
}

// Whether the bytes are that part of the file, and end it if `is_last`.
pub spec fn is_read_of(read: [u8], offset: Int, is_last: Bool, stored: [u8]) -> Bool {
  end = offset + read.size
  0 <= offset
    and end <= stored.size
    and stored[offset..end] == read
    and (not is_last or end == stored.size)
}

// Checks the part of a read that `Window.inside` keeps, so a character that it cuts doesn't count.
pub fn is_utf8_inside(read: [u8], offset: Size, is_last: Bool) -> Bool {
  claim every file: File {
    if is_read_of(read, offset, is_last, file.as_stored) {
      is_checked(
        result,
        file.as_stored,
        if offset == 0 { 0 } else { offset + overhang },
        offset + if is_last { read.size } else { read.size - overhang },
      )
    }
  }

  from = if offset == 0 { 0 } else { next_boundary(read, 0) }
  to = if is_last { read.size } else { next_boundary(read, max(read.size - overhang, from)) }
  prove every file: File {
    if is_read_of(read, offset, is_last, file.as_stored) {
      is_checked(is_utf8(read[from..to]), file.as_stored, offset + from, offset + to)
    }
  } by {
    if is_utf8(file.as_stored) { has_no_long_tail(file.as_stored, offset + from) }

    part_is_checked(file.as_stored, offset + from, offset + to)
  }

  read[from..to].utf8() is not none
}
