// Checks that a file is UTF-8, one read at a time. That has to come before the bytes are made
// plain.
import ./characters { next_boundary }
import ./spaces { overhang }

// Whether the byte in that place is part of a whole and well-formed character.
spec fn is_in_character(stored: [u8], at: Int) -> Bool {
  any start in max(at - overhang, 0)..min(at + 1, stored.size) {
    utf8_whole(stored, start) and at < start + utf8_width(stored[start])
  }
}

// Whether a check of `from..to` was right. It may also have seen a bad byte outside that part.
pub spec fn is_checked(passed: Bool, stored: [u8], from: Int, to: Int) -> Bool {
  if passed {
    every at in from..to { is_in_character(stored, at) }
  } else {
    not is_utf8(stored)
  }
}

// Checks the part of a read that `Window.inside` keeps, so a character that it cuts doesn't count.
pub fn is_utf8_inside(read: [u8], offset: Size, is_last: Bool) -> Bool {
  claim every stored: List<u8> {
    end = offset + read.size
    if end <= stored.size and stored[offset..end] == read and (not is_last or end == stored.size) {
      is_checked(
        result,
        stored,
        if offset == 0 { 0 } else { offset + overhang },
        if is_last { end } else { end - overhang },
      )
    }
  }

  from = if offset == 0 { 0 } else { next_boundary(read, 0) }
  to = if is_last { read.size } else { next_boundary(read, max(read.size - overhang, from)) }
  read[from..to].utf8() is not none
}
