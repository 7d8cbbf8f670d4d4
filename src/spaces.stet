// Unicode's *wide* spaces and line ends take three bytes in UTF-8, and share each of them with
// other characters, so no table of bytes can pass over them. They're made *plain* as soon as
// they're read, by putting three of ASCII's in their place, which keeps every offset as it was.
import masks

// How far a wide space may reach beyond a byte of it.
pub const overhang = 2

table stand_in(first: u8, second: u8, third: u8) -> u8? {
  0xE1 | 0x9A | 0x80                => ' '   // U+1680
  0xE2 | 0x80 | 0x80..=0x8B or 0xAF => ' '   // U+2000 to U+200B, and U+202F
  0xE2 | 0x80 | 0xA8 or 0xA9        => '\n'  // U+2028 and U+2029
  0xE2 | 0x81 | 0x9F                => ' '   // U+205F
  0xE3 | 0x80 | 0x80                => ' '   // U+3000
  0xEF | 0xBB | 0xBF                => ' '   // U+FEFF
  _    | _    | _                   => none
}

const lowest_first_byte: u8 = 0xE1

spec fn stand_in_at(text: [u8], at: Int) -> u8? {
  if 0 <= at < text.size - overhang { stand_in(text[at], text[at + 1], text[at + 2]) } else { none }
}

// The text's byte, unless it's part of a wide space.
pub spec fn plain_byte(text: [u8], at: Int) -> u8 {
  stand_in_at(text, at)
    else stand_in_at(text, at - 1)
    else stand_in_at(text, at - 2)
    else text.get(at)
    else 0
}

pub spec fn is_plain_of(plain: [u8], text: [u8]) -> Bool {
  plain.size == text.size and every at, byte in plain { byte == plain_byte(text, at) }
}

pub simd fn make_plain(edit text: [u8]) {
  claim is_plain_of(text, old text)

  var at = next_candidate(text, 0)
  while at < text.size - overhang {
    invariant every each, byte in text {
      byte == if each < at { plain_byte(old text, each) } else { (old text)[each] }
    }

    invariant stand_in_at(old text, at - 1) is none and stand_in_at(old text, at - 2) is none

    if stand_in(text[at], text[at + 1], text[at + 2]) is some(byte) {
      text[at..at + 3].fill(byte)
      at = next_candidate(text, at + 3)
    } else {
      at = next_candidate(text, at + 1)
    }
  }
}

// Finds a byte that may begin a wide space, or the end of the text. Portuguese letters have none.
inline fn next_candidate(text: [u8], from: Size) -> Size {
  require from <= text.size
  claim from <= result <= text.size and every at in from..result { text[at] < lowest_first_byte }

  var at = from
  while at + 64 <= text.size {
    invariant every earlier in from..at { text[earlier] < lowest_first_byte }

    found = masks.bitmask_x64(k => text[at + k] >= lowest_first_byte)
    if found != 0 { return at + masks.first_set_bit(found) }
    at += 64
  }

  text[at..].find_where(byte => byte >= lowest_first_byte).map(found => at + found) else text.size
}
