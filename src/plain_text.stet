// Makes a notice *plain* as soon as it's read, so that each byte can be classified by itself.
//
// Unicode's *wide* spaces, line ends and dashes take up to three bytes in UTF-8, and share each of
// them with other characters, so no table of bytes can tell them apart. They're replaced with as
// many other bytes, which keeps every offset as it was. So is a byte that isn't UTF-8, if it would
// pass for a gap or a dash.
import masks
import ./classes { no_break_first }
import ./dashes { filler, first_code }

// What takes the place of a character's first byte, and of each of the rest.
data StandIn { first: u8, rest: u8, size: Size = 3 }

const space = StandIn { first: ' ', rest: ' ' }
const line_end = StandIn { first: '\n', rest: '\n' }

fn dash(index: u8, size: Size = 3) -> StandIn {
  StandIn { first: first_code + index, rest: filler, size }
}

table stand_in(first: u8, second: u8, third: u8) -> StandIn? {
  0xE1 | 0x9A | 0x80                => space               // U+1680
  0xE2 | 0x80 | 0x80..=0x8F or 0xAF => space               // U+2000 to U+200F, and U+202F
  0xE2 | 0x80 | 0xA8 or 0xA9        => line_end            // U+2028 and U+2029
  0xE2 | 0x81 | 0x9F or 0xA0        => space               // U+205F and U+2060
  0xE3 | 0x80 | 0x80                => space               // U+3000
  0xEF | 0xBB | 0xBF                => space               // U+FEFF
  0xE2 | 0x80 | 0x90..=0x95         => dash(third - 0x90)  // U+2010 to U+2015
  0xE2 | 0x88 | 0x92                => dash(6)             // U+2212
  0xC2 | 0xAD | _                   => dash(7, size: 2)    // U+00AD
  _    | _    | _                   => none
}

spec fn stand_in_at(text: [u8], at: Int) -> StandIn? {
  stand_in(text.get(at) else 0, text.get(at + 1) else 0, text.get(at + 2) else 0)
}

// What takes the place of a byte that's inside a wide character, and isn't its first.
spec fn rest_at(text: [u8], at: Int) -> u8? {
  if stand_in_at(text, at - 1) is some(wide) { return wide.rest }
  if stand_in_at(text, at - 2) is some(wide) and wide.size == 3 { wide.rest } else { none }
}

// A lone `no_break_first` would pass for a gap, and a byte from `first_code` up for a dash. Each
// becomes one that's `other` and isn't UTF-8 either, so a row still shows it as U+FFFD.
inline fn unmistakable(byte: u8, next: u8) -> u8 {
  if byte == no_break_first and next is not 0x80..=0xBF { 0xC3 } else { min(byte, first_code - 1) }
}

pub spec fn plain_byte(text: [u8], at: Int) -> u8 {
  stand_in_at(text, at)?.first
    else rest_at(text, at)
    else unmistakable(text.get(at) else 0, text.get(at + 1) else 0)
}

pub spec fn is_plain_of(plain: [u8], text: [u8]) -> Bool {
  plain.size == text.size and every at, byte in plain { byte == plain_byte(text, at) }
}

pub simd fn make_plain(edit text: [u8]) {
  claim is_plain_of(text, old text)

  var at = next_candidate(text, 0)
  while at < text.size {
    invariant every each, byte in text {
      byte == if each < at { plain_byte(old text, each) } else { (old text)[each] }
    }

    invariant rest_at(old text, at) is none

    if stand_in(text[at], text.get(at + 1) else 0, text.get(at + 2) else 0) is some(wide) {
      text[at] = wide.first
      text[at + 1] = wide.rest
      text[at + wide.size - 1] = wide.rest
      at = next_candidate(text, at + wide.size)
    } else {
      text[at] = unmistakable(text[at], text.get(at + 1) else 0)
      at = next_candidate(text, at + 1)
    }
  }
}

// Whether a byte may have to be replaced, given the next one. Portuguese letters have none that
// may.
inline fn is_candidate(byte: u8, next: u8) -> Bool {
  claim result
    == (byte >= 0xE1 or (byte == no_break_first and (next == 0xAD or next is not 0x80..=0xBF)))

  (byte >= 0xE1) | ((byte == no_break_first) & ((next == 0xAD) | ((next & 0xC0) != 0x80)))
}

spec fn has_no_candidate(text: [u8], from: Int, to: Int) -> Bool {
  every at in from..to {
    not is_candidate(text.get(at) else 0, text.get(at + 1) else 0)
  }
}

// Finds such a byte, or the end of the text.
inline fn next_candidate(text: [u8], from: Size) -> Size {
  require from <= text.size
  claim from <= result <= text.size and has_no_candidate(text, from, result)

  var at = from
  while at + 64 < text.size {
    found = masks.bitmask_x64(k => is_candidate(text[at + k], text[at + k + 1]))
    if found != 0 { return at + masks.first_set_bit(found) }
    at += 64
  }

  while at < text.size and not is_candidate(text[at], text.get(at + 1) else 0) { at += 1 }

  at
}
