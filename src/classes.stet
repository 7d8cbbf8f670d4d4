// What each byte of a scan may stand for.
import ./mentions

pub const form_feed: u8 = 0x0C  // It ends a page.
pub const line_ends = ascii_set("\n\r")
pub const line_or_page_ends = ascii_set("\n\r\u{C}")

pub type Digit = u8 where it <= 9

pub type Class =
  | digit(Digit)
  | look_alike(Digit)              // A letter that a scanner may have put for this digit.
  | two_way(Digit, second: Digit)  // A letter that it may have put for either of two digits.
  | dot
  | comma  // What a scanner may have put for a dot.
  | dash
  | gap    // Ignored, wherever it falls in a number.
  | other  // Never part of a number.

// The two bytes of a no-break space in UTF-8. Each is a gap by itself, so that space needn't be
// replaced as the text is made plain. This is all that can become of the first:
// - Before the second, it's part of that space.
// - Before 0xAD, it's part of a soft hyphen, which plain_text.stet replaces with a dash's code.
// - In any other character, such as º or §, it's still a gap. The next byte is `other`, and that
//   ends a number.
// - By itself it isn't UTF-8, and plain_text.stet replaces it with a byte that's `other`.
pub const no_break_first: u8 = 0xC2

// Any other character that has this, such as à, begins with a byte that's `other`. By itself it
// stays a gap, since that's how Latin-1 writes a no-break space.
pub const no_break_second: u8 = 0xA0

// It takes a byte of plain text, in which 0xF8 to 0xFF are the codes of dashes.stet.
pub table classify(byte: u8) -> Class {
  '0'..='9'                       => :digit(byte - '0')
  'O' or 'o' or 'D' or 'Q'        => :look_alike(0)
  'I' or 'l' or 'i' or '|' or '!' => :look_alike(1)
  'A'                             => :look_alike(4)
  'b'                             => :look_alike(6)
  'q'                             => :look_alike(9)
  'Z' or 'z'                      => :two_way(2, 7)
  'S' or 's'                      => :two_way(5, 8)
  'G'                             => :two_way(6, 0)
  'T'                             => :two_way(7, 1)
  'B'                             => :two_way(8, 3)
  'g'                             => :two_way(9, 8)
  '.'                             => :dot
  ','                             => :comma
  '-' or 0xF8..=0xFF              => :dash
  ' ' or '\t'..='\r'              => :gap
  classes.no_break_first          => :gap
  classes.no_break_second         => :gap
  else                            => :other
}

// In vector code, this is far quicker than the table. `no_break_second` is a space with its top
// bit set.
pub inline fn is_gap(byte: u8) -> Bool {
  claim result == (classify(byte) is :gap)

  ((byte & 0x7F) == ' ') | (byte -% '\t' <= '\r' - '\t') | (byte == no_break_first)
}

// Whether a byte is a gap, and not a form feed.
pub inline fn is_space(byte: u8) -> Bool {
  claim result == mentions.is_space(byte)

  (spaces_by_low_bits[byte & 15] == byte) | (byte == no_break_second)
}

// Vector code reads a table of 16 bytes in one instruction. Each space is at the index of its low
// four bits, but for `no_break_second`, which has the same ones as ' '.
const spaces_by_low_bits: [u8; 16] = by_low_bits([' ', '\t', '\n', 0x0B, '\r', no_break_first])

fn by_low_bits(bytes: [u8]) -> [u8; 16] {
  var entries = [u8(0); 16]
  for byte in bytes { entries[byte & 15] = byte }
  entries
}
