// What each byte of a scan may stand for.

pub const form_feed: u8 = 0x0C  // It ends a page.
pub const line_ends = ascii_set("\n\r")
pub const line_or_page_ends = ascii_set("\n\r\u{C}")

pub type Digit = u8 where it <= 9

pub type Class =
  | digit(Digit)
  | look_alike(Digit)              // A letter that a scanner may have put for this digit.
  | two_way(Digit, second: Digit)  // A letter that it may have put for either of two digits.
  | dot
  | comma  // What a scanner may have put for a dot.
  | dash
  | gap    // Ignored, wherever it falls in a number.
  | other  // Never part of a number.

// 0xC2 0xA0 is a no-break space in UTF-8. Any other character with one of those bytes also has a
// byte that's `other`, so it still ends a number. The wider spaces are in spaces.stet, which also
// replaces a lone 0xC2. The codes for the other dashes are in dashes.stet.
pub table classify(byte: u8) -> Class {
  '0'..='9'                          => :digit(byte - '0')
  'O' or 'o' or 'D' or 'Q'           => :look_alike(0)
  'I' or 'l' or 'i' or '|' or '!'    => :look_alike(1)
  'A'                                => :look_alike(4)
  'b'                                => :look_alike(6)
  'q'                                => :look_alike(9)
  'Z' or 'z'                         => :two_way(2, 7)
  'S' or 's'                         => :two_way(5, 8)
  'G'                                => :two_way(6, 0)
  'T'                                => :two_way(7, 1)
  'B'                                => :two_way(8, 3)
  'g'                                => :two_way(9, 8)
  '.'                                => :dot
  ','                                => :comma
  '-' or 0xF8..=0xFF                 => :dash
  ' ' or '\t'..='\r' or 0xC2 or 0xA0 => :gap
  else                               => :other
}

// In vector code, this is far quicker than the table.
pub inline fn is_gap(byte: u8) -> Bool {
  claim result == (classify(byte) is :gap)

  ((byte & 0x7F) == ' ') | (byte -% '\t' <= '\r' - '\t') | (byte == 0xC2)
}
