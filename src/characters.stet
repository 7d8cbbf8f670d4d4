// A whole character of a notice, however many bytes it takes.
import ./classes
import ./context { Context }
import ./dashes { first_code }
import ./track { Piece }

// It has all that a row needs, so no text has to be kept while a reading waits.
pub data Character { bytes: [u8; 4], size: Size, offset: Size, page: Int, before: Context }
  where 1 <= size <= 4

// Returns the character that begins at that byte, or none if it's a gap. A byte that isn't UTF-8 is
// a character of its own.
pub inline fn Character.at(piece: Piece, at: Size) -> Character? {
  text = piece.window.bytes
  size = if text[at] < 0x80 { 1 } else { wide_size(text, at) }
  if text[at..at + size].all(byte => classes.is_gap(byte)) { return none }

  var bytes = [u8(0); 4]
  for k in 0..size { bytes[k] = text[at + k] }
  offset = piece.window.offset + at
  Character { bytes, size, offset, page: piece.page, before: context.before(text, at) }
}

fn wide_size(text: [u8], at: Size) -> Size {
  if text[at] >= first_code { return dashes.scanned_size(text[at]) }
  text.decode_char(at).map(decoded => decoded.1) else 1
}

// Its first byte, which is enough to tell what it may stand for in a number.
pub inline fn Character.byte(self) -> u8 { @bytes[0] }

pub inline fn Character.end(self) -> Size { @offset + @size }

pub inline fn Character.touches(self, next: Character) -> Bool { @end() == next.offset }

// Returns the characters as they were scanned, with a space wherever they were apart.
pub fn as_scanned(characters: [Character]) -> List<u8> {
  var text = List<u8>()
  for index, character in characters {
    if index > 0 and not characters[index - 1].touches(character) { text.push(' ') }
    text.extend(character.bytes[..character.size])
  }

  dashes.restore(edit text)
  text
}
