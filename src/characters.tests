import ./plain_text
import ./window { Window }

pub fn characters_in(stored: [u8]) -> List<Character> {
  var text = copy stored, all = List<Character>(), at: Size = 0
  plain_text.make_plain(edit text)
  while at < text.size {
    piece = Piece { window: Window.new(text, 0, is_last: true), from: at, to: text.size, page: 1 }
    if Character.at(piece, at) is some(character) {
      all.push(character)
      at += character.size
    } else {
      at += 1
    }
  }

  all
}

test "a character is whole, even if it shares a byte with the no-break space" {
  expect characters_in("a°à\u{A0}§ €\u{2009}😀–\u{AD}").map(each => each.size)
    == [1, 2, 2, 2, 3, 4, 3, 2]
}

test "each byte that isn't UTF-8 is a character" {
  expect characters_in([0xB0, 0xE2, 0x80, '1', 0xFF]).map(each => each.size) == [1, 1, 1, 1, 1]
}

test "characters are shown as they were scanned, with one space for each break" {
  expect as_scanned(characters_in("1°\u{AD}\r\n 2–à\u{A0}3")) == "1°\u{AD} 2–à 3".bytes
}
