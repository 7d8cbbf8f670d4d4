import printf
import random

// Does the same job a word at a time.
fn plain_cell(text: [u8]) -> Text {
  words = text.split_in(white_space).filter(word => not word.is_empty())
  words
    .map(word => word.utf8_lossy().char_list().map(each => plain_character(each)).join(""))
    .join(" ")
}

fn plain_character(character: Char) -> Text {
  text = "{character}"
  if character is '\u{200B}'..='\u{200F}' { text } else { printf.replace_control_chars(text) }
}

fn expect_same_as_plain(text: [u8]) {
  var cell = List<u8>(), part = copy "[".bytes
  add(edit cell, text)
  plain = plain_cell(text)
  apostrophe = if ["\"", "=", "+", "-", "@"].any(start => plain.starts_with(start)) {
    "'"
  } else {
    ""
  }

  expect cell == concat([apostrophe, plain])

  add_part(edit part, text)
  part.push(']')
  expect part == plain_cell(concat(["[", text, "]"])).bytes
}

test "it agrees with a plain version about any byte, alone or after another" {
  first = each("", " ", "x", "\u{80}", "é", "—").bytes.first_items(1)
  for byte in 0..256 { expect_same_as_plain(concat([first, [u8(byte)]])) }
}

const pieces: List<Text> = [
  "réu",
  "nº",
  " ",
  "\r\n",
  "\u{B}",
  "\u{A0}",
  "de",
  "—",
  "\u{85}",
  "\u{202E}",
  "\u{200F}",
]

test "it agrees with a plain version on prose of any size" (seed: u32) {
  var rng = random.new(seed), text = List<u8>()
  kinds = 7 + rng.below(5)
  for _ in 0..rng.below(40) { text.extend(pieces[rng.below(kinds)]) }
  if rng.below(3) == 0 { text.insert(rng.below(text.size + 1), u8(rng.below(256))) }
  for size in 0..=text.size { expect_same_as_plain(text[..size]) }
}

test "it agrees with a plain version on any bytes" (text: List<u8>) { expect_same_as_plain(text) }
