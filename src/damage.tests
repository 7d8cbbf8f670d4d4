// Makes random scans for tests.
import random
import ./layout { Layout }
import ./model

// The first three are on the docket.
pub const numbers: List<Text> = [
  "0012345.2026.104-86",
  "0481907.2025.031-32",
  "1555088.2026.007-59",
  "7000618.2024.210-69",
]

pub type LineCount = Int where 0 <= it <= 3

const gaps: List<Text> = [" ", "\n", "\r\n", "\t", "\u{A0}", "  \n\n                              "]
const headings: List<Text> = ["Diário, p. 12", "7", "45.2026", "-86", "Autos 0481907.2025.031-32"]

const footers: List<Text> = [
  "7",
  "86",
  "   - 7 -",
  "Tribunal",
  ".2026.104-86",
  "Ver 1555088.2026.007-59",
  "nº 00123",
]

const line_ends: List<Text> = ["\n", "\r", "\r\n"]
const prose: List<Text> = ["Intime-se", " o réu, ", "nº", "à", "12", "-", ".", "os", "\n", "\u{C}"]

fn one_of(edit rng: random.Rng, texts: [Text]) -> Text { texts[rng.below(texts.size)] }

// Returns a footer, a form feed and a heading.
pub fn page_break(edit rng: random.Rng, layout: Layout) -> Text {
  var text = ""
  for _ in 0..layout.footer_lines {
    text.add(one_of(edit rng, line_ends) + one_of(edit rng, footers))
    if rng.below(2) == 0 { text.add(one_of(edit rng, gaps)) }
  }

  text.add("\u{C}")
  for _ in 0..layout.heading_lines {
    if rng.below(3) == 0 { text.add(one_of(edit rng, gaps)) }
    text.add("{one_of(edit rng, headings)}\n")
  }

  text
}

// Does to a number only what the sieve promises to see through.
pub fn recoverable(edit rng: random.Rng, number: Str, layout: Layout) -> Text {
  letter_odds = rng.below(4)
  gap_odds = rng.below(4)
  dash_odds = rng.below(3)
  var text = ""
  for place, byte in number.bytes {
    if place > 0 { text.add(maybe_gap(edit rng, gap_odds, layout)) }

    // One on each side of the number's own dash would make three.
    if place > 0 and byte != '-' and rng.below(16) < dash_odds {
      text.add(one_of(edit rng, model.dashes))
      text.add(maybe_gap(edit rng, gap_odds, layout))
    }

    if byte == '-' {
      text.add(if rng.below(4) < dash_odds { one_of(edit rng, model.dashes) } else { "-" })
    } else {
      choices = if byte == '.' { ".," } else { model.spellings[byte - '0'][..] }
      text.add(choices[if rng.below(6) < letter_odds { rng.below(choices.size) } else { 0 }..][..1])
    }
  }

  text
}

fn maybe_gap(edit rng: random.Rng, odds: Int, layout: Layout) -> Text {
  var text = ""
  if rng.below(8) < odds { text.add(one_of(edit rng, gaps)) }
  if rng.below(40) < odds { text.add(page_break(edit rng, layout)) }
  text
}

// Returns prose and numbers, in which some bytes have then been changed, added or removed.
pub fn scan(edit rng: random.Rng, layout: Layout) -> List<u8> {
  var text = List<u8>()
  for _ in 0..rng.below(8) {
    for _ in 0..rng.below(30) * rng.below(2) { text.extend(one_of(edit rng, prose)) }
    number = one_of(edit rng, numbers)
    text.extend(recoverable(edit rng, number, layout))
  }

  for _ in 0..rng.below(4) {
    if text.is_empty() { break }
    at = rng.below(text.size)
    match rng.below(4) {
      0 => text[at] = u8(rng.below(256))
      1 => text.insert(at, "\u{C}\n\r0-"[rng.below(5)])
      2 => text = concat([text[..at], one_of(edit rng, model.dashes), " -", text[at..]])
      else => _ = text.remove(at)
    }
  }

  text
}

const words: List<Text> = [
  "Intime-se",
  "o",
  "réu,",
  "dos",
  "isso",
  "nº",
  "R$ 4.500,00",
  "CPF 123.456.789-00",
  "-",
  "—",
  "- - --",
  "12-03-2026",
  "Cível",
  "01310-100",
  "12/03/2026",
  "fazê-los",
  "\n",
  "\r\n",
  "                    ",
  "parte",
  "que",
]

// Returns pages that are mostly ordinary, with a damaged scan here and there.
pub fn notices(edit rng: random.Rng, layout: Layout, parts: Int) -> List<u8> {
  var text = List<u8>()
  for _ in 0..parts {
    match rng.below(60) {
      0 => text.extend(scan(edit rng, layout))
      1..=3 => text.extend(page_break(edit rng, layout))
      4..=6 => text.extend(recoverable(edit rng, numbers[3], layout))
      7..=9 => text.extend(one_of(edit rng, numbers))
      else => text.extend(one_of(edit rng, words))
    }

    if rng.below(4) > 0 { text.push(' ') }
  }

  text
}

// The first has two repairs, and the second is the one that isn't among `numbers`.
const two_ways: List<Text> = ["001Z345.2026.104-BG", "0017345.2026.104-30"]

// Returns pages that each give a few cases many times, in every way.
pub fn repetitive_notices(edit rng: random.Rng, layout: Layout) -> List<u8> {
  var text = List<u8>()
  for _ in 0..rng.below(40) {
    number = one_of(edit rng, numbers[..2])
    at = 1 + rng.below(number.size - 1)
    text.extend(match rng.below(12) {
      0 => page_break(edit rng, layout)
      1 => number[..at] + page_break(edit rng, layout) + number[at..]
      2 => with_fault(edit rng, number)
      3..=5 => one_of(edit rng, two_ways)
      6..=8 => recoverable(edit rng, number, layout)
      else => number
    })

    text.extend(one_of(edit rng, [" e ", " que\n", " e\nque ", "7 e "]))
  }

  text
}

// Unicode's white space of three bytes, which is all that's above U+00A0, and the invisible
// characters that count as spaces.
pub const wide_spaces: List<Char> = List
  .filled_by(0x1_0000, code => Char.of(u32(code)) else 'x')
  .filter(
    each => Int(each) > 0xA0
      and (each.is_space() or each is '\u{200B}'..='\u{200F}' | '\u{2060}' | '\u{FEFF}')
  )

// Scatters those in the text. It also returns the text with as many bytes of ASCII in their places.
pub fn with_wide_spaces(edit rng: random.Rng, text: [u8]) -> (List<u8>, List<u8>) {
  var wide = List<u8>(), plain = List<u8>()
  for byte in text {
    wide.push(byte)
    plain.push(byte)
    if byte < 0x80 and rng.below(6) == 0 {
      space = wide_spaces[rng.below(wide_spaces.size)]
      wide.extend("{space}")
      plain.extend(if space is '\u{2028}' | '\u{2029}' { "\n\n\n" } else { "   " })
    }
  }

  (wide, plain)
}

// What a scanner may add to a number, or put for one of its characters.
pub const specks: List<Text> = [
  "0",
  "4",
  "8",
  "o",
  "S",
  "x",
  "'",
  ".",
  ",",
  "-",
  "–",
  "\u{AD}",
  "°",
  "à",
  "€",
  "😀",
  "\u{0}",
]

// Gives a number one of the four faults, though that may happen to leave it readable.
pub fn with_fault(edit rng: random.Rng, number: Str) -> Text {
  at = rng.below(number.size)
  match rng.below(4) {
    0 => number[..max(at, 1)] + one_of(edit rng, specks) + number[max(at, 1)..]
    1 => number[..at] + one_of(edit rng, specks) + number[at + 1..]
    2 => number[..at] + number[at + 1..]
    else =>
      number.replace(".", one_of(edit rng, ["", "."])).replace("-", one_of(edit rng, ["", "-"]))
  }
}

// Breaks the text anywhere but next to its first and last characters.
pub fn with_breaks(edit rng: random.Rng, text: Str, layout: Layout) -> Text {
  odds = rng.below(4)
  characters = text.char_list()
  var broken = ""
  for index, character in characters {
    if 1 < index < characters.size - 1 { broken.add(maybe_gap(edit rng, odds, layout)) }
    broken.push_char(character)
  }

  broken
}

// Returns words, page breaks and damaged numbers, most of which have a fault or two.
pub fn faulty_notices(edit rng: random.Rng, layout: Layout) -> List<u8> {
  var text = List<u8>()
  for _ in 0..rng.below(6) {
    for _ in 0..rng.below(12) { text.extend(one_of(edit rng, words)) }
    if rng.below(4) == 0 { text.extend(page_break(edit rng, layout)) }

    var scanned = recoverable(edit rng, one_of(edit rng, numbers), layout).char_list()
    for _ in 0..rng.below(3) {
      at = rng.below(scanned.size)
      if rng.below(3) > 0 { scanned.remove(at) }
      if rng.below(3) > 0 { scanned.insert(at, one_of(edit rng, specks).char_list()[0]) }
    }

    if rng.below(4) == 0 { scanned.retain(character => character is not '.' | ',') }
    for character in scanned { text.extend("{character}") }
  }

  text
}

// Returns pages that are blank, or have one character, or are ordinary. The last has no form feed.
pub fn patchy_pages(edit rng: random.Rng) -> List<u8> {
  var text = List<u8>()
  for page in 0..rng.below(10) {
    if page > 0 { text.extend("\u{C}") }
    text.extend(blank_run(edit rng))
    match rng.below(5) {
      0 => text.extend(one_of(edit rng, ["x", "7", "-", "\u{AD}", "à", "º", "\u{85}"]))
      1 => text.extend(notices(edit rng, Layout {}, 40))
      2 => text.extend(one_of(edit rng, numbers) + " que")
      else => {}
    }

    text.extend(blank_run(edit rng))
  }

  text
}

fn blank_run(edit rng: random.Rng) -> List<u8> {
  var text = List<u8>()
  for _ in 0..[0, 2, 100][rng.below(3)] {
    blank = model.blanks[rng.below(model.blanks.size)]
    if blank != '\u{C}' { text.extend("{blank}") }
  }

  if rng.below(20) == 0 { text.push(0xA0) }
  text
}

// Lone bytes, characters that are cut short or run on, overlong forms, a surrogate, and a code
// point that's too high.
pub const bad_bytes: List<List<u8>> = [
  [0x96],
  [0xA0],
  [0xC2],
  [0xC3],
  [0xF8, 0xA0, 0xA0],
  [0xFF],
  [0xE2, 0x80],
  [0xF0, 0x9F, 0x98],
  [0xE2, 0x80, 0x93, 0xA0],
  [0xF0, 0x9F, 0x98, 0x80, 0x80],
  [0x80, 0x80, 0x80, 0x80, 0x80, 0x80, 0x80],
  [0xC0, 0xAD],
  [0xE0, 0x80, 0xAD],
  [0xED, 0xA0, 0x80],
  [0xF4, 0x90, 0x80, 0x80],
]

const wide_prose: List<Text> = [
  "que ",
  "\n",
  "é",
  "º",
  "\u{A0}",
  "\u{AD}",
  "–",
  "€",
  "\u{2009}",
  "\u{FFFD}",
  "😀",
  "\u{10FFFF}",
]

// Returns characters of every size. Half the time it has some bad bytes, often at one end.
pub fn maybe_misencoded(edit rng: random.Rng) -> List<u8> {
  var text = List<u8>()
  for _ in 0..rng.below([5, 400][rng.below(2)]) { text.extend(one_of(edit rng, wide_prose)) }
  if rng.below(2) == 0 { return text }

  at = if rng.below(3) == 0 { rng.below(2) * text.size } else { rng.below(text.size + 1) }
  concat([text[..at], bad_bytes[rng.below(bad_bytes.size)], text[at..]])
}
