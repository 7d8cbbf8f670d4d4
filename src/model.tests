// A slow and plain version of the sieve, written from SPEC.md and NOTES.md. It holds the whole
// text, tries every position and every repair, and shares no code or table with the real one.

import ./damage
import ./layout { Layout }

pub data Expected {
  end: Int,
  numbers: List<Int>,
  is_certain: Bool,
  pages: (Int, Int),
  before: List<u8>,
  after: List<u8>,
  in_brackets: List<u8> = [],
}

// A visible character. The byte of any dash is given as `-`, and that of any other wide one as `x`.
pub data Mark { byte: u8, offset: Int, size: Int, page: Int }

pub const dashes: List<Text> = [
  "-",
  "\u{2010}",
  "\u{2011}",
  "\u{2012}",
  "\u{2013}",
  "\u{2014}",
  "\u{2015}",
  "\u{2212}",
  "\u{AD}",
]

// For each digit, what a scanner may write for it.
pub const spellings: List<Text> = [
  "0OoDQG", "1Ili|!T", "2Zz", "3B", "4A", "5Ss", "6bG", "7TZz", "8BSsg", "9qg",
]

// Counts everything in the shape of a case number.
pub fn numbers_seen(stored: [u8], layout: Layout) -> Int {
  numbers_in(as_shown(stored), layout).size
}

pub fn expected_matches(stored: [u8], ours: [Int], layout: Layout) -> List<Expected> {
  text = as_shown(stored)
  numbers_in(text, layout)
    .map(marks => match_for(marks, text))
    .filter(expected => expected.numbers.any(number => ours.has(number)))
    .sorted_by(expected => expected.end)
}

// Says for each of a file's matches whether it's a repeat. It forgets nothing.
pub fn repeats_in(mentions: [Expected]) -> List<Bool> {
  var listed = List<Expected>(), repeats = List<Bool>()
  for mention in mentions {
    as_good = listed.filter(earlier => {
      earlier.pages == mention.pages and (earlier.is_certain or not mention.is_certain)
    })

    is_repeat = mention.numbers.all(number => as_good.any(earlier => earlier.numbers.has(number)))
    repeats.push(is_repeat)
    if not is_repeat { listed.push(mention) }
  }

  repeats
}

// A context shows all the bytes from 0xF7 up as U+FFFD, so it needn't keep them apart. Nor does
// it tell a lone 0xC2 from a lone 0xC3.
pub fn as_shown(stored: [u8]) -> List<u8> {
  var text = stored.map(byte => min(byte, 0xF7))
  for at, byte in stored {
    if byte == 0xC2 and stored.decode_char(at) is none { text[at] = 0xC3 }
  }

  for space in damage.wide_spaces {
    text = text.replace("{space}", if space is '\u{2028}' | '\u{2029}' { "\n\n\n" } else { "   " })
  }

  text
}

// Returns the marks of each number, with any stray dashes.
pub fn numbers_in(text: [u8], layout: Layout) -> List<List<Mark>> {
  var numbers = List<List<Mark>>(), earlier = List<Mark>()
  for page in pages(text, layout) {
    numbers += numbers_ending_in(page.heading, [])
    numbers += numbers_ending_in(page.middle + page.footer, earlier)
    earlier += page.middle
  }

  numbers
}

fn numbers_ending_in(last: [Mark], earlier: [Mark]) -> List<List<Mark>> {
  lead = earlier.last_items(2 * 19)  // No number has more marks than this.
  marks = lead + last
  var numbers = List<List<Mark>>()
  for start in 0..marks.size {
    if number_length(marks[start..]) is some(length) and start + length > lead.size {
      numbers.push(copy marks[start..][..length])
    }
  }

  numbers
}

pub data Page { heading: List<Mark>, middle: List<Mark>, footer: List<Mark> }

pub fn pages(text: [u8], layout: Layout) -> List<Page> {
  var all = List<Page>(), offset = 0
  for index, page in text.split_bytes("\u{C}") {
    var lines = List<List<Mark>>()
    for line in page.replace("\r", "\n").split('\n') {
      marks = marks_in(line, offset, index + 1)
      offset += line.size + 1
      if not marks.is_empty() { lines.push(marks) }
    }

    has_form_feed = offset <= text.size
    var middle = lines.split_off(if index > 0 { min(layout.heading_lines, lines.size) } else { 0 })
    footer_lines = if has_form_feed { min(layout.footer_lines, middle.size) } else { 0 }
    footer = middle.split_off(middle.size - footer_lines)
    all.push(Page { heading: joined(lines), middle: joined(middle), footer: joined(footer) })
  }

  all
}

fn joined(lines: [List<Mark>]) -> List<Mark> { lines.flat_map(line => line) }

fn marks_in(line: [u8], offset: Int, page: Int) -> List<Mark> {
  var marks = List<Mark>(), at = 0
  while at < line.size {
    size = line.decode_char(at).map(decoded => decoded.1) else 1
    character = line[at..at + size]
    is_dash = dashes.any(dash => character == dash.bytes)
    byte = if is_dash { u8('-') } else if size > 1 { u8('x') } else { line[at] }
    if not is_blank(character) { marks.push(Mark { byte, offset: offset + at, size, page }) }

    at += size
  }

  marks
}

// If the marks begin with a number, returns how many of them it takes.
fn number_length(marks: [Mark]) -> Int? {
  var at = 0
  for place, symbol in "0000000.0000.00000".bytes {
    run = try marks[at..].find_where(mark => mark.byte != '-')
    is_allowed = match place {
      0 => run == 0
      16 => run is 1 | 2
      else => run <= 1
    }

    byte = marks[at + run].byte
    fits = if symbol == '.' { byte is '.' | ',' } else { may_be_digit(byte) }
    if not (is_allowed and fits) { return none }
    at += run + 1
  }

  at
}

pub fn may_be_digit(byte: u8) -> Bool { spellings.any(letters => letters.bytes.has(byte)) }

pub fn as_scanned(marks: [Mark], text: [u8]) -> List<u8> {
  var scanned = List<u8>(), end = marks[0].offset
  for mark in marks {
    if mark.offset > end { scanned.push(' ') }
    end = mark.offset + mark.size
    scanned.extend(text[mark.offset..end])
  }

  scanned
}

pub fn match_for(marks: [Mark], text: [u8]) -> Expected {
  (first, last) = (marks[0], marks[marks.size - 1])
  end = last.offset + last.size
  in_brackets = as_scanned(marks, text)
  digits = marks.map(mark => mark.byte).filter(byte => may_be_digit(byte))
  before = without_cut_start(text[..first.offset].last_items(48))
  after = copy text[end..].first_items(48)
  is_exact = marks.size == 19 and in_brackets.all(byte => "0123456789.- ".bytes.has(byte))
  neighbors = concat([before.last_items(1), after.first_items(1)])
  Expected {
    end,
    numbers: values_of(digits).filter(value => value % 97 == 1).sorted(),
    is_certain: is_exact and not neighbors.any(byte => byte.is_digit()),
    pages: (first.page, last.page),
    before,
    after,
    in_brackets,
  }
}

// A context doesn't show the tail of a character that it cuts.
pub fn without_cut_start(context: [u8]) -> List<u8> {
  if context.first() is some(0x80..=0xBF) { without_cut_start(context[1..]) } else { copy context }
}

fn values_of(digits: [u8]) -> List<Int> {
  last = digits.last() else return [0]
  heads = values_of(digits[..digits.size - 1])
  var values = List<Int>()
  for digit, letters in spellings {
    if letters.bytes.has(last) { values += heads.map(head => head * 10 + digit) }
  }

  values
}

// All the spaces, line ends and form feeds.
pub const blanks: List<Char> = " \t\n\u{B}\u{C}\r\u{A0}".char_list() + damage.wide_spaces

// Whether a file may pass for a day's notices.
pub fn is_text(file: [u8]) -> Bool {
  not file.starts_with("%PDF-") and not file.has(0) and not is_blank(file)
}

// A lone 0xA0 is a space too.
pub fn is_blank(text: [u8]) -> Bool {
  var at = 0
  while at < text.size {
    (character, size) = text.decode_char(at) else (Char(text[at]), Size(1))
    if not blanks.has(character) { return false }
    at += size
  }

  true
}

// Returns the number of each page that ends in a form feed, and has only spaces and line ends.
pub fn blank_pages(file: [u8]) -> List<Int> {
  all = file.split(0x0C).list()
  List.filled_by(all.size - 1, index => index + 1).filter(page => is_blank(all[page - 1]))
}
