// A slow and plain version of the sieve, written from SPEC.md and NOTES.md. It holds the whole
// text, tries every position and every repair, and shares no code or table with the real one.

pub data Expected {
  end: Int,
  numbers: List<Int>,
  is_certain: Bool,
  pages: (Int, Int),
  before: List<u8>,
  after: List<u8>,
}

data Mark { byte: u8, offset: Int, page: Int }

// For each digit, what a scanner may write for it.
pub const spellings: List<Text> = [
  "0OoDQG", "1Ili|!T", "2Zz", "3B", "4A", "5Ss", "6bG", "7TZz", "8BSsg", "9qg",
]

// Counts everything in the shape of a case number.
pub fn numbers_seen(text: [u8], heading_lines: Int) -> Int {
  var count = 0
  for marks in flows(text, heading_lines) {
    for start in 0..marks.size - 18 {
      if digits_of(marks[start..start + 19]) is some(digits) {
        count += Int(digits.all(byte => spellings.any(letters => letters.bytes.has(byte))))
      }
    }
  }

  count
}

pub fn expected_matches(text: [u8], ours: [Int], heading_lines: Int) -> List<Expected> {
  var found = List<Expected>()
  for marks in flows(text, heading_lines) {
    for start in 0..marks.size - 18 {
      if match_at(marks[start..start + 19], text) is some(expected) {
        if expected.numbers.any(number => ours.has(number)) { found.push(expected) }
      }
    }
  }

  found.sorted_by(expected => expected.end)
}

// Returns the visible characters of each heading, and then those of the rest of the text.
fn flows(text: [u8], heading_lines: Int) -> List<List<Mark>> {
  var headings = List<List<Mark>>(), body = List<Mark>(), offset = 0
  for index, page in text.split_bytes("\u{C}") {
    var heading = List<Mark>(), lines_seen = 0
    for line in page.replace("\r", "\n").split('\n') {
      var marks = List<Mark>()
      for at, byte in line {
        is_blank = " \t\u{B}\u{A0}".bytes.has(byte)
        if not is_blank {
          marks.push(Mark { byte, offset: offset + at, page: index + 1 })
        }
      }

      offset += line.size + 1
      if marks.is_empty() { continue }
      lines_seen += 1
      if index > 0 and lines_seen <= heading_lines { heading += marks } else { body += marks }
    }

    headings.push(heading)
  }

  headings + [body]
}

// Returns the characters between the dots and the dash, if those are in their places.
fn digits_of(marks: [Mark]) -> List<u8>? {
  if marks[7].byte is not '.' | ',' or marks[12].byte is not '.' | ',' or marks[16].byte != '-' {
    return none
  }

  scanned = marks.map(mark => mark.byte)
  concat([scanned[..7], scanned[8..12], scanned[13..16], scanned[17..]])
}

fn match_at(marks: [Mark], text: [u8]) -> Expected? {
  digits = try digits_of(marks)
  end = marks[18].offset + 1
  before = copy text[..marks[0].offset].last_items(48)
  after = copy text[end..].first_items(48)
  is_exact = digits.all(byte => byte.is_digit()) and not marks.any(mark => mark.byte == ',')
  neighbors = concat([before.last_items(1), after.first_items(1)])
  Expected {
    end,
    numbers: values_of(digits).filter(value => value % 97 == 1).sorted(),
    is_certain: is_exact and not neighbors.any(byte => byte.is_digit()),
    pages: (marks[0].page, marks[18].page),
    before,
    after,
  }
}

fn values_of(digits: [u8]) -> List<Int> {
  last = digits.last() else return [0]
  heads = values_of(digits[..digits.size - 1])
  var values = List<Int>()
  for digit, letters in spellings {
    if letters.bytes.has(last) { values += heads.map(head => head * 10 + digit) }
  }

  values
}

// Whether a file may pass for a day's notices. `blanks` has all the spaces, line ends and form
// feeds.
pub fn is_text(file: [u8], blanks: [Char]) -> Bool {
  not file.starts_with("%PDF-")
    and not file.first_items(1024).has(0)
    and file.utf8_lossy().char_list().any(each => not blanks.has(each))
}
