// A slow and plain version of `--near`, written from README.md and NOTES.md. It writes out each
// case with every fault that it could have, and tries all of those at every position.
import ./layout { Layout }
import ./model { Mark }

pub data Expected {
  end: Int,
  number: Text,
  reason: Text,
  pages: (Int, Int),
  before: List<u8>,
  after: List<u8>,
  in_brackets: List<u8>,
}

const reasons: List<Text> = ["extra character", "wrong character", "lost punctuation", "lost digit"]

// A case's number, with `+` for an extra character, `?` for a wrong one and `_` for a lost one.
data Variant { number: Text, written: Text, rank: Int }

data Near { number: Text, rank: Int, marks: List<Mark> }

pub fn expected_misses(stored: [u8], ours: [Text], layout: Layout) -> List<Expected> {
  text = model.as_shown(stored)
  numbers = model.numbers_in(text, layout).map(marks => (marks, model.match_for(marks, text)))
  all_near = near_in(text, ours.flat_map(number => variants_of(number)), layout)
  var expected = List<Expected>()
  for near in all_near {
    value = near.number.replace(".", "").replace("-", "").to_int() else panic("it's a number")
    has_number = numbers.any(((marks, found)) => {
      share_a_place(marks, near.marks)
        and (found.numbers.has(value) or (found.is_certain and not found.numbers.is_empty()))
    })

    has_better = all_near.any(other => {
      other.number == near.number
        and other.order() < near.order()
        and share_a_place(other.marks, near.marks)
    })

    if not has_number and not has_better { expected.push(near.row(text)) }
  }

  expected.sorted_by(each => (each.end, each.number[..]))
}

fn share_a_place(first: [Mark], second: [Mark]) -> Bool {
  first.count(mark => second.has(mark)) >= 10
}

fn Near.end(self) -> Int {
  @marks[@marks.size - 1].offset + @marks[@marks.size - 1].size
}

fn Near.order(self) -> (Int, Int, Int) { (@rank, @end(), @marks.size) }

fn Near.row(self, text: [u8]) -> Expected {
  Expected {
    end: @end(),
    number: @number,
    reason: reasons[@rank],
    pages: (@marks[0].page, @marks[@marks.size - 1].page),
    before: model.without_cut_start(text[..@marks[0].offset].last_items(48)),
    after: copy text[@end()..].first_items(48),
    in_brackets: model.as_scanned(@marks, text),
  }
}

fn variants_of(number: Str) -> List<Variant> {
  var all = List<(Int, Text)>()
  for at, byte in number.bytes {
    if at > 0 { all.push((0, "{number[..at]}+{number[at..]}")) }
    all.push((1, "{number[..at]}?{number[at + 1..]}"))
    if byte.is_digit() { all.push((3, "{number[..at]}_{number[at + 1..]}")) }
  }

  for marks in ["_.-", "._-", ".._", "__-", "_._", ".__", "___"] {
    (serial, year, court, check) = (number[..7], number[8..12], number[13..16], number[17..])
    all.push((2, "{serial}{marks[..1]}{year}{marks[1..2]}{court}{marks[2..]}{check}"))
  }

  all.map(((rank, written)) => Variant { number, written, rank })
}

fn near_in(text: [u8], variants: [Variant], layout: Layout) -> List<Near> {
  var all = List<Near>(), earlier = List<Mark>()
  for page in model.pages(text, layout) {
    all += near_ending_in(page.heading, [], variants)
    all += near_ending_in(page.middle + page.footer, earlier, variants)
    earlier += page.middle
  }

  all
}

fn near_ending_in(last: [Mark], earlier: [Mark], variants: [Variant]) -> List<Near> {
  lead = earlier.last_items(2 * 20)  // No near miss has more marks than this.
  marks = lead + last
  var found = List<Near>()
  for start in 0..marks.size {
    for variant in variants {
      for length in lengths(variant.written, variant.number, marks[start..], may_stray: false) {
        taken = marks[start..][..length]
        if start + length > lead.size and has_good_ends(variant.written, taken) {
          found.push_unique(Near { number: variant.number, rank: variant.rank, marks: taken })
        }
      }
    }
  }

  found
}

// Returns how many marks each way of reading them as the variant takes. `number` is what's left of
// the case's own number.
fn lengths(written: [u8], number: [u8], marks: [Mark], may_stray: Bool) -> List<Int> {
  symbol = written.first() else return [0]
  var found = List<Int>()
  if symbol == '_' {
    found = lengths(written[1..], number[1..], marks, may_stray: true)
  }

  mark = marks.first() else return found
  var rest = List<Int>()

  // Of two dashes at the place of the number's own, the second is the stray.
  if mark.byte == '-' and may_stray and number[0] != '-' {
    rest += lengths(written, number, marks[1..], may_stray: false)
  }

  if symbol == '+' {
    rest += lengths(written[1..], number, marks[1..], may_stray)
  } else if symbol == '?' or may_stand_for(mark.byte, symbol) {
    rest += lengths(written[1..], number[1..], marks[1..], may_stray: true)
  }

  found + rest.map(length => length + 1)
}

fn may_stand_for(byte: u8, symbol: u8) -> Bool {
  match symbol {
    '0'..='9' => model.spellings[symbol - '0'].bytes.has(byte)
    '.' => byte is '.' | ','
    else => symbol == '-' and byte == '-'
  }
}

fn has_good_ends(written: Str, marks: [Mark]) -> Bool {
  (first, second) = (marks[0], marks[1])
  (last, before_last) = (marks[marks.size - 1], marks[marks.size - 2])
  begins_well = if written.starts_with("?") {
    second.byte != '-' and first.offset + first.size == second.offset
  } else {
    first.byte != '-'
  }

  ends_well = if written.ends_with("?") {
    before_last.byte != '-' and before_last.offset + before_last.size == last.offset
  } else {
    last.byte != '-'
  }

  begins_well and ends_well
}

fn describe(text: Str, layout: Layout = Layout {}) -> Text {
  expected_misses(text, ["0012345.2026.104-86", "1555088.2026.007-59"], layout)
    .map(each => "{each.reason} [{each.in_brackets.utf8_lossy()}]")
    .join("; ")
}

test "the model names each fault" {
  expect describe("nº 00123445.2026.104-86") == "extra character [00123445.2026.104-86]"
  expect describe("nº 1555088°2026.007-59") == "wrong character [1555088°2026.007-59]"
  expect describe("nº 0012345-2026.104-86") == "wrong character [0012345-2026.104-86]"
  expect describe("nº 0012345202610486") == "lost punctuation [0012345202610486]"
  expect describe("nº 012345.2026.104-86") == "lost digit [012345.2026.104-86]"
  expect describe("nº 0012845.2026.104-87") == ""
}

test "the model leaves out a near miss beside its own mention, or inside another case" {
  expect describe(each("00012345.2026.104-86", "3155588.2026.007-59")) == ""
}

test "the model takes nothing from a footer that a near miss goes past" {
  expect describe("nº 00123\n4\n\u{C}Diário\n5.2026.104-86", Layout { footer_lines: 1 })
    == "lost digit [00123 5.2026.104-86]"
}
