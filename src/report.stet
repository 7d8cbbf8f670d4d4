// Writes matches as tab-separated rows.
import ./case_number
import ./cells
import ./docket { Docket }
import ./matches { Match, Sighting }
import ./track { Findings }

pub const header = "verdict\tnumber\tcase\tfile\tpage\treason\tcontext\n"

pub data Tally { numbers_seen: Int = 0, certain: Int = 0, for_review: Int = 0 }

pub fn Tally.add(edit self, other: Tally) {
  @numbers_seen += other.numbers_seen
  @certain += other.certain
  @for_review += other.for_review
}

// Rows that still lack their file and page, since a core that begins in the middle of a file can't
// know how many pages came before.
pub type Draft {
  text: List<u8> = [],
  blanks: List<Blank> = [],
  pub readonly tally: Tally = Tally {},
}

data Blank { at: Size, first_page: Int, last_page: Int }

pub fn Draft.new() -> Draft { Draft {} }

pub fn Draft.of(findings: Findings, ours: Docket) -> Draft {
  var draft = Draft {}
  draft.add(findings, ours)
  draft
}

pub fn Draft.clear(edit self) {
  @text.clear()
  @blanks.clear()
  @tally = Tally {}
}

pub fn Draft.size(self) -> Size { @text.size }

// Adds a row for each repair of each match.
pub fn Draft.add(edit self, findings: Findings, ours: Docket) {
  @tally.numbers_seen += findings.numbers_seen
  for found in findings.matches {
    if found.verdict is :certain { @tally.certain += 1 } else { @tally.for_review += 1 }
    for index in 0..found.numbers.size { @add_row(found, index, ours) }
  }
}

fn Draft.add_row(edit self, found: Match, index: Size, ours: Docket) {
  number = found.numbers[index]
  edit out = @text
  out.extend(if found.verdict is :certain { "certain\t" } else { "review\t" })
  out.extend(case_number.spell(number))
  out.push('\t')
  cells.add(edit out, ours.label(number) else "(not on the docket)".bytes)
  out.push('\t')
  Sighting { first_page, last_page, .. } = found.sighting
  @blanks.push(Blank { at: out.size, first_page, last_page })
  out.push('\t')
  add_reason(edit out, found, index)
  out.push('\t')
  add_context(edit out, found.sighting)
  out.push('\n')
}

// Returns the whole rows. The file's name has to be safe to show, and `earlier_pages` came before
// the one that the matches call page 1.
pub fn Draft.fill_in(self, file: Str, earlier_pages: Int) -> List<u8> {
  var out = List<u8>(), from: Size = 0
  out.reserve(@text.size + @blanks.size * (file.size + 8))
  for blank in @blanks {
    out.extend(@text[from..blank.at])
    out.extend(file)
    out.push('\t')
    out.extend_number(earlier_pages + blank.first_page, 10)
    if blank.last_page != blank.first_page {
      out.extend(" to ")
      out.extend_number(earlier_pages + blank.last_page, 10)
    }

    from = blank.at
  }

  out.extend(@text[from..])
  out
}

fn add_reason(edit out: List<u8>, found: Match, index: Int) {
  match found.verdict {
    :certain => out.extend("exact")
    :repaired => out.extend("repair {index + 1} of {found.numbers.size}")
    :touches_digit => out.extend("touches a digit")
  }
}

// Shows the number in brackets as it was scanned, with a space wherever it was broken. The leading
// ellipsis also keeps a spreadsheet from taking a notice's text for a formula.
fn add_context(edit out: List<u8>, sighting: Sighting) {
  out.extend("…")
  cells.add_part(edit out, from_first_whole_char(sighting.before.text()))
  out.push('[')
  offsets = sighting.reading.offsets
  for place, character in sighting.reading.characters {
    if place > 0 and offsets[place] > offsets[place - 1] + 1 { out.push(' ') }
    out.push(character)
  }

  out.push(']')
  cells.add_part(edit out, sighting.after.text().trim_partial_char())
  out.extend("…")
}

fn from_first_whole_char(text: [u8]) -> [u8] {
  text[text.find_where(byte => byte is not 0x80..=0xBF) else text.size..]
}
