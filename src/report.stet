// Writes matches as tab-separated rows.
import ./case_number
import ./cells
import ./docket { Docket }
import ./matches { Match, Sighting }

pub const header = "verdict\tnumber\tcase\tfile\tpage\treason\tcontext\n"

// Adds a row for each repair that passes. The file's name has to be safe to show.
// `earlier_pages` came before the one that the match calls page 1.
pub fn add_rows(edit out: List<u8>, found: Match, file: Str, earlier_pages: Int, ours: Docket) {
  for index, number in found.numbers {
    out.extend(if found.verdict is :certain { "certain\t" } else { "review\t" })
    out.extend(case_number.spell(number))
    out.push('\t')
    cells.add(edit out, ours.label(number) else "(not on the docket)".bytes)
    out.push('\t')
    out.extend(file)
    out.push('\t')
    add_pages(edit out, found.sighting, earlier_pages)
    out.push('\t')
    add_reason(edit out, found, index)
    out.push('\t')
    add_context(edit out, found.sighting)
    out.push('\n')
  }
}

fn add_pages(edit out: List<u8>, sighting: Sighting, earlier_pages: Int) {
  out.extend_number(earlier_pages + sighting.first_page, 10)
  if sighting.last_page != sighting.first_page {
    out.extend(" to ")
    out.extend_number(earlier_pages + sighting.last_page, 10)
  }
}

fn add_reason(edit out: List<u8>, found: Match, index: Int) {
  match found.verdict {
    :certain => out.extend("exact")
    :repaired => out.extend("repair {index + 1} of {found.numbers.size}")
    :touches_digit => out.extend("touches a digit")
  }
}

// Shows the number in brackets as it was scanned, with a space wherever it was broken. The leading
// ellipsis also keeps a spreadsheet from taking a notice's text for a formula.
fn add_context(edit out: List<u8>, sighting: Sighting) {
  out.extend("…")
  cells.add_part(edit out, from_first_whole_char(sighting.before))
  out.push('[')
  offsets = sighting.reading.offsets
  for place, character in sighting.reading.characters {
    if place > 0 and offsets[place] > offsets[place - 1] + 1 { out.push(' ') }
    out.push(character)
  }

  out.push(']')
  cells.add_part(edit out, sighting.after.trim_partial_char())
  out.extend("…")
}

fn from_first_whole_char(text: [u8]) -> [u8] {
  text[text.find_where(byte => byte is not 0x80..=0xBF) else text.size..]
}
