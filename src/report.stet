// Writes matches as tab-separated rows.
import printf
import ./case_number
import ./docket { Docket }
import ./matches { Match, Sighting }

pub const header = "verdict\tnumber\tcase\tfile\tpage\treason\tcontext\n"

// Returns a row for each repair that passes.
pub fn rows(found: Match, file: Str, ours: Docket) -> Text {
  verdict = if found.verdict is :certain { "certain" } else { "review" }
  place = "{printf.replace_control_chars(file)}\t{pages(found.sighting)}"
  shown_context = context(found.sighting)
  var text = ""
  for index, number in found.numbers {
    label = one_line(ours.label(number) else "(not on the docket)".bytes)
    text.add("{verdict}\t{case_number.text(number)}\t{label}\t{place}\t")
    text.add("{reason(found, index)}\t{shown_context}\n")
  }

  text
}

fn pages(sighting: Sighting) -> Text {
  first = sighting.first_page
  if first == sighting.last_page { "{first}" } else { "{first} to {sighting.last_page}" }
}

fn reason(found: Match, index: Int) -> Text {
  match found.verdict {
    :certain => "exact"
    :repaired => "repair {index + 1} of {found.numbers.size}"
    :touches_digit => "touches a digit"
  }
}

// Shows the number in brackets as it was scanned, with a space wherever it was broken. The leading
// ellipsis also keeps a spreadsheet from taking a notice's text for a formula.
fn context(sighting: Sighting) -> Text {
  offsets = sighting.reading.offsets
  var scanned = List<u8>()
  for place, character in sighting.reading.characters {
    if place > 0 and offsets[place] > offsets[place - 1] + 1 { scanned.push(' ') }
    scanned.push(character)
  }

  before = from_first_whole_char(sighting.before)
  one_line(concat(["…", before, "[", scanned, "]", sighting.after.trim_partial_char(), "…"]))
}

fn from_first_whole_char(text: [u8]) -> [u8] {
  text[text.find_where(byte => byte is not 0x80..=0xBF) else text.size..]
}

const white_space = ascii_set(" \t\n\u{B}\u{C}\r")

// Makes any bytes safe to show in one cell.
fn one_line(text: [u8]) -> Text {
  words = text.split_in(white_space).filter(word => not word.is_empty())
  words.map(word => printf.replace_control_chars(word.utf8_lossy())).join(" ")
}
