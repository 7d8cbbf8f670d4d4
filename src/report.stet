// Writes matches as tab-separated rows.
part proofs/report

import ./case_number
import ./cells
import ./context { Context }
import ./dashes { add_as_scanned, scanned_size }
import ./docket { Docket }
import ./matches { Match, Sighting }
import ./misses { Miss }
import ./rows { Row }
import ./scanned
import ./track { Findings }

pub const header = "verdict\tnumber\tcase\tfile\tpage\treason\tcontext\n"

pub data Tally { numbers_seen: Int = 0, certain: Int = 0, for_review: Int = 0, near: Int = 0 }

pub fn Tally.add(edit self, other: Tally) {
  @numbers_seen += other.numbers_seen
  @certain += other.certain
  @for_review += other.for_review
  @near += other.near
}

// Rows that still lack their file and page, since a core that begins in the middle of a file can't
// know how many pages came before.
pub type Draft {
  text: List<u8> = [],
  blanks: List<Blank> = [],
  pub readonly tally: Tally = Tally {},
  pub readonly matches: ProofOnly<List<Match>> = proof_only([]),
  drafted: ProofOnly<List<Row>> = proof_only([]),
}
  claim rows.are_for(@drafted, @matches)
  claim is_draft_of(@text, @blanks, @drafted)

// Its rows, if `earlier_pages` came before the one that the matches call page 1.
pub spec fn Draft.rows(self, earlier_pages: Int) -> [Row] {
  claim rows.are_for(result, @matches)
    and every row in result { row.earlier_pages == earlier_pages }

  @drafted.map(row => Row { ..row, earlier_pages })
}

data Blank { at: Size, first_page: Int, last_page: Int }

pub fn Draft.new() -> Draft { Draft {} }

pub fn Draft.of(findings: Findings, ours: Docket) -> Draft {
  claim result.matches == findings.matches

  var draft = Draft {}
  draft.add(findings, ours)
  draft
}

pub fn Draft.clear(edit self) {
  claim @matches.is_empty()

  @text.clear()
  @blanks.clear()
  @tally = Tally {}
  (@matches, @drafted) = (proof_only([]), proof_only([]))
}

pub fn Draft.size(self) -> Size {
  claim if result == 0 { @drafted.is_empty() }

  @text.size
}

// Adds a row for each repair of each match.
pub fn Draft.add(edit self, findings: Findings, ours: Docket) {
  claim @matches == old @matches + findings.matches

  @tally.numbers_seen += findings.numbers_seen
  for found in findings.matches { @add_match(found, ours) }
}

fn Draft.add_match(edit self, found: Match, ours: Docket) {
  claim @matches == old @matches + [found]

  if found.verdict is :certain { @tally.certain += 1 } else { @tally.for_review += 1 }
  for index in 0..found.numbers.size {
    invariant every row in @drafted { row.is_well_formed() }
    invariant @drafted.map(row => (row.found, row.number))
      == (old @drafted).map(row => (row.found, row.number))
        + found.numbers[..index].map(number => (found, number))

    add_row(edit @text, edit @blanks, edit @drafted, found, index, ours)
  }

  @matches = proof_only(@matches + [found])
}

fn add_row(
  edit out: List<u8>,
  edit blanks: List<Blank>,
  edit drafted: ProofOnly<List<Row>>,
  found: Match,
  index: Size,
  ours: Docket,
) {
  proved require is_draft_of(out, blanks, drafted)
  claim is_draft_of(out, blanks, drafted)
  claim drafted.last() is some(row)
    and drafted == old drafted + [row]
    and row.is_well_formed()
    and row.found == found
    and found.numbers.get(index) == row.number

  number = found.numbers[index]
  out.extend(if found.verdict is :certain { "certain\t" } else { "review\t" })
  written = case_number.spell(number)
  out.extend(written)
  out.push('\t')
  spec before_label = out
  cells.add(edit out, ours.label(number) else "(not on the docket)".bytes)
  spec label = added(before_label, out)
  out.push('\t')
  Sighting { first_page, last_page, .. } = found.sighting
  blanks.push(Blank { at: out.size, first_page, last_page })
  out.push('\t')
  spec before_reason = out
  add_reason(edit out, found, index)
  spec reason = added(before_reason, out)
  out.push('\t')
  spec before_context = out
  add_context(edit out, found.sighting)
  spec context = added(before_context, out)
  out.push('\n')
  spec row = Row { found, number, earlier_pages: 0, written, label, reason, context }
  proof row_is_drafted(old out, old blanks, drafted, row)
  drafted = proof_only(drafted + [row])
}

// Returns the whole rows. The file's name has to be safe to show, and `earlier_pages` came before
// the one that the matches call page 1.
pub fn Draft.fill_in(self, file: Str, earlier_pages: Int) -> List<u8> {
  claim result == rows.text_of(@rows(earlier_pages), file.bytes)

  spec all = @rows(earlier_pages)
  var out = List<u8>(), from: Size = 0
  out.reserve(@text.size + @blanks.size * (file.size + 8))
  for done, blank in @blanks {
    // The earlier rows are whole, but for what follows the last blank.
    invariant is_filled_to(out, from, self, done, rows.text_of(all[..done], file.bytes))

    spec was = out
    out.extend(@text[from..blank.at])
    out.extend(file)
    out.push('\t')
    out.extend_number(earlier_pages + blank.first_page, 10)
    if blank.last_page != blank.first_page {
      out.extend(" to ")
      out.extend_number(earlier_pages + blank.last_page, 10)
    }

    prove out == was + @text[from..blank.at] + file.bytes + "\t".bytes + all[done].pages()
    proof blank_is_filled(was, from, self, done, all, file.bytes, earlier_pages)
    from = blank.at
  }

  out.extend(@text[from..])
  out
}

fn add_reason(edit out: List<u8>, found: Match, index: Int) {
  claim cells.continues(old out, out)

  match found.verdict {
    :certain => out.extend("exact")
    :repaired => out.extend("repair {index + 1} of {found.numbers.size}")
    :touches_digit => out.extend("touches a digit")
  }
}

// Shows the number in brackets as it was scanned, with a space wherever it was broken.
fn add_context(edit out: List<u8>, sighting: Sighting) {
  claim if scanned.all_fit(sighting.reading.characters) { cells.continues(old out, out) }

  open_brackets(edit out, sighting.before)
  offsets = sighting.reading.offsets
  for place, character in sighting.reading.characters {
    invariant if scanned.all_fit(sighting.reading.characters) { cells.continues(old out, out) }

    add_as_scanned(edit out, character)
    if sighting.reading.strays[place] is some(stray) {
      if stray.is_after_gap { out.push(' ') }
      add_as_scanned(edit out, stray.dash)
      if stray.is_before_gap { out.push(' ') }
    } else if offsets.get(place + 1) is some(next)
        and next > offsets[place] + scanned_size(character) {
      out.push(' ')
    }
  }

  close_brackets(edit out, sighting.after)
}

// The leading ellipsis also keeps a spreadsheet from taking a notice's text for a formula.
inline fn open_brackets(edit out: List<u8>, before: Context) {
  claim cells.continues(old out, out)

  out.extend("…")
  cells.add_part(edit out, from_first_whole_char(before.as_scanned().text()))
  out.push('[')
}

inline fn close_brackets(edit out: List<u8>, after: Context) {
  claim cells.continues(old out, out)

  out.push(']')
  cells.add_part(edit out, after.as_scanned().text().trim_partial_char())
  out.extend("…")
}

fn from_first_whole_char(text: [u8]) -> [u8] {
  text[text.find_where(byte => byte is not 0x80..=0xBF) else text.size..]
}

// Returns a near miss's whole row. The file's name has to be safe to show.
pub fn near_row(miss: Miss, file: Str, ours: Docket) -> List<u8> {
  claim if cells.is_cell(file.bytes) { rows.is_near_row(result, miss.number) }

  var label = List<u8>(), pages = List<u8>(), context = List<u8>()
  cells.add(edit label, ours.label(miss.number) else panic("a near miss is of one of our cases"))

  pages.extend_number(miss.first_page, 10)
  if miss.last_page != miss.first_page {
    pages.extend(" to ")
    pages.extend_number(miss.last_page, 10)
  }

  open_brackets(edit context, miss.before)
  cells.add_part(edit context, miss.scanned)
  close_brackets(edit context, miss.after)

  written = case_number.spell(miss.number)
  reason = miss.fault.reason
  proof if cells.is_cell(file.bytes) {
    rows.cells_make_near_row(miss.number, written, label, file.bytes, pages, reason.bytes, context)
  }

  var out = copy "near\t".bytes
  out.extend(written)
  add_after_tab(edit out, label)
  add_after_tab(edit out, file)
  add_after_tab(edit out, pages)
  add_after_tab(edit out, reason)
  add_after_tab(edit out, context)
  out.push('\n')
  out
}

fn add_after_tab(edit out: List<u8>, cell: [u8]) {
  out.push('\t')
  out.extend(cell)
}
