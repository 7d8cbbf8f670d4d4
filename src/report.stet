// Writes matches as tab-separated rows.
part proofs/report

import ./case_number { CaseNumber }
import ./cells
import ./context { Context }
import ./dashes { add_as_scanned, scanned_size }
import ./docket { Docket }
import ./matches { Match, Sighting }
import ./misses { Miss }
import ./rows { Row }
import ./scanned
import ./track { Findings }

pub const header = "verdict\tnumber\tcase\tfile\tpage\treason\tcontext\n"

const usual_row_bytes = 200

// Rows that still lack their file and page, since a core that begins in the middle of a file can't
// know how many pages came before.
pub type Draft {
  text: List<u8> = [],
  blanks: List<Blank> = [],
  numbers: List<CaseNumber> = [],  // Each row's.
  pub readonly entries: List<Entry> = [],
  pub readonly numbers_seen: Int = 0,
  pub readonly matches: ProofOnly<List<Match>> = proof_only([]),
  drafted: ProofOnly<List<Row>> = proof_only([]),
}
  claim rows.are_for(@drafted, @matches)
  claim is_draft_of(@text, @blanks, @drafted)
  claim @numbers == @drafted.map(row => row.number)
  claim are_entries_of(@entries, @drafted)

// Its rows, if `earlier_pages` came before the one that the matches call page 1.
pub spec fn Draft.rows(self, earlier_pages: Int) -> [Row] {
  claim rows.are_for(result, @matches)
    and every row in result { row.earlier_pages == earlier_pages }

  @drafted.map(row => Row { ..row, earlier_pages })
}

// A row's text is at `from..to`, and its file and page go in at `at`.
data Blank { from: Size, at: Size, to: Size }

// One match, whose rows are those at `from..to` in the draft.
pub data Entry { from: Size, to: Size, first_page: Int, last_page: Int, is_certain: Bool }

pub fn Draft.new() -> Draft { Draft {} }

pub fn Draft.of(findings: Findings, ours: Docket) -> Draft {
  claim result.matches == findings.matches

  var draft = Draft {}
  draft.add(findings, ours)
  draft
}

pub fn Draft.clear(edit self) {
  claim @matches.is_empty()

  @text.clear()
  @blanks.clear()
  @numbers.clear()
  @entries.clear()
  @numbers_seen = 0
  (@matches, @drafted) = (proof_only([]), proof_only([]))
}

pub fn Draft.size(self) -> Size { @text.size }

// Adds a row for each repair of each match.
pub fn Draft.add(edit self, findings: Findings, ours: Docket) {
  claim @matches == old @matches + findings.matches

  // Nearly every match has one row, and growing the lists a row at a time is slow.
  @text.reserve(findings.matches.size * usual_row_bytes)
  @blanks.reserve(findings.matches.size)
  @numbers.reserve(findings.matches.size)
  @entries.reserve(findings.matches.size)

  @numbers_seen += findings.numbers_seen
  for found in findings.matches { @add_match(found, ours) }
}

fn Draft.add_match(edit self, found: Match, ours: Docket) {
  claim @matches == old @matches + [found]

  from = @blanks.size
  for index in 0..found.numbers.size {
    invariant every row in @drafted { row.is_well_formed() }
    invariant @drafted.map(row => (row.found, row.number))
      == (old @drafted).map(row => (row.found, row.number))
        + found.numbers[..index].map(number => (found, number))

    add_row(edit @text, edit @blanks, edit @drafted, found, index, ours)
  }

  @numbers.extend(found.numbers)
  Sighting { first_page, last_page, .. } = found.sighting
  is_certain = found.verdict is :certain
  @entries.push(Entry { from, to: @blanks.size, first_page, last_page, is_certain })
  @matches = proof_only(@matches + [found])
}

fn add_row(
  edit out: List<u8>,
  edit blanks: List<Blank>,
  edit drafted: ProofOnly<List<Row>>,
  found: Match,
  index: Size,
  ours: Docket,
) {
  proved require is_draft_of(out, blanks, drafted)
  claim is_draft_of(out, blanks, drafted)
  claim drafted.last() is some(row)
    and drafted == old drafted + [row]
    and row.is_well_formed()
    and row.found == found
    and found.numbers.get(index) == row.number

  number = found.numbers[index]
  from = out.size
  out.extend(if found.verdict is :certain { "certain\t" } else { "review\t" })
  written = case_number.spell(number)
  out.extend(written)
  out.push('\t')
  spec before_label = out
  cells.add(edit out, ours.label(number) else "(not on the docket)".bytes)
  spec label = added(before_label, out)
  out.push('\t')
  at = out.size
  out.push('\t')
  spec before_reason = out
  add_reason(edit out, found, index)
  spec reason = added(before_reason, out)
  out.push('\t')
  spec before_context = out
  add_context(edit out, found.sighting)
  spec context = added(before_context, out)
  out.push('\n')
  blanks.push(Blank { from, at, to: out.size })
  spec row = Row { found, number, earlier_pages: 0, written, label, reason, context }
  drafted = proof_only(drafted + [row])
}

// Returns the number in each of an entry's rows.
pub fn Draft.numbers_of(self, entry: Entry) -> [CaseNumber] { @numbers[entry.from..entry.to] }

// Adds the whole rows of one of its entries. The file's name has to be safe to show, and
// `earlier_pages` came before the one that the matches call page 1.
pub fn Draft.fill_in(self, edit out: List<u8>, entry: Entry, file: [u8], earlier_pages: Int) {
  proved require @entries.has(entry)
  claim out == old out + rows.text_of(@rows(earlier_pages)[entry.from..entry.to], file)

  spec all = @rows(earlier_pages)
  for index in entry.from..entry.to {
    invariant out == old out + rows.text_of(all[entry.from..index], file)

    blank = @blanks[index]
    out.extend(@text[blank.from..blank.at])
    out.extend(file)
    out.push('\t')
    out.extend_number(earlier_pages + entry.first_page, 10)
    if entry.last_page != entry.first_page {
      out.extend(" to ")
      out.extend_number(earlier_pages + entry.last_page, 10)
    }

    out.extend(@text[blank.at..blank.to])
  }
}

fn add_reason(edit out: List<u8>, found: Match, index: Int) {
  claim cells.continues(old out, out)

  match found.verdict {
    :certain => out.extend("exact")
    :repaired => out.extend("repair {index + 1} of {found.numbers.size}")
    :touches_digit => out.extend("touches a digit")
  }
}

// Shows the number in brackets as it was scanned, with a space wherever it was broken.
fn add_context(edit out: List<u8>, sighting: Sighting) {
  claim if scanned.all_fit(sighting.reading.characters) { cells.continues(old out, out) }

  open_brackets(edit out, sighting.before)
  offsets = sighting.reading.offsets
  for place, character in sighting.reading.characters {
    invariant if scanned.all_fit(sighting.reading.characters) { cells.continues(old out, out) }

    add_as_scanned(edit out, character)
    if sighting.reading.strays[place] is some(stray) {
      if stray.is_after_gap { out.push(' ') }
      add_as_scanned(edit out, stray.dash)
      if stray.is_before_gap { out.push(' ') }
    } else if offsets.get(place + 1) is some(next)
        and next > offsets[place] + scanned_size(character) {
      out.push(' ')
    }
  }

  close_brackets(edit out, sighting.after)
}

// The leading ellipsis also keeps a spreadsheet from taking a notice's text for a formula.
inline fn open_brackets(edit out: List<u8>, before: Context) {
  claim cells.continues(old out, out)

  out.extend("…")
  cells.add_part(edit out, from_first_whole_char(before.as_scanned().text()))
  out.push('[')
}

inline fn close_brackets(edit out: List<u8>, after: Context) {
  claim cells.continues(old out, out)

  out.push(']')
  cells.add_part(edit out, after.as_scanned().text().trim_partial_char())
  out.extend("…")
}

fn from_first_whole_char(text: [u8]) -> [u8] {
  text[text.find_where(byte => byte is not 0x80..=0xBF) else text.size..]
}

// Returns a near miss's whole row. The file's name has to be safe to show.
pub fn near_row(miss: Miss, file: [u8], ours: Docket) -> List<u8> {
  claim if cells.is_cell(file) { rows.is_near_row(result, miss.number) }

  var label = List<u8>(), pages = List<u8>(), context = List<u8>()
  cells.add(edit label, ours.label(miss.number) else panic("a near miss is of one of our cases"))

  pages.extend_number(miss.first_page, 10)
  if miss.last_page != miss.first_page {
    pages.extend(" to ")
    pages.extend_number(miss.last_page, 10)
  }

  open_brackets(edit context, miss.before)
  cells.add_part(edit context, miss.scanned)
  close_brackets(edit context, miss.after)

  written = case_number.spell(miss.number)
  reason = miss.fault.reason
  proof if cells.is_cell(file) {
    rows.cells_make_near_row(miss.number, written, label, file, pages, reason.bytes, context)
  }

  var out = copy "near\t".bytes
  out.extend(written)
  add_after_tab(edit out, label)
  add_after_tab(edit out, file)
  add_after_tab(edit out, pages)
  add_after_tab(edit out, reason)
  add_after_tab(edit out, context)
  out.push('\n')
  out
}

fn add_after_tab(edit out: List<u8>, cell: [u8]) {
  out.push('\t')
  out.extend(cell)
}
