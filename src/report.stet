// Writes matches as tab-separated rows.
part proofs/report

import ./case_number { CaseNumber }
import ./cells
import ./context { Context }
import ./dashes { add_as_scanned, scanned_size }
import ./docket { Docket }
import ./matches { Match, Sighting }
import ./misses { Miss }
import ./outline { Outline }
import ./repeats { Pages }
import ./rows { Row }
import ./scanned
import ./track { Findings }

pub const header = "verdict\tnumber\tcase\tfile\tpage\treason\tcontext\n"

const usual_row_bytes = 200

// Rows that still lack their file and page, since a core that begins in the middle of a file can't
// know how many pages came before.
pub type Draft {
  text: List<u8> = [],
  outlines: List<Outline> = [],
  numbers: List<CaseNumber> = [],  // Each row's.
  pub readonly entries: List<Entry> = [],
  pub readonly numbers_seen: Int = 0,
  pub readonly matches: ProofOnly<List<Match>> = proof_only([]),
  drafted: ProofOnly<List<Row>> = proof_only([]),
}
  claim rows.are_for(@drafted, @matches)
  claim is_draft_of(@text, @outlines, @drafted)
  claim @numbers == @drafted.map(row => row.number)
  claim are_entries_of(@entries, @drafted)

// Its rows, if `earlier_pages` came before the one that the matches call page 1.
pub spec fn Draft.rows(self, earlier_pages: Int) -> [Row] {
  claim rows.are_for(result, @matches)
    and every row in result { row.earlier_pages == earlier_pages }

  @drafted.map(row => Row { ..row, earlier_pages })
}

// One match, whose rows are those at `from..to` in the draft.
pub data Entry { from: Size, to: Size, first_page: Int, last_page: Int, is_certain: Bool }

// `earlier_pages` came before the one that the draft calls page 1.
pub inline fn Entry.pages(self, earlier_pages: Int) -> Pages {
  (earlier_pages + @first_page, earlier_pages + @last_page)
}

pub fn Draft.new() -> Draft { Draft {} }

pub fn Draft.of(findings: Findings, ours: Docket) -> Draft {
  claim result.matches == findings.matches

  var draft = Draft {}
  draft.add(findings, ours)
  draft
}

pub fn Draft.clear(edit self) {
  claim @matches.is_empty()

  @text.clear()
  @outlines.clear()
  @numbers.clear()
  @entries.clear()
  @numbers_seen = 0
  (@matches, @drafted) = (proof_only([]), proof_only([]))
}

pub fn Draft.size(self) -> Size { @text.size }

// Adds a row for each repair of each match.
pub fn Draft.add(edit self, findings: Findings, ours: Docket) {
  claim @matches == old @matches + findings.matches

  // Nearly every match has one row, and growing the lists a row at a time is slow.
  @text.reserve(findings.matches.size * usual_row_bytes)
  @outlines.reserve(findings.matches.size)
  @numbers.reserve(findings.matches.size)
  @entries.reserve(findings.matches.size)

  @numbers_seen += findings.numbers_seen
  for found in findings.matches { @add_match(found, ours) }
}

fn Draft.add_match(edit self, found: Match, ours: Docket) {
  claim @matches == old @matches + [found]

  from = @outlines.size
  for index in 0..found.numbers.size {
    invariant every row in @drafted { row.is_well_formed() }
    invariant @drafted.map(row => (row.found, row.number))
      == (old @drafted).map(row => (row.found, row.number))
        + found.numbers[..index].map(number => (found, number))

    add_row(edit @text, edit @outlines, edit @drafted, found, index, ours)
  }

  @numbers.extend(found.numbers)
  Sighting { first_page, last_page, .. } = found.sighting
  is_certain = found.verdict is :certain
  @entries.push(Entry { from, to: @outlines.size, first_page, last_page, is_certain })
  @matches = proof_only(@matches + [found])
}

fn add_row(
  edit out: List<u8>,
  edit outlines: List<Outline>,
  edit drafted: ProofOnly<List<Row>>,
  found: Match,
  index: Size,
  ours: Docket,
) {
  proved require is_draft_of(out, outlines, drafted)
  claim is_draft_of(out, outlines, drafted)
  claim drafted.last() is some(row)
    and drafted == old drafted + [row]
    and row.is_well_formed()
    and row.found == found
    and found.numbers.get(index) == row.number

  number = found.numbers[index]
  outline = Outline.write(
    edit out,
    if found.verdict is :certain { "certain" } else { "review" },
    number,
    ours.label(number) else "(not on the docket)".bytes,
    (edit text) => add_reason(edit text, found, index),
    (edit text) => add_context(edit text, found.sighting),
  )

  outlines.push(outline)
  spec row = Row { found, number, earlier_pages: 0, cells: outline.cells }
  drafted = proof_only(drafted + [row])
}

// Returns the number in each of an entry's rows.
pub fn Draft.numbers_of(self, entry: Entry) -> [CaseNumber] { @numbers[entry.from..entry.to] }

// Adds the whole rows of one of its entries. The file's name has to be safe to show, and
// `earlier_pages` came before the one that the matches call page 1.
pub fn Draft.fill_in(self, edit out: List<u8>, entry: Entry, file: [u8], earlier_pages: Int) {
  proved require @entries.has(entry)
  claim out == old out + rows.text_of(@rows(earlier_pages)[entry.from..entry.to], file)

  spec all = @rows(earlier_pages)
  for index in entry.from..entry.to {
    invariant out == old out + rows.text_of(all[entry.from..index], file)

    @outlines[index].fill_in(edit out, @text, file, entry.pages(earlier_pages))
  }
}

fn add_reason(edit out: List<u8>, found: Match, index: Int) {
  claim cells.continues(old out, out)

  match found.verdict {
    :certain => out.extend("exact")
    :repaired => out.extend("repair {index + 1} of {found.numbers.size}")
    :touches_digit => out.extend("touches a digit")
  }
}

// Shows the number in brackets as it was scanned, with a space wherever it was broken.
fn add_context(edit out: List<u8>, sighting: Sighting) {
  claim if scanned.all_fit(sighting.reading.characters) { cells.continues(old out, out) }

  open_brackets(edit out, sighting.before)
  offsets = sighting.reading.offsets
  for place, character in sighting.reading.characters {
    invariant if scanned.all_fit(sighting.reading.characters) { cells.continues(old out, out) }

    add_as_scanned(edit out, character)
    if sighting.reading.strays[place] is some(stray) {
      if stray.is_after_gap { out.push(' ') }
      add_as_scanned(edit out, stray.dash)
      if stray.is_before_gap { out.push(' ') }
    } else if offsets.get(place + 1) is some(next)
        and next > offsets[place] + scanned_size(character) {
      out.push(' ')
    }
  }

  close_brackets(edit out, sighting.after)
}

// The leading ellipsis also keeps a spreadsheet from taking a notice's text for a formula.
inline fn open_brackets(edit out: List<u8>, before: Context) {
  claim cells.continues(old out, out)

  out.extend("…")
  cells.add_part(edit out, from_first_whole_char(before.as_scanned().text()))
  out.push('[')
}

inline fn close_brackets(edit out: List<u8>, after: Context) {
  claim cells.continues(old out, out)

  out.push(']')
  cells.add_part(edit out, after.as_scanned().text().trim_partial_char())
  out.extend("…")
}

fn from_first_whole_char(text: [u8]) -> [u8] {
  text[text.find_where(byte => byte is not 0x80..=0xBF) else text.size..]
}

// Returns a near miss's whole row. The file's name has to be safe to show.
pub fn near_row(miss: Miss, file: [u8], ours: Docket) -> List<u8> {
  claim if cells.is_cell(file) { rows.is_near_row(result, miss.number) }

  var text = List<u8>(), out = List<u8>()
  outline = Outline.write(
    edit text,
    "near",
    miss.number,
    ours.label(miss.number) else panic("a near miss is of one of our cases"),
    (edit so_far) => so_far.extend(miss.fault.reason),
    (edit so_far) => add_near_context(edit so_far, miss),
  )

  outline.fill_in(edit out, text, file, (miss.first_page, miss.last_page))
  proof if cells.is_cell(file) {
    rows.cells_make_near_row(miss.number, outline.cells, file, (miss.first_page, miss.last_page))
  }

  out
}

fn add_near_context(edit out: List<u8>, miss: Miss) {
  claim cells.continues(old out, out)

  open_brackets(edit out, miss.before)
  cells.add_part(edit out, miss.scanned)
  close_brackets(edit out, miss.after)
}
