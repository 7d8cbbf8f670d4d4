// Lays out the cells of a row, whatever its verdict.
//
// That takes two steps, since a core that begins in the middle of a file can't know its pages. An
// *outline* is a row without its file and page, which are filled in as it's printed.
import ./case_number { CaseNumber }
import ./cells
import ./repeats { Pages }
import ./rows { Cells }

// It's at `from..to` in some text, and its file and page go in at `at`.
pub type Outline { from: Size, at: Size, to: Size, pub readonly cells: ProofOnly<Cells> }

pub spec fn Outline.is_in(self, text: [u8]) -> Bool {
  @from <= @at <= @to <= text.size
    and text[@from..@at] == @cells.head()
    and text[@at..@to] == @cells.tail()
}

// Adds an outline to the text. The last two cells are written in place, which saves copying them.
pub inline fn Outline.write(
  edit text: List<u8>,
  verdict: Str,
  number: CaseNumber,
  label: [u8],
  add_reason: fn(edit List<u8>),
  add_context: fn(edit List<u8>),
) -> Outline {
  from = text.size
  text.extend(verdict)
  text.push('\t')
  written = case_number.spell(number)
  text.extend(written)
  text.push('\t')
  spec before_label = text
  cells.add(edit text, label)
  spec case = added(before_label, text)
  text.push('\t')
  at = text.size
  text.push('\t')
  spec before_reason = text
  add_reason(edit text)
  spec reason = added(before_reason, text)
  text.push('\t')
  spec before_context = text
  add_context(edit text)
  spec context = added(before_context, text)
  text.push('\n')
  spec all = Cells { verdict: verdict.bytes, written, label: case, reason, context }
  Outline { from, at, to: text.size, cells: proof_only(all) }
}

spec fn added(was: [u8], now: [u8]) -> [u8] {
  claim if cells.continues(was, now) { now == was + result and cells.is_cell(result) }

  now[min(was.size, now.size)..]
}

// Adds the whole row, given the text that it was written to. The file's name has to be safe to
// show.
pub inline fn Outline.fill_in(self, edit out: List<u8>, text: [u8], file: [u8], pages: Pages) {
  claim if @is_in(text) {
    out == old out + @cells.text(file, rows.page_cell(pages.0, pages.1))
  }

  (first, last) = pages
  out.extend(text[@from..@at])
  out.extend(file)
  out.push('\t')
  out.extend_number(first, 10)
  if last != first {
    out.extend(" to ")
    out.extend_number(last, 10)
  }

  out.extend(text[@at..@to])
}
