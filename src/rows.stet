// What a printed row says. The claims on the report use these words, and none of this is compiled.
part proofs/rows

import ./case_number { CaseNumber }
import ./cells { is_cell, is_misread }
import ./docket { Docket }
import ./matches { Match }
import ./mentions { File, Flow, Mention }
import ./repeats { Pages }
import ./report { Draft }
import ./scanned { is_repair, spells }
import ./sieve { Sieve }
import ./track
import ./window { Window }

// All of a row's cells but its file and page.
pub spec data Cells {
  verdict: List<u8>,
  written: List<u8>,
  label: List<u8>,
  reason: List<u8>,
  context: List<u8>,
}

pub spec fn Cells.are_well_formed(self, number: CaseNumber) -> Bool {
  is_cell(@verdict)
    and spells(@written, number)
    and is_cell(@label)
    and not is_misread(@label)
    and is_cell(@reason)
    and is_cell(@context)
}

pub spec fn Cells.text(self, file_name: [u8], pages: [u8]) -> [u8] {
  @head() + file_name + "\t".bytes + pages + @tail()
}

pub spec fn Cells.head(self) -> [u8] {
  @verdict + "\t".bytes + @written + "\t".bytes + @label + "\t".bytes
}

pub spec fn Cells.tail(self) -> [u8] { "\t".bytes + @reason + "\t".bytes + @context + "\n".bytes }

pub spec fn page_cell(first: Int, last: Int) -> [u8] {
  claim is_cell(result)

  if first == last {
    signed_decimal(first)
  } else {
    signed_decimal(first) + " to ".bytes + signed_decimal(last)
  }
}

// One repair of a match, and the cells that are written for it.
pub spec data Row {
  found: Match,
  number: CaseNumber,
  earlier_pages: Int,  // Those before the one that the match calls page 1.
  cells: Cells,
}

pub spec fn Row.is_well_formed(self) -> Bool {
  @found.numbers.has(@number)
    and @cells.are_well_formed(@number)
    and @cells.verdict == if @found.verdict is :certain { "certain".bytes } else { "review".bytes }
}

pub spec fn Row.text(self, file_name: [u8]) -> [u8] { @cells.text(file_name, @pages()) }

pub spec fn Row.pages(self) -> [u8] {
  page_cell(@earlier_pages + @found.sighting.first_page, @earlier_pages + @found.sighting.last_page)
}

pub spec fn Row.is_on(self, pages: Pages) -> Bool {
  pages.0 == @earlier_pages + @found.sighting.first_page
    and pages.1 == @earlier_pages + @found.sighting.last_page
}

pub spec fn text_of(all: [Row], file_name: [u8]) -> [u8] {
  all.flat_map(row => row.text(file_name))
}

// Whether there's one row for each repair of each match, in order.
pub spec fn are_for(all: [Row], found: [Match]) -> Bool {
  (every row in all { row.is_well_formed() })
    and all.map(row => (row.found, row.number))
      == found.flat_map(each => each.numbers.map(number => (each, number)))
}

// Whether each match that has a row has one for each of its repairs.
pub spec fn are_whole(all: [Row]) -> Bool {
  opaque

  every row in all {
    every number in row.found.numbers {
      any other in all { other.found == row.found and other.number == number }
    }
  }
}

// Whether the number has a row for those pages, with a verdict at least as good.
pub spec fn have(all: [Row], number: CaseNumber, pages: Pages, is_certain: Bool) -> Bool {
  opaque

  any row in all {
    row.number == number and row.is_on(pages) and (row.found.verdict is :certain or not is_certain)
  }
}

// Whether `kept` is `all` with any rows left out, and the rest unchanged and in order.
pub spec fn are_among(kept: [Row], all: [Row]) -> Bool {
  last = all.last() else return kept.is_empty()
  earlier = all[..all.size - 1]
  are_among(kept, earlier) or (kept.last() == last and are_among(kept[..kept.size - 1], earlier))
}

// Whether only whole matches are left out of `all`, and no page loses a number or a certain row for
// one.
pub spec fn abridge(kept: [Row], all: [Row]) -> Bool {
  opaque

  are_among(kept, all) and are_whole(kept) and every row in all {
    any other in kept {
      other.number == row.number
        and other.pages() == row.pages()
        and if row.found.verdict is :certain { other.found.verdict is :certain }
    }
  }
}

// Whether each row is of a real mention in the file that includes one of our cases, on its pages.
pub spec fn are_right(all: [Row], file: File, ours: Docket) -> Bool {
  every row in all {
    row.is_well_formed() and row.found.is_right(file, row.earlier_pages, ours)
  }
}

// Whether each of the mention's repairs that passes the check has a row.
pub spec fn show(all: [Row], mention: Mention) -> Bool {
  opaque

  every number: CaseNumber {
    if is_repair(mention.characters, number) {
      any row in all { row.found.is_of(mention) and row.number == number }
    }
  }
}

// Whether the rows are right, and show every mention in the file that could be one of our cases.
pub spec fn are_complete(all: [Row], file: File, ours: Docket) -> Bool {
  are_right(all, file, ours) and every mention: Mention {
    if concerns(mention, file, ours) { show(all, mention) }
  }
}

pub spec fn concerns(mention: Mention, file: File, ours: Docket) -> Bool {
  mention.flow.file == file and mention.is_real() and ours.wants(mention.characters)
}

// A row only says "certain" if the number that it gives is what was scanned, character for
// character, and passes the check.
pub proof fn certain_row_is_as_scanned(row: Row, file_name: [u8]) {
  require row.is_well_formed(), "certain".bytes.is_prefix_of(row.text(file_name))
  claim ("certain\t".bytes + row.found.sighting.reading.characters + "\t".bytes).is_prefix_of(
    row.text(file_name)
  )
  claim spells(row.found.sighting.reading.characters, row.number) and row.number % 97 == 1

  spec reading = row.found.sighting.reading
  prove row.text(file_name)[0] == 'c' and row.found.verdict is :certain
  scanned.spelling_is_unique(reading.characters, row.number, row.cells.written, row.number)
}

// Nor does it if the number passed over a dash. Only gaps come between its characters.
pub proof fn certain_row_has_no_stray(row: Row, file: File, ours: Docket) {
  require row.found.verdict is :certain, row.found.is_right(file, row.earlier_pages, ours)

  spec reading = row.found.sighting.reading
  claim any flow: Flow {
    flow.file == file and reading.is_in(flow) and every place in 0..18 {
      flow.has_only_gaps(reading.offsets[place] + 1, reading.offsets[place + 1])
    }
  }
}

// No notice, label or file name can forge a row, or push a cell into another column.
pub proof fn row_is_one_line(row: Row, file_name: [u8]) {
  require row.is_well_formed(), is_cell(file_name)
  claim row.text(file_name).count(byte => byte == '\n') == 1 and row.text(file_name).last() == '\n'
  claim row.text(file_name).count(byte => byte == '\t') == 6

  cells_make_one_line(row.number, row.cells, file_name, row.pages())
}

// Whether the text is one line of seven cells that calls this number a near miss, with a label that
// no spreadsheet would misread.
pub spec fn is_near_row(text: [u8], number: CaseNumber) -> Bool {
  "near\t".bytes.is_prefix_of(text)
    and text.size >= 25
    and spells(text[5..24], number)
    and not is_misread(text[25..])
    and text.count(byte => byte == '\t') == 6
    and text.count(byte => byte == '\n') == 1
    and text.last() == '\n'
}
