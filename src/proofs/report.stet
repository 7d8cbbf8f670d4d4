// Lemmas for report.stet.
part of report

spec fn added(was: [u8], now: [u8]) -> [u8] {
  require cells.continues(was, now)
  claim now == was + result and cells.is_cell(result)

  now[was.size..]
}

spec fn drafted_text(drafted: [Row]) -> [u8] { drafted.flat_map(row => row.head() + row.tail()) }

spec fn Blank.is_for(self, row: Row, start: Int) -> Bool {
  @at == start + row.head().size
    and @first_page == row.found.sighting.first_page
    and @last_page == row.found.sighting.last_page
}

spec fn is_draft_of(text: [u8], blanks: [Blank], drafted: [Row]) -> Bool {
  opaque

  claim if result {
    blanks.size == drafted.size and text == drafted_text(drafted)
  }

  text == drafted_text(drafted) and blanks.size == drafted.size and every index, blank in blanks {
    blank.is_for(drafted[index], drafted_text(drafted[..index]).size)
  }
}

proof fn row_is_drafted(text: [u8], blanks: [Blank], drafted: [Row], row: Row) {
  require is_draft_of(text, blanks, drafted)
  claim every blank: Blank {
    if blank.is_for(row, text.size) {
      is_draft_of(text + row.head() + row.tail(), blanks + [blank], drafted + [row])
    }
  }
}

// Whether `out` is `whole`, but for the rest of the draft's first `count` rows, which is at `from`.
spec fn is_filled_to(out: [u8], from: Int, draft: Draft, count: Int, whole: [u8]) -> Bool {
  0 <= count <= draft.drafted.size
    and 0 <= from <= drafted_text(draft.drafted[..count]).size
    and out + drafted_text(draft.drafted[..count])[from..] == whole
}

proof fn blank_is_filled(
  out: [u8],
  from: Int,
  draft: Draft,
  count: Int,
  all: [Row],
  file_name: [u8],
  earlier_pages: Int,
) {
  require 0 <= count < draft.blanks.size, all == draft.rows(earlier_pages)
  require is_filled_to(out, from, draft, count, rows.text_of(all[..count], file_name))

  spec at = draft.blanks[count].at
  claim from <= at <= draft.text.size
  claim is_filled_to(
    out + draft.text[from..at] + file_name + "\t".bytes + all[count].pages(),
    at,
    draft,
    count + 1,
    rows.text_of(all[..count + 1], file_name),
  )

  spec row = draft.drafted[count]
  spec earlier = drafted_text(draft.drafted[..count])
  prove draft.drafted == draft.drafted[..count] + [row] + draft.drafted[count + 1..]
  prove draft.text == earlier + row.head() + row.tail() + drafted_text(draft.drafted[count + 1..])
  prove at == earlier.size + row.head().size
  prove rows.text_of(all[..count + 1], file_name)
    == rows.text_of(all[..count], file_name) + all[count].text(file_name)
}
