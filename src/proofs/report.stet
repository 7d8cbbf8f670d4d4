// Lemmas for report.stet.
part of report

spec fn is_draft_of(text: [u8], outlines: [Outline], drafted: [Row]) -> Bool {
  opaque

  claim if result { outlines.size == drafted.size }

  outlines.size == drafted.size and every index, outline in outlines {
    outline.is_in(text) and outline.cells == drafted[index].cells
  }
}

// Whether these are all the rows of one match, which has the entry's pages and verdict.
pub spec fn Entry.is_for(self, own: [Row]) -> Bool {
  rows.are_whole(own) and every row in own {
    row.found.sighting.first_page == @first_page
      and row.found.sighting.last_page == @last_page
      and (row.found.verdict is :certain) == @is_certain
  }
}

// How many rows the first `count` entries have.
pub spec fn rows_in(entries: [Entry], count: Int) -> Int {
  if 0 < count <= entries.size { entries[count - 1].to } else { 0 }
}

// Whether the entries share the rows out among them, in order.
pub spec fn are_entries_of(entries: [Entry], all: [Row]) -> Bool {
  rows_in(entries, entries.size) == all.size and every index, entry in entries {
    rows_in(entries, index) == entry.from <= entry.to <= all.size
      and entry.is_for(all[entry.from..entry.to])
  }
}

// An entry's rows are the same whichever page the draft begins on.
pub proof fn entry_is_for_rows(draft: Draft, entry: Entry, earlier_pages: Int) {
  require draft.entries.has(entry)
  claim entry.from <= entry.to <= draft.rows(earlier_pages).size

  spec own = draft.rows(earlier_pages)[entry.from..entry.to]
  claim entry.is_for(own) and draft.numbers_of(entry) == own.map(row => row.number)

  spec drafted = draft.drafted[entry.from..entry.to]
  stay_whole(drafted, earlier_pages)
}

proof fn stay_whole(own: [Row], earlier_pages: Int) {
  require rows.are_whole(own)
  claim rows.are_whole(own.map(row => Row { ..row, earlier_pages }))
}
