// Lemmas for rows.stet.
part of rows

// Whether the rows are right, and show each of our mentions but those that the sieve still awaits.
pub spec fn keep_up(
  all: [Row],
  so_far: Sieve,
  earlier_pages: Int,
  file: File,
  ours: Docket,
) -> Bool {
  opaque

  so_far.follows(file)
    and so_far.earlier_pages(file) == earlier_pages
    and are_right(all, file, ours)
    and every mention: Mention {
      if concerns(mention, file, ours) { show(all, mention) or so_far.awaits(mention) }
    }
}

pub proof fn none_keep_up(fresh: Sieve, ours: Docket) {
  require fresh.position == 0, fresh.page == 1
  claim every file: File {
    if fresh.is_ready_for(file) { keep_up([], fresh, 0, file, ours) }
  }
}

// At the end of the file, nothing is left to await.
pub proof fn keep_up_to_the_end(all: [Row], done: Sieve, earlier_pages: Int, ours: Docket) {
  claim every file: File {
    if keep_up(all, done, earlier_pages, file, ours) and done.position >= file.bytes.size {
      are_complete(all, file, ours)
    }
  }
}

pub proof fn follow_matches(
  had: [Row],
  added: [Row],
  found: [Match],
  earlier_pages: Int,
  file: File,
  ours: Docket,
) {
  require are_for(added, found), every row in added { row.earlier_pages == earlier_pages }
  require are_right(had, file, ours), track.are_right(found, file, earlier_pages, ours)
  claim are_right(had + added, file, ours)
  claim every mention: Mention {
    if show(had, mention) or track.include(found, mention) { show(had + added, mention) }
  } by {
    if not show(had, mention) {
      prove every each in found {
        if each.is_of(mention) { show(had + added, mention) }
      } by {
        match_is_shown(had, added, found, each, mention)
      }
    }
  }
}

proof fn repairs_are_of_matches(found: [Match], one: Match, number: CaseNumber) {
  claim found.flat_map(each => each.numbers.map(repair => (each, repair))).has((one, number))
    == (found.has(one) and one.numbers.has(number))

  if found.last() is some(last) { repairs_are_of_matches(found[..found.size - 1], one, number) }
}

proof fn match_is_shown(had: [Row], added: [Row], found: [Match], one: Match, mention: Mention) {
  require are_for(added, found), found.has(one), one.is_of(mention)
  claim show(had + added, mention)

  prove every number: CaseNumber {
    if is_repair(mention.characters, number) {
      any row in added { row.found == one and row.number == number }
    }
  } by {
    repairs_are_of_matches(found, one, number)
  }
}

pub proof fn keep_up_with_window(
  had: [Row],
  draft: Draft,
  before: Sieve,
  after: Sieve,
  piece: Window,
  earlier_pages: Int,
  ours: Docket,
) {
  require after.has_sifted(before, piece, [], draft.matches, ours)
  claim every file: File {
    if keep_up(had, before, earlier_pages, file, ours) and piece.is_in(file) {
      keep_up(had + draft.rows(earlier_pages), after, earlier_pages, file, ours)
    }
  } by {
    follow_matches(had, draft.rows(earlier_pages), draft.matches, earlier_pages, file, ours)
  }
}

proof fn are_among_longer(kept: [Row], all: [Row], more: [Row]) {
  require are_among(kept, all)
  claim are_among(kept, all + more) and are_among(kept + more, all + more)

  if more.size > 0 { are_among_longer(kept, all, more[..more.size - 1]) }
}

pub proof fn match_is_kept(kept: [Row], all: [Row], own: [Row]) {
  require abridge(kept, all), are_whole(own)
  claim abridge(kept + own, all + own)

  are_among_longer(kept, all, own)
}

pub proof fn match_is_left_out(kept: [Row], all: [Row], own: [Row], pages: Pages) {
  require abridge(kept, all)
  require every row in own {
    row.is_on(pages) and have(kept, row.number, pages, row.found.verdict is :certain)
  }

  claim abridge(kept, all + own)

  // The rows that stay are still in order among the longer list.
  are_among_longer(kept, all, own)
}

proof fn cells_make_one_line(number: CaseNumber, all: Cells, file_name: [u8], pages: [u8]) {
  require all.are_well_formed(number), is_cell(file_name), is_cell(pages)

  spec text = all.text(file_name, pages)
  claim text.count(byte => byte == '\n') == 1 and text.last() == '\n'
  claim text.count(byte => byte == '\t') == 6

  prove is_cell(all.written)
  prove every cell in [
    all.verdict,
    all.written,
    all.label,
    file_name,
    pages,
    all.reason,
    all.context,
  ] {
    cell.count(byte => byte == '\n') == 0 and cell.count(byte => byte == '\t') == 0
  }

  prove all.head().count(byte => byte == '\t') == 3 and all.tail().count(byte => byte == '\t') == 2
}

pub proof fn cells_make_near_row(number: CaseNumber, all: Cells, file_name: [u8], pages: Pages) {
  require all.verdict == "near".bytes, all.are_well_formed(number), is_cell(file_name)

  spec text = all.text(file_name, page_cell(pages.0, pages.1))
  claim is_near_row(text, number)

  cells_make_one_line(number, all, file_name, page_cell(pages.0, pages.1))
  prove all.written.size == 19
}
