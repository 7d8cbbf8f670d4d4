// Why a skim may pass each kind of mark. Each step keeps `Start.has_reached` and `has_listed`.
part of skim

// Whether its marks and its doubts are those of this window.
pub spec fn Skimmer.is_for(self, window: Window, ours: Docket) -> Bool {
  opaque

  (@end <= margin or marks.are_marks(@marks, window.bytes, margin, @end))
    and @doubts.last() == @marks.size
    and are_doubts(@doubts[..@doubts.size - 1], @marks, window.bytes, ours, @marks.size)
}

// Whether it has passed no mark from `at` on, and no doubt that's beyond its next mark.
pub spec fn Skimmer.is_behind(self, at: Int) -> Bool {
  @next_mark <= @marks.size
    and (@next_mark == 0 or @marks[@next_mark - 1] < at)
    and @next_doubt < @doubts.size
    and (@next_doubt == 0 or @doubts[@next_doubt - 1] < @next_mark)
}

// Whether these are indexes in order, and the rest of the first `count` marks aren't our concern.
spec fn are_doubts(doubts: [Size], found: [Size], text: [u8], ours: Docket, count: Int) -> Bool {
  opaque

  count <= found.size
    and (every doubt in doubts { doubt < count })
    and every index in 0..=doubts.size {
      after = if index == 0 { 0 } else { doubts[index - 1] + 1 }
      before = if index == doubts.size { count } else { Int(doubts[index]) }
      after <= before and every other in after..before { lanes.is_theirs(text, found[other], ours) }
    }
}

proof fn doubts_go_on(
  doubts: [Size],
  found: [Size],
  text: [u8],
  ours: Docket,
  from: Int,
  to: Size,
) {
  require are_doubts(doubts, found, text, ours, from), 0 <= from <= to <= found.size
  require every index in from..to { lanes.is_theirs(text, found[index], ours) }
  claim are_doubts(doubts, found, text, ours, to)
  claim if to < found.size { are_doubts(doubts + [to], found, text, ours, to + 1) }
}

spec fn are_neighbors(text: [u8], first: Int, second: Int) -> Bool {
  0 <= first < second < text.size and every at in first + 1..second { is_space(text[at]) }
}

proof fn clearing_takes_one(mask: u64) {
  require mask.count_ones() > 0
  claim mask != 0 and masks.clear_first_set_bit(mask).count_ones() == mask.count_ones() - 1
}

// Whether `found` has one more match than `had`, for the characters in those positions, if they're
// ours.
spec fn is_read(
  window: Window,
  positions: [Int],
  page: Int,
  ours: Docket,
  had: [Match],
  found: [Match],
) -> Bool {
  characters = characters_at(positions, window.bytes)
  if not ours.wants(characters) { return found == had }

  found.last() is some(added)
    and found == had + [added]
    and added.sighting.reading.characters[..] == characters
    and added.sighting.reading.offsets[..] == positions.map(at => window.offset + at)
    and added.sighting.first_page == page
    and added.sighting.last_page == page
}

// Whether a heading goes on from the form feed to the start of a line, with that many still to
// come.
spec fn is_heading_to(file: File, feed: Int, at: Int, lines_left: Int) -> Bool {
  file.heading_at(at) == mentions.Heading { lines_left, line_has_text: false }
    and every earlier in feed + 1..at { file.is_in_heading(earlier) }
}

proof fn line_is_passed(file: File, feed: Int, from: Int, end: Int) {
  require from <= end,
    file.has_no_feed(from, end + 1),
    file.is_in_heading(from),
    not is_space(file.bytes[from])
  require every at in feed + 1..from { file.is_in_heading(at) }
  require file.bytes[end] is '\n' | '\r',
    every at in from..end { file.bytes[at] is not '\n' | '\r' }
  claim is_heading_to(file, feed, end + 1, file.heading_at(from).lines_left - 1)

  mentions.stays_on_line(file, from, end)
}

// Whether the run of the body that a page break falls in is too short for a number, and ends just
// before `rest`.
spec fn is_clean_to(text: [u8], top: Int, feed: Int, rest: Int, layout: Layout) -> Bool {
  opaque

  any other in 0..top {
    any body in feed + 1..rest {
      is_clean_around(File { bytes: text, layout }, other, top, feed, body, rest)
    }
  }
}

spec fn is_clean_around(file: File, other: Int, top: Int, feed: Int, body: Int, rest: Int) -> Bool {
  opaque

  0 <= other < top <= feed < body < rest <= file.bytes.size
    and is_heading_to(file, feed, body, 0)
    and ends_run(file.bytes[other])
    and ends_run(file.bytes[rest - 1])
    and (top - 1 - other) + (rest - 1 - body) < width
}

spec fn Skimmer.mark_at(self, index: Int) -> Int {
  if 0 <= index < @marks.size { @marks[index] } else { @end }
}

// Whether `at` is after the marks before that index, and not beyond that one.
spec fn Skimmer.is_between(self, index: Int, at: Int, from: Int, first: Int) -> Bool {
  0 <= first <= index <= @marks.size
    and from <= at <= @mark_at(index)
    and (index == 0 or @marks[index - 1] < at)
}

spec fn Skimmer.has_no_doubt_before(self, doubt: Int, index: Int) -> Bool {
  0 <= doubt < @doubts.size
    and index <= @doubts[doubt] <= @marks.size
    and (doubt == 0 or @doubts[doubt - 1] < index)
}

spec fn is_quiet(text: [u8], from: Int, to: Int) -> Bool {
  0 <= from <= to <= text.size and every at in from..to { not marks.needs_look(text, at) }
}

spec fn Start.has_footer(self, footer: Footer, rest: Int) -> Bool {
  opaque

  claim if result { rest <= footer.top }

  footer.is_for(@window, rest - 1, @layout)
}

// Whether it's a mention that begins no earlier than `rest`, and ends on that page.
spec fn Start.is_on_page(self, mention: Mention, rest: Int) -> Bool {
  file = mention.flow.file
  @is_in(file)
    and mention.is_real()
    and mention.flow == file.body(file.page_at(@window.offset + rest))
    and @window.offset + rest <= mention.offsets[0]
}

// Whether the mention has its own dash there, and is as the window has it up to that.
spec fn has_dash_at(mention: Mention, window: Window, dash: Int) -> Bool {
  mention.is_real()
    and window.offset <= mention.offsets[0]
    and mention.offsets[16] == window.offset + dash
    and dash < window.bytes.size
    and every at in mention.offsets[0]..=mention.offsets[16] {
      mention.flow.byte(at) == window.bytes[at - window.offset]
    }
}

spec fn is_no_numbers_dash(window: Window, dash: Int) -> Bool {
  opaque

  every mention: Mention { not has_dash_at(mention, window, dash) }
}

// Whether, in any mention that has this dash, the last character before `at` is in that place.
spec fn has_gone_back(window: Window, dash: Int, at: Int, place: Int) -> Bool {
  0 <= place < 16 and every mention: Mention {
    if has_dash_at(mention, window, dash) {
      mention.offsets[place] < window.offset + at <= mention.offsets[place + 1]
    }
  }
}

proof fn skim_begins(start: Start, footer: Footer) {
  require 0 < start.from <= start.window.bytes.size, ends_run(start.window.bytes[start.from - 1])
  require footer.is_for(start.window, start.from - 1, start.layout)
  claim start.has_reached(start.from, start.page, start.found)
    and start.has_footer(footer, start.from)
  claim start.has_listed(start.from, start.from, start.found)

  none_is_listed_yet(start, start.from, start.found)
}

proof fn none_is_listed_yet(start: Start, rest: Int, found: [Match]) {
  require 0 <= rest <= start.window.bytes.size
  claim start.has_listed(rest, rest, found)

  prove every mention: Mention {
    if start.is_on_page(mention, rest) { mention.offsets[16] >= start.window.offset + rest }
  } by {
    mentions.is_in_order(mention)
  }
}

proof fn is_quiet_around(
  skimmer: Skimmer,
  window: Window,
  ours: Docket,
  index: Int,
  at: Int,
  from: Int,
  first: Int,
) {
  require skimmer.is_for(window, ours),
    skimmer.is_between(index, at, from, first),
    margin <= from < skimmer.end <= window.bytes.size

  spec mark = skimmer.mark_at(index)
  claim is_quiet(window.bytes, at, mark) and mark <= skimmer.end
  claim if index < skimmer.marks.size {
    (is_dash(window.bytes[mark]) or window.bytes[mark] == form_feed)
      and is_quiet(window.bytes, mark + 1, skimmer.mark_at(index + 1))
      and skimmer.mark_at(index + 1) <= skimmer.end
  }
}

proof fn theirs_are_passed(
  start: Start,
  skimmer: Skimmer,
  first: Int,
  doubt: Int,
  index: Int,
  rest: Int,
  at: Int,
  page: Int,
  found: [Match],
) {
  require skimmer.is_for(start.window, start.ours),
    margin <= start.from < skimmer.end <= start.window.bytes.size
  require skimmer.is_between(index, at, start.from, first),
    skimmer.has_no_doubt_before(doubt, index)
  require start.has_reached(rest, page, found), start.has_listed(rest, at, found)
  decreases skimmer.marks.size - index

  spec end = Int(skimmer.doubts[doubt])
  spec later = skimmer.mark_at(end)
  claim start.has_listed(rest, later, found)
    and skimmer.is_between(end, later, start.from, first)
    and later <= skimmer.end
  claim if end < skimmer.marks.size { skimmer.has_no_doubt_before(doubt + 1, end + 1) }

  prove are_doubts(
    skimmer.doubts[..skimmer.doubts.size - 1],
    skimmer.marks,
    start.window.bytes,
    start.ours,
    skimmer.marks.size,
  )
  quiet_is_passed(start, rest, at, page, found, skimmer.mark_at(index))
  if index < end {
    spec text = start.window.bytes
    spec dash = skimmer.marks[index]
    prove every positions: List<Int> {
      if are_positions_around(positions, text, dash)
          and all_fit(characters_at(positions, text))
          and not start.ours.wants(characters_at(positions, text)) {
        start.has_listed(rest, dash + 1, found)
      }
    } by {
      number_is_passed(start, rest, page, found, dash, positions, found)
    }

    theirs_are_passed(start, skimmer, first, doubt, index + 1, rest, dash + 1, page, found)
  }
}

// What a skim that has reached `rest` knows of the file, up to the next form feed.
proof fn is_in_body(start: Start, rest: Int, page: Int, found: [Match], to: Int, file: File) {
  spec offset = start.window.offset

  require start.has_reached(rest, page, found),
    start.is_in(file),
    footers.has_no_feed(start.window.bytes, rest, to)

  claim every each in offset + rest - 1..=offset + to {
    not file.is_in_heading(each) and file.page_at(each) == start.earlier_pages(file) + page
  }

  claim every each in offset + rest - 1..offset + to {
    file.body(file.page_at(offset + rest)).byte(each) == start.window.bytes[each - offset]
  }

  mentions.stays_on_page(file, offset + rest - 1, offset + to)
  mentions.pages_add_up(file, offset + start.from, offset + rest)
  prove file.bytes[offset + start.from..offset + rest] == start.window.bytes[start.from..rest]
}

proof fn dash_needs_look(mention: Mention, window: Window, dash: Int) {
  require has_dash_at(mention, window, dash)
  claim marks.needs_look(window.bytes, dash)

  mentions.is_in_order(mention)
  mentions.has_no_other(mention)
}

// No number on the page has its own dash in a quiet stretch.
proof fn quiet_is_passed(start: Start, rest: Int, at: Int, page: Int, found: [Match], to: Int) {
  spec offset = start.window.offset

  require start.has_reached(rest, page, found),
    start.has_listed(rest, at, found),
    is_quiet(start.window.bytes, at, to)

  claim start.has_listed(rest, to, found)

  prove every mention: Mention {
    if start.is_on_page(mention, rest) and mention.offsets[16] < offset + to {
      mention.offsets[16] < offset + at
    }
  } by {
    is_in_body(start, rest, page, found, to, mention.flow.file)
    dash_needs_look(mention, start.window, mention.offsets[16] - offset)
  }
}

proof fn misfit_is_passed(start: Start, rest: Int, page: Int, found: [Match], dash: Int) {
  require start.has_reached(rest, page, found), start.has_listed(rest, dash, found)
  require dash < start.window.bytes.size,
    start.window.bytes[dash] != form_feed,
    is_no_numbers_dash(start.window, dash)
  claim start.has_listed(rest, dash + 1, found)

  prove every mention: Mention {
    if start.is_on_page(mention, rest) { mention.offsets[16] != start.window.offset + dash }
  } by {
    is_in_body(start, rest, page, found, dash + 1, mention.flow.file)
  }
}

proof fn number_is_passed(
  start: Start,
  rest: Int,
  page: Int,
  had: [Match],
  dash: Int,
  positions: [Int],
  found: [Match],
) {
  spec text = start.window.bytes
  spec offset = start.window.offset
  spec characters = characters_at(positions, text)

  require start.has_reached(rest, page, had), start.has_listed(rest, dash, had)
  require are_positions_around(positions, text, dash), all_fit(characters)
  require is_read(start.window, positions, page, start.ours, had, found)

  claim start.has_reached(rest, page, found) and start.has_listed(rest, dash + 1, found)

  prove positions.size == width and positions[16] == dash
  prove dash < positions[17] < positions[18] and footers.has_no_feed(text, rest, positions[18] + 1)
  prove every file: File {
    if start.is_in(file) and are_right(had, file, start.earlier_pages(file), start.ours) {
      are_right(found, file, start.earlier_pages(file), start.ours)
    }
  } by {
    if start.ours.wants(characters) {
      is_in_body(start, rest, page, had, positions[18] + 1, file)
      spec added = found[had.size]
      spec flow = file.body(file.page_at(offset + rest))
      positions_are_a_mention(added.sighting.reading.in_flow(flow), start.window, rest, positions)
      matches.is_right_if(added, flow, start.earlier_pages(file), start.ours)
    }
  }

  prove every mention: Mention {
    if start.is_on_page(mention, rest)
        and mention.offsets[16] == offset + dash
        and start.ours.wants(mention.characters) {
      include(found, mention)
    }
  } by {
    is_in_body(start, rest, page, had, positions[18] + 1, mention.flow.file)
    spec seen = Mention {
      flow: mention.flow,
      characters,
      offsets: positions.map(each => offset + each),
    }

    positions_are_a_mention(seen, start.window, rest, positions)
    mentions.is_unique(mention, seen, 16)
  }
}

proof fn positions_are_a_mention(mention: Mention, window: Window, at: Int, positions: [Int]) {
  spec text = window.bytes

  require positions.size == width,
    are_positions_around(positions, text, positions[16]),
    0 < at <= positions[16],
    ends_run(text[at - 1])
  require mention.characters == characters_at(positions, text),
    mention.offsets == positions.map(each => window.offset + each),
    all_fit(mention.characters)
  require every each in window.offset + at..=window.offset + positions[18] {
    mention.flow.byte(each) == text[each - window.offset]
  }

  claim mention.is_real() and at <= positions[0] <= positions[18]
  claim every place in 0..width - 1 {
    mention.flow.has_only_gaps(mention.offsets[place] + 1, mention.offsets[place + 1])
  }

  prove every back in 0..=16 { at <= positions[16 - back] <= positions[16] }

  prove every place in 1..width {
    mention.flow.has_only_gaps(mention.offsets[place - 1] + 1, mention.offsets[place])
  }
}

// No number crosses prose that's above the footer, so each that begins before it lies on this page.
proof fn comes_to_rest(
  start: Start,
  rest: Int,
  at: Int,
  page: Int,
  found: [Match],
  footer: Footer,
  later: Int,
) {
  spec offset = start.window.offset
  spec text = start.window.bytes

  require start.has_reached(rest, page, found),
    start.has_listed(rest, at, found),
    start.has_footer(footer, rest)
  require rest <= later <= min(at, footer.top), later == rest or ends_run(text[later - 1])

  claim start.has_reached(later, page, found)

  prove every file: File {
    if start.is_in(file) { file.is_at_rest(offset + later) }
  } by {
    is_in_body(start, rest, page, found, later, file)
  }

  prove every mention: Mention {
    if start.is_in(mention.flow.file)
        and mention.is_real()
        and start.ours.wants(mention.characters)
        and rest <= mention.offsets[0] - offset < later {
      include(found, mention)
    }
  } by {
    spec file = mention.flow.file
    spec flow = file.body(file.page_at(offset + rest))
    is_in_body(start, rest, page, found, later, file)
    mentions.none_crosses_rest(mention, offset + later)
    mentions.is_in_order(mention)
    prove scanned.fits(mention.flow.byte(mention.offsets[0]), 0)
    mentions.is_also_in(mention, flow)
    prove include(found, Mention { ..mention, flow })
  }
}

proof fn later_matches_are_dropped(
  start: Start,
  rest: Int,
  page: Int,
  all: [Match],
  kept: [Match],
) {
  require start.has_reached(rest, page, all),
    kept.is_prefix_of(all),
    kept.size >= min(start.found.size, all.size)
  require every index in kept.size..all.size { all[index].start() >= start.window.offset + rest }
  claim start.has_reached(rest, page, kept)
}

proof fn break_is_passed(
  start: Start,
  rest: Int,
  page: Int,
  found: [Match],
  footer: Footer,
  feed: Int,
  next_rest: Int,
  next_footer: Footer,
) {
  spec text = start.window.bytes
  spec top = min(footer.top, feed)

  require start.has_reached(rest, page, found),
    start.has_listed(rest, feed, found),
    start.has_footer(footer, rest)
  require text.get(feed) == form_feed,
    is_quiet(text, feed + 1, next_rest),
    is_clean_to(text, top, feed, next_rest, start.layout)
  require next_footer.is_for(start.window, next_rest - 1, start.layout)

  claim start.has_reached(next_rest, page + 1, found)
    and start.has_listed(next_rest, next_rest, found)
  claim start.has_footer(next_footer, next_rest)

  none_is_listed_yet(start, next_rest, found)
  spec local = File { bytes: text, layout: start.layout }
  prove every other in 0..top {
    every body in feed + 1..next_rest {
      if is_clean_around(local, other, top, feed, body, next_rest) {
        start.has_reached(next_rest, page + 1, found)
      }
    }
  } by {
    if is_clean_around(local, other, top, feed, body, next_rest) {
      clean_break_is_passed(start, rest, page, found, footer, other, feed, body, next_rest)
    }
  }
}

proof fn clean_break_is_passed(
  start: Start,
  rest: Int,
  page: Int,
  found: [Match],
  footer: Footer,
  other: Int,
  feed: Int,
  body: Int,
  next_rest: Int,
) {
  spec text = start.window.bytes
  spec offset = start.window.offset
  spec top = min(footer.top, feed)

  require start.has_reached(rest, page, found),
    start.has_listed(rest, feed, found),
    start.has_footer(footer, rest)
  require text.get(feed) == form_feed,
    is_quiet(text, feed + 1, next_rest),
    is_clean_around(File { bytes: text, layout: start.layout }, other, top, feed, body, next_rest)
  require every file: File {
    if start.is_in(file) { not file.is_in_footer(offset + next_rest - 1) }
  }

  claim start.has_reached(next_rest, page + 1, found)

  spec last_rest = max(other + 1, rest)
  comes_to_rest(start, rest, feed, page, found, footer, last_rest)
  prove every each in rest..next_rest { each == feed or text[each] != form_feed }
  prove text[rest..feed].count(byte => byte == form_feed) == 0
    and text[feed + 1..next_rest].count(byte => byte == form_feed) == 0
  prove every file: File {
    if start.is_in(file) {
      every each in offset + feed + 1..offset + next_rest {
        file.is_in_heading(each) == (each < offset + body)
      }
    }
  } by {
    prove every each in offset + feed + 1..offset + next_rest {
      file.is_in_heading(each) == (each < offset + body)
    } by {
      heading_is_local(file, start.window, feed, each - offset)
    }
  }

  prove every file: File {
    if start.is_in(file) { file.is_at_rest(offset + next_rest) }
  }

  // What begins in between lies on the old page, with its footer as ordinary text.
  prove every mention: Mention {
    if start.is_in(mention.flow.file)
        and mention.is_real()
        and last_rest <= mention.offsets[0] - offset < next_rest {
      start.is_on_page(mention, rest) and mention.offsets[16] < offset + feed
    }
  } by {
    spec file = mention.flow.file
    is_in_body(start, rest, page, found, feed, file)
    mentions.stays_on_page(file, offset + feed, offset + feed)
    mentions.none_crosses_rest(mention, offset + next_rest)
    prove scanned.fits(mention.flow.byte(mention.offsets[0]), 0)
      and scanned.fits(mention.flow.byte(mention.offsets[16]), 16)
    if mention.flow.is_headings {
      heading_is_not_quiet(mention, start.window, feed + 1, next_rest)
    } else if mention.flow.last_page > file.page_at(offset + feed) {
      prove footers.has_fewer_lines_to_come(
        file,
        offset + top,
        offset + feed,
        start.layout.footer_lines,
      )
      prove every each in offset + top..offset + body {
        mentions.is_gap(mention.flow.byte(each)) or ends_run(mention.flow.byte(each))
      }

      has_room_around(mention, offset + top, offset + body)
    } else {
      mentions.is_by_last_page(mention, 0, offset + rest)
      mentions.is_by_last_page(mention, 16, min(mention.offsets[16], offset + feed + 1))
    }
  }
}

// After a form feed, what came before it makes no difference to the heading.
proof fn heading_is_local(file: File, window: Window, feed: Int, at: Int) {
  require window.is_in(file), 0 <= feed < at <= window.bytes.size, window.bytes[feed] == form_feed
  decreases at - feed
  claim file.heading_at(window.offset + at)
    == File { bytes: window.bytes, layout: file.layout }.heading_at(at)

  if at > feed + 1 { heading_is_local(file, window, feed, at - 1) }
}

proof fn heading_is_not_quiet(mention: Mention, window: Window, from: Int, to: Int) {
  require mention.is_real(), mention.flow.is_headings, window.is_in(mention.flow.file)
  require 0 <= from <= mention.offsets[0] - window.offset,
    mention.end() - window.offset <= to <= window.bytes.size
  claim not is_quiet(window.bytes, from, to)

  mentions.is_from_the_file(mention)
  dash_needs_look(mention, window, mention.offsets[16] - window.offset)
}

// A mention's 19 characters have to fit on the two sides of a stretch that has none.
proof fn has_room_around(mention: Mention, from: Int, to: Int) {
  require mention.is_real(), from <= to
  require every at in from..to {
    mentions.is_gap(mention.flow.byte(at)) or ends_run(mention.flow.byte(at))
  }

  claim max(from - mention.offsets[0], 0) + max(mention.end() - to, 0) >= width

  prove every place in 0..width { not from <= mention.offsets[place] < to }
}
