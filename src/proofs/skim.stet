// Why a skim may pass each kind of mark. Each step keeps `Start.has_reached`.
part of skim

// Whether its marks and its doubts are those of this window.
pub spec fn Skimmer.is_for(self, window: Window, ours: Docket) -> Bool {
  opaque

  (@end <= margin or marks.are_marks(@marks, window.bytes, margin, @end))
    and @doubts.last() == @marks.size
    and are_doubts(@doubts[..@doubts.size - 1], @marks, window.bytes, ours, @marks.size)
}

// Whether it has passed no mark from `at` on, and no doubt that's beyond its next mark.
pub spec fn Skimmer.is_behind(self, at: Int) -> Bool {
  @next_mark <= @marks.size
    and (@next_mark == 0 or @marks[@next_mark - 1] < at)
    and @next_doubt < @doubts.size
    and (@next_doubt == 0 or @doubts[@next_doubt - 1] < @next_mark)
}

// Whether these are indexes in order, and the rest of the first `count` marks aren't our concern.
spec fn are_doubts(doubts: [Size], found: [Size], text: [u8], ours: Docket, count: Int) -> Bool {
  opaque

  count <= found.size
    and (every doubt in doubts { doubt < count })
    and every index in 0..=doubts.size {
      after = if index == 0 { 0 } else { doubts[index - 1] + 1 }
      before = if index == doubts.size { count } else { Int(doubts[index]) }
      after <= before and every other in after..before { lanes.is_theirs(text, found[other], ours) }
    }
}

proof fn doubts_go_on(
  doubts: [Size],
  found: [Size],
  text: [u8],
  ours: Docket,
  from: Int,
  to: Size,
) {
  require are_doubts(doubts, found, text, ours, from), 0 <= from <= to <= found.size
  require every index in from..to { lanes.is_theirs(text, found[index], ours) }
  claim are_doubts(doubts, found, text, ours, to)
  claim if to < found.size { are_doubts(doubts + [to], found, text, ours, to + 1) }
}

spec fn are_neighbors(text: [u8], first: Int, second: Int) -> Bool {
  0 <= first < second < text.size and every at in first + 1..second { is_space(text[at]) }
}

proof fn clearing_takes_one(mask: u64) {
  require mask.count_ones() > 0
  claim mask != 0 and masks.clear_first_set_bit(mask).count_ones() == mask.count_ones() - 1
}

// Whether `found` has one more match than `had`, for the characters in those places, if they're
// ours.
spec fn is_read(
  window: Window,
  places: [Int],
  page: Int,
  ours: Docket,
  had: [Match],
  found: [Match],
) -> Bool {
  characters = characters_at(places, window.bytes)
  if not ours.wants(characters) { return found == had }

  found.last() is some(added)
    and found == had + [added]
    and added.sighting.reading.characters[..] == characters
    and added.sighting.reading.offsets[..] == places.map(at => window.offset + at)
    and added.sighting.first_page == page
    and added.sighting.last_page == page
}

// Whether a heading goes on from the form feed to the start of a line, with that many still to
// come.
spec fn is_heading_to(file: File, feed: Int, at: Int, lines_left: Int) -> Bool {
  file.heading_at(at) == mentions.Heading { lines_left, line_has_text: false }
    and every earlier in feed + 1..at { file.is_in_heading(earlier) }
}

proof fn line_is_passed(file: File, feed: Int, from: Int, end: Int) {
  require from <= end,
    file.has_no_feed(from, end + 1),
    file.is_in_heading(from),
    not is_space(file.bytes[from])
  require every at in feed + 1..from { file.is_in_heading(at) }
  require file.bytes[end] is '\n' | '\r',
    every at in from..end { file.bytes[at] is not '\n' | '\r' }
  claim is_heading_to(file, feed, end + 1, file.heading_at(from).lines_left - 1)

  mentions.stays_on_line(file, from, end)
}

// Whether the run of the body that a page break falls in is too short for a number, and ends just
// before `rest`.
spec fn is_clean_to(text: [u8], feed: Int, rest: Int, layout: Layout) -> Bool {
  opaque

  any other in 0..feed {
    any body in feed + 1..rest {
      is_clean_around(File { bytes: text, layout }, other, feed, body, rest)
    }
  }
}

spec fn is_clean_around(file: File, other: Int, feed: Int, body: Int, rest: Int) -> Bool {
  opaque

  0 <= other < feed < body < rest <= file.bytes.size
    and is_heading_to(file, feed, body, 0)
    and ends_run(file.bytes[other])
    and ends_run(file.bytes[rest - 1])
    and (feed - 1 - other) + (rest - 1 - body) < width
}

spec fn Skimmer.mark_at(self, index: Int) -> Int {
  if 0 <= index < @marks.size { @marks[index] } else { @end }
}

// Whether `at` is after the marks before that index, and not beyond that one.
spec fn Skimmer.is_between(self, index: Int, at: Int, from: Int, first: Int) -> Bool {
  0 <= first <= index <= @marks.size
    and from <= at <= @mark_at(index)
    and (index == 0 or @marks[index - 1] < at)
}

spec fn Skimmer.has_no_doubt_before(self, doubt: Int, index: Int) -> Bool {
  0 <= doubt < @doubts.size
    and index <= @doubts[doubt] <= @marks.size
    and (doubt == 0 or @doubts[doubt - 1] < index)
}

spec fn Skimmer.after_marks(self, from: Int, to: Int, at: Int) -> Int {
  if from < to { @mark_at(to - 1) + 1 } else { at }
}

spec fn is_quiet(text: [u8], from: Int, to: Int) -> Bool {
  0 <= from <= to <= text.size and every at in from..to { not marks.needs_look(text, at) }
}

proof fn skim_begins(start: Start) {
  require 0 < start.from <= start.window.bytes.size, ends_run(start.window.bytes[start.from - 1])
  claim start.has_reached(start.from, start.page, start.found)
}

proof fn is_quiet_around(
  skimmer: Skimmer,
  window: Window,
  ours: Docket,
  index: Int,
  at: Int,
  from: Int,
  first: Int,
) {
  require skimmer.is_for(window, ours),
    skimmer.is_between(index, at, from, first),
    margin <= from < skimmer.end <= window.bytes.size

  spec mark = skimmer.mark_at(index)
  claim is_quiet(window.bytes, at, mark) and mark <= skimmer.end
  claim if index < skimmer.marks.size {
    window.bytes[mark] is '-' | 0x0C
      and is_quiet(window.bytes, mark + 1, skimmer.mark_at(index + 1))
      and skimmer.mark_at(index + 1) <= skimmer.end
  }
}

proof fn theirs_are_passed(
  start: Start,
  skimmer: Skimmer,
  first: Int,
  doubt: Int,
  index: Int,
  at: Int,
  page: Int,
  found: [Match],
) {
  require skimmer.is_for(start.window, start.ours),
    margin <= start.from < skimmer.end <= start.window.bytes.size
  require skimmer.is_between(index, at, start.from, first),
    skimmer.has_no_doubt_before(doubt, index)
  require start.has_reached(at, page, found)
  decreases skimmer.marks.size - index

  spec end = Int(skimmer.doubts[doubt])
  spec later = skimmer.after_marks(index, end, at)
  claim start.has_reached(later, page, found) and skimmer.is_between(end, later, start.from, first)
  claim if end < skimmer.marks.size { skimmer.has_no_doubt_before(doubt + 1, end + 1) }

  prove are_doubts(
    skimmer.doubts[..skimmer.doubts.size - 1],
    skimmer.marks,
    start.window.bytes,
    start.ours,
    skimmer.marks.size,
  )
  if index < end {
    spec text = start.window.bytes
    spec dash = skimmer.marks[index]
    is_quiet_around(skimmer, start.window, start.ours, index, at, start.from, first)
    prove every places: List<Int> {
      if are_places_around(places, text, dash)
          and all_fit(characters_at(places, text))
          and not start.ours.wants(characters_at(places, text)) {
        start.has_reached(dash + 1, page, found)
      }
    } by {
      prove scanned.fits(text[places[16]], 16)
        and scanned.fits(text[places[17]], 17)
        and scanned.fits(text[places[18]], 18)
      number_is_passed(start, at, page, found, dash, places, found)
    }

    theirs_are_passed(start, skimmer, first, doubt, index + 1, dash + 1, page, found)
  }
}

// What a skim that has reached `at` knows of the file, up to the next form feed.
proof fn is_in_body(start: Start, at: Int, page: Int, found: [Match], to: Int, file: File) {
  spec offset = start.window.offset

  require start.has_reached(at, page, found), start.is_in(file), at <= to <= start.window.bytes.size
  require every each in at..to { start.window.bytes[each] != form_feed }

  claim every each in offset + at - 1..=offset + to {
    not file.is_in_heading(each) and file.page_at(each) == start.earlier_pages(file) + page
  }

  claim every each in offset + at - 1..offset + to {
    file.body().byte(each) == start.window.bytes[each - offset]
      and ends_run(file.headings().byte(each))
  }

  mentions.stays_on_page(file, offset + at - 1, offset + to)
  mentions.pages_add_up(file, offset + start.from, offset + at)
  prove file.bytes[offset + start.from..offset + at] == start.window.bytes[start.from..at]
}

// A mention that begins in a quiet stretch of the body has its dash beyond it.
proof fn has_later_dash(
  start: Start,
  at: Int,
  page: Int,
  found: [Match],
  to: Int,
  mention: Mention,
) {
  spec offset = start.window.offset

  require start.has_reached(at, page, found),
    start.is_in(mention.flow.file),
    is_quiet(start.window.bytes, at, to)
  require mention.is_real(), offset + at <= mention.offsets[0] <= offset + to

  claim mention.flow == mention.flow.file.body() and mention.offsets[16] >= offset + to

  is_in_body(start, at, page, found, to, mention.flow.file)
  mentions.is_from_the_file(mention)
  if mention.offsets[16] < offset + to { dash_needs_look(mention, start.window) }
}

proof fn dash_needs_look(mention: Mention, window: Window) {
  require mention.is_real(),
    window.offset <= mention.offsets[0],
    mention.offsets[16] < window.offset + window.bytes.size
  require every at in mention.offsets[0]..=mention.offsets[16] {
    mention.flow.byte(at) == window.bytes[at - window.offset]
  }

  claim marks.needs_look(window.bytes, mention.offsets[16] - window.offset)

  mentions.is_in_order(mention)
  mentions.has_no_other(mention)
}

// A skim may pass a dash or a byte that ends a run, once any number that has that dash is listed.
proof fn byte_is_passed(
  start: Start,
  at: Int,
  page: Int,
  had: [Match],
  byte_at: Int,
  found: [Match],
) {
  spec offset = start.window.offset
  spec text = start.window.bytes

  require start.has_reached(at, page, had), is_quiet(text, at, byte_at), byte_at < text.size
  require ends_run(text[byte_at]), had.is_prefix_of(found)
  require every file: File {
    if start.is_in(file) and are_right(had, file, start.earlier_pages(file), start.ours) {
      are_right(found, file, start.earlier_pages(file), start.ours)
    }
  }

  require text[byte_at] != '-' or every mention: Mention {
    if start.has_dash(mention, at, byte_at) and start.ours.wants(mention.characters) {
      include(found, mention)
    }
  }

  claim start.has_reached(byte_at + 1, page, found)

  prove text[start.from..byte_at + 1] == text[start.from..at] + text[at..byte_at + 1]
  prove every file: File {
    if start.is_in(file) { not file.is_in_heading(offset + byte_at) }
  } by {
    is_in_body(start, at, page, had, byte_at, file)
  }

  prove every mention: Mention {
    if start.is_in(mention.flow.file)
        and mention.is_real()
        and start.ours.wants(mention.characters)
        and start.from <= mention.offsets[0] - offset <= byte_at {
      include(found, mention)
    }
  } by {
    if mention.offsets[0] >= offset + at {
      has_later_dash(start, at, page, had, byte_at, mention)
      is_in_body(start, at, page, had, byte_at + 1, mention.flow.file)
      mentions.is_in_order(mention)
      mentions.has_no_other(mention)
    }
  }
}

// Whether it's a mention in the body that has this dash, and begins no earlier than `at`.
spec fn Start.has_dash(self, mention: Mention, at: Int, dash: Int) -> Bool {
  @is_in(mention.flow.file)
    and mention.is_real()
    and mention.flow == mention.flow.file.body()
    and @window.offset + at <= mention.offsets[0]
    and mention.offsets[16] == @window.offset + dash
}

proof fn number_is_passed(
  start: Start,
  at: Int,
  page: Int,
  had: [Match],
  dash: Int,
  places: [Int],
  found: [Match],
) {
  spec text = start.window.bytes
  spec characters = characters_at(places, text)

  require start.has_reached(at, page, had), is_quiet(text, at, dash), text.get(dash) == '-'
  require are_places_around(places, text, dash),
    text[places[17]] != form_feed,
    text[places[18]] != form_feed
  require is_read(start.window, places, page, start.ours, had, found)

  claim start.has_reached(dash + 1, page, found)

  prove every file: File {
    if start.is_in(file) and are_right(had, file, start.earlier_pages(file), start.ours) {
      are_right(found, file, start.earlier_pages(file), start.ours)
    }
  } by {
    if start.ours.wants(characters) {
      is_in_body(start, at, page, had, places[18] + 1, file)
      spec added = found[had.size]
      places_are_a_mention(added.sighting.reading.in_flow(file.body()), start.window, at, places)
      matches.is_right_if(added, file.body(), start.earlier_pages(file), start.ours)
    }
  }

  prove every mention: Mention {
    if start.has_dash(mention, at, dash) and start.ours.wants(mention.characters) {
      include(found, mention)
    }
  } by {
    is_in_body(start, at, page, had, places[18] + 1, mention.flow.file)
    mention_is_in_places(mention, start.window, at, places)
  }

  byte_is_passed(start, at, page, had, dash, found)
}

proof fn places_are_a_mention(mention: Mention, window: Window, at: Int, places: [Int]) {
  spec text = window.bytes

  require places.size == width,
    are_places_around(places, text, places[16]),
    0 < at <= places[16],
    ends_run(text[at - 1])
  require mention.characters == characters_at(places, text),
    mention.offsets == places.map(each => window.offset + each),
    all_fit(mention.characters)
  require every each in window.offset + at..=window.offset + places[18] {
    mention.flow.byte(each) == text[each - window.offset]
  }

  claim mention.is_real() and at <= places[0] <= places[18]

  prove every back in 0..=16 { at <= places[16 - back] <= places[16] }

  prove every place in 1..width {
    mention.flow.has_only_gaps(mention.offsets[place - 1] + 1, mention.offsets[place])
  }
}

proof fn mention_is_in_places(mention: Mention, window: Window, at: Int, places: [Int]) {
  spec text = window.bytes
  spec offset = window.offset

  require mention.is_real(),
    places.size == width,
    are_places_around(places, text, mention.offsets[16] - offset),
    0 <= at <= mention.offsets[0] - offset
  require every each in offset + at..=offset + places[18] {
    mention.flow.byte(each) == text[each - offset] and text[each - offset] != form_feed
  }

  claim mention.offsets == places.map(each => offset + each)
    and mention.characters == characters_at(places, text)

  prove every place in 0..width { mention.offsets[place] == offset + places[place] } by {
    place_is_same(mention, window, at, places, place)
  }
}

proof fn place_is_same(mention: Mention, window: Window, at: Int, places: [Int], place: Int) {
  spec text = window.bytes
  spec offset = window.offset

  require mention.is_real(),
    places.size == width,
    are_places_around(places, text, mention.offsets[16] - offset),
    0 <= at <= mention.offsets[0] - offset
  require every each in offset + at..=offset + places[18] {
    mention.flow.byte(each) == text[each - offset] and text[each - offset] != form_feed
  }

  require 0 <= place < width
  decreases (place - 16).abs()

  claim mention.offsets[place] == offset + places[place]

  mentions.is_in_order(mention)
  prove not mentions.is_gap(mention.flow.byte(mention.offsets[place]))
  if place != 16 {
    place_is_same(mention, window, at, places, if place < 16 { place + 1 } else { place - 1 })
  }
}

proof fn break_is_passed(start: Start, at: Int, page: Int, found: [Match], feed: Int, rest: Int) {
  spec text = start.window.bytes

  require start.has_reached(at, page, found), is_quiet(text, at, feed), text.get(feed) == form_feed
  require is_quiet(text, feed + 1, rest), is_clean_to(text, feed, rest, start.layout)

  claim start.has_reached(rest, page + 1, found) and ends_run(text[rest - 1])

  prove every other in 0..feed {
    every body in feed + 1..rest {
      if is_clean_around(File { bytes: text, layout: start.layout }, other, feed, body, rest) {
        start.has_reached(rest, page + 1, found)
      }
    }
  } by {
    if is_clean_around(File { bytes: text, layout: start.layout }, other, feed, body, rest) {
      clean_break_is_passed(start, at, page, found, other, feed, body, rest)
    }
  }
}

proof fn clean_break_is_passed(
  start: Start,
  at: Int,
  page: Int,
  found: [Match],
  other: Int,
  feed: Int,
  body: Int,
  rest: Int,
) {
  spec text = start.window.bytes
  spec offset = start.window.offset

  require start.has_reached(at, page, found), is_quiet(text, at, feed), text.get(feed) == form_feed
  require is_quiet(text, feed + 1, rest),
    is_clean_around(File { bytes: text, layout: start.layout }, other, feed, body, rest)

  claim start.has_reached(rest, page + 1, found)

  prove every each in at..rest { each == feed or text[each] != form_feed }
  prove text[at..feed].count(byte => byte == form_feed) == 0
    and text[feed + 1..rest].count(byte => byte == form_feed) == 0
  prove every file: File {
    if start.is_in(file) {
      every each in offset + feed + 1..offset + rest {
        file.is_in_heading(each) == (each < offset + body)
      }
    }
  } by {
    prove every each in offset + feed + 1..offset + rest {
      file.is_in_heading(each) == (each < offset + body)
    } by {
      heading_is_local(file, start.window, feed, each - offset)
    }
  }

  prove every mention: Mention {
    if start.is_in(mention.flow.file) and mention.is_real() {
      not at <= mention.offsets[0] - offset < rest
    }
  } by {
    if at <= mention.offsets[0] - offset < rest {
      is_in_body(start, at, page, found, feed, mention.flow.file)
      if mention.offsets[0] <= offset + feed {
        has_later_dash(start, at, page, found, feed, mention)
      }

      none_is_near_break(mention, start.window, other, feed, body, rest)
    }
  }
}

// After a form feed, what came before it makes no difference to the heading.
proof fn heading_is_local(file: File, window: Window, feed: Int, at: Int) {
  require window.is_in(file), 0 <= feed < at <= window.bytes.size, window.bytes[feed] == form_feed
  decreases at - feed
  claim file.heading_at(window.offset + at)
    == File { bytes: window.bytes, layout: file.layout }.heading_at(at)

  if at > feed + 1 { heading_is_local(file, window, feed, at - 1) }
}

// No mention begins in a quiet heading, or in a run of the body that's too short.
proof fn none_is_near_break(
  mention: Mention,
  window: Window,
  other: Int,
  feed: Int,
  body: Int,
  rest: Int,
) {
  spec text = window.bytes
  spec offset = window.offset
  spec file = mention.flow.file
  spec first = mention.offsets[0]

  require mention.is_real(),
    window.is_in(file),
    0 <= other < feed < body < rest,
    is_quiet(text, feed + 1, rest),
    text[feed] == form_feed
  require ends_run(text[other]),
    ends_run(text[rest - 1]),
    (feed - 1 - other) + (rest - 1 - body) < width
  require every each in offset + feed + 1..offset + rest {
    file.is_in_heading(each) == (each < offset + body)
  }

  require every each in first..=offset + feed { not file.is_in_heading(each) }
  require first > offset + feed or mention.offsets[16] >= offset + feed

  claim first >= offset + rest

  if first < offset + rest {
    mentions.is_from_the_file(mention)
    mentions.is_in_order(mention)
    mentions.has_no_other(mention)
    prove ends_run(mention.flow.byte(offset + rest - 1))
    if mention.flow.is_headings {
      dash_needs_look(mention, window)
    } else if first <= offset + feed {
      prove first > offset + other by {
        if first <= offset + other { prove ends_run(mention.flow.byte(offset + other)) }
      }

      prove every place in 0..width {
        not offset + feed <= mention.offsets[place] < offset + body
      } by {
        prove scanned.fits(mention.characters[place], place)
      }
    }
  }
}
