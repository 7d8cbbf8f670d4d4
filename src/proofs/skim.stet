// Lemmas for skim.stet.
part of skim

// Whether its marks and its doubts are those of this window.
pub spec fn Skimmer.is_for(self, window: Window, ours: Docket) -> Bool {
  opaque

  (@end <= margin or marks.are_marks(@marks, window.bytes, margin, @end))
    and @doubts.last() == @marks.size
    and are_doubts(@doubts[..@doubts.size - 1], @marks, window.bytes, ours, @marks.size)
}

// Whether it has passed no mark from `at` on, and no doubt that's beyond its next mark.
pub spec fn Skimmer.is_behind(self, at: Int) -> Bool {
  @next_mark <= @marks.size
    and (@next_mark == 0 or @marks[@next_mark - 1] < at)
    and @next_doubt < @doubts.size
    and (@next_doubt == 0 or @doubts[@next_doubt - 1] < @next_mark)
}

// Whether these are indexes in order, and the rest of the first `count` marks aren't our concern.
spec fn are_doubts(doubts: [Size], found: [Size], text: [u8], ours: Docket, count: Int) -> Bool {
  opaque

  count <= found.size
    and (every doubt in doubts { doubt < count })
    and every index in 0..=doubts.size {
      after = if index == 0 { 0 } else { doubts[index - 1] + 1 }
      before = if index == doubts.size { count } else { Int(doubts[index]) }
      after <= before and every other in after..before { lanes.is_theirs(text, found[other], ours) }
    }
}

proof fn doubts_go_on(
  doubts: [Size],
  found: [Size],
  text: [u8],
  ours: Docket,
  from: Int,
  to: Size,
) {
  require are_doubts(doubts, found, text, ours, from), 0 <= from <= to <= found.size
  require every index in from..to { lanes.is_theirs(text, found[index], ours) }
  claim are_doubts(doubts, found, text, ours, to)
  claim if to < found.size { are_doubts(doubts + [to], found, text, ours, to + 1) }
}

spec fn are_neighbors(text: [u8], first: Int, second: Int) -> Bool {
  0 <= first < second < text.size and every at in first + 1..second { is_space(text[at]) }
}

proof fn clearing_takes_one(mask: u64) {
  require mask.count_ones() > 0
  claim mask != 0 and masks.clear_first_set_bit(mask).count_ones() == mask.count_ones() - 1
}

spec fn is_after_prose(text: [u8], dash: Int) -> Bool {
  dash <= text.size and any at in 0..dash {
    ends_run(text[at])
      and text[at + 1..dash].count(byte => not is_space(byte)) < characters_before_dash
  }
}

spec fn low_bits(count: Int) -> u32 {
  require 0 <= count < 32

  (u32(1) <<% count) -% 1
}

proof fn ones_count_characters(characters: u32, text: [u8], dash: Int, count: Int) {
  require 0 <= count < 32, 32 <= dash <= text.size
  require every k in 0..32 { has_bit(characters, k) == not is_space(text[dash - 1 - k]) }
  claim (characters & low_bits(count)).count_ones()
    == text[dash - count..dash].count(byte => not is_space(byte))

  if count > 0 {
    ones_count_characters(characters, text, dash, count - 1)
    prove (characters & low_bits(count)).count_ones()
        == (characters & low_bits(count - 1)).count_ones()
          + Int(has_bit(characters, count - 1)) by {
      cases count
    }
  }
}

// Whether `found` has one more match than `had`, for the characters in those places, if they're
// ours.
spec fn is_read(
  window: Window,
  places: [Int],
  page: Int,
  ours: Docket,
  had: [Match],
  found: [Match],
) -> Bool {
  characters = characters_at(places, window.bytes)
  if not ours.wants(characters) { return found == had }

  found.last() is some(added)
    and found == had + [added]
    and added.sighting.reading.characters[..] == characters
    and added.sighting.reading.offsets[..] == places.map(at => window.offset + at)
    and added.sighting.first_page == page
    and added.sighting.last_page == page
}

// Whether a heading goes on from the form feed to the start of a line, with that many still to
// come.
spec fn is_heading_to(file: File, feed: Int, at: Int, lines_left: Int) -> Bool {
  file.heading_at(at) == mentions.Heading { lines_left, line_has_text: false }
    and every earlier in feed + 1..at { file.is_in_heading(earlier) }
}

proof fn line_is_passed(file: File, feed: Int, from: Int, end: Int) {
  require from <= end,
    file.has_no_feed(from, end + 1),
    file.is_in_heading(from),
    not is_space(file.bytes[from])
  require every at in feed + 1..from { file.is_in_heading(at) }
  require file.bytes[end] is '\n' | '\r',
    every at in from..end { file.bytes[at] is not '\n' | '\r' }
  claim is_heading_to(file, feed, end + 1, file.heading_at(from).lines_left - 1)

  mentions.stays_on_line(file, from, end)
}

// Whether the run of the body that a page break falls in is too short for a number, and ends just
// before `rest`.
spec fn is_clean_to(text: [u8], feed: Int, rest: Int, heading_lines: Size) -> Bool {
  opaque

  any other in 0..feed {
    any body in feed + 1..rest {
      is_clean_around(File { bytes: text, heading_lines }, other, feed, body, rest)
    }
  }
}

spec fn is_clean_around(file: File, other: Int, feed: Int, body: Int, rest: Int) -> Bool {
  opaque

  0 <= other < feed < body < rest <= file.bytes.size
    and is_heading_to(file, feed, body, 0)
    and ends_run(file.bytes[other])
    and ends_run(file.bytes[rest - 1])
    and (feed - 1 - other) + (rest - 1 - body) < width
}
