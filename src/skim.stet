// Goes from mark to mark through the ordinary parts of a window, in which every number is near its
// dash and on one page, and has no stray dash. It stops at anything else, and leaves that to the
// full set of readings.
part proofs/skim

import masks
import ./case_number { width }
import ./classes { form_feed }
import ./context
import ./dashes { is_dash }
import ./docket { Docket }
import ./footers { Footer }
import ./lanes
import ./layout { Layout }
import ./marks { block_bytes }
import ./matches { Match, Sighting }
import ./mentions { File, Mention, are_positions_around, characters_at, ends_run, is_space }
import ./prose { characters_before_dash }
import ./readings { Reading }
import ./scanned { all_fit }
import ./sketch { Sketch }
import ./track { Findings, are_right, include }
import ./window { Window, margin }

pub type Skimmer {
  marks: List<Size>,

  // The indexes of the marks that need a closer look, and then the count of marks. All the others
  // are the dashes of numbers that aren't ours.
  doubts: List<Size>,

  next_mark: Size = 0,  // These two are the first that haven't been passed.
  next_doubt: Size = 0,
  pub readonly end: Size,  // It covers the window from `margin` up to here.
}

pub fn Skimmer.new(window: Window, ours: Docket) -> Skimmer {
  claim result.is_for(window, ours) and result.is_behind(0) and result.end <= window.end

  end = max(min(window.end, window.bytes.size - margin), 0).round_down(block_bytes)
  found = if end > margin { marks.find(window.bytes, margin, end) } else { [] }
  doubts = find_doubts(window.bytes, found, ours)
  Skimmer { marks: found, doubts, end }
}

fn find_doubts(text: [u8], found: [Size], ours: Docket) -> List<Size> {
  claim result.last() == found.size
    and are_doubts(result[..result.size - 1], found, text, ours, found.size)

  var doubts = List<Size>()
  doubts.reserve(found.size / 2 + 1)
  for first in 0..found.size by lanes.count {
    var left = lanes.doubts(text, found[first..].first_items(lanes.count), ours)
    spec var next: Int = first
    spec end = min(first + lanes.count, found.size)
    while left != 0 {
      invariant first <= next <= end and are_doubts(doubts, found, text, ours, next)
      invariant every lane in 0..lanes.count {
        if next <= first + lane < end {
          has_bit(left, lane) or lanes.is_theirs(text, found[first + lane], ours)
        } else {
          not has_bit(left, lane)
        }
      }

      spec doubt = first + masks.first_set_bit(left)
      proof doubts_go_on(doubts, found, text, ours, next, doubt)
      doubts.push(first + masks.first_set_bit(left))
      left = masks.clear_first_set_bit(left)
      spec next = doubt + 1
    }
  }

  doubts.push(found.size)
  doubts
}

// Where a skim stopped.
pub data Stop {
  page: Int,
  obstacle: Size,  // The mark that it couldn't pass, or else the skimmer's end.
  restart: Size,   // It's in that page's body, and every number that begins before it was found.
}

// What a skim begins with.
pub spec data Start {
  window: Window,
  from: Size,
  page: Int,
  layout: Layout,
  ours: Docket,
  found: List<Match>,
}

// Whether the window is in this file, and the byte before `from` is in a page's body there.
pub spec fn Start.is_in(self, file: File) -> Bool {
  @window.is_in(file)
    and file.layout == @layout
    and not file.is_in_heading(@window.offset + @from - 1)
}

pub spec fn Start.earlier_pages(self, file: File) -> Int {
  file.page_at(@window.offset + @from) - @page
}

// Whether a skim that has come to `at` has counted each form feed once, is at rest, has
// found no match that's wrong, and has found each of our cases that begins on the way.
pub spec fn Start.has_reached(self, at: Int, page: Int, found: [Match]) -> Bool {
  opaque

  0 < @from <= at <= @window.bytes.size
    and ends_run(@window.bytes[at - 1])
    and page == @page + @window.bytes[@from..at].count(byte => byte == form_feed)
    and @found.is_prefix_of(found)
    and (every file: File {
      if @is_in(file) {
        file.is_at_rest(@window.offset + @from)
          and file.is_at_rest(@window.offset + at)
          and if are_right(@found, file, @earlier_pages(file), @ours) {
            are_right(found, file, @earlier_pages(file), @ours)
          }
      }
    })
    and every mention: Mention {
      if @is_in(mention.flow.file)
          and mention.is_real()
          and @ours.wants(mention.characters)
          and @from <= mention.offsets[0] - @window.offset < at {
        include(found, mention)
      }
    }
}

// Whether it has gone on from a rest to `at`, on the same page, and has found each of our cases
// that lies on that page and has its own dash on the way.
spec fn Start.has_listed(self, rest: Int, at: Int, found: [Match]) -> Bool {
  opaque

  claim if result { footers.has_no_feed(@window.bytes, rest, at) }

  footers.has_no_feed(@window.bytes, rest, at) and every mention: Mention {
    if @is_on_page(mention, rest)
        and @ours.wants(mention.characters)
        and mention.offsets[16] < @window.offset + at {
      include(found, mention)
    }
  }
}

// The byte before `from` has to be in the body of `first_page`, and above its footer.
pub simd fn Skimmer.skim(
  edit self,
  window: Window,
  from: Size,
  first_page: Int,
  first_footer: Footer,
  layout: Layout,
  ours: Docket,
  edit findings: Findings,
) -> Stop {
  spec start = Start { window, from, page: first_page, layout, ours, found: (old findings).matches }

  require margin <= from < @end, @end + margin <= window.bytes.size
  proved require @is_for(window, ours), @is_behind(from), ends_run(window.bytes[from - 1])
  proved require first_footer.is_for(window, from - 1, layout)
  claim @is_for(window, ours), @is_behind(result.obstacle), @end == old @end
  claim result.restart <= result.obstacle <= @end
  claim start.has_reached(result.restart, result.page, findings.matches)

  while @next_mark < @marks.size and @marks[@next_mark] < from { @next_mark += 1 }
  while @doubts[@next_doubt] < @next_mark { @next_doubt += 1 }

  text = window.bytes
  first = @next_mark
  earlier_matches = findings.matches.size
  var doubt = @next_doubt, page = first_page, not_numbers = List<Size>()
  var rest = from, footer = first_footer  // A point on the page where the file is at rest.

  // The marks before `done` have been dealt with, and so has the text before `reached`.
  spec var done: Int = first, reached: Int = from
  proof skim_begins(start, footer)
  while @marks.get(@doubts[doubt]) is some(mark) {
    invariant @is_between(done, reached, from, first) and @has_no_doubt_before(doubt, done)
    invariant start.has_reached(rest, page, findings.matches)
      and start.has_listed(rest, reached, findings.matches)

    // The rest is above this page's footer, so no number crosses it.
    invariant from <= rest and start.has_footer(footer, rest)

    proof theirs_are_passed(start, self, first, doubt, done, rest, reached, page, findings.matches)
    spec reached = mark
    spec done = @doubts[doubt]
    proof is_quiet_around(self, window, ours, done, reached, from, first)
    spec had = findings.matches
    if text[mark] == form_feed {
      next_mark = @marks.get(@doubts[doubt] + 1) else @end
      next_rest = rest_after_break(text, min(footer.top, mark), mark, next_mark, layout) else break
      next_footer = footers.find(window, next_rest - 1, layout)

      // A number may pass over the whole of a page that's all footer.
      if next_footer.top < next_rest { break }
      proof break_is_passed(start, rest, page, had, footer, mark, next_rest, next_footer)
      (rest, footer) = (next_rest, next_footer)
      page += 1
      not_numbers.push(mark)
    } else if follows_misfit(window, mark) {
      proof misfit_is_passed(start, rest, page, had, mark)
      not_numbers.push(mark)
    } else {
      positions = positions_around(text, mark) else break
      if not read_number(window, positions, page, ours, edit findings.matches) { break }
      proof number_is_passed(start, rest, page, had, mark, positions, findings.matches)
    }

    spec reached = max(mark + 1, rest)
    spec done = done + 1
    doubt += 1
  }

  proof theirs_are_passed(start, self, first, doubt, done, rest, reached, page, findings.matches)
  (@next_mark, @next_doubt) = (@doubts[doubt], doubt)
  obstacle = @marks.get(@next_mark) else @end

  // It gives back all of the obstacle's run, since a dash there may be a stray in a later number.
  // It gives back a footer too, since a number may be under way above it.
  restart = rest + prose.run_start(text[rest..min(obstacle, footer.top)])
  findings.numbers_seen += @marks[first..@next_mark].partition_point(mark => mark < restart)
    - not_numbers.partition_point(mark => mark < restart)
  proof comes_to_rest(start, rest, obstacle, page, findings.matches, footer, restart)
  spec all = findings.matches
  drop_from(edit findings.matches, window.offset + restart, earlier_matches)
  proof later_matches_are_dropped(start, restart, page, all, findings.matches)
  Stop { page, obstacle, restart }
}

// Drops the last matches, as long as they begin at `offset` or later, but keeps the first `kept`.
fn drop_from(edit found: List<Match>, offset: Int, kept: Size) {
  claim found.is_prefix_of(old found) and found.size >= min(kept, old found.size)
  claim every index in found.size..old found.size { (old found)[index].start() >= offset }

  var size = found.size
  while size > kept and found[size - 1].start() >= offset { size -= 1 }
  found.truncate(size)
}

// How far from a mark the skimmer looks.
const reach = 32

// A number that ends that far beyond the window's end still has its context in the window.
claim reach + context.most_bytes <= margin

// Returns where the characters are of the one number that could have this dash. Returns none if a
// gap is too long to see across, or the check digits may be on the next page.
inline fn positions_around(text: [u8], dash: Size) -> [Int; width]? {
  require reach <= dash, dash + reach < text.size
  claim if is_dash(text[dash]) and result is some(positions) {
    are_positions_around(positions, text, dash)
      and text[positions[17]] != form_feed
      and text[positions[18]] != form_feed
  }

  var before = u64(masks.bitmask_x32(k => not classes.is_space(text[dash - 1 - k])))
  var after = u64(masks.bitmask_x32(k => not classes.is_space(text[dash + 1 + k])))
  if before.count_ones() < characters_before_dash or after.count_ones() < 2 { return none }

  var positions: [Int; width] = [dash; width]
  for place in reverse 0..characters_before_dash {
    invariant before.count_ones() >= place and dash - reach <= positions[place] <= dash
    invariant every later in characters_before_dash..width { positions[later] == dash }
    invariant every k in 0..64 {
      has_bit(before, k)
        == (dash - reach <= dash - 1 - k < positions[place] and not is_space(text[dash - 1 - k]))
    }

    invariant every later in place..characters_before_dash {
      are_neighbors(text, positions[later], positions[later + 1])
        and not is_space(text[positions[later]])
    }

    proof clearing_takes_one(before)
    positions[place] = dash - 1 - masks.first_set_bit(before)
    prove every at in positions[place] + 1..positions[place + 1] { is_space(text[at]) } by {
      prove not has_bit(before, dash - 1 - at)
    }

    before = masks.clear_first_set_bit(before)
  }

  for place in characters_before_dash + 1..width {
    invariant after.count_ones() >= width - place
      and dash <= positions[place - 1] <= dash + reach
      and positions[characters_before_dash] == dash
    invariant every k in 0..64 {
      has_bit(after, k)
        == (positions[place - 1] < dash + 1 + k <= dash + reach
          and not is_space(text[dash + 1 + k]))
    }

    invariant every earlier in 0..place - 1 {
      are_neighbors(text, positions[earlier], positions[earlier + 1])
    }

    invariant every earlier in 0..place {
      earlier == characters_before_dash
        or (text.get(positions[earlier]) is some(byte)
          and not is_space(byte)
          and (earlier < characters_before_dash or byte != form_feed))
    }

    proof clearing_takes_one(after)
    positions[place] = dash + 1 + masks.first_set_bit(after)
    prove every at in positions[place - 1] + 1..positions[place] { is_space(text[at]) } by {
      prove not has_bit(after, at - dash - 1)
    }

    if text[positions[place]] == form_feed { return none }
    after = masks.clear_first_set_bit(after)
  }

  positions
}

// Whether a dash can't be a number's own, because a character before it doesn't fit the pattern.
inline fn follows_misfit(window: Window, dash: Size) -> Bool {
  require reach <= dash <= window.bytes.size
  claim if result { is_no_numbers_dash(window, dash) }

  var place: Size = characters_before_dash - 1
  for at in reverse dash - reach..dash {
    invariant place < characters_before_dash and has_gone_back(window, dash, at, place)

    byte = window.bytes[at]
    if classes.is_space(byte) or (is_dash(byte) and place < characters_before_dash - 1) { continue }
    if not readings.may_stand(byte, place) { return byte != form_feed }
    if place == 0 { break }
    place -= 1
  }

  false
}

// Returns whether the characters in those positions are a number, and adds a match if it's ours.
inline fn read_number(
  window: Window,
  positions: [Int; width],
  page: Int,
  ours: Docket,
  edit found: List<Match>,
) -> Bool {
  claim result == all_fit(characters_at(positions, window.bytes))
  claim is_read(window, positions, page, ours, old found, found) and (result or found == old found)

  var characters = [u8(0); width], offsets = positions
  for place in 0..width { characters[place] = window.bytes[positions[place]] }
  prove characters[..] == characters_at(positions, window.bytes)
  proof if ours.wants(characters) { docket.lets_through(ours, characters) }
  sketched = Sketch.of(characters)
  if not sketched.fits() { return false }
  if not ours.may_have(sketched) { return true }

  for edit offset in offsets { offset += window.offset }
  reading = Reading { characters, offsets, remainder: sketched.remainder() }
  if matches.is_ours(reading, ours) {
    before = context.before(window.bytes, positions[0])
    after = context.after(window.bytes, positions[width - 1] + 1)
    found.push(Match.new(Sighting { reading, first_page: page, last_page: page, before, after }))
  }

  true
}

// Returns where the first run of the new page's body ends. Returns none if a number may be in the
// heading, or go on after it from above the footer, or even seems to begin in it.
inline fn rest_after_break(
  text: [u8],
  footer_top: Size,
  feed: Size,
  next_mark: Size,
  layout: Layout,
) -> Size? {
  require reach <= footer_top <= feed < next_mark, next_mark + reach <= text.size
  proved require text[feed] == form_feed
    and every at in feed + 1..next_mark { text[at] != form_feed }
  claim if result is some(rest) {
    feed < rest <= next_mark and is_clean_to(text, footer_top, feed, rest, layout)
  }

  var body = feed + 1
  spec page = File { bytes: text, layout }
  for line in 0..layout.heading_lines {
    invariant feed < body <= next_mark
      and is_heading_to(page, feed, body, layout.heading_lines - line)

    while body < next_mark and classes.is_space(text[body]) { body += 1 }

    spec line_start = body
    body = line_end(text, body, next_mark) + 1
    if body > next_mark { return none }
    proof line_is_passed(page, feed, line_start, body - 1)
  }

  if body + width > next_mark { return none }
  others_before = masks.bitmask_x32(k => prose.is_other(text[footer_top - reach + k]))
  others_after = masks.bitmask_x32(k => prose.is_other(text[body + k]))
  (run_before, run_after) = (others_before.leading_zeros(), others_after.trailing_zeros())
  prove if run_before < 32 { has_bit(others_before, 31 - run_before) } by bits
  prove if run_before + run_after < width {
    is_clean_around(page, footer_top - 1 - run_before, footer_top, feed, body, body + run_after + 1)
      and is_clean_to(text, footer_top, feed, body + run_after + 1, layout)
  }

  if run_before + run_after < width { body + run_after + 1 } else { none }
}

// Returns where the next line ends, or else any point from `limit` on.
inline fn line_end(text: [u8], from: Size, limit: Size) -> Size {
  require limit + reach <= text.size
  claim if result < limit {
    from <= result
      and text[result] is '\n' | '\r'
      and every at in from..result { text[at] is not '\n' | '\r' }
  }

  for at in from..limit by reach {
    invariant every earlier in from..min(at, limit) { text[earlier] is not '\n' | '\r' }

    ends = masks.bitmask_x32(k => (text[at + k] == '\n') | (text[at + k] == '\r'))

    if ends != 0 { return at + ends.trailing_zeros() }
  }

  limit
}
