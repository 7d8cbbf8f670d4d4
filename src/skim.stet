// Goes from mark to mark through the ordinary parts of a window, in which every number is near its
// dash and on one page. It stops at anything else, and leaves that to the full set of readings.
import masks
import ./case_number { width }
import ./classes { form_feed }
import ./context
import ./docket { Docket }
import ./lanes
import ./marks { block_bytes }
import ./matches { Match, Sighting }
import ./prose { characters_before_dash }
import ./readings { Reading }
import ./sketch { Sketch }
import ./track { Findings }
import ./window { Window, margin }

pub type Skimmer {
  marks: List<Size>,

  // The indexes of the marks that need a closer look, and then the count of marks. All the others
  // are the dashes of numbers that aren't ours.
  doubts: List<Size>,

  next_mark: Size = 0,  // These two are the first that haven't been passed.
  next_doubt: Size = 0,
  pub readonly end: Size,  // It covers the window from `margin` up to here.
}

pub fn Skimmer.new(window: Window, ours: Docket) -> Skimmer {
  end = max(min(window.end, window.bytes.size - margin), 0).round_down(block_bytes)
  found = if end > margin { marks.find(window.bytes, margin, end) } else { [] }
  doubts = find_doubts(window.bytes, found, ours)
  Skimmer { marks: found, doubts, end }
}

fn find_doubts(text: [u8], found: [Size], ours: Docket) -> List<Size> {
  var doubts = List<Size>()
  doubts.reserve(found.size / 2 + 1)
  for first in 0..found.size by lanes.count {
    var left = lanes.doubts(text, found[first..].first_items(lanes.count), ours)
    while left != 0 {
      doubts.push(first + masks.first_set_bit(left))
      left = masks.clear_first_set_bit(left)
    }
  }

  doubts.push(found.size)
  doubts
}

// Where a skim stopped.
pub data Stop {
  page: Int,
  obstacle: Size,  // The mark that it couldn't pass, or else the skimmer's end.
  restart: Size,   // It's in that page's body, and every number that begins before it was found.
}

// The byte before `from` has to be in the body of `first_page`, and of the class `other`.
pub simd fn Skimmer.skim(
  edit self,
  window: Window,
  from: Size,
  first_page: Int,
  heading_lines: Size,
  ours: Docket,
  edit findings: Findings,
) -> Stop {
  require margin <= from < @end, @end + margin <= window.bytes.size

  while @next_mark < @marks.size and @marks[@next_mark] < from { @next_mark += 1 }
  while @doubts[@next_doubt] < @next_mark { @next_doubt += 1 }

  text = window.bytes
  first = @next_mark
  var doubt = @next_doubt, page = first_page, not_numbers = 0
  while @marks.get(@doubts[doubt]) is some(mark) {
    if text[mark] == form_feed {
      next_mark = @marks.get(@doubts[doubt] + 1) else @end
      if not is_clean_break(text, mark, next_mark, heading_lines) { break }
      page += 1
      not_numbers += 1
    } else if places_around(text, mark) is some(places) {
      if not read_number(window, places, page, ours, edit findings.matches) { not_numbers += 1 }
    } else {
      if not follows_prose(text, mark) { break }
      not_numbers += 1
    }

    doubt += 1
  }

  (@next_mark, @next_doubt) = (@doubts[doubt], doubt)
  findings.numbers_seen += @next_mark - first - not_numbers
  passed = if @next_mark > first { @marks[@next_mark - 1] + 1 } else { from }
  obstacle = @marks.get(@next_mark) else @end
  Stop { page, obstacle, restart: passed + prose.run_start(text[passed..obstacle]) }
}

// How far from a mark the skimmer looks.
const reach = 32

// A number that ends that far beyond the window's end still has its context in the window.
claim reach + context.most_bytes <= margin

// Returns where the characters are of the one number that could have this dash. Returns none if a
// gap is too long to see across, or the check digits may be on the next page.
inline fn places_around(text: [u8], dash: Size) -> [Int; width]? {
  require reach <= dash, dash + reach < text.size

  var before = u64(masks.bitmask_x32(k => not is_plain_gap(text[dash - 1 - k])))
  var after = u64(masks.bitmask_x32(k => not is_plain_gap(text[dash + 1 + k])))
  if before.count_ones() < characters_before_dash or after.count_ones() < 2 { return none }

  var places: [Int; width] = [dash; width]
  for place in reverse 0..characters_before_dash {
    places[place] = dash - 1 - masks.first_set_bit(before)
    before = masks.clear_first_set_bit(before)
  }

  for place in characters_before_dash + 1..width {
    places[place] = dash + 1 + masks.first_set_bit(after)
    if text[places[place]] == form_feed { return none }
    after = masks.clear_first_set_bit(after)
  }

  places
}

// Whether there's prose before a dash, with too few characters since then for a number.
inline fn follows_prose(text: [u8], dash: Size) -> Bool {
  require reach <= dash <= text.size

  others = masks.bitmask_x32(k => prose.is_other(text[dash - 1 - k]))
  characters = masks.bitmask_x32(k => not is_plain_gap(text[dash - 1 - k]))
  since = ~others & (others -% 1)
  others != 0 and (characters & since).count_ones() < characters_before_dash
}

// Returns whether the characters in those places are a number, and adds a match if it's ours.
inline fn read_number(
  window: Window,
  places: [Int; width],
  page: Int,
  ours: Docket,
  edit found: List<Match>,
) -> Bool {
  var characters = [u8(0); width], offsets = places
  for place in 0..width { characters[place] = window.bytes[places[place]] }
  sketched = Sketch.of(characters)
  if not sketched.fits() { return false }
  if not ours.may_have(sketched) { return true }

  for edit offset in offsets { offset += window.offset }
  reading = Reading { characters, offsets, remainder: sketched.remainder() }
  if matches.is_ours(reading, ours) {
    before = context.before(window.bytes, places[0])
    after = context.after(window.bytes, places[width - 1] + 1)
    found.push(Match.new(Sighting { reading, first_page: page, last_page: page, before, after }))
  }

  true
}

// Whether a byte is a gap, and not a form feed.
inline fn is_plain_gap(byte: u8) -> Bool { (gaps_by_low_bits[byte & 15] == byte) | (byte == 0xA0) }

const gaps_by_low_bits: [u8; 16] = [' ', 0, 0xC2, 0, 0, 0, 0, 0, 0, '\t', '\n', 0x0B, 0, '\r', 0, 0]

// Whether no number is in this page's heading, or on both sides of it, or even seems to begin in
// it.
inline fn is_clean_break(text: [u8], feed: Size, next_mark: Size, heading_lines: Size) -> Bool {
  require reach <= feed < next_mark, next_mark + reach <= text.size

  var body = feed + 1
  for _ in 0..heading_lines {
    while body < next_mark and is_plain_gap(text[body]) { body += 1 }
    body = line_end(text, body, next_mark) + 1
    if body > next_mark { return false }
  }

  if body + width > next_mark { return false }
  run_before = masks.bitmask_x32(k => prose.is_other(text[feed - reach + k])).leading_zeros()
  run_after = masks.bitmask_x32(k => prose.is_other(text[body + k])).trailing_zeros()
  run_before + run_after < width
}

// Returns where the next line ends, or else any place from `limit` on.
inline fn line_end(text: [u8], from: Size, limit: Size) -> Size {
  require limit + reach <= text.size

  for at in from..limit by reach {
    ends = masks.bitmask_x32(k => (text[at + k] == '\n') | (text[at + k] == '\r'))
    if ends != 0 { return at + ends.trailing_zeros() }
  }

  limit
}
