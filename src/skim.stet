// Goes from mark to mark through the ordinary parts of a window, counting pages and other people's
// numbers. It stops at anything else, and leaves that to the full set of readings. So it never
// reports a match, and only has to be right about what it passes over.
import masks
import ./case_number { width }
import ./classes { form_feed, line_ends }
import ./docket { Docket }
import ./marks { block_bytes }
import ./prose { characters_before_dash }
import ./sketch { Sketch }
import ./window { Window, margin }

pub type Skimmer {
  marks: List<Size>,
  next: Size = 0,          // The first mark that hasn't been passed.
  pub readonly end: Size,  // It covers the window from `margin` up to here.
}

pub fn Skimmer.new(window: Window) -> Skimmer {
  end = max(min(window.end, window.bytes.size - margin), 0).round_down(block_bytes)
  Skimmer { marks: if end > margin { marks.find(window.bytes, margin, end) } else { [] }, end }
}

// What a skim passed over, and where it stopped.
pub data Stretch {
  pages: Int,
  numbers: Int,
  obstacle: Size,  // The mark that it couldn't pass, or else the skimmer's end.
  restart: Size,   // It's in a page's body, and every number that begins before it was counted.
}

// The byte before `from` has to be in a page's body, and of the class `other`.
pub simd fn Skimmer.skim(
  edit self,
  text: [u8],
  from: Size,
  heading_lines: Size,
  ours: Docket,
) -> Stretch {
  require margin <= from < @end, @end + margin <= text.size

  var next = @next, pages = 0, numbers = 0, passed = from
  while next < @marks.size and @marks[next] < from { next += 1 }
  while next < @marks.size {
    mark = @marks[next]
    if text[mark] == form_feed {
      if not is_clean_break(text, mark, @marks.get(next + 1) else @end, heading_lines) { break }
      pages += 1
    } else {
      match read_around(text, mark, ours) {
        :no_number => {}
        :not_ours => numbers += 1
        :unsure => break
      }
    }

    passed = mark + 1
    next += 1
  }

  @next = next
  obstacle = @marks.get(next) else @end
  Stretch { pages, numbers, obstacle, restart: passed + prose.run_start(text[passed..obstacle]) }
}

type Outcome = no_number | not_ours | unsure

// How far from a dash its number's characters are looked for.
const reach = 32

// Advances the one reading that has its dash here, outward from the dash and over any gaps.
inline fn read_around(text: [u8], dash: Size, ours: Docket) -> Outcome {
  require reach <= dash, dash + reach < text.size

  near = text[dash - reach..dash + reach + 1]
  var before = u64(masks.bitmask_x32(k => not is_plain_gap(near[reach - 1 - k])))
  var after = u64(masks.bitmask_x32(k => not is_plain_gap(near[reach + 1 + k])))
  if before.count_ones() < characters_before_dash or after.count_ones() < 2 { return :unsure }

  var reading = Sketch.new()
  for k in 0..characters_before_dash {
    reading.advance(
      characters_before_dash - 1 - k,
      near[reach - 1 - (before.trailing_zeros() & 31)],
    )
    before = masks.clear_first_set_bit(before)
  }

  if not reading.fits() { return :no_number }
  for place in characters_before_dash + 1..width {
    reading.advance(place, near[reach + 1 + (after.trailing_zeros() & 31)])
    after = masks.clear_first_set_bit(after)
  }

  // What didn't fit may be a form feed, with the check digits on the next page.
  if not reading.fits() or ours.may_have(reading) { :unsure } else { :not_ours }
}

// Whether a byte is a gap, and not a form feed.
inline fn is_plain_gap(byte: u8) -> Bool { (gaps_by_low_bits[byte & 15] == byte) | (byte == 0xA0) }

const gaps_by_low_bits: [u8; 16] = [' ', 0, 0xC2, 0, 0, 0, 0, 0, 0, '\t', '\n', 0x0B, 0, '\r', 0, 0]

// Whether no number is in this page's heading, or on both sides of it, or even seems to begin in
// it.
inline fn is_clean_break(text: [u8], feed: Size, next_mark: Size, heading_lines: Size) -> Bool {
  require reach <= feed < next_mark, next_mark + reach <= text.size

  var body = feed + 1
  for _ in 0..heading_lines {
    while body < next_mark and is_plain_gap(text[body]) { body += 1 }
    body += text[body..next_mark].find_in_or_end(line_ends) + 1
    if body > next_mark { return false }
  }

  if body + width > next_mark { return false }
  run_before = masks.bitmask_x32(k => prose.is_other(text[feed - reach + k])).leading_zeros()
  run_after = masks.bitmask_x32(k => prose.is_other(text[body + k])).trailing_zeros()
  run_before + run_after < width
}
