// Passes quickly over text that can't hold a case number, which is nearly all of a notice.
import masks
import ./classes
import ./dashes { is_dash }
import ./mentions { ends_run }

pub const characters_before_dash = 16

// A bit for each byte, which is set if its class is `other`. Vector code can read a table this
// small.
const other_bits: [u8; 32] = other_bits_table()

fn other_bits_table() -> [u8; 32] {
  var bits = [u8(0); 32]
  for byte in 0..256 {
    if classes.classify(u8(byte)) is :other { bits[byte / 8] |= bit_values[byte % 8] }
  }

  bits
}

const bit_values: [u8; 8] = [1, 2, 4, 8, 16, 32, 64, 128]

pub inline fn is_other(byte: u8) -> Bool {
  claim result == ends_run(byte) by { prove others_are_right }

  (other_bits[byte >> 3] & bit_values[byte & 7]) != 0
}

const others_are_right: Bool = every byte in 0..256 {
  ((other_bits[byte >> 3] & bit_values[byte & 7]) != 0) == (classes.classify(u8(byte)) is :other)
}

// Returns how many bytes at the start of the text aren't part of any number, even of one that the
// text leaves unfinished.
//
// A number lies within a run of bytes that aren't `other`. So this looks for the first run that's
// long enough by the time it has a dash, or else the run that ends the text.
pub simd fn length(text: [u8]) -> Size {
  claim result <= text.size and (result == 0 or ends_run(text[result - 1]))
  claim has_only_short_runs(text, 0, result)

  var from: Size = 0
  loop {
    dash = next_dash(text, from)
    start = run_start(text[..dash])
    if dash == text.size or dash - start >= characters_before_dash { return start }
    from = dash + 1
  }
}

// Whether every dash in this part of the text is too near the start of its run to be a number's.
pub spec fn has_only_short_runs(text: [u8], from: Int, to: Int) -> Bool {
  every at in max(from, 0)..min(to, text.size) {
    if is_dash(text[at]) { is_in_short_run(text, at) }
  }
}

pub spec fn is_in_short_run(text: [u8], dash: Int) -> Bool {
  dash < characters_before_dash
    or any at in dash - characters_before_dash..min(dash, text.size) { ends_run(text[at]) }
}

// Finds a dash, or the end of the text. It passes over those that closely follow an `other` byte in
// the same block, as the dashes in words do.
inline fn next_dash(text: [u8], from: Size) -> Size {
  require from <= text.size
  claim from <= result <= text.size and has_only_short_runs(text, from, result)

  var at = from
  while at + 64 <= text.size {
    invariant has_only_short_runs(text, from, at)

    others = masks.bitmask_x64(k => is_other(text[at + k]))
    found = masks.bitmask_x64(k => is_dash(text[at + k])) & ~next_16_bits(others)
    prove every k in 0..64 {
      if is_dash(text[at + k]) and not has_bit(found, k) { is_in_short_run(text, at + k) }
    }

    if found != 0 { return at + masks.first_set_bit(found) }
    at += 64
  }

  text[at..].find_where(byte => is_dash(byte)).map(found => at + found) else text.size
}

// Sets the 16 bits above each bit that's set.
inline fn next_16_bits(mask: u64) -> u64 {
  claim every k in 0..64 {
    if has_bit(result, k) {
      any earlier in 0..64 { k - 16 <= earlier < k and has_bit(mask, earlier) }
    }
  }

  two = (mask <<% 1) | (mask <<% 2)
  four = two | (two <<% 2)
  eight = four | (four <<% 4)
  eight | (eight <<% 8)
}

// Returns how many bytes come before the first that's `other` or a form feed.
pub simd fn run_length(text: [u8]) -> Size {
  var at: Size = 0
  while at + 32 <= text.size {
    stops = masks.bitmask_x32(k => is_other(text[at + k]) | (text[at + k] == classes.form_feed))
    if stops != 0 { return at + stops.trailing_zeros() }
    at += 32
  }

  while at < text.size and not is_other(text[at]) and text[at] != classes.form_feed { at += 1 }
  at
}

// Returns where the run that ends the text begins.
pub inline fn run_start(text: [u8]) -> Size {
  claim result <= text.size and (result == 0 or ends_run(text[result - 1]))
  claim every at in result..text.size { not ends_run(text[at]) }

  var start = text.size
  while start > 0 and not is_other(text[start - 1]) { start -= 1 }
  start
}
