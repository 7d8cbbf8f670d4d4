// Finds the few bytes of a notice that need a look, with vector code. These *marks* are every form
// feed, and every dash that could be a case number's. Each number has just one dash.
import masks
import ./classes { form_feed }

pub const block_bytes = 64
const group_blocks = 64

// A *break* is a byte that can't be among the 16 characters before a number's dash. A table this
// small takes one instruction to read, but of the bytes that share their low 6 bits, it can only
// have one. A break that's left out just lets a few more dashes through.
const breaks_by_low_bits: [u8; 64] = breaks_table()

fn breaks_table() -> [u8; 64] {
  var chosen = [u8(0); 64]

  // A later byte replaces an earlier one, so letters win over the bytes of accents.
  for byte in concat([List.filled_by(192, k => u8(255 - k)), "/-"]) {
    if classes.classify(byte) is :other | :dash { chosen[byte & 63] = byte }
  }

  chosen
}

inline fn is_break(byte: u8) -> Bool { breaks_by_low_bits[byte & 63] == byte }

// The two differ in the same bits, so this takes one comparison.
inline fn is_dash_or_form_feed(byte: u8) -> Bool {
  min(byte, byte ^ ('-' ^ form_feed)) == form_feed
}

// Returns where the marks are in the blocks of `text[from..to]`, in order. A dash is left out only
// if there's a break in the 16 bytes before it.
pub simd fn find(text: [u8], from: Size, to: Size) -> List<Size> {
  require from <= to <= text.size, (to - from) % block_bytes == 0

  var found = List<Size>()
  found.reserve((to - from) / 256)

  // A bit for each byte of a group. `breaks` begins with those of the block before the group.
  var breaks = [u8(0); 8 * (group_blocks + 1)], marks = [u8(0); 8 * group_blocks]
  for start in from..to by group_blocks * block_bytes {
    group = text[start..to]
    blocks = min(group.size / block_bytes, group_blocks)
    for block in 0..blocks {
      var row = [u8(0); block_bytes]
      for k in 0..block_bytes { row[k] = group[block * block_bytes + k] }
      breaks.store_le64(8 * block + 8, masks.bitmask_x64(k => is_break(row[k])))
      marks.store_le64(8 * block, masks.bitmask_x64(k => is_dash_or_form_feed(row[k])))
    }

    for block in blocks..group_blocks { marks.store_le64(8 * block, 0) }

    // A dash is a break and a form feed isn't, so this only drops dashes.
    for word in 0..4 * group_blocks {
      crowded = crowded_breaks(breaks.load_le16(2 * word + 6), breaks.load_le16(2 * word + 8))
      marks.store_le16(2 * word, marks.load_le16(2 * word) & ~crowded)
    }

    breaks.store_le64(0, breaks.load_le64(8 * group_blocks))
    var busy = masks.bitmask_x64(block => marks.load_le64(8 * block) != 0)
    while busy != 0 {
      block = masks.first_set_bit(busy)
      var left = marks.load_le64(8 * block)
      loop {
        found.push(start + block * block_bytes + masks.first_set_bit(left))
        left = masks.clear_first_set_bit(left)
        if left == 0 { break }
      }

      busy = masks.clear_first_set_bit(busy)
    }
  }

  found
}

// Takes the breaks in two runs of 16 bytes, and returns those of the second that have another in
// the 16 bytes before them. That's all but the first, and the first too if `earlier` has a bit as
// high.
inline fn crowded_breaks(earlier: u16, breaks: u16) -> u16 {
  first = breaks & (0 -% breaks)
  if earlier < first { breaks ^ first } else { breaks }
}
