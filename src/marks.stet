// Finds the few bytes of a notice that need a look, with vector code. These *marks* are every form
// feed, and every dash that could be a case number's. Each number has just one dash.
import masks
import ./classes { form_feed }
import ./prose { next_16_places }

pub const block_bytes = 64
const group_blocks = 64

// A *break* is a byte that can't be among the 16 characters before a number's dash. A table this
// small takes one instruction to read, but of the bytes that share their low 6 bits, it can only
// have one. A break that's left out just lets a few more dashes through.
const breaks_by_low_bits: [u8; 64] = breaks_table()

fn breaks_table() -> [u8; 64] {
  var chosen = [u8(0); 64]

  // A later byte replaces an earlier one, so letters win over the bytes of accents.
  for byte in concat([List.filled_by(192, k => u8(255 - k)), "/-"]) {
    if classes.classify(byte) is :other | :dash { chosen[byte & 63] = byte }
  }

  chosen
}

inline fn is_break(byte: u8) -> Bool { breaks_by_low_bits[byte & 63] == byte }

// The two differ in the same bits, so this takes one comparison.
inline fn is_dash_or_form_feed(byte: u8) -> Bool {
  min(byte, byte ^ ('-' ^ form_feed)) == form_feed
}

// Returns where the marks are in the blocks of `text[from..to]`, in order. A dash is left out only
// if there's a break in the 16 bytes before it.
pub simd fn find(text: [u8], from: Size, to: Size) -> List<Size> {
  require from <= to <= text.size, (to - from) % block_bytes == 0

  var found = List<Size>()
  found.reserve((to - from) / 256)

  // A mask for each block of a group. `breaks` begins with one for the block before the group.
  var breaks = [u64(0); group_blocks + 1], marks = [u64(0); group_blocks]
  for start in from..to by group_blocks * block_bytes {
    group = text[start..to]
    blocks = min(group.size / block_bytes, group_blocks)
    for block in 0..blocks {
      var row = [u8(0); block_bytes]
      for k in 0..block_bytes { row[k] = group[block * block_bytes + k] }
      breaks[block + 1] = masks.bitmask_x64(k => is_break(row[k]))
      marks[block] = masks.bitmask_x64(k => is_dash_or_form_feed(row[k]))
    }

    for block in blocks..group_blocks { marks[block] = 0 }

    // A dash is a break and a form feed isn't, so this only drops dashes.
    for block in 0..group_blocks {
      here = breaks[block + 1]
      marks[block] &= ~(here & (next_16_places(here) | spill_of_16_places(breaks[block])))
    }

    breaks[0] = breaks[group_blocks]
    var busy = masks.bitmask_x64(block => marks[block] != 0)
    while busy != 0 {
      block = masks.first_set_bit(busy)
      var left = marks[block]
      loop {
        found.push(start + block * block_bytes + masks.first_set_bit(left))
        left = masks.clear_first_set_bit(left)
        if left == 0 { break }
      }

      busy = masks.clear_first_set_bit(busy)
    }
  }

  found
}

// Returns the bits that `next_16_places` would set in the next block's mask.
inline fn spill_of_16_places(mask: u64) -> u64 {
  two = (mask >> 48) | (mask >> 49)
  four = two | (two >> 2)
  eight = four | (four >> 4)
  eight | (eight >> 8)
}
