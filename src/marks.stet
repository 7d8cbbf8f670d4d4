// Finds the few bytes of a notice that need a look, with vector code. These *marks* are every form
// feed, and every dash that could be a case number's own.
part proofs/marks

import masks
import ./classes { form_feed }
import ./dashes { is_dash }
import ./mentions { ends_run }

pub const block_bytes = 64
const group_blocks = 64

// A *break* is a byte that can't be in a number. A table this
// small takes one instruction to read, but of the bytes that share their low 6 bits, it can only
// have one. A break that's left out just lets a few more dashes through.
const breaks_by_low_bits: [u8; 64] = breaks_table()

fn breaks_table() -> [u8; 64] {
  var chosen = [u8(0); 64]

  // A later byte replaces an earlier one, so letters win over the bytes of accents.
  for byte in concat([List.filled_by(192, k => u8(255 - k)), "/"]) {
    if classes.classify(byte) is :other { chosen[byte & 63] = byte }
  }

  chosen
}

inline fn is_break(byte: u8) -> Bool {
  claim if result { ends_run(byte) } by { prove breaks_end_runs }

  breaks_by_low_bits[byte & 63] == byte
}

const breaks_end_runs: Bool = breaks_by_low_bits.all(byte => classes.classify(byte) is :other)

// Whether this is a form feed, or a dash that doesn't directly follow another, and has no byte in
// the 16 before it that a number can't have.
pub spec fn needs_look(text: [u8], at: Int) -> Bool {
  opaque

  text.get(at) == form_feed
    or (has_dash(text, at)
      and not has_dash(text, at - 1)
      and every earlier in max(at - 16, 0)..at { not ends_run(text[earlier]) })
}

spec fn has_dash(text: [u8], at: Int) -> Bool { text.get(at) is some(byte) and is_dash(byte) }

spec fn is_dash_or_feed(text: [u8], at: Int) -> Bool {
  has_dash(text, at) or text.get(at) == form_feed
}

// Whether the marks are in order, and nothing between them in `text[from..to]` needs a look.
pub spec fn are_marks(found: [Size], text: [u8], from: Int, to: Int) -> Bool {
  opaque

  (every mark in found { from <= mark < to and is_dash_or_feed(text, mark) })
    and every index in 0..=found.size {
      after = if index == 0 { from } else { found[index - 1] + 1 }
      before = found.get(index).map(mark => Int(mark)) else to
      after <= before and every at in after..before { not needs_look(text, at) }
    }
}

// Returns where the marks are in the blocks of `text[from..to]`, in order. A dash is left out only
// if there's a break in the 16 bytes before it, or another dash just before it.
pub simd fn find(text: [u8], from: Size, to: Size) -> List<Size> {
  require from <= to <= text.size, (to - from) % block_bytes == 0
  claim are_marks(result, text, from, to)

  var found = List<Size>()
  found.reserve((to - from) / 256)

  // A bit for each byte of a group. `breaks` begins with those of the block before the group.
  var breaks = [u8(0); 8 * (group_blocks + 1)]
  var marks = [u8(0); 8 * group_blocks], feeds = [u8(0); 8 * group_blocks]
  for start in from..to by group_blocks * block_bytes {
    // The list is complete up to this group.
    invariant are_marks(found, text, from, min(start, to))
    invariant if start < to { are_breaks(breaks, text, start, 0) }

    group = text[start..to]
    blocks = min(group.size / block_bytes, group_blocks)
    spec size = blocks * block_bytes
    for block in 0..blocks {
      invariant are_breaks(breaks, text, start, block * block_bytes)
      invariant are_dashes(marks, text, start, 0, block * block_bytes)
      invariant are_feeds(feeds, text, start, block * block_bytes)

      var row = [u8(0); block_bytes]
      for k in 0..block_bytes { row[k] = group[block * block_bytes + k] }
      set_block(edit breaks, block + 1, masks.bitmask_x64(k => is_break(row[k])))
      set_block(edit marks, block, masks.bitmask_x64(k => is_dash(row[k])))
      set_block(edit feeds, block, masks.bitmask_x64(k => row[k] == form_feed))
    }

    for block in blocks..group_blocks {
      invariant are_dashes(marks, text, start, 0, size)
        and is_clear(marks, size, block * block_bytes)
      invariant are_feeds(feeds, text, start, size) and is_clear(feeds, size, block * block_bytes)

      set_block(edit marks, block, 0)
      set_block(edit feeds, block, 0)
    }

    // So far the marks are all the dashes. This drops most of them, and adds the form feeds.
    for word in 0..4 * group_blocks {
      // The words before this one are done, and the rest still have every dash.
      invariant has_needed(marks, text, start, min(16 * word, size))
      invariant are_dashes(marks, text, start, 16 * word, size)
        and is_clear(marks, size, 8 * marks.size)

      crowded = after_breaks(breaks.load_le16(2 * word + 6), breaks.load_le16(2 * word + 8))
      all_dashes = marks.load_le16(2 * word)
      kept = all_dashes & ~(all_dashes <<% 1) & ~crowded
      spec was = marks
      marks.store_le16(2 * word, kept | feeds.load_le16(2 * word))
      proof crowded_are_dropped(was, marks, breaks, feeds, word, crowded, text, start, size)
    }

    spec was = breaks
    set_block(edit breaks, 0, breaks.load_le64(8 * group_blocks))
    proof block_has_bits(was, group_blocks)
    spec had = found
    add_marks(edit found, marks, start)

    // Every byte that needs a look still has its bit, so the list has it now.
    proof {
      group_is_added(had, found[had.size..], marks, text, from, start, size)
      prove found == had + found[had.size..]
      prove start + size == min(start + group_blocks * block_bytes, to)
      prove are_marks(found, text, from, start + size)
    }
  }

  found
}

inline fn set_block(edit bits: [u8], block: Size, word: u64) {
  require 8 * block + 8 <= bits.size
  claim every at in 0..8 * bits.size {
    is_set(bits, at)
      == if 64 * block <= at < 64 * block + 64 {
        has_bit(word, at - 64 * block)
      } else {
        is_set(old bits, at)
      }
  }

  bits.store_le64(8 * block, word)
  proof block_has_bits(bits, block)
}

// Adds where each of a group's bits is.
inline fn add_marks(edit found: List<Size>, marks: [u8; 8 * group_blocks], start: Size) {
  claim (old found).is_prefix_of(found)
  claim lists_bits(found[old found.size..], marks, start, 8 * marks.size)

  var busy = masks.bitmask_x64(block => marks.load_le64(8 * block) != 0)
  spec var done = 0
  while busy != 0 {
    invariant every block in 0..64 {
      has_bit(busy, block) == (block >= done and marks.load_le64(8 * block) != 0)
    }

    invariant lists_bits(found[old found.size..], marks, start, 64 * done)

    block = masks.first_set_bit(busy)
    proof blocks_are_clear(marks, done, block)
    proof block_has_bits(marks, block)
    var left = marks.load_le64(8 * block)
    spec var next = 0
    loop {
      invariant left != 0 and 0 <= next < 64 and (old found).is_prefix_of(found)
      invariant every k in 0..64 {
        has_bit(left, k) == (k >= next and is_set(marks, 64 * block + k))
      }

      invariant lists_bits(found[old found.size..], marks, start, 64 * block + next)

      found.push(start + block * block_bytes + masks.first_set_bit(left))
      spec next = masks.first_set_bit(left) + 1
      left = masks.clear_first_set_bit(left)
      if left == 0 { break }
    }

    prove every at in 64 * block + next..64 * block + 64 { not is_set(marks, at) } by {
      prove not has_bit(left, at - 64 * block)
    }

    spec done = block + 1
    busy = masks.clear_first_set_bit(busy)
  }

  proof blocks_are_clear(marks, done, 64)
}

// Takes the breaks in two runs of 16 bytes, and returns the bytes of the second that have a break
// in the 16 before them. Those are above its own first break, or no higher than the last in
// `earlier`.
inline fn after_breaks(earlier: u16, breaks: u16) -> u16 {
  claim every k in 0..16 {
    if has_bit(result, k) {
      any j in 0..16 {
        if j < k { has_bit(breaks, j) } else { has_bit(earlier, j) }
      }
    }
  } by bits

  two = earlier | (earlier >> 1)
  four = two | (two >> 2)
  eight = four | (four >> 4)
  eight | (eight >> 8) | ((breaks | (0 -% breaks)) <<% 1)
}
