// What the bits of a group stand for, and why the list has each one.
part of marks

spec fn is_set(bits: [u8], at: Int) -> Bool {
  opaque

  0 <= at < 8 * bits.size and has_bit(bits[at / 8], at % 8)
}

spec fn is_clear(bits: [u8], from: Int, to: Int) -> Bool {
  every at in from..to { not is_set(bits, at) }
}

// Whether only breaks have a bit, in the block before `start` and the `size` bytes from there.
spec fn are_breaks(bits: [u8], text: [u8], start: Int, size: Int) -> Bool {
  every at in 0..64 + size {
    if is_set(bits, at) { text.get(start - 64 + at) is some(byte) and ends_run(byte) }
  }
}

spec fn are_dashes(bits: [u8], text: [u8], start: Int, from: Int, size: Int) -> Bool {
  every at in from..size { is_set(bits, at) == has_dash(text, start + at) }
}

spec fn are_feeds(bits: [u8], text: [u8], start: Int, size: Int) -> Bool {
  every at in 0..size { is_set(bits, at) == (text.get(start + at) == form_feed) }
}

spec fn has_needed(bits: [u8], text: [u8], start: Int, size: Int) -> Bool {
  every at in 0..size {
    if is_set(bits, at) {
      is_dash_or_feed(text, start + at)
    } else {
      not needs_look(text, start + at)
    }
  }
}

// Whether the list has, in order, where each of the first `count` bits that's set is.
spec fn lists_bits(found: [Int], bits: [u8], start: Int, count: Int) -> Bool {
  (every mark in found { start <= mark < start + count and is_set(bits, mark - start) })
    and every index in 0..=found.size {
      after = if index == 0 { 0 } else { found[index - 1] + 1 - start }
      before = if index == found.size { count } else { found[index] - start }
      after <= before and is_clear(bits, after, before)
    }
}

proof fn block_has_bits(bits: [u8], block: Int) {
  require 0 <= block, 8 * block + 8 <= bits.size
  claim every k in 0..64 {
    has_bit(bits.load_le64(8 * block), k) == is_set(bits, 64 * block + k)
  }

  claim every at in 64 * block..64 * block + 64 {
    is_set(bits, at) == has_bit(bits.load_le64(8 * block), at - 64 * block)
  }
}

proof fn quarter_has_bits(bits: [u8], word: Int) {
  require 0 <= word, 2 * word + 2 <= bits.size
  claim every k in 0..16 {
    has_bit(bits.load_le16(2 * word), k) == is_set(bits, 16 * word + k)
  }
}

proof fn blocks_are_clear(bits: [u8], from: Int, to: Int) {
  require 0 <= from <= to, 8 * to <= bits.size
  require every block in from..to { bits.load_le64(8 * block) == 0 }
  claim every at in 64 * from..64 * to { not is_set(bits, at) }
}

proof fn crowded_are_dropped(
  was: [u8; 512],
  now: [u8; 512],
  breaks: [u8; 520],
  feeds: [u8; 512],
  word: Int,
  crowded: u16,
  text: [u8],
  start: Int,
  size: Int,
) {
  require 0 <= word < 256, size % 64 == 0, 0 <= size <= 4096, 0 <= start
  require are_breaks(breaks, text, start, size), has_needed(was, text, start, min(16 * word, size))
  require are_dashes(was, text, start, 16 * word, size), is_clear(was, size, 4096)
  require are_feeds(feeds, text, start, size), is_clear(feeds, size, 4096)
  require crowded == after_breaks(breaks.load_le16(2 * word + 6), breaks.load_le16(2 * word + 8))
  require now.load_le16(2 * word)
    == (was.load_le16(2 * word) & ~(was.load_le16(2 * word) <<% 1) & ~crowded)
      | feeds.load_le16(2 * word)
  require every at in 0..512 { at / 2 == word or now[at] == was[at] }
  claim has_needed(now, text, start, min(16 * word + 16, size))
  claim are_dashes(now, text, start, 16 * word + 16, size) and is_clear(now, size, 4096)

  quarter_has_bits(was, word)
  quarter_has_bits(now, word)
  quarter_has_bits(feeds, word)
  quarter_has_bits(breaks, word + 3)
  quarter_has_bits(breaks, word + 4)

  prove every k in 0..16 {
    if has_bit(crowded, k) and is_set(was, 16 * word + k) {
      not needs_look(text, start + 16 * word + k)
    }
  } by {
    prove any at in 48 + 16 * word + k..64 + 16 * word + k { is_set(breaks, at) }
  }
}

proof fn group_is_added(
  had: [Size],
  added: [Size],
  bits: [u8],
  text: [u8],
  from: Int,
  start: Int,
  size: Int,
) {
  require are_marks(had, text, from, start), lists_bits(added, bits, start, 4096), 0 <= size <= 4096
  require has_needed(bits, text, start, size), is_clear(bits, size, 4096)
  claim are_marks(had + added, text, from, start + size)
}
