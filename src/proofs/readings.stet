// Why the readings stay true to the text, and drop no mention, as each byte is read.
part of readings

const moves_are_right: Bool = every byte in 0..256 { is_move_for(moves[byte], u8(byte)) }

fn is_move_for(move: Move, byte: u8) -> Bool {
  as_digit: Lengths = 0b110_1110_1111_0111_1111
  match classes.classify(byte) {
    :digit(digit) | :look_alike(digit) => move == Move { fits: as_digit, digit }
    :two_way(digit, _) => move == Move { fits: as_digit, digit, is_two_way: true }
    :dot | :comma => move == Move { fits: (1 << 7) | (1 << 12) }
    :dash => move == Move { fits: 1 << 16, strays: ~(u32(1) << 15) }
    :gap => move == Move { is_gap: true }
    :other => move == Move {}
  }
}

proof fn move_follows_class(byte: u8) {
  claim moves[byte].is_gap == (classes.classify(byte) is :gap)
  claim moves[byte].is_two_way == is_two_way(byte)
  claim if fits(byte, 0) { moves[byte].digit == likelier(byte) } else { moves[byte].digit is none }
  claim every place in 0..32 { has_bit(moves[byte].fits, place) == fits(byte, place) }
  claim every place in 0..32 {
    has_bit(moves[byte].strays, place) == (is_dash(byte) and place != 15)
  }

  claim if not is_dash(byte) { moves[byte].strays == 0 }

  prove moves_are_right
  prove is_move_for(moves[byte], byte)
}

spec fn is_in_ring(
  characters: [u8; ring_size],
  offsets: [Int; ring_size],
  count: Int,
  taken: [u8],
  taken_at: [Int],
) -> Bool {
  opaque

  claim if result { taken.size == count and taken_at.size == count }

  taken.size == count and taken_at.size == count and every at in max(count - ring_size, 0)..count {
    characters[at % ring_size] == taken[at] and offsets[at % ring_size] == taken_at[at]
  }
}

// Whether a reading of that length has passed over the last of what was taken.
spec fn is_after_stray(taken: [u8], length: Int) -> Bool {
  is_dash(taken.get(taken.size - 1) else 0)
    and (length != dash_place + 1 or is_dash(taken.get(taken.size - 2) else 0))
}

// Where its last character is.
spec fn last_index(taken: [u8], length: Int) -> Int {
  max(taken.size - 1 - Int(is_after_stray(taken, length)), 0)
}

spec fn has_enough(taken: [u8], length: Int) -> Bool {
  decreases length
  claim if result { length <= taken.size }

  length <= 0
    or (taken.size > Int(is_after_stray(taken, length))
      and has_enough(taken[..last_index(taken, length)], length - 1))
}

spec fn characters_of(taken: [u8], length: Int) -> [u8] {
  decreases length
  claim result.size == max(length, 0)

  if length <= 0 { return [] }
  last = last_index(taken, length)
  characters_of(taken[..last], length - 1) + [taken.get(last) else 0]
}

spec fn offsets_of(taken: [u8], taken_at: [Int], length: Int) -> [Int] {
  decreases length
  claim result.size == max(length, 0)

  if length <= 0 { return [] }
  last = last_index(taken, length)
  offsets_of(taken[..last], taken_at[..min(last, taken_at.size)], length - 1)
    + [taken_at.get(last) else 0]
}

// Whether it has passed over a dash after each of its characters.
spec fn strays_of(taken: [u8], length: Int) -> [Bool] {
  decreases length
  claim result.size == max(length, 0)

  if length <= 0 { return [] }
  strays_of(taken[..last_index(taken, length)], length - 1) + [is_after_stray(taken, length)]
}

// Whether the reading has its places from `length` on, and the rest are in `taken[..end]`.
spec fn is_unpacked(reading: Reading, taken: [u8], taken_at: [Int], end: Int, length: Int) -> Bool {
  opaque

  0 <= end <= taken.size == taken_at.size and 0 <= length <= width and every place in 0..width {
    if place < length {
      characters_of(taken, width)[place] == characters_of(taken[..end], length)[place]
        and offsets_of(taken, taken_at, width)[place]
          == offsets_of(taken[..end], taken_at[..end], length)[place]
        and strays_of(taken, width)[place] == strays_of(taken[..end], length)[place]
    } else {
      characters_of(taken, width)[place] == reading.characters[place]
        and offsets_of(taken, taken_at, width)[place] == reading.offsets[place]
        and if strays_of(taken, width)[place] { reading.strays[place] is not none }
    }
  }
}

// Whether the fresh readings are just those whose last character is the last that was taken.
spec fn are_fresh(alive: Lengths, fresh: Lengths, taken: [u8]) -> Bool {
  opaque

  (fresh & ~alive) == 0
    and has_bit(fresh, dash_place - 1) == has_bit(alive, dash_place - 1)
    and (not has_bit(fresh, dash_place) or is_dash(taken.last() else 0))
    and every place in 0..width {
      if has_bit(alive, place) {
        taken.size > 0 and has_bit(fresh, place) != is_after_stray(taken, place + 1)
      }
    }
}

spec fn are_running(alive: Lengths, fresh: Lengths, remainders: Lanes, taken: [u8]) -> Bool {
  opaque

  claim if result { alive < 2 * whole and are_fresh(alive, fresh, taken) }

  alive < 2 * whole and are_fresh(alive, fresh, taken) and every place in 0..width {
    if has_bit(alive, place) {
      has_enough(taken, place + 1) and is_running(characters_of(taken, place + 1), remainders)
    }
  }
}

spec fn is_running(characters: [u8], remainders: Lanes) -> Bool {
  0 < characters.size <= width
    and all_fit(characters)
    and remainders[15 - scanned.digits_left(characters.size)] == likeliest(characters) % modulus
}

spec fn adds_digit(remainders: Lanes, digit: Digit, next: Lanes) -> Bool {
  opaque

  every k in 0..16 {
    next[k] == ((if k == 0 { 0 } else { remainders[k - 1] }) + worth[digit][k]) % modulus
  }
}

spec fn advanced(alive: Lengths, byte: u8) -> Lengths {
  claim every place in 0..width {
    has_bit(result, place) == (fits(byte, place) and (place == 0 or has_bit(alive, place - 1)))
  }

  claim result < 2 * whole

  move_follows_class(byte)
  ((alive <<% 1) | 1) & moves[byte].fits
}

// The readings that take a byte or pass over it, if it isn't a gap.
spec fn survivors(alive: Lengths, fresh: Lengths, byte: u8) -> Lengths {
  claim every place in 0..width {
    has_bit(result, place)
      == (has_bit(advanced(alive, byte), place)
        or (has_bit(fresh, place) and is_dash(byte) and place != 15))
  }

  claim if alive < 2 * whole and (fresh & ~alive) == 0 { result < 2 * whole }

  move_follows_class(byte)
  advanced(alive, byte) | (fresh & moves[byte].strays)
}

// What a byte does to the reading that has got to `place` after it.
proof fn byte_is_taken(
  alive: Lengths,
  fresh: Lengths,
  taken: [u8],
  taken_at: [Int],
  byte: u8,
  at: Int,
  place: Int,
) {
  require are_fresh(alive, fresh, taken), taken.size == taken_at.size, 0 <= place < width
  require has_bit(survivors(alive, fresh, byte), place)

  spec now = taken + [byte]
  spec length = place + 1
  claim is_after_stray(now, length) != has_bit(advanced(alive, byte), place)
  claim if is_after_stray(now, length) {
    has_bit(alive, place)
      and not strays_of(taken, length)[place]
      and has_enough(now, length) == has_enough(taken, length)
      and characters_of(now, length) == characters_of(taken, length)
      and offsets_of(now, taken_at + [at], length) == offsets_of(taken, taken_at, length)
      and strays_of(now, length) == strays_of(taken, length)[..place] + [true]
  } else {
    has_enough(now, length) == has_enough(taken, place)
      and characters_of(now, length) == characters_of(taken, place) + [byte]
      and offsets_of(now, taken_at + [at], length) == offsets_of(taken, taken_at, place) + [at]
      and strays_of(now, length) == strays_of(taken, place) + [false]
  }
}

const worths_are_right: Bool = every digit in 0..10 {
  every k in 0..16 { worth[digit][k] == digit * 10.pow(15 - k) % modulus }
}

proof fn remainders_run(
  alive: Lengths,
  fresh: Lengths,
  remainders: Lanes,
  taken: [u8],
  taken_at: [Int],
  byte: u8,
  next: Lanes,
) {
  require are_running(alive, fresh, remainders, taken), taken.size == taken_at.size
  require if fits(byte, 0) {
    adds_digit(remainders, likelier(byte), next)
  } else {
    next == remainders
  }

  claim are_running(survivors(alive, fresh, byte), advanced(alive, byte), next, taken + [byte])

  prove every place in 0..width {
    if has_bit(survivors(alive, fresh, byte), place) {
      has_bit(advanced(alive, byte), place) != is_after_stray(taken + [byte], place + 1)
        and has_enough(taken + [byte], place + 1)
        and is_running(characters_of(taken + [byte], place + 1), next)
    }
  } by {
    byte_is_taken(alive, fresh, taken, taken_at, byte, 0, place)
    if has_bit(advanced(alive, byte), place) {
      remainder_runs(characters_of(taken, place), remainders, byte, next)
    }
  }
}

proof fn remainder_runs(characters: [u8], remainders: Lanes, byte: u8, next: Lanes) {
  require characters.size == 0 or is_running(characters, remainders), fits(byte, characters.size)
  require if fits(byte, 0) {
    adds_digit(remainders, likelier(byte), next)
  } else {
    next == remainders
  }

  claim is_running(characters + [byte], next)

  spec place = characters.size
  if fits(byte, 0) {
    spec k = 15 - scanned.later_digits(place)
    prove worths_are_right
    prove worth[likelier(byte)][k] == likelier(byte) * 10.pow(15 - k) % modulus
    prove worth[likelier(byte)][k] == scanned.worth(byte, place) % modulus
    prove next[k] == (likeliest(characters) % modulus + worth[likelier(byte)][k]) % modulus
  }
}

// Whether the reading of that length is what the flow has before `at`.
spec fn is_in_flow(taken: [u8], taken_at: [Int], length: Int, flow: Flow, at: Int) -> Bool {
  offsets = offsets_of(taken, taken_at, length)
  flow.has(characters_of(taken, length), offsets, at)
    and has_no_other_strays(flow, offsets, strays_of(taken, length), at)
}

spec fn has_no_other_strays(flow: Flow, offsets: [Int], strays: [Bool], end: Int) -> Bool {
  opaque

  strays.size == offsets.size and every place in 0..offsets.size {
    next = if place + 1 < offsets.size { offsets[place + 1] } else { end }
    strays[place] or flow.has_only_gaps(offsets[place] + 1, next)
  }
}

proof fn strays_go_on(flow: Flow, offsets: [Int], strays: [Bool], at: Int) {
  require (offsets.size == 0 and strays.size == 0) or has_no_other_strays(flow, offsets, strays, at)
  claim if mentions.is_gap(flow.byte(at)) { has_no_other_strays(flow, offsets, strays, at + 1) }
  claim has_no_other_strays(flow, offsets + [at], strays + [false], at + 1)
  claim if strays.size > 0 {
    has_no_other_strays(flow, offsets, strays[..strays.size - 1] + [true], at + 1)
      and (strays[strays.size - 1] or flow.has_only_gaps(offsets[strays.size - 1] + 1, at))
  }
}

spec fn are_in_flow(alive: Lengths, taken: [u8], taken_at: [Int], flow: Flow, at: Int) -> Bool {
  every place in 0..width {
    if has_bit(alive, place) { is_in_flow(taken, taken_at, place + 1, flow, at) }
  }
}

// A reading that has passed over a dash can only be the mention's if it has no other to pass.
spec fn is_awaited(alive: Lengths, fresh: Lengths, mention: Mention, at: Int) -> Bool {
  mention.is_real() and at < mention.end() and every place in 0..width - 1 {
    next = mention.offsets[place + 1]
    if mention.offsets[place] < at <= next {
      has_bit(alive, place) and (has_bit(fresh, place) or mention.flow.has_only_gaps(at, next))
    }
  }
}

spec fn is_kept(alive: Lengths, fresh: Lengths, mention: Mention, at: Int) -> Bool {
  if mention.end() == at { (alive & whole) != 0 } else { is_awaited(alive, fresh, mention, at) }
}

proof fn byte_is_read(
  alive: Lengths,
  fresh: Lengths,
  taken: [u8],
  taken_at: [Int],
  byte: u8,
  at: Int,
) {
  require (alive & whole) == 0, taken.size == taken_at.size, are_fresh(alive, fresh, taken)

  spec next = survivors(alive, fresh, byte)
  claim if (next & whole) != 0 {
    offsets_of(taken + [byte], taken_at + [at], width)[width - 1] == at
  } by {
    byte_is_taken(alive, fresh, taken, taken_at, byte, at, width - 1)
  }

  claim every flow: Flow {
    if flow.byte(at) == byte and are_in_flow(alive, taken, taken_at, flow, at) {
      if mentions.is_gap(byte) {
        are_in_flow(alive, taken, taken_at, flow, at + 1)
      } else {
        are_in_flow(next, taken + [byte], taken_at + [at], flow, at + 1)
      }
    }
  } by {
    if mentions.is_gap(byte) {
      gap_is_in_flow(alive, taken, taken_at, flow, at)
    } else {
      byte_is_in_flow(alive, fresh, taken, taken_at, flow, at)
    }
  }

  claim every mention: Mention {
    if mention.flow.byte(at) == byte and is_kept(alive, fresh, mention, at) {
      if mentions.is_gap(byte) {
        is_kept(alive, fresh, mention, at + 1)
      } else {
        is_kept(next, advanced(alive, byte), mention, at + 1)
      }
    }
  } by {
    mentions.is_in_order(mention)
    if mention.offsets[0] <= at { mentions.is_gap_or_character(mention, at) }
  }
}

proof fn gap_is_in_flow(alive: Lengths, taken: [u8], taken_at: [Int], flow: Flow, at: Int) {
  require are_in_flow(alive, taken, taken_at, flow, at), mentions.is_gap(flow.byte(at))
  claim are_in_flow(alive, taken, taken_at, flow, at + 1)

  prove every place in 0..width {
    if has_bit(alive, place) { is_in_flow(taken, taken_at, place + 1, flow, at + 1) }
  } by {
    spec offsets = offsets_of(taken, taken_at, place + 1)
    mentions.reads_on(flow, characters_of(taken, place + 1), offsets, at)
  }
}

proof fn byte_is_in_flow(
  alive: Lengths,
  fresh: Lengths,
  taken: [u8],
  taken_at: [Int],
  flow: Flow,
  at: Int,
) {
  require taken.size == taken_at.size,
    are_fresh(alive, fresh, taken),
    are_in_flow(alive, taken, taken_at, flow, at)

  spec byte = flow.byte(at)
  claim are_in_flow(survivors(alive, fresh, byte), taken + [byte], taken_at + [at], flow, at + 1)

  prove every place in 0..width {
    if has_bit(survivors(alive, fresh, byte), place) {
      is_in_flow(taken + [byte], taken_at + [at], place + 1, flow, at + 1)
    }
  } by {
    byte_is_taken(alive, fresh, taken, taken_at, byte, at, place)
    spec length = if has_bit(advanced(alive, byte), place) { place } else { place + 1 }
    spec offsets = offsets_of(taken, taken_at, length)
    mentions.reads_on(flow, characters_of(taken, length), offsets, at)
    strays_go_on(flow, offsets, strays_of(taken, length), at)
  }
}

pub proof fn are_from_over_gaps(all: Readings, flow: Flow, from: Int, to: Int) {
  require all.are_from(flow, from), from <= to, flow.has_only_gaps(from, to)
  decreases to - from
  claim all.are_from(flow, to)

  if from < to {
    gap_is_in_flow(all.alive & ~whole, all.taken, all.taken_at, flow, from)
    are_from_over_gaps(all, flow, from + 1, to)
  }
}

pub proof fn none_is_under_way(all: Readings, flow: Flow, from: Int) {
  require all.are_from(flow, from), mentions.ends_run(flow.byte(from - 1))
  claim every other: Flow {
    every at: Int { all.are_from(other, at) }
  }

  prove every place in 0..width { not has_bit(all.alive & ~whole, place) } by {
    spec characters = characters_of(all.taken, place + 1)
    spec offsets = offsets_of(all.taken, all.taken_at, place + 1)
    prove flow.has(characters, offsets, from)
    prove fits(characters[place], place) and offsets[place] < from
  }
}
