// Why the readings stay true to the text, and drop no mention, as each byte is read.
part of readings

const moves_are_right: Bool = every byte in 0..256 { is_move_for(moves[byte], u8(byte)) }

fn is_move_for(move: Move, byte: u8) -> Bool {
  as_digit: Lengths = 0b110_1110_1111_0111_1111
  match classes.classify(byte) {
    :digit(digit) | :look_alike(digit) => move == Move { fits: as_digit, digit }
    :two_way(digit, _) => move == Move { fits: as_digit, digit, is_two_way: true }
    :dot | :comma => move == Move { fits: (1 << 7) | (1 << 12) }
    :dash => move == Move { fits: 1 << 16 }
    :gap => move == Move { is_gap: true }
    :other => move == Move {}
  }
}

proof fn move_follows_class(byte: u8) {
  claim moves[byte].is_gap == (classes.classify(byte) is :gap)
  claim moves[byte].is_two_way == is_two_way(byte)
  claim if fits(byte, 0) { moves[byte].digit == likelier(byte) } else { moves[byte].digit is none }
  claim every place in 0..32 { has_bit(moves[byte].fits, place) == fits(byte, place) }

  prove moves_are_right
  prove is_move_for(moves[byte], byte)
}

spec fn is_in_ring(
  characters: [u8; ring_size],
  offsets: [Int; ring_size],
  count: Int,
  taken: [u8],
  taken_at: [Int],
) -> Bool {
  opaque

  claim if result { taken.size == count and taken_at.size == count }

  taken.size == count and taken_at.size == count and every at in max(count - ring_size, 0)..count {
    characters[at % ring_size] == taken[at] and offsets[at % ring_size] == taken_at[at]
  }
}

spec fn are_running(alive: Lengths, remainders: Lanes, taken: [u8]) -> Bool {
  opaque

  claim if result { alive < 2 * whole and (alive < whole or taken.size >= width) }

  alive < 2 * whole and every place in 0..width {
    if has_bit(alive, place) {
      place < taken.size and is_running(taken[taken.size - 1 - place..], remainders)
    }
  }
}

spec fn is_running(characters: [u8], remainders: Lanes) -> Bool {
  0 < characters.size <= width
    and all_fit(characters)
    and remainders[15 - scanned.digits_left(characters.size)] == likeliest(characters) % modulus
}

spec fn adds_digit(remainders: Lanes, digit: Digit, next: Lanes) -> Bool {
  opaque

  every k in 0..16 {
    next[k] == ((if k == 0 { 0 } else { remainders[k - 1] }) + worth[digit][k]) % modulus
  }
}

spec fn advanced(alive: Lengths, byte: u8) -> Lengths {
  claim every place in 0..width {
    has_bit(result, place) == (fits(byte, place) and (place == 0 or has_bit(alive, place - 1)))
  }

  claim result < 2 * whole

  move_follows_class(byte)
  ((alive <<% 1) | 1) & moves[byte].fits
}

const worths_are_right: Bool = every digit in 0..10 {
  every k in 0..16 { worth[digit][k] == digit * 10.pow(15 - k) % modulus }
}

proof fn remainders_run(alive: Lengths, remainders: Lanes, taken: [u8], byte: u8, next: Lanes) {
  require are_running(alive, remainders, taken)
  require if fits(byte, 0) {
    adds_digit(remainders, likelier(byte), next)
  } else {
    next == remainders
  }

  claim are_running(advanced(alive, byte), next, taken + [byte])

  prove every place in 0..width {
    if has_bit(advanced(alive, byte), place) {
      place <= taken.size and is_running((taken + [byte])[taken.size - place..], next)
    }
  } by {
    remainder_runs(taken[taken.size - place..], remainders, byte, next)
  }
}

proof fn remainder_runs(characters: [u8], remainders: Lanes, byte: u8, next: Lanes) {
  require characters.size == 0 or is_running(characters, remainders), fits(byte, characters.size)
  require if fits(byte, 0) {
    adds_digit(remainders, likelier(byte), next)
  } else {
    next == remainders
  }

  claim is_running(characters + [byte], next)

  spec place = characters.size
  if fits(byte, 0) {
    spec k = 15 - scanned.later_digits(place)
    prove worths_are_right
    prove worth[likelier(byte)][k] == likelier(byte) * 10.pow(15 - k) % modulus
    prove worth[likelier(byte)][k] == scanned.worth(byte, place) % modulus
    prove next[k] == (likeliest(characters) % modulus + worth[likelier(byte)][k]) % modulus
  }
}

spec fn are_in_flow(alive: Lengths, taken: [u8], taken_at: [Int], flow: Flow, at: Int) -> Bool {
  every place in 0..width {
    if has_bit(alive, place) {
      place < taken.size
        and taken.size == taken_at.size
        and flow.has(taken[taken.size - 1 - place..], taken_at[taken.size - 1 - place..], at)
    }
  }
}

spec fn is_awaited(alive: Lengths, mention: Mention, at: Int) -> Bool {
  mention.is_real() and at < mention.end() and every place in 0..width - 1 {
    if mention.offsets[place] < at <= mention.offsets[place + 1] { has_bit(alive, place) }
  }
}

spec fn is_kept(alive: Lengths, mention: Mention, at: Int) -> Bool {
  if mention.end() == at { (alive & whole) != 0 } else { is_awaited(alive, mention, at) }
}

proof fn byte_is_read(alive: Lengths, taken: [u8], taken_at: [Int], byte: u8, at: Int) {
  require (alive & whole) == 0, taken.size == taken_at.size

  spec next = if mentions.is_gap(byte) { alive } else { advanced(alive, byte) }
  claim every flow: Flow {
    if flow.byte(at) == byte and are_in_flow(alive, taken, taken_at, flow, at) {
      if mentions.is_gap(byte) {
        are_in_flow(alive, taken, taken_at, flow, at + 1)
      } else {
        are_in_flow(next, taken + [byte], taken_at + [at], flow, at + 1)
      }
    }
  } by {
    prove every place in 0..width {
      if has_bit(next, place) {
        if mentions.is_gap(byte) {
          flow.has(taken[taken.size - 1 - place..], taken_at[taken.size - 1 - place..], at + 1)
        } else {
          place <= taken.size
            and flow.has(
              (taken + [byte])[taken.size - place..],
              (taken_at + [at])[taken.size - place..],
              at + 1,
            )
        }
      }
    } by {
      if mentions.is_gap(byte) {} else {
        mentions.reads_on(flow, taken[taken.size - place..], taken_at[taken.size - place..], at)
      }
    }
  }

  claim every mention: Mention {
    if mention.flow.byte(at) == byte and is_kept(alive, mention, at) {
      is_kept(next, mention, at + 1)
    }
  } by {
    mentions.is_in_order(mention)
    if mention.offsets[0] <= at { mentions.is_gap_or_character(mention, at) }
  }
}

pub proof fn are_from_over_gaps(all: Readings, flow: Flow, from: Int, to: Int) {
  require all.are_from(flow, from), from <= to, flow.has_only_gaps(from, to)
  decreases to - from
  claim all.are_from(flow, to)

  if from < to {
    byte_is_read(all.alive & ~whole, all.taken, all.taken_at, flow.byte(from), from)
    are_from_over_gaps(all, flow, from + 1, to)
  }
}

pub proof fn none_is_under_way(all: Readings, flow: Flow, from: Int, to: Int) {
  require all.are_from(flow, from), mentions.ends_run(flow.byte(from - 1))
  claim all.are_from(flow, to)

  prove every place in 0..width { not has_bit(all.alive & ~whole, place) } by {
    spec first = all.count - 1 - place
    prove flow.has(all.taken[first..], all.taken_at[first..], from)
    prove fits(all.taken[first..][place], place) and all.taken_at[first..][place] < from
  }
}
