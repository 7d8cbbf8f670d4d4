// The partial readings of case numbers that are under way at one point in a text.
//
// A reading may begin at any character, and then takes every character that isn't a gap or a
// stray dash. So no two have the same length, and one lane for each length holds them all. None is
// ever dropped for lack of room, and they all advance in the same few instructions.
part proofs/readings

import masks
import ./case_number { modulus, pattern, width }
import ./classes { Digit }
import ./dashes { is_dash, scanned_size }
import ./mentions { Flow, Mention }
import ./scanned { all_fit, fits, is_two_way, likelier, likeliest }

const dash_place = 16
const ring_size = 64  // There's room for a stray dash after every character.

// A set of readings, in which bit k stands for the one that has k + 1 characters.
type Lengths = u32
const whole: Lengths = 1 << (width - 1)

// What a byte does to the readings.
data Move {
  is_gap: Bool = false,
  fits: Lengths = 0,     // The places in the pattern where it may stand.
  strays: Lengths = 0,   // The readings that may pass over it as a stray dash.
  digit: Digit? = none,  // Its likelier meaning.
  is_two_way: Bool = false,
}

const moves: [Move; 256] = all_moves()

fn all_moves() -> [Move; 256] {
  var all_bytes = [Move {}; 256]
  for byte in 0..256 { all_bytes[byte] = move_for(u8(byte)) }
  all_bytes
}

fn move_for(byte: u8) -> Move {
  as_digit = places_where(symbol => symbol.is_letter())
  match classes.classify(byte) {
    :digit(digit) | :look_alike(digit) => Move { fits: as_digit, digit }
    :two_way(digit, _) => Move { fits: as_digit, digit, is_two_way: true }
    :dot | :comma => Move { fits: places_where(symbol => symbol == '.') }
    :dash => {
      // Of two dashes at the place of a number's own, the second is the stray.
      own = places_where(symbol => symbol == '-')
      Move { fits: own, strays: ~(own >> 1) }
    }
    :gap => Move { is_gap: true }
    :other => Move {}
  }
}

fn places_where(test: fn(u8) -> Bool) -> Lengths {
  var places: Lengths = 0
  for place, symbol in pattern.bytes {
    if test(symbol) { places |= u32(1) << place }
  }

  places
}

pub inline fn may_stand(byte: u8, place: Size) -> Bool {
  require place < width
  claim result == fits(byte, place) by { move_follows_class(byte) }

  ((moves[byte].fits >> place) & 1) != 0
}

type Remainder = u8 where it < modulus
type Lanes = [Remainder; 16]

// `worth[digit][k]` is what that digit adds to a remainder when k digits have come before it.
const worth: [Lanes; 10] = worth_table()

fn worth_table() -> [Lanes; 10] {
  var rows: [Lanes; 10] = [[0; 16]; 10]
  for digit in 0..10 {
    for k in 0..16 { rows[digit][k] = u8(digit * 10.pow(15 - k) % modulus) }
  }

  rows
}

pub type Readings {
  alive: Lengths = 0,
  fresh: Lengths = 0,  // Those that have passed over no dash since their last character.

  // Lane k has the running remainder of the reading with k + 1 digits. It takes each letter in its
  // likelier meaning, and the digits that are still to come as zeros.
  remainders: Lanes = [0; 16],

  // The latest characters, stray dashes included, and their offsets in the text, in a ring that the
  // readings share.
  characters: [u8; ring_size] = [0; ring_size],
  offsets: [Int; ring_size] = [0; ring_size],
  count: Size = 0,

  // All that has gone into the ring.
  taken: ProofOnly<List<u8>> = proof_only([]),
  taken_at: ProofOnly<List<Int>> = proof_only([]),
}
  claim is_in_ring(@characters, @offsets, @count, @taken, @taken_at)

  // Each reading follows the pattern, and its running remainder is the remainder of its digits.
  claim are_running(@alive, @fresh, @remainders, @taken)

// Whether each unfinished reading is what the flow has before `at`.
pub spec fn Readings.are_from(self, flow: Flow, at: Int) -> Bool {
  are_in_flow(@alive & ~whole, @taken, @taken_at, flow, at)
}

// Whether the mention is still to come at `at`, or is one of the unfinished readings.
pub spec fn Readings.await(self, mention: Mention, at: Int) -> Bool {
  is_awaited(@alive & ~whole, @fresh & ~whole, mention, at)
}

// The characters that the last byte completed.
pub spec fn Readings.last_mention(self, flow: Flow) -> Mention {
  require @has_completed()

  Mention {
    flow,
    characters: characters_of(@taken, width),
    offsets: offsets_of(@taken, @taken_at, width),
  }
}

// Whether those are a mention in the flow that ends there, with no dash but those that were taken.
pub spec fn Readings.has_read(self, flow: Flow, end: Int) -> Bool {
  @has_completed()
    and is_in_flow(@taken, @taken_at, width, flow, end)
    and @last_mention(flow).end() == end
}

pub fn Readings.new() -> Readings {
  claim result.is_empty()

  Readings {}
}

pub fn Readings.has_completed(self) -> Bool { (@alive & whole) != 0 }

pub fn Readings.is_empty(self) -> Bool { (@alive & ~whole) == 0 }

// Advances through the text from `from`, and stops after a byte that completes a reading or that
// can't be in any number. Returns where it stopped.
pub simd fn Readings.advance(edit self, text: [u8], from: Size, text_offset: Size) -> Size {
  require from <= text.size
  claim from <= result <= text.size

  // It makes nothing up.
  claim every flow: Flow {
    if flow.includes(text, text_offset, from, text.size)
        and (old self).are_from(flow, text_offset + from) {
      @are_from(flow, text_offset + result)
        and if @has_completed() { @has_read(flow, text_offset + result) }
    }
  }

  // It drops no mention.
  claim every mention: Mention {
    if mention.flow.includes(text, text_offset, from, text.size)
        and (old self).await(mention, text_offset + from) {
      if mention.end() == text_offset + result {
        @has_completed()
      } else {
        @await(mention, text_offset + result)
      }
    }
  }

  claim if @has_completed() { from < result }

  // The loop works on copies, so that they stay in registers.
  var alive = @alive & ~whole, fresh = @fresh & ~whole
  var remainders = @remainders, count = @count, at = from
  spec var taken = @taken, taken_at = @taken_at
  while at < text.size and (alive & whole) == 0 {
    invariant is_in_ring(@characters, @offsets, count, taken, taken_at)
    invariant are_running(alive, fresh, remainders, taken)
    invariant if (alive & whole) != 0 {
      from < at and offsets_of(taken, taken_at, width)[width - 1] == text_offset + at - 1
    }

    invariant every flow: Flow {
      if flow.includes(text, text_offset, from, text.size)
          and (old self).are_from(flow, text_offset + from) {
        are_in_flow(alive, taken, taken_at, flow, text_offset + at)
      }
    }

    // No mention that it awaited has lost its reading.
    invariant every mention: Mention {
      if mention.flow.includes(text, text_offset, from, text.size)
          and (old self).await(mention, text_offset + from) {
        is_kept(alive, fresh, mention, text_offset + at)
      }
    }

    byte = text[at]
    move = moves[byte]
    proof move_follows_class(byte)
    proof byte_is_read(alive, fresh, taken, taken_at, byte, text_offset + at)
    at += 1
    if move.is_gap { continue }

    spec earlier = (alive, fresh, remainders)
    passing_over = fresh & move.strays
    fresh = ((alive << 1) | 1) & move.fits
    alive = fresh | passing_over
    prove alive == survivors(earlier.0, earlier.1, byte) and fresh == advanced(earlier.0, byte)
    prove if move.fits == 0 { alive == 0 }
    if move.fits == 0 { break }

    @characters[count % ring_size] = byte
    @offsets[count % ring_size] = text_offset + at - 1
    count += 1
    if move.digit is some(digit) { remainders = with_digit(remainders, digit) }
    proof remainders_run(earlier.0, earlier.1, earlier.2, taken, taken_at, byte, remainders)
    spec taken = taken + [byte]
    spec taken_at = taken_at + [text_offset + at - 1]
  }

  (@alive, @fresh, @remainders, @count) = (alive, fresh, remainders, count)
  (@taken, @taken_at) = (proof_only(taken), proof_only(taken_at))
  at
}

inline fn with_digit(remainders: Lanes, digit: Digit) -> Lanes {
  claim adds_digit(remainders, digit, result)

  var next: Lanes = [0; 16]
  for k in 0..16 {
    next[k] = if k == 0 { 0 } else { remainders[k - 1] }
  }

  for k in 0..16 {
    sum = next[k] + worth[digit][k]
    next[k] = if sum >= modulus { sum - modulus } else { sum }
  }

  next
}

// Whether the last character before `end` is a stray dash, to a reading that has then got to
// `place`.
inline fn Readings.ends_in_stray(self, end: Size, place: Size) -> Bool {
  proved require place < end <= @count and @count - end < 2 * width
  claim result == is_after_stray(@taken[..end], place + 1)

  is_dash(@characters[(end - 1) % ring_size])
    and (place != dash_place or is_dash(@characters[(end - 2) % ring_size]))
}

// Returns the offset at which each unfinished reading began.
pub fn Readings.starts(self) -> List<Int> {
  claim every flow: Flow {
    every at: Int {
      if @are_from(flow, at) {
        every start in result { start < at }
      }
    }
  }

  var starts = List<Int>(), left = u64(@alive & ~whole)
  starts.reserve(left.count_ones())
  while left != 0 {
    invariant every place in 0..64 {
      if has_bit(left, place) { has_bit(@alive & ~whole, place) and place < width }
    }

    length = masks.first_set_bit(left) + 1
    var index = @count
    for place in reverse 0..length {
      invariant index <= @count and has_enough(@taken[..index], place)
      invariant offsets_of(@taken, @taken_at, length)[0]
        == if place == 0 {
          @taken_at.get(index) else 0
        } else {
          offsets_of(@taken[..index], @taken_at[..index], place)[0]
        }

      invariant length - place <= @count - index <= 2 * (length - place)

      index -= 1 + Int(@ends_in_stray(index, place))
    }

    prove every flow: Flow {
      every at: Int {
        if @are_from(flow, at) { @offsets[index % ring_size] < at }
      }
    } by {
      mentions.begins_before_end(
        flow,
        characters_of(@taken, length),
        offsets_of(@taken, @taken_at, length),
        at,
      )
    }

    starts.push(@offsets[index % ring_size])
    left = masks.clear_first_set_bit(left)
  }

  starts
}

// A reading that has reached the end of the pattern.
pub data Reading {
  characters: [u8; width],
  offsets: [Int; width],
  remainder: u8,
  strays: [Stray?; width] = [none; width],  // The dash that it passed over after each character.
}

pub data Stray { dash: u8, is_after_gap: Bool, is_before_gap: Bool } where is_dash(dash)

pub spec fn Reading.in_flow(self, flow: Flow) -> Mention {
  Mention { flow, characters: @characters, offsets: @offsets }
}

// Whether the flow mentions it, and has no stray dash in it that it doesn't know of.
pub spec fn Reading.is_in(self, flow: Flow) -> Bool {
  @in_flow(flow).is_real() and every place in 0..width - 1 {
    if @strays[place] is none { flow.has_only_gaps(@offsets[place] + 1, @offsets[place + 1]) }
  }
}

// Whether it follows the pattern, and its running remainder is the remainder of its digits.
pub spec fn Reading.is_valid(self) -> Bool {
  all_fit(@characters) and @remainder == likeliest(@characters) % modulus
}

// Returns the reading that the last byte completed.
pub inline fn Readings.completed(self) -> Reading {
  proved require @has_completed()
  claim result.is_valid()
  claim every flow: Flow {
    every at: Int {
      if @has_read(flow, at) { result.is_in(flow) and result.in_flow(flow).end() == at }
    }
  }

  var reading = Reading { characters: [0; width], offsets: [0; width], remainder: @remainders[15] }
  var end = @count
  for place in reverse 0..width {
    invariant end <= @count and has_enough(@taken[..end], place)
    invariant is_unpacked(reading, @taken, @taken_at, end, place)

    if @ends_in_stray(end, place) {
      end -= 1
      reading.strays[place] = @stray_at(end)
    }

    end -= 1
    reading.characters[place] = @characters[end % ring_size]
    reading.offsets[place] = @offsets[end % ring_size]
  }

  reading
}

fn Readings.stray_at(self, index: Size) -> Stray {
  Stray {
    dash: @characters[index % ring_size],
    is_after_gap: @has_gap_after(index - 1),
    is_before_gap: @has_gap_after(index),
  }
}

fn Readings.has_gap_after(self, index: Size) -> Bool {
  end = @offsets[index % ring_size] + scanned_size(@characters[index % ring_size])
  end < @offsets[(index + 1) % ring_size]
}

pub fn Reading.digits(self) -> [u8; 16] {
  claim result[..]
    == @characters[..7] + @characters[8..12] + @characters[13..16] + @characters[17..]

  digits_in(@characters)
}

// Returns the characters that stand where the pattern has digits.
pub inline fn digits_in(characters: [u8; width]) -> [u8; 16] {
  claim result[..] == characters[..7] + characters[8..12] + characters[13..16] + characters[17..]

  var digits = [u8(0); 16]
  for k in 0..16 { digits[k] = characters[digit_places[k]] }
  digits
}

const digit_places: List<Int> =
  List.filled_by(width, place => place).filter(place => pattern[place].is_letter())

// Whether a letter has two meanings, so that the remainder is only that of one repair.
pub inline fn Reading.is_ambiguous(self) -> Bool {
  claim result == @characters.any(character => is_two_way(character))

  prove every character in @characters { moves[character].is_two_way == is_two_way(character) } by {
    move_follows_class(character)
  }

  @characters.count(character => moves[character].is_two_way) > 0
}

// Returns the digits as one integer, with each letter in its likelier meaning.
pub inline fn Reading.likeliest_value(self) -> Int {
  claim if all_fit(@characters) { result == likeliest(@characters) }

  var value = 0
  for place, character in @characters {
    invariant if all_fit(@characters) {
      value == scanned.decimal(scanned.digits_among(@characters, place))
    }

    proof move_follows_class(character)
    if moves[character].digit is some(digit) { value = value * 10 + digit }
  }

  proof if all_fit(@characters) { scanned.likeliest_is_decimal(@characters, width) }
  value
}
