// The partial readings of case numbers that are under way at one point in a text.
//
// A reading may begin at any character, and then takes every character that isn't a gap. So no two
// have the same length, and one lane for each length holds them all. None is ever dropped for lack
// of room, and they all advance in the same few instructions.
part proofs/readings

import masks
import ./case_number { modulus, pattern, width }
import ./classes { Digit }
import ./scanned { all_fit, fits, is_two_way, likelier, likeliest }

const ring_size = 32

// A set of readings, in which bit k stands for the one that has k + 1 characters.
type Lengths = u32
const whole: Lengths = 1 << (width - 1)

// What a byte does to the readings.
data Move {
  is_gap: Bool = false,
  fits: Lengths = 0,     // The places in the pattern where it may stand.
  digit: Digit? = none,  // Its likelier meaning.
  is_two_way: Bool = false,
}

const moves: [Move; 256] = all_moves()

fn all_moves() -> [Move; 256] {
  var all_bytes = [Move {}; 256]
  for byte in 0..256 { all_bytes[byte] = move_for(u8(byte)) }
  all_bytes
}

fn move_for(byte: u8) -> Move {
  as_digit = places_where(symbol => symbol.is_letter())
  match classes.classify(byte) {
    :digit(digit) | :look_alike(digit) => Move { fits: as_digit, digit }
    :two_way(digit, _) => Move { fits: as_digit, digit, is_two_way: true }
    :dot | :comma => Move { fits: places_where(symbol => symbol == '.') }
    :dash => Move { fits: places_where(symbol => symbol == '-') }
    :gap => Move { is_gap: true }
    :other => Move {}
  }
}

fn places_where(test: fn(u8) -> Bool) -> Lengths {
  var places: Lengths = 0
  for place, symbol in pattern.bytes {
    if test(symbol) { places |= u32(1) << place }
  }

  places
}

type Remainder = u8 where it < modulus
type Lanes = [Remainder; 16]

// `worth[digit][k]` is what that digit adds to a remainder when k digits have come before it.
const worth: [Lanes; 10] = worth_table()

fn worth_table() -> [Lanes; 10] {
  var rows: [Lanes; 10] = [[0; 16]; 10]
  for digit in 0..10 {
    for k in 0..16 { rows[digit][k] = u8(digit * 10.pow(15 - k) % modulus) }
  }

  rows
}

pub type Readings {
  alive: Lengths = 0,

  // Lane k has the running remainder of the reading with k + 1 digits. It takes each letter in its
  // likelier meaning, and the digits that are still to come as zeros.
  remainders: Lanes = [0; 16],

  // The latest characters and their offsets in the text, in a ring that the readings share.
  characters: [u8; ring_size] = [0; ring_size],
  offsets: [Int; ring_size] = [0; ring_size],
  count: Size = 0,
}

pub fn Readings.new() -> Readings { Readings {} }

pub fn Readings.has_completed(self) -> Bool { (@alive & whole) != 0 }

pub fn Readings.is_empty(self) -> Bool { (@alive & ~whole) == 0 }

// Advances through the text from `from`, and stops after a byte that completes a reading or that
// can't be in any number. Returns where it stopped.
pub simd fn Readings.advance(edit self, text: [u8], from: Size, text_offset: Size) -> Size {
  require from <= text.size

  // The loop works on copies, so that they stay in registers.
  var alive = @alive & ~whole, remainders = @remainders, count = @count, at = from
  while at < text.size and (alive & whole) == 0 {
    byte = text[at]
    move = moves[byte]
    at += 1
    if move.is_gap { continue }

    alive = ((alive << 1) | 1) & move.fits
    if move.fits == 0 { break }

    @characters[count % ring_size] = byte
    @offsets[count % ring_size] = text_offset + at - 1
    count += 1
    if move.digit is some(digit) { remainders = with_digit(remainders, digit) }
  }

  (@alive, @remainders, @count) = (alive, remainders, count)
  at
}

inline fn with_digit(remainders: Lanes, digit: Digit) -> Lanes {
  var next: Lanes = [0; 16]
  for k in 0..16 {
    next[k] = if k == 0 { 0 } else { remainders[k - 1] }
  }

  for k in 0..16 {
    sum = next[k] + worth[digit][k]
    next[k] = if sum >= modulus { sum - modulus } else { sum }
  }

  next
}

// Returns the offset at which each unfinished reading began.
pub fn Readings.starts(self) -> List<Int> {
  var starts = List<Int>(), left = u64(@alive & ~whole)
  starts.reserve(left.count_ones())
  while left != 0 {
    length = masks.first_set_bit(left) + 1
    starts.push(@offsets[(@count - length) % ring_size])
    left = masks.clear_first_set_bit(left)
  }

  starts
}

// A reading that has reached the end of the pattern.
pub data Reading { characters: [u8; width], offsets: [Int; width], remainder: u8 }

// Whether it follows the pattern, and its running remainder is the remainder of its digits.
pub spec fn Reading.is_valid(self) -> Bool {
  all_fit(@characters) and @remainder == likeliest(@characters) % modulus
}

// Returns the reading that the last byte completed.
pub inline fn Readings.completed(self) -> Reading {
  require @count >= width

  var reading = Reading { characters: [0; width], offsets: [0; width], remainder: @remainders[15] }
  for place in 0..width {
    slot = (@count - width + place) % ring_size
    reading.characters[place] = @characters[slot]
    reading.offsets[place] = @offsets[slot]
  }

  reading
}

// Returns the characters that stand where the pattern has digits.
pub fn Reading.digits(self) -> [u8; 16] {
  claim result[..]
    == @characters[..7] + @characters[8..12] + @characters[13..16] + @characters[17..]

  var digits = [u8(0); 16]
  for k in 0..16 { digits[k] = @characters[digit_places[k]] }
  digits
}

const digit_places: List<Int> =
  List.filled_by(width, place => place).filter(place => pattern[place].is_letter())

// Whether a letter has two meanings, so that the remainder is only that of one repair.
pub inline fn Reading.is_ambiguous(self) -> Bool {
  claim result == @characters.any(character => is_two_way(character))

  prove every character in @characters { moves[character].is_two_way == is_two_way(character) } by {
    move_follows_class(character)
  }

  @characters.count(character => moves[character].is_two_way) > 0
}

// Returns the digits as one integer, with each letter in its likelier meaning.
pub inline fn Reading.likeliest_value(self) -> Int {
  claim if all_fit(@characters) { result == likeliest(@characters) }

  var value = 0
  for place, character in @characters {
    invariant if all_fit(@characters) {
      value == scanned.decimal(scanned.digits_among(@characters, place))
    }

    proof move_follows_class(character)
    if moves[character].digit is some(digit) { value = value * 10 + digit }
  }

  proof if all_fit(@characters) { scanned.likeliest_is_decimal(@characters, width) }
  value
}
