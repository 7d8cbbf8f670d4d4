// A reading in one word, which is enough to rule out nearly every number that isn't ours.
//
// The two meanings of a letter are always in the same family of digits. So all the repairs of a
// reading have the same *shape*, which is the family of each digit, and one look at the docket's
// shapes answers for them all.
part proofs/sketch

import ./case_number { modulus, pattern, width }
import ./classes { Digit }
import ./hashing { hash_of, index_for }
import ./scanned { all_fit, fits, is_two_way, likelier, likeliest }

pub table family(digit: Digit) -> u64 {
  0 or 6           => 0
  1 or 2 or 7      => 1
  3 or 5 or 8 or 9 => 2
  4                => 3
}

claim every byte: u8 {
  if classes.classify(byte) is :two_way(first, second) { family(first) == family(second) }
}

// Each character adds to these fields, and a whole pattern of characters can't overflow one.
// - Bits 0 to 15: the running remainder, not yet reduced, with each letter in its likelier meaning.
// - Bits 16 to 23: how many letters have two meanings.
// - Bits 24 to 31: how many characters can't stand in their place.
// - Bits 32 to 63: the shape.
pub type Sketch { fields: u64 }

const one_two_way: u64 = 1 << 16
const one_misfit: u64 = 1 << 24

// `steps[place][byte]` is what that byte adds in that place of the pattern. The rows are padded so
// that their digits don't compete for the same few lines in the processor's cache.
const steps: [Row; width] = all_steps()

type Row = [u64; 256 + 16]

fn all_steps() -> [Row; width] {
  var rows: [Row; width] = [[0; 256 + 16]; width]
  for place in 0..width {
    for byte in 0..256 { rows[place][byte] = step(place, u8(byte)) }
  }

  rows
}

fn step(place: Size, byte: u8) -> u64 {
  claim is_step(result, place, byte)

  symbol = pattern[place]
  match classes.classify(byte) {
    :digit(digit) | :look_alike(digit) if symbol.is_letter() => digit_step(place, digit)
    :two_way(digit, _) if symbol.is_letter() => digit_step(place, digit) + one_two_way
    :dot | :comma if symbol == '.' => 0
    :dash if symbol == '-' => 0
    else => one_misfit
  }
}

fn digit_step(place: Size, digit: Digit) -> u64 {
  proved require place < width and place is not 7 | 12 | 16
  claim result
      == digit * 10.power(scanned.later_digits(place)) % modulus
        + Int(family(digit)) * 4.power(scanned.later_digits(place)) * (1 << 32) by {
    cases place
  }

  later_digits = pattern.bytes[place + 1..].count(symbol => symbol.is_letter())
  u64(digit * 10.pow(later_digits) % modulus) + (family(digit) << (32 + 2 * later_digits))
}

// Advances a reading through the table, a character at a time.
pub inline fn Sketch.of(characters: [u8]) -> Sketch {
  require characters.size == width
  claim result.fits() == all_fit(characters)
  claim if all_fit(characters) {
    result.remainder() == likeliest(characters) % modulus
      and result.shape() == shape_of(characters)
      and result.may_pass()
        == (likeliest(characters) % modulus == 1 or characters.any(each => is_two_way(each)))
  }

  var fields: u64 = 0
  for place in 0..width {
    // No field has spilled into the next, so each says what it should of the characters so far.
    invariant is_sketch(fields, characters[..place])

    proof step_is_in_table(place, characters[place])
    proof adds_step(fields, characters[..place + 1], steps[place][characters[place]])
    fields += steps[place][characters[place]]
  }

  Sketch { fields }
}

// Whether every character so far may stand in its place.
pub inline fn Sketch.fits(self) -> Bool { (@fields & (0xFF * one_misfit)) == 0 }

pub inline fn Sketch.remainder(self) -> u8 { u8((@fields & 0xFFFF) % modulus) }

// Whether the check leaves a chance. The remainder is final unless a letter has another meaning.
pub inline fn Sketch.may_pass(self) -> Bool {
  ((@fields & (0xFF * one_two_way)) != 0) | (@remainder() == 1)
}

// How many ways there are to read its letters, whether or not they pass the check.
pub inline fn Sketch.meanings(self) -> Int { 1 << Int((@fields / one_two_way) & 0xFF) }

pub type Shape = u32

pub inline fn Sketch.shape(self) -> Shape { u32(@fields >> 32) }

// The shape that it would have with this digit in that place, where it has a zero.
pub inline fn Sketch.shape_with(self, place: Size, digit: Digit) -> Shape {
  require place < width
  claim if fits('0', place) { result == @shape() + shape_part('0' + digit, place) }

  proof step_is_in_table(place, '0' + digit)
  @shape() + u32(steps[place]['0' + digit] >> 32)
}

// A Bloom filter of shapes, in which a shape has three bits of one word. It wrongly has about one
// in 200 of those that weren't added.
pub type Shapes { words: List<u64> } where words.size > 0

pub fn Shapes.with_room_for(count: Size) -> Shapes {
  Shapes { words: List.filled(count / 3 + 1, 0) }
}

pub inline fn Shapes.add(edit self, shape: Shape) {
  claim @has(shape)
  claim every other: Shape {
    if (old self).has(other) { @has(other) }
  }

  (word, bits) = @word_and_bits(shape)
  @words[word] |= bits
}

pub inline fn Shapes.may_have(self, shape: Shape) -> Bool {
  claim result == @has(shape)

  (word, bits) = @word_and_bits(shape)
  (@words[word] & bits) == bits
}

pub spec fn Shapes.has(self, shape: Int) -> Bool {
  opaque

  if not 0 <= shape < 1 << 32 { return false }
  (word, bits) = @word_and_bits(u32(shape))
  (@words[word] & bits) == bits
}

inline fn Shapes.word_and_bits(self, shape: Shape) -> (Size, u64) {
  hash = hash_of(shape)
  word = index_for(hash, @words.size)

  // The highest bits chose the word, so lower ones choose the bits in it.
  (word, one_bit(hash >> 26) | one_bit(hash >> 32) | one_bit(hash >> 38))
}

inline fn one_bit(hash: u64) -> u64 { u64(1) << Int(hash & 63) }

// The families of the characters' likelier meanings, in two bits each.
pub spec fn shape_of(characters: [u8]) -> Int {
  last = characters.last() else return 0
  shape_of(characters[..characters.size - 1]) + shape_part(last, characters.size - 1)
}

pub spec fn shape_part(character: u8, place: Int) -> Int {
  Int(family(likelier(character))) * 4.power(scanned.later_digits(place))
}
