// Advances 64 readings side by side, one in each lane of a vector. Each is the reading whose dash
// would be at a certain mark, and it carries its running remainder and its shape.
part proofs/lanes

import masks
import ./case_number { modulus }
import ./classes { Digit, form_feed }
import ./docket { Docket }
import ./mentions { are_positions_around, characters_at, is_space }
import ./prose { characters_before_dash }
import ./scanned { all_fit, fits, is_two_way, likelier, likeliest }
import ./sketch { Shape, shape_of }

pub const count = 64

// One byte for each lane.
type Row = [u8; count]

// How many bytes of gaps a lane can pass over, on each side of its dash. That's enough for CR LF.
const most_gaps = 2

// A lane looks at three words of text. The same byte of every lane makes a *column*.
const words = 3
const columns = 8 * words
const dash_column = characters_before_dash + most_gaps

// A byte's class, as a code. A digit's code has its likelier meaning in the low four bits. A form
// feed, or a byte outside ASCII, fits nowhere.
const two_way_flag: u8 = 0x40
const not_digit_flag: u8 = 0x80
const dot: u8 = not_digit_flag + 1
const dash: u8 = not_digit_flag + 2
const gap: u8 = not_digit_flag + 3

fn code_for(byte: u8) -> u8 {
  match classes.classify(byte) {
    :digit(digit) | :look_alike(digit) => digit
    :two_way(digit, _) => digit + two_way_flag
    :dot | :comma => dot
    :dash => dash
    :gap if byte != form_feed => gap
    :gap | :other => not_digit_flag
  }
}

// One instruction reads a table of 64 bytes, so ASCII takes two.
type Table = [u8; 64]
const low_codes: Table = table_of(index => code_for(index))
const high_codes: Table = table_of(index => code_for(index + 64))

fn table_of(entry: fn(u8) -> u8) -> Table {
  var entries = [u8(0); 64]
  for index in 0..64 { entries[index] = entry(u8(index)) }
  entries
}

// By a digit's place among the 16 and then its code, what it adds to the remainder and the shape.
const worth: [[u8; 16]; 16] = by_place((place, digit) => u8(digit * 10.pow(15 - place) % modulus))

const families: [[u8; 16]; 16] =
  by_place((place, digit) => u8(sketch.family(digit) << (2 * (3 - place % 4))))

fn by_place(entry: fn(Int, Digit) -> u8) -> [[u8; 16]; 16] {
  var rows = [[u8(0); 16]; 16]
  for place in 0..16 {
    for digit in 0..10 { rows[place][digit] = entry(place, u8(digit)) }
  }

  rows
}

// Whether this is the dash of a number with only spaces in it, and no repair that's on the docket.
pub spec fn is_theirs(text: [u8], mark: Int, ours: Docket) -> Bool {
  opaque

  any positions: List<Int> {
    are_positions_around(positions, text, mark)
      and all_fit(characters_at(positions, text))
      and not ours.wants(characters_at(positions, text))
  }
}

// Returns a bit for each mark, which is clear only if that's the dash of a number that isn't ours.
// If this were a `simd fn`, `advance` would be inlined in it and lose its version for AVX-512.
pub fn doubts(text: [u8], marks: [Size], ours: Docket) -> u64 {
  require marks.size <= count
  claim every lane in 0..count {
    if lane < marks.size {
      has_bit(result, lane) or is_theirs(text, marks[lane], ours)
    } else {
      not has_bit(result, lane)
    }
  }

  var gathered = [[u8(0); 8 * count]; words]
  for lane, mark in marks {
    near = text[mark - dash_column..][..columns]
    for word in 0..words {
      gathered[word].store_le64(8 * lane, near.load_le64(8 * word))
    }
  }

  var shapes: [Shape; count] = [0; count]
  (fitting, may_pass) = advance(gathered, edit shapes)
  may_be_ours = on_docket(shapes, marks.size, ours)
  prove every lane in 0..marks.size {
    if has_bit(fitting, lane) and not (has_bit(may_pass, lane) and has_bit(may_be_ours, lane)) {
      is_theirs(text, marks[lane], ours)
    }
  } by {
    lane_is_theirs(gathered, lane, text, marks[lane], ours)
  }

  (~fitting | (may_pass & may_be_ours)) & masks.bitmask_x64(lane => lane < marks.size)
}

simd fn on_docket(shapes: [Shape; count], used: Size, ours: Docket) -> u64 {
  require used <= count
  claim every lane in 0..used { has_bit(result, lane) == ours.has_shape(shapes[lane]) }

  var answers: Row = [0; count]
  for lane in 0..used { answers[lane] = u8(Int(ours.may_have_shape(shapes[lane]))) }
  masks.bitmask_x64(lane => answers[lane] != 0)
}

// Sets each reading's shape. Returns which readings fit the pattern, and which may pass the check.
simd fn advance(gathered: [[u8; 8 * count]; words], edit shapes: [Shape; count]) -> (u64, u64) {
  claim every lane in 0..count {
    if has_bit(result.0, lane) {
      is_sketched(reading_in(gathered, lane), shapes[lane], has_bit(result.1, lane))
    }
  }

  var codes: [Row; columns] = [[0; count]; columns]
  for column in 0..columns {
    var row: Row = [0; count]
    for lane in 0..count {
      row[lane] = min(gathered[column / 8][8 * lane + column % 8], 0x7F)
    }

    for lane in 0..count { codes[column][lane] = ascii_code(row[lane]) }
  }

  for round in 0..most_gaps {
    // Each column has the code of the byte that `sources` says has moved there.
    invariant are_codes(codes, gathered, round)

    spec was = codes
    close_nearest_gaps(edit codes)
    proof round_is_done(was, codes, gathered, round)
  }

  var flags: Row = [0; count], remainders: Row = [0; count], quarters: [Row; 4] = [[0; count]; 4]
  for place in 0..16 {
    invariant every lane in 0..count {
      Lane.of(flags, remainders, quarters, lane).has_read(reading_in(gathered, lane), place)
    }

    column = most_gaps + place + Int(place >= 7) + Int(place >= 11) + Int(place >= 14)
    spec was = (flags, remainders, quarters)
    for lane in 0..count {
      invariant every each in 0..count {
        earlier = Lane.of(was.0, was.1, was.2, each)
        Lane.of(flags, remainders, quarters, each)
          == if each < lane { earlier.after(codes[column][each], place) } else { earlier }
      }

      code = codes[column][lane]
      flags[lane] |= code
      sum = remainders[lane] + worth[place][code & 15]
      remainders[lane] = min(sum, sum -% modulus)
      quarters[place / 4][lane] |= families[place][code & 15]
    }

    prove every lane in 0..count {
      Lane.of(flags, remainders, quarters, lane).has_read(reading_in(gathered, lane), place + 1)
    } by {
      digit_is_read(Lane.of(was.0, was.1, was.2, lane), reading_in(gathered, lane), place)
    }
  }

  for lane in 0..count {
    high = (u32(quarters[0][lane]) << 8) | u32(quarters[1][lane])
    shapes[lane] = (high << 16) | (u32(quarters[2][lane]) << 8) | u32(quarters[3][lane])
  }

  fitting = masks.bitmask_x64(lane => (flags[lane] & not_digit_flag) == 0)
    & masks.bitmask_x64(lane => codes[most_gaps + 7][lane] == dot)
    & masks.bitmask_x64(lane => codes[most_gaps + 12][lane] == dot)
    & masks.bitmask_x64(lane => codes[dash_column][lane] == dash)
  may_pass = masks.bitmask_x64(lane => remainders[lane] == 1)
    | masks.bitmask_x64(lane => (flags[lane] & two_way_flag) != 0)
  prove every lane in 0..count {
    if has_bit(fitting, lane) {
      is_sketched(reading_in(gathered, lane), shapes[lane], has_bit(may_pass, lane))
    }
  } by {
    reading_has_codes(codes, gathered, lane)
    lane_is_done(
      Lane.of(flags, remainders, quarters, lane),
      reading_in(gathered, lane),
      shapes[lane],
    )
  }

  (fitting, may_pass)
}

inline fn ascii_code(byte: u8) -> u8 {
  claim if byte < 128 { result == code_for(byte) } by { prove codes_are_right }

  if byte < 64 { low_codes[byte & 63] } else { high_codes[byte & 63] }
}

// Drops the gap that's nearest to the dash on each side, by moving what lies beyond it one closer.
inline fn close_nearest_gaps(edit codes: [Row; columns]) {
  claim is_closed(codes, old codes, 0, columns)

  var before: Row = [0; count], after: Row = [0; count]
  for column in reverse 1..dash_column {
    invariant is_closed(codes, old codes, column, dash_column)
    invariant every lane in 0..count {
      (before[lane] != 0) == has_gap(old codes, lane, column, dash_column)
    }

    pull(edit codes, column, column - 1, edit before)
  }

  for column in dash_column + 1..columns - 1 {
    invariant is_closed(codes, old codes, 0, column)
    invariant every lane in 0..count {
      (after[lane] != 0) == has_gap(old codes, lane, dash_column + 1, column)
    }

    pull(edit codes, column, column + 1, edit after)
  }
}

// Fills a column from the one beyond it, in the lanes that have met a gap by now.
inline fn pull(edit codes: [Row; columns], column: Size, beyond: Size, edit has_met_gap: Row) {
  proved require column < columns, beyond < columns, column != beyond
  claim every other in 0..columns { other == column or codes[other] == (old codes)[other] }
  claim every lane in 0..count {
    has_met = (old has_met_gap)[lane] != 0 or (old codes)[column][lane] == gap
    (has_met_gap[lane] != 0) == has_met
      and codes[column][lane] == (old codes)[if has_met { beyond } else { column }][lane]
  }

  for lane in 0..count {
    has_met_gap[lane] |= if codes[column][lane] == gap { 0xFF } else { 0 }
    codes[column][lane] = if has_met_gap[lane] != 0 {
      codes[beyond][lane]
    } else {
      codes[column][lane]
    }
  }
}
