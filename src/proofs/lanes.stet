// Each lane is followed by itself: which byte is in each column, and then what it adds up to.
part of lanes

type Gathered = [[u8; 8 * count]; words]

spec fn byte_in(gathered: Gathered, lane: Int, column: Int) -> u8 {
  if 0 <= lane < count and 0 <= column < columns {
    gathered[column / 8][8 * lane + column % 8]
  } else {
    0
  }
}

// Whether a lane has that many words of the text around its mark.
spec fn is_gathered(gathered: Gathered, lane: Int, text: [u8], mark: Int, done: Int) -> Bool {
  every column in 0..8 * done {
    text.get(mark - dash_column + column) == byte_in(gathered, lane, column)
  }
}

spec fn code_of(byte: u8) -> u8 {
  opaque

  claim if result == gap { is_space(byte) }
  claim if result == dot { fits(byte, 7) }
  claim if result == dash { fits(byte, 16) }
  claim ((result & not_digit_flag) == 0) == fits(byte, 0)
  claim if fits(byte, 0) {
    (result & 15) == likelier(byte) and ((result & two_way_flag) != 0) == is_two_way(byte)
  }

  code_for(min(byte, 0x7F))
}

const codes_are_right: Bool = every byte in 0..64 {
  low_codes[byte] == code_for(u8(byte)) and high_codes[byte] == code_for(u8(byte + 64))
}

spec fn has_gap(codes: [Row; columns], lane: Int, from: Int, to: Int) -> Bool {
  0 <= lane < count and any column in max(from, 0)..min(to, columns) { codes[column][lane] == gap }
}

// The column that this one is filled from, when the nearest gaps are closed.
spec fn pulled(codes: [Row; columns], lane: Int, column: Int) -> Int {
  if 1 <= column < dash_column and has_gap(codes, lane, column, dash_column) {
    column - 1
  } else if dash_column < column < columns - 1
      and has_gap(codes, lane, dash_column + 1, column + 1) {
    column + 1
  } else {
    column
  }
}

// Whether the columns in that range have been filled, and the others are as they were.
spec fn is_closed(codes: [Row; columns], was: [Row; columns], from: Int, to: Int) -> Bool {
  every column in 0..columns {
    every lane in 0..count {
      codes[column][lane]
        == was[if from <= column < to { pulled(was, lane, column) } else { column }][lane]
    }
  }
}

// Which of a lane's bytes is in each column, after some rounds of closing gaps.
spec fn sources(gathered: Gathered, lane: Int, rounds: Int) -> [Int] {
  claim result.size == columns

  if rounds <= 0 { return range_list(0, columns) }
  earlier = sources(gathered, lane, rounds - 1)
  range_list(0, columns).map(column => earlier[column + shift(gathered, lane, earlier, column)])
}

spec fn shift(gathered: Gathered, lane: Int, earlier: [Int], column: Int) -> Int {
  require earlier.size == columns

  if 1 <= column < dash_column
      and (any other in column..dash_column {
        code_of(byte_in(gathered, lane, earlier[other])) == gap
      }) {
    -1
  } else if dash_column < column < columns - 1
      and (any other in dash_column + 1..=column {
        code_of(byte_in(gathered, lane, earlier[other])) == gap
      }) {
    1
  } else {
    0
  }
}

spec fn are_codes(codes: [Row; columns], gathered: Gathered, rounds: Int) -> Bool {
  every column in 0..columns {
    every lane in 0..count {
      codes[column][lane]
        == code_of(byte_in(gathered, lane, sources(gathered, lane, rounds)[column]))
    }
  }
}

proof fn round_is_done(was: [Row; columns], codes: [Row; columns], gathered: Gathered, round: Int) {
  require 0 <= round, are_codes(was, gathered, round), is_closed(codes, was, 0, columns)
  claim are_codes(codes, gathered, round + 1)

  prove every column in 0..columns {
    every lane in 0..count {
      pulled(was, lane, column)
        == column + shift(gathered, lane, sources(gathered, lane, round), column)
    }
  }
}

// Closing a gap keeps the other bytes in order, but for those at the ends, which it repeats.
proof fn sources_are_in_order(gathered: Gathered, lane: Int, rounds: Int) {
  require 0 <= rounds <= most_gaps

  spec now = sources(gathered, lane, rounds)
  claim now[dash_column] == dash_column and every source in now { 0 <= source < columns }
  claim every column in rounds + 1..columns - rounds {
    now[column - 1] < now[column] and every between in now[column - 1] + 1..now[column] {
      is_space(byte_in(gathered, lane, between))
    }
  }

  if rounds > 0 {
    sources_are_in_order(gathered, lane, rounds - 1)
    spec earlier = sources(gathered, lane, rounds - 1)
    prove every column in 0..columns {
      now[column] == earlier[column + shift(gathered, lane, earlier, column)]
    }
  }
}

// The 19 characters that a lane reads.
spec fn reading_in(gathered: Gathered, lane: Int) -> [u8] {
  opaque

  claim result.size == 19

  sources(gathered, lane, most_gaps)[most_gaps..most_gaps + 19]
    .map(source => byte_in(gathered, lane, source))
}

proof fn reading_has_codes(codes: [Row; columns], gathered: Gathered, lane: Int) {
  require are_codes(codes, gathered, most_gaps), 0 <= lane < count
  claim every column in most_gaps..most_gaps + 19 {
    codes[column][lane] == code_of(reading_in(gathered, lane)[column - most_gaps])
  }
}

spec data Lane { flags: u8, remainder: u8, quarters: List<u8> } where quarters.size == 4

spec fn Lane.of(flags: Row, remainders: Row, quarters: [Row; 4], lane: Int) -> Lane {
  require 0 <= lane < count

  Lane {
    flags: flags[lane],
    remainder: remainders[lane],
    quarters: [quarters[0][lane], quarters[1][lane], quarters[2][lane], quarters[3][lane]],
  }
}

spec fn Lane.after(self, code: u8, place: Int) -> Lane {
  require 0 <= place < 16

  sum = @remainder +% worth[place][code & 15]
  Lane {
    flags: @flags | code,
    remainder: min(sum, sum -% modulus),
    quarters: @quarters.with_item_at(place / 4, @quarters[place / 4] | families[place][code & 15]),
  }
}

// How many characters of the pattern come before a digit.
spec fn characters_before(digit: Int) -> Int {
  digit + Int(digit >= 7) + Int(digit >= 11) + Int(digit >= 14)
}

spec fn Lane.shape(self) -> Int {
  ((@quarters[0] * 256 + @quarters[1]) * 256 + @quarters[2]) * 256 + @quarters[3]
}

spec fn Lane.has_read(self, characters: [u8], digits: Int) -> Bool {
  opaque

  done = characters_before(digits)
  characters.size == 19
    and 0 <= digits <= 16
    and (if (@flags & not_digit_flag) == 0 {
      every place in 0..done { place is 7 | 12 | 16 or fits(characters[place], 0) }
    })
    and if all_fit(characters) {
      @remainder == likeliest(characters[..done]) % modulus
        and @shape() == shape_of(characters[..done])
        and @shape() % 4.power(16 - digits) == 0
        and ((@flags & two_way_flag) != 0
          or every place in 0..done { not is_two_way(characters[place]) })
    }
}

const digit_tables_are_right: Bool = every place in 0..16 {
  every digit in 0..10 {
    worth[place][digit] == digit * 10.pow(15 - place) % modulus
      and families[place][digit] == Int(sketch.family(u8(digit))) * 4.pow(3 - place % 4)
  }
}

proof fn digit_is_read(lane: Lane, characters: [u8], place: Int) {
  require 0 <= place < 16, characters.size == 19, lane.has_read(characters, place)

  spec done = characters_before(place)
  spec next = lane.after(code_of(characters[done]), place)
  claim next.has_read(characters, place + 1)

  spec character = characters[done]
  spec later = characters_before(place + 1)
  if all_fit(characters) {
    spec digit = likelier(character)
    prove fits(character, done) and fits(character, 0)
    prove ((next.flags & two_way_flag) != 0)
      == ((lane.flags & two_way_flag) != 0 or is_two_way(character))
    prove likeliest(characters[..done + 1])
      == likeliest(characters[..done]) + scanned.worth(character, done)
    prove shape_of(characters[..done + 1])
      == shape_of(characters[..done]) + sketch.shape_part(character, done)
    if later > done + 1 {
      prove fits(characters[done + 1], done + 1)
        and likelier(characters[done + 1]) == 0
        and not is_two_way(characters[done + 1])
      prove likeliest(characters[..later]) == likeliest(characters[..done + 1])
    }

    digit_is_in_tables(digit, place)
    prove worth[place][digit] == scanned.worth(character, done) % modulus
    prove next.remainder == likeliest(characters[..later]) % modulus
    family_is_added(lane, next, Int(sketch.family(digit)), place)
  }
}

proof fn digit_is_in_tables(digit: Digit, place: Int) {
  require 0 <= place < 16
  claim worth[place][digit] == digit * 10.power(15 - place) % modulus by {
    prove digit_tables_are_right
  }

  claim families[place][digit] == Int(sketch.family(digit)) * 4.power(3 - place % 4)
}

proof fn family_is_added(lane: Lane, next: Lane, family: Int, place: Int) {
  require 0 <= place < 16, 0 <= family < 4, lane.shape() % 4.power(16 - place) == 0
  require next.quarters == lane.quarters.with_item_at(
    place / 4,
    lane.quarters[place / 4] | u8(family * 4.power(3 - place % 4)),
  )
  claim next.shape() == lane.shape() + family * 4.power(15 - place)
      and next.shape() % 4.power(15 - place) == 0 by {
    cases place
  }
}

// Whether the characters follow the pattern, have this shape, and are let through if they may pass.
spec fn is_sketched(characters: [u8], shape: Int, may_pass: Bool) -> Bool {
  all_fit(characters)
    and shape == shape_of(characters)
    and (may_pass
      or (likeliest(characters) % modulus != 1 and not characters.any(each => is_two_way(each))))
}

proof fn lane_is_done(lane: Lane, characters: [u8], shape: Int) {
  require characters.size == 19, lane.has_read(characters, 16), shape == lane.shape()
  claim if (lane.flags & not_digit_flag) == 0
      and code_of(characters[7]) == dot
      and code_of(characters[12]) == dot
      and code_of(characters[16]) == dash {
    is_sketched(characters, shape, lane.remainder == 1 or (lane.flags & two_way_flag) != 0)
  }
}

proof fn lane_is_theirs(gathered: Gathered, lane: Int, text: [u8], mark: Int, ours: Docket) {
  spec characters = reading_in(gathered, lane)

  require is_gathered(gathered, lane, text, mark, words), all_fit(characters), text.size <= 1 << 48

  claim is_theirs(text, mark, ours)
    or (ours.has_shape(shape_of(characters))
      and (likeliest(characters) % modulus == 1 or characters.any(each => is_two_way(each))))

  sources_are_in_order(gathered, lane, most_gaps)
  spec columns_read = sources(gathered, lane, most_gaps)
  spec positions =
    columns_read[most_gaps..most_gaps + 19].map(source => mark - dash_column + source)
  prove every place in 0..19 {
    text.get(positions[place]) == characters[place] and fits(characters[place], place)
  }

  prove characters_at(positions, text) == characters

  prove are_positions_around(positions, text, mark)
  if ours.wants(characters) { docket.lets_through(ours, characters) }
}
