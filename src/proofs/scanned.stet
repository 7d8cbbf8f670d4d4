// Lemmas for scanned.stet.
part of scanned

// Without a letter of two meanings, the likeliest number is the only repair.
pub proof fn has_one_repair(characters: [u8], number: Int) {
  require characters.size == width, all_fit(characters)
  require every character in characters { not is_two_way(character) }
  claim is_repair(characters, number) == (number == likeliest(characters))

  digits_have_one_value(digits_of(characters), number)
  likeliest_is_decimal(characters, width)
  prove digits_among(characters, width) == digits_of(characters) by {
    unfold digits_among(characters, width) 20
  }
}

// The same as `likeliest`, for characters with no dots or dash among them.
pub spec fn decimal(digits: [u8]) -> Int {
  claim result >= 0

  last = digits.last() else return 0
  decimal(digits[..digits.size - 1]) * 10 + likelier(last)
}

pub spec fn digits_among(characters: [u8], count: Int) -> [u8] {
  require count <= characters.size

  if count <= 0 { return [] }
  earlier = digits_among(characters, count - 1)
  if count - 1 is 7 | 12 | 16 { earlier } else { earlier + [characters[count - 1]] }
}

proof fn digits_have_one_value(digits: [u8], value: Int) {
  require every digit in digits { fits(digit, 0) and not is_two_way(digit) }
  claim could_be(digits, value) == (value == decimal(digits))

  if digits.size > 0 { digits_have_one_value(digits[..digits.size - 1], value / 10) }
}

pub proof fn likeliest_is_decimal(characters: [u8], count: Int) {
  require 0 < count <= characters.size, all_fit(characters), count <= width
  claim likeliest(characters[..count])
      == decimal(digits_among(characters, count)) * 10.power(digits_left(count)) by {
    cases count
  }

  if count > 1 { likeliest_is_decimal(characters, count - 1) }
  unfold worth(characters[count - 1], count - 1)
}

pub spec fn digits_left(count: Int) -> Int {
  max(16 - count + Int(count > 7) + Int(count > 12) + Int(count > 16), 0)
}

// A number has only one spelling, and that has no other repair.
pub proof fn spelling_is_unique(first: [u8], first_number: Int, second: [u8], second_number: Int) {
  require spells(first, first_number), spells(second, second_number)
  claim (first == second) == (first_number == second_number)

  has_one_repair(first, first_number)
  has_one_repair(second, second_number)
  if first_number == second_number {
    prove every place in 0..width { first[place] == second[place] } by {
      repairs_share_meanings(first, second, first_number, place)
    }
  }
}

// Two scans of one number could mean the same digit in each place.
pub proof fn repairs_share_meanings(first: [u8], second: [u8], number: Int, place: Int) {
  require is_repair(first, number), is_repair(second, number), 0 <= place < width
  claim first.size == width and second.size == width
  claim place is 7 | 12 | 16 or any digit in 0..10 {
    may_mean(first[place], digit) and may_mean(second[place], digit)
  }

  if place is not 7 | 12 | 16 {
    digits_share_meanings(digits_of(first), digits_of(second), number, 15 - later_digits(place))
  }
}

proof fn digits_share_meanings(first: [u8], second: [u8], value: Int, at: Int) {
  require could_be(first, value),
    could_be(second, value),
    0 <= at < first.size,
    first.size == second.size
  claim any digit in 0..10 { may_mean(first[at], digit) and may_mean(second[at], digit) }

  if at < first.size - 1 {
    digits_share_meanings(first[..first.size - 1], second[..second.size - 1], value / 10, at)
  }
}

// The likeliest number is the one that its four fields make.
pub proof fn fields_add_up(characters: [u8]) {
  require characters.size == width, all_fit(characters)
  require every character in characters { character is '0'..='9' | '.' | '-' }
  claim spells(characters, likeliest(characters))
  claim likeliest(characters)
    == value_of_digits(characters[..7], 10) * 1_000_000_000
      + value_of_digits(characters[8..12], 10) * 100_000
      + value_of_digits(characters[13..16], 10) * 100
      + value_of_digits(characters[17..], 10)

  has_one_repair(characters, likeliest(characters))
  field_adds(characters, 0, 7)
  field_adds(characters, 8, 12)
  field_adds(characters, 13, 16)
  field_adds(characters, 17, 19)

  prove likeliest(characters[..17]) == likeliest(characters[..16])
}

proof fn field_adds(characters: [u8], from: Int, to: Int) {
  require characters.size == width, 0 <= from <= to <= width
  require every place in from..to { characters[place] is '0'..='9' and place is not 7 | 12 | 16 }
  decreases to - from
  claim likeliest(characters[..to])
    == likeliest(characters[..from])
      + value_of_digits(characters[from..to], 10) * 10.power(digits_left(to))

  if from < to { field_adds(characters, from, to - 1) }
}
