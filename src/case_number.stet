// The pattern of a case number, and its check.
part proofs/case_number

import ./scanned { spells }

// Each letter stands for a digit: the serial, the year, the court and the check digits.
pub const pattern = "NNNNNNN.YYYY.CCC-DD"
pub const width = 19  // The characters in the pattern.
pub const modulus = 97

// A *place* is always an index into the pattern, and never one into a text.
pub type Place = Size where it < width

// A number's 16 digits, read as one integer. Only those that pass the check have this type.
pub type CaseNumber = Int where 0 <= it < 10_000_000_000_000_000 and it % modulus == 1

pub table Problem | message: Str {
  wrong_pattern   | "expected a case number such as 0012345.2026.104-86"
  wrong_check     | "the check digits don't match the rest of the number"
}

// Reads a number that's written exactly in the pattern.
pub fn parse(written: [u8]) -> CaseNumber {
  claim if succeeds { spells(written, result) }

  if written.size != width or written[7] != '.' or written[12] != '.' or written[16] != '-' {
    fail Problem.wrong_pattern
  }

  serial = field(written[..7])
  year = field(written[8..12])
  court = field(written[13..16])
  check = field(written[17..])
  proof scanned.fields_add_up(written)
  digits = ((serial * 10_000 + year) * 1000 + court) * 100 + check
  CaseNumber.of(digits) else fail Problem.wrong_check
}

inline fn field(digits: [u8]) -> Int { digits.parse_digits(10) else fail Problem.wrong_pattern }

// Writes a number in the pattern.
pub fn spell(number: CaseNumber) -> [u8; width] {
  claim spells(result, number)

  var written = [u8(0); width]
  written.copy_from(pattern)
  spell_field(number / 1_000_000_000, edit written[..7])
  spell_field(number / 100_000 % 10_000, edit written[8..12])
  spell_field(number / 100 % 1000, edit written[13..16])
  spell_field(number % 100, edit written[17..])
  proof scanned.fields_add_up(written)
  written
}

inline fn spell_field(value: Int, edit digits: [u8]) {
  proved require 0 <= value < 10.power(digits.size)
  claim every digit in digits { digit is '0'..='9' }
  claim value_of_digits(digits, 10) == value

  var rest = u32(value)
  for at in reverse 0..digits.size {
    invariant rest * 10.power(digits.size - at) + value_of_digits(digits[at..], 10) == value

    digits[at] = '0' + u8(rest % 10)
    proof first_digit_adds(digits[at..])
    rest /= 10
  }
}
