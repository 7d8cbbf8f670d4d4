// The pattern of a case number, and its check.

// Each letter stands for a digit: the serial, the year, the court and the check digits.
pub const pattern = "NNNNNNN.YYYY.CCC-DD"
pub const modulus = 97

// A number's 16 digits, read as one integer. Only those that pass the check have this type.
pub type CaseNumber = Int where 0 <= it < 10_000_000_000_000_000 and it % modulus == 1

pub table Problem | message: Str {
  wrong_pattern   | "expected a case number such as 0012345.2026.104-86"
  wrong_check     | "the check digits don't match the rest of the number"
}

// Reads a number that's written exactly in the pattern.
pub fn parse(written: [u8]) -> CaseNumber {
  if written.size != pattern.size { fail Problem.wrong_pattern }

  var digits = 0
  for at, symbol in pattern.bytes {
    if symbol.is_letter() {
      digit = written[at].to_digit(10) else fail Problem.wrong_pattern
      digits = digits * 10 + digit
    } else if written[at] != symbol {
      fail Problem.wrong_pattern
    }
  }

  CaseNumber.of(digits) else fail Problem.wrong_check
}

pub fn text(number: CaseNumber) -> Text {
  digits = number.zero_pad(16)
  "{digits[..7]}.{digits[7..11]}.{digits[11..14]}-{digits[14..]}"
}
