// Lemmas for case_number.stet.
part of case_number

proof fn first_digit_adds(digits: [u8]) {
  require digits.size > 0
  claim value_of_digits(digits, 10)
    == digit_of(digits[0]) * 10.power(digits.size - 1) + value_of_digits(digits[1..], 10)

  if digits.size > 1 { first_digit_adds(digits[..digits.size - 1]) }
}
