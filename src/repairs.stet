// Finds the case numbers that a scanner could have turned into some text.
import ./case_number { CaseNumber }
import ./classes

// Takes the 16 characters that stand where the pattern has digits, and returns every way of reading
// them that passes the check. Text without look-alike letters has at most one.
pub fn repairs(characters: [u8; 16]) -> List<CaseNumber> {
  var values: List<Int> = [0]
  for character in characters { values = with_next_digit(values, character) }
  values.filter_map(value => CaseNumber.of(value))
}

fn with_next_digit(values: [Int], character: u8) -> List<Int> {
  digits = classes.meanings(character)
  var longer = List<Int>()
  for value in values {
    for digit in digits { longer.push(value * 10 + digit) }
  }

  longer
}
