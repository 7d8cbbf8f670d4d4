// Finds the case numbers that a scanner could have turned into some text.
import ./case_number { CaseNumber }
import ./classes

// Takes the 16 characters that stand where the pattern has digits, and returns every way of reading
// them that passes the check. Text without look-alike letters has at most one.
pub fn repairs(characters: [u8; 16]) -> List<CaseNumber> {
  claim every number in result { could_be(characters, number) }
  claim every number: CaseNumber {
    if could_be(characters, number) { result.has(number) }
  }

  var values: List<Int> = [0]
  for at, character in characters {
    invariant every value: Int { values.has(value) == could_be(characters[..at], value) }

    values = with_next_digit(values, character)
  }

  values.filter_map(value => CaseNumber.of(value))
}

fn with_next_digit(values: [Int], character: u8) -> List<Int> {
  proved require every value in values { value >= 0 }
  claim every value: Int {
    result.has(value) == (value >= 0 and values.has(value / 10) and may_mean(character, value % 10))
  }

  digits = classes.meanings(character)
  var longer = List<Int>()
  for value in values {
    for digit in digits { longer.push(value * 10 + digit) }
  }

  longer
}

// Whether each character may stand for the digit that the value has in its place.
pub spec fn could_be(characters: [u8], value: Int) -> Bool {
  claim if result { value >= 0 }

  last = characters.last() else return value == 0
  value >= 0
    and may_mean(last, value % 10)
    and could_be(characters[..characters.size - 1], value / 10)
}

spec fn may_mean(character: u8, digit: Int) -> Bool {
  match classes.classify(character) {
    :digit(only) | :look_alike(only) => digit == only
    :two_way(first, second) => digit == first or digit == second
    else => false
  }
}
