// Finds the case numbers that a scanner could have turned into some text.
import ./case_number { CaseNumber }
import ./classes

// Takes the 16 characters that stand where the pattern has digits, and returns every way of reading
// them that passes the check. Text without look-alike letters has at most one.
pub fn repairs(characters: [u8; 16]) -> List<CaseNumber> {
  tested claim every number in result { could_be(characters, number) }
  tested claim every number: CaseNumber {
    if could_be(characters, number) { result.has(number) }
  }

  var found = List<CaseNumber>()
  add_repairs(edit found, characters, 0, 0)
  found
}

// Adds the repairs in which the characters before `from` stand for `start`.
fn add_repairs(edit found: List<CaseNumber>, characters: [u8; 16], from: Size, start: Int) {
  var value = start
  for at in from..16 {
    match classes.classify(characters[at]) {
      :digit(digit) | :look_alike(digit) => value = value * 10 + digit
      :two_way(first, second) => {
        add_repairs(edit found, characters, at + 1, value * 10 + first)
        value = value * 10 + second
      }
      :dot | :comma | :dash | :gap | :other => return
    }
  }

  if CaseNumber.of(value) is some(number) { found.push(number) }
}

// Whether each character may stand for the digit that the value has in its place.
pub spec fn could_be(characters: [u8], value: Int) -> Bool {
  claim if result { value >= 0 }

  last = characters.last() else return value == 0
  value >= 0
    and may_mean(last, value % 10)
    and could_be(characters[..characters.size - 1], value / 10)
}

spec fn may_mean(character: u8, digit: Int) -> Bool {
  match classes.classify(character) {
    :digit(only) | :look_alike(only) => digit == only
    :two_way(first, second) => digit == first or digit == second
    else => false
  }
}
