// Finds the case numbers that a scanner could have turned into some text.
import ./case_number { CaseNumber }
import ./classes

// Takes the 16 characters that stand where the pattern has digits, and returns every way of reading
// them that passes the check. Text without look-alike letters has at most one.
pub fn repairs(characters: [u8; 16]) -> List<CaseNumber> {
  claim every number in result { could_be(characters, number) }
  claim every number: CaseNumber {
    if could_be(characters, number) { result.has(number) }
  }

  var found = List<CaseNumber>()
  add_repairs(edit found, characters, 0, 0)

  found
}

// Adds the repairs in which the characters before `from` stand for `start`.
fn add_repairs(edit found: List<CaseNumber>, characters: [u8; 16], from: Size, start: Int) {
  proved require from <= 16 and could_be(characters[..from], start)
  decreases 16 - from
  claim every number: CaseNumber {
    found.has(number)
      == ((old found).has(number)
        or (could_be(characters, number) and first_digits(number, from) == start))
  }

  var value = start
  for at in from..16 {
    invariant could_be(characters[..at], value)
    invariant every number: CaseNumber {
      (found.has(number) or (could_be(characters, number) and first_digits(number, at) == value))
        == ((old found).has(number)
          or (could_be(characters, number) and first_digits(number, from) == start))
    }

    prove every number: CaseNumber {
      if could_be(characters, number) {
        may_mean(characters[at], first_digits(number, at + 1) % 10)
          and first_digits(number, at + 1) >= 0
      }
    } by {
      each_start_could_be(characters, number, at + 1)
    }

    match classes.classify(characters[at]) {
      :digit(digit) | :look_alike(digit) => value = value * 10 + digit
      :two_way(first, second) => {
        add_repairs(edit found, characters, at + 1, value * 10 + first)
        value = value * 10 + second
      }
      :dot | :comma | :dash | :gap | :other => return
    }
  }

  if CaseNumber.of(value) is some(number) { found.push(number) }
}

// Whether the number is one of those repairs.
pub fn is_among_repairs(characters: [u8; 16], number: CaseNumber) -> Bool {
  claim result == could_be(characters, number)

  var rest: Int = number
  for at in reverse 0..16 {
    invariant rest >= 0 and could_be(characters, number) == could_be(characters[..at], rest)

    digit = rest % 10
    is_meant = match classes.classify(characters[at]) {
      :digit(only) | :look_alike(only) => digit == only
      :two_way(first, second) => digit == first or digit == second
      :dot | :comma | :dash | :gap | :other => false
    }

    if not is_meant { return false }
    rest /= 10
  }

  rest == 0
}

// Whether each character may stand for the digit that the value has in its place.
pub spec fn could_be(characters: [u8], value: Int) -> Bool {
  claim if result { value >= 0 }

  last = characters.last() else return value == 0
  value >= 0
    and may_mean(last, value % 10)
    and could_be(characters[..characters.size - 1], value / 10)
}

pub spec fn may_mean(character: u8, digit: Int) -> Bool {
  match classes.classify(character) {
    :digit(only) | :look_alike(only) => digit == only
    :two_way(first, second) => digit == first or digit == second
    else => false
  }
}

// Returns the first `count` of a value's 16 digits.
spec fn first_digits(value: Int, count: Int) -> Int {
  decreases 16 - count

  if count >= 16 { value } else { first_digits(value, count + 1) / 10 }
}

proof fn each_start_could_be(characters: [u8; 16], value: Int, count: Int) {
  require 0 <= count <= 16
  decreases 16 - count
  claim if could_be(characters, value) { could_be(characters[..count], first_digits(value, count)) }

  if count < 16 { each_start_could_be(characters, value, count + 1) }
}
