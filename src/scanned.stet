// What the 19 characters of a scanned number say. The claims on the sieve use these words, and none
// of this is compiled.
part proofs/scanned

import ./case_number { width }
import ./classes { Digit }
import ./repairs { could_be, may_mean }

// Whether a character may stand in that place of the pattern.
pub spec fn fits(character: u8, place: Int) -> Bool {
  match classes.classify(character) {
    :digit(_) | :look_alike(_) | :two_way(_, _) => 0 <= place < width and place is not 7 | 12 | 16
    :dot | :comma => place is 7 | 12
    :dash => place == 16
    :gap | :other => false
  }
}

// Whether the characters follow the pattern, as far as they go.
pub spec fn all_fit(characters: [u8]) -> Bool {
  every place in 0..characters.size { fits(characters[place], place) }
}

// Whether the characters could be a scan of the number.
pub spec fn is_repair(characters: [u8], number: Int) -> Bool {
  opaque

  characters.size == width and all_fit(characters) and could_be(digits_of(characters), number)
}

pub spec fn digits_of(characters: [u8]) -> [u8] {
  require characters.size == width

  characters[..7] + characters[8..12] + characters[13..16] + characters[17..]
}

// Whether the characters are the number, with nothing substituted.
pub spec fn spells(characters: [u8], number: Int) -> Bool {
  opaque

  is_repair(characters, number)
    and every character in characters { character is '0'..='9' | '.' | '-' }
}

// A character's likelier meaning, or 0 if it isn't a digit.
pub spec fn likelier(character: u8) -> Digit {
  match classes.classify(character) {
    :digit(digit) | :look_alike(digit) | :two_way(digit, _) => digit
    else => 0
  }
}

pub spec fn is_two_way(character: u8) -> Bool { classes.classify(character) is :two_way(_, _) }

// How many digits follow the one in this place.
pub spec fn later_digits(place: Int) -> Int {
  max(15 - place + Int(place > 7) + Int(place > 12) + Int(place > 16), 0)
}

// The number that the characters begin, with each letter in its likelier meaning, and zeros for the
// digits that are still to come.
pub spec fn likeliest(characters: [u8]) -> Int {
  last = characters.last() else return 0
  likeliest(characters[..characters.size - 1]) + worth(last, characters.size - 1)
}

pub spec fn worth(character: u8, place: Int) -> Int {
  opaque

  claim result >= 0

  likelier(character) * 10.power(later_digits(place))
}
