import random

fn repairs_of(text: Str) -> List<CaseNumber> {
  var characters = [u8(0); 16]
  characters.copy_from(text)
  repairs(characters)
}

test "digits are their own only repair, if they pass" {
  expect repairs_of("0012345202610486") == [12345_2026_104_86]
  expect repairs_of("0012345202610487") == []
}

test "any number of letters is repaired" {
  expect repairs_of("OolZ3AS2DZbIQA8G").has(12345_2026_104_86)
}

test "the check chooses between a letter's two meanings" {
  expect repairs_of("0012B452026104B6") == [12345_2026_104_86]
}

test "every repair that passes is returned" {
  expect repairs_of("001Z3452026104BG") == [12345_2026_104_86, 17345_2026_104_30]

  // This count comes from trying all 65,536 readings in another language.
  expect repairs_of("BBBBBBBBBBBBBBBB").size == 682
}

test "a character that resembles no digit has no repair" {
  expect repairs_of("x012345202610486") == []
}

// Does the same job with a list of the values of each length.
fn plain_repairs(characters: [u8; 16]) -> List<CaseNumber> {
  var values: List<Int> = [0]
  for character in characters {
    digits: List<Int> = match classes.classify(character) {
      :digit(digit) | :look_alike(digit) => [digit]
      :two_way(first, second) => [first, second]
      else => []
    }

    values = values.flat_map(value => digits.map(digit => value * 10 + digit))
  }

  values.filter_map(value => CaseNumber.of(value))
}

test "it agrees with a plain version, and in the same order" (seed: u32) {
  var rng = random.new(seed), characters = [u8(0); 16]
  choices = "0123456789OlAbZzSsGTBg"
  for edit character in characters { character = choices[rng.below(choices.size)] }
  expect repairs(characters) == plain_repairs(characters)
}
