// Finds the ways in which some text would follow the pattern, but for one fault at most.
import ./case_number { pattern, width }
import ./characters { Character }
import ./dashes { is_dash }
import ./readings { may_stand }

// The best comes first.
pub table Fault    | reason: Str {
  extra_character  | "extra character"
  wrong_character  | "wrong character"
  lost_punctuation | "lost punctuation"
  lost_digit       | "lost digit"
}

// There's room for an extra character, and for a stray dash between each two of the number's own.
pub const longest_reading = 2 * width

// What the text's last `length` characters say, once any fault is mended.
pub data Mending {
  length: Size = 0,
  fault: Fault? = none,
  characters: [u8; width] = [0; width],
  unknown: Place? = none,  // The place of a wrong or lost digit, which could be any.
}

pub type Place = Size where it < width

// Adds each mending that ends with the text's last character. Some may be added twice.
pub fn add_mendings(edit found: List<Mending>, text: [Character]) {
  read_back(edit found, text, Mending {}, width, may_stray: false)
}

// Goes on back through the text, with the pattern's first `places` still to fill.
fn read_back(
  edit found: List<Mending>,
  text: [Character],
  so_far: Mending,
  places: Size,
  may_stray: Bool,
) {
  if places == 0 { return add_whole(edit found, text, so_far) }

  place = places - 1
  is_digit = pattern[place].is_letter()
  is_faultless = so_far.fault is none
  if is_digit and is_faultless {
    read_back(edit found, text, so_far.mend(place, :lost_digit), place, so_far.length > 0)
  } else if not is_digit and so_far.fault is none | some(:lost_punctuation) {
    read_back(edit found, text, so_far.mend(place, :lost_punctuation), place, may_stray: true)
  }

  if so_far.length == text.size { return }
  byte = text[text.size - 1 - so_far.length].byte()
  var longer = Mending { ..so_far, length: so_far.length + 1 }

  // Of two dashes at the place of the number's own, the second is the stray.
  if may_stray and is_dash(byte) and pattern[places] != '-' {
    read_back(edit found, text, longer, places, may_stray: false)
  }

  if is_faultless and places < width {
    read_back(edit found, text, Mending { ..longer, fault: :extra_character }, places, may_stray)
  }

  if may_stand(byte, place) {
    longer.characters[place] = byte
    read_back(edit found, text, longer, place, may_stray: true)
  } else if is_faultless {
    read_back(edit found, text, longer.mend(place, :wrong_character), place, may_stray: true)
  }
}

fn Mending.mend(self, place: Place, fault: Fault) -> Mending {
  is_digit = pattern[place].is_letter()
  var mended = Mending { ..self, fault, unknown: if is_digit { place } else { none } }
  mended.characters[place] = if is_digit { '0' } else { pattern[place] }
  mended
}

fn add_whole(edit found: List<Mending>, text: [Character], mending: Mending) {
  taken = text.last_items(mending.length)
  if has_good_ends(taken, mending) { found.push(mending) }
  if mending.fault is not none { return }

  // Text that follows the pattern may still have one digit in another's place.
  for place in 0..width {
    if not pattern[place].is_letter() { continue }
    wrong = mending.mend(place, :wrong_character)
    if has_good_ends(taken, wrong) { found.push(wrong) }
  }
}

// A wrong first or last character has to touch its digit, and no stray dash comes first.
fn has_good_ends(taken: [Character], mending: Mending) -> Bool {
  last = taken.size - 1
  is_wrong = mending.fault is some(:wrong_character)
  if is_wrong and mending.unknown == 0 {
    taken[0].touches(taken[1]) and not is_dash(taken[1].byte())
  } else if is_wrong and mending.unknown == width - 1 {
    taken[last - 1].touches(taken[last]) and not is_dash(taken[last - 1].byte())
  } else {
    not is_dash(taken[0].byte())
  }
}
