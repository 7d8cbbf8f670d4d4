// Finds the ways in which some text would follow the pattern, but for one fault at most.
import ./case_number { Place, pattern, width }
import ./characters { Character }
import ./dashes { is_dash }
import ./readings { may_stand }

// The best comes first.
pub table Fault    | reason: Str {
  extra_character  | "extra character"
  wrong_character  | "wrong character"
  lost_punctuation | "lost punctuation"
  lost_digit       | "lost digit"
}

// There's room for an extra character, and for a stray dash between each two of the number's own.
pub const longest_reading = 2 * width

// What the text's last `length` characters say, once any fault is mended.
pub data Mending {
  length: Size = 0,
  fault: Fault? = none,
  characters: [u8; width] = [0; width],
  unknown: Place? = none,  // The place of a wrong or lost digit, which could be any.
}

// Adds each mending that ends with the text's last character. Some may be added twice.
pub fn add_mendings(edit found: List<Mending>, text: [Character]) {
  var mended = [u8(0); width]
  read_back(edit found, text, edit mended, Cursor { left: text.size })
}

// The text's first `left` characters are still to be read, and the pattern's first `places` filled.
data Cursor {
  left: Size,
  places: Size = width,
  may_stray: Bool = false,
  fault: Fault? = none,
  unknown: Place? = none,
}

// Reads back for as long as the characters fit, and tries each other way on at every step. They all
// share `mended`, since each only writes the places that are still to be filled.
fn read_back(edit found: List<Mending>, text: [Character], edit mended: [u8; width], from: Cursor) {
  var at = from
  while at.places > 0 {
    place = at.places - 1
    if at.fault is none or (at.fault is some(:lost_punctuation) and not has_digit(place)) {
      lost: Fault = if has_digit(place) { :lost_digit } else { :lost_punctuation }
      next = at.mend(lost, edit mended)
      read_back(edit found, text, edit mended, Cursor { ..next, may_stray: at.left < text.size })
    }

    if at.left == 0 { return }
    at.left -= 1
    byte = text[at.left].byte()

    // Of two dashes at the place of the number's own, the second is the stray.
    if is_dash(byte) and at.may_stray and pattern[at.places] != '-' {
      read_back(edit found, text, edit mended, Cursor { ..at, may_stray: false })
    }

    if at.fault is none and at.places < width {
      read_back(edit found, text, edit mended, Cursor { ..at, fault: :extra_character })
    }

    if may_stand(byte, place) {
      mended[place] = byte
      (at.places, at.may_stray) = (place, true)
    } else if at.fault is none {
      at = at.mend(:wrong_character, edit mended)
    } else {
      return
    }
  }

  Cursor { left, fault, unknown, .. } = at
  add_whole(edit found, text, Mending {
    length: text.size - left,
    fault,
    characters: mended,
    unknown,
  })
}

inline fn has_digit(place: Place) -> Bool { may_stand('0', place) }

// Fills the next place with what the pattern has there.
inline fn Cursor.mend(self, fault: Fault, edit mended: [u8; width]) -> Cursor {
  place = @places - 1
  mended[place] = if has_digit(place) { '0' } else { pattern[place] }
  unknown: Place? = if has_digit(place) { place } else { none }
  Cursor { left: @left, places: place, may_stray: true, fault, unknown }
}

fn add_whole(edit found: List<Mending>, text: [Character], mending: Mending) {
  taken = text.last_items(mending.length)
  if has_good_ends(taken, mending) { found.push(mending) }
  if mending.fault is not none { return }

  // Text that follows the pattern may still have one digit in another's place.
  for place in 0..width {
    wrong = Mending { ..mending, fault: :wrong_character, unknown: place }
    if has_digit(place) and has_good_ends(taken, wrong) { found.push(wrong) }
  }
}

// A wrong first or last character has to touch its digit, and no stray dash comes first.
fn has_good_ends(taken: [Character], mending: Mending) -> Bool {
  last = taken.size - 1
  is_wrong = mending.fault is some(:wrong_character)
  if is_wrong and mending.unknown == 0 {
    taken[0].touches(taken[1]) and not is_dash(taken[1].byte())
  } else if is_wrong and mending.unknown == width - 1 {
    taken[last - 1].touches(taken[last]) and not is_dash(taken[last - 1].byte())
  } else {
    not is_dash(taken[0].byte())
  }
}
