// Follows the last characters of a text that arrives in pieces, and notes the readings in them.
import ./case_number { width }
import ./characters { Character }
import ./context { Context }
import ./digit_counts { DigitCounts }
import ./docket { Docket }
import ./faults { Mending, longest_reading }
import ./matches
import ./misses { Miss }
import ./rivals { Rival, Rivals, Standing, Stretch }
import ./sketch { Sketch }
import ./track { Piece }

// It has every character that a later reading could begin with or take.
pub type Trail { characters: List<Character> = [], counts: DigitCounts = DigitCounts.new() }

pub fn Trail.new() -> Trail { Trail {} }

pub fn Trail.stretch(self) -> Stretch? {
  Stretch { first: (try @characters.first()).offset, last: (try @characters.last()).offset }
}

// The piece may end inside a character, but only if the rest of that would pass for gaps.
pub fn Trail.sift(edit self, piece: Piece, ours: Docket, edit rivals: Rivals) {
  var at = piece.from
  while at < piece.to {
    stop = at + @counts.advance(piece.window.bytes[at..piece.to])
    if digit_counts.second_last_blot(piece.window.bytes[at..stop]) is some(blot) {
      @characters.clear()
      at += blot
    }

    while at < stop {
      character = Character.at(piece, at) else {
        at += 1
        continue
      }

      at += character.size
      @push(character)
      if at >= stop and @counts.are_enough() {
        @note_readings(context.after(piece.window.bytes, at), ours, edit rivals)
      }
    }
  }
}

fn Trail.push(edit self, character: Character) {
  if @characters.size == 2 * longest_reading { @characters.remove_range(0, longest_reading) }
  @characters.push(character)
}

// Notes the readings that end with the last character.
fn Trail.note_readings(self, after: Context, ours: Docket, edit rivals: Rivals) {
  var mendings = List<Mending>()
  faults.add_mendings(edit mendings, @characters)
  if mendings.any(mending => @is_certain(mending, after)) {
    rivals.add(rival(:certain, @characters.last_items(width)))

    // It leaves out the readings that lie inside it, and all that those would leave out.
    mendings.retain(mending => mending.length > width)
  }

  for mending in mendings {
    text = @characters.last_items(mending.length)
    for number in misses.cases_for(mending, ours) {
      if mending.fault is some(fault) {
        miss = Miss.new(number, fault, text, after)
        rivals.add(Rival { ..rival(:near(number, fault), text), miss })
      } else {
        rivals.add(rival(:mention(number), text))
      }
    }
  }
}

fn rival(standing: Standing, text: [Character]) -> Rival {
  Rival { standing, offsets: text.map(character => character.offset) }
}

// Whether it's a number that's certain, or would be if it were on the docket.
fn Trail.is_certain(self, mending: Mending, after: Context) -> Bool {
  mending.fault is none
    and mending.length == width
    and matches.is_exact(mending.characters)
    and not matches.touches_digit(@characters[@characters.size - width].before, after)
    and Sketch.of(mending.characters).remainder() == 1
}
