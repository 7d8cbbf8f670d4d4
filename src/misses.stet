// A near miss of one of our cases.
import ./case_number { CaseNumber, Place, width }
import ./characters { Character }
import ./classes { Digit }
import ./context { Context }
import ./docket { Docket }
import ./faults { Fault, Mending }
import ./scanned { is_repair }
import ./sketch { Sketch }

pub data Miss {
  number: CaseNumber,
  fault: Fault,
  end: Size,
  first_page: Int,
  last_page: Int,
  before: Context,
  scanned: List<u8>,
  after: Context,
}

pub fn Miss.new(number: CaseNumber, fault: Fault, text: [Character], after: Context) -> Miss {
  last = text[text.size - 1]
  Miss {
    number,
    fault,
    end: last.end(),
    first_page: text[0].page,
    last_page: last.page,
    before: text[0].before,
    scanned: characters.as_scanned(text),
    after,
  }
}

// Whether the number is a repair of the mended text, with some digit in any place that's unknown.
spec fn could_say(mending: Mending, number: Int) -> Bool {
  place = mending.unknown else return is_repair(mending.characters, number)
  could_say_below(mending, place, 10, number)
}

spec fn could_say_below(mending: Mending, place: Place, limit: Int, number: Int) -> Bool {
  0 < limit <= 10
    and (is_repair(with_digit(mending.characters, place, u8(limit - 1)), number)
      or could_say_below(mending, place, limit - 1, number))
}

// Returns each of our cases that the mended text could be.
pub fn cases_for(mending: Mending, ours: Docket) -> List<CaseNumber> {
  claim every number: CaseNumber {
    result.has(number) == (ours.lists(number) and could_say(mending, number))
  }

  place = mending.unknown else return ours.repairs_of(mending.characters)
  with_zero = Sketch.of(with_digit(mending.characters, place, 0))
  var found = List<CaseNumber>()
  for digit in 0..10 {
    invariant every number: CaseNumber {
      found.has(number) == (ours.lists(number) and could_say_below(mending, place, digit, number))
    }

    written = with_digit(mending.characters, place, u8(digit))
    shape = with_zero.shape_with(place, u8(digit))
    prove if ours.wants(written) { ours.has_shape(shape) } by {
      docket.lets_through(ours, written)
      sketch.digit_adds_to_shape(with_digit(mending.characters, place, 0), written, place, width)
    }

    if ours.may_have_shape(shape) { found += ours.repairs_of(written) }
  }

  found
}

inline fn with_digit(characters: [u8; width], place: Place, digit: Digit) -> [u8; width] {
  var written = characters
  written[place] = '0' + digit
  written
}
