// A near miss of one of our cases.
import ./case_number { CaseNumber }
import ./characters { Character }
import ./context { Context }
import ./docket { Docket }
import ./faults { Fault, Mending }
import ./repairs { repairs }
import ./sketch { Sketch }
import ./readings

pub data Miss {
  number: CaseNumber,
  fault: Fault,
  end: Size,
  first_page: Int,
  last_page: Int,
  before: Context,
  scanned: List<u8>,
  after: Context,
}

pub fn Miss.new(number: CaseNumber, fault: Fault, text: [Character], after: Context) -> Miss {
  last = text[text.size - 1]
  Miss {
    number,
    fault,
    end: last.end(),
    first_page: text[0].page,
    last_page: last.page,
    before: text[0].before,
    scanned: characters.as_scanned(text),
    after,
  }
}

// Returns each of our cases that the mended text could be.
pub fn cases_for(mending: Mending, ours: Docket) -> List<CaseNumber> {
  place = mending.unknown else return our_repairs(mending.characters, ours)
  var found = List<CaseNumber>(), written = mending.characters
  written[place] = '0'
  with_zero = Sketch.of(written)
  for digit in 0..10 {
    if not ours.may_have_shape(with_zero.shape_with(place, u8(digit))) { continue }
    written[place] = '0' + u8(digit)
    found += our_repairs(written, ours)
  }

  found
}

fn our_repairs(written: [u8; case_number.width], ours: Docket) -> List<CaseNumber> {
  if not ours.may_have(Sketch.of(written)) { return [] }
  repairs(readings.digits_in(written)).filter(number => ours.has(number))
}
