// Decides whether a reading concerns the firm, and how sure that is.
import ./case_number { CaseNumber }
import ./docket { Docket }
import ./readings { Reading }
import ./repairs { repairs }

// Whether any repair of the reading is one of our cases.
pub fn is_ours(reading: Reading, ours: Docket) -> Bool {
  if reading.is_ambiguous() {
    return repairs(reading.digits()).any(number => ours.has(number))
  }

  reading.remainder == 1 and ours.has(CaseNumber(reading.likeliest_value()))
}

// A reading, with the pages that it begins and ends on, and the text on each side of it.
pub data Sighting {
  reading: Reading,
  first_page: Int,
  last_page: Int,
  before: List<u8>,
  after: List<u8>,
}

pub type Verdict =
  | certain
  | repaired       // A letter stands for a digit, or a comma for a dot.
  | touches_digit  // It may be part of a longer number.

pub type Match {
  pub readonly sighting: Sighting,
  pub readonly numbers: List<CaseNumber>,  // Every repair that passes, whether or not it's ours.
  pub readonly verdict: Verdict,
}

pub fn Match.new(take sighting: Sighting) -> Match {
  numbers = repairs(sighting.reading.digits())
  verdict = verdict_for(sighting)
  Match { sighting, numbers, verdict }
}

fn verdict_for(sighting: Sighting) -> Verdict {
  if not sighting.reading.characters.all(character => character is '0'..='9' | '.' | '-') {
    :repaired
  } else if is_digit(sighting.before.last()) or is_digit(sighting.after.first()) {
    :touches_digit
  } else {
    :certain
  }
}

fn is_digit(neighbor: u8?) -> Bool { neighbor is some('0'..='9') }
