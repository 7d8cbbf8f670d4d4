// Decides whether a reading concerns the firm, and how sure that is.
import ./case_number { CaseNumber }
import ./context { Context }
import ./docket { Docket }
import ./mentions { File, Flow, Mention }
import ./readings { Reading }
import ./repairs { could_be, repairs }
import ./scanned { is_repair, likeliest }
import ./sketch { Sketch }

// Whether any repair of the reading is one of our cases.
pub fn is_ours(reading: Reading, ours: Docket) -> Bool {
  claim if reading.is_valid() { result == ours.wants(reading.characters) }

  proof if ours.wants(reading.characters) { docket.lets_through(ours, reading.characters) }
  if not ours.may_have(Sketch.of(reading.characters)) { return false }
  if reading.is_ambiguous() {
    cases = ours.repairs_of(reading.characters)

    // Its first case shows that the docket wants the reading.
    prove if cases.first() is some(case) {
      ours.lists(case) and is_repair(reading.characters, case)
    }

    return not cases.is_empty()
  }

  prove every number: Int {
    if reading.is_valid() {
      is_repair(reading.characters, number) == (number == likeliest(reading.characters))
    }
  } by {
    scanned.has_one_repair(reading.characters, number)
  }

  reading.remainder == 1 and ours.has(CaseNumber(reading.likeliest_value()))
}

// A reading, with the pages that it begins and ends on, and the text on each side of it.
pub data Sighting {
  reading: Reading,
  first_page: Int,
  last_page: Int,
  before: Context,
  after: Context,
}

pub type Verdict =
  | certain
  | repaired  // A letter stands for a digit, or a comma for a dot, or a dash is stray or isn't `-`.
  | touches_digit  // It may be part of a longer number.

pub type Match {
  pub readonly sighting: Sighting,
  pub readonly numbers: List<CaseNumber>,  // Every repair that passes, whether or not it's ours.
  pub readonly verdict: Verdict,
}
  claim scanned.all_fit(@sighting.reading.characters)

  // A certain match has nothing substituted and no stray dash, and its number is the one that was
  // scanned.
  claim if @verdict is :certain {
    every character in @sighting.reading.characters { character is '0'..='9' | '.' | '-' }
  }
  claim if @verdict is :certain {
    every stray in @sighting.reading.strays { stray is none }
  }
  claim if @verdict is :certain {
    every number in @numbers {
      number == decimal(@sighting.reading.digits()) and number % 97 == 1
    }
  }

  // No repair that passes is kept from the reviewer.
  claim every number: CaseNumber {
    @numbers.has(number) == could_be(@sighting.reading.digits(), number)
  }

// Whether the file really mentions it, on the pages that it gives, and it includes one of our
// cases. `earlier_pages` came before the one that it calls page 1.
pub spec fn Match.is_right(self, file: File, earlier_pages: Int, ours: Docket) -> Bool {
  opaque

  reading = @sighting.reading
  (any flow: Flow { flow.file == file and reading.is_in(flow) })
    and earlier_pages + @sighting.first_page == file.page_at(reading.offsets[0])
    and earlier_pages + @sighting.last_page == file.page_at(reading.offsets[18])
    and any number in @numbers { ours.lists(number) }
}

pub spec fn Match.is_of(self, mention: Mention) -> Bool {
  @sighting.reading.in_flow(mention.flow) == mention
}

pub fn Match.new(take sighting: Sighting) -> Match {
  proved require scanned.all_fit(sighting.reading.characters)
  claim result.sighting == sighting

  numbers = repairs(sighting.reading.digits())
  verdict = verdict_for(sighting)
  prove every number in numbers {
    if verdict is :certain { number == decimal(sighting.reading.digits()) }
  } by {
    has_one_meaning(sighting.reading.digits(), number)
  }

  Match { sighting, numbers, verdict }
}

pub fn Match.start(self) -> Int { @sighting.reading.offsets[0] }

fn verdict_for(sighting: Sighting) -> Verdict {
  if not is_exact(sighting.reading.characters)
      or sighting.reading.strays.any(stray => stray is not none) {
    :repaired
  } else if touches_digit(sighting.before, sighting.after) {
    :touches_digit
  } else {
    :certain
  }
}

// Whether nothing is substituted.
pub fn is_exact(characters: [u8]) -> Bool {
  characters.all(character => character is '0'..='9' | '.' | '-')
}

pub fn touches_digit(before: Context, after: Context) -> Bool {
  is_digit(before.text().last()) or is_digit(after.text().first())
}

fn is_digit(neighbor: u8?) -> Bool { neighbor is some('0'..='9') }

spec fn decimal(digits: [u8]) -> Int {
  last = digits.last() else return 0
  decimal(digits[..digits.size - 1]) * 10 + Int(last) - Int('0')
}

proof fn has_one_meaning(characters: [u8], value: Int) {
  claim if could_be(characters, value)
      and every character in characters { character is '0'..='9' | '.' | '-' } {
    value == decimal(characters)
  }

  if characters.size > 0 {
    has_one_meaning(characters[..characters.size - 1], value / 10)
  }
}

pub proof fn is_right_if(found: Match, flow: Flow, earlier_pages: Int, ours: Docket) {
  spec reading = found.sighting.reading

  require reading.is_in(flow), ours.wants(reading.characters)
  require earlier_pages + found.sighting.first_page == flow.file.page_at(reading.offsets[0])
  require earlier_pages + found.sighting.last_page == flow.file.page_at(reading.offsets[18])

  claim found.is_right(flow.file, earlier_pages, ours)
}
