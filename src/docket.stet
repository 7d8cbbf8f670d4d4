// The firm's own cases. A docket has a line for each: its number, and then any label.
part proofs/docket

import ./case_number { CaseNumber, width }
import ./case_table { CaseTable }
import ./classes { form_feed, line_ends }
import ./readings
import ./repairs { could_be, is_among_repairs, repairs }
import ./scanned { is_repair, spells }
import ./shelves { Shelves }
import ./sketch { Shape, Shapes, Sketch, shape_of }
import ./plain_text

pub type Docket {
  cases: CaseTable,  // It has the docket's text, where the labels stay too.
  shapes: Shapes,
  shelves: Shelves,
  joined_labels: Map<CaseNumber, List<u8>> = Map(),  // For the cases that are listed twice or more.
  citations: List<Citation> = [],
}
  claim every number: CaseNumber {
    if @cases.has(number) { is_filed(number, @shapes, @shelves) }
  }

  claim every shape: Int, number: CaseNumber {
    if @shelves.has(shape, number) { @cases.has(number) }
  }

// Whether the number is one of our cases.
pub spec fn Docket.lists(self, number: CaseNumber) -> Bool {
  opaque

  @cases.has(number)
}

// Whether any repair of the characters is one of our cases.
pub spec fn Docket.wants(self, characters: [u8]) -> Bool {
  opaque

  any number: CaseNumber { is_repair(characters, number) and @lists(number) }
}

// A case number inside a label or a comment.
pub data Citation { line_number: Int, number: CaseNumber, found_in: Remark }
pub type Remark = label | comment

pub type Invalid = bad_line(line_number: Int, case_number.Problem) | no_cases

pub Invalid is Shown {
  fn text(self) -> Text {
    match self {
      :bad_line(line_number, problem) => "line {line_number}: {problem.message}"
      :no_cases => "the docket has no cases"
    }
  }
}

const byte_order_mark: [u8] = [0xEF, 0xBB, 0xBF]
const blanks = ascii_set(" \t")

// One bad line refuses the whole docket, because a mistyped case would silently never be found.
pub fn parse(take contents: List<u8>) -> Docket {
  // Every line that isn't blank or a comment gives a case, there's at least one, and no others.
  claim if succeeds {
    every at in 0..contents.size {
      if begins_entry(contents, at) { result.lists_entry(contents, at) }
    }
  }

  claim if succeeds {
    any number: CaseNumber { result.lists(number) }
  }

  claim every number: CaseNumber {
    if succeeds and result.lists(number) { is_entry(contents, number) }
  }

  most_cases = min(count_line_ends(contents), contents.size / width) + 1
  var at: Size = if contents.starts_with(byte_order_mark) { byte_order_mark.size } else { 0 }
  var docket = Docket {
    cases: CaseTable.new(contents, most_cases),
    shapes: Shapes.with_room_for(most_cases),
    shelves: Shelves.with_room_for(most_cases),
  }

  var line_number = 0, has_cases = false, citations = List<Citation>()
  while at < docket.cases.text.size {
    invariant at >= text_start(old contents)
      and (at > docket.cases.text.size or is_line_start(old contents, at))
    invariant every earlier in 0..min(at, docket.cases.text.size) {
      if begins_entry(old contents, earlier) { docket.lists_entry(old contents, earlier) }
    }

    invariant if has_cases {
      any number: CaseNumber { docket.lists(number) }
    }

    invariant every number: CaseNumber {
      if docket.lists(number) { is_entry(old contents, number) }
    }

    line = docket.line_from(at)
    line_end = at + line.size
    start = line_end - line.trim_start().size
    entry = line.trim()
    proof has_one_entry(old contents, at, start, line_end)
    at = line_end + if docket.cases.text[line_end..].starts_with("\r\n") { 2 } else { 1 }
    line_number += 1
    citations += citations_in(entry, line_number)
    if entry.is_empty() or entry.starts_with("#") { continue }

    number = leading_number(entry) catch problem { fail Invalid.bad_line(line_number, problem) }
    docket.add(number, start + width)
    prove docket.lists(number)
    has_cases = true
  }

  if not has_cases { fail Invalid.no_cases }
  docket.citations = citations
  docket
}

// Whether this is the first byte of its line that isn't white space, and the line isn't a comment.
spec fn begins_entry(contents: [u8], at: Int) -> Bool {
  opaque

  text_start(contents) <= at < contents.size
    and not contents[at].is_space()
    and contents[at] != '#'
    and is_indent(contents, at)
}

// Whether a line has only white space before this point.
spec fn is_indent(contents: [u8], at: Int) -> Bool {
  text_start(contents) <= at <= contents.size
    and (is_line_start(contents, at)
      or (contents[at - 1].is_space() and is_indent(contents, at - 1)))
}

spec fn is_line_start(contents: [u8], at: Int) -> Bool {
  at == text_start(contents) or (0 < at <= contents.size and contents[at - 1] is '\n' | '\r')
}

spec fn text_start(contents: [u8]) -> Int {
  if byte_order_mark.is_prefix_of(contents) { 3 } else { 0 }
}

spec fn is_entry(contents: [u8], number: Int) -> Bool {
  any at in 0..contents.size {
    begins_entry(contents, at) and is_written_at(contents, at, number)
  }
}

spec fn Docket.lists_entry(self, contents: [u8], at: Int) -> Bool {
  any number: CaseNumber { is_written_at(contents, at, number) and @lists(number) }
}

spec fn is_written_at(contents: [u8], at: Int, number: Int) -> Bool {
  opaque

  0 <= at <= contents.size - width and spells(contents[at..at + width], number)
}

simd fn count_line_ends(text: [u8]) -> Size { text.count(byte => (byte == '\n') | (byte == '\r')) }

fn leading_number(entry: [u8]) -> CaseNumber {
  claim if succeeds { entry.size >= width and spells(entry[..width], result) }

  if entry.size > width and not blanks.has(entry[width]) { fail case_number.Problem.wrong_pattern }
  case_number.parse(entry.first_items(width))
}

fn citations_in(entry: [u8], line_number: Int) -> List<Citation> {
  found_in: Remark = if entry.starts_with("#") { :comment } else { :label }

  // The line's own case isn't a citation, and nor is one that's retired by a `#` and some spaces.
  first = if found_in is :label { width } else { "#".size + leading_spaces(entry[1..]) + 1 }
  var citations = List<Citation>()
  for start in first..=entry.size - width {
    number = case_number.parse(entry[start..start + width]) catch _ { continue }
    citations.push(Citation { line_number, number, found_in })
  }

  citations
}

// Returns how many bytes of spaces the text begins with.
fn leading_spaces(text: [u8]) -> Size {
  var plain = copy text
  plain_text.make_plain(edit plain)
  plain.find_where(byte => classes.classify(byte) is not :gap or byte == '\n' or byte == form_feed)
    else text.size
}

fn Docket.add(edit self, number: CaseNumber, number_end: Size) {
  proved require width <= number_end <= @cases.text.size
  proved require spells(@cases.text[number_end - width..number_end], number)
  claim @cases.text == old @cases.text
  claim every other: CaseNumber {
    @lists(other) == (other == number or (old self).lists(other))
  }

  written = @cases.text[number_end - width..number_end]
  shape = Sketch.of(written).shape()
  @shapes.add(shape)
  proof stay_filed(old @shapes, old @shelves, @shapes, @shelves)
  earlier_end = @cases.add(number, number_end) else {
    @shelves.add(shape, number)
    prove is_filed(number, @shapes, @shelves)
    return
  }

  first = copy @label_from(earlier_end)
  another = copy @label_from(number_end)
  edit joined = @joined_labels.get_or_insert(number, first)
  if not joined.is_empty() and not another.is_empty() { joined.extend("; ") }
  joined.extend(another)
}

// If a lone CR didn't end a line, the cases after it would be taken for part of a label.
fn Docket.line_from(self, at: Size) -> [u8] {
  rest = @cases.text[at..]
  rest[..rest.find_in_or_end(line_ends)]
}

fn Docket.label_from(self, number_end: Size) -> [u8] { @line_from(number_end).trim() }

// Returns false only if no repair of the sketched reading is one of our cases.
pub inline fn Docket.may_have(self, reading: Sketch) -> Bool {
  claim result == (@has_shape(reading.shape()) and reading.may_pass())

  @may_have_shape(reading.shape()) and reading.may_pass()
}

pub inline fn Docket.may_have_shape(self, shape: Shape) -> Bool {
  claim result == @has_shape(shape)

  @shapes.may_have(shape)
}

pub spec fn Docket.has_shape(self, shape: Int) -> Bool { @shapes.has(shape) }

pub fn Docket.has(self, number: CaseNumber) -> Bool {
  claim result == @lists(number)

  @cases.number_end(number) is not none
}

// Returns each of our cases that the characters could be a scan of.
pub fn Docket.repairs_of(self, characters: [u8; width]) -> List<CaseNumber> {
  claim every number: CaseNumber {
    result.has(number) == (@lists(number) and is_repair(characters, number))
  }

  proof if @wants(characters) { lets_through(self, characters) }
  sketched = Sketch.of(characters)
  if not (sketched.fits() and @may_have(sketched)) { return [] }

  // It tries whichever are fewer. A run of consecutive cases can make a shelf long.
  digits = readings.digits_in(characters)
  shelf = @shelves.shelf_for(sketched.shape())
  prove digits[..] == scanned.digits_of(characters)
  prove every number: CaseNumber { is_repair(characters, number) == could_be(digits, number) }
  prove every number: CaseNumber {
    shelf.has(number) == @shelves.has(shape_of(characters), number)
  }

  prove every number: CaseNumber {
    if @lists(number) and is_repair(characters, number) { shelf.has(number) }
  } by {
    is_on_shelf(self, characters, number)
  }

  if sketched.meanings() <= shelf.size {
    repairs(digits).filter(number => @has(number))
  } else {
    shelf.filter(number => is_among_repairs(digits, number))
  }
}

// Returns none if the case isn't ours, and no bytes if it's ours but has no label.
pub fn Docket.label(self, number: CaseNumber) -> [u8]? {
  if @joined_labels.get(number) is some(joined) { return joined[..] }
  @label_from(try @cases.number_end(number))
}

// Returns the numbers that a label or a comment has, but that no line begins with. Each may be a
// related case, or one of ours whose line was joined to the one before.
pub fn Docket.unlisted_citations(self) -> List<Citation> {
  @citations.filter(citation => not @has(citation.number))
}
