// The firm's own cases. A docket has a line for each: its number, and then any label.
import ./case_number { CaseNumber, width }
import ./sketch { Shape, Shapes, Sketch }

// Numbers and labels stay where they are in the docket's text, so a case costs only its slot.
pub type Docket {
  contents: List<u8>,

  slots: List<Slot>,  // A hash table with linear probing, which is never full.
  shapes: Shapes,
  joined_labels: Map<CaseNumber, List<u8>> = Map(),  // For the cases that are listed twice or more.
}

// Where in the contents a case's number ends, times 256, plus a byte of its hash, which saves most
// looks at other cases' text. A free slot has 0.
type Slot = u64

pub type Invalid = bad_line(line_number: Int, case_number.Problem) | no_cases

pub Invalid is Shown {
  fn text(self) -> Text {
    match self {
      :bad_line(line_number, problem) => "line {line_number}: {problem.message}"
      :no_cases => "the docket has no cases"
    }
  }
}

const byte_order_mark: [u8] = [0xEF, 0xBB, 0xBF]
const blanks = ascii_set(" \t")

// One bad line refuses the whole docket, because a mistyped case would silently never be found.
pub fn parse(take contents: List<u8>) -> Docket {
  most_cases = min(count_line_feeds(contents), contents.size / width) + 1
  var at: Size = if contents.starts_with(byte_order_mark) { byte_order_mark.size } else { 0 }
  slots = List<Slot>.filled(most_cases * 4 / 3 + 1, 0)
  var docket = Docket { contents, slots, shapes: Shapes.with_room_for(most_cases) }
  var line_number = 0, has_cases = false
  while at < docket.contents.size {
    line = docket.line_from(at)
    line_end = at + line.size
    start = line_end - line.trim_start().size
    entry = line.trim()
    at = line_end + 1
    line_number += 1
    if entry.is_empty() or entry.starts_with("#") { continue }

    number = leading_number(entry) catch problem { fail Invalid.bad_line(line_number, problem) }
    docket.add(number, start + width)
    has_cases = true
  }

  if not has_cases { fail Invalid.no_cases }
  docket
}

simd fn count_line_feeds(text: [u8]) -> Size { text.count(byte => byte == '\n') }

fn leading_number(entry: [u8]) -> CaseNumber {
  if entry.size > width and not blanks.has(entry[width]) { fail case_number.Problem.wrong_pattern }
  case_number.parse(entry.first_items(width))
}

fn Docket.add(edit self, number: CaseNumber, number_end: Size) {
  written = @contents[number_end - width..number_end]
  @shapes.add(Sketch.of(written).shape())
  slot = @slot_for(number, written)
  if @slots[slot] == 0 {
    @slots[slot] = (u64(number_end) << 8) | (hash(number) & 0xFF)
    return
  }

  first = copy @label_from(Size(@slots[slot] >> 8))
  another = copy @label_from(number_end)
  edit joined = @joined_labels.get_or_insert(number, first)
  if not joined.is_empty() and not another.is_empty() { joined.extend("; ") }
  joined.extend(another)
}

// Returns the slot that has the case, or else the free one where it belongs.
inline fn Docket.slot_for(self, number: CaseNumber, written: [u8]) -> Size {
  var slot = Size(hash(number).mul_high(u64(@slots.size)))
  loop {
    end = Size(@slots[slot] >> 8)
    has_same_byte = ((@slots[slot] ^ hash(number)) & 0xFF) == 0
    if end == 0 or (has_same_byte and @contents[end - width..end] == written) { return slot }
    slot = if slot + 1 == @slots.size { 0 } else { slot + 1 }
  }
}

inline fn hash(number: CaseNumber) -> u64 { u64(number) *% 0x9E37_79B9_7F4A_7C15 }

fn Docket.line_from(self, at: Size) -> [u8] {
  rest = @contents[at..]
  rest[..rest.find_or_end('\n')]
}

fn Docket.label_from(self, number_end: Size) -> [u8] { @line_from(number_end).trim() }

fn Docket.number_end(self, number: CaseNumber) -> Size? {
  end = Size(@slots[@slot_for(number, case_number.spell(number))] >> 8)
  if end == 0 { none } else { end }
}

// Returns false only if no repair of the sketched reading is one of our cases.
pub inline fn Docket.may_have(self, reading: Sketch) -> Bool {
  @may_have_shape(reading.shape()) and reading.may_pass()
}

pub inline fn Docket.may_have_shape(self, shape: Shape) -> Bool { @shapes.may_have(shape) }

pub fn Docket.has(self, number: CaseNumber) -> Bool { @number_end(number) is not none }

// Returns none if the case isn't ours, and no bytes if it's ours but has no label.
pub fn Docket.label(self, number: CaseNumber) -> [u8]? {
  if @joined_labels.get(number) is some(joined) { return joined[..] }
  @label_from(try @number_end(number))
}
