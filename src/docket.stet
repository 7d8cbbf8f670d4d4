// The firm's own cases. A docket has a line for each: its number, and then any label.
import ./case_number { CaseNumber, width }
import ./scanned { is_repair, spells }
import ./sketch { Shape, Shapes, Sketch, shape_of }

// Numbers and labels stay where they are in the docket's text, so a case costs only its slot.
pub type Docket {
  contents: List<u8>,

  slots: List<Slot>,  // A hash table with linear probing, which is never full.
  shapes: Shapes,
  joined_labels: Map<CaseNumber, List<u8>> = Map(),  // For the cases that are listed twice or more.
  cases: ProofOnly<List<Int>>,                       // The number in each slot, or 0.
}
  claim @cases.size == @slots.size
  claim every at, slot in @slots {
    if slot == 0 { @cases[at] == 0 } else { is_slot_for(slot, @cases[at], @contents, @shapes) }
  }

  // No free slot comes between a case and the place where a search for it begins.
  claim every at, number in @cases {
    every other in 0..@slots.size {
      if number != 0 and is_on_way(other, home_of(number, @slots.size), at) { @slots[other] != 0 }
    }
  }

// Whether the number is one of our cases.
pub spec fn Docket.lists(self, number: CaseNumber) -> Bool {
  opaque

  @cases.has(number)
}

// Whether any repair of the characters is one of our cases.
pub spec fn Docket.wants(self, characters: [u8]) -> Bool {
  opaque

  any number: CaseNumber { is_repair(characters, number) and @lists(number) }
}

// Where in the contents a case's number ends, times 256, plus a byte of its hash, which saves most
// looks at other cases' text. A free slot has 0.
type Slot = u64

pub type Invalid = bad_line(line_number: Int, case_number.Problem) | no_cases

pub Invalid is Shown {
  fn text(self) -> Text {
    match self {
      :bad_line(line_number, problem) => "line {line_number}: {problem.message}"
      :no_cases => "the docket has no cases"
    }
  }
}

const byte_order_mark: [u8] = [0xEF, 0xBB, 0xBF]
const blanks = ascii_set(" \t")

// One bad line refuses the whole docket, because a mistyped case would silently never be found.
pub fn parse(take contents: List<u8>) -> Docket {
  most_cases = min(count_line_feeds(contents), contents.size / width) + 1
  var at: Size = if contents.starts_with(byte_order_mark) { byte_order_mark.size } else { 0 }
  slots = List<Slot>.filled(most_cases * 4 / 3 + 1, 0)
  spec cases = slots.map(_ => 0)
  var docket = Docket {
    contents,
    slots,
    shapes: Shapes.with_room_for(most_cases),
    cases: proof_only(cases),
  }

  var line_number = 0, has_cases = false
  while at < docket.contents.size {
    line = docket.line_from(at)
    line_end = at + line.size
    start = line_end - line.trim_start().size
    entry = line.trim()
    at = line_end + 1
    line_number += 1
    if entry.is_empty() or entry.starts_with("#") { continue }

    number = leading_number(entry) catch problem { fail Invalid.bad_line(line_number, problem) }
    docket.add(number, start + width)
    has_cases = true
  }

  if not has_cases { fail Invalid.no_cases }
  docket
}

simd fn count_line_feeds(text: [u8]) -> Size { text.count(byte => byte == '\n') }

fn leading_number(entry: [u8]) -> CaseNumber {
  if entry.size > width and not blanks.has(entry[width]) { fail case_number.Problem.wrong_pattern }
  case_number.parse(entry.first_items(width))
}

fn Docket.add(edit self, number: CaseNumber, number_end: Size) {
  proved require width <= number_end <= @contents.size
  proved require spells(@contents[number_end - width..number_end], number)
  claim @contents == old @contents
  claim every other: CaseNumber {
    @lists(other) == (other == number or (old self).lists(other))
  }

  written = @contents[number_end - width..number_end]
  @shapes.add(Sketch.of(written).shape())
  slot = @slot_for(number, written)
  if @slots[slot] == 0 {
    @slots[slot] = (u64(number_end) << 8) | (hash(number) & 0xFF)
    @cases = proof_only(@cases.with_item_at(slot, number))
    return
  }

  first = copy @label_from(Size(@slots[slot] >> 8))
  another = copy @label_from(number_end)
  edit joined = @joined_labels.get_or_insert(number, first)
  if not joined.is_empty() and not another.is_empty() { joined.extend("; ") }
  joined.extend(another)
}

// Returns the slot that has the case, or else the free one where it belongs.
inline fn Docket.slot_for(self, number: CaseNumber, written: [u8]) -> Size {
  proved require spells(written, number)
  claim result < @slots.size
  claim if @slots[result] == 0 { not @lists(number) } else { @cases[result] == number }
  claim every other in 0..@slots.size {
    if is_on_way(other, home_of(number, @slots.size), result) { @slots[other] != 0 }
  }

  var slot = Size(hash(number).mul_high(u64(@slots.size)))
  loop {
    invariant every other in 0..@slots.size {
      if is_on_way(other, home_of(number, @slots.size), slot) {
        @slots[other] != 0 and @cases[other] != number
      }
    }

    end = Size(@slots[slot] >> 8)
    has_same_byte = ((@slots[slot] ^ hash(number)) & 0xFF) == 0
    prove has_same_byte == ((@slots[slot] & 0xFF) == (hash(number) & 0xFF))
    proof if end != 0 {
      scanned.spelling_is_unique(@contents[end - width..end], @cases[slot], written, number)
    }

    if end == 0 or (has_same_byte and @contents[end - width..end] == written) { return slot }
    slot = if slot + 1 == @slots.size { 0 } else { slot + 1 }
  }
}

inline fn hash(number: CaseNumber) -> u64 { u64(number) *% 0x9E37_79B9_7F4A_7C15 }

fn Docket.line_from(self, at: Size) -> [u8] {
  rest = @contents[at..]
  rest[..rest.find_or_end('\n')]
}

fn Docket.label_from(self, number_end: Size) -> [u8] { @line_from(number_end).trim() }

fn Docket.number_end(self, number: CaseNumber) -> Size? {
  end = Size(@slots[@slot_for(number, case_number.spell(number))] >> 8)
  if end == 0 { none } else { end }
}

// Returns false only if no repair of the sketched reading is one of our cases.
pub inline fn Docket.may_have(self, reading: Sketch) -> Bool {
  claim result == (@has_shape(reading.shape()) and reading.may_pass())

  @may_have_shape(reading.shape()) and reading.may_pass()
}

pub inline fn Docket.may_have_shape(self, shape: Shape) -> Bool {
  claim result == @has_shape(shape)

  @shapes.may_have(shape)
}

pub spec fn Docket.has_shape(self, shape: Int) -> Bool { @shapes.has(shape) }

// Neither its shape nor its remainder rules out a reading that has a repair on the docket.
pub proof fn lets_through(ours: Docket, characters: [u8]) {
  require ours.wants(characters)
  claim characters.size == width and scanned.all_fit(characters)
  claim ours.has_shape(shape_of(characters))
  claim scanned.likeliest(characters) % 97 == 1 or characters.any(each => scanned.is_two_way(each))

  prove every number: CaseNumber {
    if is_repair(characters, number) and ours.lists(number) {
      ours.has_shape(shape_of(characters))
        and (scanned.likeliest(characters) == number
          or characters.any(each => scanned.is_two_way(each)))
    }
  } by {
    if ours.cases.find(number) is some(at) {
      end = Int(ours.slots[at] >> 8)
      sketch.repairs_share_shape(characters, ours.contents[end - width..end], number)
    }

    if not characters.any(each => scanned.is_two_way(each)) {
      scanned.has_one_repair(characters, number)
    }
  }
}

pub fn Docket.has(self, number: CaseNumber) -> Bool {
  claim result == @lists(number)

  @number_end(number) is not none
}

// Returns none if the case isn't ours, and no bytes if it's ours but has no label.
pub fn Docket.label(self, number: CaseNumber) -> [u8]? {
  if @joined_labels.get(number) is some(joined) { return joined[..] }
  @label_from(try @number_end(number))
}

spec fn is_slot_for(slot: Slot, number: Int, contents: [u8], shapes: Shapes) -> Bool {
  end = Int(slot >> 8)
  CaseNumber.of(number) is some(case)
    and width <= end <= contents.size
    and spells(contents[end - width..end], number)
    and (slot & 0xFF) == (hash(case) & 0xFF)
    and shapes.has(shape_of(contents[end - width..end]))
}

spec fn home_of(number: Int, slots: Size) -> Int {
  opaque

  case = CaseNumber.of(number) else return 0
  Int(hash(case).mul_high(u64(slots)))
}

// Whether a search from one slot to another passes this one, going round the table's end if need
// be.
spec fn is_on_way(slot: Int, from: Int, to: Int) -> Bool {
  if from <= to { from <= slot < to } else { slot >= from or slot < to }
}
