// Lemmas for docket.stet.
part of docket

// Neither its shape nor its remainder rules out a reading that has a repair on the docket.
pub proof fn lets_through(ours: Docket, characters: [u8]) {
  require ours.wants(characters)
  claim characters.size == width and scanned.all_fit(characters)
  claim ours.has_shape(shape_of(characters))
  claim scanned.likeliest(characters) % 97 == 1 or characters.any(each => scanned.is_two_way(each))

  prove every number: CaseNumber {
    if is_repair(characters, number) and ours.lists(number) {
      ours.has_shape(shape_of(characters))
        and (scanned.likeliest(characters) == number
          or characters.any(each => scanned.is_two_way(each)))
    }
  } by {
    if ours.cases.find(number) is some(at) {
      end = Int(ours.slots[at] >> 8)
      sketch.repairs_share_shape(characters, ours.contents[end - width..end], number)
    }

    if not characters.any(each => scanned.is_two_way(each)) {
      scanned.has_one_repair(characters, number)
    }
  }
}

proof fn is_on_shelf(ours: Docket, characters: [u8], number: CaseNumber) {
  require ours.lists(number), is_repair(characters, number)
  claim ours.shelves.has(shape_of(characters), number)

  if ours.cases.find(number) is some(at) {
    end = Int(ours.slots[at] >> 8)
    sketch.repairs_share_shape(characters, ours.contents[end - width..end], number)
  }
}

spec fn is_slot_for(
  slot: Slot,
  number: Int,
  contents: [u8],
  shapes: Shapes,
  shelves: Shelves,
) -> Bool {
  end = Int(slot >> 8)
  CaseNumber.of(number) is some(case)
    and width <= end <= contents.size
    and spells(contents[end - width..end], number)
    and (slot & 0xFF) == (hash(case) & 0xFF)
    and shapes.has(shape_of(contents[end - width..end]))
    and shelves.has(shape_of(contents[end - width..end]), number)
}

spec fn home_of(number: Int, slots: Size) -> Int {
  opaque

  case = CaseNumber.of(number) else return 0
  Int(hash(case).mul_high(u64(slots)))
}

// Whether a search from one slot to another passes this one, going round the table's end if need
// be.
spec fn is_on_way(slot: Int, from: Int, to: Int) -> Bool {
  if from <= to { from <= slot < to } else { slot >= from or slot < to }
}

proof fn has_one_entry(contents: [u8], from: Int, start: Int, to: Int) {
  require text_start(contents) <= from <= start <= to <= contents.size,
    is_line_start(contents, from)
  require every at in from..to { contents[at] is not '\n' | '\r' }
  require to == contents.size or contents[to] is '\n' | '\r'
  require every at in from..start { contents[at].is_space() }
  require start == to or not contents[start].is_space()
  claim every at in from..=to {
    begins_entry(contents, at) == (at == start and start < to and contents[at] != '#')
  }
}
