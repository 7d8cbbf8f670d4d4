// Lemmas for docket.stet.
part of docket

// Neither its shape nor its remainder rules out a reading that has a repair on the docket.
pub proof fn lets_through(ours: Docket, characters: [u8]) {
  require ours.wants(characters)
  claim characters.size == width and scanned.all_fit(characters)
  claim ours.has_shape(shape_of(characters))
  claim scanned.likeliest(characters) % 97 == 1 or characters.any(each => scanned.is_two_way(each))

  prove every number: CaseNumber {
    if is_repair(characters, number) and ours.lists(number) {
      ours.has_shape(shape_of(characters))
        and (scanned.likeliest(characters) == number
          or characters.any(each => scanned.is_two_way(each)))
    }
  } by {
    is_on_shelf(ours, characters, number)
    if not characters.any(each => scanned.is_two_way(each)) {
      scanned.has_one_repair(characters, number)
    }
  }
}

proof fn is_on_shelf(ours: Docket, characters: [u8], number: CaseNumber) {
  require ours.lists(number), is_repair(characters, number)
  claim ours.has_shape(shape_of(characters)) and ours.shelves.has(shape_of(characters), number)

  prove every written: List<u8> {
    if spells(written, number) { shape_of(written) == shape_of(characters) }
  } by {
    sketch.repairs_share_shape(characters, written, number)
  }
}

// Whether the filter and the shelves both have the case, by the shape that it's written in.
spec fn is_filed(number: CaseNumber, shapes: Shapes, shelves: Shelves) -> Bool {
  opaque

  any written: List<u8> {
    spells(written, number)
      and shapes.has(shape_of(written))
      and shelves.has(shape_of(written), number)
  }
}

proof fn stay_filed(had_shapes: Shapes, had_shelves: Shelves, shapes: Shapes, shelves: Shelves) {
  require every shape: Shape {
    if had_shapes.has(shape) { shapes.has(shape) }
  }

  require every shape: Int, number: Int {
    if had_shelves.has(shape, number) { shelves.has(shape, number) }
  }

  claim every number: CaseNumber {
    if is_filed(number, had_shapes, had_shelves) { is_filed(number, shapes, shelves) }
  }
}

proof fn has_one_entry(contents: [u8], from: Int, start: Int, to: Int) {
  require text_start(contents) <= from <= start <= to <= contents.size,
    is_line_start(contents, from)
  require every at in from..to { contents[at] is not '\n' | '\r' }
  require to == contents.size or contents[to] is '\n' | '\r'
  require every at in from..start { contents[at].is_space() }
  require start == to or not contents[start].is_space()
  claim every at in from..=to {
    begins_entry(contents, at) == (at == start and start < to and contents[at] != '#')
  }
}
