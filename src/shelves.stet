// Our cases, shelved by their shape.
//
// A reading of 16 letters may have 65,536 meanings, but they all have one shape. So it's far
// quicker to try the few cases on that shape's shelf.
import ./case_number { CaseNumber }
import ./hashing { hash_of, index_for }
import ./sketch { Shape }

const cases_per_shelf = 16

pub type Shelves { shelves: List<List<CaseNumber>> } where shelves.size > 0

pub spec fn Shelves.has(self, shape: Int, number: Int) -> Bool {
  opaque

  0 <= shape < 1 << 32 and any case in @shelf_for(u32(shape)) { case == number }
}

pub fn Shelves.with_room_for(count: Size) -> Shelves {
  claim every shape: Int, number: Int { not result.has(shape, number) }

  Shelves { shelves: List.filled(count / cases_per_shelf + 1, []) }
}

pub fn Shelves.add(edit self, shape: Shape, number: CaseNumber) {
  claim @has(shape, number)
  claim every other_shape: Int, other: Int {
    if (old self).has(other_shape, other) { @has(other_shape, other) }
  }

  claim every other_shape: Int, other: Int {
    if @has(other_shape, other) { other == number or (old self).has(other_shape, other) }
  }

  @shelves[@index_of(shape)].push(number)
}

// It has every case of that shape, and some of others.
pub fn Shelves.shelf_for(self, shape: Shape) -> [CaseNumber] { @shelves[@index_of(shape)] }

fn Shelves.index_of(self, shape: Shape) -> Size { index_for(hash_of(shape), @shelves.size) }
