// Lemmas for sketch.stet.
part of sketch

spec fn is_step(fields: u64, place: Int, byte: u8) -> Bool {
  if fits(byte, place) {
    fields
      == scanned.worth(byte, place) % modulus
        + Int(is_two_way(byte)) * one_two_way
        + shape_part(byte, place) * (1 << 32)
  } else {
    fields == one_misfit
  }
}

spec fn is_sketch(fields: Int, characters: [u8]) -> Bool {
  sum = fields % 65536
  two_ways = fields / 65536 % 256
  misfits = fields / 16777216 % 256
  sum <= 96 * characters.size
    and two_ways <= characters.size
    and misfits <= characters.size
    and (misfits == 0) == all_fit(characters)
    and if misfits == 0 {
      sum % modulus == likeliest(characters) % modulus
        and (two_ways > 0) == characters.any(each => is_two_way(each))
        and fields / 4294967296 == shape_of(characters)
    }
}

proof fn adds_step(fields: u64, characters: [u8], added: u64) {
  require 0 < characters.size <= width
  require is_sketch(fields, characters[..characters.size - 1])
  require is_step(added, characters.size - 1, characters[characters.size - 1])
  claim is_sketch(Int(fields) + Int(added), characters)
}

const has_every_step: Bool = every place in 0..width {
  every byte in 0..256 { steps[place][byte] == step(place, u8(byte)) }
}

proof fn step_is_in_table(place: Int, byte: u8) {
  require 0 <= place < width
  claim is_step(steps[place][byte], place, byte)

  prove has_every_step
  prove steps[place][byte] == step(place, byte)
}

// All the scans of a number have one shape.
pub proof fn repairs_share_shape(first: [u8], second: [u8], number: Int) {
  require scanned.is_repair(first, number), scanned.is_repair(second, number)
  claim shape_of(first) == shape_of(second)

  prove first.size == width and second.size == width and all_fit(first) and all_fit(second)
  prove every place in 0..width {
    family(likelier(first[place])) == family(likelier(second[place]))
  } by {
    scanned.repairs_share_meanings(first, second, number, place)
  }
}

// A zero adds nothing to a shape, so another character in its place adds just its own part.
pub proof fn digit_adds_to_shape(with_zero: [u8], other: [u8], place: Int, count: Int) {
  require 0 <= place < other.size, 0 <= count <= other.size
  require with_zero == other.with_item_at(place, '0')
  claim shape_of(other[..count])
    == shape_of(with_zero[..count])
      + if place < count { shape_part(other[place], place) } else { 0 }

  if count > 0 { digit_adds_to_shape(with_zero, other, place, count - 1) }
}
