// A hash table that finds where each of our cases is written in the docket's text.
//
// The numbers stay in that text, so a case costs only its slot.
part proofs/case_table

import ./case_number { CaseNumber, width }
import ./hashing { hash_of, index_for }
import ./scanned { spells }

pub type CaseTable {
  pub readonly text: List<u8>,
  slots: List<Slot>,            // They're probed one after another, and are never all taken.
  cases: ProofOnly<List<Int>>,  // The number in each slot, or 0.
}
  claim @cases.size == @slots.size
  claim every at, slot in @slots {
    if slot == free { @cases[at] == 0 } else { is_slot_for(slot, @cases[at], @text) }
  }

  // No free slot comes between a case and the slot where a search for it begins.
  claim every at, number in @cases {
    every other in 0..@slots.size {
      if number != 0 and is_on_way(other, home_of(number, @slots.size), at) {
        @slots[other] != free
      }
    }
  }

pub spec fn CaseTable.has(self, number: CaseNumber) -> Bool {
  opaque

  @cases.has(number)
}

// Where in the text a case's number ends, above a *tag* of one byte from its hash. The tag saves
// most looks at other cases' text.
type Slot = u64

const free: Slot = 0  // No number ends at 0.

inline fn pack(number_end: Size, tag: u64) -> Slot { (u64(number_end) << 8) | tag }

inline fn end_in(slot: Slot) -> Size { Size(slot >> 8) }

inline fn tag_in(slot: Slot) -> u64 { slot & 0xFF }

inline fn tag_for(number: CaseNumber) -> u64 { hash_of(u64(number)) & 0xFF }

// A quarter of the slots stay free, which keeps the searches short.
pub fn CaseTable.new(take text: List<u8>, most_cases: Size) -> CaseTable {
  claim result.text == text
  claim every number: CaseNumber { not result.has(number) }

  slots = List.filled(most_cases * 4 / 3 + 1, free)
  spec cases = slots.map(_ => 0)
  CaseTable { text, slots, cases: proof_only(cases) }
}

// Adds the case that's written just before `number_end`. If it has the case already, it returns
// where that number ends instead.
pub inline fn CaseTable.add(edit self, number: CaseNumber, number_end: Size) -> Size? {
  proved require width <= number_end <= @text.size
  proved require spells(@text[number_end - width..number_end], number)
  claim @text == old @text and (result is not none) == (old self).has(number)
  claim every other: CaseNumber { @has(other) == (other == number or (old self).has(other)) }

  at = @slot_for(number, @text[number_end - width..number_end])
  if @slots[at] != free { return end_in(@slots[at]) }

  @slots[at] = pack(number_end, tag_for(number))
  @cases = proof_only(@cases.with_item_at(at, number))
  none
}

// Returns where in the text the case's number ends, if it has the case.
pub fn CaseTable.number_end(self, number: CaseNumber) -> Size? {
  claim (result is not none) == @has(number)

  slot = @slots[@slot_for(number, case_number.spell(number))]
  if slot == free { none } else { end_in(slot) }
}

// Returns the index of the slot that has the case, or else of the free one where it belongs.
inline fn CaseTable.slot_for(self, number: CaseNumber, written: [u8]) -> Size {
  proved require spells(written, number)
  claim result < @slots.size
  claim if @slots[result] == free { not @has(number) } else { @cases[result] == number }
  claim every other in 0..@slots.size {
    if is_on_way(other, home_of(number, @slots.size), result) { @slots[other] != free }
  }

  var at = index_for(hash_of(u64(number)), @slots.size)
  loop {
    invariant every other in 0..@slots.size {
      if is_on_way(other, home_of(number, @slots.size), at) {
        @slots[other] != free and @cases[other] != number
      }
    }

    slot = @slots[at]
    if slot == free { return at }

    end = end_in(slot)
    proof scanned.spelling_is_unique(@text[end - width..end], @cases[at], written, number)
    if tag_in(slot) == tag_for(number) and @text[end - width..end] == written { return at }
    at = if at + 1 == @slots.size { 0 } else { at + 1 }
  }
}
