// Terms for the claims of case_table.stet.
part of case_table

spec fn is_slot_for(slot: Slot, number: Int, text: [u8]) -> Bool {
  end = end_in(slot)
  CaseNumber.of(number) is some(case)
    and width <= end <= text.size
    and spells(text[end - width..end], number)
    and tag_in(slot) == tag_for(case)
}

spec fn home_of(number: Int, slots: Size) -> Int {
  opaque

  case = CaseNumber.of(number) else return 0
  index_for(hash_of(u64(case)), slots)
}

// Whether a search from one slot to another passes this one, going round the table's end if need
// be.
spec fn is_on_way(slot: Int, from: Int, to: Int) -> Bool {
  if from <= to { from <= slot < to } else { slot >= from or slot < to }
}
