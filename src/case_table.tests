pub fn taken_slots(cases: CaseTable) -> Int { cases.slots.count(slot => slot != free) }
