// Tells which of a file's matches only repeat what has been listed for their page.
import ./case_number { CaseNumber }
import ./rows { Row }

// The first and last pages of a match, which make its page column.
pub type Pages = (Int, Int)

// The rows that were listed last. Matches come in the order that they end, so it forgets a page's
// rows once a match ends on another page.
pub type Recent {
  last_page: Int = 0,
  is_certain: Map<(Pages, CaseNumber), Bool> = Map(),  // Whether any of those rows is certain.
}

// Whether all that it remembers is among these rows.
pub spec fn Recent.is_from(self, listed: [Row]) -> Bool {
  opaque

  every key, is_certain in @is_certain { rows.have(listed, key.1, key.0, is_certain) }
}

pub fn Recent.new() -> Recent {
  claim result.is_from([])

  Recent {}
}

// Whether the number has a row for those pages, with a verdict at least as good.
pub fn Recent.has(self, number: CaseNumber, pages: Pages, is_certain: Bool) -> Bool {
  @is_certain.get((pages, number)) is some(was_certain) and (was_certain or not is_certain)
}

// A match with several repairs is only a repeat if each of them is, even one that isn't ours, since
// the reviewer has to be shown them all.
pub fn Recent.is_repeat(self, numbers: [CaseNumber], pages: Pages, is_certain: Bool) -> Bool {
  claim every listed: List<Row> {
    if result and @is_from(listed) {
      every number in numbers { rows.have(listed, number, pages, is_certain) }
    }
  }

  numbers.all(number => @has(number, pages, is_certain))
}

pub fn Recent.add(edit self, numbers: [CaseNumber], pages: Pages, is_certain: Bool) {
  claim every listed: List<Row> {
    if (old self).is_from(listed)
        and every number in numbers { rows.have(listed, number, pages, is_certain) } {
      @is_from(listed)
    }
  }

  if pages.1 != @last_page {
    @is_certain.clear()
    @last_page = pages.1
  }

  for number in numbers {
    if not @has(number, pages, is_certain) { @is_certain[(pages, number)] = is_certain }
  }
}
