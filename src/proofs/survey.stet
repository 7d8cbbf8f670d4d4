// Lemmas for survey.stet.
part of survey

// Whether it's right about the pages from its start to that point.
spec fn Survey.knows_pages(self, file: File, at: Int) -> Bool {
  @page_has_text == page_has_text(file, at)
    and @blank_pages == blank_pages_before(file, at) - blank_pages_before(file, @start)
    and @blank_pages >= 0
    and (@first_blank_page is none) == (@blank_pages == 0)
}

proof fn stays_on_page(file: File, from: Int, to: Int) {
  require 0 <= from <= to <= file.bytes.size, every at in from..to { file.bytes[at] != form_feed }
  decreases to - from
  claim blank_pages_before(file, to) == blank_pages_before(file, from)
  claim page_has_text(file, to)
    == (page_has_text(file, from) or any at in from..to { not is_gap(file.bytes[at]) })

  if from < to { stays_on_page(file, from, to - 1) }
}
