// Looks at every byte of a file for what's wrong with it, so that a bad one never looks like a day
// with no notices. It may not be text at all, or have blank pages, or be in another encoding.
//
// Each core surveys what it sifts, while that's in the processor's cache, and the parts are joined.
part proofs/survey

import ./buffer { Buffer }
import ./classes { form_feed }
import ./encoding { is_checked }
import ./mentions { File, is_gap }

// Why a file isn't text.
pub table Flaw | message: LogLine {
  pdf          | "it's a PDF, and not text"
  zero_byte    | "it has a zero byte, so it isn't UTF-8 text"
  blank        | "it's empty or blank"
}

pub spec fn is_text(file: File) -> Bool {
  not is_pdf(file) and not file.bytes.has(0) and has_text_before(file, file.bytes.size)
}

spec fn is_pdf(file: File) -> Bool { "%PDF-".bytes.is_prefix_of(file.bytes) }

spec fn has_text_before(file: File, end: Int) -> Bool {
  any at in 0..min(end, file.bytes.size) { not is_gap(file.bytes[at]) }
}

// It's of the file's bytes at `start..position`, and calls the page at `start` page 1.
pub type Survey {
  pub readonly start: Size = 0,
  pub readonly position: Size = 0,
  is_pdf: Bool = false,
  pub readonly has_zero: Bool = false,
  has_text: Bool = false,
  pub readonly is_utf8: Bool = true,
  pub readonly blank_pages: Int = 0,
  pub readonly first_blank_page: Int? = none,
  page: Int = 1,
  page_has_text: Bool = false,
}

// Whether a page has more than spaces and line ends before this point.
spec fn page_has_text(file: File, at: Int) -> Bool {
  byte = file.bytes.get(at - 1) else return false
  byte != form_feed and (not is_gap(byte) or page_has_text(file, at - 1))
}

// How many form feeds before this point end a page that has no text.
spec fn blank_pages_before(file: File, at: Int) -> Int {
  byte = file.bytes.get(at - 1) else return 0
  blank_pages_before(file, at - 1) + Int(byte == form_feed and not page_has_text(file, at - 1))
}

// Whether it's right about its part of the file.
pub spec fn Survey.follows(self, file: File) -> Bool {
  opaque

  @start <= @position <= file.bytes.size
    and (if @is_pdf { is_pdf(file) } else { not (is_pdf(file) and @start == 0 and @position > 0) })
    and @has_text == has_text_before(file, @position)
    and @has_zero == (any at in @start..@position { file.bytes[at] == 0 })
    and is_checked(@is_utf8, file.as_stored, @start, @position)
    and @knows_pages(file, @position)
}

// Whether it's right about all of the file.
pub spec fn Survey.is_of(self, file: File) -> Bool {
  @follows(file) and @start == 0 and @position == file.bytes.size
}

pub fn Survey.new() -> Survey {
  claim result.start == 0 and result.position == 0
  claim every file: File { result.follows(file) }

  Survey {}
}

// Begins just after some prose, so neither the file nor its first page is blank.
pub fn Survey.from_rest(start: Size) -> Survey {
  claim result.start == start and result.position == start
  claim every file: File {
    if file.is_at_rest(start) { result.follows(file) }
  }

  Survey { start, position: start, has_text: true, page_has_text: true }
}

// Surveys the buffer's window from `position` to its end.
pub fn Survey.look_at(edit self, buffer: Buffer) {
  require buffer.window().offset <= @position
  claim @start == old @start and @position == max(old @position, buffer.end)
  claim every file: File {
    if buffer.is_in(file) and (old self).follows(file) { @follows(file) }
  }

  // The margin has the rest of a PDF's start, however little of it is to be surveyed.
  window = buffer.window()
  if window.offset == 0 and window.bytes.starts_with("%PDF-") { @is_pdf = true }

  text = window.bytes[min(@position - window.offset, window.end)..window.end]
  if text.has(0) { @has_zero = true }
  @has_text = @has_text or text.any(byte => not classes.is_gap(byte))
  @is_utf8 = @is_utf8 and buffer.is_utf8

  var at: Size = 0
  loop {
    invariant every file: File {
      if window.is_in(file) and (old self).follows(file) { @knows_pages(file, @position + at) }
    }

    end = at + text[at..].find_or_end(form_feed)
    @page_has_text = @page_has_text or text[at..end].any(byte => not classes.is_gap(byte))
    prove every file: File {
      if window.is_in(file) and (old self).follows(file) { @knows_pages(file, @position + end) }
    } by {
      stays_on_page(file, @position + at, @position + end)
    }

    if end == text.size { break }
    @end_page()
    at = end + 1
  }

  @position += text.size
}

fn Survey.end_page(edit self) {
  if not @page_has_text {
    @blank_pages += 1
    @first_blank_page = @first_blank_page else @page
  }

  @page += 1
  @page_has_text = false
}

// Adds the survey of the part that comes next.
pub fn Survey.join(edit self, next: Survey) {
  require next.start == @position
  claim @start == old @start and @position == next.position
  claim every file: File {
    if (old self).follows(file) and next.follows(file) { @follows(file) }
  }

  @position = next.position
  @is_pdf = @is_pdf or next.is_pdf
  @has_zero = @has_zero or next.has_zero
  @has_text = @has_text or next.has_text
  @is_utf8 = @is_utf8 and next.is_utf8
  @blank_pages += next.blank_pages
  @first_blank_page = @first_blank_page else next.first_blank_page.map(page => @page + page - 1)
  @page += next.page - 1
  @page_has_text = next.page_has_text
}

pub fn Survey.flaw(self) -> Flaw? {
  claim every file: File {
    if @is_of(file) { (result is none) == is_text(file) }
  }

  if @is_pdf {
    :pdf
  } else if @has_zero {
    :zero_byte
  } else if not @has_text {
    :blank
  } else {
    none
  }
}
