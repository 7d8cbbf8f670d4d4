// Finds out whether a file isn't text, so that it never looks like a day with no notices.
import ./classes
import ./mentions { File, is_gap }
import ./survey { Survey }
import ./window { Window }

pub table Flaw | message: LogLine {
  pdf          | "it's a PDF, and not text"
  zero_byte    | "it has a zero byte, so it isn't UTF-8 text"
  blank        | "it's empty or blank"
}

pub spec fn is_text(file: File) -> Bool { begins_as_text(file) and not file.bytes.has(0) }

pub spec fn begins_as_text(file: File) -> Bool {
  not "%PDF-".bytes.is_prefix_of(file.bytes)
    and any at in 0..file.bytes.size { not is_gap(file.bytes[at]) }
}

const pdf_start = "%PDF-"

// It only needs the start of a file. Zero bytes are left to the survey, which sees it all.
pub type Inspection {
  pub readonly position: Size = 0,  // The first byte in the file that it hasn't seen.
  is_pdf: Bool = false,
  is_blank: Bool = true,
}

// Whether it's right about the bytes before its position.
pub spec fn Inspection.follows(self, file: File) -> Bool {
  opaque

  @position <= file.bytes.size
    and @is_pdf == (@position >= pdf_start.size and pdf_start.bytes.is_prefix_of(file.bytes))
    and @is_blank == every at in 0..@position { is_gap(file.bytes[at]) }
}

pub fn Inspection.new() -> Inspection {
  claim result.position == 0
  claim every file: File { result.follows(file) }

  Inspection {}
}

// Takes a file's windows in order. Each has a margin before its new bytes, so the one that
// completes a PDF's start has all of it.
pub fn Inspection.look_at(edit self, window: Window) {
  require window.offset == 0 or max(window.offset, pdf_start.size) <= @position
  claim @position == max(old @position, window.offset + window.end)
  claim every file: File {
    if window.is_in(file) and (old self).follows(file) { @follows(file) }
  }

  text = window.bytes[..window.end]
  if window.offset == 0 and text.starts_with(pdf_start) { @is_pdf = true }
  @is_blank = @is_blank and text.all(byte => classes.is_gap(byte))
  @position = max(@position, window.offset + window.end)
}

// Whether the rest of the file can make no difference.
pub fn Inspection.is_settled(self) -> Bool { @position >= pdf_start.size and not @is_blank }

pub fn Inspection.flaw(self, survey: Survey) -> Flaw? {
  claim every file: File {
    if @follows(file) and (@is_settled() or @position >= file.bytes.size) {
      (result is none) == (begins_as_text(file) and not survey.has_zero)
    }
  }

  if @is_pdf {
    :pdf
  } else if survey.has_zero {
    :zero_byte
  } else if @is_blank {
    :blank
  } else {
    none
  }
}
