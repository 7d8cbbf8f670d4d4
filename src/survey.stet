// Looks at every byte of a file for signs that its scan partly failed.
//
// Each core surveys what it sifts, while that's in the processor's cache, and the parts are joined.
import ./mentions { File }
import ./window { Window }

// It's of the file's bytes at `start..position`.
pub type Survey {
  pub readonly start: Size = 0,
  pub readonly position: Size = 0,
  pub readonly has_zero: Bool = false,
}

// Whether it's right about its part of the file.
pub spec fn Survey.follows(self, file: File) -> Bool {
  opaque

  @start <= @position <= file.bytes.size
    and @has_zero == any at in @start..@position { file.bytes[at] == 0 }
}

// Whether it's right about all of the file.
pub spec fn Survey.is_of(self, file: File) -> Bool {
  @follows(file) and @start == 0 and @position == file.bytes.size
}

pub fn Survey.new(start: Size = 0) -> Survey {
  claim result.start == start and result.position == start
  claim every file: File {
    if start <= file.bytes.size { result.follows(file) }
  }

  Survey { start, position: start }
}

// Surveys the window from `position` to its end.
pub fn Survey.look_at(edit self, window: Window) {
  require window.offset <= @position
  claim @start == old @start and @position == max(old @position, window.offset + window.end)
  claim every file: File {
    if window.is_in(file) and (old self).follows(file) { @follows(file) }
  }

  text = window.bytes[min(@position - window.offset, window.end)..window.end]
  if text.has(0) { @has_zero = true }
  @position += text.size
}

// Adds the survey of the part that comes next.
pub fn Survey.join(edit self, next: Survey) {
  require next.start == @position
  claim @start == old @start and @position == next.position
  claim every file: File {
    if (old self).follows(file) and next.follows(file) { @follows(file) }
  }

  @position = next.position
  @has_zero = @has_zero or next.has_zero
}
