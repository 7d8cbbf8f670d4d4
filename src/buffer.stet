// Reads a file of notices, and holds one window of it at a time.
import io
import system
import ./encoding { is_checked, is_read_of }
import ./mentions { File, is_input }
import ./plain_text { is_plain_of }
import ./window { Window, margin }

pub type Buffer {
  bytes: List<u8> = [],
  offset: Size = 0,                    // Where the bytes begin in the file.
  pub readonly end: Size = 0,          // Where in the file the part to be sifted ends.
  pub readonly is_last: Bool = false,  // Whether the bytes reach the end of the file.
  pub readonly is_utf8: Bool = true,   // Whether they were UTF-8, before they were made plain.
}

// Whether its window is that part of the file and has its margin, and `is_utf8` is right about it.
pub spec fn Buffer.is_in(self, file: File) -> Bool {
  held = @window()
  held.is_in(file)
    and @end == held.offset + held.end
    and (held.end == 0 or held.offset + held.bytes.size >= min(@end + margin, file.bytes.size))
    and is_checked(@is_utf8, file.as_stored, held.offset, @end)
}

pub fn Buffer.new() -> Buffer { Buffer {} }

pub fn Buffer.window(self) -> Window {
  whole = Window.inside(@bytes, @offset, @is_last)
  Window { ..whole, end: @end - whole.offset }
}

// Reads the window for `from..to`, in a file of that size.
pub fn Buffer.read_part(edit self, input: io.File, size: Size, from: Size, to: Size) {
  require from < to <= size
  claim never uses files except [files.read]
  claim if succeeds { @end == to }
  claim every file: File {
    if succeeds and is_input(input.name, file, file.layout) and file.bytes.size == size {
      @is_in(file)
    }
  }

  offset = window.read_start_for(from)
  length = min(to + margin + encoding.overhang, size) - offset
  @bytes.truncate(length)
  @bytes.grow_to(length, 0)

  // A file that has become shorter mustn't pass for one that was read to its end.
  if input.read_at(offset, edit @bytes) < length { fail input.error(:busy) }
  @prepare(offset, is_last: offset + length == size)
  @end = to
}

// Waits for more of a stream, and reads all that has arrived. The window is to be sifted from where
// the last one ended.
pub fn Buffer.read_next(edit self, edit input: io.Reader) {
  proved require input.end == system.no_limit
  claim never uses files except [files.read]
  claim input.name == old input.name and input.end == old input.end
  claim every file: File {
    if succeeds and is_input(input.name, file, file.layout) and old @end <= file.bytes.size {
      @is_in(file) and (not @is_last or @end == file.bytes.size)
    }
  }

  offset = window.read_start_for(@end)
  input.skip(offset - input.position())
  kept = input.buffered().size
  is_last = input.fill(kept + 1) == kept
  @bytes.clear()
  @bytes.extend(input.buffered())
  @prepare(offset, is_last)
}

// Makes a window of the bytes that were just read.
fn Buffer.prepare(edit self, offset: Size, is_last: Bool) {
  claim (@offset, @is_last, @bytes.size) == (offset, is_last, old @bytes.size)
  claim every file: File {
    if is_read_of(old @bytes, offset, is_last, file.as_stored)
        and is_plain_of(file.bytes, file.as_stored) {
      @is_in(file)
    }
  }

  // The order matters. Plain text isn't UTF-8, so the check comes first. A character that the
  // window cuts has to be whole to be made plain, so the cut comes last.
  @is_utf8 = encoding.is_utf8_inside(@bytes, offset, is_last)
  plain_text.make_plain(edit @bytes)
  whole = Window.inside(@bytes, offset, is_last)
  (@offset, @end, @is_last) = (offset, whole.offset + whole.end, is_last)
}
