// The part of a file that's in memory.
import ./encoding { overhang }
import ./mentions { File }

// How many bytes a window has on each side of those to be sifted, unless the file ends first. They
// give a match its context, and let vector code look around a mark.
pub const margin = 128

pub data Window {
  bytes: [u8],
  offset: Size,  // Where the bytes begin in the file.
  end: Size,     // The bytes from here on are only there to be looked at.
} where end <= bytes.size

// Whether its bytes are that part of the file.
pub spec fn Window.is_in(self, file: File) -> Bool {
  @offset + @bytes.size <= file.bytes.size
    and every at, byte in @bytes { file.bytes[@offset + at] == byte }
}

// Returns the window for some bytes that more will follow, unless `is_last`.
pub fn Window.new(bytes: [u8], offset: Size, is_last: Bool) -> Window {
  Window { bytes, offset, end: if is_last { bytes.size } else { max(bytes.size - margin, 0) } }
}

// Returns where a window has to begin, if it's to be sifted from `position`.
pub fn start_for(position: Size) -> Size { max(position - margin, 0) }

// Returns where a read has to begin, for that window to be inside it.
pub fn read_start_for(position: Size) -> Size { max(start_for(position) - overhang, 0) }

// Returns the window in some bytes that were read and then made plain. It leaves out each end that
// isn't the file's, since the read may have cut a character there.
pub fn Window.inside(plain: [u8], offset: Size, is_last: Bool) -> Window {
  from = if offset == 0 { 0 } else { overhang }
  to = if is_last { plain.size } else { max(plain.size - overhang, from) }
  Window.new(plain[from..to], offset + from, is_last)
}
