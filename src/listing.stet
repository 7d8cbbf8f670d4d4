// Prints one file's matches, and counts them.
import io
import printf
import ./report { Draft, Tally }

// This has its own type so that it's never taken for a file that couldn't be read.
pub data OutputLost { cause: io.Error }

pub fn print(text: [u8]) {
  io.write_stdout(text) catch cause { fail OutputLost { cause } }
}

pub type Listing { file_name: Text, pub readonly tally: Tally = Tally {} }

pub fn Listing.new(file_name: Str) -> Listing {
  Listing { file_name: printf.replace_control_chars(file_name) }
}

// `earlier_pages` came before the one that the draft calls page 1.
pub fn Listing.add(edit self, draft: Draft, earlier_pages: Int) {
  @tally.add(draft.tally)
  if draft.size() > 0 { print(draft.fill_in(@file_name, earlier_pages)) }
}
