// Prints one file's matches, and counts them.
import io
import printf
import ./docket { Docket }
import ./report
import ./track { Findings }

pub data Tally { numbers_seen: Int = 0, certain: Int = 0, for_review: Int = 0 }

pub fn Tally.add(edit self, other: Tally) {
  @numbers_seen += other.numbers_seen
  @certain += other.certain
  @for_review += other.for_review
}

// This has its own type so that it's never taken for a file that couldn't be read.
pub data OutputLost { cause: io.Error }

pub fn print(text: [u8]) {
  io.write_stdout(text) catch cause { fail OutputLost { cause } }
}

pub type Listing { file_name: Text, pub readonly tally: Tally = Tally {} }

pub fn Listing.new(file_name: Str) -> Listing {
  Listing { file_name: printf.replace_control_chars(file_name) }
}

// `earlier_pages` came before the one that the findings call page 1.
pub fn Listing.add(edit self, findings: Findings, earlier_pages: Int, ours: Docket) {
  @tally.numbers_seen += findings.numbers_seen
  if findings.matches.is_empty() { return }

  var rows = List<u8>()
  for found in findings.matches {
    if found.verdict is :certain { @tally.certain += 1 } else { @tally.for_review += 1 }
    report.add_rows(edit rows, found, @file_name, earlier_pages, ours)
  }

  print(rows)
}
