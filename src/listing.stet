// Prints one file's matches, and counts them.
import io
import printf
import ./cells
import ./docket { Docket }
import ./misses { Miss }
import ./repeats { Recent }
import ./report { Draft }
import ./rows { Row }

// This has its own type so that it's never taken for a file that couldn't be read.
pub data OutputLost { cause: io.Error }

pub fn print_header() { print(report.header) }

fn print(text: [u8]) {
  io.write_stdout(text) catch cause { fail OutputLost { cause } }
}

pub data Tally {
  numbers_seen: Int = 0,
  certain: Int = 0,
  for_review: Int = 0,
  near: Int = 0,
  left_out: Int = 0,
}

pub fn Tally.add(edit self, other: Tally) {
  @numbers_seen += other.numbers_seen
  @certain += other.certain
  @for_review += other.for_review
  @near += other.near
  @left_out += other.left_out
}

pub type Listing {
  pub readonly file_name: Text,
  pub readonly leaves_out_repeats: Bool,
  recent: Recent = Recent.new(),
  pub readonly tally: Tally = Tally {},
  pub readonly listed: ProofOnly<List<Row>> = proof_only([]),
}
  claim cells.is_cell(@file_name.bytes)

pub fn Listing.new(file_name: Str, leaves_out_repeats: Bool = false) -> Listing {
  claim result.listed.is_empty()

  Listing { file_name: printf.replace_control_chars(file_name), leaves_out_repeats }
}

// `earlier_pages` came before the one that the draft calls page 1.
pub fn Listing.add(edit self, draft: Draft, earlier_pages: Int) {
  claim @file_name == old @file_name and @listed == old @listed + draft.rows(earlier_pages)
  claim if succeeds {
    io.printed() == rows.text_of(draft.rows(earlier_pages), @file_name.bytes)
  }

  var text = List<u8>()
  text.reserve(draft.size() + draft.entries.size * (@file_name.size + 8))
  for entry in draft.entries {
    if @leaves_out_repeats {
      numbers = draft.numbers_of(entry)
      pages = (earlier_pages + entry.first_page, earlier_pages + entry.last_page)
      if @recent.is_repeat(numbers, pages, entry.is_certain) {
        @tally.left_out += 1
        continue
      }

      @recent.add(numbers, pages, entry.is_certain)
    }

    if entry.is_certain { @tally.certain += 1 } else { @tally.for_review += 1 }
    draft.fill_in(edit text, entry, @file_name, earlier_pages)
  }

  @tally.numbers_seen += draft.numbers_seen
  @listed = proof_only(@listed + draft.rows(earlier_pages))
  if not text.is_empty() { print(text) }
}

pub fn Listing.add_misses(edit self, found: [Miss], ours: Docket) {
  // It prints a row for each miss, and nothing that could pass for a certain or a review row.
  claim if succeeds { print.calls.size == found.size }
  claim before print(text) {
    any miss in found { rows.is_near_row(text, miss.number) }
  }

  @tally.near += found.size
  for miss in found { print(report.near_row(miss, @file_name, ours)) }
}
