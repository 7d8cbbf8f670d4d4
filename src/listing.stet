// Prints one file's matches, and counts them.
import io
import ./cells
import ./docket { Docket }
import ./misses { Miss }
import ./repeats { Recent }
import ./report { Draft, Entry }
import ./rows { Row }

// This has its own type so that it's never taken for a file that couldn't be read.
pub data OutputLost { cause: io.Error }

pub fn print_header() { print(report.header) }

fn print(text: [u8]) {
  io.write_stdout(text) catch cause { fail OutputLost { cause } }
}

pub data Tally {
  numbers_seen: Int = 0,
  certain: Int = 0,
  for_review: Int = 0,
  near: Int = 0,
  left_out: Int = 0,
}

pub fn Tally.add(edit self, other: Tally) {
  @numbers_seen += other.numbers_seen
  @certain += other.certain
  @for_review += other.for_review
  @near += other.near
  @left_out += other.left_out
}

pub type Listing {
  pub readonly file_name: List<u8>,
  pub readonly leaves_out_repeats: Bool,
  recent: Recent = Recent.new(),
  pub readonly tally: Tally = Tally {},
  pub readonly offered: ProofOnly<List<Row>> = proof_only([]),  // These include any repeats.
  pub readonly listed: ProofOnly<List<Row>> = proof_only([]),
}
  claim cells.is_cell(@file_name)
  claim @file_name == "-".bytes or not cells.is_misread(@file_name)
  claim rows.abridge(@listed, @offered) and (@leaves_out_repeats or @listed == @offered)
  claim @recent.is_from(@listed)

pub fn Listing.new(file_name: Str, leaves_out_repeats: Bool = false) -> Listing {
  claim result.offered.is_empty() and result.listed.is_empty()
  claim result.leaves_out_repeats == leaves_out_repeats

  Listing { file_name: cells.for_file(file_name), leaves_out_repeats }
}

// `earlier_pages` came before the one that the draft calls page 1.
pub fn Listing.add(edit self, draft: Draft, earlier_pages: Int) {
  claim @file_name == old @file_name and @leaves_out_repeats == old @leaves_out_repeats
  claim @offered == old @offered + draft.rows(earlier_pages) and (old @listed).is_prefix_of(@listed)
  claim if succeeds {
    io.printed() == rows.text_of(@listed[(old @listed).size..], @file_name)
  }

  spec all = draft.rows(earlier_pages)
  var text = List<u8>()
  text.reserve(draft.size() + draft.entries.size * (@file_name.size + 8))
  for done, entry in draft.entries {
    invariant @offered == old @offered + all[..report.rows_in(draft.entries, done)]
    invariant (old @listed).is_prefix_of(@listed)
      and text == rows.text_of(@listed[(old @listed).size..], @file_name)

    spec before = @listed
    spec own = all[entry.from..entry.to]
    @add_entry(edit text, draft, entry, earlier_pages)
    prove (before + own)[(old @listed).size..] == before[(old @listed).size..] + own
  }

  @tally.numbers_seen += draft.numbers_seen
  if not text.is_empty() { print(text) }
}

// Counts one of the draft's matches, and adds its rows to the text unless it's left out.
inline fn Listing.add_entry(
  edit self,
  edit text: List<u8>,
  draft: Draft,
  entry: Entry,
  earlier_pages: Int,
) {
  proved require draft.entries.has(entry)

  spec own = draft.rows(earlier_pages)[entry.from..entry.to]
  claim @file_name == old @file_name and @leaves_out_repeats == old @leaves_out_repeats
  claim @offered == old @offered + own
  claim (@listed == old @listed and text == old text)
    or (@listed == old @listed + own and text == old text + rows.text_of(own, @file_name))

  proof report.entry_is_for_rows(draft, entry, earlier_pages)
  if @leaves_out_repeats {
    numbers = draft.numbers_of(entry)
    pages = entry.pages(earlier_pages)
    if @recent.is_repeat(numbers, pages, entry.is_certain) {
      proof rows.match_is_left_out(@listed, @offered, own, pages)
      @offered = proof_only(@offered + own)
      @tally.left_out += 1
      return
    }

    prove @recent.is_from(@listed + own)
    prove every number in numbers { rows.have(@listed + own, number, pages, entry.is_certain) }
    @recent.add(numbers, pages, entry.is_certain)
    prove @recent.is_from(@listed + own)
  }

  if entry.is_certain { @tally.certain += 1 } else { @tally.for_review += 1 }
  draft.fill_in(edit text, entry, @file_name, earlier_pages)
  proof rows.match_is_kept(@listed, @offered, own)
  (@offered, @listed) = (proof_only(@offered + own), proof_only(@listed + own))
}

pub fn Listing.add_misses(edit self, found: [Miss], ours: Docket) {
  // It prints a row for each miss, and nothing that could pass for a certain or a review row.
  claim if succeeds { print.calls.size == found.size }
  claim before print(text) {
    any miss in found { rows.is_near_row(text, miss.number) }
  }

  @tally.near += found.size
  for miss in found { print(report.near_row(miss, @file_name, ours)) }
}
