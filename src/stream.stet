// Sifts an input on one core, as it arrives.
import io
import system
import ./buffer { Buffer }
import ./docket { Docket }
import ./layout { Layout }
import ./listing { Listing }
import ./mentions { File, is_input }
import ./near { Search }
import ./report { Draft }
import ./rows
import ./sieve { Sieve }
import ./survey { Survey }

// Lists the input's matches, gives its windows to any search for near misses, and returns its
// survey.
pub fn sift(
  take input: io.Reader,
  layout: Layout,
  ours: Docket,
  edit search: Search?,
  edit list: Listing,
) -> Survey {
  proved require list.offered.is_empty() and list.listed.is_empty()
  proved require input.position() == 0 and input.end == system.no_limit
  claim never uses files except [files.read]

  // It prints the rows that it lists and nothing else, and those are exactly the file's, but for
  // any repeats that it was asked to leave out.
  claim if succeeds { io.printed() == rows.text_of(list.listed, list.file_name) }

  claim if (old list).leaves_out_repeats {
    rows.abridge(list.listed, list.offered)
  } else {
    list.listed == list.offered
  }

  claim every file: File {
    if succeeds and is_input(input.name, file, layout) {
      rows.are_complete(list.offered, file, ours) and result.is_of(file)
    }
  }

  var sieve = Sieve.new(layout), buffer = Buffer.new()
  var survey = Survey.new()
  proof rows.none_keep_up(sieve, ours)
  spec name = input.name
  loop {
    invariant buffer.end <= sieve.position and input.end == system.no_limit
    invariant io.printed() == rows.text_of(list.listed, list.file_name)

    // The survey has seen all that the sieve has.
    invariant survey.start == 0 and survey.position == sieve.position
    invariant every file: File {
      if is_input(name, file, layout) { survey.follows(file) }
    }

    invariant every file: File {
      if is_input(name, file, layout) { rows.keep_up(list.offered, sieve, 0, file, ours) }
    }

    spec before = sieve
    spec had = list.offered
    buffer.read_next(edit input)
    window = buffer.window()
    survey.look_at(buffer)
    draft = Draft.of(sieve.sift(window, ours), ours)
    list.add(draft, 0)
    proof rows.keep_up_with_window(had, draft, before, sieve, window, 0, ours)
    proof rows.keep_up_to_the_end(list.offered, sieve, 0, ours)
    if edit search is some(near_misses) { near_misses.sift(window, ours) }
    if buffer.is_last { return survey }
  }
}
