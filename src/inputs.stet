// Opens a file of notices, chooses how to sift it, and fails if its rows can't be trusted.
import io
import ./docket { Docket }
import ./layout { Layout }
import ./listing { Listing }
import ./mentions { File, is_input }
import ./near { Search }
import ./rows
import ./spans
import ./stream
import ./survey { Survey, is_text }

// A shorter file is sifted in less time than it takes to start the other cores.
const shortest_shared_file = 1024 * 1024

// What's the same for every input of a run.
pub data Settings {
  ours: read Docket,
  layout: Layout,
  lists_near: Bool,
  leaves_out_repeats: Bool,
  output: io.Stat?,  // The file that the list goes to.
}

// An input that the list is being written to. Its rows would be taken for notices.
pub type IsOutput {}

// Returns none if the list goes to a pipe or a terminal, or if the system won't say where it goes.
pub fn output_file() -> io.Stat? {
  output = try (io.stat("/dev/stdout") catch _ { none })
  if output.kind is :file { output } else { none }
}

// With no path, it sifts standard input. One that isn't text is sifted too, and then fails.
pub fn sift(path: Path?, settings: Settings, edit search: Search?, edit list: Listing) -> Survey {
  proved require list.offered.is_empty() and list.listed.is_empty()
  claim never uses files except [files.read]

  // Whichever way the input went, this is its survey, and that found no flaw.
  claim if succeeds { result.flaw() is none }
  claim if succeeds {
    (any stream.sift returned survey { survey == result })
      or any spans.sift returned survey { survey == result }
  }

  // So a file of any size only passes if it's text, and has had all its rows.
  claim every file: File {
    if succeeds and path is some(named) and is_input(named.display(), file, settings.layout) {
      is_text(file) and result.is_of(file) and rows.are_complete(list.offered, file, settings.ours)
    }
  }

  opened = if path is some(named) { io.open(named) } else { io.open_stdin() }
  survey = if opened is some(file) {
    sift_open_file(file, settings, edit search, edit list)
  } else {
    stream.sift(io.stdin(), settings.layout, settings.ours, edit search, edit list)
  }

  if survey.flaw() is some(flaw) { fail flaw }
  survey
}

fn sift_open_file(
  file: io.File,
  settings: Settings,
  edit search: Search?,
  edit list: Listing,
) -> Survey {
  proved require list.offered.is_empty() and list.listed.is_empty()
  claim every whole: File {
    if succeeds and is_input(file.name, whole, settings.layout) {
      result.is_of(whole) and rows.are_complete(list.offered, whole, settings.ours)
    }
  }

  at_first = file.stat()
  if settings.output is some(written) and written.is_same_file(at_first) { fail IsOutput {} }

  // The search for near misses takes a file in order, so it isn't shared among the cores.
  input = file.reader()
  is_large = input.size() is some(size) and size >= shortest_shared_file
  survey = if is_large and search is none {
    spans.sift(file, file.size(), settings.layout, settings.ours, edit list)
  } else {
    stream.sift(input, settings.layout, settings.ours, edit search, edit list)
  }

  // The reads may have seen part of one version and part of another, or stopped at an earlier end.
  if at_first.kind is :file and file.stat() != at_first { fail file.error(:changed) }
  survey
}
