// sieve [--near] [--once] [--heading-lines N] [--footer-lines N] DOCKET [FILE...]
import cli
import io
import system
import ./buffer { Buffer }
import ./case_number
import ./docket { Docket }
import ./layout { Layout }
import ./listing { Listing, Tally }
import ./mentions { File, is_input }
import ./near { Search }
import ./report { Draft }
import ./rows
import ./sieve { Sieve }
import ./spans
import ./survey { Flaw, Survey }

// Finds the docket's case numbers in the text of scanned notices.
data Options {
  docket: cli.File,             // the firm's cases, with a number and any label on each line
  files: List<cli.FileOrDash>,  // the notices, or standard input if there are none
  heading_lines: Size = 1,      // how many lines of heading follow each form feed
  footer_lines: Size = 0,       // how many lines of footer come before each form feed
  near: Bool,                   // also list text that is one fault away from one of our cases
  once: Bool,                   // leave out a page's repeats of a case, unless one is more certain
}

Options is cli.Cli { docket as "DOCKET", files as "FILE" }

// Nothing else can print what looks like a row.
claim never uses Stdout except [
  listing.print_header,
  Listing.add,
  Listing.add_misses,
  cli.read,
  cli.report,
]

// Notices are only ever sifted against a docket that was accepted.
claim before sift_all(_, ours) {
  last docket.parse returned parsed and identical(parsed, ours)
}

// A shorter file is sifted in less time than it takes to start the other cores.
const shortest_shared_file = 1024 * 1024

type Summary { tally: Tally = Tally {}, unread_files: Int = 0 }

// Sifts the input as it arrives. Returns its survey.
fn sift_stream(
  take input: io.Reader,
  layout: Layout,
  ours: Docket,
  edit search: Search?,
  edit list: Listing,
) -> Survey {
  proved require list.offered.is_empty() and list.listed.is_empty()
  proved require input.position() == 0 and input.end == system.no_limit
  claim never uses files except [files.read]

  // It prints the rows that it lists and nothing else, and those are exactly the file's, but for
  // any repeats that it was asked to leave out.
  claim if succeeds {
    io.printed() == rows.text_of(list.listed, list.file_name.bytes)
  }

  claim if (old list).leaves_out_repeats {
    rows.abridge(list.listed, list.offered)
  } else {
    list.listed == list.offered
  }

  claim every file: File {
    if succeeds and is_input(input.name, file, layout) {
      rows.are_complete(list.offered, file, ours) and result.is_of(file)
    }
  }

  var sieve = Sieve.new(layout), buffer = Buffer.new()
  var survey = Survey.new()
  proof rows.none_keep_up(sieve, ours)
  spec name = input.name
  loop {
    invariant input.name == name and list.file_name == (old list).file_name
    invariant list.leaves_out_repeats == (old list).leaves_out_repeats
    invariant buffer.end <= sieve.position and input.end == system.no_limit
    invariant io.printed() == rows.text_of(list.listed, list.file_name.bytes)

    // The survey has seen all that the sieve has.
    invariant survey.start == 0 and survey.position == sieve.position
    invariant every file: File {
      if is_input(name, file, layout) { survey.follows(file) }
    }

    invariant every file: File {
      if is_input(name, file, layout) { rows.keep_up(list.offered, sieve, 0, file, ours) }
    }

    spec before = sieve
    spec had = list.offered
    buffer.read_next(edit input)
    buffered = buffer.window()
    survey.look_at(buffer)
    draft = Draft.of(sieve.sift(buffered, ours), ours)
    list.add(draft, 0)
    proof rows.keep_up_with_window(had, draft, before, sieve, buffered, 0, ours)
    proof rows.keep_up_to_the_end(list.offered, sieve, 0, ours)
    if edit search is some(near_misses) { near_misses.sift(buffered, ours) }
    if buffer.is_last { return survey }
  }
}

// An input that the list is being written to. Its rows would be taken for notices.
type IsOutput {}

// Returns none if the list goes to a pipe or a terminal, or if the system won't say where it goes.
fn output_file() -> io.Stat? {
  output = try (io.stat("/dev/stdout") catch _ { none })
  if output.kind is :file { output } else { none }
}

fn sift_input(
  path: Path?,
  layout: Layout,
  ours: Docket,
  output: io.Stat?,
  edit search: Search?,
  edit list: Listing,
) -> Survey {
  proved require list.offered.is_empty() and list.listed.is_empty()

  claim if succeeds {
    result.flaw() is none
      and ((any sift_stream returned survey { survey == result })
        or (any spans.sift returned survey { survey == result }))
  }

  opened = if path is some(named) { io.open(named) } else { io.open_stdin() }
  file = take opened else {
    survey = sift_stream(io.stdin(), layout, ours, edit search, edit list)
    if survey.flaw() is some(flaw) { fail flaw }
    return survey
  }

  at_first = file.stat()
  if output is some(written) and written.is_same_file(at_first) { fail IsOutput {} }

  // The search for near misses takes a file in order, so it isn't shared among the cores.
  input = file.reader()
  survey = if search is none and input.size() is some(size) and size >= shortest_shared_file {
    spans.sift(file, size, layout, ours, edit list)
  } else {
    sift_stream(input, layout, ours, edit search, edit list)
  }

  // The reads may have seen part of one version and part of another, or stopped at an earlier end.
  if at_first.kind is :file and file.stat() != at_first { fail file.error(:changed) }
  if survey.flaw() is some(flaw) { fail flaw }
  survey
}

fn warn_of_damage(name: Str, survey: Survey) {
  claim Log.line.calls.size == Int(survey.first_blank_page is not none) + Int(not survey.is_utf8)

  if survey.first_blank_page is some(first) {
    Log.line("sieve: {name}: blank pages: {survey.blank_pages} (the first is page {first})")
  }

  if not survey.is_utf8 {
    Log.line("sieve: {name}: it isn't UTF-8, so some numbers may be missed")
  }
}

// A file that can't be read is reported, and doesn't keep the others from being sifted.
fn sift_file(
  path: Path?,
  name: Str,
  layout: Layout,
  options: Options,
  ours: Docket,
  output: io.Stat?,
  edit summary: Summary,
) {
  claim sift_input(path, layout) called
  claim after sift_input returned survey { warn_of_damage(name, survey) called }
  claim if succeeds {
    summary.unread_files == old summary.unread_files + Int(sift_input failed _)
  }

  var list = Listing.new(name, leaves_out_repeats: options.once)
  var search = if options.near { Search.new(layout) } else { none }
  is_read = {
    survey = sift_input(path, layout, ours, output, edit search, edit list)
    warn_of_damage(name, survey)
    true
  } catch e {
    match e {
      io.Error(cause) => Log.line("sieve: {cause}")
      Flaw(flaw) => Log.line("sieve: {name}: {flaw.message}")
      IsOutput(_) => Log.line("sieve: {name}: the list is being written to it")
      listing.OutputLost(lost) => fail lost
    }

    summary.unread_files += 1
    false
  }

  if take search is some(near_misses) { list.add_misses(near_misses.finish(), ours) }

  // It may be a quiet day, or a scan that came out as nonsense.
  if is_read and list.tally.numbers_seen == 0 and list.tally.near == 0 {
    Log.line("sieve: {name}: it has no case numbers at all")
  }

  summary.tally.add(list.tally)
}

fn sift_all(options: Options, ours: Docket) -> Summary {
  claim if succeeds { sift_file.calls.size == max(options.files.size, 1) }
  claim if succeeds and result.unread_files == 0 { sift_input never failed }

  var summary = Summary {}
  layout = Layout { heading_lines: options.heading_lines, footer_lines: options.footer_lines }
  output = output_file()
  listing.print_header()
  if options.files.is_empty() {
    sift_file(none, "-", layout, options, ours, output, edit summary)
  }

  for file in options.files {
    sift_file(file.path(), file.text(), layout, options, ours, output, edit summary)
  }

  summary
}

fn warn_of_citations(name: Str, ours: Docket) {
  for citation in ours.unlisted_citations() {
    number = case_number.spell(citation.number).utf8_lossy()
    Log.line(
      "sieve: {name}: line {citation.line_number}: {number} is only in a {citation.place.name}, and isn't searched for"
    )
  }
}

fn print_summary(tally: Tally, options: Options) {
  var figures = "{tally.certain} certain, {tally.for_review} for review"
  if options.near { figures.add(", {tally.near} near") }
  if options.once { figures.add(", {tally.left_out} left out") }
  Log.line("sieve: {system.unquoted_line(figures)}, {tally.numbers_seen} seen")
}

fn main() -> u8 {
  // Exit code 0 means that the docket was accepted and every input was text and was sifted to its
  // end, unless only help was asked for.
  claim if result == 0 {
    cli.read failed _ or (sift_all returned _ and sift_input never failed)
  }

  options = cli.read<Options>("sieve") catch e { return cli.report(e) }
  contents = io.read(options.docket.path()) catch e { return io.report(2, "sieve: {e}") }
  ours = docket.parse(contents) catch e {
    return io.report(2, "sieve: {options.docket}: {system.unquoted_line(e.text())}")
  }

  warn_of_citations(options.docket.text(), ours)
  Summary { tally, unread_files } = sift_all(options, ours) catch e {
    return io.report(3, "sieve: the list is incomplete: {e.cause}")
  }

  print_summary(tally, options)
  if unread_files == 0 { return 0 }
  io.report(1, "sieve: the list is incomplete: {unread_files} of the files couldn't be read")
}
