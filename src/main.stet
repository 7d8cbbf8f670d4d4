// sieve [--heading-lines N] DOCKET [FILE...]
import cli
import io
import printf
import system
import ./docket { Docket }
import ./report
import ./sieve { Sieve }
import ./track { Findings }
import ./window { Window }

// Finds the docket's case numbers in the text of scanned notices.
data Options {
  docket: cli.File,             // the firm's cases, with a number and any label on each line
  files: List<cli.FileOrDash>,  // the notices, or standard input if there are none
  heading_lines: Size = 1,      // how many lines of heading follow each form feed
}

Options is cli.Cli { docket as "DOCKET", files as "FILE" }

type Tally { numbers_seen: Int = 0, certain: Int = 0, for_review: Int = 0, unread_files: Int = 0 }

// This has its own type so that it's never taken for a file that couldn't be read.
type OutputLost { cause: io.Error }

fn print(text: [u8]) {
  io.write_stdout(text) catch cause { fail OutputLost { cause } }
}

fn print_findings(findings: Findings, name: Str, ours: Docket, edit tally: Tally) {
  tally.numbers_seen += findings.numbers_seen
  if findings.matches.is_empty() { return }

  shown_name = printf.replace_control_chars(name)
  var rows = List<u8>()
  for found in findings.matches {
    if found.verdict is :certain { tally.certain += 1 } else { tally.for_review += 1 }
    report.add_rows(edit rows, found, shown_name, ours)
  }

  print(rows)
}

// Sifts the input as it arrives, in the reader's own buffer.
fn sift_stream(
  take input: io.Reader,
  heading_lines: Size,
  name: Str,
  ours: Docket,
  edit tally: Tally,
) {
  var sieve = Sieve.new(heading_lines), offset: Size = 0
  loop {
    kept = input.buffered().size
    is_last = input.fill(kept + 1) == kept
    var findings = Findings {}
    sieve.sift(Window.new(input.buffered(), offset, is_last), ours, edit findings)
    print_findings(findings, name, ours, edit tally)
    if is_last { return }

    next_offset = window.start_for(sieve.position)
    input.skip(next_offset - offset)
    offset = next_offset
  }
}

// A file that can't be read is reported, and doesn't keep the others from being sifted.
fn sift_file(path: Path?, name: Str, heading_lines: Size, ours: Docket, edit tally: Tally) {
  seen_earlier = tally.numbers_seen
  sift_stream(io.reader_or_stdin(path), heading_lines, name, ours, edit tally) catch io.Error(e) {
    Log.line("sieve: {e}")
    tally.unread_files += 1
    return
  }

  // This is what a PDF or a picture looks like, if it's given in place of its text.
  if tally.numbers_seen == seen_earlier { Log.line("sieve: {name}: it has no case numbers at all") }
}

fn sift_all(options: Options, ours: Docket) -> Tally {
  var tally = Tally {}
  print(report.header)
  if options.files.is_empty() {
    sift_file(none, "-", options.heading_lines, ours, edit tally)
  }

  for file in options.files {
    sift_file(file.path(), file.text(), options.heading_lines, ours, edit tally)
  }

  tally
}

fn main() -> u8 {
  options = cli.read<Options>("sieve") catch e { return cli.report(e) }
  contents = io.read(options.docket.path()) catch e { return io.report(2, "sieve: {e}") }
  ours = docket.parse(contents) catch e {
    return io.report(2, "sieve: {options.docket}: {system.unquoted_line(e.text())}")
  }

  tally = sift_all(options, ours) catch e {
    return io.report(3, "sieve: the list is incomplete: {e.cause}")
  }

  Log.line(
    "sieve: {tally.certain} certain, {tally.for_review} for review, {tally.numbers_seen} seen"
  )
  if tally.unread_files == 0 { return 0 }
  io.report(1, "sieve: the list is incomplete: {tally.unread_files} of the files couldn't be read")
}
