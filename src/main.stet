// sieve [--near] [--once] [--heading-lines N] [--footer-lines N] DOCKET [FILE...]
import cli
import io
import system
import ./case_number
import ./docket { Docket }
import ./inputs { IsOutput, Settings }
import ./layout { Layout }
import ./listing { Listing, Tally }
import ./near { Search }
import ./survey { Flaw, Survey }

// Finds the docket's case numbers in the text of scanned notices.
data Options {
  docket: cli.File,             // the firm's cases, with a number and any label on each line
  files: List<cli.FileOrDash>,  // the notices, or standard input if there are none
  heading_lines: Size = 1,      // how many lines of heading follow each form feed
  footer_lines: Size = 0,       // how many lines of footer come before each form feed
  near: Bool,                   // also list text that is one fault away from one of our cases
  once: Bool,                   // leave out a page's repeats of a case, unless one is more certain
}

Options is cli.Cli { docket as "DOCKET", files as "FILE" }

// Nothing else can print what looks like a row.
claim never uses Stdout except [
  listing.print_header,
  Listing.add,
  Listing.add_misses,
  cli.read,
  cli.report,
]

// Notices are only ever sifted against a docket that was accepted.
claim before sift_all(_, ours) {
  last docket.parse returned parsed and identical(parsed, ours)
}

// A file fails if it can't be read, isn't text, changes during the run or is the list itself.
type Summary { tally: Tally = Tally {}, failed_files: Int = 0 }

fn warn_of_damage(name: Str, survey: Survey) {
  claim Log.line.calls.size == Int(survey.first_blank_page is not none) + Int(not survey.is_utf8)

  if survey.first_blank_page is some(first) {
    Log.line("sieve: {name}: blank pages: {survey.blank_pages} (the first is page {first})")
  }

  if not survey.is_utf8 {
    Log.line("sieve: {name}: it isn't UTF-8, so some numbers may be missed")
  }
}

// A file that fails is reported, and doesn't keep the others from being sifted.
fn sift_file(path: Path?, name: Str, settings: Settings, edit summary: Summary) {
  claim inputs.sift(path, settings) called
  claim after inputs.sift returned survey { warn_of_damage(name, survey) called }
  claim if succeeds {
    summary.failed_files == old summary.failed_files + Int(inputs.sift failed _)
  }

  var list = Listing.new(name, settings.leaves_out_repeats)
  var search = if settings.lists_near { Search.new(settings.layout) } else { none }
  has_passed = {
    survey = inputs.sift(path, settings, edit search, edit list)
    warn_of_damage(name, survey)
    true
  } catch e {
    match e {
      io.Error(cause) => Log.line("sieve: {cause}")
      Flaw(flaw) => Log.line("sieve: {name}: {flaw.message}")
      IsOutput(_) => Log.line("sieve: {name}: the list is being written to it")
      listing.OutputLost(lost) => fail lost
    }

    summary.failed_files += 1
    false
  }

  if take search is some(near_misses) { list.add_misses(near_misses.finish(), settings.ours) }

  // It may be a quiet day, or a scan that came out as nonsense.
  if has_passed and list.tally.numbers_seen == 0 and list.tally.near == 0 {
    Log.line("sieve: {name}: it has no case numbers at all")
  }

  summary.tally.add(list.tally)
}

fn sift_all(options: Options, ours: Docket) -> Summary {
  claim if succeeds { sift_file.calls.size == max(options.files.size, 1) }
  claim if succeeds and result.failed_files == 0 { inputs.sift never failed }

  settings = Settings {
    ours,
    layout: Layout { heading_lines: options.heading_lines, footer_lines: options.footer_lines },
    lists_near: options.near,
    leaves_out_repeats: options.once,
    output: inputs.output_file(),
  }

  var summary = Summary {}
  listing.print_header()
  if options.files.is_empty() { sift_file(none, "-", settings, edit summary) }
  for file in options.files { sift_file(file.path(), file.text(), settings, edit summary) }

  summary
}

fn warn_of_citations(name: Str, ours: Docket) {
  for citation in ours.unlisted_citations() {
    number = case_number.spell(citation.number).utf8_lossy()
    Log.line(
      "sieve: {name}: line {citation.line_number}: {number} is only in a {citation.found_in.name}, and isn't searched for"
    )
  }
}

fn print_summary(tally: Tally, options: Options) {
  var figures = "{tally.certain} certain, {tally.for_review} for review"
  if options.near { figures.add(", {tally.near} near") }
  if options.once { figures.add(", {tally.left_out} left out") }
  Log.line("sieve: {system.unquoted_line(figures)}, {tally.numbers_seen} seen")
}

fn main() -> u8 {
  // Exit code 0 means that the docket was accepted and every input was text and was sifted to its
  // end, unless only help was asked for.
  claim if result == 0 {
    cli.read failed _ or (sift_all returned _ and inputs.sift never failed)
  }

  options = cli.read<Options>("sieve") catch e { return cli.report(e) }
  contents = io.read(options.docket.path()) catch e { return io.report(2, "sieve: {e}") }
  ours = docket.parse(contents) catch e {
    return io.report(2, "sieve: {options.docket}: {system.unquoted_line(e.text())}")
  }

  warn_of_citations(options.docket.text(), ours)
  Summary { tally, failed_files } = sift_all(options, ours) catch e {
    return io.report(3, "sieve: the list is incomplete: {e.cause}")
  }

  print_summary(tally, options)
  if failed_files == 0 { return 0 }
  io.report(1, "sieve: the list is incomplete: {failed_files} of the files couldn't be read")
}
