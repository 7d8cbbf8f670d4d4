// sieve DOCKET
import cli
import io
import system
import ./docket

// Checks a docket.
data Options {
  docket: cli.File,  // the firm's cases, with a number and any label on each line
}

Options is cli.Cli { docket as "DOCKET" }

fn main() -> u8 {
  options = cli.read<Options>("sieve") catch e { return cli.report(e) }
  contents = io.read(options.docket.path()) catch e { return io.report(2, "sieve: {e}") }
  ours = docket.parse(contents) catch e {
    return io.report(2, "sieve: {options.docket}: {system.unquoted_line(e.text())}")
  }

  Log.line("sieve: {ours.size()} cases")
  0
}
