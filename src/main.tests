// Runs the real main on a simulated machine. The tests that do so are in command/, by subject.
//
// Most call `run`. Those that compare whole results, byte for byte, call `run_command` itself.
import server/scenarios { run_command, write_file }
import ./fixtures

// The machine starts with our cases in the file `docket`.
pub fn with_tool(scene: fn()) {
  scenarios.run(main, autostart: false, files: [("docket", fixtures.docket_text)], scene)
}

pub data Output {
  rows: List<Text>,      // Those after the header, with bars for tabs.
  messages: List<Text>,  // The lines of standard error.
}

pub fn Output.lines(self) -> List<Text> { @rows + @messages }

// Runs the command, and expects that exit code. It first writes any `files` as a, b and so on, and
// adds their names to the arguments.
pub fn run(arguments: Str, files: [Text] = [], input: [u8] = [], exit_code: Int = 0) -> Output {
  var command = "{arguments}"
  for index, text in files {
    name = "abcdef"[index..index + 1]
    write_file("{name}", text)
    command.add(" {name}")
  }

  result = run_command(command, input: input)
  expect result.exit_code == exit_code
  Output {
    rows: result.stdout.lines()[1..].map(row => row.replace("\t", "|")),
    messages: result.stderr.lines().map(line => "{line}"),
  }
}
