// These tests run the real main on a simulated machine.
import server/scenarios { CommandResult, run_command, write_file }

fn with_tool(scene: fn()) {
  docket_file = "0012345.2026.104-86 Silva v. Fone\n0481907.2025.031-32\n"
  scenarios.run(main, autostart: false, files: [("docket", docket_file)], scene)
}

test "a good docket is accepted" with scenarios {
  with_tool(() => {
    expect run_command("docket") == CommandResult { stderr: "sieve: 2 cases\n" }
  })
}

test "a docket that's missing or mistyped stops the run" with scenarios {
  with_tool(() => {
    expect run_command("x")
      == CommandResult { exit_code: 2, stderr: "sieve: \"x\": no such file or folder\n" }

    write_file("typo", "0012345.2026.104-68\n")
    expect run_command("typo") == CommandResult {
      exit_code: 2,
      stderr: "sieve: typo: line 1: the check digits don't match the rest of the number\n",
    }
  })
}
