// Dockets that are refused, or get a warning.
import random
import server/scenarios { CommandResult, run_command, write_file }
import ../damage
import ../main { run, with_tool }
import ../report

test "a docket that's missing or mistyped stops the run" with scenarios {
  with_tool(() => {
    expect run_command("x")
      == CommandResult { exit_code: 2, stderr: "sieve: \"x\": no such file or folder\n" }

    write_file("typo", "0012345.2026.104-68\n")
    expect run_command("typo") == CommandResult {
      exit_code: 2,
      stderr: "sieve: typo: line 1: the check digits don't match the rest of the number\n",
    }
  })
}

test "one mistyped line refuses the whole docket, and nothing is listed" with scenarios {
  with_tool(() => {
    write_file("docket", "0012345.2026.104-86 Silva\n1555088.2026.007-95 Lima\n")
    write_file("a", "Autos 0012345.2026.104-86 fim\n")
    expect run_command("docket a") == CommandResult {
      exit_code: 2,
      stderr: "sieve: docket: line 2: the check digits don't match the rest of the number\n",
    }
  })
}

test "a docket with only comments is refused" with scenarios {
  with_tool(() => {
    write_file("docket", "# Nothing yet\n\n# 0012345.2026.104-86 Silva\n")
    write_file("a", "Autos 0012345.2026.104-86 fim\n")
    expect run_command("docket a")
      == CommandResult { exit_code: 2, stderr: "sieve: docket: the docket has no cases\n" }
  })
}

test "a docket may mix its line ends, and list a case twice" with scenarios {
  with_tool(() => {
    write_file(
      "docket",
      "\u{FEFF}0012345.2026.104-86\t Silva   v. Fone \r\n\r\n  0481907.2025.031-32\r0012345.2026.104-86 Ana, ver 1555088.2026.007-59",
    )
    write_file(
      "a",
      "Autos 0012345.2026.104-86 fim\n\u{C}Diário\nVer 1555088.2026.007-59 e 0481907.2025.031-32\n",
    )
    expect run("docket a").lines() == [
      "certain|0012345.2026.104-86|Silva v. Fone; Ana, ver 1555088.2026.007-59|a|1|exact|…Autos [0012345.2026.104-86] fim Diário Ver 1555088.2026.007-59 e 0481907.…",
      "certain|0481907.2025.031-32||a|2|exact|…6.104-86 fim Diário Ver 1555088.2026.007-59 e [0481907.2025.031-32] …",
      "sieve: docket: line 4: 1555088.2026.007-59 is only in a label, and isn't searched for",
      "sieve: 2 certain, 0 for review, 3 seen",
    ]
  })
}

test "a number that's only in a label gets a warning" with scenarios {
  with_tool(() => {
    write_file("joined", "# Ours\n0012345.2026.104-86 Silva0481907.2025.031-32 Souza\n")
    expect run_command("joined", input: "Autos 0481907.2025.031-32") == CommandResult {
      stdout: report.header,
      stderr: "sieve: joined: line 2: 0481907.2025.031-32 is only in a label, and isn't searched for\n"
        + "sieve: 0 certain, 0 for review, 1 seen\n",
    }
  })
}

test "a case that's joined to a comment gets a warning, and a retired one doesn't" with scenarios {
  with_tool(() => {
    write_file(
      "joined",
      "1555088.2026.007-59 Lima\n# 0481907.2025.031-32 Souza\n# end of list0012345.2026.104-86 Silva\n",
    )
    expect run_command("joined", input: "Autos 0012345.2026.104-86 fim\n") == CommandResult {
      stdout: report.header,
      stderr: "sieve: joined: line 3: 0012345.2026.104-86 is only in a comment, and isn't searched for\n"
        + "sieve: 0 certain, 0 for review, 1 seen\n",
    }
  })
}

const separators: List<Text> = [
  "\n",
  "\r\n",
  "\r",
  "",
  " ",
  "\t",
  "; ",
  "\u{B}",
  "\u{C}",
  "\u{2028}",
]

const short_labels: List<Text> = [" Ana", " Rui v. Sul-Norte", " 2026-1", " -", "\t"]

test "whatever parts a docket's cases, each is searched for or else named in a warning" (seed: u32)
    with scenarios {
  var rng = random.new(seed), contents = ""
  cases = List.filled_by(5, _ => damage.numbers[rng.below(damage.numbers.size)])
  for number in cases {
    contents.add(number + short_labels[rng.below(short_labels.size)])
    contents.add(separators[rng.below(separators.size)])
  }

  with_tool(() => {
    write_file("cases", contents)
    result = run_command("cases", input: damage.numbers.join(" e "))
    expect result.exit_code == 0
    for number in cases {
      expect result.stdout.contains("certain\t{number}") != result.stderr.contains(number)
    }
  })
}

const retirements: List<Text> = ["#", "# ", " \t#\t  ", "#\u{A0}", "# \u{2009}"]
const comments: List<Text> = ["# end", "#-", "## ", "# #", "# 2026 ", "#\u{C}", "#\u{2028}", "# à"]

test "a number in a comment is named unless it's retired there, or searched for" (seed: u32)
    with scenarios {
  var rng = random.new(seed), contents = "{damage.numbers[0]}\n", warnings = ""
  for line in 2..8 {
    is_retired = rng.below(2) == 0
    starts = if is_retired { retirements } else { comments }
    contents.add(starts[rng.below(starts.size)])
    for index in 0..rng.below(3) {
      number = damage.numbers[rng.below(damage.numbers.size)]
      contents.add(number + short_labels[rng.below(short_labels.size)])
      if number != damage.numbers[0] and not (is_retired and index == 0) {
        warnings.add(
          "sieve: cases: line {line}: {number} is only in a comment, and isn't searched for\n"
        )
      }
    }

    contents.add("\n")
  }

  with_tool(() => {
    write_file("cases", contents)
    result = run_command("cases", input: damage.numbers.join(" e "))
    expect result.exit_code == 0
    expect result.stderr == warnings + "sieve: 1 certain, 0 for review, 4 seen\n"
  })
}
