// These tests run the real main on a simulated machine.
import random
import shlex
import server/scenarios { CommandResult, run_command, write_file }
import ./damage
import ./fixtures
import ./model
import ./near_model

// The machine starts with our cases in the file `docket`.
pub fn with_tool(scene: fn()) {
  scenarios.run(main, autostart: false, files: [("docket", fixtures.docket_text)], scene)
}

pub data Output {
  rows: List<Text>,      // Those after the header, with bars for tabs.
  messages: List<Text>,  // The lines of standard error.
}

pub fn Output.lines(self) -> List<Text> { @rows + @messages }

// Runs the command, and expects that exit code. It first writes any `files` as a, b and so on, and
// adds their names to the arguments.
pub fn run(arguments: Str, files: [Text] = [], input: [u8] = [], exit_code: Int = 0) -> Output {
  var command = "{arguments}"
  for index, text in files {
    name = "abcdef"[index..index + 1]
    write_file("{name}", text)
    command.add(" {name}")
  }

  result = run_command(command, input: input)
  expect result.exit_code == exit_code
  Output {
    rows: result.stdout.lines()[1..].map(row => row.replace("\t", "|")),
    messages: result.stderr.lines().map(line => "{line}"),
  }
}

test "a match is listed with its label, file, page and context" with scenarios {
  with_tool(() => {
    write_file("day", "Autos 7000618.2024.210-69\n\u{C}Diário\nAutos 00123\n  45.2026.104-86, réu")
    expect run_command("docket day") == CommandResult {
      stdout: "verdict\tnumber\tcase\tfile\tpage\treason\tcontext\n"
        + "certain\t0012345.2026.104-86\tSilva\tday\t2\texact\t"
        + "…Autos 7000618.2024.210-69 Diário Autos [00123 45.2026.104-86], réu…\n",
      stderr: "sieve: 1 certain, 0 for review, 2 seen\n",
    }
  })
}

const demo_docket: [u8] = embed "../demo/docket.txt"
const demo_notices: [u8] = embed "../demo/notices.txt"

test "the demo gives the rows that README.md shows" with scenarios {
  with_tool(() => {
    write_file("demo", demo_docket)
    expect run("demo", input: demo_notices).rows.map(row => row.cut_last('|').0.replace("|-|", "|"))
      == [
        "certain|1555088.2026.007-59|Lima v. Aérea Sul|1|exact",
        "certain|0481907.2025.031-32|Souza v. Banco Azul|1 to 2|exact",
        "review|0012345.2026.104-86|Silva v. Fone|2|repair 1 of 2",
        "review|0017345.2026.104-30|(not on the docket)|2|repair 2 of 2",
      ]
  })
}

test "each kind of row has all of its case's label, or an empty cell if it has none"
    with scenarios {
  label = each("", "Silva v. Fone")
  with_tool(() => {
    write_file("docket", "0012345.2026.104-86 {label}".trim())
    input = "0012345.2026.104-86 e 0012345.2026.1O4-86 e 0012845.2026.104-86"
    expect run("--near docket", input: input).rows.map(row => row.cut_text("|…").0) == [
      "certain|0012345.2026.104-86|{label}|-|1|exact",
      "review|0012345.2026.104-86|{label}|-|1|repair 1 of 1",
      "near|0012345.2026.104-86|{label}|-|1|wrong character",
    ]
  })
}

test "every repair that passes gets a row" with scenarios {
  with_tool(() => {
    expect run("docket", input: "001Z345.2026.104-BG").rows == [
      "review|0012345.2026.104-86|Silva|-|1|repair 1 of 2|…[001Z345.2026.104-BG]…",
      "review|0017345.2026.104-30|(not on the docket)|-|1|repair 2 of 2|…[001Z345.2026.104-BG]…",
    ]
  })
}

test "a number around a heading is listed with both its pages" with scenarios {
  with_tool(() => {
    input = "Autos 04819\n\u{C}Diário\n2\n07.2025.031-32"
    expect run("docket --heading-lines 2", input: input).rows
      == ["certain|0481907.2025.031-32|Souza|-|1 to 2|exact|…Autos [04819 07.2025.031-32]…"]
    expect run_command("docket --heading-lines -1").exit_code == 2
  })
}

test "a number passes over a footer, and takes nothing from it" with scenarios {
  with_tool(() => {
    arguments = "docket --footer-lines 1"
    for footer in ["7\n", "\n- 7 -"] {
      expect run(arguments, input: "Autos 04819\n{footer}\u{C}Diário\n07.2025.031-32 fim\n").rows
        == ["certain|0481907.2025.031-32|Souza|-|1 to 2|exact|…Autos [04819 07.2025.031-32] fim …"]
    }

    expect run(arguments, input: "Autos 00123\n45\n\u{C}Diário\n.2026.104-86 fim\n").rows == []
    expect run_command("docket --footer-lines -1").exit_code == 2

    input = "Autos OO1Z3-\n12\n\u{C}Diário\n13\n45.2026.104−BG fim\n"
    context = "…Autos [OO1Z3- 45.2026.104−BG] fim …"
    expect run("{arguments} --heading-lines 2", input: input).rows == [
      "review|0012345.2026.104-86|Silva|-|1 to 2|repair 1 of 2|{context}",
      "review|0017345.2026.104-30|(not on the docket)|-|1 to 2|repair 2 of 2|{context}",
    ]
  })
}

test "a footer is ordinary text on the page where a number ends" with scenarios {
  with_tool(() => {
    write_file("a", "Autos 04819\nTribunal\n\n7\n\u{C}Diário\n8\n\u{C}Diário\n07.2025.031-32 fim\n")
    write_file("b", "Autos 00123\n45.2026.104-86 fim\n7\n\u{C}Diário\n")
    write_file("c", "Autos 00123\nVer 0481907.2025.031-32\n7\n\u{C}Diário\n45.2026.104-86 fim\n")
    expect run("--footer-lines 2 docket a b c").rows == [
      "certain|0481907.2025.031-32|Souza|a|1 to 3|exact|…Autos [04819 07.2025.031-32] fim …",
      "certain|0012345.2026.104-86|Silva|b|1|exact|…Autos [00123 45.2026.104-86] fim 7 Diário …",
      "certain|0481907.2025.031-32|Souza|c|1|exact|…Autos 00123 Ver [0481907.2025.031-32] 7 Diário 45.2026.104-86 fim …",
      "certain|0012345.2026.104-86|Silva|c|1 to 2|exact|…Autos [00123 45.2026.104-86] fim …",
    ]
  })
}

test "a thin space or a narrow no-break space is a space" with scenarios {
  with_tool(() => {
    expect run("docket", input: "04819\u{2009}07.2025.\u{202F}031-32").rows
      == ["certain|0481907.2025.031-32|Souza|-|1|exact|…[04819 07.2025. 031-32]…"]
  })
}

test "another dash, or a stray one, is a repair that's shown as it was scanned" with scenarios {
  with_tool(() => {
    for scanned in [
      "0481907.2025.031–32",
      "04819-\n07.2025.031-32",
      "04819\u{AD}\n07.2025.031-32",
      "0481907.2025.031-\n-32",
    ] {
      context = "…Autos [{scanned.replace("\n", " ")}] — fim …"
      expect run("docket", input: "Autos {scanned} — fim\n").rows
        == ["review|0481907.2025.031-32|Souza|-|1|repair 1 of 1|{context}"]
    }
  })
}

test "a dash beside a number is no repair, and a longer run ends one" with scenarios {
  with_tool(() => {
    expect run("docket", input: "Autos –0481907.2025.031-\n32- fim\n").rows
      == ["certain|0481907.2025.031-32|Souza|-|1|exact|…Autos –[0481907.2025.031- 32]- fim …"]
    expect run("docket", input: "Autos 00123-\n-45.2026.104-86 e 0481907.2025.031---32 fim\n").rows
      == []
  })
}

test "a number that touches a digit says so" with scenarios {
  with_tool(() => {
    expect run("docket -", input: "0481907.2025.031-321").rows
      == ["review|0481907.2025.031-32|Souza|-|1|touches a digit|…[0481907.2025.031-32]1…"]
  })
}

test "the context has whole characters, and nothing that a terminal would obey" with scenarios {
  with_tool(() => {
    input = concat(["é".repeat(30), "\u{1B}0481907.2025.031-32", [0xFF], "é".repeat(30)])
    context = "…{"é".repeat(23)}\u{FFFD}[0481907.2025.031-32]\u{FFFD}{"é".repeat(23)}…"
    expect run("docket", input: input).rows
      == ["certain|0481907.2025.031-32|Souza|-|1|exact|{context}"]
  })
}

test "no number runs from one file into the next" with scenarios {
  with_tool(() => {
    write_file("a", "\u{C}0012345.2026")
    write_file("b", ".104-86 0481907.2025.031-32")
    expect run("docket a b").rows
      == ["certain|0481907.2025.031-32|Souza|b|1|exact|….104-86 [0481907.2025.031-32]…"]
  })
}

test "a file that can't be read fails the run, after the others are sifted" with scenarios {
  with_tool(() => {
    write_file("day", "0481907.2025.031-32")
    result = run_command("docket x day")
    expect result.exit_code == 1 and result.stdout.contains("certain\t0481907.2025.031-32")
    expect result.stderr.lines() == [
      "sieve: \"x\": no such file or folder",
      "sieve: 1 certain, 0 for review, 1 seen",
      "sieve: the list is incomplete: 1 of the files couldn't be read",
    ]
  })
}

test "a file with nothing like a case number gets a warning" with scenarios {
  with_tool(() => {
    write_file("scan", "Sem expediente hoje.")
    expect run_command("docket scan") == CommandResult {
      stdout: report.header,
      stderr: "sieve: scan: it has no case numbers at all\nsieve: 0 certain, 0 for review, 0 seen\n",
    }
  })
}

test "a PDF, UTF-16 text and bare form feeds fail the run, and are still sifted" with scenarios {
  with_tool(() => {
    write_file("pdf", "%PDF-1.7\n/Title (0481907.2025.031-32)\n")
    write_file("wide", "Autos 0012345.2026.104-86\n".bytes.flat_map(byte => [byte, 0]))
    write_file("blank", "\u{C} \n\u{C}\r\n\u{C}")
    write_file("quiet", "Sem expediente hoje.\n")
    write_file("good", "Autos 0012345.2026.104-86 fim\n")
    output = run("docket pdf wide blank quiet good", exit_code: 1)
    expect output.rows == [
      "certain|0481907.2025.031-32|Souza|pdf|1|exact|…%PDF-1.7 /Title ([0481907.2025.031-32]) …",
      "certain|0012345.2026.104-86|Silva|good|1|exact|…Autos [0012345.2026.104-86] fim …",
    ]
    expect output.messages == [
      "sieve: pdf: it's a PDF, and not text",
      "sieve: wide: it has a zero byte, so it isn't UTF-8 text",
      "sieve: blank: it's empty or blank",
      "sieve: quiet: it has no case numbers at all",
      "sieve: 2 certain, 0 for review, 2 seen",
      "sieve: the list is incomplete: 3 of the files couldn't be read",
    ]
  })
}

test "empty standard input fails the run" with scenarios {
  with_tool(() => {
    expect run_command("docket") == CommandResult {
      exit_code: 1,
      stdout: report.header,
      stderr: "sieve: -: it's empty or blank\nsieve: 0 certain, 0 for review, 0 seen\n"
        + "sieve: the list is incomplete: 1 of the files couldn't be read\n",
    }
  })
}

const file_starts: List<Text> = ["", "", "", "%PDF-", "%PDF", " %PDF-", "\u{FEFF}%PDF-"]
const file_middles: List<Text> = ["", "", "\u{0}", "\u{0}", "x", "à", "—", "0481907.2025.031-32"]

test "a file fails just if it isn't text, and is sifted either way" (seed: u32) with scenarios {
  var rng = random.new(seed)
  blanks = model.blanks
  var text = file_starts[rng.below(file_starts.size)]
  lead = [0, 1020, 5000][rng.below(3)] + rng.below(6)
  while text.size < lead { text.push_char(blanks[rng.below(blanks.size)]) }
  text.add(file_middles[rng.below(file_middles.size)])
  for _ in 0..rng.below(3) { text.push_char(blanks[rng.below(blanks.size)]) }

  with_tool(() => {
    write_file("day", text)
    for result in [run_command("docket day"), run_command("docket", input: text)] {
      expect result.exit_code == model_exit_code(text)
      expect result.stdout.contains("certain") == text.contains("031-32")
    }
  })
}

test "a docket that's missing or mistyped stops the run" with scenarios {
  with_tool(() => {
    expect run_command("x")
      == CommandResult { exit_code: 2, stderr: "sieve: \"x\": no such file or folder\n" }

    write_file("typo", "0012345.2026.104-68\n")
    expect run_command("typo") == CommandResult {
      exit_code: 2,
      stderr: "sieve: typo: line 1: the check digits don't match the rest of the number\n",
    }
  })
}

test "a number that's only in a label gets a warning" with scenarios {
  with_tool(() => {
    write_file("joined", "# Ours\n0012345.2026.104-86 Silva0481907.2025.031-32 Souza\n")
    expect run_command("joined", input: "Autos 0481907.2025.031-32") == CommandResult {
      stdout: report.header,
      stderr: "sieve: joined: line 2: 0481907.2025.031-32 is only in a label, and isn't searched for\n"
        + "sieve: 0 certain, 0 for review, 1 seen\n",
    }
  })
}

test "a case that's joined to a comment gets a warning, and a retired one doesn't" with scenarios {
  with_tool(() => {
    write_file(
      "joined",
      "1555088.2026.007-59 Lima\n# 0481907.2025.031-32 Souza\n# end of list0012345.2026.104-86 Silva\n",
    )
    expect run_command("joined", input: "Autos 0012345.2026.104-86 fim\n") == CommandResult {
      stdout: report.header,
      stderr: "sieve: joined: line 3: 0012345.2026.104-86 is only in a comment, and isn't searched for\n"
        + "sieve: 0 certain, 0 for review, 1 seen\n",
    }
  })
}

const line_ends: List<Text> = [
  "\n",
  "\r\n",
  "\r",
  "",
  " ",
  "\t",
  "; ",
  "\u{B}",
  "\u{C}",
  "\u{2028}",
]

const short_labels: List<Text> = [" Ana", " Rui v. Sul-Norte", " 2026-1", " -", "\t"]

test "whatever parts a docket's cases, each is searched for or else named in a warning" (seed: u32)
    with scenarios {
  var rng = random.new(seed), contents = ""
  cases = List.filled_by(5, _ => damage.numbers[rng.below(damage.numbers.size)])
  for number in cases {
    contents.add(number + short_labels[rng.below(short_labels.size)])
    contents.add(line_ends[rng.below(line_ends.size)])
  }

  with_tool(() => {
    write_file("cases", contents)
    result = run_command("cases", input: damage.numbers.join(" e "))
    expect result.exit_code == 0
    for number in cases {
      expect result.stdout.contains("certain\t{number}") != result.stderr.contains(number)
    }
  })
}

const retirements: List<Text> = ["#", "# ", " \t#\t  ", "#\u{A0}", "# \u{2009}"]
const comments: List<Text> = ["# end", "#-", "## ", "# #", "# 2026 ", "#\u{C}", "#\u{2028}", "# à"]

test "a number in a comment is named unless it's retired there, or searched for" (seed: u32)
    with scenarios {
  var rng = random.new(seed), contents = "{damage.numbers[0]}\n", warnings = ""
  for line in 2..8 {
    is_retired = rng.below(2) == 0
    starts = if is_retired { retirements } else { comments }
    contents.add(starts[rng.below(starts.size)])
    for index in 0..rng.below(3) {
      number = damage.numbers[rng.below(damage.numbers.size)]
      contents.add(number + short_labels[rng.below(short_labels.size)])
      if number != damage.numbers[0] and not (is_retired and index == 0) {
        warnings.add(
          "sieve: cases: line {line}: {number} is only in a comment, and isn't searched for\n"
        )
      }
    }

    contents.add("\n")
  }

  with_tool(() => {
    write_file("cases", contents)
    result = run_command("cases", input: damage.numbers.join(" e "))
    expect result.exit_code == 0
    expect result.stderr == warnings + "sieve: 1 certain, 0 for review, 4 seen\n"
  })
}

const our_values: List<Int> = fixtures.our_numbers.map(number => Int(case_number.parse(number)))

// Returns the first five cells of each of a match's rows, sorted by number.
fn model_rows(expected: model.Expected) -> List<Text> {
  verdict = if expected.is_certain { "certain" } else { "review" }
  (first, last) = expected.pages
  pages = if first == last { "{first}" } else { "{first} to {last}" }
  expected.numbers.map(number => {
    digits = number.zero_pad(16)
    written = "{digits[..7]}.{digits[7..11]}.{digits[11..14]}-{digits[14..]}"
    label = fixtures.our_cases.first_where(case => case.number == written).map(case => case.label)
    "{verdict}|{written}|{label else "(not on the docket)"}|day|{pages}"
  })
}

test "the rows and the summary are the model's, with each mention once and in order" (
  seed: u32,
  heading_lines: damage.LineCount,
  footer_lines: damage.LineCount,
) with scenarios {
  layout = Layout { heading_lines, footer_lines }
  var rng = random.new(seed)
  text = concat([damage.notices(edit rng, layout, 150), damage.scan(edit rng, layout)])
  mentions = model.expected_matches(text, our_values, layout)
  with_tool(() => {
    write_file("day", text)
    result = run_command("docket day --heading-lines {heading_lines} --footer-lines {footer_lines}")
    var left = copy result.stdout.lines()[1..]
    for mention in mentions {
      later = left.split_off(min(mention.numbers.size, left.size))
      expect left.map(row => row.split('\t').list()[..5].join("|")).sorted() == model_rows(mention)
      expect left.all(row => row.bytes.contains(concat(["[", mention.in_brackets, "]"])))
      left = later
    }

    certain = mentions.count(mention => mention.is_certain)
    seen = model.numbers_seen(text, layout)
    (exit_code, last_line) = if model.is_text(text) {
      (0, "")
    } else {
      (1, "sieve: the list is incomplete: 1 of the files couldn't be read\n")
    }

    expect result.exit_code == exit_code and left == []
    expect result.stderr.ends_with(
      "sieve: {certain} certain, {mentions.size - certain} for review, {seen} seen\n{last_line}"
    )
  })
}

test "any of Unicode's spaces and line ends gives the rows that an ASCII one does" (
  seed: u32,
  heading_lines: damage.LineCount,
  footer_lines: damage.LineCount,
) with scenarios {
  layout = Layout { heading_lines, footer_lines }
  var rng = random.new(seed)
  (wide, plain) = damage.with_wide_spaces(edit rng, damage.notices(edit rng, layout, 600))
  with_tool(() => {
    arguments = "docket --heading-lines {heading_lines} --footer-lines {footer_lines}"
    expect run_command(arguments, input: wide) == run_command(arguments, input: plain)
  })
}

test "whatever fails, exit code 0 means that the whole list was printed" with scenarios {
  with_tool(() => {
    write_file("a", "Autos 0481907.2025.031-32")
    write_file("b", "Autos 00123\u{C}Diário\n45.2026.104-86")
    whole = run_command("docket a b")
    expect whole.exit_code == 0 and whole.stdout.lines().size == 3

    result = simulate(() => run_command("docket a b"))
    expect (result.exit_code == 0) == (result == whole)
  })
}

test "whatever fails, exit code 0 means that every near row was printed" with scenarios {
  with_tool(() => {
    write_file("a", "Autos 0481907.2025.031-37")
    write_file("b", "Autos 00123\u{C}Diário\n45.2026.10486")
    whole = run_command("--near docket a b")
    expect whole.exit_code == 0 and whole.stdout.lines().size == 3

    result = simulate(() => run_command("--near docket a b"))
    expect (result.exit_code == 0) == (result == whole)
  })
}

test "a wrong character gives a near row, and two give none" with scenarios {
  with_tool(() => {
    files: List<Text> = [
      "Autos 0012845.2026.104-86 fim\n",
      "Autos 1555088°2026.007-59 fim\n",
      "Autos 0481907.2025.031-37 fim\n",
      "Autos 0012345-2026.104-86 fim\n",
      "Autos 0012845.2026.104-87 fim\n",
    ]

    expect run("--near docket", files).lines() == [
      "near|0012345.2026.104-86|Silva|a|1|wrong character|…Autos [0012845.2026.104-86] fim …",
      "near|1555088.2026.007-59|Lima|b|1|wrong character|…Autos [1555088°2026.007-59] fim …",
      "near|0481907.2025.031-32|Souza|c|1|wrong character|…Autos [0481907.2025.031-37] fim …",
      "near|0012345.2026.104-86|Silva|d|1|wrong character|…Autos [0012345-2026.104-86] fim …",
      "sieve: 0 certain, 0 for review, 4 near, 3 seen",
    ]
  })
}

test "an extra character, lost punctuation and a lost digit each give a near row" with scenarios {
  with_tool(() => {
    files: List<Text> = [
      "Autos 00123445.2026.104-86 fim\n",
      "Autos 15550§88.2026.007-59 fim\n",
      "Autos 0481907.2025.031-3'2 fim\n",
      "Autos 0012345202610486 fim\n",
      "Autos 1555088 2026.007-59 fim\n",
      "Autos 0481907.225.031-32 fim\n",
    ]

    expect run("--near docket", files).lines() == [
      "near|0012345.2026.104-86|Silva|a|1|extra character|…Autos [00123445.2026.104-86] fim …",
      "near|1555088.2026.007-59|Lima|b|1|extra character|…Autos [15550§88.2026.007-59] fim …",
      "near|0481907.2025.031-32|Souza|c|1|extra character|…Autos [0481907.2025.031-3'2] fim …",
      "near|0012345.2026.104-86|Silva|d|1|lost punctuation|…Autos [0012345202610486] fim …",
      "near|1555088.2026.007-59|Lima|e|1|lost punctuation|…Autos [1555088 2026.007-59] fim …",
      "near|0481907.2025.031-32|Souza|f|1|lost digit|…Autos [0481907.225.031-32] fim …",
      "sieve: 0 certain, 0 for review, 6 near, 1 seen",
    ]
  })
}

test "a fault may be at either end of a number" with scenarios {
  with_tool(() => {
    files: List<Text> = [
      "Autos nº 012345.2026.104-86 fim\n",
      "Autos 0012345.2026.104-8 fim\n",
      "Autos X012345.2026.104-86 fim\n",
      "Autos 0012345.2026.104-8\n\u{C}Diário\nCumpra-se\n",
    ]

    expect run("--near docket", files).lines() == [
      "near|0012345.2026.104-86|Silva|a|1|lost digit|…Autos nº [012345.2026.104-86] fim …",
      "near|0012345.2026.104-86|Silva|b|1|lost digit|…Autos [0012345.2026.104-8] fim …",
      "near|0012345.2026.104-86|Silva|c|1|wrong character|…Autos [X012345.2026.104-86] fim …",
      "near|0012345.2026.104-86|Silva|d|1|lost digit|…Autos [0012345.2026.104-8] Diário Cumpra-se …",
      "sieve: 0 certain, 0 for review, 4 near, 0 seen",
    ]
  })
}

test "a near miss passes over footers and headings, and takes nothing from them" with scenarios {
  with_tool(() => {
    files: List<Text> = [
      "Autos OO1Z8-\n12\n\u{C}Diário\n45,2026.104–B6 fim\n",
      "Autos 00123\n4\n\u{C}Diário\n5.2026.104-86 fim\n",
      "Autos 15550\n7\n\u{C}8\n8.2026.007-59 fim\n",
      "Autos 0012345.2026.104-8\n7\n\u{C}Diário\n6 fim\n",
    ]

    expect run("--near --footer-lines 1 docket", files).lines() == [
      "near|0012345.2026.104-86|Silva|a|1 to 2|wrong character|…Autos [OO1Z8- 45,2026.104–B6] fim …",
      "near|0012345.2026.104-86|Silva|b|1 to 2|lost digit|…Autos [00123 5.2026.104-86] fim …",
      "near|1555088.2026.007-59|Lima|c|1 to 2|lost digit|…Autos [15550 8.2026.007-59] fim …",
      "certain|0012345.2026.104-86|Silva|d|1 to 2|exact|…Autos [0012345.2026.104-8 6] fim …",
      "sieve: 1 certain, 0 for review, 3 near, 5 seen",
    ]
  })
}

test "near rows come after a file's other rows" with scenarios {
  with_tool(() => {
    files: List<Text> = [
      "Ver 0481907.2025.031-37 e 0012345.2026.104-86 e 155508B.2026.007-59\n",
      "Ver 0012345.2026.104 86 e 0012345.2026.104-86\n",
    ]

    expect run("--near docket", files).lines() == [
      "certain|0012345.2026.104-86|Silva|a|1|exact|…Ver 0481907.2025.031-37 e [0012345.2026.104-86] e 155508B.2026.007-59 …",
      "review|1555088.2026.007-59|Lima|a|1|repair 1 of 1|…Ver 0481907.2025.031-37 e 0012345.2026.104-86 e [155508B.2026.007-59] …",
      "near|0481907.2025.031-32|Souza|a|1|wrong character|…Ver [0481907.2025.031-37] e 0012345.2026.104-86 e 155508B.2026.007-59 …",
      "certain|0012345.2026.104-86|Silva|b|1|exact|…Ver 0012345.2026.104 86 e [0012345.2026.104-86] …",
      "near|0012345.2026.104-86|Silva|b|1|lost punctuation|…Ver [0012345.2026.104 86] e 0012345.2026.104-86 …",
      "sieve: 2 certain, 1 for review, 2 near, 4 seen",
    ]
  })
}

test "a near miss of two cases gets two rows, and another case's number gets none" with scenarios {
  with_tool(() => {
    files: List<Text> = [
      "Autos 0012445.2026.104-86 fim\n",
      "Autos 3155588.2026.007-59 fim\n",
      "Autos nº 155588.2026.007-59 fim\n",
      "Autos 00012345.2026.104-86 fim\n",
    ]

    write_file("docket", fixtures.docket_text + "0012442.2026.104-86 Rocha\n")
    expect run("--near docket", files).lines() == [
      "near|0012345.2026.104-86|Silva|a|1|wrong character|…Autos [0012445.2026.104-86] fim …",
      "near|0012442.2026.104-86|Rocha|a|1|wrong character|…Autos [0012445.2026.104-86] fim …",
      "near|1555088.2026.007-59|Lima|c|1|lost digit|…Autos nº [155588.2026.007-59] fim …",
      "review|0012345.2026.104-86|Silva|d|1|touches a digit|…Autos 0[0012345.2026.104-86] fim …",
      "sieve: 0 certain, 1 for review, 3 near, 3 seen",
    ]
  })
}

test "without the option there are no near rows" with scenarios {
  with_tool(() => {
    files: List<Text> = ["Autos 0012845.2026.104-86 e 1555088202600759 e 0481907.2025.031-32\n"]

    expect run("docket", files).lines() == [
      "certain|0481907.2025.031-32|Souza|a|1|exact|…Autos 0012845.2026.104-86 e 1555088202600759 e [0481907.2025.031-32] …",
      "sieve: 1 certain, 0 for review, 2 seen",
    ]
  })
}

test "only a file with no near row is warned of for having no numbers" with scenarios {
  with_tool(() => {
    expect run("--near docket", ["0012345202610486", "Sem expediente."]).lines() == [
      "near|0012345.2026.104-86|Silva|a|1|lost punctuation|…[0012345202610486]…",
      "sieve: b: it has no case numbers at all",
      "sieve: 0 certain, 0 for review, 1 near, 0 seen",
    ]
  })
}

test "a wrong character that a terminal would obey isn't shown" with scenarios {
  with_tool(() => {
    for wrong in [[u8(0x1B)][..], [u8(0xFF)][..], "\u{85}".bytes] {
      expect run("--near docket", input: concat(["04819", wrong, "7.2025.031-32"])).rows
        == ["near|0481907.2025.031-32|Souza|-|1|wrong character|…[04819\u{FFFD}7.2025.031-32]…"]
    }
  })
}

test "a file that isn't text still fails, and its near misses are listed" with scenarios {
  with_tool(() => {
    result = run_command("--near docket", input: "%PDF-1.7 (0481907.2025.03132)")
    expect result.exit_code == 1 and result.stdout.contains("near\t0481907.2025.031-32")
  })
}

test "the option adds the model's near rows, and changes nothing else" (
  seed: u32,
  heading_lines: damage.LineCount,
  footer_lines: damage.LineCount,
) with scenarios {
  layout = Layout { heading_lines, footer_lines }
  var rng = random.new(seed)
  text = concat([
    damage.numbers[3],
    damage.faulty_notices(edit rng, layout),
    damage.scan(edit rng, layout),
  ])
  expected = near_model.expected_misses(text, fixtures.our_numbers, layout)
  with_tool(() => {
    arguments = "docket --heading-lines {heading_lines} --footer-lines {footer_lines}"
    plain = run_command(arguments, input: text)
    result = run_command("{arguments} --near", input: text)
    expect result.exit_code == plain.exit_code and result.stdout.starts_with(plain.stdout)
    expect result.stderr == plain.stderr.replace("review,", "review, {expected.size} near,")

    added = result.stdout[plain.stdout.size..].lines().map(row => row.split('\t').list())
    expect added.map(row => "{row[0]}|{row[1]}|{row[4]}|{row[5]}") == expected.map(miss => {
      (first, last) = miss.pages
      pages = if first == last { "{first}" } else { "{first} to {last}" }
      "near|{miss.number}|{pages}|{miss.reason}"
    })
  })
}

test "a page's repeats of a case are left out, and counted" with scenarios {
  with_tool(() => {
    files: List<Text> = [
      "Autos 0012345.2026.104-86 e 1555088.2026.007-59\nVer 0012345.2026.104-86\nVer 00123 45.2026.\n104-86 fim\n",
    ]

    expect run("--once docket", files).lines() == [
      "certain|0012345.2026.104-86|Silva|a|1|exact|…Autos [0012345.2026.104-86] e 1555088.2026.007-59 Ver 0012345.2026.104-86 V…",
      "certain|1555088.2026.007-59|Lima|a|1|exact|…Autos 0012345.2026.104-86 e [1555088.2026.007-59] Ver 0012345.2026.104-86 Ver 00123 45.2026. 104-…",
      "sieve: 2 certain, 0 for review, 2 left out, 4 seen",
    ]
  })
}

test "each page and each file starts afresh, even one that's named twice" with scenarios {
  with_tool(() => {
    write_file(
      "a",
      "Autos 0012345.2026.104-86 e 0012345.2026.104-86\n\u{C}Diário\nAutos 0012345.2026.104-86 e 0012345.2026.104-86\n",
    )
    write_file("b", "Autos 0012345.2026.104-86 fim\n")
    expect run("--once docket a b a").lines() == [
      "certain|0012345.2026.104-86|Silva|a|1|exact|…Autos [0012345.2026.104-86] e 0012345.2026.104-86 Diário Autos 0012345.20…",
      "certain|0012345.2026.104-86|Silva|a|2|exact|…026.104-86 e 0012345.2026.104-86 Diário Autos [0012345.2026.104-86] e 0012345.2026.104-86 …",
      "certain|0012345.2026.104-86|Silva|b|1|exact|…Autos [0012345.2026.104-86] fim …",
      "certain|0012345.2026.104-86|Silva|a|1|exact|…Autos [0012345.2026.104-86] e 0012345.2026.104-86 Diário Autos 0012345.20…",
      "certain|0012345.2026.104-86|Silva|a|2|exact|…026.104-86 e 0012345.2026.104-86 Diário Autos [0012345.2026.104-86] e 0012345.2026.104-86 …",
      "sieve: 5 certain, 0 for review, 4 left out, 9 seen",
    ]
  })
}

test "a certain mention is listed after one for review, but not the other way around"
    with scenarios {
  with_tool(() => {
    files: List<Text> = [
      "Ver 155508B.2026.007-59 e l555088.2026.007-59 e 1555088.2026.007-59 e 1555088.2026.007-59 e 1555088,2026.007-59\n",
      "Ver 0012345.2026.104-86 e 70012345.2026.104-86 e 70481907.2025.031-32\n",
    ]

    expect run("--once docket", files).lines() == [
      "review|1555088.2026.007-59|Lima|a|1|repair 1 of 1|…Ver [155508B.2026.007-59] e l555088.2026.007-59 e 1555088.2026.007-59 e 1…",
      "certain|1555088.2026.007-59|Lima|a|1|exact|…Ver 155508B.2026.007-59 e l555088.2026.007-59 e [1555088.2026.007-59] e 1555088.2026.007-59 e 1555088,2026.007-59 …",
      "certain|0012345.2026.104-86|Silva|b|1|exact|…Ver [0012345.2026.104-86] e 70012345.2026.104-86 e 70481907.2025.031-32 …",
      "review|0481907.2025.031-32|Souza|b|1|touches a digit|…r 0012345.2026.104-86 e 70012345.2026.104-86 e 7[0481907.2025.031-32] …",
      "sieve: 2 certain, 2 for review, 4 left out, 8 seen",
    ]
  })
}

test "a heading or a footer is on its page, and two pages make another" with scenarios {
  with_tool(() => {
    files: List<Text> = [
      "Autos 0012345.2026.104-86 e 00123\nPé 0012345.2026.104-86\n\u{C}Diário 0012345.2026.104-86\n45.2026.104-86 e 0012345.2026.104-86 fim\n",
    ]

    expect run("--once --footer-lines 1 docket", files).lines() == [
      "certain|0012345.2026.104-86|Silva|a|1|exact|…Autos [0012345.2026.104-86] e 00123 Pé 0012345.2026.104-86 Diário 001234…",
      "certain|0012345.2026.104-86|Silva|a|2|exact|…104-86 e 00123 Pé 0012345.2026.104-86 Diário [0012345.2026.104-86] 45.2026.104-86 e 0012345.2026.104-86 fim …",
      "certain|0012345.2026.104-86|Silva|a|1 to 2|exact|…Autos 0012345.2026.104-86 e [00123 45.2026.104-86] e 0012345.2026.104-86 fim …",
      "sieve: 3 certain, 0 for review, 2 left out, 5 seen",
    ]
  })
}

test "near rows are never repeats, and make none" with scenarios {
  with_tool(() => {
    input = "Ver 0012845.2026.104-86 e 0012345.2026.104-86 e 0012845.2026.104-86 e 0012345.2026.104-86 fim\n"
    expect run("--once --near docket", input: input).lines() == [
      "certain|0012345.2026.104-86|Silva|-|1|exact|…Ver 0012845.2026.104-86 e [0012345.2026.104-86] e 0012845.2026.104-86 e 0012345.2026.104-86 fim…",
      "near|0012345.2026.104-86|Silva|-|1|wrong character|…Ver [0012845.2026.104-86] e 0012345.2026.104-86 e 0012845.2026.104-86 e 0…",
      "near|0012345.2026.104-86|Silva|-|1|wrong character|…Ver 0012845.2026.104-86 e 0012345.2026.104-86 e [0012845.2026.104-86] e 0012345.2026.104-86 fim …",
      "sieve: 1 certain, 0 for review, 2 near, 1 left out, 4 seen",
    ]
  })
}

test "other firms' numbers aren't counted as left out, and a missing file still fails"
    with scenarios {
  with_tool(() => {
    write_file(
      "a",
      "Autos 0012345.2026.104-86 e 3155588.2026.007-59 e 3155588.2026.007-59 e 0481907.2025.031-32\n",
    )
    expect run("--once docket gone a", exit_code: 1).lines() == [
      "certain|0012345.2026.104-86|Silva|a|1|exact|…Autos [0012345.2026.104-86] e 3155588.2026.007-59 e 3155588.2026.007-59 e 0…",
      "certain|0481907.2025.031-32|Souza|a|1|exact|…6 e 3155588.2026.007-59 e 3155588.2026.007-59 e [0481907.2025.031-32] …",
      "sieve: \"gone\": no such file or folder",
      "sieve: 2 certain, 0 for review, 0 left out, 4 seen",
      "sieve: the list is incomplete: 1 of the files couldn't be read",
    ]
  })
}

test "repeats are listed unless they're asked to be left out" with scenarios {
  with_tool(() => {
    files: List<Text> = ["Autos 1555088.2026.007-59 e 1555088.2026.007-59 e 155508B.2026.007-59\n"]

    expect run("docket", files).lines() == [
      "certain|1555088.2026.007-59|Lima|a|1|exact|…Autos [1555088.2026.007-59] e 1555088.2026.007-59 e 155508B.2026.007-59 …",
      "certain|1555088.2026.007-59|Lima|a|1|exact|…Autos 1555088.2026.007-59 e [1555088.2026.007-59] e 155508B.2026.007-59 …",
      "review|1555088.2026.007-59|Lima|a|1|repair 1 of 1|…tos 1555088.2026.007-59 e 1555088.2026.007-59 e [155508B.2026.007-59] …",
      "sieve: 2 certain, 1 for review, 3 seen",
    ]
  })
}

test "a mention with several repairs keeps all its rows, until each of them has been listed"
    with scenarios {
  with_tool(() => {
    input = "0012345.2026.104-86 e 001Z345.2026.104-BG e 001Z345.2026.104-BG e 0017345.2026.1O4-30"
    for (cases, label, left_out) in [
      (fixtures.docket_text[..], "(not on the docket)", 1),
      ("0012345.2026.104-86 Silva\n0017345.2026.104-30 Rocha\n", "Rocha", 2),
    ] {
      write_file("docket", cases)
      expect run("--once docket", [input]).lines().map(line => line.cut_text("|…").0) == [
        "certain|0012345.2026.104-86|Silva|a|1|exact",
        "review|0012345.2026.104-86|Silva|a|1|repair 1 of 2",
        "review|0017345.2026.104-30|{label}|a|1|repair 2 of 2",
        "sieve: 1 certain, 1 for review, {left_out} left out, 4 seen",
      ]
    }
  })
}

test "just the model's repeats are left out, and nothing else changes" (
  seed: u32,
  heading_lines: damage.LineCount,
  footer_lines: damage.LineCount,
  lists_near: Bool,
) with scenarios {
  layout = Layout { heading_lines, footer_lines }
  var rng = random.new(seed)
  text = concat([damage.numbers[3], " e ", damage.repetitive_notices(edit rng, layout), "fim"])
  mentions = model.expected_matches(text, our_values, layout)
  repeats = model.repeats_in(mentions)
  with_tool(() => {
    var arguments = "docket --heading-lines {heading_lines} --footer-lines {footer_lines}"
    if lists_near { arguments.add(" --near") }
    plain = run_command(arguments, input: text)
    result = run_command("{arguments} --once", input: text)

    var left = copy plain.stdout.lines()[1..], kept = List<Str>(), certain = 0, for_review = 0
    for index, mention in mentions {
      later = left.split_off(mention.numbers.size)
      if not repeats[index] {
        kept += left
        if mention.is_certain { certain += 1 } else { for_review += 1 }
      }

      left = later
    }

    near = if lists_near { "{left.size} near, " } else { "" }
    left_out = repeats.count(is_repeat => is_repeat)
    all_certain = mentions.count(mention => mention.is_certain)
    expect result.exit_code == plain.exit_code and result.stdout.lines()[1..] == kept + left
    expect result.stderr == plain.stderr.replace(
      "sieve: {all_certain} certain, {mentions.size - all_certain} for review, {near}",
      "sieve: {certain} certain, {for_review} for review, {near}{left_out} left out, ",
    )
    expect result.stderr.contains("left out")

    // Whatever the model says, no page loses a number, or a certain row for one.
    expect places_in(result.stdout, "") == places_in(plain.stdout, "")
    expect places_in(result.stdout, "certain") == places_in(plain.stdout, "certain")
  })
}

// Returns the number and page of each row that begins with this.
fn places_in(list: Str, start: Str) -> Set<Text> {
  rows = list.lines().filter(row => row.starts_with(start)).map(row => row.split('\t').list())
  Set.of(rows.map(row => "{row[1]}|{row[4]}"))
}

test "a copy that ends in zero bytes fails the run, and is still sifted" with scenarios {
  with_tool(() => {
    write_file(
      "a",
      "Autos 0012345.2026.104-86 fim\n{"Cumpra-se.\n".repeat(120)}{"\u{0}".repeat(8)}",
    )
    write_file("b", "Autos 1555088.2026.007-59 fim\n")
    expect run("docket a b", exit_code: 1).lines() == [
      "certain|0012345.2026.104-86|Silva|a|1|exact|…Autos [0012345.2026.104-86] fim Cumpra-se. Cumpra-se. Cumpra-se. Cumpra-se.…",
      "certain|1555088.2026.007-59|Lima|b|1|exact|…Autos [1555088.2026.007-59] fim …",
      "sieve: a: it has a zero byte, so it isn't UTF-8 text",
      "sieve: 2 certain, 0 for review, 2 seen",
      "sieve: the list is incomplete: 1 of the files couldn't be read",
    ]
  })
}

test "blank pages get one warning, which counts them and names the first" with scenarios {
  with_tool(() => {
    files: List<Text> = [
      "Autos 0012345.2026.104-86 fim\n\u{C}Diário\n\u{C}\u{C} \t\r\n\n\u{C}Diário\nAutos 1555088.2026.007-59 fim\n\u{C}\n",
    ]

    expect run("docket", files).lines() == [
      "certain|0012345.2026.104-86|Silva|a|1|exact|…Autos [0012345.2026.104-86] fim Diário Diário Autos 1555088.2026…",
      "certain|1555088.2026.007-59|Lima|a|5|exact|….2026.104-86 fim Diário Diário Autos [1555088.2026.007-59] fim …",
      "sieve: a: blank pages: 2 (the first is page 3)",
      "sieve: 2 certain, 0 for review, 2 seen",
    ]

    input = "Autos 00123\n\u{C}\n\u{C}Diário\n45.2026.104-86 fim\n"
    expect run("--near --once docket", input: input).lines() == [
      "certain|0012345.2026.104-86|Silva|-|1 to 3|exact|…Autos [00123 45.2026.104-86] fim …",
      "sieve: -: blank pages: 1 (the first is page 2)",
      "sieve: 1 certain, 0 for review, 0 near, 0 left out, 1 seen",
    ]
  })
}

// The ways in which a small file is sifted. A test gives its text as both `day` and standard input.
table Route | file: Str | arguments: Str {
  piped     | "-"       | "docket -"
  named     | "day"     | "docket day"
  with_near | "day"     | "docket day --near"
}

fn model_exit_code(text: [u8]) -> Int {
  if model.is_text(text) { 0 } else { 1 }
}

test "a file of text is warned of just if it has blank pages" (seed: u32) with scenarios {
  var rng = random.new(seed)
  text = concat([if rng.below(10) == 0 { "%PDF-" } else { "" }, damage.patchy_pages(edit rng)])
  blank = model.blank_pages(text)
  route = Route.all[rng.below(Route.all.size)]
  name = route.file
  with_tool(() => {
    write_file("day", text)
    messages = run(route.arguments, input: text, exit_code: model_exit_code(text)).messages
    warnings = messages.filter(line => line.contains("blank pages"))
    if model.is_text(text) and blank.first() is some(first) {
      expect warnings == ["sieve: {name}: blank pages: {blank.size} (the first is page {first})"]
    } else {
      expect warnings == []
    }
  })
}

test "a label or a file's name that a spreadsheet would misread gets an apostrophe" with scenarios {
  with_tool(() => {
    write_file(
      "cases",
      "0012345.2026.104-86 \"Silva v. Fone\n1555088.2026.007-59 =1+1\n0481907.2025.031-32 - Souza\n",
    )
    write_file("a", "Autos 0012345.2026.104-86 fim\n")
    write_file("@b", "Autos 1555088.2026.007-59 fim\n")
    write_file("+c", "Autos 0481907.2025.031-32 fim\n")
    expect run("cases a @b +c").lines() == [
      "certain|0012345.2026.104-86|'\"Silva v. Fone|a|1|exact|…Autos [0012345.2026.104-86] fim …",
      "certain|1555088.2026.007-59|'=1+1|'@b|1|exact|…Autos [1555088.2026.007-59] fim …",
      "certain|0481907.2025.031-32|'- Souza|'+c|1|exact|…Autos [0481907.2025.031-32] fim …",
      "sieve: 3 certain, 0 for review, 3 seen",
    ]
  })
}

test "only a cell's start counts, in a near row too, and standard input is still -" with scenarios {
  with_tool(() => {
    write_file(
      "cases",
      "0012345.2026.104-86 @Silva\n0012345.2026.104-86 =Fone\n1555088.2026.007-59 Lima \"Sul\" - 2\n",
    )
    expect run("--near cases", input: "Ver 0012845.2026.104-86 e 1555088.2026.007-59\n").rows == [
      "certain|1555088.2026.007-59|Lima \"Sul\" - 2|-|1|exact|…Ver 0012845.2026.104-86 e [1555088.2026.007-59] …",
      "near|0012345.2026.104-86|'@Silva; =Fone|-|1|wrong character|…Ver [0012845.2026.104-86] e 1555088.2026.007-59 …",
    ]
  })
}

const cell_pieces: List<Text> = [
  "\"",
  "=",
  "+",
  "-",
  "@",
  "'",
  "A",
  "é",
  " ",
  "\t",
  "\u{B}",
  "\u{C}",
]

fn any_cell(edit rng: random.Rng) -> Text {
  List.filled_by(1 + rng.below(3), _ => cell_pieces[rng.below(cell_pieces.size)]).join("")
}

fn looks_like_formula(cell: Str) -> Bool {
  cell.bytes.first() is some(first) and "\"=+-@".has(first)
}

fn made_safe(cell: Str) -> Text {
  if looks_like_formula(cell) { "'{cell}" } else { cell }
}

test "no label or file's name begins a cell with a quotation mark or a formula" (seed: u32)
    with scenarios {
  var rng = random.new(seed)
  (label, name) = (any_cell(edit rng), any_cell(edit rng))
  notice = "Ver 0012345.2026.104-86 e 0012345.2026.1O4-86 e 0012845.2026.104-86"
  with_tool(() => {
    // A case that's listed again takes its label from the later line.
    write_file(
      "cases",
      "0012345.2026.104-86\n".repeat(rng.below(2)) + "0012345.2026.104-86 {label}",
    )
    write_file(name, notice)
    result = run_command(shlex.join(["--near", "--", "cases", name]), input: notice)
    listed = result.stdout.lines()[1..].map(row => row.split('\t').list())
    expect listed.map(row => "{row[0]}") == ["certain", "review", "near"]

    words = label.split_in(ascii_set(" \t\u{B}\u{C}")).filter(word => not word.is_empty())
    shown_name =
      name.replace("\t", "\u{FFFD}").replace("\u{B}", "\u{FFFD}").replace("\u{C}", "\u{FFFD}")
    for row in listed {
      expect row.count(cell => looks_like_formula(cell)) == Int(name == "-")
      expect row[2] == made_safe(words.join(" "))
      expect row[3] == if name == "-" { name } else { made_safe(shown_name) }
    }
  })
}

test "a file's name gets no apostrophe on standard error" with scenarios {
  with_tool(() => {
    write_file("+c", "Sem expediente.")
    expect run_command("docket +c").stderr.starts_with("sieve: \"+c\": it has no case")
  })
}

test "a file in Windows-1252 gets a warning, and its encoding isn't guessed" with scenarios {
  with_tool(() => {
    write_file("day", concat([
      "0012345.2026.104",
      [0x96],
      "86 e 0481907.2025.031-32, r",
      [0xE9],
      "u",
    ]))
    expect run("docket day").lines() == [
      "certain|0481907.2025.031-32|Souza|day|1|exact|…0012345.2026.104\u{FFFD}86 e [0481907.2025.031-32], r\u{FFFD}u…",
      "sieve: day: it isn't UTF-8, so some numbers may be missed",
      "sieve: 1 certain, 0 for review, 1 seen",
    ]
  })
}

test "a file of text is warned of just if it has a byte that isn't UTF-8" (seed: u32)
    with scenarios {
  var rng = random.new(seed)
  text = concat([if rng.below(10) == 0 { "\u{0}" } else { "" }, damage.maybe_misencoded(edit rng)])
  route = Route.all[rng.below(Route.all.size)]
  name = route.file
  with_tool(() => {
    write_file("day", text)
    messages = run(route.arguments, input: text, exit_code: model_exit_code(text)).messages
    warnings = messages.count(line => line.starts_with("sieve: {name}: it isn't UTF-8"))
    expect warnings == Int(model.is_text(text) and text.utf8() is none)
  })
}

test "a lone 0xC2 is a stray character, and a lone 0xA0 is a space" with scenarios {
  with_tool(() => {
    stray = concat(["Autos 00123", [0xC2], "45.2026.104-86"])
    expect run("docket", input: stray).rows == []
    expect run("--near docket", input: stray).rows == [
      "near|0012345.2026.104-86|Silva|-|1|extra character|…Autos [00123\u{FFFD}45.2026.104-86]…",
    ]

    expect run("docket", input: concat(["Autos 00123", [0xA0], "45.2026.104-86"])).rows
      == ["certain|0012345.2026.104-86|Silva|-|1|exact|…Autos [00123 45.2026.104-86]…"]
  })
}

// These are the bytes that the wide spaces and dashes are made of.
const space_bytes: List<u8> = [' ', 0xC2, 0xC2, 0xA0, 0xAD, 0xE2, 0x80, 0x8B, 0xEF, 0xBB, 0xBF]

test "a number is certain just if all that's inside it is spaces" (seed: u32) with scenarios {
  var rng = random.new(seed), text = List<u8>(), expected = List<Text>()
  number = damage.numbers[0]
  for page in 1..=128 {
    var inside = List.filled_by(rng.below(3), _ => space_bytes[rng.below(space_bytes.size)])
    if inside.is_empty() { inside.push(u8(127 + page)) }

    at = 1 + rng.below(number.size - 1)
    text.extend(concat(["que ", number[..at], inside, number[at..], " que\u{C}Diário\n"]))
    if model.is_blank(inside) { expected.push("{page}") }
  }

  with_tool(() => {
    certain = run("docket", input: text).rows.filter(row => row.starts_with("certain"))
    expect certain.map(row => "{row.split('|').list()[4]}") == expected
  })
}

test "a lone 0xC2 gives just what a lone 0xC3 does" (
  seed: u32,
  heading_lines: damage.LineCount,
  footer_lines: damage.LineCount,
) with scenarios {
  layout = Layout { heading_lines, footer_lines }
  var rng = random.new(seed), with_c2 = List<u8>(), with_c3 = List<u8>()
  for byte in concat([damage.faulty_notices(edit rng, layout), damage.patchy_pages(edit rng)]) {
    if byte is not 0x80..=0xBF and rng.below(30) == 0 {
      with_c2.push(0xC2)
      with_c3.push(0xC3)
    }

    with_c2.push(byte)
    with_c3.push(byte)
  }

  with_tool(() => {
    arguments = "--near docket --heading-lines {heading_lines} --footer-lines {footer_lines}"
    expect run_command(arguments, input: with_c2) == run_command(arguments, input: with_c3)
  })
}

test "an invisible character inside a number or above a heading is a space" with scenarios {
  with_tool(() => {
    files: List<Text> = [
      "Autos 00123\u{200C}45.2026\u{200D}.104-86 fim\n",
      "Autos\u{200E}15550\u{2060}88.2026.007-\u{200F}59 fim\n",
      "Autos 04819\n\u{C}\u{2060}\nDiário 7\n07.2025.031-32 fim\n",
    ]

    expect run("docket", files).lines() == [
      "certain|0012345.2026.104-86|Silva|a|1|exact|…Autos [00123 45.2026 .104-86] fim …",
      "certain|1555088.2026.007-59|Lima|b|1|exact|…Autos [15550 88.2026.007- 59] fim …",
      "certain|0481907.2025.031-32|Souza|c|1 to 2|exact|…Autos [04819 07.2025.031-32] fim …",
      "sieve: 3 certain, 0 for review, 3 seen",
    ]
  })
}

test "each invisible character is treated as U+200B is, in notices, the docket and a file's name" (
  seed: u32,
) with scenarios {
  var rng = random.new(seed), text = List<u8>()
  for byte in concat([damage.faulty_notices(edit rng, Layout {}), damage.patchy_pages(edit rng)]) {
    text.push(byte)
    if byte < 0x80 and rng.below(10) == 0 { text.extend("§") }
  }

  other = ["\u{200C}", "\u{200D}", "\u{200E}", "\u{200F}", "\u{2060}"][rng.below(5)]
  with_tool(() => {
    var results = List<CommandResult>()
    for invisible in ["\u{200B}", other] {
      write_file(
        "cases",
        "0012345.2026.104-86 §Sil§va§\n#§ 0481907.2025.031-32\n".replace("§", invisible),
      )
      write_file("day{invisible}", "Autos 0012345.2026.104-86")
      input = text.replace("§", invisible)
      results.push(run_command("--near cases - day{invisible}", input: input))
    }

    expect results[1]
      == CommandResult { ..results[0], stdout: results[0].stdout.replace("\u{200B}", other) }
  })
}

test "a run of one letter doesn't stall the search for near misses" with scenarios {
  with_tool(() => {
    files: List<Text> = ["{"G".repeat(79)}\n".repeat(1250), "Autos 4958549.2024.547-06 fim\n"]
    write_file("docket", "4958549.2024.547-05 Rocha\n")
    expect run("--near docket", files).lines() == [
      "near|4958549.2024.547-05|Rocha|b|1|wrong character|…Autos [4958549.2024.547-06] fim …",
      "sieve: a: it has no case numbers at all",
      "sieve: 0 certain, 0 for review, 1 near, 1 seen",
    ]
  })
}
