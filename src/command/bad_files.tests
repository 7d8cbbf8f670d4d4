// Files of notices that fail the run, and then those that only get a warning.
import random
import server/scenarios { CommandResult, run_command, write_file }
import ../damage
import ../main { run, with_tool }
import ../model
import ../report

// The ways in which a small file is sifted. A test gives its text as both `day` and standard input.
table Route | file: Str | arguments: Str {
  piped     | "-"       | "docket -"
  named     | "day"     | "docket day"
  with_near | "day"     | "docket day --near"
}

fn model_exit_code(text: [u8]) -> Int {
  if model.is_text(text) { 0 } else { 1 }
}

test "a file that can't be read fails the run, after the others are sifted" with scenarios {
  with_tool(() => {
    write_file("day", "0481907.2025.031-32")
    result = run_command("docket x day")
    expect result.exit_code == 1 and result.stdout.contains("certain\t0481907.2025.031-32")
    expect result.stderr.lines() == [
      "sieve: \"x\": no such file or folder",
      "sieve: 1 certain, 0 for review, 1 seen",
      "sieve: the list is incomplete: 1 of the files couldn't be read",
    ]
  })
}

test "whatever fails, exit code 0 means that the whole list was printed" with scenarios {
  with_tool(() => {
    write_file("a", "Autos 0481907.2025.031-32")
    write_file("b", "Autos 00123\u{C}Diário\n45.2026.104-86")
    whole = run_command("docket a b")
    expect whole.exit_code == 0 and whole.stdout.lines().size == 3

    result = simulate(() => run_command("docket a b"))
    expect (result.exit_code == 0) == (result == whole)
  })
}

test "whatever fails, exit code 0 means that every near row was printed" with scenarios {
  with_tool(() => {
    write_file("a", "Autos 0481907.2025.031-37")
    write_file("b", "Autos 00123\u{C}Diário\n45.2026.10486")
    whole = run_command("--near docket a b")
    expect whole.exit_code == 0 and whole.stdout.lines().size == 3

    result = simulate(() => run_command("--near docket a b"))
    expect (result.exit_code == 0) == (result == whole)
  })
}

test "a PDF, UTF-16 text and bare form feeds fail the run, and are still sifted" with scenarios {
  with_tool(() => {
    write_file("pdf", "%PDF-1.7\n/Title (0481907.2025.031-32)\n")
    write_file("wide", "Autos 0012345.2026.104-86\n".bytes.flat_map(byte => [byte, 0]))
    write_file("blank", "\u{C} \n\u{C}\r\n\u{C}")
    write_file("quiet", "Sem expediente hoje.\n")
    write_file("good", "Autos 0012345.2026.104-86 fim\n")
    output = run("docket pdf wide blank quiet good", exit_code: 1)
    expect output.rows == [
      "certain|0481907.2025.031-32|Souza|pdf|1|exact|…%PDF-1.7 /Title ([0481907.2025.031-32]) …",
      "certain|0012345.2026.104-86|Silva|good|1|exact|…Autos [0012345.2026.104-86] fim …",
    ]
    expect output.messages == [
      "sieve: pdf: it's a PDF, and not text",
      "sieve: wide: it has a zero byte, so it isn't UTF-8 text",
      "sieve: blank: it's empty or blank",
      "sieve: quiet: it has no case numbers at all",
      "sieve: 2 certain, 0 for review, 2 seen",
      "sieve: the list is incomplete: 3 of the files couldn't be read",
    ]
  })
}

test "a copy that ends in zero bytes fails the run, and is still sifted" with scenarios {
  with_tool(() => {
    write_file(
      "a",
      "Autos 0012345.2026.104-86 fim\n{"Cumpra-se.\n".repeat(120)}{"\u{0}".repeat(8)}",
    )
    write_file("b", "Autos 1555088.2026.007-59 fim\n")
    expect run("docket a b", exit_code: 1).lines() == [
      "certain|0012345.2026.104-86|Silva|a|1|exact|…Autos [0012345.2026.104-86] fim Cumpra-se. Cumpra-se. Cumpra-se. Cumpra-se.…",
      "certain|1555088.2026.007-59|Lima|b|1|exact|…Autos [1555088.2026.007-59] fim …",
      "sieve: a: it has a zero byte, so it isn't UTF-8 text",
      "sieve: 2 certain, 0 for review, 2 seen",
      "sieve: the list is incomplete: 1 of the files couldn't be read",
    ]
  })
}

test "empty standard input fails the run" with scenarios {
  with_tool(() => {
    expect run_command("docket") == CommandResult {
      exit_code: 1,
      stdout: report.header,
      stderr: "sieve: -: it's empty or blank\nsieve: 0 certain, 0 for review, 0 seen\n"
        + "sieve: the list is incomplete: 1 of the files couldn't be read\n",
    }
  })
}

test "a file that isn't text still fails, and its near misses are listed" with scenarios {
  with_tool(() => {
    result = run_command("--near docket", input: "%PDF-1.7 (0481907.2025.03132)")
    expect result.exit_code == 1 and result.stdout.contains("near\t0481907.2025.031-32")
  })
}

test "a PDF is only called that, even with a zero byte and a blank page" with scenarios {
  with_tool(() => {
    write_file("a", "%PDF-1.7\u{0}\n\u{C}\u{C}Diário\nAutos 0012845.2026.104-86 fim\n")
    expect run("--near docket a", exit_code: 1).lines() == [
      "near|0012345.2026.104-86|Silva|a|3|wrong character|…%PDF-1.7\u{FFFD} Diário Autos [0012845.2026.104-86] fim …",
      "sieve: a: it's a PDF, and not text",
      "sieve: 0 certain, 0 for review, 1 near, 1 seen",
      "sieve: the list is incomplete: 1 of the files couldn't be read",
    ]
  })
}

const file_starts: List<Text> = ["", "", "", "%PDF-", "%PDF", " %PDF-", "\u{FEFF}%PDF-"]
const file_middles: List<Text> = ["", "", "\u{0}", "\u{0}", "x", "à", "—", "0481907.2025.031-32"]

test "a file fails just if it isn't text, and is sifted either way" (seed: u32) with scenarios {
  var rng = random.new(seed)
  blanks = model.blanks
  var text = file_starts[rng.below(file_starts.size)]
  lead = [0, 1020, 5000][rng.below(3)] + rng.below(6)
  while text.size < lead { text.push_char(blanks[rng.below(blanks.size)]) }
  text.add(file_middles[rng.below(file_middles.size)])
  for _ in 0..rng.below(3) { text.push_char(blanks[rng.below(blanks.size)]) }

  with_tool(() => {
    write_file("day", text)
    for result in [run_command("docket day"), run_command("docket", input: text)] {
      expect result.exit_code == model_exit_code(text)
      expect result.stdout.contains("certain") == text.contains("031-32")
    }
  })
}

test "blank pages get one warning, which counts them and names the first" with scenarios {
  with_tool(() => {
    files: List<Text> = [
      "Autos 0012345.2026.104-86 fim\n\u{C}Diário\n\u{C}\u{C} \t\r\n\n\u{C}Diário\nAutos 1555088.2026.007-59 fim\n\u{C}\n",
    ]

    expect run("docket", files).lines() == [
      "certain|0012345.2026.104-86|Silva|a|1|exact|…Autos [0012345.2026.104-86] fim Diário Diário Autos 1555088.2026…",
      "certain|1555088.2026.007-59|Lima|a|5|exact|….2026.104-86 fim Diário Diário Autos [1555088.2026.007-59] fim …",
      "sieve: a: blank pages: 2 (the first is page 3)",
      "sieve: 2 certain, 0 for review, 2 seen",
    ]

    input = "Autos 00123\n\u{C}\n\u{C}Diário\n45.2026.104-86 fim\n"
    expect run("--near --once docket", input: input).lines() == [
      "certain|0012345.2026.104-86|Silva|-|1 to 3|exact|…Autos [00123 45.2026.104-86] fim …",
      "sieve: -: blank pages: 1 (the first is page 2)",
      "sieve: 1 certain, 0 for review, 0 near, 0 left out, 1 seen",
    ]
  })
}

test "the first page is blank if the file begins with a form feed" with scenarios {
  with_tool(() => {
    write_file("=a", "\u{C}Diário\nAutos 0481907202503132 fim\n")
    expect run("--near docket =a").lines() == [
      "near|0481907.2025.031-32|Souza|'=a|2|lost punctuation|… Diário Autos [0481907202503132] fim …",
      "sieve: \"=a\": blank pages: 1 (the first is page 1)",
      "sieve: 0 certain, 0 for review, 1 near, 0 seen",
    ]
  })
}

test "a file of text is warned of just if it has blank pages" (seed: u32) with scenarios {
  var rng = random.new(seed)
  text = concat([if rng.below(10) == 0 { "%PDF-" } else { "" }, damage.patchy_pages(edit rng)])
  blank = model.blank_pages(text)
  route = Route.all[rng.below(Route.all.size)]
  name = route.file
  with_tool(() => {
    write_file("day", text)
    messages = run(route.arguments, input: text, exit_code: model_exit_code(text)).messages
    warnings = messages.filter(line => line.contains("blank pages"))
    if model.is_text(text) and blank.first() is some(first) {
      expect warnings == ["sieve: {name}: blank pages: {blank.size} (the first is page {first})"]
    } else {
      expect warnings == []
    }
  })
}

test "a file in Windows-1252 gets a warning, and its encoding isn't guessed" with scenarios {
  with_tool(() => {
    write_file("day", concat([
      "0012345.2026.104",
      [0x96],
      "86 e 0481907.2025.031-32, r",
      [0xE9],
      "u",
    ]))
    expect run("docket day").lines() == [
      "certain|0481907.2025.031-32|Souza|day|1|exact|…0012345.2026.104\u{FFFD}86 e [0481907.2025.031-32], r\u{FFFD}u…",
      "sieve: day: it isn't UTF-8, so some numbers may be missed",
      "sieve: 1 certain, 0 for review, 1 seen",
    ]
  })
}

test "a file of text is warned of just if it has a byte that isn't UTF-8" (seed: u32)
    with scenarios {
  var rng = random.new(seed)
  text = concat([if rng.below(10) == 0 { "\u{0}" } else { "" }, damage.maybe_misencoded(edit rng)])
  route = Route.all[rng.below(Route.all.size)]
  name = route.file
  with_tool(() => {
    write_file("day", text)
    messages = run(route.arguments, input: text, exit_code: model_exit_code(text)).messages
    warnings = messages.count(line => line.starts_with("sieve: {name}: it isn't UTF-8"))
    expect warnings == Int(model.is_text(text) and text.utf8() is none)
  })
}

test "a file with nothing like a case number gets a warning" with scenarios {
  with_tool(() => {
    write_file("scan", "Sem expediente hoje.")
    expect run_command("docket scan") == CommandResult {
      stdout: report.header,
      stderr: "sieve: scan: it has no case numbers at all\nsieve: 0 certain, 0 for review, 0 seen\n",
    }
  })
}

test "only a file with no near row is warned of for having no numbers" with scenarios {
  with_tool(() => {
    expect run("--near docket", ["0012345202610486", "Sem expediente."]).lines() == [
      "near|0012345.2026.104-86|Silva|a|1|lost punctuation|…[0012345202610486]…",
      "sieve: b: it has no case numbers at all",
      "sieve: 0 certain, 0 for review, 1 near, 0 seen",
    ]
  })
}
