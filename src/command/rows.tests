// What a row has in its cells.
import random
import shlex
import server/scenarios { CommandResult, run_command, write_file }
import ../damage
import ../fixtures
import ../layout { Layout }
import ../main { run, with_tool }
import ../model

test "a match is listed with its label, file, page and context" with scenarios {
  with_tool(() => {
    write_file("day", "Autos 7000618.2024.210-69\n\u{C}Diário\nAutos 00123\n  45.2026.104-86, réu")
    expect run_command("docket day") == CommandResult {
      stdout: "verdict\tnumber\tcase\tfile\tpage\treason\tcontext\n"
        + "certain\t0012345.2026.104-86\tSilva\tday\t2\texact\t"
        + "…Autos 7000618.2024.210-69 Diário Autos [00123 45.2026.104-86], réu…\n",
      stderr: "sieve: 1 certain, 0 for review, 2 seen\n",
    }
  })
}

const demo_docket: [u8] = embed "../../demo/docket.txt"
const demo_notices: [u8] = embed "../../demo/notices.txt"

test "the demo gives the rows that README.md shows" with scenarios {
  with_tool(() => {
    write_file("demo", demo_docket)
    expect run("demo", input: demo_notices).rows.map(row => row.cut_last('|').0.replace("|-|", "|"))
      == [
        "certain|1555088.2026.007-59|Lima v. Aérea Sul|1|exact",
        "certain|0481907.2025.031-32|Souza v. Banco Azul|1 to 2|exact",
        "review|0012345.2026.104-86|Silva v. Fone|2|repair 1 of 2",
        "review|0017345.2026.104-30|(not on the docket)|2|repair 2 of 2",
      ]
  })
}

const readme: [u8] = embed "../../README.md"

test "README.md's examples print just what it shows" with scenarios {
  with_tool(() => {
    write_file("demo/docket.txt", demo_docket)
    write_file("demo/notices.txt", demo_notices)
    for result in [
      run_command("demo/docket.txt demo/notices.txt"),
      run_command("--near demo/docket.txt", input: "Autos 0012845.2026.104-86\n"),
    ] {
      shown = (result.stdout + result.stderr).lines().map(line => "    {line}\n").join("")
      expect result.exit_code == 0 and readme.contains("\n\n{shown}\n")
    }
  })
}

test "each kind of row has all of its case's label, or an empty cell if it has none"
    with scenarios {
  label = each("", "Silva v. Fone")
  with_tool(() => {
    write_file("docket", "0012345.2026.104-86 {label}".trim())
    input = "0012345.2026.104-86 e 0012345.2026.1O4-86 e 0012845.2026.104-86"
    expect run("--near docket", input: input).rows.map(row => row.cut_text("|…").0) == [
      "certain|0012345.2026.104-86|{label}|-|1|exact",
      "review|0012345.2026.104-86|{label}|-|1|repair 1 of 1",
      "near|0012345.2026.104-86|{label}|-|1|wrong character",
    ]
  })
}

test "every repair that passes gets a row" with scenarios {
  with_tool(() => {
    expect run("docket", input: "001Z345.2026.104-BG").rows == [
      "review|0012345.2026.104-86|Silva|-|1|repair 1 of 2|…[001Z345.2026.104-BG]…",
      "review|0017345.2026.104-30|(not on the docket)|-|1|repair 2 of 2|…[001Z345.2026.104-BG]…",
    ]
  })
}

test "a number that touches a digit says so" with scenarios {
  with_tool(() => {
    expect run("docket -", input: "0481907.2025.031-321").rows
      == ["review|0481907.2025.031-32|Souza|-|1|touches a digit|…[0481907.2025.031-32]1…"]
  })
}

test "standard input is listed in its turn among the files" with scenarios {
  with_tool(() => {
    write_file("a", "Autos 00123\u{2009}45.2026\u{2028}.104-86\u{1B} fim\n")
    write_file("b", "Autos 0481907.2025.031-327 fim\n")
    expect run("docket a - b", input: "Autos l555O88,2026.007-59 fim\n").lines() == [
      "certain|0012345.2026.104-86|Silva|a|1|exact|…Autos [00123 45.2026 .104-86]\u{FFFD} fim …",
      "review|1555088.2026.007-59|Lima|-|1|repair 1 of 1|…Autos [l555O88,2026.007-59] fim …",
      "review|0481907.2025.031-32|Souza|b|1|touches a digit|…Autos [0481907.2025.031-32]7 fim …",
      "sieve: 1 certain, 2 for review, 3 seen",
    ]
  })
}

test "the context has whole characters, and nothing that a terminal would obey" with scenarios {
  with_tool(() => {
    input = concat(["é".repeat(30), "\u{1B}0481907.2025.031-32", [0xFF], "é".repeat(30)])
    context = "…{"é".repeat(23)}\u{FFFD}[0481907.2025.031-32]\u{FFFD}{"é".repeat(23)}…"
    expect run("docket", input: input).rows
      == ["certain|0481907.2025.031-32|Souza|-|1|exact|{context}"]
  })
}

// Returns the first five cells of each of a match's rows, sorted by number.
fn model_rows(expected: model.Expected) -> List<Text> {
  verdict = if expected.is_certain { "certain" } else { "review" }
  (first, last) = expected.pages
  pages = if first == last { "{first}" } else { "{first} to {last}" }
  expected.numbers.map(number => {
    digits = number.zero_pad(16)
    written = "{digits[..7]}.{digits[7..11]}.{digits[11..14]}-{digits[14..]}"
    label = fixtures.our_cases.first_where(case => case.number == written).map(case => case.label)
    "{verdict}|{written}|{label else "(not on the docket)"}|day|{pages}"
  })
}

test "the rows and the summary are the model's, with each mention once and in order" (
  seed: u32,
  heading_lines: damage.LineCount,
  footer_lines: damage.LineCount,
) with scenarios {
  layout = Layout { heading_lines, footer_lines }
  var rng = random.new(seed)
  text = concat([damage.notices(edit rng, layout, 150), damage.scan(edit rng, layout)])
  mentions = model.expected_matches(text, fixtures.our_values, layout)
  with_tool(() => {
    write_file("day", text)
    result = run_command("docket day --heading-lines {heading_lines} --footer-lines {footer_lines}")
    var left = copy result.stdout.lines()[1..]
    for mention in mentions {
      later = left.split_off(min(mention.numbers.size, left.size))
      expect left.map(row => row.split('\t').list()[..5].join("|")).sorted() == model_rows(mention)
      expect left.all(row => row.bytes.contains(concat(["[", mention.in_brackets, "]"])))
      left = later
    }

    certain = mentions.count(mention => mention.is_certain)
    seen = model.numbers_seen(text, layout)
    (exit_code, last_line) = if model.is_text(text) {
      (0, "")
    } else {
      (1, "sieve: the list is incomplete: 1 of the files couldn't be read\n")
    }

    expect result.exit_code == exit_code and left == []
    expect result.stderr.ends_with(
      "sieve: {certain} certain, {mentions.size - certain} for review, {seen} seen\n{last_line}"
    )
  })
}

test "a label or a file's name that a spreadsheet would misread gets an apostrophe" with scenarios {
  with_tool(() => {
    write_file(
      "cases",
      "0012345.2026.104-86 \"Silva v. Fone\n1555088.2026.007-59 =1+1\n0481907.2025.031-32 - Souza\n",
    )
    write_file("a", "Autos 0012345.2026.104-86 fim\n")
    write_file("@b", "Autos 1555088.2026.007-59 fim\n")
    write_file("+c", "Autos 0481907.2025.031-32 fim\n")
    expect run("cases a @b +c").lines() == [
      "certain|0012345.2026.104-86|'\"Silva v. Fone|a|1|exact|…Autos [0012345.2026.104-86] fim …",
      "certain|1555088.2026.007-59|'=1+1|'@b|1|exact|…Autos [1555088.2026.007-59] fim …",
      "certain|0481907.2025.031-32|'- Souza|'+c|1|exact|…Autos [0481907.2025.031-32] fim …",
      "sieve: 3 certain, 0 for review, 3 seen",
    ]
  })
}

test "only a cell's start counts, in a near row too, and standard input is still -" with scenarios {
  with_tool(() => {
    write_file(
      "cases",
      "0012345.2026.104-86 @Silva\n0012345.2026.104-86 =Fone\n1555088.2026.007-59 Lima \"Sul\" - 2\n",
    )
    expect run("--near cases", input: "Ver 0012845.2026.104-86 e 1555088.2026.007-59\n").rows == [
      "certain|1555088.2026.007-59|Lima \"Sul\" - 2|-|1|exact|…Ver 0012845.2026.104-86 e [1555088.2026.007-59] …",
      "near|0012345.2026.104-86|'@Silva; =Fone|-|1|wrong character|…Ver [0012845.2026.104-86] e 1555088.2026.007-59 …",
    ]
  })
}

const cell_pieces: List<Text> = [
  "\"",
  "=",
  "+",
  "-",
  "@",
  "'",
  "A",
  "é",
  " ",
  "\t",
  "\u{B}",
  "\u{C}",
]

fn any_cell(edit rng: random.Rng) -> Text {
  List.filled_by(1 + rng.below(3), _ => cell_pieces[rng.below(cell_pieces.size)]).join("")
}

fn looks_like_formula(cell: Str) -> Bool {
  cell.bytes.first() is some(first) and "\"=+-@".has(first)
}

fn made_safe(cell: Str) -> Text {
  if looks_like_formula(cell) { "'{cell}" } else { cell }
}

test "no label or file's name begins a cell with a quotation mark or a formula" (seed: u32)
    with scenarios {
  var rng = random.new(seed)
  (label, name) = (any_cell(edit rng), any_cell(edit rng))
  notice = "Ver 0012345.2026.104-86 e 0012345.2026.1O4-86 e 0012845.2026.104-86"
  with_tool(() => {
    // A case that's listed again takes its label from the later line.
    write_file(
      "cases",
      "0012345.2026.104-86\n".repeat(rng.below(2)) + "0012345.2026.104-86 {label}",
    )
    write_file(name, notice)
    result = run_command(shlex.join(["--near", "--", "cases", name]), input: notice)
    listed = result.stdout.lines()[1..].map(row => row.split('\t').list())
    expect listed.map(row => "{row[0]}") == ["certain", "review", "near"]

    words = label.split_in(ascii_set(" \t\u{B}\u{C}")).filter(word => not word.is_empty())
    shown_name =
      name.replace("\t", "\u{FFFD}").replace("\u{B}", "\u{FFFD}").replace("\u{C}", "\u{FFFD}")
    for row in listed {
      expect row.count(cell => looks_like_formula(cell)) == Int(name == "-")
      expect row[2] == made_safe(words.join(" "))
      expect row[3] == if name == "-" { name } else { made_safe(shown_name) }
    }
  })
}

test "a file's name gets no apostrophe on standard error" with scenarios {
  with_tool(() => {
    write_file("+c", "Sem expediente.")
    expect run_command("docket +c").stderr.starts_with("sieve: \"+c\": it has no case")
  })
}
