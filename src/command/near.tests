// The rows that `--near` adds.
import random
import server/scenarios { run_command, write_file }
import ../damage
import ../fixtures
import ../layout { Layout }
import ../main { run, with_tool }
import ../near_model

test "a wrong character gives a near row, and two give none" with scenarios {
  with_tool(() => {
    files: List<Text> = [
      "Autos 0012845.2026.104-86 fim\n",
      "Autos 1555088°2026.007-59 fim\n",
      "Autos 0481907.2025.031-37 fim\n",
      "Autos 0012345-2026.104-86 fim\n",
      "Autos 0012845.2026.104-87 fim\n",
    ]

    expect run("--near docket", files).lines() == [
      "near|0012345.2026.104-86|Silva|a|1|wrong character|…Autos [0012845.2026.104-86] fim …",
      "near|1555088.2026.007-59|Lima|b|1|wrong character|…Autos [1555088°2026.007-59] fim …",
      "near|0481907.2025.031-32|Souza|c|1|wrong character|…Autos [0481907.2025.031-37] fim …",
      "near|0012345.2026.104-86|Silva|d|1|wrong character|…Autos [0012345-2026.104-86] fim …",
      "sieve: 0 certain, 0 for review, 4 near, 3 seen",
    ]
  })
}

test "an extra character, lost punctuation and a lost digit each give a near row" with scenarios {
  with_tool(() => {
    files: List<Text> = [
      "Autos 00123445.2026.104-86 fim\n",
      "Autos 15550§88.2026.007-59 fim\n",
      "Autos 0481907.2025.031-3'2 fim\n",
      "Autos 0012345202610486 fim\n",
      "Autos 1555088 2026.007-59 fim\n",
      "Autos 0481907.225.031-32 fim\n",
    ]

    expect run("--near docket", files).lines() == [
      "near|0012345.2026.104-86|Silva|a|1|extra character|…Autos [00123445.2026.104-86] fim …",
      "near|1555088.2026.007-59|Lima|b|1|extra character|…Autos [15550§88.2026.007-59] fim …",
      "near|0481907.2025.031-32|Souza|c|1|extra character|…Autos [0481907.2025.031-3'2] fim …",
      "near|0012345.2026.104-86|Silva|d|1|lost punctuation|…Autos [0012345202610486] fim …",
      "near|1555088.2026.007-59|Lima|e|1|lost punctuation|…Autos [1555088 2026.007-59] fim …",
      "near|0481907.2025.031-32|Souza|f|1|lost digit|…Autos [0481907.225.031-32] fim …",
      "sieve: 0 certain, 0 for review, 6 near, 1 seen",
    ]
  })
}

test "a fault may be at either end of a number" with scenarios {
  with_tool(() => {
    files: List<Text> = [
      "Autos nº 012345.2026.104-86 fim\n",
      "Autos 0012345.2026.104-8 fim\n",
      "Autos X012345.2026.104-86 fim\n",
      "Autos 0012345.2026.104-8\n\u{C}Diário\nCumpra-se\n",
    ]

    expect run("--near docket", files).lines() == [
      "near|0012345.2026.104-86|Silva|a|1|lost digit|…Autos nº [012345.2026.104-86] fim …",
      "near|0012345.2026.104-86|Silva|b|1|lost digit|…Autos [0012345.2026.104-8] fim …",
      "near|0012345.2026.104-86|Silva|c|1|wrong character|…Autos [X012345.2026.104-86] fim …",
      "near|0012345.2026.104-86|Silva|d|1|lost digit|…Autos [0012345.2026.104-8] Diário Cumpra-se …",
      "sieve: 0 certain, 0 for review, 4 near, 0 seen",
    ]
  })
}

test "a near miss passes over footers and headings, and takes nothing from them" with scenarios {
  with_tool(() => {
    files: List<Text> = [
      "Autos OO1Z8-\n12\n\u{C}Diário\n45,2026.104–B6 fim\n",
      "Autos 00123\n4\n\u{C}Diário\n5.2026.104-86 fim\n",
      "Autos 15550\n7\n\u{C}8\n8.2026.007-59 fim\n",
      "Autos 0012345.2026.104-8\n7\n\u{C}Diário\n6 fim\n",
    ]

    expect run("--near --footer-lines 1 docket", files).lines() == [
      "near|0012345.2026.104-86|Silva|a|1 to 2|wrong character|…Autos [OO1Z8- 45,2026.104–B6] fim …",
      "near|0012345.2026.104-86|Silva|b|1 to 2|lost digit|…Autos [00123 5.2026.104-86] fim …",
      "near|1555088.2026.007-59|Lima|c|1 to 2|lost digit|…Autos [15550 8.2026.007-59] fim …",
      "certain|0012345.2026.104-86|Silva|d|1 to 2|exact|…Autos [0012345.2026.104-8 6] fim …",
      "sieve: 1 certain, 0 for review, 3 near, 5 seen",
    ]
  })
}

test "near rows come after a file's other rows" with scenarios {
  with_tool(() => {
    files: List<Text> = [
      "Ver 0481907.2025.031-37 e 0012345.2026.104-86 e 155508B.2026.007-59\n",
      "Ver 0012345.2026.104 86 e 0012345.2026.104-86\n",
    ]

    expect run("--near docket", files).lines() == [
      "certain|0012345.2026.104-86|Silva|a|1|exact|…Ver 0481907.2025.031-37 e [0012345.2026.104-86] e 155508B.2026.007-59 …",
      "review|1555088.2026.007-59|Lima|a|1|repair 1 of 1|…Ver 0481907.2025.031-37 e 0012345.2026.104-86 e [155508B.2026.007-59] …",
      "near|0481907.2025.031-32|Souza|a|1|wrong character|…Ver [0481907.2025.031-37] e 0012345.2026.104-86 e 155508B.2026.007-59 …",
      "certain|0012345.2026.104-86|Silva|b|1|exact|…Ver 0012345.2026.104 86 e [0012345.2026.104-86] …",
      "near|0012345.2026.104-86|Silva|b|1|lost punctuation|…Ver [0012345.2026.104 86] e 0012345.2026.104-86 …",
      "sieve: 2 certain, 1 for review, 2 near, 4 seen",
    ]
  })
}

test "a near miss of two cases gets two rows, and another case's number gets none" with scenarios {
  with_tool(() => {
    files: List<Text> = [
      "Autos 0012445.2026.104-86 fim\n",
      "Autos 3155588.2026.007-59 fim\n",
      "Autos nº 155588.2026.007-59 fim\n",
      "Autos 00012345.2026.104-86 fim\n",
    ]

    write_file("docket", fixtures.docket_text + "0012442.2026.104-86 Rocha\n")
    expect run("--near docket", files).lines() == [
      "near|0012345.2026.104-86|Silva|a|1|wrong character|…Autos [0012445.2026.104-86] fim …",
      "near|0012442.2026.104-86|Rocha|a|1|wrong character|…Autos [0012445.2026.104-86] fim …",
      "near|1555088.2026.007-59|Lima|c|1|lost digit|…Autos nº [155588.2026.007-59] fim …",
      "review|0012345.2026.104-86|Silva|d|1|touches a digit|…Autos 0[0012345.2026.104-86] fim …",
      "sieve: 0 certain, 1 for review, 3 near, 3 seen",
    ]
  })
}

test "a digit before a damaged number hides it, if together they pass the check" with scenarios {
  with_tool(() => {
    expect run("--near docket", input: "fls. 3 155588.2026.007-59").rows == []
    expect run("--near docket", input: "fls. 4 155588.2026.007-59").rows
      == ["near|1555088.2026.007-59|Lima|-|1|lost digit|…fls. 4 [155588.2026.007-59]…"]
  })
}

test "without the option there are no near rows" with scenarios {
  with_tool(() => {
    files: List<Text> = ["Autos 0012845.2026.104-86 e 1555088202600759 e 0481907.2025.031-32\n"]

    expect run("docket", files).lines() == [
      "certain|0481907.2025.031-32|Souza|a|1|exact|…Autos 0012845.2026.104-86 e 1555088202600759 e [0481907.2025.031-32] …",
      "sieve: 1 certain, 0 for review, 2 seen",
    ]
  })
}

test "a wrong character that a terminal would obey isn't shown" with scenarios {
  with_tool(() => {
    for wrong in [[u8(0x1B)][..], [u8(0xFF)][..], "\u{85}".bytes] {
      expect run("--near docket", input: concat(["04819", wrong, "7.2025.031-32"])).rows
        == ["near|0481907.2025.031-32|Souza|-|1|wrong character|…[04819\u{FFFD}7.2025.031-32]…"]
    }
  })
}

test "the option adds the model's near rows, and changes nothing else" (
  seed: u32,
  heading_lines: damage.LineCount,
  footer_lines: damage.LineCount,
) with scenarios {
  layout = Layout { heading_lines, footer_lines }
  var rng = random.new(seed)
  text = concat([
    damage.numbers[3],
    damage.faulty_notices(edit rng, layout),
    damage.scan(edit rng, layout),
  ])
  expected = near_model.expected_misses(text, fixtures.our_numbers, layout)
  with_tool(() => {
    arguments = "docket --heading-lines {heading_lines} --footer-lines {footer_lines}"
    plain = run_command(arguments, input: text)
    result = run_command("{arguments} --near", input: text)
    expect result.exit_code == plain.exit_code and result.stdout.starts_with(plain.stdout)
    expect result.stderr == plain.stderr.replace("review,", "review, {expected.size} near,")

    added = result.stdout[plain.stdout.size..].lines().map(row => row.split('\t').list())
    expect added.map(row => "{row[0]}|{row[1]}|{row[4]}|{row[5]}") == expected.map(miss => {
      (first, last) = miss.pages
      pages = if first == last { "{first}" } else { "{first} to {last}" }
      "near|{miss.number}|{pages}|{miss.reason}"
    })
  })
}

test "a run of one letter doesn't stall the search for near misses" with scenarios {
  with_tool(() => {
    files: List<Text> = ["{"G".repeat(79)}\n".repeat(1250), "Autos 4958549.2024.547-06 fim\n"]
    write_file("docket", "4958549.2024.547-05 Rocha\n")
    expect run("--near docket", files).lines() == [
      "near|4958549.2024.547-05|Rocha|b|1|wrong character|…Autos [4958549.2024.547-06] fim …",
      "sieve: a: it has no case numbers at all",
      "sieve: 0 certain, 0 for review, 1 near, 1 seen",
    ]
  })
}
