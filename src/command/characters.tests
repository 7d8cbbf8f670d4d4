// Spaces, dashes and stray bytes inside a number.
import random
import server/scenarios { CommandResult, run_command, write_file }
import ../damage
import ../layout { Layout }
import ../main { run, with_tool }
import ../model

test "a thin space or a narrow no-break space is a space" with scenarios {
  with_tool(() => {
    expect run("docket", input: "04819\u{2009}07.2025.\u{202F}031-32").rows
      == ["certain|0481907.2025.031-32|Souza|-|1|exact|…[04819 07.2025. 031-32]…"]
  })
}

test "any of Unicode's spaces and line ends gives the rows that an ASCII one does" (
  seed: u32,
  heading_lines: damage.LineCount,
  footer_lines: damage.LineCount,
) with scenarios {
  layout = Layout { heading_lines, footer_lines }
  var rng = random.new(seed)
  (wide, plain) = damage.with_wide_spaces(edit rng, damage.notices(edit rng, layout, 600))
  with_tool(() => {
    arguments = "docket --heading-lines {heading_lines} --footer-lines {footer_lines}"
    expect run_command(arguments, input: wide) == run_command(arguments, input: plain)
  })
}

test "an invisible character inside a number or above a heading is a space" with scenarios {
  with_tool(() => {
    files: List<Text> = [
      "Autos 00123\u{200C}45.2026\u{200D}.104-86 fim\n",
      "Autos\u{200E}15550\u{2060}88.2026.007-\u{200F}59 fim\n",
      "Autos 04819\n\u{C}\u{2060}\nDiário 7\n07.2025.031-32 fim\n",
    ]

    expect run("docket", files).lines() == [
      "certain|0012345.2026.104-86|Silva|a|1|exact|…Autos [00123 45.2026 .104-86] fim …",
      "certain|1555088.2026.007-59|Lima|b|1|exact|…Autos [15550 88.2026.007- 59] fim …",
      "certain|0481907.2025.031-32|Souza|c|1 to 2|exact|…Autos [04819 07.2025.031-32] fim …",
      "sieve: 3 certain, 0 for review, 3 seen",
    ]
  })
}

test "each invisible character is treated as U+200B is, in notices, the docket and a file's name" (
  seed: u32,
) with scenarios {
  var rng = random.new(seed), text = List<u8>()
  for byte in concat([damage.faulty_notices(edit rng, Layout {}), damage.patchy_pages(edit rng)]) {
    text.push(byte)
    if byte < 0x80 and rng.below(10) == 0 { text.extend("§") }
  }

  other = ["\u{200C}", "\u{200D}", "\u{200E}", "\u{200F}", "\u{2060}"][rng.below(5)]
  with_tool(() => {
    var results = List<CommandResult>()
    for invisible in ["\u{200B}", other] {
      write_file(
        "cases",
        "0012345.2026.104-86 §Sil§va§\n#§ 0481907.2025.031-32\n".replace("§", invisible),
      )
      write_file("day{invisible}", "Autos 0012345.2026.104-86")
      input = text.replace("§", invisible)
      results.push(run_command("--near cases - day{invisible}", input: input))
    }

    expect results[1]
      == CommandResult { ..results[0], stdout: results[0].stdout.replace("\u{200B}", other) }
  })
}

test "a lone 0xC2 is a stray character, and a lone 0xA0 is a space" with scenarios {
  with_tool(() => {
    stray = concat(["Autos 00123", [0xC2], "45.2026.104-86"])
    expect run("docket", input: stray).rows == []
    expect run("--near docket", input: stray).rows == [
      "near|0012345.2026.104-86|Silva|-|1|extra character|…Autos [00123\u{FFFD}45.2026.104-86]…",
    ]

    expect run("docket", input: concat(["Autos 00123", [0xA0], "45.2026.104-86"])).rows
      == ["certain|0012345.2026.104-86|Silva|-|1|exact|…Autos [00123 45.2026.104-86]…"]
  })
}

test "a lone 0xC2 gives just what a lone 0xC3 does" (
  seed: u32,
  heading_lines: damage.LineCount,
  footer_lines: damage.LineCount,
) with scenarios {
  layout = Layout { heading_lines, footer_lines }
  var rng = random.new(seed), with_c2 = List<u8>(), with_c3 = List<u8>()
  for byte in concat([damage.faulty_notices(edit rng, layout), damage.patchy_pages(edit rng)]) {
    if byte is not 0x80..=0xBF and rng.below(30) == 0 {
      with_c2.push(0xC2)
      with_c3.push(0xC3)
    }

    with_c2.push(byte)
    with_c3.push(byte)
  }

  with_tool(() => {
    arguments = "--near docket --heading-lines {heading_lines} --footer-lines {footer_lines}"
    expect run_command(arguments, input: with_c2) == run_command(arguments, input: with_c3)
  })
}

// These are the bytes that the wide spaces and dashes are made of.
const space_bytes: List<u8> = [' ', 0xC2, 0xC2, 0xA0, 0xAD, 0xE2, 0x80, 0x8B, 0xEF, 0xBB, 0xBF]

test "a number is certain just if all that's inside it is spaces" (seed: u32) with scenarios {
  var rng = random.new(seed), text = List<u8>(), expected = List<Text>()
  number = damage.numbers[0]
  for page in 1..=128 {
    var inside = List.filled_by(rng.below(3), _ => space_bytes[rng.below(space_bytes.size)])
    if inside.is_empty() { inside.push(u8(127 + page)) }

    at = 1 + rng.below(number.size - 1)
    text.extend(concat(["que ", number[..at], inside, number[at..], " que\u{C}Diário\n"]))
    if model.is_blank(inside) { expected.push("{page}") }
  }

  with_tool(() => {
    certain = run("docket", input: text).rows.filter(row => row.starts_with("certain"))
    expect certain.map(row => "{row.split('|').list()[4]}") == expected
  })
}

test "another dash, or a stray one, is a repair that's shown as it was scanned" with scenarios {
  with_tool(() => {
    for scanned in [
      "0481907.2025.031–32",
      "04819-\n07.2025.031-32",
      "04819\u{AD}\n07.2025.031-32",
      "0481907.2025.031-\n-32",
    ] {
      context = "…Autos [{scanned.replace("\n", " ")}] — fim …"
      expect run("docket", input: "Autos {scanned} — fim\n").rows
        == ["review|0481907.2025.031-32|Souza|-|1|repair 1 of 1|{context}"]
    }
  })
}

test "a dash beside a number is no repair, and a longer run ends one" with scenarios {
  with_tool(() => {
    expect run("docket", input: "Autos –0481907.2025.031-\n32- fim\n").rows
      == ["certain|0481907.2025.031-32|Souza|-|1|exact|…Autos –[0481907.2025.031- 32]- fim …"]
    expect run("docket", input: "Autos 00123-\n-45.2026.104-86 e 0481907.2025.031---32 fim\n").rows
      == []
  })
}
