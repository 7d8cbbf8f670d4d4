// The rows that `--once` leaves out.
import random
import server/scenarios { run_command, write_file }
import ../damage
import ../fixtures
import ../layout { Layout }
import ../main { run, with_tool }
import ../model

test "a page's repeats of a case are left out, and counted" with scenarios {
  with_tool(() => {
    files: List<Text> = [
      "Autos 0012345.2026.104-86 e 1555088.2026.007-59\nVer 0012345.2026.104-86\nVer 00123 45.2026.\n104-86 fim\n",
    ]

    expect run("--once docket", files).lines() == [
      "certain|0012345.2026.104-86|Silva|a|1|exact|…Autos [0012345.2026.104-86] e 1555088.2026.007-59 Ver 0012345.2026.104-86 V…",
      "certain|1555088.2026.007-59|Lima|a|1|exact|…Autos 0012345.2026.104-86 e [1555088.2026.007-59] Ver 0012345.2026.104-86 Ver 00123 45.2026. 104-…",
      "sieve: 2 certain, 0 for review, 2 left out, 4 seen",
    ]
  })
}

test "each page and each file starts afresh, even one that's named twice" with scenarios {
  with_tool(() => {
    write_file(
      "a",
      "Autos 0012345.2026.104-86 e 0012345.2026.104-86\n\u{C}Diário\nAutos 0012345.2026.104-86 e 0012345.2026.104-86\n",
    )
    write_file("b", "Autos 0012345.2026.104-86 fim\n")
    expect run("--once docket a b a").lines() == [
      "certain|0012345.2026.104-86|Silva|a|1|exact|…Autos [0012345.2026.104-86] e 0012345.2026.104-86 Diário Autos 0012345.20…",
      "certain|0012345.2026.104-86|Silva|a|2|exact|…026.104-86 e 0012345.2026.104-86 Diário Autos [0012345.2026.104-86] e 0012345.2026.104-86 …",
      "certain|0012345.2026.104-86|Silva|b|1|exact|…Autos [0012345.2026.104-86] fim …",
      "certain|0012345.2026.104-86|Silva|a|1|exact|…Autos [0012345.2026.104-86] e 0012345.2026.104-86 Diário Autos 0012345.20…",
      "certain|0012345.2026.104-86|Silva|a|2|exact|…026.104-86 e 0012345.2026.104-86 Diário Autos [0012345.2026.104-86] e 0012345.2026.104-86 …",
      "sieve: 5 certain, 0 for review, 4 left out, 9 seen",
    ]
  })
}

test "a certain mention is listed after one for review, but not the other way around"
    with scenarios {
  with_tool(() => {
    files: List<Text> = [
      "Ver 155508B.2026.007-59 e l555088.2026.007-59 e 1555088.2026.007-59 e 1555088.2026.007-59 e 1555088,2026.007-59\n",
      "Ver 0012345.2026.104-86 e 70012345.2026.104-86 e 70481907.2025.031-32\n",
    ]

    expect run("--once docket", files).lines() == [
      "review|1555088.2026.007-59|Lima|a|1|repair 1 of 1|…Ver [155508B.2026.007-59] e l555088.2026.007-59 e 1555088.2026.007-59 e 1…",
      "certain|1555088.2026.007-59|Lima|a|1|exact|…Ver 155508B.2026.007-59 e l555088.2026.007-59 e [1555088.2026.007-59] e 1555088.2026.007-59 e 1555088,2026.007-59 …",
      "certain|0012345.2026.104-86|Silva|b|1|exact|…Ver [0012345.2026.104-86] e 70012345.2026.104-86 e 70481907.2025.031-32 …",
      "review|0481907.2025.031-32|Souza|b|1|touches a digit|…r 0012345.2026.104-86 e 70012345.2026.104-86 e 7[0481907.2025.031-32] …",
      "sieve: 2 certain, 2 for review, 4 left out, 8 seen",
    ]
  })
}

test "a heading or a footer is on its page, and two pages make another" with scenarios {
  with_tool(() => {
    files: List<Text> = [
      "Autos 0012345.2026.104-86 e 00123\nPé 0012345.2026.104-86\n\u{C}Diário 0012345.2026.104-86\n45.2026.104-86 e 0012345.2026.104-86 fim\n",
    ]

    expect run("--once --footer-lines 1 docket", files).lines() == [
      "certain|0012345.2026.104-86|Silva|a|1|exact|…Autos [0012345.2026.104-86] e 00123 Pé 0012345.2026.104-86 Diário 001234…",
      "certain|0012345.2026.104-86|Silva|a|2|exact|…104-86 e 00123 Pé 0012345.2026.104-86 Diário [0012345.2026.104-86] 45.2026.104-86 e 0012345.2026.104-86 fim …",
      "certain|0012345.2026.104-86|Silva|a|1 to 2|exact|…Autos 0012345.2026.104-86 e [00123 45.2026.104-86] e 0012345.2026.104-86 fim …",
      "sieve: 3 certain, 0 for review, 2 left out, 5 seen",
    ]
  })
}

test "near rows are never repeats, and make none" with scenarios {
  with_tool(() => {
    input = "Ver 0012845.2026.104-86 e 0012345.2026.104-86 e 0012845.2026.104-86 e 0012345.2026.104-86 fim\n"
    expect run("--once --near docket", input: input).lines() == [
      "certain|0012345.2026.104-86|Silva|-|1|exact|…Ver 0012845.2026.104-86 e [0012345.2026.104-86] e 0012845.2026.104-86 e 0012345.2026.104-86 fim…",
      "near|0012345.2026.104-86|Silva|-|1|wrong character|…Ver [0012845.2026.104-86] e 0012345.2026.104-86 e 0012845.2026.104-86 e 0…",
      "near|0012345.2026.104-86|Silva|-|1|wrong character|…Ver 0012845.2026.104-86 e 0012345.2026.104-86 e [0012845.2026.104-86] e 0012345.2026.104-86 fim …",
      "sieve: 1 certain, 0 for review, 2 near, 1 left out, 4 seen",
    ]
  })
}

test "other firms' numbers aren't counted as left out, and a missing file still fails"
    with scenarios {
  with_tool(() => {
    write_file(
      "a",
      "Autos 0012345.2026.104-86 e 3155588.2026.007-59 e 3155588.2026.007-59 e 0481907.2025.031-32\n",
    )
    expect run("--once docket gone a", exit_code: 1).lines() == [
      "certain|0012345.2026.104-86|Silva|a|1|exact|…Autos [0012345.2026.104-86] e 3155588.2026.007-59 e 3155588.2026.007-59 e 0…",
      "certain|0481907.2025.031-32|Souza|a|1|exact|…6 e 3155588.2026.007-59 e 3155588.2026.007-59 e [0481907.2025.031-32] …",
      "sieve: \"gone\": no such file or folder",
      "sieve: 2 certain, 0 for review, 0 left out, 4 seen",
      "sieve: the list is incomplete: 1 of the files couldn't be read",
    ]
  })
}

test "repeats are listed unless they're asked to be left out" with scenarios {
  with_tool(() => {
    files: List<Text> = ["Autos 1555088.2026.007-59 e 1555088.2026.007-59 e 155508B.2026.007-59\n"]

    expect run("docket", files).lines() == [
      "certain|1555088.2026.007-59|Lima|a|1|exact|…Autos [1555088.2026.007-59] e 1555088.2026.007-59 e 155508B.2026.007-59 …",
      "certain|1555088.2026.007-59|Lima|a|1|exact|…Autos 1555088.2026.007-59 e [1555088.2026.007-59] e 155508B.2026.007-59 …",
      "review|1555088.2026.007-59|Lima|a|1|repair 1 of 1|…tos 1555088.2026.007-59 e 1555088.2026.007-59 e [155508B.2026.007-59] …",
      "sieve: 2 certain, 1 for review, 3 seen",
    ]
  })
}

test "a mention with several repairs keeps all its rows, until each of them has been listed"
    with scenarios {
  with_tool(() => {
    input = "0012345.2026.104-86 e 001Z345.2026.104-BG e 001Z345.2026.104-BG e 0017345.2026.1O4-30"
    for (cases, label, left_out) in [
      (fixtures.docket_text[..], "(not on the docket)", 1),
      ("0012345.2026.104-86 Silva\n0017345.2026.104-30 Rocha\n", "Rocha", 2),
    ] {
      write_file("docket", cases)
      expect run("--once docket", [input]).lines().map(line => line.cut_text("|…").0) == [
        "certain|0012345.2026.104-86|Silva|a|1|exact",
        "review|0012345.2026.104-86|Silva|a|1|repair 1 of 2",
        "review|0017345.2026.104-30|{label}|a|1|repair 2 of 2",
        "sieve: 1 certain, 1 for review, {left_out} left out, 4 seen",
      ]
    }
  })
}

test "just the model's repeats are left out, and nothing else changes" (
  seed: u32,
  heading_lines: damage.LineCount,
  footer_lines: damage.LineCount,
  lists_near: Bool,
) with scenarios {
  layout = Layout { heading_lines, footer_lines }
  var rng = random.new(seed)
  text = concat([damage.numbers[3], " e ", damage.repetitive_notices(edit rng, layout), "fim"])
  mentions = model.expected_matches(text, fixtures.our_values, layout)
  repeats = model.repeats_in(mentions)
  with_tool(() => {
    var arguments = "docket --heading-lines {heading_lines} --footer-lines {footer_lines}"
    if lists_near { arguments.add(" --near") }
    plain = run_command(arguments, input: text)
    result = run_command("{arguments} --once", input: text)

    var left = copy plain.stdout.lines()[1..], kept = List<Str>(), certain = 0, for_review = 0
    for index, mention in mentions {
      later = left.split_off(mention.numbers.size)
      if not repeats[index] {
        kept += left
        if mention.is_certain { certain += 1 } else { for_review += 1 }
      }

      left = later
    }

    near = if lists_near { "{left.size} near, " } else { "" }
    left_out = repeats.count(is_repeat => is_repeat)
    all_certain = mentions.count(mention => mention.is_certain)
    expect result.exit_code == plain.exit_code and result.stdout.lines()[1..] == kept + left
    expect result.stderr == plain.stderr.replace(
      "sieve: {all_certain} certain, {mentions.size - all_certain} for review, {near}",
      "sieve: {certain} certain, {for_review} for review, {near}{left_out} left out, ",
    )
    expect result.stderr.contains("left out")

    // Whatever the model says, no page loses a number, or a certain row for one.
    expect pages_listed(result.stdout, "") == pages_listed(plain.stdout, "")
    expect pages_listed(result.stdout, "certain") == pages_listed(plain.stdout, "certain")
  })
}

// Returns the number and page of each row that begins with this.
fn pages_listed(list: Str, start: Str) -> Set<Text> {
  rows = list.lines().filter(row => row.starts_with(start)).map(row => row.split('\t').list())
  Set.of(rows.map(row => "{row[1]}|{row[4]}"))
}
