// Numbers that meet a heading, a footer or the end of a file.
import server/scenarios { run_command, write_file }
import ../main { run, with_tool }

test "a number around a heading is listed with both its pages" with scenarios {
  with_tool(() => {
    input = "Autos 04819\n\u{C}Diário\n2\n07.2025.031-32"
    expect run("docket --heading-lines 2", input: input).rows
      == ["certain|0481907.2025.031-32|Souza|-|1 to 2|exact|…Autos [04819 07.2025.031-32]…"]
    expect run_command("docket --heading-lines -1").exit_code == 2
  })
}

test "with no heading, a number or a near miss goes on at the top of the next page" with scenarios {
  with_tool(() => {
    files: List<Text> = [
      "Autos 00123\n\u{C}45.2026.104-86 fim\n",
      "Autos 15550\n\u{C}8.2026.007-59 fim\n",
    ]

    expect run("--heading-lines 0 --near docket", files).lines() == [
      "certain|0012345.2026.104-86|Silva|a|1 to 2|exact|…Autos [00123 45.2026.104-86] fim …",
      "near|1555088.2026.007-59|Lima|b|1 to 2|lost digit|…Autos [15550 8.2026.007-59] fim …",
      "sieve: 1 certain, 0 for review, 1 near, 2 seen",
    ]
  })
}

test "a number passes over a footer, and takes nothing from it" with scenarios {
  with_tool(() => {
    arguments = "docket --footer-lines 1"
    for footer in ["7\n", "\n- 7 -"] {
      expect run(arguments, input: "Autos 04819\n{footer}\u{C}Diário\n07.2025.031-32 fim\n").rows
        == ["certain|0481907.2025.031-32|Souza|-|1 to 2|exact|…Autos [04819 07.2025.031-32] fim …"]
    }

    expect run(arguments, input: "Autos 00123\n45\n\u{C}Diário\n.2026.104-86 fim\n").rows == []
    expect run_command("docket --footer-lines -1").exit_code == 2

    input = "Autos OO1Z3-\n12\n\u{C}Diário\n13\n45.2026.104−BG fim\n"
    context = "…Autos [OO1Z3- 45.2026.104−BG] fim …"
    expect run("{arguments} --heading-lines 2", input: input).rows == [
      "review|0012345.2026.104-86|Silva|-|1 to 2|repair 1 of 2|{context}",
      "review|0017345.2026.104-30|(not on the docket)|-|1 to 2|repair 2 of 2|{context}",
    ]
  })
}

test "a footer is ordinary text on the page where a number ends" with scenarios {
  with_tool(() => {
    write_file("a", "Autos 04819\nTribunal\n\n7\n\u{C}Diário\n8\n\u{C}Diário\n07.2025.031-32 fim\n")
    write_file("b", "Autos 00123\n45.2026.104-86 fim\n7\n\u{C}Diário\n")
    write_file("c", "Autos 00123\nVer 0481907.2025.031-32\n7\n\u{C}Diário\n45.2026.104-86 fim\n")
    expect run("--footer-lines 2 docket a b c").rows == [
      "certain|0481907.2025.031-32|Souza|a|1 to 3|exact|…Autos [04819 07.2025.031-32] fim …",
      "certain|0012345.2026.104-86|Silva|b|1|exact|…Autos [00123 45.2026.104-86] fim 7 Diário …",
      "certain|0481907.2025.031-32|Souza|c|1|exact|…Autos 00123 Ver [0481907.2025.031-32] 7 Diário 45.2026.104-86 fim …",
      "certain|0012345.2026.104-86|Silva|c|1 to 2|exact|…Autos [00123 45.2026.104-86] fim …",
    ]
  })
}

test "no number runs from one file into the next" with scenarios {
  with_tool(() => {
    write_file("a", "\u{C}0012345.2026")
    write_file("b", ".104-86 0481907.2025.031-32")
    expect run("docket a b").rows
      == ["certain|0481907.2025.031-32|Souza|b|1|exact|….104-86 [0481907.2025.031-32]…"]
  })
}
