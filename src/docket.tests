const silva = 12345_2026_104_86
const souza = 481907_2025_031_32

test "a docket has numbers, labels, comments and blank lines" {
  docket =
    parse("\u{FEFF}# Ours\r\n\r\n0012345.2026.104-86\t Silva v. Fone \r\n0481907.2025.031-32")
  expect docket.labels.size == 2
  expect docket.label(silva) == "Silva v. Fone"
  expect docket.label(souza) == ""
  expect docket.label(1) is none
}

test "a case that's listed twice keeps both labels" {
  docket = parse("0012345.2026.104-86 Ana\n0012345.2026.104-86\n0012345.2026.104-86 Rui")
  expect docket.label(silva) == "Ana; Rui"
}

test "a mistyped or empty docket is refused" {
  expect parse("0012345.2026.104-86\n\n0012345.2026.104-87") fails :bad_line(3, :wrong_check)
  expect parse("Silva 0012345.2026.104-86") fails :bad_line(1, :wrong_pattern)
  expect parse(each("", "# Nothing yet\n")) fails :no_cases
}
