const ours = "0012345.2026.104-86"
const theirs = "7000618.2024.210-69"

fn skim_findings(
  middle: Str,
  heading_lines: Size,
  footer_lines: Size = 0,
) -> (Stop, Findings, Text) {
  text = "{"x".repeat(margin)}{middle}{"x".repeat(3 * margin)}\nx"
  cases = docket.parse(copy ours.bytes)
  all = Window.new(text, 1000, false)
  var skimmer = Skimmer.new(all, cases), findings = Findings {}
  layout = Layout { heading_lines, footer_lines }
  stop = skimmer.skim(
    all,
    margin,
    1,
    footers.find(all, margin - 1, layout),
    layout,
    cases,
    edit findings,
  )
  (stop, findings, text[stop.restart..stop.obstacle])
}

// Skims the text, between two stretches of prose. Returns the pages and the numbers that it passed,
// and the text from where it would restart up to the obstacle.
fn skim(middle: Str, heading_lines: Size = 1, footer_lines: Size = 0) -> (Int, Int, Text) {
  (stop, findings, left) = skim_findings(middle, heading_lines, footer_lines)
  (stop.page - 1, findings.numbers_seen, left)
}

test "it counts pages and other people's numbers, however they're broken or misread" {
  expect skim("{theirs}, e\u{C}Diário\nvistos 7OOO 6IB,2O24.\r\n210-\u{A0}6 9") == (1, 2, "")
  expect skim("0012345.2026.104-87, e 123.456.789.012.345-67") == (0, 1, "")
}

test "it finds our numbers, on their pages" {
  (_, findings, left) =
    skim_findings("{ours} {theirs}, e\u{C}Diário\nvistos 00123   45.2026.104-86", 1)
  expect findings.numbers_seen == 3 and left == ""
  expect findings.matches.map(found => found.sighting.first_page) == [1, 2]
  expect findings.matches[0].sighting.reading.offsets[0] == 1000 + margin
}

test "it stops before a gap that's too long to see across" {
  gap = " ".repeat(17)
  expect skim("Autor{gap}- 12") == (0, 0, "")
  expect skim("7000618{gap}.2024.210-69") == (0, 0, "7000618{gap}.2024.210")
  expect skim("{theirs} 7000618{gap}.2024.210-69") == (0, 0, "{theirs} 7000618{gap}.2024.210")
  expect skim("{theirs} e7000618{gap}.2024.210-69") == (0, 1, "7000618{gap}.2024.210")
}

test "it passes rules and dates, and gives back the run that has a number with a stray dash" {
  expect skim(each("-", "- ", "12-03-2026 ").repeat(70)) == (0, 0, "")

  (_, findings, left) = skim_findings("{ours} e {ours} 70006-18.2024.210-69", 1)
  expect findings.matches.size == 1 and findings.numbers_seen == 1
  expect left == " {ours} 70006-18.2024.210"
}

test "it stops at a page break that a number may cross, or that has one in its heading" {
  expect skim("70006\u{C}Diário\n18.2024.210-69") == (0, 0, "70006")
  expect skim("7000618.2024.210-\u{C}69\n") == (0, 0, "7000618.2024.210")
  expect skim("\u{C}Nr 70006\n18.2024.210-69") == (0, 0, "")
  expect skim("\u{C}Autos {theirs}\n") == (0, 0, "")
  expect skim("7\u{C}Diário\n0\u{C}Diário\n") == (0, 0, "7")
}

test "it passes a heading of any number of lines" {
  expect skim("\u{C} \nDiário\r\n\r\n2\nvistos {theirs}", heading_lines: each(0..3)) == (1, 1, "")
}

test "it passes a footer, unless a number may go on from above it" {
  next_page = "\u{C}Diário\n18.2024 e"
  expect skim("\nVer {theirs}{next_page}", footer_lines: 1) == (1, 1, "")
  expect skim("1234567 70006\nVer {theirs}{next_page}", footer_lines: 1)
    == (0, 0, "1234567 70006\nVer {theirs}")
}
