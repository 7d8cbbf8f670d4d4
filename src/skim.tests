const ours = "0012345.2026.104-86"
const theirs = "7000618.2024.210-69"

// Skims the text, between two stretches of prose. Returns the pages and the numbers that it passed,
// and the text from where it would restart up to the obstacle.
fn skim(middle: Str, heading_lines: Size = 1) -> (Int, Int, Text) {
  text = "{"x".repeat(margin)}{middle}{"x".repeat(3 * margin)}"
  cases = docket.parse(copy ours.bytes)
  var skimmer = Skimmer.new(Window.new(text, 0, false), cases)
  stretch = skimmer.skim(text, margin, heading_lines, cases)
  (stretch.pages, stretch.numbers, text[stretch.restart..stretch.obstacle])
}

test "a plain gap is any gap but a form feed" {
  for byte in 0..256 {
    expect is_plain_gap(u8(byte)) == (classes.classify(u8(byte)) is :gap and byte != 0x0C)
  }
}

test "it counts pages and other people's numbers, however they're broken or misread" {
  expect skim("{theirs}, e\u{C}Diário\nvistos 7OOO 6IB,2O24.\r\n210-\u{A0}6 9") == (1, 2, "")
  expect skim("0012345.2026.104-87, e 123.456.789.012.345-67") == (0, 1, "")
}

test "it stops before a number that may be ours" {
  expect skim("{theirs}, e 00123 45.2026.104-86") == (0, 1, " 00123 45.2026.104")
  expect skim("{theirs} {ours}") == (0, 1, "69 0012345.2026.104")
}

test "it stops before a gap that's too long to see across" {
  gap = " ".repeat(17)
  expect skim("7000618{gap}.2024.210-69") == (0, 0, "7000618{gap}.2024.210")
}

test "it stops at a page break that a number may cross, or that has one in its heading" {
  expect skim("70006\u{C}Diário\n18.2024.210-69") == (0, 0, "70006")
  expect skim("7000618.2024.210-\u{C}69\n") == (0, 0, "7000618.2024.210")
  expect skim("\u{C}Nr 70006\n18.2024.210-69") == (0, 0, "")
  expect skim("\u{C}Autos {theirs}\n") == (0, 0, "")
  expect skim("7\u{C}Diário\n0\u{C}Diário\n") == (0, 0, "7")
}

test "it passes a heading of any number of lines" {
  expect skim("\u{C} \nDiário\r\n\r\n2\nvistos {theirs}", heading_lines: each(0..3)) == (1, 1, "")
}
