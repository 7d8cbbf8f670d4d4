import random
import ./case_number
import ./damage
import ./fixtures { ChunkSize, our_numbers }
import ./matches { Match }
import ./model

fn findings_in(text: [u8], chunk_size: Int, layout: Layout) -> Findings {
  ours = fixtures.our_docket()
  var sieve = Sieve.new(layout), findings = Findings {}
  fixtures.for_each_window(text, chunk_size, next => {
    more = sieve.sift(next, ours)
    findings.matches += more.matches
    findings.numbers_seen += more.numbers_seen
    sieve.position
  })

  findings
}

fn sift_in_chunks(text: [u8], chunk_size: Int, layout: Layout = Layout {}) -> List<Match> {
  findings_in(text, chunk_size, layout).matches
}

// Describes each match. A test that calls this runs once for each of several chunk sizes.
fn sift(text: Str, heading_lines: Size = 1) -> Text {
  sift_in_chunks(text, each(1, 7, 1000), Layout { heading_lines })
    .map(found => describe(found))
    .join("; ")
}

fn describe(found: Match) -> Text {
  numbers = found.numbers.map(number => case_number.spell(number).utf8_lossy()).join(" or ")
  "{found.verdict.name} {numbers} p{found.sighting.first_page}-{found.sighting.last_page}"
}

test "spaces and line breaks leave a number certain" {
  expect sift("nº 00 12345 .20\r\n26.104-\n 8 6.") == "certain 0012345.2026.104-86 p1-1"
}

test "a substituted character always needs review" {
  text = each("O012345.2026.104-86", "0012345,2026.104-86", "0012345.2026.104-8b")
  expect sift(text) == "repaired 0012345.2026.104-86 p1-1"
}

test "a number that touches another digit needs review" {
  text = each("90012345.2026.104-86", "0012345.2026.104-861")
  expect sift(text) == "touches_digit 0012345.2026.104-86 p1-1"
}

test "digits that only stand near a number don't matter" {
  expect sift("fls. 12 0012345.2026.104-86 2027") == "certain 0012345.2026.104-86 p1-1"
}

test "a repair that isn't ours is kept beside one that is" {
  expect sift("001Z345.2026.104-BG") == "repaired 0012345.2026.104-86 or 0017345.2026.104-30 p1-1"
}

test "other people's cases, and numbers that fail the check, aren't matches" {
  expect sift("7000618.2024.210-69, 7OOO618.2024.210-69, 0012345.2026.104-87") == ""
}

test "each form feed begins a page" {
  expect sift("0012345.2026.104-86\u{C}\u{C}0481907.2025.031-32")
    == "certain 0012345.2026.104-86 p1-1; certain 0481907.2025.031-32 p3-3"
}

test "a match keeps its context across a gap of any length" {
  text = "{"x".repeat(100)}Autos 00123{" \n".repeat(5000)}45.2026.104-86, réu"
  [found] = sift_in_chunks(text, each(1, 100, 100_000)) else panic("expected one match")
  expect found.sighting.before.text() == "{"x".repeat(42)}Autos ".bytes
  expect found.sighting.after.text() == ", réu".bytes
}

test "a match keeps its context when its check digits are far beyond the end of a window" {
  number = "0012345.2026.104-{" ".repeat(30)}86"
  for lead in 300..450 {
    expect_same_as_model("{"x".repeat(lead)}{number}{"y".repeat(300)}", 512, Layout {})
  }
}

test "a number continues after a page heading" {
  heading = each("Diário da Justiça, página 2\n", "2\n", "\n \r\n  17\r\n\r\n", "2\r", "\u{C}3\n")
  last_page = 2 + heading.count("\u{C}")
  expect sift("00123\n\u{C}{heading}45.2026.104-86") == "certain 0012345.2026.104-86 p1-{last_page}"
}

test "a heading never supplies digits, even those that would pass the check" {
  expect sift("00123\n\u{C}45\n.2026.104-86") == ""
  expect sift("0012345.2026.104-\n\u{C}86\nIntime-se") == ""
  expect sift("\u{C}Página 00\n12345.2026.104-86") == ""
  expect sift("\u{C}00123\ntexto\u{C}45.2026.104-86\n") == ""
}

test "a number that's wholly in a heading is found, and so is one around it" {
  expect sift("00123\u{C}Autos 0481907.2025.031-32\n45.2026.104-86")
    == "certain 0481907.2025.031-32 p2-2; certain 0012345.2026.104-86 p1-2"
}

test "a heading may have several lines, or none" {
  text = "00123\u{C}Diário\n\n99\n45.2026.104-86"
  expect sift(text, heading_lines: 2) == "certain 0012345.2026.104-86 p1-2"
  expect sift(text, heading_lines: 1) == ""
  expect sift("00123\u{C}45.2026\n.104-86", heading_lines: 0) == "certain 0012345.2026.104-86 p1-2"
}

fn as_model(found: Match) -> model.Expected {
  sighting = found.sighting
  model.Expected {
    end: sighting.reading.offsets[18] + 1,
    numbers: found.numbers.map(number => Int(number)).sorted(),
    is_certain: found.verdict is :certain,
    pages: (sighting.first_page, sighting.last_page),
    before: model.without_cut_start(sighting.before.as_scanned().text()),
    after: copy sighting.after.as_scanned().text(),
  }
}

fn expect_same_as_model(text: [u8], chunk_size: Int, layout: Layout) {
  ours = our_numbers.map(written => Int(case_number.parse(written)))
  findings = findings_in(text, chunk_size, layout)
  expect findings.matches.map(found => as_model(found))
    == model.expected_matches(text, ours, layout)
      .map(each => model.Expected { ..each, in_brackets: [] })
  expect findings.numbers_seen == model.numbers_seen(text, layout)
}

test "the sieve agrees with a plain model" (
  seed: u32,
  size: ChunkSize,
  heading_lines: damage.LineCount,
  footer_lines: damage.LineCount,
) {
  layout = Layout { heading_lines, footer_lines }
  var rng = random.new(seed)
  expect_same_as_model(damage.scan(edit rng, layout), size, layout)
}

test "it agrees where most of the text is skimmed" (
  seed: u32,
  size: ChunkSize,
  heading_lines: damage.LineCount,
  footer_lines: damage.LineCount,
) {
  layout = Layout { heading_lines, footer_lines }
  var rng = random.new(seed)
  expect_same_as_model(damage.notices(edit rng, layout, 400), size * 16, layout)
}

test "it agrees about a page break at each place in a number, and near it" {
  var text = List<u8>()
  number = each(our_numbers[0], damage.numbers[3])
  heading = each("\u{C}Diário 3\n", "\u{C}\n  Nr 12\r\n", "\u{C}7\n\u{C}8\n")
  line = "Vistos. Os 2 {number} dos 3 réus, e mais ninguem."
  for at in 0..=36 {
    text.extend(concat([line.bytes[..at], heading, line.bytes[at..]]))
  }

  expect_same_as_model(text, 4096, Layout { heading_lines: each(0, 1) })
}

test "it agrees about a footer at each place in a number, and near it" {
  var text = List<u8>()
  number = each(our_numbers[0], damage.numbers[3])
  footer = each(
    "\n12\n",
    "\r  Tribunal",
    "\n\nVer {our_numbers[1]}\n \n",
    "\n{"Fórum ".repeat(200)}",
    "\n7\u{C}Diário\nem branco\n",
  )

  line = "Vistos.\nOs 2 {number} dos 3 réus,\ne mais\nninguem."
  for at in 0..=36 {
    text.extend(concat([line.bytes[..at], footer, "\u{C}Diário 3\n", line.bytes[at..]]))
  }

  expect_same_as_model(text, each(700, 4096), Layout { footer_lines: each(1, 2, 1 << 56) })
}

test "it agrees about every byte, in place of each character of a number and before it" {
  var text = List<u8>()
  at = each(0..19)
  for byte in 0..256 {
    text.extend(concat(["x", our_numbers[0][..at], [u8(byte)], our_numbers[0][at..]]))
    for number in our_numbers {
      text.extend(concat(["x", number[..at], [u8(byte)], number[at + 1..]]))
    }
  }

  expect_same_as_model(text, 4096, Layout { heading_lines: 0 })
}

test "it agrees about each run of dashes, at each place in a number and around it" {
  var text = ""
  number = damage.numbers[each(0, 3)].replace("-", each("-", ""))
  gap = each("", "\n", "\u{C}7\n")
  for dash in model.dashes {
    for at in 0..=number.size {
      for length in 1..=3 {
        text.add("Autos nº {number[..at]}{(dash + gap).repeat(length)}{number[at..]} e ")
      }
    }
  }

  expect_same_as_model(text, 4096, Layout {})
}

test "one number's own dash may be a stray in the next" {
  expect_same_as_model(
    "x".repeat(each(0, 300)) + "7000618.2024.001-2345.2026.104-86" + "x".repeat(300),
    4096,
    Layout {},
  )
}

test "none of our cases is missed" (
  seed: u32,
  size: ChunkSize,
  heading_lines: damage.LineCount,
  footer_lines: damage.LineCount,
) {
  layout = Layout { heading_lines, footer_lines }
  var rng = random.new(seed)
  written = our_numbers[rng.below(3)]
  lead = "Intime-se o réu. Autos 7 ".repeat(rng.below(9))
  text = lead + damage.recoverable(edit rng, written, layout)
  expect sift_in_chunks(text, size, layout).any(found => {
    found.sighting.reading.offsets[0] == lead.size and found.numbers.has(case_number.parse(written))
  })
}

test "footers make no difference to the numbers that lie on one page" (
  seed: u32,
  size: ChunkSize,
  footer_lines: damage.LineCount,
) {
  var rng = random.new(seed)
  text = damage.notices(edit rng, Layout { footer_lines }, 400)
  expect on_one_page(sift_in_chunks(text, size * 16, Layout { footer_lines }))
    == on_one_page(sift_in_chunks(text, size * 16))
}

fn on_one_page(found: [Match]) -> List<Match> {
  found.filter(each => each.sighting.first_page == each.sighting.last_page)
}
