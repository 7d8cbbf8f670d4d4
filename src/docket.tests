import random
import ./case_table

const silva = 12345_2026_104_86
const souza = 481907_2025_031_32

fn parse_text(text: Str) -> Docket { parse(copy text.bytes) }

test "a docket has numbers, labels, comments and blank lines" {
  docket =
    parse_text("\u{FEFF}# Ours\r\n\r\n0012345.2026.104-86\t Silva v. Fone \r\n0481907.2025.031-32")
  expect case_table.taken_slots(docket.cases) == 2
  expect docket.label(silva) == "Silva v. Fone".bytes
  expect docket.label(souza) == "".bytes
  expect docket.label(1) is none
}

test "LF, CR LF and CR each end a line, so no case hides in a label or a comment" {
  end = each("\n", "\r\n", "\r")
  lines = "0012345.2026.104-86 Silva{end}# Closed?{end}0481907.2025.031-32 Souza{end}"
  docket = parse_text(lines)
  expect docket.label(silva) == "Silva".bytes and docket.label(souza) == "Souza".bytes
  expect parse_text("{lines}{end}typo") fails :bad_line(5, :wrong_pattern)
}

test "a docket has room for all its cases, however its lines end" {
  cases = List.filled_by(200, index => nth_case(index))
  lines = cases.map(number => case_number.spell(number).utf8_lossy())
  docket = parse_text(lines.join(each("\n", "\r\n", "\r")))
  expect cases.all(number => docket.has(number)) and not docket.has(nth_case(200))
}

test "a case that's listed twice keeps both labels" {
  docket = parse_text("0012345.2026.104-86 Ana\n0012345.2026.104-86\n0012345.2026.104-86 Rui")
  expect docket.label(silva) == "Ana; Rui".bytes
}

test "a mistyped or empty docket is refused" {
  expect parse_text("0012345.2026.104-86\n\n0012345.2026.104-87") fails :bad_line(3, :wrong_check)
  expect parse_text("Silva 0012345.2026.104-86") fails :bad_line(1, :wrong_pattern)
  expect parse_text(each("", "# Nothing yet\n")) fails :no_cases
}

// Does the same job with a Map, and a copy of each label.
fn plain_parse(contents: [u8]) -> Map<CaseNumber, List<u8>> {
  var labels = Map<CaseNumber, List<u8>>()
  text = (contents.strip_prefix(byte_order_mark) else contents).replace("\r\n", "\n")
  for index, line in text.replace("\r", "\n").lines() {
    entry = line.trim()
    if entry.is_empty() or entry.starts_with("#") { continue }

    (written, rest) = entry.cut_in(blanks)
    number = case_number.parse(written) catch problem { fail Invalid.bad_line(index + 1, problem) }
    edit label = labels.get_or_insert(number, [])
    if rest is some(words) {
      if not label.is_empty() { label.extend("; ") }
      label.extend(words.trim())
    }
  }

  if labels.is_empty() { fail Invalid.no_cases }
  labels
}

const starts: List<Text> = ["", "", "", " ", "\t\u{C}", "#", "\r\n", "\n\n"]
const ends: List<Text> = ["", "\r", " ", " Ana", "\t Rui v. Aérea \r", " \u{C}\u{B}"]

fn nth_case(index: Int) -> CaseNumber { CaseNumber(index * 97 * 1_234_567_891 + 1) }

test "it agrees with a plain version" (seed: u32) {
  var rng = random.new(seed), contents = List<u8>()
  if rng.below(4) == 0 { contents.extend(byte_order_mark) }
  for line in 0..rng.below(40) {
    if line > 0 { contents.push('\n') }
    contents.extend(starts[rng.below(starts.size)])
    contents.extend(case_number.spell(nth_case(rng.below(30))))
    contents.extend(ends[rng.below(ends.size)])
  }

  if rng.below(2) == 0 {
    contents.insert(rng.below(contents.size + 1), " \r\n7x"[rng.below(5)])
  }

  labels = plain_parse(contents) catch expected {
    _ = parse(contents) catch actual {
      expect actual == expected
      return
    }

    panic("expected the docket to be refused")
  }

  docket = parse(contents)
  for index in 0..31 {
    number = nth_case(index)
    expect docket.has(number) == labels.has(number)
    expect docket.label(number).map(label => copy label) == labels.get(number)
  }
}

test "the cases that some text could be are those of its repairs that are ours" (seed: u32) {
  var rng = random.new(seed), characters = case_number.spell(12345_2026_104_86)
  letter_odds = 1 + rng.below(4)
  for edit character in characters {
    if character.is_digit() and rng.below(5) < letter_odds { character = "GTZBSg"[rng.below(6)] }
  }

  all = repairs(readings.digits_in(characters))
  kept = all.filter(_ => rng.below(2) == 0)
  others = List.filled_by(rng.below(100) + 1, index => CaseNumber(97 * index + 1))
  ours = parse((kept + others + kept).map(number => copy case_number.spell(number)[..]).join("\n"))
  expect ours.repairs_of(characters).sorted() == kept.sorted()
}
