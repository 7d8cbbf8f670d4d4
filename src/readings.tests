fn read_all(text: Str) -> List<Reading> {
  var readings = Readings.new(), found = List<Reading>()
  var at: Size = 0
  while at < text.size {
    at = readings.advance(text, at, 0)
    if readings.has_completed() { found.push(readings.completed()) }
  }

  found
}

fn starts_after(text: Str) -> List<Int> {
  var readings = Readings.new(), at: Size = 0
  while at < text.size { at = readings.advance(text, at, 0) }
  readings.starts()
}

test "a reading passes over gaps, and knows where its characters were" {
  [reading] = read_all("nº 00 123\r\n45,2O26.104\u{A0}-\t86.") else panic("expected one reading")
  expect reading.characters[..] == "0012345,2O26.104-86".bytes
  expect reading.digits()[..] == "00123452O2610486".bytes
  expect reading.offsets[0] == 4 and reading.offsets[18] == 28
  expect reading.remainder == 1 and reading.likeliest_value() == 12345_2026_104_86
}

test "anything else in a number ends its reading" {
  stray = each("x", "à", "º", ".", "--", "7")
  expect read_all("0012345.20{stray}26.104-86") == []
}

test "a reading passes over a dash after each character, and knows where it began" {
  text = "-0-0-1-2-3-4-5-.-2-0-2-6-.-1-0-4- -8- "
  [reading] = read_all(text + "6-") else panic("expected one reading")
  expect reading.characters[..] == "0012345.2026.104-86".bytes and reading.remainder == 1
  expect reading.strays.count(stray => stray is not none) == 17
  expect reading.strays[16] == Stray { dash: '-', is_after_gap: true, is_before_gap: false }
  expect reading.strays[17] == Stray { dash: '-', is_after_gap: false, is_before_gap: true }
  expect starts_after(text) == [35, 1]
}

test "readings may overlap" {
  found = read_all("0012345.2026.104-8612345.2026.104-86")
  expect found.map(reading => reading.offsets[0]) == [0, 17]
}

test "a long run of digits keeps only the readings that could still finish" {
  expect starts_after("7".repeat(100)) == [99, 98, 97, 96, 95, 94, 93]
  expect starts_after("x 0012345. ") == [2]
}

test "the running remainder is the remainder of the digits" (earlier: u32, high: u32, low: u32) {
  value = Int(high) % 100_000_000 * 100_000_000 + Int(low) % 100_000_000
  digits = value.zero_pad(16)
  text = "{earlier} {digits[..7]}.{digits[7..11]}.{digits[11..14]}-{digits[14..]}"
  expect read_all(text).map(reading => Int(reading.remainder)) == [value % 97]
}

test "a wrong remainder is final, unless a letter has another meaning" {
  wrong = read_all("OO12345.2026.104-87")[0]
  expect wrong.remainder == 2 and not wrong.is_ambiguous()
  expect read_all("0012B45.2026.104-86")[0].is_ambiguous()
}
