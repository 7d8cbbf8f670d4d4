expect width == pattern.size

test "a number is read and written in the pattern" {
  expect parse("0012345.2026.104-86") == 12345_2026_104_86
  expect spell(12345_2026_104_86)[..] == "0012345.2026.104-86".bytes
}

test "nothing but the pattern is read" {
  written = each("", "0012345202610486", "0012345.2026.104.86", "OO12345.2026.104-86")
  expect parse(written) fails :wrong_pattern
}

test "the check catches any one wrong digit" {
  var written = copy "0012345.2026.104-86".bytes
  at = each(0..written.size)
  digit = '0' + u8(each(0..10))
  if written[at].is_digit() and written[at] != digit {
    written[at] = digit
    expect parse(written) fails :wrong_check
  }
}

test "any number reads back as it was written" (serial: u32, rest: u16) {
  body = Int(serial) * 10_000 + Int(rest)
  number = CaseNumber(body * 100 + 98 - body * 100 % 97)
  expect parse(spell(number)) == number
}

test "no other byte can stand in any place" {
  var written = copy "0012345.2026.104-86".bytes
  at = each(0..width)
  for byte in 0..256 {
    written[at] = u8(byte)
    fits = if pattern[at].is_letter() { written[at].is_digit() } else { written[at] == pattern[at] }
    if not fits { expect parse(written) fails :wrong_pattern }
  }
}
