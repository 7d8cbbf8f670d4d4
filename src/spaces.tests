import ./damage

test "the wide spaces are changed, and no other character" {
  var text = "", expected = ""
  for code in 0..0x1_1000 {
    each = Char.of(u32(code)) else continue
    text.push_char(each)
    if not damage.wide_spaces.has(each) {
      expected.push_char(each)
    } else {
      expected.add(if each is '\u{2028}' | '\u{2029}' { "\n\n\n" } else { "   " })
    }
  }

  var plain = copy text.bytes
  make_plain(edit plain)
  expect plain == expected.bytes
}
