import ./classes
import ./damage
import ./model

test "the wide spaces are changed, and no other character once the dashes are restored" {
  var text = "", expected = ""
  for code in 0..0x1_1000 {
    each = Char.of(u32(code)) else continue
    text.push_char(each)
    if not damage.wide_spaces.has(each) {
      expected.push_char(each)
    } else {
      expected.add(if each is '\u{2028}' | '\u{2029}' { "\n\n\n" } else { "   " })
    }
  }

  var plain = copy text.bytes
  make_plain(edit plain)
  expect plain.count(byte => dashes.is_dash(byte)) == model.dashes.size
  dashes.restore(edit plain)
  expect plain == expected.bytes
}

test "each dash becomes one byte of its class and then gaps, wherever the blocks divide it" {
  for scanned in model.dashes {
    for lead in 0..130 {
      var plain = (" ".repeat(lead) + scanned).into_bytes()
      make_plain(edit plain)
      expect classes.classify(plain[lead]) is :dash
      expect plain[lead + 1..].all(byte => classes.classify(byte) is :gap)
    }
  }
}

test "no byte that isn't UTF-8 passes for a dash" {
  var plain = List.filled_by(128, k => u8(255 - k))
  make_plain(edit plain)
  expect not plain.any(byte => dashes.is_dash(byte))
}
