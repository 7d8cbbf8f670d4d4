import random
import ./damage
import ./fixtures { our_docket }
import ./layout { Layout }
import ./sketch { Sketch }

// Returns the characters on one side of a dash, from the nearest, as far as a lane looks for them.
fn nearest(outward: [u8], wanted: Size) -> List<u8> {
  copy outward[..wanted + most_gaps]
    .filter(byte => not " \t\n\u{B}\r".has(byte))
    .first_items(wanted)
}

// Does the same job for one mark.
fn plain_is_doubt(text: [u8], mark: Size, ours: Docket) -> Bool {
  before = nearest(text[mark - dash_column..mark].reversed(), 16).reversed()
  characters = concat([before, [text[mark]], nearest(text[mark + 1..], 2)])
  if characters.size < 19 or not characters.is_ascii() { return true }

  reading = Sketch.of(characters)
  not reading.fits() or ours.may_have(reading)
}

fn expect_same_as_plain(text: [u8], marks: [Size]) {
  ours = our_docket()
  for batch in marks.chunks(count) {
    var expected: u64 = 0
    for lane, mark in batch {
      expected |= u64(Int(plain_is_doubt(text, mark, ours))) << lane
    }

    expect doubts(text, batch, ours) == expected
  }
}

test "only other people's numbers, with short gaps, are beyond doubt" {
  numbers = ["7OOO6\r\nIB,2024.210- 6 9", "7000618.2024   .210-69", "00123 45.2026.104-86"]
  text = "xx{numbers.join("xx")}xxxx"
  marks = List.filled_by(text.size, at => Size(at)).filter(at => text[at] == '-')
  expect doubts(text, marks, our_docket()) == 0b110
}

test "it agrees with a plain version about every byte in each place" {
  var text = List<u8>(), marks = List<Size>()
  number = damage.numbers[each(0, 3)]
  at = each(0..19)
  for byte in 0..256 {
    marks.push(text.size + 2 + 16)
    text.extend(concat(["xx", number[..at], [u8(byte)], number[at + 1..], "xxx"]))
  }

  expect_same_as_plain(text, marks)
}

test "it agrees with a plain version on damaged scans" (seed: u32) {
  var rng = random.new(seed)
  text =
    concat(["x".repeat(columns), damage.notices(edit rng, Layout {}, 400), "x".repeat(columns)])
  marks = List.filled_by(text.size, at => Size(at)).filter(at => text[at] is '-' | 0x0C)
  expect_same_as_plain(text, marks)
}
