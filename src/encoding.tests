import ./damage

const text = "aé€😀é😀😀€a"

test "a read may begin and end anywhere in good UTF-8" {
  for from in 0..text.size {
    for to in from..=text.size {
      expect is_utf8_inside(text.bytes[from..to], from, is_last: to == text.size)
    }
  }
}

test "bad bytes are found up to either end of the file" {
  for bad in damage.bad_bytes {
    expect not is_utf8_inside(concat([bad, text]), 0, is_last: false)
    expect not is_utf8_inside(concat([text, bad]), 500, is_last: true)
    expect not is_utf8_inside(concat(["abc", bad, "abc"]), 500, is_last: false)
  }
}
