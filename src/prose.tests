import random
import ./damage
import ./layout { Layout }

// Does the same job a byte at a time.
fn plain_length(text: [u8]) -> Int {
  var start = 0
  for at, byte in text {
    if classes.classify(byte) is :other { start = at + 1 }
    if classes.classify(byte) is :dash and at - start >= 16 { break }
  }

  start
}

test "it stops at the run that has a number, wherever the blocks divide it" {
  lead = "x".repeat(each(0..130))
  expect length("{lead}0012345.2026.104-86{" intime-se".repeat(10)}") == lead.size
}

test "it stops at a run that the next piece may continue" {
  expect length("Intime-se em 2026-12, nº 00123") == "Intime-se em 2026-12, nº".size
  expect length("") == 0
}

test "the table of bits agrees with the classes" {
  for byte in 0..256 {
    expect is_other(u8(byte)) == (classes.classify(u8(byte)) is :other)
  }
}

test "it agrees with a plain version" (seed: u32) {
  var rng = random.new(seed)
  text = damage.scan(edit rng, Layout {})
  for from in 0..text.size by 5 { expect length(text[from..]) == plain_length(text[from..]) }
}

test "a run's length is counted up to prose or a form feed" {
  run = "0 ".repeat(35)[..each(0..70)]
  expect run_length("{run}{each("", "x", "\u{C}")}") == run.size
  expect run_length("{run}{each("é", "\u{C}")}{"0".repeat(40)}") == run.size
}
