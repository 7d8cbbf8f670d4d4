import random
import ./damage
import ./layout { Layout }

// Does the same job a byte at a time.
fn plain_find(text: [u8], from: Size, to: Size) -> List<Size> {
  var found = List<Size>()
  for at in from..to {
    follows_break = text[max(at - 16, from)..at].any(byte => is_break(byte))
    follows_dash = (at - from) % 16 > 0 and is_dash(text[at - 1])
    if text[at] == form_feed or (is_dash(text[at]) and not follows_break and not follows_dash) {
      found.push(at)
    }
  }

  found
}

test "a break is never one of the bytes of a number" {
  for byte in 0..256 {
    if is_break(u8(byte)) { expect classes.classify(u8(byte)) is :other }
    expect is_dash(u8(byte)) == (classes.classify(u8(byte)) is :dash)
  }
}

test "the dashes of words, postcodes and tax numbers aren't marks" {
  text = "Cite-se, CEP 01310-100, CPF 123.456.789-00\u{C}x0012345.2026.104-86".pad_end(64)
  expect find(text, 0, 64) == [42, 60]
}

test "a break counts for 16 bytes, wherever blocks and groups divide them" {
  lead = each(0, 4032) + each(40..70)
  text = "{" ".repeat(lead)}x{" ".repeat(15)}-{" ".repeat(16)}-".pad_end(4160)
  expect find(text, 0, 4160) == [lead + 33]
}

test "it agrees with a plain version" (seed: u32) {
  var rng = random.new(seed), text = List<u8>()
  for _ in 0..rng.below(30) { text.extend(damage.scan(edit rng, Layout {})) }
  from = text.size % block_bytes
  expect find(text, from, text.size) == plain_find(text, from, text.size)
}
