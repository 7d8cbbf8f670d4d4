// Once a notice has been made plain, each dash other than `-` is a *code*, which is a byte that
// UTF-8 never uses. Gaps fill the rest of its room. This turns a code back into its dash.
import ./cells
import ./classes

pub const first_code: u8 = 0xF8

// It's a gap, and like the bytes that it replaces, it can't begin a character.
pub const filler: u8 = classes.no_break_second

const by_code: List<Text> = [
  "\u{2010}",
  "\u{2011}",
  "\u{2012}",
  "\u{2013}",
  "\u{2014}",
  "\u{2015}",
  "\u{2212}",
  "\u{AD}",
]

// In vector code, this takes one comparison.
pub inline fn is_dash(byte: u8) -> Bool {
  claim result == (classes.classify(byte) is :dash)

  min(byte ^ '-', first_code.saturating_sub(byte)) == 0
}

// Returns how many bytes one of a number's characters took in the scan.
pub inline fn scanned_size(character: u8) -> Size {
  if character < first_code { 1 } else { by_code[character - first_code].size }
}

pub inline fn add_as_scanned(edit out: List<u8>, character: u8) {
  claim if character >= ' ' { cells.continues(old out, out) }

  if character < first_code {
    out.push(character)
  } else {
    out.extend(by_code[character - first_code])
  }
}

// Puts the dashes back, including the start of one that the text's end cuts.
pub inline fn restore(edit text: [u8]) {
  if text.count(byte => byte >= first_code) == 0 { return }

  for at in 0..text.size {
    if text[at] >= first_code {
      dash = by_code[text[at] - first_code].bytes.first_items(text.size - at)
      text[at..at + dash.size].copy_from(dash)
    }
  }
}
