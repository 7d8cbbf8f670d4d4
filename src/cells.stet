// Makes any bytes safe to show in one cell of a row.
import masks

const white_space = ascii_set(" \t\n\u{B}\u{C}\r")

// Whether the text has no tab, line end or other ASCII control that could begin a cell or a row.
pub spec fn is_cell(text: [u8]) -> Bool {
  every byte in text { byte >= ' ' }
}

// Whether `now` is `was` and then some more of one cell.
pub spec fn continues(was: [u8], now: [u8]) -> Bool {
  was.is_prefix_of(now) and every at in was.size..now.size { now[at] >= ' ' }
}

// Whether a spreadsheet would take the cell for a formula, or for a quotation that may run on into
// later rows.
pub spec fn is_misread(cell: [u8]) -> Bool { cell.first() is some('"' | '=' | '+' | '-' | '@') }

// Adds a whole cell, without the white space at its ends.
pub fn add(edit out: List<u8>, text: [u8]) {
  claim continues(old out, out) and not is_misread(out[old out.size..])

  start = out.size
  add_part(edit out, text.trim_chars(white_space))
  mark_as_text(edit out, start)
}

// Returns the cell for a file's name. Standard input's is `-`.
pub fn for_file(name: Str) -> List<u8> {
  claim is_cell(result) and (result == "-".bytes or not is_misread(result))

  var cell = printable(name).into_bytes()
  if cell != "-".bytes { mark_as_text(edit cell, 0) }
  cell
}

const needs_apostrophe = ascii_set("\"=+-@")

// Puts an apostrophe before the cell that begins at `start`, if a spreadsheet would misread it.
inline fn mark_as_text(edit out: List<u8>, start: Size) {
  if out.get(start) is some(first) and needs_apostrophe.has(first) { out.insert(start, '\'') }
}

// Adds the text with each run of white space as one space. Control characters and bytes that aren't
// UTF-8 become U+FFFD.
pub fn add_part(edit out: List<u8>, text: [u8]) {
  claim continues(old out, out)

  if add_if_ordinary(edit out, text) { return }

  var at: Size = 0
  while at < text.size {
    word = text[at..][..text[at..].find_in_or_end(white_space)]
    add_word(edit out, word)
    at += word.size
    if at < text.size { out.push(' ') }
    at = text.skip(at, white_space)
  }
}

const block_bytes = 64

// Does the job of `add_part` with vector code, if the text is short and has only white space and
// the printable characters of Latin-1. Otherwise it adds nothing, and returns false.
simd fn add_if_ordinary(edit out: List<u8>, text: [u8]) -> Bool {
  claim continues(old out, out)

  if text.size >= block_bytes { return false }

  var block = [u8('x'); block_bytes]
  block[..text.size].copy_from(text)
  white = masks.bitmask_x64(k => (block[k] == ' ') | (block[k] -% '\t' <= '\r' - '\t'))
  visible = masks.bitmask_x64(k => block[k] -% '!' <= '~' - '!')
  signs = masks.bitmask_x64(k => block[k] == 0xC2)
  letters = masks.bitmask_x64(k => block[k] == 0xC3)
  seconds = masks.bitmask_x64(k => (block[k] & 0xC0) == 0x80)
  controls = masks.bitmask_x64(k => (block[k] & 0xE0) == 0x80) & (signs <<% 1)
  if (white | visible | signs | letters | seconds) != u64.max_value()
      or (signs | letters) <<% 1 != seconds
      or controls != 0 {
    return false
  }

  for k in 0..block_bytes { block[k] = max(block[k], ' ') }

  var repeats = white & (white <<% 1), from: Size = 0
  while repeats != 0 {
    at = masks.first_set_bit(repeats)
    out.extend(block[from..at])
    from = at + 1
    repeats = masks.clear_first_set_bit(repeats)
  }

  out.extend(block[from..text.size])
  true
}

fn add_word(edit out: List<u8>, word: [u8]) {
  claim continues(old out, out)

  if word.all(byte => byte is '!'..='~') {
    out.extend(word)
  } else {
    out.extend(printable(word.utf8_lossy()))
  }
}

// Puts U+FFFD for each character that a terminal would obey. Two direction marks stay, since they
// count as spaces, like U+200B.
fn printable(text: Str) -> Text {
  claim is_cell(result.bytes)

  var shown = ""
  for character in text.chars {
    is_safe = not character.is_unsafe_to_print() or character is '\u{200E}' | '\u{200F}'
    shown.push_char(if is_safe { character } else { '\u{FFFD}' })
  }

  shown
}
