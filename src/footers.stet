// Looks ahead in a window to see where a page's footer begins.
part proofs/footers

import masks
import ./classes { form_feed }
import ./layout { Layout }
import ./mentions { File, is_gap }
import ./track { Piece }
import ./window { Window }

// The last lines of a page, with the gaps before them. If `end` is the end of the window's bytes
// and not a form feed, the page may go on, and its footer then begins no higher than `top`.
pub data Footer { top: Size, end: Size } where top <= end

// Whether the bytes from `from` to its top are in no footer, and the text from there to its end is,
// if that's a form feed.
pub spec fn Footer.is_for(self, window: Window, from: Int, layout: Layout) -> Bool {
  0 <= from < @top
    and has_no_feed(window.bytes, @top, @end)
    and (@end == window.bytes.size or window.bytes[@end] == form_feed)
    and every file: File {
      if window.is_in(file) and file.layout == layout { @divides(file, window, from) }
    }
}

spec fn Footer.divides(self, file: File, window: Window, from: Int) -> Bool {
  top = window.offset + @top
  (every at in window.offset + from..top { not file.is_in_footer(at) })
    and (@end == window.bytes.size
      or has_fewer_lines_to_come(file, top, window.offset + @end, file.layout.footer_lines))
}

// Finds the footer of the page that has the byte at `from`, but gives no `top` above that byte.
pub inline fn find(window: Window, from: Size, layout: Layout) -> Footer {
  require from <= window.bytes.size
  claim from <= result.top and if from < result.top { result.is_for(window, from, layout) }

  text = window.bytes
  if layout.footer_lines == 0 { return Footer { top: text.size, end: text.size } }

  end = page_end(text, from)
  Footer { top: above_last_lines(window, from, end, layout.footer_lines), end }
}

// Returns where the footer would begin in the piece, if the page ended with it. No text before that
// can be in the footer, however the page goes on.
pub inline fn top_in(piece: Piece, footer_lines: Size) -> Size {
  if footer_lines == 0 { return piece.to }
  above_last_lines(piece.window, piece.from, piece.to, footer_lines)
}

simd fn page_end(text: [u8], from: Size) -> Size {
  require from <= text.size
  claim has_no_feed(text, from, result) and (result == text.size or text[result] == form_feed)

  var at = from
  while at + 64 <= text.size {
    feeds = masks.bitmask_x64(k => text[at + k] == form_feed)
    if feeds != 0 { return at + masks.first_set_bit(feeds) }
    at += 64
  }

  at + text[at..].find_or_end(form_feed)
}

// Returns where the text ends that's above the last `count` lines to begin in `from..to`, not
// counting blank ones. Returns `from` if there's no such text.
simd fn above_last_lines(window: Window, from: Size, to: Size, count: Size) -> Size {
  require from <= to <= window.bytes.size
  claim from <= result <= to
  claim every file: File {
    if has_page(window, file, from, to) {
      is_top(file, window, from, result, to, count)
        and has_lines_to_come(
          file,
          window.offset + from,
          window.offset + result,
          file.lines_to_come(window.offset + to) + count,
        )
    }
  } by {
    mentions.fewer_lines_are_to_come(file, window.offset + from, window.offset + result)
  }

  text = window.bytes
  var top = text_end(text, from, to)
  proof gaps_are_passed(window, from, top, to)
  for passed in 0..count {
    invariant every file: File {
      if has_page(window, file, from, to) { is_top(file, window, from, top, to, passed) }
    }

    line_end = last_line_end(text, from, top) else return from
    spec below = top
    top = text_end(text, from, line_end)
    proof line_is_passed(window, from, top, line_end, below, to, passed)
  }

  top
}

inline fn text_end(text: [u8], from: Size, to: Size) -> Size {
  require from <= to <= text.size
  claim from <= result <= to and every at in result..to { is_gap(text[at]) }
  claim result == from or not is_gap(text[result - 1])

  var end = to
  while end > from and classes.is_gap(text[end - 1]) { end -= 1 }
  end
}

inline fn last_line_end(text: [u8], from: Size, to: Size) -> Size? {
  require from <= to <= text.size
  claim if result is some(found) { from <= found and is_last_line_end(text, found, to) }

  var end = to
  while end >= from + 64 {
    ends = masks.bitmask_x64(k => (text[end - 64 + k] == '\n') | (text[end - 64 + k] == '\r'))
    if ends != 0 { return end - 1 - ends.leading_zeros() }
    end -= 64
  }

  text[from..end].find_last_where(byte => byte is '\n' | '\r').map(found => from + found)
}
