// Looks ahead in a window to see where a page's footer begins.
import masks
import ./classes { form_feed }
import ./layout { Layout }
import ./window { Window }

// The last lines of a page, with the gaps before them. If `end` is the end of the window's bytes
// and not a form feed, the page may go on, and its footer then begins no higher than `top`.
pub data Footer { top: Size, end: Size } where top <= end

// Finds the footer of the page that has the byte at `from`, but gives no `top` above that byte.
pub inline fn find(window: Window, from: Size, layout: Layout) -> Footer {
  require from <= window.bytes.size

  text = window.bytes
  if layout.footer_lines == 0 { return Footer { top: text.size, end: text.size } }

  end = page_end(text, from)
  Footer { top: above_last_lines(window, from, end, layout.footer_lines), end }
}

simd fn page_end(text: [u8], from: Size) -> Size {
  require from <= text.size

  var at = from
  while at + 64 <= text.size {
    feeds = masks.bitmask_x64(k => text[at + k] == form_feed)
    if feeds != 0 { return at + masks.first_set_bit(feeds) }
    at += 64
  }

  at + text[at..].find_or_end(form_feed)
}

// Returns where the text ends that's above the last `count` lines to begin in `from..to`, not
// counting blank ones. Returns `from` if there's no such text.
pub simd fn above_last_lines(window: Window, from: Size, to: Size, count: Size) -> Size {
  require from <= to <= window.bytes.size

  text = window.bytes
  var top = text_end(text, from, to)
  for _ in 0..count {
    line_end = last_line_end(text, from, top) else return from
    top = text_end(text, from, line_end)
  }

  top
}

inline fn text_end(text: [u8], from: Size, to: Size) -> Size {
  require from <= to <= text.size

  var end = to
  while end > from and classes.is_gap(text[end - 1]) { end -= 1 }
  end
}

inline fn last_line_end(text: [u8], from: Size, to: Size) -> Size? {
  require from <= to <= text.size

  var end = to
  while end >= from + 64 {
    ends = masks.bitmask_x64(k => (text[end - 64 + k] == '\n') | (text[end - 64 + k] == '\r'))
    if ends != 0 { return end - 1 - ends.leading_zeros() }
    end -= 64
  }

  text[from..end].find_last_where(byte => byte is '\n' | '\r').map(found => from + found)
}
