// Why going back over some lines counts them as the file does.
part of footers

pub spec fn has_no_feed(text: [u8], from: Int, to: Int) -> Bool {
  0 <= from <= to <= text.size and every at in from..to { text[at] != form_feed }
}

// Whether the window is in the file, and that part of it is on one page.
pub spec fn has_page(window: Window, file: File, from: Int, to: Int) -> Bool {
  window.is_in(file) and file.has_no_feed(window.offset + from, window.offset + to)
}

pub spec fn has_lines_to_come(file: File, from: Int, to: Int, lines: Int) -> Bool {
  every at in from..to { file.lines_to_come(at + 1) >= lines }
}

pub spec fn has_fewer_lines_to_come(file: File, from: Int, to: Int, lines: Int) -> Bool {
  every at in from..to {
    is_gap(file.bytes.get(at) else 0) or file.lines_to_come(at + 1) < lines
  }
}

// Whether `top` is `from`, or is the end of the text above the last `count` lines before `to`.
pub spec fn is_top(file: File, window: Window, from: Int, top: Int, to: Int, count: Int) -> Bool {
  lines = file.lines_to_come(window.offset + to) + count
  top == from
    or (not is_gap(window.bytes.get(top - 1) else ' ')
      and file.lines_to_come(window.offset + top) == lines
      and has_fewer_lines_to_come(file, window.offset + top, window.offset + to, lines))
}

spec fn is_last_line_end(text: [u8], found: Int, to: Int) -> Bool {
  0 <= found < to <= text.size
    and text[found] is '\n' | '\r'
    and every at in found + 1..to { text[at] is not '\n' | '\r' }
}

proof fn gaps_are_passed(window: Window, from: Int, top: Int, to: Int) {
  require 0 <= from <= top <= to <= window.bytes.size,
    every at in top..to { is_gap(window.bytes[at]) }
  require top == from or not is_gap(window.bytes[top - 1])
  claim every file: File {
    if has_page(window, file, from, to) { is_top(file, window, from, top, to, 0) }
  } by {
    mentions.gaps_begin_no_line(file, window.offset + top, window.offset + to)
  }
}

proof fn line_is_passed(
  window: Window,
  from: Int,
  top: Int,
  line_end: Int,
  below: Int,
  to: Int,
  count: Int,
) {
  require 0 <= from <= top <= line_end, is_last_line_end(window.bytes, line_end, below), below <= to
  require every at in top..line_end { is_gap(window.bytes[at]) }
  require top == from or not is_gap(window.bytes[top - 1])
  claim every file: File {
    if has_page(window, file, from, to) and is_top(file, window, from, below, to, count) {
      is_top(file, window, from, top, to, count + 1)
    }
  } by {
    spec line_start = window.offset + line_end + 1
    mentions.gaps_begin_no_line(file, window.offset + top, line_start)
    mentions.line_counts_once(file, line_start, window.offset + below)
  }
}
