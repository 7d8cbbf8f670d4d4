// Lemmas for mentions.stet.
part of mentions

// Whether `text[from..to]` is that part of the flow, if the text begins at `offset`.
pub spec fn Flow.includes(self, text: [u8], offset: Int, from: Int, to: Int) -> Bool {
  0 <= from and to <= text.size and every at in from..to { @byte(offset + at) == text[at] }
}

// Returns the last of a mention's characters, up to `place`, that doesn't come after `at`.
pub spec fn place_before(mention: Mention, at: Int, place: Int) -> Int {
  require 0 <= place < width
  claim 0 <= result <= place
  claim result == 0 or mention.offsets[result] <= at
  claim result == place or at < mention.offsets[result + 1]

  if place == 0 or mention.offsets[place] <= at {
    place
  } else {
    place_before(mention, at, place - 1)
  }
}

// A mention's characters are in order, and so are at least as far apart as their places.
pub proof fn is_in_order(mention: Mention) {
  require mention.is_real()
  claim every last in 0..width {
    every first in 0..=last {
      mention.offsets[last] - mention.offsets[first] >= last - first
    }
  }
}

// Each byte in a mention is a gap, a stray dash or one of its characters.
pub proof fn is_gap_or_character(mention: Mention, at: Int) {
  require mention.is_real(), mention.offsets[0] <= at < mention.end()

  spec place = place_before(mention, at, width - 1)
  claim if at == mention.offsets[place] {
    scanned.fits(mention.flow.byte(at), place)
  } else {
    is_gap(mention.flow.byte(at))
      or (is_dash(mention.flow.byte(at))
        and place != 15
        and mention.flow.has_only_gaps(at + 1, mention.offsets[place + 1]))
  }
}

// Two mentions that share a character, in the same place, are the same.
pub proof fn is_unique(first: Mention, second: Mention, place: Int) {
  require first.is_real(), second.is_real(), first.flow == second.flow
  require 0 <= place < width, first.offsets[place] == second.offsets[place]
  claim first.offsets == second.offsets and first.characters == second.characters

  prove every later in place..width { first.offsets[later] == second.offsets[later] }
  prove every back in 0..=place { first.offsets[place - back] == second.offsets[place - back] }
}

pub proof fn reads_on(flow: Flow, characters: [u8], offsets: [Int], at: Int) {
  require (characters.size == 0 and offsets.size == 0) or flow.has(characters, offsets, at)
  claim if is_gap(flow.byte(at)) { flow.has(characters, offsets, at + 1) }
  claim if is_dash(flow.byte(at))
      and offsets.size != 16
      and offsets.last() is some(last)
      and flow.has_only_gaps(last + 1, at) {
    flow.has(characters, offsets, at + 1)
  }

  claim if scanned.fits(flow.byte(at), characters.size) {
    flow.has(characters + [flow.byte(at)], offsets + [at], at + 1)
  }
}

pub proof fn begins_before_end(flow: Flow, characters: [u8], offsets: [Int], end: Int) {
  require flow.has(characters, offsets, end), offsets.size > 0
  claim offsets[0] < end
}

// A mention lies in one run.
pub proof fn has_no_other(mention: Mention) {
  require mention.is_real()
  claim every at in mention.offsets[0]..mention.end() { not ends_run(mention.flow.byte(at)) } by {
    is_gap_or_character(mention, at)
  }
}

pub proof fn place_is_found(mention: Mention, at: Int) {
  require mention.offsets[0] < at < mention.end()
  claim any place in 0..width - 1 { mention.offsets[place] < at <= mention.offsets[place + 1] }
}

pub proof fn pages_add_up(file: File, from: Int, to: Int) {
  require 0 <= from <= to <= file.bytes.size
  claim file.page_at(to)
    == file.page_at(from) + file.bytes[from..to].count(byte => byte == form_feed)
}

pub spec fn File.has_no_feed(self, from: Int, to: Int) -> Bool {
  0 <= from <= to <= @bytes.size and every at in from..to { @bytes[at] != form_feed }
}

// Until the next form feed, the page stays the same, and a heading that has ended doesn't return.
pub proof fn stays_on_page(file: File, from: Int, to: Int) {
  require file.has_no_feed(from, to)
  claim every at in from..=to { file.page_at(at) == file.page_at(from) }

  claim if not file.is_in_heading(from) {
    every at in from..=to { not file.is_in_heading(at) }
  }

  claim if file.bytes.get(to) == form_feed { file.page_at(to + 1) == file.page_at(from) + 1 }
}

pub proof fn stays_on_line(file: File, from: Int, to: Int) {
  require file.has_no_feed(from, to), file.is_in_heading(from)
  require every at in from..to { file.bytes[at] is not '\n' | '\r' }
  decreases to - from
  claim every at in from..=to {
    file.heading_at(at).lines_left == file.heading_at(from).lines_left
  }

  claim file.heading_at(to).line_has_text
    == (file.heading_at(from).line_has_text or any at in from..to { not is_gap(file.bytes[at]) })

  if from < to { stays_on_line(file, from, to - 1) }
}

pub proof fn none_crosses_rest(mention: Mention, at: Int) {
  require mention.is_real(), mention.flow.file.is_at_rest(at)
  claim mention.end() < at or at <= mention.offsets[0]

  has_no_other(mention)
}

// Gaps begin no line, and leave the line that they're on as it was, unless they end it.
pub proof fn gaps_begin_no_line(file: File, from: Int, to: Int) {
  require file.has_no_feed(from, to), every at in from..to { is_gap(file.bytes[at]) }
  decreases to - from
  claim file.lines_to_come(to) == file.lines_to_come(from)
  claim file.line_has_text(to)
    == (file.line_has_text(from) and every at in from..to { file.bytes[at] is not '\n' | '\r' })

  if from < to { gaps_begin_no_line(file, from, to - 1) }
}

// A line is counted once, at the first of its bytes that isn't a gap.
pub proof fn line_counts_once(file: File, from: Int, to: Int) {
  require file.has_no_feed(from, to), every at in from..to { file.bytes[at] is not '\n' | '\r' }
  decreases to - from
  claim file.line_has_text(to)
    == (file.line_has_text(from) or any at in from..to { not is_gap(file.bytes[at]) })
  claim file.lines_to_come(from)
    == file.lines_to_come(to) + Int(file.line_has_text(to) and not file.line_has_text(from))
  claim every at in from..to {
    is_gap(file.bytes[at]) or file.lines_to_come(at + 1) == file.lines_to_come(to)
  }

  if from < to { line_counts_once(file, from, to - 1) }
}

pub proof fn fewer_lines_are_to_come(file: File, from: Int, to: Int) {
  require file.has_no_feed(from, to)
  decreases to - from
  claim every at in from..=to {
    file.lines_to_come(to) <= file.lines_to_come(at) <= file.lines_to_come(from)
  }

  if from < to { fewer_lines_are_to_come(file, from, to - 1) }
}

// A mention is also one of any other flow that has the same bytes where it lies.
pub proof fn is_also_in(mention: Mention, flow: Flow) {
  require mention.is_real()
  require every at in mention.offsets[0]..mention.end() { flow.byte(at) == mention.flow.byte(at) }
  claim Mention { ..mention, flow }.is_real()

  is_in_order(mention)
}

pub proof fn is_by_last_page(mention: Mention, place: Int, at: Int) {
  require mention.is_real(),
    not mention.flow.is_headings,
    0 <= place < width,
    0 <= at <= mention.offsets[place]
  claim mention.flow.file.page_at(at) <= mention.flow.last_page
}
