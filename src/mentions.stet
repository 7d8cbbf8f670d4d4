// What it means for a file to mention a number, and on which page. This is what the sieve is proved
// against, so it's written from NOTES.md, a byte at a time. None of it is compiled.
part proofs/mentions

import io
import system
import ./case_number { width }
import ./classes { form_feed }
import ./dashes { is_dash }
import ./layout { Layout }
import ./scanned { all_fit }
import ./plain_text

// A whole file of notices with its wide spaces made plain, and the layout that it's read with.
pub spec data File { bytes: List<u8>, layout: Layout, as_stored: List<u8> = [] }

// Whether each read of that name has agreed with the file, which is to be read with this layout.
pub spec fn is_input(name: Str, file: File, layout: Layout) -> Bool {
  io.holds(name, file.as_stored)
    and plain_text.is_plain_of(file.bytes, file.as_stored)
    and file.bytes.size <= system.no_limit
    and file.layout == layout
}

// Each form feed ends a page.
pub spec fn File.page_at(self, at: Int) -> Int {
  opaque

  1 + @bytes[..at.clamp(0, @bytes.size)].count(byte => byte == form_feed)
}

// How much of a page's heading is still to come. In a page's body, no lines are left.
pub spec data Heading { lines_left: Int, line_has_text: Bool }

// The heading is the first lines after a form feed that aren't blank.
pub spec fn File.heading_at(self, at: Int) -> Heading {
  claim 0 <= result.lines_left <= @layout.heading_lines
  claim if result.line_has_text { result.lines_left > 0 }

  if not 0 < at <= @bytes.size { return Heading { lines_left: 0, line_has_text: false } }

  earlier = @heading_at(at - 1)
  byte = @bytes[at - 1]
  if byte == form_feed {
    Heading { lines_left: @layout.heading_lines, line_has_text: false }
  } else if earlier.line_has_text and byte is '\n' | '\r' {
    Heading { lines_left: earlier.lines_left - 1, line_has_text: false }
  } else if earlier.lines_left > 0 and not is_gap(byte) {
    Heading { lines_left: earlier.lines_left, line_has_text: true }
  } else {
    earlier
  }
}

pub spec fn File.is_in_heading(self, at: Int) -> Bool { @heading_at(at).lines_left > 0 }

// Whether a line has more than gaps before this point.
pub spec fn File.line_has_text(self, at: Int) -> Bool {
  if not 0 < at <= @bytes.size { return false }

  byte = @bytes[at - 1]
  not is_gap(byte) or (byte is not '\n' | '\r' and byte != form_feed and @line_has_text(at - 1))
}

// How many lines that aren't blank begin from here to the next form feed. With no form feed there's
// no footer, so the end of the file counts for a whole one.
pub spec fn File.lines_to_come(self, at: Int) -> Int {
  decreases @bytes.size - at
  claim result >= 0

  if not 0 <= at < @bytes.size { return @layout.footer_lines }
  if @bytes[at] == form_feed { return 0 }

  Int(not is_gap(@bytes[at]) and not @line_has_text(at)) + @lines_to_come(at + 1)
}

// The footer is the text of the last lines before a form feed that aren't blank, and aren't the
// heading.
pub spec fn File.is_in_footer(self, at: Int) -> Bool {
  @bytes.get(at) is some(byte)
    and not is_gap(byte)
    and @lines_to_come(at + 1) < @layout.footer_lines
    and not @is_in_heading(at)
}

// Whether the last byte was between a page's heading and its footer, and can't be in any number.
pub spec fn File.is_at_rest(self, at: Int) -> Bool {
  @bytes.get(at - 1) is some(byte)
    and ends_run(byte)
    and not @is_in_heading(at - 1)
    and not @is_in_footer(at - 1)
}

pub spec fn is_gap(byte: u8) -> Bool { classes.classify(byte) is :gap }

pub spec fn ends_run(byte: u8) -> Bool { classes.classify(byte) is :other }

// A gap that isn't a form feed.
pub spec fn is_space(byte: u8) -> Bool { is_gap(byte) and byte != form_feed }

// Whether these are the positions of the 19 nearest bytes around a dash that aren't spaces.
pub spec fn are_positions_around(positions: [Int], text: [u8], dash: Int) -> Bool {
  opaque

  positions.size == width
    and positions[16] == dash
    and (every at in positions { text.get(at) is some(byte) and not is_space(byte) })
    and every place in 1..width {
      positions[place - 1] < positions[place]
        and every at in positions[place - 1] + 1..positions[place] { is_space(text[at]) }
    }
}

pub spec fn characters_at(positions: [Int], text: [u8]) -> [u8] {
  positions.map(at => text.get(at) else 0)
}

// A number lies wholly in one *flow* of a file's text. That's its headings, or else its body as far
// as some last page, without the footers of the pages before that one.
pub spec data Flow { file: File, is_headings: Bool, last_page: Int }
  where not is_headings or last_page == 0

pub spec fn File.body(self, last_page: Int) -> Flow {
  Flow { file: self, is_headings: false, last_page }
}

pub spec fn File.headings(self) -> Flow { Flow { file: self, is_headings: true, last_page: 0 } }

// To the body, a heading or an earlier footer is all gaps. To a heading, the body and the next page
// can't be in a number.
pub spec fn Flow.byte(self, at: Int) -> u8 {
  opaque

  byte = @file.bytes.get(at) else return 'x'
  if @is_headings {
    if @file.is_in_heading(at) and byte != form_feed { byte } else { 'x' }
  } else if @file.page_at(at) > @last_page {
    'x'
  } else if @file.is_in_heading(at) or (@file.is_in_footer(at) and @file.page_at(at) < @last_page) {
    ' '
  } else {
    byte
  }
}

// Whether the flow has these characters at these offsets, in order, with nothing but gaps and stray
// dashes between them or after them up to `end`, and they follow the pattern as far as they go.
pub spec fn Flow.has(self, characters: [u8], offsets: [Int], end: Int) -> Bool {
  opaque

  characters.size == offsets.size and all_fit(characters) and every place in 0..offsets.size {
    next = if place + 1 < offsets.size { offsets[place + 1] } else { end }
    @byte(offsets[place]) == characters[place]
      and offsets[place] < next
      and @may_pass_over(offsets[place] + 1, next, place)
  }
}

// One stray dash may follow each character. Of two dashes after the court, the first counts as the
// number's own, so none is stray before that.
pub spec fn Flow.may_pass_over(self, from: Int, to: Int, after_place: Int) -> Bool {
  every at in from..to {
    is_gap(@byte(at)) or (is_dash(@byte(at)) and after_place != 15 and @has_only_gaps(from, at))
  }
}

pub spec fn Flow.has_only_gaps(self, from: Int, to: Int) -> Bool {
  every at in from..to { is_gap(@byte(at)) }
}

// Characters in the shape of a case number, and where they're said to be.
pub spec data Mention { flow: Flow, characters: List<u8>, offsets: List<Int> }
  where characters.size == width and offsets.size == width

pub spec fn Mention.is_real(self) -> Bool { @flow.has(@characters, @offsets, @end()) }

pub spec fn Mention.end(self) -> Int { @offsets[width - 1] + 1 }

// A real mention's characters are the file's own, in order. A heading gives none to a number in the
// body, and a number that has one from a heading has all of them from that heading.
pub proof fn is_from_the_file(mention: Mention) {
  require mention.is_real()

  spec file = mention.flow.file
  claim every place, at in mention.offsets {
    file.bytes.get(at) == mention.characters[place]
      and file.is_in_heading(at) == mention.flow.is_headings
  }

  claim every place in 1..width { mention.offsets[place - 1] < mention.offsets[place] }
  claim if mention.flow.is_headings {
    every at in mention.offsets[0]..mention.end() {
      file.is_in_heading(at) and file.bytes.get(at) != form_feed
    }
  }

  // A footer gives none to a number that goes on to a later page.
  claim every at in mention.offsets {
    if file.is_in_footer(at) { file.page_at(at) == file.page_at(mention.end() - 1) }
  } by {
    pages_add_up(file, at, mention.end() - 1)
  }

  // Only gaps, dashes, headings and footers come between them.
  claim every at in mention.offsets[0]..mention.end() {
    mention.offsets.has(at)
      or (file.bytes.get(at) is some(byte) and (is_gap(byte) or is_dash(byte)))
      or ((file.is_in_heading(at) or file.is_in_footer(at)) and not mention.flow.is_headings)
  }

  is_in_order(mention)
  prove every at in mention.offsets[0]..mention.end() {
    (mention.offsets.has(at) and classes.classify(mention.flow.byte(at)) is not :other)
      or is_gap(mention.flow.byte(at))
      or is_dash(mention.flow.byte(at))
  } by {
    is_gap_or_character(mention, at)
  }
}
