// Takes one file in chunks of any size, and divides it into pages and their headings.
//
// Headings go to one Track and the rest to another. So a number in the body waits while a heading
// passes, and one that's wholly inside a heading is still found.
import ./classes { form_feed }
import ./docket { Docket }
import ./track { Findings, Piece, Track, context_bytes }

const line_ends = ascii_set("\n\r\u{C}")

pub type Sieve {
  heading_lines: Size,    // How many lines a heading has, not counting blank ones.
  window: List<u8> = [],  // Some context, and then the bytes that haven't been sifted.
  window_offset: Size = 0,
  at: Size = 0,  // The first byte in the window that hasn't been sifted.
  page: Int = 1,
  body: Track = Track.new(),
  heading: Heading = Heading { lines_left: 0 },
}

// The current page's heading, which has ended if it has no lines left.
type Heading { lines_left: Size, line_has_text: Bool = false, track: Track = Track.new() }

pub fn Sieve.new(heading_lines: Size) -> Sieve { Sieve { heading_lines } }

// The last few bytes wait for the next chunk, so that a match can show what follows it.
pub fn Sieve.feed(edit self, chunk: [u8], ours: Docket) -> Findings {
  @window.extend(chunk)
  findings = @sift_up_to(@window.size - context_bytes, ours)

  spent = max(@at - context_bytes, 0)
  @window.remove_range(0, spent)
  @window_offset += spent
  @at -= spent
  findings
}

// Sifts what's left when the file has ended.
pub fn Sieve.finish(edit self, ours: Docket) -> Findings { @sift_up_to(@window.size, ours) }

fn Sieve.sift_up_to(edit self, end: Int, ours: Docket) -> Findings {
  var findings = Findings {}
  while @at < end { @sift_piece(end, ours, edit findings) }
  findings
}

// Sifts the rest of a heading's line, or of a page's body, but stops at `end`.
fn Sieve.sift_piece(edit self, end: Size, ours: Docket, edit findings: Findings) {
  require @at < end <= @window.size

  // Whatever a heading holds, the readings that are under way in the body don't change.
  claim if old @heading.lines_left > 0 { identical(@body, old @body) }

  // Every form feed begins a page, and its heading.
  claim @page == old @page + (old @window)[old @at..@at].count(byte => byte == 0x0C)
  claim if @page > old @page { @heading.lines_left == @heading_lines }

  is_in_heading = @heading.lines_left > 0
  rest = @window[@at..end]
  size = if is_in_heading { rest.find_in_or_end(line_ends) } else { rest.find_or_end(form_feed) }
  to = @at + size
  piece = Piece { window: @window, window_offset: @window_offset, from: @at, to, page: @page }
  if is_in_heading {
    @heading.track.sift(piece, ours, edit findings)
    if rest[..size].any(byte => classes.classify(byte) is not :gap) {
      @heading.line_has_text = true
    }
  } else {
    @body.sift(piece, ours, edit findings)
  }

  @at = to
  if to == end { return }

  @at += 1
  if @window[to] == form_feed {
    @page += 1
    @heading = Heading { lines_left: @heading_lines }
  } else if @heading.line_has_text {
    @heading.lines_left -= 1
    @heading.line_has_text = false
  }
}
