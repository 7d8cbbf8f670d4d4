// Finds the near misses in one file, which it takes in windows of any size.
//
// It's a second pass over each window, and shares no state with the sieve, so it can't change what
// that finds. Headings and footers are handled as they are there: a heading has a trail of its own,
// and at a form feed the body's trail goes back to what it was before the footer.
import ./classes { form_feed, line_ends }
import ./docket { Docket }
import ./encoding
import ./footers
import ./layout { Layout }
import ./misses { Miss }
import ./rivals { Rivals }
import ./track { Piece }
import ./trail { Trail }
import ./window { Window }

pub type Search {
  layout: Layout,
  position: Size = 0,  // The first byte in the file that hasn't been sifted.
  page: Int = 1,
  heading_lines_left: Size = 0,
  line_has_text: Bool = false,
  heading: Section = Section {},
  body: Section = Section {},

  // The body's trail before each of the lines that would be the footer, if the page ended here.
  saved: Deque<Trail> = Deque(),
  listed: List<Miss> = [],
}

// The headings or the body, which are searched apart.
type Section { trail: Trail = Trail.new(), rivals: Rivals = Rivals.new() }

fn Section.sift(edit self, piece: Piece, ours: Docket) { @trail.sift(piece, ours, edit @rivals) }

// Settles the readings that none from its trail, or from the earlier ones, can overlap.
fn Section.settle(edit self, earlier: Deque<Trail>, edit listed: List<Miss>) {
  var stretches = earlier.filter_map(trail => trail.stretch())
  if @trail.stretch() is some(stretch) { stretches.push(stretch) }
  @rivals.settle(stretches, edit listed)
}

pub fn Search.new(layout: Layout) -> Search { Search { layout } }

// Sifts the window from where the last one ended.
pub fn Search.sift(edit self, window: Window, ours: Docket) {
  require window.offset <= @position

  var at = @position - window.offset
  if at >= window.end { return }

  end = encoding.next_boundary(window.bytes, window.end)
  while at < end {
    page_end = at + window.bytes[at..end].find_or_end(form_feed)
    @sift_page(Piece { window, from: at, to: page_end, page: @page }, ours)
    if page_end < end { @turn_page() }
    at = page_end + 1
  }

  @position = window.offset + end
  @heading.settle(Deque(), edit @listed)
  @body.settle(@saved, edit @listed)
}

// Sifts some or all of one page.
fn Search.sift_page(edit self, piece: Piece, ours: Docket) {
  var from = piece.from
  while from < piece.to and @heading_lines_left > 0 {
    from = @sift_line(Piece { ..piece, from }, ours)
  }

  // Only the last lines can be a footer, so the rest is sifted all at once.
  top = footers.top_in(Piece { ..piece, from }, @layout.footer_lines)
  if top > from {
    @body.sift(Piece { ..piece, from, to: top }, ours)
    @line_has_text = true
    from = top
  }

  while from < piece.to { from = @sift_line(Piece { ..piece, from }, ours) }
}

// Sifts the rest of a line that's in a heading, or may be in a footer. Returns where it stopped.
fn Search.sift_line(edit self, piece: Piece, ours: Docket) -> Size {
  rest = piece.window.bytes[piece.from..piece.to]
  line = rest[..rest.find_in_or_end(line_ends)]
  begins_text = not @line_has_text and line.any(byte => not classes.is_gap(byte))
  if begins_text { @line_has_text = true }

  to = piece.from + line.size
  if @heading_lines_left > 0 {
    @heading.sift(Piece { ..piece, to }, ours)
  } else {
    if begins_text { @save_trail() }
    @body.sift(Piece { ..piece, to }, ours)
  }

  if to == piece.to { return to }
  if @line_has_text and @heading_lines_left > 0 { @heading_lines_left -= 1 }
  @line_has_text = false
  to + 1
}

fn Search.save_trail(edit self) {
  if @saved.size == @layout.footer_lines { @saved.pop_front() }
  @saved.push_back(@body.trail)
}

fn Search.turn_page(edit self) {
  if @saved.pop_front() is some(above_footer) { @body.trail = above_footer }
  @saved.clear()
  @body.settle(@saved, edit @listed)
  if @body.trail.stretch() is some(stretch) { @body.rivals.drop_redundant(stretch.last) }

  @heading.trail = Trail.new()
  @page += 1
  @heading_lines_left = @layout.heading_lines
  @line_has_text = false
}

// Returns the misses in the order that they end, and then by number.
pub fn Search.finish(take self) -> List<Miss> {
  @heading.rivals.settle([], edit @listed)
  @body.rivals.settle([], edit @listed)
  @listed.sort_by(miss => (miss.end, miss.number))
  @listed
}
