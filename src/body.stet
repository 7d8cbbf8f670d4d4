// Follows the readings through the bodies of the pages, and carries them past each footer.
//
// Only a form feed shows that the lines before it were a footer. So those are first sifted as
// ordinary text, and at the form feed the track goes back to what it was before them.
import ./classes
import ./docket { Docket }
import ./footers
import ./track { Findings, Piece, Track }
import ./window { Window }

const line_ends = ascii_set("\n\r")

pub type Body {
  footer_lines: Size,
  line_has_text: Bool,
  pub readonly track: Track = Track.new(),

  // The track as it was before each of the lines that would be the footer, if the page ended here.
  saved: Deque<Track> = Deque(),
}

pub fn Body.new(footer_lines: Size, line_has_text: Bool) -> Body {
  Body { footer_lines, line_has_text }
}

pub fn Body.sift(edit self, piece: Piece, ours: Docket, edit findings: Findings) {
  if @footer_lines == 0 { return @track.sift(piece, ours, edit findings) }

  window = Window { bytes: piece.window, offset: piece.window_offset, end: piece.to }
  var from = footers.above_last_lines(window, piece.from, piece.to, @footer_lines)
  if from > piece.from {
    @track.sift(Piece { ..piece, to: from }, ours, edit findings)
    @line_has_text = true
  }

  while from < piece.to {
    from = @sift_line(Piece { ..piece, from }, ours, edit findings)
  }
}

// Sifts any gaps that the piece begins with, and then the rest of a line. Returns where it stopped.
fn Body.sift_line(edit self, piece: Piece, ours: Docket, edit findings: Findings) -> Size {
  rest = piece.window[piece.from..piece.to]
  gaps = rest.find_where(byte => not classes.is_gap(byte)) else rest.size
  if rest[..gaps].any(byte => line_ends.has(byte)) { @line_has_text = false }
  if gaps < rest.size and not @line_has_text {
    if @saved.size == @footer_lines { _ = @saved.pop_front() }
    @saved.push_back(@track)
    @line_has_text = true
  }

  to = piece.from + gaps + rest[gaps..].find_in_or_end(line_ends)
  @track.sift(Piece { ..piece, to }, ours, edit findings)
  to
}

pub fn Body.pass_form_feed(edit self) {
  if @saved.pop_front() is some(above_footer) { @track = above_footer }
  @saved.clear()
  @line_has_text = false
}
