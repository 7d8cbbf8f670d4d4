// Follows the readings through the bodies of the pages, and carries them past each footer.
//
// Only a form feed shows that the lines before it were a footer. So those are first sifted as
// ordinary text, and at the form feed the track goes back to what it was before them.
part proofs/body

import ./classes { form_feed, line_ends }
import ./docket { Docket }
import ./footers
import ./matches { Match }
import ./mentions { File, Flow, Mention, is_gap }
import ./track { Findings, Piece, Track, are_right, include }

pub type Body {
  footer_lines: Size,
  line_has_text: Bool,
  track: Track = Track.new(),

  // The track as it was before each of the lines that would be the footer, if the page ended here.
  saved: Deque<Track> = Deque(),
}

// Whether it's right about the line that it's on, and about each flow of the body that goes on from
// here.
pub spec fn Body.follows(self, file: File, at: Int, earlier_pages: Int) -> Bool {
  opaque

  @counts_lines(file, at) and every flow: Flow {
    if flow.file == file and goes_on(flow, at) {
      @track_for(flow, at).follows(flow, at, earlier_pages)
    }
  }
}

// Whether the mention is still to come at `at`, or is under way.
pub spec fn Body.awaits(self, mention: Mention, at: Int) -> Bool {
  opaque

  goes_on(mention.flow, at) and @track_for(mention.flow, at).awaits(mention, at)
}

// A flow that goes beyond this page has the track that will be the oldest one saved at its form
// feed.
spec fn Body.track_for(self, flow: Flow, at: Int) -> Track {
  oldest = max(@saved.size + flow.file.lines_to_come(at) - @footer_lines, 0)
  if flow.file.page_at(at) < flow.last_page and oldest < @saved.size {
    @saved[oldest]
  } else {
    @track
  }
}

// Whether, in taking the matches from `had` to `found`, it has added none that's wrong, and has
// missed none of our cases that it awaited before the piece.
pub spec fn Body.has_sifted_to(
  self,
  to: Int,
  before: Body,
  piece: Piece,
  had: [Match],
  found: [Match],
  ours: Docket,
) -> Bool {
  opaque

  start = piece.start()
  end = piece.window.offset + to
  had.is_prefix_of(found)
    and (every file: File {
      earlier = piece.earlier_pages(file)
      if is_in_body(piece, file) and before.follows(file, start, earlier) {
        @follows(file, end, earlier)
          and if are_right(had, file, earlier, ours) { are_right(found, file, earlier, ours) }
      }
    })
    and (every mention: Mention {
      file = mention.flow.file
      if is_in_body(piece, file)
          and before.follows(file, start, piece.earlier_pages(file))
          and before.awaits(mention, start)
          and ours.wants(mention.characters) {
        @awaits(mention, end) or include(found, mention)
      }
    })
}

pub fn Body.new(footer_lines: Size, line_has_text: Bool) -> Body {
  claim result.is_new(footer_lines, line_has_text)

  Body { footer_lines, line_has_text }
}

pub fn Body.sift(edit self, piece: Piece, ours: Docket, edit findings: Findings) {
  claim @has_sifted_to(piece.to, old self, piece, (old findings).matches, findings.matches, ours)

  // Only the piece's last lines can be a footer, so the rest is sifted all at once.
  var from = footers.top_in(piece, @footer_lines)
  spec had = findings.matches
  if from > piece.from {
    @track.sift(Piece { ..piece, to: from }, ours, edit findings)
    @line_has_text = true
    proof top_is_sifted(old self, self, piece, from, had, findings.matches, ours)
  }

  while from < piece.to {
    invariant piece.from <= from <= piece.to and (from == piece.to or @footer_lines > 0)

    // Each line keeps this, whether or not it turns out to be in the footer.
    invariant @has_sifted_to(from, old self, piece, had, findings.matches, ours)

    spec was = (self, from, findings.matches)
    from = @sift_line(Piece { ..piece, from }, ours, edit findings)
    proof sifts_add_up(
      old self,
      was.0,
      self,
      piece,
      was.1,
      from,
      had,
      was.2,
      findings.matches,
      ours,
    )
  }
}

// Sifts any gaps that the piece begins with, and then the rest of a line. Returns where it stopped.
fn Body.sift_line(edit self, piece: Piece, ours: Docket, edit findings: Findings) -> Size {
  proved require @footer_lines > 0
  claim piece.from <= result <= piece.to and @footer_lines == old @footer_lines
  claim @has_sifted_to(result, old self, piece, (old findings).matches, findings.matches, ours)

  rest = piece.window.bytes[piece.from..piece.to]
  gaps = rest.find_where(byte => not classes.is_gap(byte)) else rest.size
  if rest[..gaps].any(byte => line_ends.has(byte)) { @line_has_text = false }
  if gaps < rest.size and not @line_has_text {
    if @saved.size == @footer_lines { _ = @saved.pop_front() }
    @saved.push_back(@track)
    @line_has_text = true
  }

  to = piece.from + gaps + rest[gaps..].find_in_or_end(line_ends)
  @track.sift(Piece { ..piece, to }, ours, edit findings)
  proof line_is_sifted(
    old self,
    self,
    piece,
    piece.from + gaps,
    to,
    (old findings).matches,
    findings.matches,
    ours,
  )
  to
}

pub fn Body.pass_form_feed(edit self) {
  claim @has_turned_page(old self)

  if @saved.pop_front() is some(above_footer) { @track = above_footer }
  @saved.clear()
  @line_has_text = false
}
