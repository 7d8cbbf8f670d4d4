// Follows the readings through a text that arrives in pieces, and collects the matches.
import ./context { Context }
import ./docket { Docket }
import ./matches { Match, Sighting }
import ./prose
import ./readings { Readings }

// The bytes `window[from..to]`, which are all on one page. The window has a context's worth more on
// each side, unless the file ends first.
pub data Piece {
  window: [u8],
  window_offset: Size,  // Where the window begins in the file.
  from: Size,
  to: Size,
  page: Int,
} where from <= to <= window.size

pub data Findings {
  matches: List<Match> = [],
  numbers_seen: Int = 0,  // Everything in the shape of a case number, whoever's it is.
}

// What a match needs to know about the place where its reading began.
data Origin { offset: Int, page: Int, before: Context }

pub type Track {
  readings: Readings,

  // The origins of the readings that earlier pieces left unfinished. With these, no text has to be
  // kept while a reading waits, however long the gap.
  origins: List<Origin>,
}

pub fn Track.new() -> Track { Track { readings: Readings.new(), origins: [] } }

pub fn Track.sift(edit self, piece: Piece, ours: Docket, edit findings: Findings) {
  text = piece.window[..piece.to]
  var at = piece.from
  while at < text.size {
    at = @readings.advance(text, at, piece.window_offset)
    if @readings.has_completed() { @finish_reading(piece, at, ours, edit findings) }
    if @readings.is_empty() and at < text.size { at += prose.length(text[at..]) }
  }

  if not @readings.is_empty() {
    @origins = @readings.starts().map(start => @origin(start, piece))
  }
}

fn Track.finish_reading(self, piece: Piece, end: Size, ours: Docket, edit findings: Findings) {
  findings.numbers_seen += 1
  reading = @readings.completed()
  if not matches.is_ours(reading, ours) { return }

  Origin { page, before, .. } = @origin(reading.offsets[0], piece)
  after = context.after(piece.window, end)
  sighting = Sighting { reading, first_page: page, last_page: piece.page, before, after }
  findings.matches.push(Match.new(sighting))
}

fn Track.origin(self, start: Int, piece: Piece) -> Origin {
  at = start - piece.window_offset
  if at < piece.from {
    return @origins.first_where(origin => origin.offset == start)
      else panic("an unfinished reading's origin is always kept")
  }

  Origin { offset: start, page: piece.page, before: context.before(piece.window, at) }
}
