// Follows the readings through a text that arrives in pieces, and collects the matches.
part proofs/track

import ./context { Context }
import ./dashes
import ./docket { Docket }
import ./matches { Match, Sighting }
import ./mentions { File, Flow, Mention }
import ./prose
import ./readings { Readings }
import ./window { Window }

// The window's bytes at `from..to`, which are all on one page. The window has a context's worth
// more on each side, unless the file ends first.
pub data Piece { window: Window, from: Size, to: Size, page: Int }
  where from <= to <= window.bytes.size

// Whether its bytes are that part of the flow, and are all on one page.
pub spec fn Piece.is_in(self, flow: Flow) -> Bool {
  flow.includes(@window.bytes, @window.offset, @from, @to)
    and every at in @start()..@window.offset + @to {
      flow.file.page_at(at) == flow.file.page_at(@start())
    }
}

pub spec fn Piece.start(self) -> Int { @window.offset + @from }

// How many of the file's pages came before the one that the piece calls page 1.
pub spec fn Piece.earlier_pages(self, file: File) -> Int { file.page_at(@start()) - @page }

pub data Findings {
  matches: List<Match> = [],
  numbers_seen: Int = 0,  // Everything in the shape of a case number, whoever's it is.
}

pub spec fn are_right(found: [Match], file: File, earlier_pages: Int, ours: Docket) -> Bool {
  every each in found { each.is_right(file, earlier_pages, ours) }
}

pub spec fn include(found: [Match], mention: Mention) -> Bool {
  any each in found { each.is_of(mention) }
}

// What a match needs to know about the point where its reading began.
data Origin { offset: Int, page: Int, before: Context }

pub type Track {
  readings: Readings,

  // The origins of the readings that earlier pieces left unfinished. With these, no text has to be
  // kept while a reading waits, however long the gap.
  origins: List<Origin>,
}

// Whether its readings are what the flow has before `at`, and it knows which pages they began on.
pub spec fn Track.follows(self, flow: Flow, at: Int, earlier_pages: Int) -> Bool {
  opaque

  @readings.are_from(flow, at) and @knows_pages(flow.file, earlier_pages)
}

spec fn Track.knows_pages(self, file: File, earlier_pages: Int) -> Bool {
  every origin in @origins { earlier_pages + origin.page == file.page_at(origin.offset) }
}

// Whether the mention is still to come at `at`, or is under way.
pub spec fn Track.awaits(self, mention: Mention, at: Int) -> Bool {
  opaque

  @readings.await(mention, at)
}

pub fn Track.new() -> Track {
  claim result.is_new()

  Track { readings: Readings.new(), origins: [] }
}

// Whether, in taking the matches from `had` to `found`, it has added none that's wrong, and has
// missed none of our cases that it awaited before the piece.
pub spec fn Track.has_sifted(
  self,
  before: Track,
  piece: Piece,
  had: [Match],
  found: [Match],
  ours: Docket,
) -> Bool {
  start = piece.start()
  end = piece.window.offset + piece.to
  had.is_prefix_of(found)
    and (every flow: Flow {
      earlier = piece.earlier_pages(flow.file)
      if piece.is_in(flow) and before.follows(flow, start, earlier) {
        @follows(flow, end, earlier)
          and if are_right(had, flow.file, earlier, ours) {
            are_right(found, flow.file, earlier, ours)
          }
      }
    })
    and (every mention: Mention {
      if piece.is_in(mention.flow)
          and before.follows(mention.flow, start, piece.earlier_pages(mention.flow.file))
          and before.awaits(mention, start)
          and ours.wants(mention.characters) {
        @awaits(mention, end) or include(found, mention)
      }
    })
}

pub fn Track.sift(edit self, piece: Piece, ours: Docket, edit findings: Findings) {
  claim @has_sifted(old self, piece, (old findings).matches, findings.matches, ours)

  spec start = piece.start()
  text = piece.window.bytes[..piece.to]
  var at = piece.from
  while at < text.size {
    invariant piece.from <= at <= piece.to and @origins == old @origins
    invariant (old findings).matches.is_prefix_of(findings.matches)
    invariant every flow: Flow {
      earlier = piece.earlier_pages(flow.file)
      if piece.is_in(flow) and (old self).follows(flow, start, earlier) {
        @readings.are_from(flow, piece.window.offset + at)
          and if are_right((old findings).matches, flow.file, earlier, ours) {
            are_right(findings.matches, flow.file, earlier, ours)
          }
      }
    }

    invariant every mention: Mention {
      if piece.is_in(mention.flow)
          and (old self).follows(mention.flow, start, piece.earlier_pages(mention.flow.file))
          and (old self).awaits(mention, start)
          and ours.wants(mention.characters) {
        @readings.await(mention, piece.window.offset + at) or include(findings.matches, mention)
      }
    }

    at = @readings.advance(text, at, piece.window.offset)
    if @readings.has_completed() { @finish_reading(piece, at, ours, edit findings) }
    if @readings.is_empty() and at < text.size {
      length = prose.length(text[at..])
      proof prose_has_no_mention(@readings, text, piece.window.offset, at, length)
      at += length
    }
  }

  if not @readings.is_empty() {
    @origins = @readings.starts().map(start => @origin(start, piece))
  }
}

fn Track.finish_reading(self, piece: Piece, end: Size, ours: Docket, edit findings: Findings) {
  proved require @readings.has_completed() and piece.from < end <= piece.to
  claim (old findings).matches.is_prefix_of(findings.matches)
  claim every flow: Flow {
    earlier = piece.earlier_pages(flow.file)
    if @has_read(flow, piece, end) and are_right((old findings).matches, flow.file, earlier, ours) {
      are_right(findings.matches, flow.file, earlier, ours)
    }
  }

  claim every mention: Mention {
    if @has_read(mention.flow, piece, end)
        and mention.is_real()
        and mention.end() == piece.window.offset + end
        and ours.wants(mention.characters) {
      include(findings.matches, mention)
    }
  }

  findings.numbers_seen += 1
  reading = @readings.completed()
  prove every mention: Mention {
    if @has_read(mention.flow, piece, end)
        and mention.is_real()
        and mention.end() == piece.window.offset + end {
      reading.in_flow(mention.flow) == mention
    }
  } by {
    mentions.is_unique(mention, reading.in_flow(mention.flow), 18)
  }

  if not matches.is_ours(reading, ours) { return }

  Origin { page, before, .. } = @origin(reading.offsets[0], piece)
  after = context.after(piece.window.bytes, end)
  sighting = Sighting { reading, first_page: page, last_page: piece.page, before, after }
  found = Match.new(sighting)
  prove every flow: Flow {
    if @has_read(flow, piece, end) {
      found.is_right(flow.file, piece.earlier_pages(flow.file), ours)
    }
  } by {
    mentions.is_in_order(reading.in_flow(flow))
  }

  findings.matches.push(found)
}

fn Track.origin(self, start: Int, piece: Piece) -> Origin {
  claim result.offset == start
  claim every flow: Flow {
    earlier = piece.earlier_pages(flow.file)
    if piece.is_in(flow)
        and @knows_pages(flow.file, earlier)
        and start < piece.window.offset + piece.to {
      earlier + result.page == flow.file.page_at(start)
    }
  }

  at = start - piece.window.offset
  if at < piece.from {
    return @origins.first_where(origin => origin.offset == start)
      else panic("an unfinished reading's origin is always kept")
  }

  Origin { offset: start, page: piece.page, before: context.before(piece.window.bytes, at) }
}
