// Takes one file in windows of any size, and divides it into pages and their headings.
//
// Headings go to a Track of their own, and the rest to the Body. So a number in the body waits
// while a heading passes, and one that's wholly inside a heading is still found.
part proofs/sieve

import ./body { Body }
import ./classes { form_feed, line_or_page_ends }
import ./docket { Docket }
import ./footers { Footer }
import ./layout { Layout }
import ./matches { Match }
import ./mentions { File, Mention }
import ./prose
import ./skim { Skimmer }
import ./track { Findings, Piece, Track, are_right, include }
import ./window { Window, margin }

pub type Sieve {
  layout: Layout,
  pub readonly position: Size = 0,  // The first byte in the file that hasn't been sifted.
  pub readonly page: Int = 1,
  body: Body,
  heading: Heading = Heading { lines_left: 0 },
}

// The current page's heading, which has ended if it has no lines left.
type Heading { lines_left: Size, line_has_text: Bool = false, track: Track = Track.new() }

// Whether it's right about the file at its position: about the heading, and the readings under way.
pub spec fn Sieve.follows(self, file: File) -> Bool {
  opaque

  file.layout == @layout
    and @heading.state() == file.heading_at(@position)
    and @body.follows(file, @position, @earlier_pages(file))
    and (@heading.lines_left == 0
      or @heading.track.follows(file.headings(), @position, @earlier_pages(file)))
}

spec fn Heading.state(self) -> mentions.Heading {
  mentions.Heading { lines_left: @lines_left, line_has_text: @line_has_text }
}

// How many of the file's pages came before the one that it calls page 1.
pub spec fn Sieve.earlier_pages(self, file: File) -> Int { file.page_at(@position) - @page }

// Whether the mention is still to come, or is under way.
pub spec fn Sieve.awaits(self, mention: Mention) -> Bool {
  opaque

  if not mention.flow.is_headings {
    @body.awaits(mention, @position)
  } else if @heading.lines_left > 0 {
    @heading.track.awaits(mention, @position)
  } else {
    mention.is_real() and @position <= mention.offsets[0]
  }
}

// Whether, in taking the matches from `had` to `found`, it has added none that's wrong and missed
// none of our cases, for any file that the window is in and that it followed before.
pub spec fn Sieve.has_sifted(
  self,
  before: Sieve,
  window: Window,
  had: [Match],
  found: [Match],
  ours: Docket,
) -> Bool {
  had.is_prefix_of(found)
    and (every file: File {
      earlier = before.earlier_pages(file)
      if window.is_in(file) and before.follows(file) {
        @follows(file)
          and @earlier_pages(file) == earlier
          and if are_right(had, file, earlier, ours) { are_right(found, file, earlier, ours) }
      }
    })
    and (every mention: Mention {
      if window.is_in(mention.flow.file)
          and before.follows(mention.flow.file)
          and before.awaits(mention)
          and ours.wants(mention.characters) {
        @awaits(mention) or include(found, mention)
      }
    })
}

// Whether it follows the file from here on, and awaits every mention that hasn't begun.
pub spec fn Sieve.is_ready_for(self, file: File) -> Bool {
  @follows(file) and every mention: Mention {
    if mention.flow.file == file and mention.is_real() and @position <= mention.offsets[0] {
      @awaits(mention)
    }
  }
}

pub fn Sieve.new(layout: Layout) -> Sieve {
  claim result.position == 0 and result.page == 1
  claim every file: File {
    if file.layout == layout { result.is_ready_for(file) }
  }

  Sieve { layout, body: Body.new(layout.footer_lines, line_has_text: false) }
}

// Returns a sieve at a point after `position` where one that began at the top of the file would be
// at rest too, or none if it finds no such point in the window. It calls that point's page 1.
pub fn Sieve.from_next_rest(
  layout: Layout,
  position: Size,
  window: Window,
  ours: Docket,
) -> Sieve? {
  require window.offset <= position
  claim if result is some(sieve) {
    position < sieve.position <= window.offset + window.end and sieve.page == 1
  }

  claim every file: File {
    if result is some(sieve) and window.is_in(file) and file.layout == layout {
      sieve.is_ready_for(file) and file.is_at_rest(sieve.position)
    }
  }

  in_line = Body.new(layout.footer_lines, line_has_text: true)

  // Any heading that's really under way ends no later than one that begins here.
  var scout = Sieve {
    layout,
    position,
    body: in_line,
    heading: Heading { lines_left: layout.heading_lines },
  }

  var ignored = Findings {}, footer_end: Size = 0
  while scout.position - window.offset < window.end {
    invariant position <= scout.position and scout.layout == layout
    invariant every file: File {
      if window.is_in(file) and file.layout == layout { scout.outlasts_heading(file) }
    }

    end = scout.next_stop(window, max(scout.position - window.offset, min(footer_end, window.end)))
    scout.sift_piece(window, end, ours, edit ignored)
    if not scout.is_after_prose(window) { continue }

    at = scout.position - window.offset
    footer = footers.find(window, at - 1, layout)
    if at <= footer.top {
      return Sieve { layout, position: scout.position, body: in_line }
    }

    footer_end = footer.end
  }

  none
}

// Sifts the window from `position` to its end. It skims wherever it can, and takes the bytes around
// each obstacle piece by piece.
pub fn Sieve.sift(edit self, window: Window, ours: Docket) -> Findings {
  require window.offset <= @position
  claim @position == max(old @position, window.offset + window.end)
  claim @has_sifted(old self, window, [], result.matches, ours)

  var findings = Findings {}
  var skimmer = Skimmer.new(window, ours), obstacle: Size = margin - 1
  var footer = Footer { top: 0, end: 0 }
  while @position - window.offset < window.end {
    invariant skimmer.is_for(window, ours)
      and skimmer.is_behind(obstacle)
      and skimmer.end <= window.end
    invariant footer.top < @position - window.offset
      or footer.is_for(window, @position - window.offset - 1, @layout)
      or footer.end == 0

    // A skim and a piece each keep this, so they can take turns in any way.
    invariant @has_sifted(old self, window, [], findings.matches, ours)

    spec before = self
    spec had = findings.matches
    at = @position - window.offset
    if obstacle < at < skimmer.end and @is_after_prose(window) {
      if footer.end < at { footer = footers.find(window, at - 1, @layout) }
      if footer.top < at {
        obstacle = footer.end
        continue
      }

      stop = skimmer.skim(window, at, @page, footer, @layout, ours, edit findings)
      (@page, @position, obstacle) = (stop.page, window.offset + stop.restart, stop.obstacle)
      proof skim_is_sifted(before, self, window, had, findings.matches, ours)
    } else {
      end = if obstacle < skimmer.end { @next_stop(window, max(at, obstacle)) } else { window.end }
      @sift_piece(window, end, ours, edit findings)
    }
  }

  findings
}

// Whether the last byte was in a page's body and can't be in any number. If it's also above the
// footer, the sieve is at rest, with no reading under way.
fn Sieve.is_after_prose(self, window: Window) -> Bool {
  @heading.lines_left == 0 and prose.is_other(window.bytes[@position - window.offset - 1])
}

// Returns how far a piece may go, if it isn't to pass a point after `from` where it's at rest.
fn Sieve.next_stop(self, window: Window, from: Size) -> Size {
  if @heading.lines_left > 0 { return window.end }

  min(from + prose.run_length(window.bytes[from..window.end]) + 1, window.end)
}

// Sifts the rest of a heading's line, or of a page's body, but stops at `end`.
fn Sieve.sift_piece(edit self, window: Window, end: Size, ours: Docket, edit findings: Findings) {
  require 0 <= @position - window.offset < end <= window.end

  // Whatever a heading holds, the body takes nothing from it but a form feed.
  claim if old @heading.lines_left > 0 {
    if @page == old @page { identical(@body, old @body) } else { @body.has_turned_page(old @body) }
  }

  // Every form feed begins a page, and its heading.
  claim @page
    == old @page + window.bytes[old @position - window.offset..@position - window.offset].count(
      byte => byte == 0x0C
    )
  claim if @page > old @page { @heading.lines_left == @layout.heading_lines }

  claim old @position < @position <= window.offset + end and @layout == old @layout
  claim @has_sifted(old self, window, (old findings).matches, findings.matches, ours)
  claim every file: File {
    if window.is_in(file) and (old self).outlasts_heading(file) { @outlasts_heading(file) }
  }

  is_in_heading = @heading.lines_left > 0
  from = @position - window.offset
  rest = window.bytes[from..end]
  size = if is_in_heading {
    rest.find_in_or_end(line_or_page_ends)
  } else {
    rest.find_or_end(form_feed)
  }

  to = from + size
  piece = Piece { window, from, to, page: @page }
  if is_in_heading {
    @heading.track.sift(piece, ours, edit findings)
    if rest[..size].any(byte => classes.classify(byte) is not :gap) {
      @heading.line_has_text = true
    }
  } else {
    @body.sift(piece, ours, edit findings)
  }

  @position += size
  proof piece_is_sifted(
    old self,
    self,
    window,
    piece,
    (old findings).matches,
    findings.matches,
    ours,
  )
  prove every file: File {
    if window.is_in(file) and (old self).outlasts_heading(file) { @outlasts_heading(file) }
  } by {
    piece_outlasts_heading(old self, self, window, piece, file)
  }

  if to < end { @pass_break(window.bytes[to]) }
}

// Passes the form feed or the end of a heading's line at which a piece stopped.
inline fn Sieve.pass_break(edit self, byte: u8) {
  proved require byte == form_feed or (@heading.lines_left > 0 and byte is '\n' | '\r')
  claim @position == old @position + 1 and @page == old @page + Int(byte == form_feed)
  claim @layout == old @layout
  claim if byte == form_feed {
    @body.has_turned_page(old @body)
  } else {
    identical(@body, old @body)
  }

  claim if byte == form_feed { @heading.lines_left == @layout.heading_lines }
  claim @has_passed(old self, byte)
  claim every file: File {
    if file.bytes.get(old @position) == byte and (old self).outlasts_heading(file) {
      @outlasts_heading(file)
    }
  }

  @position += 1
  if byte == form_feed {
    @page += 1
    @body.pass_form_feed()
    @heading = Heading { lines_left: @layout.heading_lines }
  } else if @heading.line_has_text {
    @heading.lines_left -= 1
    @heading.line_has_text = false
  }

  proof break_is_passed(old self, self, byte)
}
