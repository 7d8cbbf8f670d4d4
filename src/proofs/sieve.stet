// Why a piece, a break and a skim each keep `Sieve.has_sifted`.
part of sieve

// What the file says of a piece that's all in a page's body, or on one line of its heading.
spec fn is_piece_of(file: File, piece: Piece, is_in_heading: Bool) -> Bool {
  from = piece.window.offset + piece.from
  to = piece.window.offset + piece.to
  file.has_no_feed(from, to)
    and file.page_at(to) == file.page_at(from)
    and file.heading_at(to).lines_left == file.heading_at(from).lines_left
    and if is_in_heading {
      piece.is_in(file.headings())
        and (every at in from..to { file.is_in_heading(at) })
        and file.heading_at(to).line_has_text
          == (file.heading_at(from).line_has_text or has_text(piece))
    } else {
      body.is_in_body(piece, file) and every at in from..to { not file.is_in_heading(at) }
    }
}

proof fn piece_is_in_flow(file: File, window: Window, piece: Piece) {
  spec from = piece.window.offset + piece.from
  spec to = piece.window.offset + piece.to

  require window.is_in(file), piece.window == window
  require every at in piece.from..piece.to {
    window.bytes[at] != form_feed
      and not (file.is_in_heading(from) and window.bytes[at] is '\n' | '\r')
  }

  claim is_piece_of(file, piece, file.is_in_heading(from))

  mentions.stays_on_page(file, from, to)
  if file.is_in_heading(from) { mentions.stays_on_line(file, from, to) }
}

proof fn piece_is_sifted(
  before: Sieve,
  after: Sieve,
  window: Window,
  piece: Piece,
  had: [Match],
  found: [Match],
  ours: Docket,
) {
  spec is_in_heading = before.heading.lines_left > 0

  require piece.window == window
  require before.position == window.offset + piece.from, after.position == window.offset + piece.to
  require before.page == piece.page == after.page, after.layout == before.layout
  require after.heading.lines_left == before.heading.lines_left
  require every at in piece.from..piece.to {
    window.bytes[at] != form_feed and not (is_in_heading and window.bytes[at] is '\n' | '\r')
  }

  require if is_in_heading {
    identical(after.body, before.body)
      and after.heading.track.has_sifted(before.heading.track, piece, had, found, ours)
      and after.heading.line_has_text == (before.heading.line_has_text or has_text(piece))
  } else {
    identical(after.heading, before.heading)
      and after.body.has_sifted_to(piece.to, before.body, piece, had, found, ours)
  }

  claim after.has_sifted(before, window, had, found, ours)

  prove every file: File {
    if window.is_in(file) and before.follows(file) { is_piece_of(file, piece, is_in_heading) }
  } by {
    piece_is_in_flow(file, window, piece)
  }

  prove every file: File {
    if window.is_in(file) and before.follows(file) {
      earlier = before.earlier_pages(file)
      after.follows(file)
        and after.earlier_pages(file) == earlier
        and if are_right(had, file, earlier, ours) { are_right(found, file, earlier, ours) }
    }
  } by {
    spec earlier = before.earlier_pages(file)
    prove piece.earlier_pages(file) == earlier == after.earlier_pages(file)
    if is_in_heading {
      body.waits_for_heading(after.body, file, before.position, after.position, earlier)
    }
  }

  prove every mention: Mention {
    if window.is_in(mention.flow.file)
        and before.follows(mention.flow.file)
        and before.awaits(mention)
        and ours.wants(mention.characters) {
      after.awaits(mention) or include(found, mention)
    }
  } by {
    if is_in_heading and not mention.flow.is_headings {
      spec file = mention.flow.file
      body.waits_for_heading(
        after.body,
        file,
        before.position,
        after.position,
        before.earlier_pages(file),
      )
    }

    if not is_in_heading and mention.flow.is_headings { mentions.is_from_the_file(mention) }
  }
}

spec fn has_text(piece: Piece) -> Bool {
  any at in piece.from..piece.to { not mentions.is_gap(piece.window.bytes[at]) }
}

spec fn Sieve.has_passed(self, before: Sieve, byte: u8) -> Bool {
  (every file: File {
    if file.bytes.get(before.position) == byte and before.follows(file) {
      @follows(file) and @earlier_pages(file) == before.earlier_pages(file)
    }
  })
    and every mention: Mention {
      if mention.flow.file.bytes.get(before.position) == byte
          and before.follows(mention.flow.file)
          and before.awaits(mention) {
        @awaits(mention)
      }
    }
}

proof fn break_is_passed(before: Sieve, after: Sieve, byte: u8) {
  spec from = before.position

  require after.position == from + 1, after.page == before.page + Int(byte == form_feed)
  require after.layout == before.layout
  require not after.heading.line_has_text
  require if byte == form_feed {
    after.heading.lines_left == after.layout.heading_lines
      and after.heading.track.is_new()
      and after.body.has_turned_page(before.body)
  } else {
    byte is '\n' | '\r'
      and before.heading.lines_left > 0
      and identical(after.body, before.body)
      and identical(after.heading.track, before.heading.track)
      and after.heading.lines_left == before.heading.lines_left - Int(before.heading.line_has_text)
  }

  claim after.has_passed(before, byte)

  prove every file: File {
    if file.bytes.get(from) == byte and before.follows(file) {
      after.body.has_carried(before.body, file, from, from + 1, before.earlier_pages(file))
    }
  } by {
    if byte == form_feed {
      body.page_is_turned(before.body, after.body, file, from, before.earlier_pages(file))
    } else {
      body.waits_for_heading(after.body, file, from, from + 1, before.earlier_pages(file))
    }
  }

  prove every file: File {
    if file.bytes.get(from) == byte and before.follows(file) {
      after.follows(file) and after.earlier_pages(file) == before.earlier_pages(file)
    }
  } by {
    spec earlier = before.earlier_pages(file)
    if byte == form_feed {} else {
      track.follows_over_gaps(after.heading.track, file.headings(), from, from + 1, earlier)
    }
  }

  prove every mention: Mention {
    if mention.flow.file.bytes.get(from) == byte
        and before.follows(mention.flow.file)
        and before.awaits(mention) {
      after.awaits(mention)
    }
  } by {
    if mention.flow.is_headings {
      if byte != form_feed {
        track.awaits_over_gaps(after.heading.track, mention, from, from + 1)
      }

      mentions.is_from_the_file(mention)
    }
  }
}

// Whether the heading that the file really has here ends no later than the one that it supposes.
spec fn Sieve.outlasts_heading(self, file: File) -> Bool {
  real = file.heading_at(@position)
  file.layout == @layout
    and (real.lines_left < @heading.lines_left
      or (real.lines_left == @heading.lines_left
        and (real.line_has_text or not @heading.line_has_text)))
}

proof fn piece_outlasts_heading(
  before: Sieve,
  after: Sieve,
  window: Window,
  piece: Piece,
  file: File,
) {
  spec is_in_heading = before.heading.lines_left > 0

  require window.is_in(file), before.outlasts_heading(file)
  require piece.window == window
  require before.position == window.offset + piece.from, after.position == window.offset + piece.to
  require after.layout == before.layout, after.heading.lines_left == before.heading.lines_left
  require every at in piece.from..piece.to {
    window.bytes[at] != form_feed and not (is_in_heading and window.bytes[at] is '\n' | '\r')
  }

  require after.heading.line_has_text
    == (before.heading.line_has_text or (is_in_heading and has_text(piece)))

  claim after.outlasts_heading(file)

  piece_is_in_flow(file, window, piece)
}

proof fn skim_is_sifted(
  before: Sieve,
  after: Sieve,
  window: Window,
  had: [Match],
  found: [Match],
  ours: Docket,
) {
  spec from = before.position - window.offset
  spec to = after.position - window.offset

  require 0 < from <= window.bytes.size,
    before.heading.lines_left == 0,
    mentions.ends_run(window.bytes[from - 1])

  spec start = skim.Start {
    window,
    from,
    page: before.page,
    layout: before.layout,
    ours,
    found: had,
  }

  require start.has_reached(to, after.page, found)
  require identical(after, Sieve { ..before, position: after.position, page: after.page })

  claim after.has_sifted(before, window, had, found, ours)

  prove every file: File {
    if window.is_in(file) and before.follows(file) {
      earlier = before.earlier_pages(file)
      after.follows(file)
        and after.earlier_pages(file) == earlier
        and if are_right(had, file, earlier, ours) { are_right(found, file, earlier, ours) }
    }
  } by {
    spec earlier = before.earlier_pages(file)

    body.follows_from_rest(after.body, file, before.position, after.position, earlier)
  }

  prove every mention: Mention {
    if window.is_in(mention.flow.file)
        and before.follows(mention.flow.file)
        and before.awaits(mention)
        and ours.wants(mention.characters) {
      after.awaits(mention) or include(found, mention)
    }
  } by {
    mentions.none_crosses_rest(mention, before.position)
  }
}
