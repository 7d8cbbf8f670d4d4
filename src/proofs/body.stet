// Why the saved tracks are right for the numbers that go on to a later page.
part of body

spec fn goes_on(flow: Flow, at: Int) -> Bool {
  not flow.is_headings and flow.file.page_at(at) <= flow.last_page
}

// Whether the piece's window is in the file, and the piece is in the body of one page.
pub spec fn is_in_body(piece: Piece, file: File) -> Bool {
  piece.window.is_in(file)
    and file.has_no_feed(piece.start(), piece.window.offset + piece.to)
    and not file.is_in_heading(piece.start())
}

spec fn Body.counts_lines(self, file: File, at: Int) -> Bool {
  file.layout.footer_lines == @footer_lines
    and @saved.size <= @footer_lines
    and (@footer_lines == 0
      or if file.is_in_heading(at) {
        not @line_has_text and @saved.size == 0
      } else {
        @line_has_text == file.line_has_text(at)
          and (not @line_has_text or @saved.size > 0 or file.lines_to_come(at) >= @footer_lines)
      })
}

pub spec fn Body.is_new(self, footer_lines: Int, line_has_text: Bool) -> Bool {
  @footer_lines == footer_lines
    and @line_has_text == line_has_text
    and @track.is_new()
    and @saved.size == 0
}

pub spec fn Body.has_turned_page(self, before: Body) -> Bool {
  @footer_lines == before.footer_lines
    and not @line_has_text
    and @saved.size == 0
    and identical(@track, if before.saved.size > 0 { before.saved[0] } else { before.track })
}

// Whether it has saved the earlier track too, and dropped the oldest if it had no room.
spec fn Body.has_saved(self, before: Body) -> Bool {
  dropped = Int(before.saved.size == @footer_lines)
  @saved.size == before.saved.size + 1 - dropped and every index in 0..@saved.size {
    identical(
      @saved[index],
      if index + 1 < @saved.size { before.saved[index + dropped] } else { before.track },
    )
  }
}

// Any body awaits a mention that hasn't begun, and none awaits one that has ended.
pub proof fn awaits_if_to_come(body: Body, mention: Mention, at: Int) {
  about body.awaits(mention, at)
  claim if mention.is_real() and not mention.flow.is_headings and 0 <= at <= mention.offsets[0] {
    body.awaits(mention, at)
  }

  claim if body.awaits(mention, at) { mention.is_real() and at < mention.end() }
}

// Whether each flow either has the piece and gave it to the main track, or has only gaps there and
// keeps the track that it had.
spec fn Body.has_stepped(self, before: Body, piece: Piece, file: File) -> Bool {
  (start, end) = (piece.start(), piece.window.offset + piece.to)
  @counts_lines(file, end) and every flow: Flow {
    if flow.file == file and goes_on(flow, start) {
      (piece.is_in(flow)
          and identical(before.track_for(flow, start), before.track)
          and identical(@track_for(flow, end), @track))
        or (file.page_at(start) < flow.last_page
          and flow.has_only_gaps(start, end)
          and identical(@track_for(flow, end), before.track_for(flow, start)))
    }
  }
}

proof fn step_is_sifted(
  before: Body,
  after: Body,
  piece: Piece,
  to: Size,
  had: [Match],
  found: [Match],
  ours: Docket,
) {
  require piece.from <= to <= piece.to

  spec step = Piece { ..piece, to }
  spec start = piece.start()
  spec end = piece.window.offset + to

  require after.track.has_sifted(before.track, step, had, found, ours)
  require every file: File {
    if is_in_body(piece, file) and before.counts_lines(file, start) {
      after.has_stepped(before, step, file)
    }
  }

  claim after.has_sifted_to(to, before, piece, had, found, ours)

  prove every file: File {
    if is_in_body(piece, file) and before.follows(file, start, piece.earlier_pages(file)) {
      earlier = piece.earlier_pages(file)
      after.follows(file, end, earlier)
        and if are_right(had, file, earlier, ours) { are_right(found, file, earlier, ours) }
    }
  } by {
    spec earlier = piece.earlier_pages(file)
    spec here = file.body(file.page_at(start))
    mentions.stays_on_page(file, start, end)
    prove identical(before.track_for(here, start), before.track) and goes_on(here, start)
    prove step.is_in(here) and before.track.follows(here, start, earlier)
    prove every flow: Flow {
      if flow.file == file and goes_on(flow, end) {
        after.track_for(flow, end).follows(flow, end, earlier)
      }
    } by {
      prove before.track_for(flow, start).follows(flow, start, earlier)
      if flow.has_only_gaps(start, end) {
        track.follows_over_gaps(before.track_for(flow, start), flow, start, end, earlier)
      }
    }
  }

  prove every mention: Mention {
    if is_in_body(piece, mention.flow.file)
        and before.follows(mention.flow.file, start, piece.earlier_pages(mention.flow.file))
        and before.awaits(mention, start)
        and ours.wants(mention.characters) {
      after.awaits(mention, end) or include(found, mention)
    }
  } by {
    spec flow = mention.flow
    mentions.stays_on_page(flow.file, start, end)
    prove before.track_for(flow, start).follows(flow, start, piece.earlier_pages(flow.file))
    if flow.has_only_gaps(start, end) {
      track.awaits_over_gaps(before.track_for(flow, start), mention, start, end)
    }
  }
}

proof fn top_is_sifted(
  before: Body,
  after: Body,
  piece: Piece,
  to: Size,
  had: [Match],
  found: [Match],
  ours: Docket,
) {
  require piece.from < to <= piece.to

  spec step = Piece { ..piece, to }
  spec start = piece.start()
  spec end = piece.window.offset + to

  require after.track.has_sifted(before.track, step, had, found, ours)
  require identical(after, Body { ..before, track: after.track, line_has_text: true })
  require every file: File {
    if is_in_body(piece, file) and before.footer_lines > 0 {
      not is_gap(piece.window.bytes[to - 1])
        and footers.has_lines_to_come(file, start, end, before.footer_lines)
    }
  }

  claim after.has_sifted_to(to, before, piece, had, found, ours)

  prove every file: File {
    if is_in_body(piece, file) and before.counts_lines(file, start) {
      after.has_stepped(before, step, file)
    }
  } by {
    mentions.stays_on_page(file, start, end)
  }

  step_is_sifted(before, after, piece, to, had, found, ours)
}

// Whether it has gone over gaps up to `text_start`, and then over some of one line up to `to`.
spec fn Body.has_taken_line(self, before: Body, step: Piece, text_start: Int) -> Bool {
  if not step.from <= text_start <= step.to { return false }

  text = step.window.bytes
  has_text = text_start < step.to
  had_text = before.line_has_text
    and every at in step.from..text_start { text[at] is not '\n' | '\r' }
  (every at in step.from..text_start { is_gap(text[at]) })
    and (every at in text_start..step.to { text[at] is not '\n' | '\r' })
    and not (has_text and is_gap(text[text_start]))
    and @footer_lines == before.footer_lines
    and @footer_lines > 0
    and @line_has_text == (had_text or has_text)
    and if has_text and not had_text { @has_saved(before) } else { identical(@saved, before.saved) }
}

proof fn line_is_sifted(
  before: Body,
  after: Body,
  piece: Piece,
  text_start: Int,
  to: Size,
  had: [Match],
  found: [Match],
  ours: Docket,
) {
  require piece.from <= to <= piece.to

  spec step = Piece { ..piece, to }

  require after.has_taken_line(before, step, text_start),
    after.track.has_sifted(before.track, step, had, found, ours)

  claim after.has_sifted_to(to, before, piece, had, found, ours)

  prove every file: File {
    if is_in_body(piece, file) and before.counts_lines(file, piece.start()) {
      after.has_stepped(before, step, file)
    }
  } by {
    line_is_a_step(before, after, step, text_start, file)
  }

  step_is_sifted(before, after, piece, to, had, found, ours)
}

// A line is either wholly above the footer, or is all gaps to the flows that go beyond its page.
proof fn line_is_a_step(before: Body, after: Body, step: Piece, text_start: Int, file: File) {
  spec start = step.start()
  spec middle = step.window.offset + text_start
  spec end = step.window.offset + step.to

  require after.has_taken_line(before, step, text_start),
    is_in_body(step, file),
    before.counts_lines(file, start)

  claim after.has_stepped(before, step, file)

  mentions.stays_on_page(file, start, end)
  mentions.gaps_begin_no_line(file, start, middle)
  mentions.line_counts_once(file, middle, end)
  prove file.line_has_text(middle)
    == (before.line_has_text
      and every at in step.from..text_start { step.window.bytes[at] is not '\n' | '\r' })
  prove every flow: Flow {
    if flow.file == file and goes_on(flow, start) {
      if file.page_at(start) < flow.last_page
          and file.lines_to_come(end) < after.footer_lines
          and after.saved.size > 0 {
        flow.has_only_gaps(start, end)
          and identical(after.track_for(flow, end), before.track_for(flow, start))
      } else {
        step.is_in(flow)
          and identical(before.track_for(flow, start), before.track)
          and identical(after.track_for(flow, end), after.track)
      }
    }
  }
}

proof fn sifts_add_up(
  first: Body,
  second: Body,
  third: Body,
  piece: Piece,
  middle: Size,
  to: Int,
  had: [Match],
  then: [Match],
  found: [Match],
  ours: Docket,
) {
  require piece.from <= middle <= piece.to,
    second.has_sifted_to(middle, first, piece, had, then, ours)

  spec rest = Piece { ..piece, from: middle }

  require third.has_sifted_to(to, second, rest, then, found, ours)

  claim third.has_sifted_to(to, first, piece, had, found, ours)

  prove every file: File {
    if is_in_body(piece, file) {
      is_in_body(rest, file) and rest.earlier_pages(file) == piece.earlier_pages(file)
    }
  } by {
    mentions.stays_on_page(file, piece.start(), rest.start())
  }
}

// Whether it has gone from one point in the file to another, and lost nothing that `before` had.
pub spec fn Body.has_carried(
  self,
  before: Body,
  file: File,
  from: Int,
  to: Int,
  earlier_pages: Int,
) -> Bool {
  @follows(file, to, earlier_pages) and every mention: Mention {
    if mention.flow.file == file and before.awaits(mention, from) { @awaits(mention, to) }
  }
}

pub proof fn waits_for_heading(body: Body, file: File, from: Int, to: Int, earlier_pages: Int) {
  require body.follows(file, from, earlier_pages),
    file.has_no_feed(from, to),
    every at in from..to { file.is_in_heading(at) }
  claim body.has_carried(body, file, from, to, earlier_pages)

  if from < to {
    mentions.stays_on_page(file, from, to)
    prove every flow: Flow {
      if flow.file == file and goes_on(flow, to) {
        body.track_for(flow, to).follows(flow, to, earlier_pages)
      }
    } by {
      track.follows_over_gaps(body.track_for(flow, from), flow, from, to, earlier_pages)
    }

    prove every mention: Mention {
      if mention.flow.file == file and body.awaits(mention, from) { body.awaits(mention, to) }
    } by {
      track.awaits_over_gaps(body.track, mention, from, to)
    }
  }
}

pub proof fn page_is_turned(before: Body, after: Body, file: File, feed: Int, earlier_pages: Int) {
  require before.follows(file, feed, earlier_pages),
    file.bytes.get(feed) == form_feed,
    after.has_turned_page(before)
  claim after.has_carried(before, file, feed, feed + 1, earlier_pages)

  mentions.stays_on_page(file, feed, feed)
  prove file.lines_to_come(feed) == 0 and not file.line_has_text(feed + 1)
  prove every flow: Flow {
    if flow.file == file and goes_on(flow, feed + 1) {
      after.track_for(flow, feed + 1).follows(flow, feed + 1, earlier_pages)
    }
  } by {
    track.follows_over_gaps(before.track_for(flow, feed), flow, feed, feed + 1, earlier_pages)
  }

  prove every mention: Mention {
    if mention.flow.file == file and before.awaits(mention, feed) {
      after.awaits(mention, feed + 1)
    }
  } by {
    track.awaits_over_gaps(before.track_for(mention.flow, feed), mention, feed, feed + 1)
    mentions.is_by_last_page(mention, 18, feed + 1)
  }
}

// At rest, no reading is under way, and the footer's lines will push out every track that's saved.
pub proof fn follows_from_rest(body: Body, file: File, from: Int, to: Int, earlier_pages: Int) {
  require body.follows(file, from, earlier_pages), file.is_at_rest(from), file.is_at_rest(to)
  claim body.follows(file, to, earlier_pages)

  spec here = file.body(file.page_at(from))
  track.follows_from_rest(body.track_for(here, from), here, from, to, earlier_pages)
}
