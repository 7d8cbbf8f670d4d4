// Lemmas for track.stet.
part of track

// Whether the reading that's just been completed is a mention that ends at that point in the piece.
spec fn Track.has_read(self, flow: Flow, piece: Piece, end: Int) -> Bool {
  piece.is_in(flow)
    and @knows_pages(flow.file, piece.earlier_pages(flow.file))
    and @readings.has_read(flow, piece.window.offset + end)
}

proof fn prose_has_no_mention(none_yet: Readings, text: [u8], offset: Int, from: Int, length: Int) {
  require none_yet.is_empty(), 0 <= from <= from + length <= text.size
  require length == 0 or mentions.ends_run(text[from + length - 1])
  require prose.has_only_short_runs(text[from..], 0, length)
  claim every flow: Flow { none_yet.are_from(flow, offset + from + length) }
  claim every mention: Mention {
    if mention.flow.includes(text, offset, from, text.size)
        and none_yet.await(mention, offset + from) {
      none_yet.await(mention, offset + from + length)
    }
  } by {
    mentions.is_in_order(mention)
    mentions.has_no_other(mention)
    prove offset + from <= mention.offsets[0] by {
      if mention.offsets[0] < offset + from { mentions.place_is_found(mention, offset + from) }
    }

    if mention.offsets[0] < offset + from + length {
      spec dash = mention.offsets[16] - offset
      prove dashes.is_dash(mention.flow.byte(offset + dash))
        and dashes.is_dash(text[from..][dash - from])
    }
  }
}

pub spec fn Track.is_new(self) -> Bool { @readings.is_empty() and @origins.is_empty() }

// Any track awaits a mention that hasn't begun, and none awaits one that has ended.
pub proof fn awaits_if_to_come(track: Track, mention: Mention, at: Int) {
  about track.awaits(mention, at)
  claim if mention.is_real() and at <= mention.offsets[0] { track.awaits(mention, at) }
  claim if track.awaits(mention, at) { mention.is_real() and at < mention.end() }

  if mention.is_real() { mentions.is_in_order(mention) }
}

pub proof fn follows_over_gaps(track: Track, flow: Flow, from: Int, to: Int, earlier_pages: Int) {
  require track.follows(flow, from, earlier_pages), from <= to, flow.has_only_gaps(from, to)
  claim track.follows(flow, to, earlier_pages)

  readings.are_from_over_gaps(track.readings, flow, from, to)
}

pub proof fn awaits_over_gaps(track: Track, mention: Mention, from: Int, to: Int) {
  require track.awaits(mention, from), from <= to, mention.flow.has_only_gaps(from, to)
  claim track.awaits(mention, to)

  mentions.is_in_order(mention)
  prove every place in 0..19 { not from <= mention.offsets[place] < to }
}

// After a byte that ends a run, no reading is under way.
pub proof fn follows_from_rest(track: Track, flow: Flow, from: Int, to: Int, earlier_pages: Int) {
  require track.follows(flow, from, earlier_pages), mentions.ends_run(flow.byte(from - 1))
  claim every other: Flow {
    if other.file == flow.file { track.follows(other, to, earlier_pages) }
  }

  readings.none_is_under_way(track.readings, flow, from)
}
