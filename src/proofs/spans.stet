// Lemmas for spans.stet.
part of spans

proof fn leg_goes_on(
  before: Leg,
  after: Leg,
  piece: Window,
  found: [Match],
  file: File,
  ours: Docket,
) {
  require before.is_right(file, ours), piece.is_in(file), after.start == before.start
  require after.sieve.has_sifted(before.sieve, piece, [], found, ours),
    after.draft.matches == before.draft.matches + found
  claim after.is_right(file, ours)
}

proof fn leg_is_taken(before: Relay, leg: Leg, after: Relay, file: File, ours: Docket) {
  require before.keeps_up(file, ours), leg.is_right(file, ours), before.sieve.position == leg.start
  require after.earlier_pages == before.earlier_pages + before.sieve.page - 1,
    identical(after.sieve, leg.sieve)
  require after.listing.listed == before.listing.listed + leg.draft.rows(after.earlier_pages)
  claim after.keeps_up(file, ours)

  prove after.earlier_pages == file.page_at(leg.start) - 1

  rows.follow_matches(
    before.listing.listed,
    leg.draft.rows(after.earlier_pages),
    leg.draft.matches,
    after.earlier_pages,
    file,
    ours,
  )
  prove every mention: Mention {
    if before.sieve.awaits(mention) and mention.flow.file == file {
      leg.start <= mention.offsets[0]
    }
  } by {
    sieve.awaits_only_what_is_ahead(before.sieve, mention)
    mentions.none_crosses_rest(mention, leg.start)
  }
}
