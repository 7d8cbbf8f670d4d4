// Lemmas for spans.stet.
part of spans

proof fn leg_is_taken(before: Relay, leg: Leg, after: Relay, file: File, ours: Docket) {
  require before.keeps_up(file, ours), leg.is_right(file, ours), before.sieve.position == leg.start
  require after.earlier_pages == before.earlier_pages + before.sieve.page - 1,
    identical(after.sieve, leg.sieve)
  require after.listing.offered == before.listing.offered + leg.draft.rows(after.earlier_pages)
  require after.survey.follows(file), after.survey.start == 0
  require after.survey.position == leg.survey.position
  claim after.keeps_up(file, ours)

  rows.follow_matches(
    before.listing.offered,
    leg.draft.rows(after.earlier_pages),
    leg.draft.matches,
    after.earlier_pages,
    file,
    ours,
  )
  prove every mention: Mention {
    if before.sieve.awaits(mention) and mention.flow.file == file {
      leg.start <= mention.offsets[0]
    }
  } by {
    mentions.none_crosses_rest(mention, leg.start)
  }
}
