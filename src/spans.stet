// Sifts a large file on every core, with the same result as one pass from its start.
//
// Each core takes a span of the file, and begins at the first point in it where a sieve is sure to
// be at rest. A relay takes their rows in order, and itself sifts whatever lies between them.
// That's usually about a line.
part proofs/spans

import cores
import io
import ./buffer { Buffer }
import ./docket { Docket }
import ./layout { Layout }
import ./listing { Listing }
import ./matches { Match }
import ./mentions { File, Mention, is_input }
import ./report { Draft }
import ./rows
import ./sieve { Sieve }
import ./survey { Survey }
import ./track { are_right, include }

type ByteCount = Size where it > 0

// Tests make these small.
pub data Sizes {
  // It stays in the processor's cache from the read to the sifting.
  window: ByteCount = 128 * 1024,
  shortest_span: ByteCount = 256 * 1024,
  longest_span: ByteCount = 4 * 1024 * 1024,

  // A core that has this many bytes of rows leaves the rest of its span to the relay, which prints
  // as it goes.
  longest_draft: Size = 128 * 1024,
}

data Job { file: read io.File, size: Size, layout: Layout, ours: read Docket, sizes: Sizes }

// Whether this is the file that's being sifted, and it hasn't changed between reads.
spec fn Job.is_reading(self, file: File) -> Bool {
  is_input(@file.name, file, @layout) and file.bytes.size == @size
}

// Lists the matches in the file's first `size` bytes, and returns the survey of those bytes.
pub fn sift(
  file: io.File,
  size: Size,
  layout: Layout,
  ours: Docket,
  edit listing: Listing,
  sizes: Sizes = Sizes {},
) -> Survey {
  proved require listing.offered.is_empty()
  claim never uses files except [files.read]
  claim if succeeds { Relay.finish returned _ }
  claim every whole: File {
    if succeeds and is_input(file.name, whole, layout) and whole.bytes.size == size {
      rows.are_complete(listing.offered, whole, ours) and result.is_of(whole)
    }
  }

  claim if succeeds {
    listing.leaves_out_repeats == (old listing).leaves_out_repeats
  }

  job = Job { file, size, layout, ours, sizes }
  Relay.new(listing, job).take_every_leg(job).finish(job, edit listing)
}

// Shares the spans among the cores. An invariant can't name a fold's accumulator, but the prover
// finds one from these claims, so the fold needs this function to itself.
fn Relay.take_every_leg(take self, job: Job) -> Relay {
  claim if succeeds {
    result.listing.leaves_out_repeats == @listing.leaves_out_repeats
  }

  claim every file: File {
    if succeeds and job.is_reading(file) and @keeps_up(file, job.ours) {
      result.keeps_up(file, job.ours)
    }
  }

  core_count = cores.count()
  (relay, _) = cores.fold_stream(
    Size(0),
    (edit from) => job.next_span(edit from, core_count),
    :in_order,
    self,
    (take span) => job.sift_span(span) catch _ { none },  // The relay tries again, and reports it.
    (edit so_far, take leg) => {
      if take leg is some(finished) { so_far.take_over(finished, job) }
    },
  )

  relay
}

// Drafts are used again, because memory that one core allocates and another frees piles up in the
// allocator's caches.
locked port Spares = SpareDrafts { borrow, give_back }

default Spares = SpareDrafts {}

type SpareDrafts { drafts: List<Draft> = [] }

fn SpareDrafts.borrow(edit self) -> Draft { @drafts.pop() else Draft.new() }

fn SpareDrafts.give_back(edit self, take draft: Draft) { @drafts.push(draft) }

data Span { from: Size, to: Size }

// Spans get shorter toward the end, so that the cores finish together.
fn Job.next_span(self, edit from: Size, core_count: Int) -> Span? {
  left = @size - from
  if left == 0 { return none }

  length = max(min(left / (2 * core_count), @sizes.longest_span), @sizes.shortest_span)
  span = Span { from, to: from + min(length.round_up(@sizes.window), left) }
  from = span.to
  span
}

// What one core did with a span. Its pages count from 1 at `start`.
data Leg { start: Size, draft: Draft, sieve: Sieve, survey: Survey }

// Whether it begins at rest, has only right matches, and has or awaits each of ours from there on.
spec fn Leg.is_right(self, file: File, ours: Docket) -> Bool {
  opaque

  earlier_pages = file.page_at(@start) - 1
  file.is_at_rest(@start)
    and @sieve.follows(file)
    and @sieve.earlier_pages(file) == earlier_pages
    and @survey.follows(file)
    and (@survey.start, @survey.position) == (@start, @sieve.position)
    and are_right(@draft.matches, file, earlier_pages, ours)
    and every mention: Mention {
      if rows.concerns(mention, file, ours) and @start <= mention.offsets[0] {
        include(@draft.matches, mention) or @sieve.awaits(mention)
      }
    }
}

fn Job.sift_span(self, span: Span) -> Leg? {
  claim every file: File {
    if succeeds and result is some(leg) and @is_reading(file) { leg.is_right(file, @ours) }
  }

  var buffer = Buffer.new()
  @load(edit buffer, span)
  var sieve = try Sieve.from_next_rest(@layout, span.from, buffer.window(), @ours)
  start = sieve.position
  var draft = Spares.borrow(), survey = Survey.from_rest(start)
  draft.clear()
  loop {
    invariant every file: File {
      if @is_reading(file) {
        buffer.is_in(file) and Leg { start, draft, sieve, survey }.is_right(file, @ours)
      }
    }

    findings = sieve.sift(buffer.window(), @ours)
    draft.add(findings, @ours)
    survey.look_at(buffer)
    if sieve.position == span.to or draft.size() >= @sizes.longest_draft { break }
    @load(edit buffer, Span { from: sieve.position, to: span.to })
  }

  Leg { start, draft, sieve, survey }
}

// Reads the first window of a span.
fn Job.load(self, edit buffer: Buffer, span: Span) {
  claim if succeeds { buffer.end <= span.to }
  claim every file: File {
    if succeeds and @is_reading(file) { buffer.is_in(file) }
  }

  buffer.read_part(@file, @size, span.from, min(span.from + @sizes.window, span.to))
}

// Everything before its sieve's position has been listed and surveyed.
type Relay {
  sieve: Sieve,
  earlier_pages: Int = 0,  // Those before the one that the sieve calls page 1.
  listing: Listing,
  survey: Survey = Survey.new(),
  failure: io.Error? = none,  // It's kept here because a fold that fails drops the listing's tally.
}

// Whether its rows are right, its pages add up, and it has listed or awaits each of our mentions.
spec fn Relay.keeps_up(self, file: File, ours: Docket) -> Bool {
  rows.keep_up(@listing.offered, @sieve, @earlier_pages, file, ours)
    and @survey.follows(file)
    and (@survey.start, @survey.position) == (0, @sieve.position)
}

fn Relay.new(take listing: Listing, job: Job) -> Relay {
  claim result.listing.leaves_out_repeats == listing.leaves_out_repeats
  claim every file: File {
    if listing.offered.is_empty() and file.layout == job.layout { result.keeps_up(file, job.ours) }
  } by {
    rows.none_keep_up(result.sieve, job.ours)
  }

  Relay { sieve: Sieve.new(job.layout), listing }
}

fn Relay.take_over(edit self, take leg: Leg, job: Job) {
  require @sieve.position <= leg.start
  claim if old @failure is not none { @failure is not none }
  claim @listing.leaves_out_repeats == old @listing.leaves_out_repeats
  claim every file: File {
    if succeeds
        and job.is_reading(file)
        and (old self).keeps_up(file, job.ours)
        and leg.is_right(file, job.ours) {
      @keeps_up(file, job.ours)
    }
  }

  spec taken = leg
  @catch_up(leg.start, job)
  if @failure is not none { return }

  spec before = self
  @earlier_pages += @sieve.page - 1
  @listing.add(leg.draft, @earlier_pages)
  @survey.join(leg.survey)
  @sieve = take leg.sieve
  Spares.give_back(take leg.draft)
  prove every file: File {
    if before.keeps_up(file, job.ours) and taken.is_right(file, job.ours) {
      @keeps_up(file, job.ours)
    }
  } by {
    leg_is_taken(before, taken, self, file, job.ours)
  }
}

// Sifts what the last leg left, and hands the listing back.
fn Relay.finish(take self, job: Job, edit listing: Listing) -> Survey {
  claim if @failure is not none { fails }
  claim if succeeds { listing.leaves_out_repeats == @listing.leaves_out_repeats }
  claim every file: File {
    if succeeds and job.is_reading(file) and @keeps_up(file, job.ours) {
      rows.are_complete(listing.offered, file, job.ours) and result.is_of(file)
    }
  }

  @catch_up(job.size, job)
  proof rows.keep_up_to_the_end(@listing.offered, @sieve, @earlier_pages, job.ours)
  listing = @listing
  if @failure is some(failure) { fail failure }
  @survey
}

fn Relay.catch_up(edit self, to: Size, job: Job) {
  claim if succeeds and @failure is none {
    old @failure is none and @sieve.position == max(old @sieve.position, to)
  }

  claim if old @failure is not none { @failure is not none }
  claim @listing.leaves_out_repeats == old @listing.leaves_out_repeats
  claim every file: File {
    if succeeds and job.is_reading(file) and (old self).keeps_up(file, job.ours) {
      @keeps_up(file, job.ours)
    }
  }

  var buffer = Buffer.new()
  while @sieve.position < to and @failure is none {
    spec before = @sieve
    spec had = @listing.offered
    job.load(edit buffer, Span { from: @sieve.position, to }) catch failure {
      @failure = failure
      return
    }

    piece = buffer.window()
    draft = Draft.of(@sieve.sift(piece, job.ours), job.ours)
    @listing.add(draft, @earlier_pages)
    @survey.look_at(buffer)
    proof rows.keep_up_with_window(had, draft, before, @sieve, piece, @earlier_pages, job.ours)
  }
}
