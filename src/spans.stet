// Sifts a large file on every core, with the same result as one pass from its start.
//
// Each core takes a span of the file, and begins at the first place in it where a sieve is sure to
// be at rest. A relay takes their rows in order, and itself sifts whatever lies between them.
// That's usually about a line.
import cores
import io
import ./docket { Docket }
import ./listing { Listing }
import ./report { Draft }
import ./sieve { Sieve }
import ./window { Window, margin }

type ByteCount = Size where it > 0

// Tests make these small.
pub data Sizes {
  // It stays in the processor's cache from the read to the sifting.
  window: ByteCount = 128 * 1024,
  shortest_span: ByteCount = 256 * 1024,
  longest_span: ByteCount = 4 * 1024 * 1024,

  // A core that has this many bytes of rows leaves the rest of its span to the relay, which prints
  // as it goes.
  longest_draft: Size = 128 * 1024,
}

data Job { file: read io.File, size: Size, heading_lines: Size, ours: read Docket, sizes: Sizes }

// Lists the matches in the file's first `size` bytes.
pub fn sift(
  file: io.File,
  size: Size,
  heading_lines: Size,
  ours: Docket,
  edit listing: Listing,
  sizes: Sizes = Sizes {},
) {
  job = Job { file, size, heading_lines, ours, sizes }
  core_count = cores.count()
  var (relay, _) = cores.fold_stream(
    Size(0),
    (edit from) => job.next_span(edit from, core_count),
    :in_order,
    Relay { sieve: Sieve.new(heading_lines), listing },
    (take span) => job.sift_span(span) catch _ { none },  // The relay tries again, and reports it.
    (edit so_far, take leg) => {
      if take leg is some(finished) { so_far.take_over(finished, job) }
    },
  )

  relay.catch_up(size, job)
  listing = relay.listing
  if relay.failure is some(failure) { fail failure }
}

// Drafts are used again, because memory that one core allocates and another frees piles up in the
// allocator's caches.
locked port Spares = SpareDrafts { borrow, give_back }

default Spares = SpareDrafts {}

type SpareDrafts { drafts: List<Draft> = [] }

fn SpareDrafts.borrow(edit self) -> Draft { @drafts.pop() else Draft.new() }

fn SpareDrafts.give_back(edit self, take draft: Draft) {
  draft.clear()
  @drafts.push(draft)
}

data Span { from: Size, to: Size }

// Spans get shorter toward the end, so that the cores finish together.
fn Job.next_span(self, edit from: Size, core_count: Int) -> Span? {
  left = @size - from
  if left == 0 { return none }

  length = max(min(left / (2 * core_count), @sizes.longest_span), @sizes.shortest_span)
  span = Span { from, to: from + min(length.round_up(@sizes.window), left) }
  from = span.to
  span
}

// What one core did with a span. Its pages count from 1 at `start`.
data Leg { start: Size, draft: Draft, sieve: Sieve }

fn Job.sift_span(self, span: Span) -> Leg? {
  var buffer = Buffer {}
  buffer.load(span, self)
  var sieve = try Sieve.from_next_rest(@heading_lines, span.from, buffer.window(), @ours)
  start = sieve.position
  var draft = Spares.borrow()
  loop {
    draft.add(sieve.sift(buffer.window(), @ours), @ours)
    if sieve.position == span.to or draft.size() >= @sizes.longest_draft { break }
    buffer.load(Span { from: sieve.position, to: span.to }, self)
  }

  Leg { start, draft, sieve }
}

// Holds one window at a time.
type Buffer { bytes: List<u8> = [], offset: Size = 0, end: Size = 0 }

// Reads the first window of a span.
fn Buffer.load(edit self, span: Span, job: Job) {
  end = min(span.from + job.sizes.window, span.to)
  @offset = window.start_for(span.from)
  @end = end - @offset
  size = min(end + margin, job.size) - @offset
  @bytes.truncate(size)
  @bytes.grow_to(size, 0)

  // A file that has become shorter mustn't pass for one that was read to its end.
  if job.file.read_at(@offset, edit @bytes) < size { fail job.file.error(:busy) }
}

fn Buffer.window(self) -> Window { Window { bytes: @bytes, offset: @offset, end: @end } }

// Everything before its sieve's position has been listed.
type Relay {
  sieve: Sieve,
  earlier_pages: Int = 0,  // Those before the one that the sieve calls page 1.
  listing: Listing,
  failure: io.Error? = none,  // It's kept here because a fold that fails drops the listing's tally.
}

fn Relay.take_over(edit self, take leg: Leg, job: Job) {
  @catch_up(leg.start, job)
  if @failure is not none { return }

  @earlier_pages += @sieve.page - 1
  @listing.add(leg.draft, @earlier_pages)
  @sieve = take leg.sieve
  Spares.give_back(take leg.draft)
}

fn Relay.catch_up(edit self, to: Size, job: Job) {
  var buffer = Buffer {}
  while @sieve.position < to and @failure is none {
    buffer.load(Span { from: @sieve.position, to }, job) catch failure {
      @failure = failure
      return
    }

    findings = @sieve.sift(buffer.window(), job.ours)
    @listing.add(Draft.of(findings, job.ours), @earlier_pages)
  }
}
