// Takes one file in chunks of any size, and divides it into pages for a Track to sift.
import ./docket { Docket }
import ./track { Findings, Piece, Track, context_bytes }

const form_feed: u8 = 0x0C

pub type Sieve {
  window: List<u8> = [],  // Some context, and then the bytes that haven't been sifted.
  window_offset: Size = 0,
  at: Size = 0,  // The first byte in the window that hasn't been sifted.
  page: Int = 1,
  body: Track = Track.new(),
}

pub fn Sieve.new() -> Sieve { Sieve {} }

// The last few bytes wait for the next chunk, so that a match can show what follows it.
pub fn Sieve.feed(edit self, chunk: [u8], ours: Docket) -> Findings {
  @window.extend(chunk)
  findings = @sift_up_to(@window.size - context_bytes, ours)

  spent = max(@at - context_bytes, 0)
  @window.remove_range(0, spent)
  @window_offset += spent
  @at -= spent
  findings
}

// Sifts what's left when the file has ended.
pub fn Sieve.finish(edit self, ours: Docket) -> Findings { @sift_up_to(@window.size, ours) }

fn Sieve.sift_up_to(edit self, end: Int, ours: Docket) -> Findings {
  var findings = Findings {}
  while @at < end {
    to = @at + @window[@at..end].find_or_end(form_feed)
    piece = Piece { window: @window, window_offset: @window_offset, from: @at, to, page: @page }
    @body.sift(piece, ours, edit findings)
    @at = to
    if to < end {
      @page += 1
      @at += 1
    }
  }

  findings
}
