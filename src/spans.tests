import random
import system { FakeDisk, FakeStdout }
import ./damage
import ./fixtures { our_docket }
import ./model
import ./plain_text
import ./window { Window }

with Fs, Disk, FileInfo, FileControl = FakeDisk.new(), Stdout = FakeStdout.new()

// Returns what one sieve prints and counts, when it has the whole text in one window.
fn in_one_pass(stored: [u8], layout: Layout, once: Bool = false) -> (List<u8>, listing.Tally) {
  var text = copy stored
  plain_text.make_plain(edit text)
  var sieve = Sieve.new(layout), rows = Listing.new("day", leaves_out_repeats: once)
  findings = sieve.sift(Window.new(text, 0, true), our_docket())
  Stdout.out = []
  rows.add(Draft.of(findings, our_docket()), 0)
  (Stdout.out, rows.tally)
}

fn in_spans(
  text: [u8],
  layout: Layout,
  sizes: Sizes,
  once: Bool = false,
) -> (List<u8>, listing.Tally) {
  var rows = Listing.new("day", leaves_out_repeats: once)
  Fs.files["day"] = copy text
  Stdout.out = []
  _ = sift(io.open("day"), text.size, layout, our_docket(), edit rows, sizes)
  (Stdout.out, rows.tally)
}

test "spans of any size give what one pass does" (
  seed: u32,
  heading_lines: damage.LineCount,
  footer_lines: damage.LineCount,
) {
  layout = Layout { heading_lines, footer_lines }
  var rng = random.new(seed)
  text = damage.notices(edit rng, layout, 300)
  sizes = Sizes {
    window: 8 + rng.below(500),
    shortest_span: 1 + rng.below(300),
    longest_span: 1 + rng.below(1000),
    longest_draft: rng.below(1000),
  }

  expect in_spans(text, layout, sizes) == in_one_pass(text, layout)
}

test "a repeat is left out whichever span it's in" (
  seed: u32,
  heading_lines: damage.LineCount,
  footer_lines: damage.LineCount,
) {
  layout = Layout { heading_lines, footer_lines }
  var rng = random.new(seed)
  text = damage.repetitive_notices(edit rng, layout)
  sizes = Sizes {
    window: 8 + rng.below(200),
    shortest_span: 1,
    longest_span: 1 + rng.below(300),
    longest_draft: rng.below(1000),
  }

  expect in_spans(text, layout, sizes, once: true) == in_one_pass(text, layout, once: true)
}

test "a span or a window may begin or end inside a wide space" (
  seed: u32,
  heading_lines: damage.LineCount,
  footer_lines: damage.LineCount,
) {
  layout = Layout { heading_lines, footer_lines }
  var rng = random.new(seed)
  (wide, plain) = damage.with_wide_spaces(edit rng, damage.notices(edit rng, layout, 200))
  sizes = Sizes { window: 8 + rng.below(300), shortest_span: 1, longest_span: 1 + rng.below(1000) }
  expect in_spans(wide, layout, sizes) == in_one_pass(plain, layout)
}

test "a span may begin anywhere in a heading, or in the number around it" {
  text = "Autos 00123\n\u{C}\nNr 04819\nNr 04819\n45.2026.104-86 e 07.2025.031-32, réu"
  size = each(1..text.size)
  found = in_spans(
    text,
    Layout { heading_lines: 2 },
    Sizes { window: size, shortest_span: size, longest_span: size },
  )
  expect found == in_one_pass(text, Layout { heading_lines: 2 }) and found.1.certain == 1
}

test "a span may begin anywhere in a footer, or on a page that's all footer" {
  text = "Autos\n00123\nTribunal\n\nFórum 7\n\u{C}Diário\nem branco\n\u{C}Diário\n45.2026.104-86 e\nque\nfim\n"
  layout = Layout { footer_lines: 2 }
  size = each(1..text.size)
  found = in_spans(text, layout, Sizes { window: size, shortest_span: size, longest_span: size })
  expect found == in_one_pass(text, layout) and found.1.certain == 1
}

const small = Sizes { window: 256, shortest_span: 512, longest_span: 512 }

test "a file with no place to rest is still sifted" {
  text = "0012345.2026.104-86\n".repeat(100)
  expect in_spans(text, Layout {}, small) == in_one_pass(text, Layout {})
}

test "the cores may take their turns in any order" {
  var rng = random.new(1)
  text = damage.notices(edit rng, Layout {}, 300)
  expected = in_one_pass(text, Layout {})
  simulate(only: [], () => { expect in_spans(text, Layout {}, small) == expected })
}

test "a file that has become shorter fails, and what was listed is still counted" {
  text = "Autos 0012345.2026.104-86, que\n".repeat(100)
  var rows = Listing.new("day")
  Fs.files["day"] = copy text.bytes
  expect sift(
    io.open("day"),
    text.size + 1000,
    Layout {},
    our_docket(),
    edit rows,
    small,
  ) fails io.Error { reason: :busy, .. }

  expect rows.tally.certain > 90 and rows.tally.certain == Stdout.out.count(byte => byte == '\n')
}

test "whichever reads fail, it lists the whole file or else fails after a start of that list" {
  var rng = random.new(2)
  text = damage.notices(edit rng, Layout {}, 150)
  (whole, _) = in_one_pass(text, Layout {})
  Fs.files["day"] = copy text
  file = io.open("day")
  Stdout.out = []

  var rows = Listing.new("day")
  is_read = simulate(() => {
    _ = sift(file, text.size, Layout {}, our_docket(), edit rows, small) catch _ { return false }
    true
  })

  expect whole.count(byte => byte == '\n') > 5
  expect if is_read { Stdout.out == whole } else { whole.starts_with(Stdout.out) }
}

fn survey_in_spans(text: [u8], edit rng: random.Rng) -> Survey {
  sizes = Sizes {
    window: 1 + rng.below(300),
    shortest_span: 1,
    longest_span: 1 + rng.below(600),
    longest_draft: rng.below(1000),
  }

  var rows = Listing.new("day")
  Fs.files["day"] = copy text
  layout = Layout { heading_lines: rng.below(3), footer_lines: rng.below(3) }
  sift(io.open("day"), text.size, layout, our_docket(), edit rows, sizes)
}

test "a zero byte is found in whichever span it is, or between two" (seed: u32) {
  var rng = random.new(seed), text = damage.notices(edit rng, Layout {}, 200)
  if rng.below(4) > 0 { text.insert(rng.below(text.size + 1), 0) }
  expect survey_in_spans(text, edit rng).has_zero == text.has(0)
}

test "a PDF and a blank file are known, however the spans divide them" (seed: u32) {
  var rng = random.new(seed)
  gaps = " \n\u{C}".repeat(rng.below(200))
  rest = concat([gaps, damage.patchy_pages(edit rng)])
  expect survey_in_spans(concat(["%PDF-", rest]), edit rng).flaw() == :pdf
  expect survey_in_spans(gaps, edit rng).flaw() == :blank
  expect survey_in_spans("{gaps} %PDF-{gaps}", edit rng).flaw() is none
}

test "a blank page is counted once, however the spans divide it" (seed: u32) {
  var rng = random.new(seed)
  text = damage.patchy_pages(edit rng)
  blank = model.blank_pages(text)
  found = survey_in_spans(text, edit rng)
  expect (found.blank_pages, found.first_blank_page) == (blank.size, blank.first())
}

test "a bad byte is found in whichever span it is, and a character that one cuts is good" (
  seed: u32,
) {
  var rng = random.new(seed)
  text = damage.maybe_misencoded(edit rng)
  expect survey_in_spans(text, edit rng).is_utf8 == (text.utf8() is not none)
}
