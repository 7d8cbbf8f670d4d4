import random
import ./case_number
import ./damage
import ./fixtures { ChunkSize }
import ./model
import ./near_model

// The first and last differ in two digits, so some text is near both.
const our_numbers: List<Text> = fixtures.our_numbers + ["0012442.2026.104-86"]

fn as_model(miss: Miss) -> near_model.Expected {
  near_model.Expected {
    end: miss.end,
    number: case_number.spell(miss.number).utf8_lossy(),
    reason: miss.fault.reason,
    pages: (miss.first_page, miss.last_page),
    before: model.without_cut_start(miss.before.as_scanned().text()),
    after: copy miss.after.as_scanned().text(),
    in_brackets: miss.scanned,
  }
}

fn misses_in(text: [u8], chunk_size: Int, layout: Layout) -> List<near_model.Expected> {
  ours = docket.parse(our_numbers.join("\n").into_bytes())
  var search = Search.new(layout)
  fixtures.for_each_window(text, chunk_size, next => {
    search.sift(next, ours)
    search.position
  })

  search.finish().map(miss => as_model(miss))
}

fn expect_same_as_model(text: [u8], chunk_size: Int, layout: Layout) {
  expect misses_in(text, chunk_size, layout)
    == near_model.expected_misses(text, our_numbers, layout)
}

test "the search agrees with a plain model" (
  seed: u32,
  size: ChunkSize,
  heading_lines: damage.LineCount,
  footer_lines: damage.LineCount,
) {
  layout = Layout { heading_lines, footer_lines }
  var rng = random.new(seed)
  text = concat([damage.faulty_notices(edit rng, layout), damage.scan(edit rng, layout)])
  expect_same_as_model(text, size, layout)
}

test "it agrees about each kind of character, in place of each of a number's and before it" {
  number = our_numbers[0]
  at = each(0..=number.size)
  var text = List<u8>()
  for stray in damage.specks + ["", " "] {
    text.extend(concat(["nº ", number[..at], stray, number[at..], " que "]))
    text.extend(concat(["nº ", number[..at], stray, number[min(at + 1, number.size)..], " que "]))
  }

  expect_same_as_model(text, 4096, Layout {})
}

test "it agrees about a footer and a heading at each place in a near miss" {
  near =
    each("0012845.2026.104-86", "0012345202610486", "001235.2026.104-86", "0012345.2026.104-886")
  footer = each("\n4\n", "\n86", "\n6\u{C}Diário\n8\n", "\n°\n°")
  var text = ""
  for at in 0..=near.size {
    text.add("Autos {near[..at]}{footer}\u{C}4\n{near[at..]} que\n")
  }

  expect_same_as_model(text, each(1, 4096), Layout { footer_lines: each(1, 2, 1 << 56) })
}

test "a near miss may have a stray dash after every character" {
  text = "nº 0-0-1-2-x3-4-5-.-2-0-2-6-.-1-0-4--8-6"
  for lead in 0..80 {
    expect misses_in("1".repeat(lead) + text[4..], 4096, Layout {}).map(miss => miss.in_brackets)
      == [copy text[4..].bytes]
  }
}

test "a later page may leave out a near miss that ended in a footer" {
  text = "Autos 0012345.2026.104-\n8\n{"\u{C}Diário\nem branco\n".repeat(each(0, 30))}\u{C}Diário\n"
  layout = Layout { footer_lines: 1 }
  size = each(1, 4096)
  expect misses_in(text + "86 fim", size, layout) == []
  expect misses_in(text + "87 fim", size, layout).map(miss => miss.reason) == ["wrong character"]
  expect misses_in(text + "fim", size, layout).map(miss => miss.reason) == ["lost digit"]
}

test "a number with any one fault is listed, as a near miss or else as a mention" (
  seed: u32,
  size: ChunkSize,
  heading_lines: damage.LineCount,
  footer_lines: damage.LineCount,
) {
  layout = Layout { heading_lines, footer_lines }
  var rng = random.new(seed)
  number = our_numbers[rng.below(3)]
  scanned = damage.with_breaks(edit rng, damage.with_fault(edit rng, number), layout)
  text = "Vem em {scanned} em"
  is_near = misses_in(text, size, layout).any(miss => miss.number == number)
  mentions = model.expected_matches(text, [Int(case_number.parse(number))], layout)
  expect is_near or not mentions.is_empty()

  // Only a heading or a footer can give the case a second place.
  if not text.contains("\u{C}") { expect is_near == mentions.is_empty() }
}

test "no near miss takes a character from a heading or a footer that it falls inside" (
  seed: u32,
  size: ChunkSize,
) {
  var rng = random.new(seed)
  layout = Layout { footer_lines: 1 }
  written = damage.with_fault(edit rng, our_numbers[rng.below(3)]).char_list()
  at = 3 + rng.below(written.size - 6)
  (start, rest) = (written[..at].map(each => "{each}"), written[at..].map(each => "{each}"))
  (footer, heading) = (rng.below(100), rng.below(100))
  broken = "Vem em {start.join("")}\n{footer}\n\u{C}{heading}\n{rest.join("")} em"
  whole = "Vem em {start.join("")} {rest.join("")} em"
  expect misses_in(broken, size, layout)
      .filter(miss => miss.pages == (1, 2))
      .map(miss => (miss.number, miss.in_brackets))
    == misses_in(whole, size, layout).map(miss => (miss.number, miss.in_brackets))
}
