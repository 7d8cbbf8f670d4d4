// The firm's own cases. A docket has a line for each: its number, and then any label.
import ./case_number { CaseNumber }

pub type Docket { labels: Map<CaseNumber, Text> }

pub type Invalid = bad_line(line_number: Int, case_number.Problem) | no_cases

pub Invalid is Shown {
  fn text(self) -> Text {
    match self {
      :bad_line(line_number, problem) => "line {line_number}: {problem.message}"
      :no_cases => "the docket has no cases"
    }
  }
}

const byte_order_mark: [u8] = [0xEF, 0xBB, 0xBF]
const blanks = ascii_set(" \t")

// One bad line refuses the whole docket, because a mistyped case would silently never be found.
pub fn parse(contents: [u8]) -> Docket {
  var labels = Map<CaseNumber, Text>()
  for index, line in (contents.strip_prefix(byte_order_mark) else contents).lines() {
    entry = line.trim()
    if entry.is_empty() or entry.starts_with("#") { continue }

    (written, rest) = entry.cut_in(blanks)
    number = case_number.parse(written) catch problem { fail Invalid.bad_line(index + 1, problem) }
    edit label = labels.get_or_insert(number, "")
    if rest is some(words) {
      if not label.is_empty() { label.add("; ") }
      label.add(words.trim().utf8_lossy())
    }
  }

  if labels.is_empty() { fail Invalid.no_cases }
  Docket { labels }
}

pub fn Docket.has(self, number: CaseNumber) -> Bool { @labels.has(number) }

// Returns none if the case isn't ours, and an empty text if it's ours but has no label.
pub fn Docket.label(self, number: CaseNumber) -> Str? { try @labels.get(number) }
