// Returns the best fault by which all of the text follows the pattern, and each way to mend that.
fn best_mendings(text: Str) -> Text {
  whole = characters.characters_in(text)
  var found = List<Mending>()
  add_mendings(edit found, whole)
  found.retain(mending => mending.length == whole.size)
  best = found.min_by(mending => mending.fault.map(fault => Int(fault)) else -1) else return "none"
  ways = Set.of(found.filter(mending => mending.fault == best.fault).map(each => describe(each)))
  "{best.fault?.reason else "no fault"}: {ways.keys().sorted().join(" ")}"
}

fn describe(mending: Mending) -> Text {
  var written = mending.characters
  if mending.unknown is some(place) { written[place] = '?' }
  written.utf8_lossy()
}

test "breaks, look-alikes, commas and stray dashes are no fault" {
  expect best_mendings("OO1Z3-\n45,2026.104--B6") == "no fault: OO1Z345,2026.104-B6"
}

test "an extra character may be anything, even a dash too many" {
  text = each("00123§45.2026.104-86", "00123--45.2026.104-86", "0012345.2026.104---86")
  expect best_mendings(text) == "extra character: 0012345.2026.104-86"
}

test "an extra digit is inside the number, and never its last" {
  expect best_mendings("0012345.2026.104-867")
    == "extra character: 0012345.2026.104-67 0012345.2026.104-87"
}

test "a wrong character stands for a dot, the dash or an unknown digit" {
  text = each("0012345-2026.104-86", "0012345.2026.104°86")
  expect best_mendings(text) == "wrong character: 0012345.2026.104-86"
  expect best_mendings("X012345.2026.104-86") == "wrong character: ?012345.2026.104-86"
}

test "a wrong first or last character has to touch its digit" {
  text = each("X 012345.2026.104-86", "X-012345.2026.104-86", "0012345.2026.104-8\nX")
  expect best_mendings(text) == "none"
}

test "any of the dots and the dash may be lost" {
  text = "0012345{each("", ".")}2026{each("", ".")}10486"
  expect best_mendings(text) == "lost punctuation: 0012345.2026.104-86"
}

test "a lost digit may be anywhere in its field" {
  expect best_mendings("0012345.2026.104-8")
    == "lost digit: 0012345.2026.104-8? 0012345.2026.104-?8"
}

test "two faults are too many" {
  text = each("012345.2026.10486", "001x345.226.104-86", "00123-x-45.2026.104-86")
  expect best_mendings(text) == "none"
}
