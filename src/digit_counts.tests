fn stop_in(text: Str) -> Size? {
  var counts = DigitCounts.new()
  taken = counts.advance(text)
  if counts.are_enough() { taken } else { none }
}

test "it stops at the fifteenth digit that has one blot before it at most" {
  expect stop_in("em 0012345.2026.104-86") == 21
  expect stop_in("em OOl2€45.2026.104-86") == 24
  expect stop_in("em 001x345.2x026.104-86") is none
}

test "a blot is a whole character" {
  expect second_last_blot("x1é23€4") == 2
  expect second_last_blot("1€4") is none
}
