const silva: CaseNumber = 12345_2026_104_86
const other: CaseNumber = 17345_2026_104_30

test "a repeat needs a verdict that's at least as good" {
  var recent = Recent.new()
  expect not recent.is_repeat([silva], (1, 1), each(false, true))

  recent.add([silva], (1, 1), is_certain: false)
  expect recent.is_repeat([silva], (1, 1), false) and not recent.is_repeat([silva], (1, 1), true)

  recent.add([silva], (1, 1), is_certain: true)
  expect recent.is_repeat([silva], (1, 1), false) and recent.is_repeat([silva], (1, 1), true)
}

test "a repeat needs both of its pages to be the same" {
  var recent = Recent.new()
  recent.add([silva], (2, 3), is_certain: true)
  expect not recent.is_repeat([silva], each((2, 2), (3, 3), (1, 3), (2, 4)), true)

  recent.add([other], (3, 3), is_certain: true)
  expect recent.is_repeat([silva], (2, 3), true)
}

test "several repairs are only a repeat together, and don't undo a certain row" {
  var recent = Recent.new()
  recent.add([silva], (1, 1), is_certain: true)
  expect not recent.is_repeat([silva, other], (1, 1), false)

  recent.add([silva, other], (1, 1), is_certain: false)
  expect recent.is_repeat([silva, other], (1, 1), false) and recent.is_repeat([silva], (1, 1), true)
}

test "it only keeps the rows that end on the latest page" {
  var recent = Recent.new()
  for page in 1..100 { recent.add([silva, other], (page, page), is_certain: false) }
  expect recent.is_certain.size == 2
}
