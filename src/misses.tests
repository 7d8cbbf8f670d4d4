fn cases_near(written: Str, unknown: Place?) -> List<Int> {
  ours = docket.parse("0012345.2026.104-86\n0012442.2026.104-86\n".bytes)
  var mending = Mending { unknown }
  mending.characters.copy_from(written)
  cases_for(mending, ours).map(number => Int(number))
}

test "an unknown digit may be any" {
  expect cases_near("0012045.2026.104-86", 4) == [12345_2026_104_86]
  expect cases_near("0012440.2026.104-86", 6) == [12442_2026_104_86]
  expect cases_near("0012045.2026.104-86", each(none, some(5))) == []
}

test "each letter is tried in both meanings, and only our cases are kept" {
  expect cases_near("OO1Z345,2026.104-BG", none) == [12345_2026_104_86]
  expect cases_near("GGT0B4S.2026.104-BG", 3) == [12345_2026_104_86]
}
