import ./context

const silva = CaseNumber(12345_2026_104_86)
const souza = CaseNumber(481907_2025_031_32)

fn rival(standing: Standing, first: Size, size: Size = 19) -> Rival {
  offsets = List.filled_by(size, index => Size(first + index))
  :near(number, fault) = standing else return Rival { standing, offsets }
  (before, after) = (context.before("", 0), context.after("", 0))
  miss = Miss {
    number,
    fault,
    end: first + size,
    first_page: 1,
    last_page: 1,
    before,
    scanned: [],
    after,
  }

  Rival { standing, offsets, miss }
}

// Returns where each miss that's listed ends.
fn ends_listed(readings: [Rival]) -> List<Int> {
  var rivals = Rivals {}, listed = List<Miss>()
  for rival in readings { rivals.add(rival) }
  rivals.settle([], edit listed)
  listed.map(miss => Int(miss.end))
}

test "an overlap takes ten characters in common, whichever reading comes first" {
  number = each(Standing.certain, Standing.mention(silva))
  near = Standing.near(silva, :lost_digit)
  expect ends_listed([rival(number, 0), rival(near, 9)]) == []
  expect ends_listed([rival(near, 0), rival(number, 9)]) == []
  expect ends_listed([rival(number, 0), rival(near, 10)]) == [29]
  expect ends_listed([rival(near, 0), rival(number, 10)]) == [19]
}

test "another case's mention or near miss leaves nothing out" {
  near = rival(:near(silva, :lost_digit), 1)
  expect ends_listed([rival(:mention(souza), 0), near]) == [20]
  expect ends_listed([rival(:near(souza, :extra_character), 0), near]) == [19, 20]
}

test "the better has the better fault, or else ends first, or else is shorter" {
  lost = Standing.near(silva, :lost_digit)
  expect ends_listed([rival(lost, 0), rival(:near(silva, :lost_punctuation), 2)]) == [21]
  expect ends_listed([rival(lost, 0), rival(lost, 3, 18)]) == [19]

  var rivals = Rivals {}
  rivals.add(rival(lost, 0))
  rivals.add(rival(lost, 1, 18))
  expect rivals.open.map(each => each.miss is not none) == [false, true]
}

test "a better one that's left out still leaves out a worse" {
  better = rival(:near(silva, :extra_character), 9)
  expect ends_listed([rival(:certain, 0), better, rival(:near(silva, :lost_digit), 12)]) == []
}

test "a reading that's added twice is listed once" {
  near = rival(:near(silva, :lost_digit), 0)
  expect ends_listed([near, near]) == [19]
}

test "a reading stays open while a later one could overlap it" {
  var rivals = Rivals {}, listed = List<Miss>()
  rivals.add(rival(:near(silva, :lost_digit), 100))
  rivals.settle([Stretch { first: 0, last: 50 }, Stretch { first: 90, last: 109 }], edit listed)
  expect listed.is_empty()
  rivals.settle([Stretch { first: 90, last: 108 }, Stretch { first: 119, last: 150 }], edit listed)
  expect listed.size == 1 and rivals.open.is_empty()
}

test "footers that each end the same reading don't pile up" {
  var rivals = Rivals {}
  for page in 1..100 {
    var ended = rival(:near(silva, :lost_digit), 0)
    ended.offsets[18] = 100 * page
    rivals.add(ended)
    rivals.drop_redundant(17)
  }

  expect rivals.open.size == 1 and rivals.open[0].miss is not none
}
