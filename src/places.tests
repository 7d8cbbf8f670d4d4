import ./context

const silva = CaseNumber(12345_2026_104_86)
const souza = CaseNumber(481907_2025_031_32)

fn occupant(standing: Standing, first: Size, size: Size = 19) -> Occupant {
  offsets = List.filled_by(size, index => Size(first + index))
  :near(number, fault) = standing else return Occupant { standing, offsets }
  (before, after) = (context.before("", 0), context.after("", 0))
  miss = Miss {
    number,
    fault,
    end: first + size,
    first_page: 1,
    last_page: 1,
    before,
    scanned: [],
    after,
  }

  Occupant { standing, offsets, miss }
}

// Returns where each miss that's listed ends.
fn ends_listed(occupants: [Occupant]) -> List<Int> {
  var places = Places {}, listed = List<Miss>()
  for occupant in occupants { places.add(occupant) }
  places.settle([], edit listed)
  listed.map(miss => Int(miss.end))
}

test "a place takes ten characters in common, whichever reading comes first" {
  number = each(Standing.certain, Standing.mention(silva))
  near = Standing.near(silva, :lost_digit)
  expect ends_listed([occupant(number, 0), occupant(near, 9)]) == []
  expect ends_listed([occupant(near, 0), occupant(number, 9)]) == []
  expect ends_listed([occupant(number, 0), occupant(near, 10)]) == [29]
  expect ends_listed([occupant(near, 0), occupant(number, 10)]) == [19]
}

test "another case's mention or near miss leaves nothing out" {
  near = occupant(:near(silva, :lost_digit), 1)
  expect ends_listed([occupant(:mention(souza), 0), near]) == [20]
  expect ends_listed([occupant(:near(souza, :extra_character), 0), near]) == [19, 20]
}

test "the better has the better fault, or else ends first, or else is shorter" {
  lost = Standing.near(silva, :lost_digit)
  expect ends_listed([occupant(lost, 0), occupant(:near(silva, :lost_punctuation), 2)]) == [21]
  expect ends_listed([occupant(lost, 0), occupant(lost, 3, 18)]) == [19]

  var places = Places {}
  places.add(occupant(lost, 0))
  places.add(occupant(lost, 1, 18))
  expect places.open.map(each => each.miss is not none) == [false, true]
}

test "a better one that's left out still leaves out a worse" {
  better = occupant(:near(silva, :extra_character), 9)
  expect ends_listed([occupant(:certain, 0), better, occupant(:near(silva, :lost_digit), 12)]) == []
}

test "a reading that's added twice is listed once" {
  near = occupant(:near(silva, :lost_digit), 0)
  expect ends_listed([near, near]) == [19]
}

test "a reading stays open while a later one could share its place" {
  var places = Places {}, listed = List<Miss>()
  places.add(occupant(:near(silva, :lost_digit), 100))
  places.settle([Stretch { first: 0, last: 50 }, Stretch { first: 90, last: 109 }], edit listed)
  expect listed.is_empty()
  places.settle([Stretch { first: 90, last: 108 }, Stretch { first: 119, last: 150 }], edit listed)
  expect listed.size == 1 and places.open.is_empty()
}

test "footers that each end the same reading don't pile up" {
  var places = Places {}
  for page in 1..100 {
    var ended = occupant(:near(silva, :lost_digit), 0)
    ended.offsets[18] = 100 * page
    places.add(ended)
    places.forget_repeats(17)
  }

  expect places.open.size == 1 and places.open[0].miss is not none
}
