// Keeps one near miss for each case in each place, and none where the text is plainly a number.
import ./case_number { CaseNumber }
import ./faults { Fault }
import ./misses { Miss }

// Two readings are in the same place if they share this many characters.
const shared_characters = 10

pub type Standing =
  | certain  // Or it would be, if it were on the docket.
  | mention(CaseNumber)
  | near(CaseNumber, Fault)

// A reading, by the offsets of its characters. It has a miss until that's left out.
pub data Occupant { standing: Standing, offsets: List<Size>, miss: Miss? = none }
  where offsets.size >= shared_characters

fn Occupant.first(self) -> Size { @offsets[0] }

fn Occupant.last(self) -> Size { @offsets[@offsets.size - 1] }

// Whether the other is a near miss that's left out on account of this one.
fn Occupant.leaves_out(self, other: Occupant) -> Bool {
  :near(number, fault) = other.standing else return false
  is_ahead = match @standing {
    :certain => true
    :mention(mentioned) => mentioned == number
    :near(own, own_fault) => own == number and @rank(own_fault) < other.rank(fault)
  }

  is_ahead and @offsets.count(offset => other.offsets.has(offset)) >= shared_characters
}

fn Occupant.rank(self, fault: Fault) -> (Int, Size, Size) { (Int(fault), @last(), @offsets.size) }

// The offsets of the first and last of some characters that a later reading may begin with.
pub data Stretch { first: Size, last: Size }

// The readings that a later one could still share a place with, in the order that they end.
pub type Places { open: List<Occupant> = [] }

pub fn Places.new() -> Places { Places {} }

pub fn Places.add(edit self, take newcomer: Occupant) {
  for index in reverse 0..@open.size {
    edit earlier = @open[index]
    if earlier.last() < newcomer.first() { break }
    if earlier.standing == newcomer.standing and earlier.offsets == newcomer.offsets { return }
    if newcomer.miss is not none and earlier.leaves_out(newcomer) { newcomer.miss = none }
    if earlier.miss is not none and newcomer.leaves_out(earlier) { earlier.miss = none }
  }

  @open.push(newcomer)
}

// Closes each reading that has too little in any of the stretches, which come in order, to share a
// place with a later one. If it still has its miss, that's listed.
pub fn Places.settle(edit self, stretches: [Stretch], edit listed: List<Miss>) {
  for occupant in replace(edit @open, []) {
    needed = occupant.offsets[shared_characters - 1]
    nearest = stretches.get(stretches.partition_point(stretch => stretch.last < needed))
    if nearest is some(stretch) and stretch.first <= occupant.last() {
      @open.push(occupant)
    } else if occupant.miss is some(miss) {
      listed.push(miss)
    }
  }
}

// Only the characters up to `last` go on to the next page. So a reading that ended in a footer can
// tell no more than an earlier one like it, which has also left it out. Without this, a run of
// pages that are all footer would pile them up.
pub fn Places.forget_repeats(edit self, last: Size) {
  for occupant in replace(edit @open, []) {
    is_repeat = @open.any(earlier => {
      earlier.standing == occupant.standing
        and earlier.first() == occupant.first()
        and earlier.last() >= last
    })

    if not is_repeat { @open.push(occupant) }
  }
}
