// Decides among readings that overlap. It keeps the best near miss of each case, and none where the
// text is plainly a number.
import ./case_number { CaseNumber }
import ./faults { Fault }
import ./misses { Miss }

// Two readings overlap if they share this many characters.
const shared_characters = 10

pub type Standing =
  | certain  // Or it would be, if it were on the docket.
  | mention(CaseNumber)
  | near(CaseNumber, Fault)

// A reading, by the offsets of its characters. It has a miss until that's left out.
pub data Rival { standing: Standing, offsets: List<Size>, miss: Miss? = none }
  where offsets.size >= shared_characters

fn Rival.first(self) -> Size { @offsets[0] }

fn Rival.last(self) -> Size { @offsets[@offsets.size - 1] }

// Whether the other is a near miss that's left out on account of this one.
fn Rival.leaves_out(self, other: Rival) -> Bool {
  :near(number, fault) = other.standing else return false
  is_ahead = match @standing {
    :certain => true
    :mention(mentioned) => mentioned == number
    :near(own, own_fault) => own == number and @rank(own_fault) < other.rank(fault)
  }

  is_ahead and @offsets.count(offset => other.offsets.has(offset)) >= shared_characters
}

fn Rival.rank(self, fault: Fault) -> (Int, Size, Size) { (Int(fault), @last(), @offsets.size) }

// The offsets of the first and last of some characters that a later reading may begin with.
pub data Stretch { first: Size, last: Size }

// The readings that a later one could still overlap, in the order that they end.
pub type Rivals { open: List<Rival> = [] }

pub fn Rivals.new() -> Rivals { Rivals {} }

pub fn Rivals.add(edit self, take newcomer: Rival) {
  for index in reverse 0..@open.size {
    edit earlier = @open[index]
    if earlier.last() < newcomer.first() { break }
    if earlier.standing == newcomer.standing and earlier.offsets == newcomer.offsets { return }
    if newcomer.miss is not none and earlier.leaves_out(newcomer) { newcomer.miss = none }
    if earlier.miss is not none and newcomer.leaves_out(earlier) { earlier.miss = none }
  }

  @open.push(newcomer)
}

// Closes each reading that has too little in any of the stretches, which come in order, to overlap
// a later one. If it still has its miss, that's listed.
pub fn Rivals.settle(edit self, stretches: [Stretch], edit listed: List<Miss>) {
  for rival in replace(edit @open, []) {
    needed = rival.offsets[shared_characters - 1]
    nearest = stretches.get(stretches.partition_point(stretch => stretch.last < needed))
    if nearest is some(stretch) and stretch.first <= rival.last() {
      @open.push(rival)
    } else if rival.miss is some(miss) {
      listed.push(miss)
    }
  }
}

// Only the characters up to `last` go on to the next page. So a reading that ended in a footer can
// tell no more than an earlier one like it, which has also left it out. Without this, a run of
// pages that are all footer would pile them up.
pub fn Rivals.drop_redundant(edit self, last: Size) {
  for rival in replace(edit @open, []) {
    is_repeat = @open.any(earlier => {
      earlier.standing == rival.standing
        and earlier.first() == rival.first()
        and earlier.last() >= last
    })

    if not is_repeat { @open.push(rival) }
  }
}
