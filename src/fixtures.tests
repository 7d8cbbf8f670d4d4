// What several modules' tests start from.
import ./case_number
import ./damage
import ./docket { Docket }
import ./plain_text
import ./window { Window }

pub data Case { number: Text, label: Text }

pub const our_cases: List<Case> = [
  Case { number: damage.numbers[0], label: "Silva" },
  Case { number: damage.numbers[1], label: "Souza" },
  Case { number: damage.numbers[2], label: "Lima" },
]

pub const our_numbers: List<Text> = our_cases.map(case => case.number)
pub const our_values: List<Int> = our_numbers.map(number => Int(case_number.parse(number)))

pub const docket_text: Text = our_cases.map(case => "{case.number} {case.label}\n").join("")

pub fn our_docket() -> Docket { docket.parse(docket_text.bytes) }

pub type ChunkSize = Int where 1 <= it <= 400

// Gives `sift` the windows of a text that arrives in chunks. It has to return its new position.
pub fn for_each_window(stored: [u8], chunk_size: Int, sift: fn(Window) -> Size) {
  var text = copy stored, position: Size = 0, size: Size = 0
  plain_text.make_plain(edit text)
  while position < text.size {
    start = window.start_for(position)
    is_last = size == text.size
    size = min(size + chunk_size, text.size)
    position = sift(Window.new(text[start..size], start, is_last))
  }
}
