// Passes quickly over text that has too few digits to be near a number, which is nearly all of it.
//
// A *blot* is the first byte of a character that can't be in a number. A near miss has one blot at
// most, and 15 digits or look-alikes at least.
import ./classes

const fewest_digits = 15

// Some blots are left out, which only lets more text through. Their first byte is a gap's, or else
// could be the rest of another character.
inline fn is_blot(byte: u8) -> Bool { kinds[byte].is_blot }

data Kind { is_blot: Bool = false, digits: u8 = 0 }

const kinds: [Kind; 256] = all_kinds()

fn all_kinds() -> [Kind; 256] {
  var all_bytes = [Kind {}; 256]
  for byte in 0..256 {
    all_bytes[byte] = match classes.classify(u8(byte)) {
      :digit(_) | :look_alike(_) | :two_way(_, _) => Kind { digits: 1 }
      :dot | :comma | :dash | :gap => Kind {}
      :other => Kind { is_blot: byte is not 0x80..=0xBF }
    }
  }

  all_bytes
}

// The digits and look-alikes since the last blot, and between that and the one before it.
pub type DigitCounts { in_run: u64 = 0, in_earlier_run: u64 = 0 }

pub fn DigitCounts.new() -> DigitCounts { DigitCounts {} }

// Whether a near miss could end here.
pub fn DigitCounts.are_enough(self) -> Bool { @in_earlier_run + @in_run >= fewest_digits }

// Counts bytes up to the first at which a near miss could end. Returns how many it took.
pub fn DigitCounts.advance(edit self, text: [u8]) -> Size {
  var in_run = @in_run, in_earlier_run = @in_earlier_run, at: Size = 0
  while at < text.size {
    kind = kinds[text[at]]
    at += 1

    // A branch here would be mispredicted in every word.
    kept = u64(kind.is_blot) -% 1
    in_earlier_run = (in_earlier_run & kept) | (in_run & ~kept)
    in_run = (in_run & kept) + kind.digits
    if in_earlier_run + in_run >= fewest_digits { break }
  }

  (@in_run, @in_earlier_run) = (in_run, in_earlier_run)
  at
}

// No reading that reaches the end of the text begins before this.
pub fn second_last_blot(text: [u8]) -> Size? {
  last = try text.find_last_where(byte => is_blot(byte))
  text[..last].find_last_where(byte => is_blot(byte))
}
