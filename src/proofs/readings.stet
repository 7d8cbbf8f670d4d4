// Lemmas for readings.stet.
part of readings

const moves_are_right: Bool = every byte in 0..256 { is_move_for(moves[byte], u8(byte)) }

fn is_move_for(move: Move, byte: u8) -> Bool {
  as_digit: Lengths = 0b110_1110_1111_0111_1111
  match classes.classify(byte) {
    :digit(digit) | :look_alike(digit) => move == Move { fits: as_digit, digit }
    :two_way(digit, _) => move == Move { fits: as_digit, digit, is_two_way: true }
    :dot | :comma => move == Move { fits: (1 << 7) | (1 << 12) }
    :dash => move == Move { fits: 1 << 16 }
    :gap => move == Move { is_gap: true }
    :other => move == Move {}
  }
}

proof fn move_follows_class(byte: u8) {
  claim moves[byte].is_gap == (classes.classify(byte) is :gap)
  claim moves[byte].is_two_way == is_two_way(byte)
  claim if fits(byte, 0) { moves[byte].digit == likelier(byte) } else { moves[byte].digit is none }
  claim every place in 0..32 { has_bit(moves[byte].fits, place) == fits(byte, place) }

  prove moves_are_right
  prove is_move_for(moves[byte], byte)
}
