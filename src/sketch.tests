import random
import ./model

fn any_number(edit rng: random.Rng) -> List<u8> {
  value = rng.below(100_000_000) * 1_000_000 + rng.below(1_000_000)
  copy case_number.spell(case_number.CaseNumber(value * 100 + 98 - value * 100 % 97))[..]
}

test "a sketch fits only what the pattern allows" {
  expect Sketch.of("OolZ3AS,2DZb.IQA-8G").fits()
  expect not Sketch.of(each("0012345.2026.1x4-86", "0012345-2026.104-86", "0012345.2026.104-8 "))
    .fits()
}

test "a wrong remainder rules a number out, unless a letter has another meaning" {
  expect Sketch.of("OO12345.2026.104-86").may_pass()
  expect not Sketch.of("OO12345.2026.104-87").may_pass()
  expect Sketch.of("0012B45.2026.104-86").may_pass()
}

test "no way of misreading one of our numbers rules it out" (seed: u32) {
  var rng = random.new(seed), shapes = Shapes.with_room_for(100)
  var scanned = any_number(edit rng)
  shapes.add(Sketch.of(scanned).shape())
  odds = rng.below(9)
  for edit byte in scanned {
    if byte.is_digit() and rng.below(8) < odds {
      spellings = model.spellings[byte - '0']
      byte = spellings[rng.below(spellings.size)]
    }
  }

  sketch = Sketch.of(scanned)
  expect sketch.fits() and sketch.may_pass() and shapes.may_have(sketch.shape())
}

test "nearly all other numbers are ruled out" {
  var rng = random.new(1), shapes = Shapes.with_room_for(3000), let_through = 0
  for _ in 0..3000 { shapes.add(Sketch.of(any_number(edit rng)).shape()) }
  for _ in 0..3000 {
    let_through += Int(shapes.may_have(Sketch.of(any_number(edit rng)).shape()))
  }

  expect let_through < 30
}
