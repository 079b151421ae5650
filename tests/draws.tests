// Random items and ranges, chosen to reach the cases that evenly spread ones would miss.

import random { Rng }
import ../internal/shape { section_size, top_level }
import ../internal/word { Word }

// `few` makes ties, `many` makes long descents, and `extreme` and `mixed` make overflows.
pub type Values = few | many | extreme | mixed

pub fn Values.draw_word<T: Word>(self, edit rng: Rng) -> T {
  T.wrapping(match self {
    :few => rng.between(-3, 3)
    :many => rng.between(-1000, 1000)
    :extreme => match rng.below(3) {
      0 => T.lowest.int() + rng.below(3)
      1 => rng.between(-2, 2)
      else => T.highest.int() - rng.below(3)
    }
    :mixed => if rng.chance(0.3) { Int.wrap(rng.next()) } else { rng.between(-9, 9) }
  })
}

// Many ranges end at the ends of the array or of a section, so that changes pile up in one section.
// Others are short, on any scale, so that their ends part on each level of the tree.
pub fn draw_range(size: Size, edit rng: Rng) -> (Int, Int) {
  if rng.chance(0.2) { return (0, size) }
  a = draw_position(size, edit rng)
  b = if rng.chance(0.3) {
    min(a + rng.between(0, 1 << rng.between(0, size.bit_width())), size)
  } else {
    draw_position(size, edit rng)
  }

  (min(a, b), max(a, b))
}

fn draw_position(size: Size, edit rng: Rng) -> Int {
  position = rng.between(0, size)
  match rng.below(6) {
    0 => 0
    1 => size
    2 | 3 => position - position % section_size(rng.between(0, top_level(size)))
    else => position
  }
}
