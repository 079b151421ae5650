// Runs the built package at the size where a share and a gap have the least room to spare.

import clamped { ClampedArray }

const lowest = Int(i32.min_value())
const highest = Int(i32.max_value())

fn check(is_right: Bool, what: Str) {
  if not is_right { panic("wrong: {what}") }
}

// One item is as far above all the others as 32 bits allow, and later as far below them.
fn swing_one_item(size: Int) {
  odd = size / 3
  others = i128(size - 1)
  var array = ClampedArray(List.filled_by(size, at => if at == odd { highest } else { lowest }))
  check(array.total() == highest + lowest * others, "the first total")
  check(array.max(0, size) == highest and array.max(0, odd) == lowest, "the largest item")

  check(array.cap(0, size, highest - 1) == 1, "a cap of one item")
  check(array.floor(0, size, lowest + 1) == others, "a floor of all the others")
  check(array.sum(1, size) == highest - 1 + (lowest + 1) * (others - 1), "a sum")

  // This takes items from one end of 32 bits to the other.
  array.assign(odd, odd + 1, lowest)
  array.add(0, odd, highest - lowest - 1)
  array.add(odd + 1, size, highest - lowest - 1)
  check(array.cap(0, size, 0) == highest * others, "a cap of all the others")
  check(array.floor(0, size, -1) == -1 - lowest, "a floor of one item")
  check(array.items(odd - 1, odd + 2) == [0, -1, 0], "the items at the end")
  check(array.total() == -1 and array.sum(0, size) == -1, "the last total")
}

fn main() {
  swing_one_item(1 << 30)
  swing_one_item((1 << 30) + 1)
}
