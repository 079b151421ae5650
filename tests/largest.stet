// Runs the built package at the size where a share and a gap have the least room to spare.

import clamped { ClampedArray, Stretch, Tally }
import ./support/check { check }
import ./support/numbers { max_i32, max_int, min_i32 }

// One item is as far above all the others as 32 bits allow, and later as far below them.
fn swing_one_item(size: Int) {
  odd = size / 3
  others = i128(size - 1)
  var array = ClampedArray(List.filled_by(size, at => if at == odd { max_i32 } else { min_i32 }))
  check(array.total() == max_i32 + min_i32 * others, "the first total")
  check(array.max(0, size) == max_i32 and array.max(0, odd) == min_i32, "the largest item")
  ask_about_one_item(array, odd)

  check(array.cap(0, size, max_i32 - 1) == 1, "a cap of one item")
  check(array.floor(0, size, min_i32 + 1) == others, "a floor of all the others")
  check(array.sum(1, size) == max_i32 - 1 + (min_i32 + 1) * (others - 1), "a sum")

  // This takes items from one end of 32 bits to the other.
  array.assign(odd, odd + 1, min_i32)
  array.add(0, odd, max_i32 - min_i32 - 1)
  array.add(odd + 1, size, max_i32 - min_i32 - 1)
  check(array.cap(0, size, 0) == max_i32 * others, "a cap of all the others")
  check(array.floor(0, size, -1) == -1 - min_i32, "a floor of one item")
  check(array.items(odd - 1, odd + 2) == [0, -1, 0], "the items at the end")
  check(array.total() == -1 and array.sum(0, size) == -1, "the total near 0")

  // These go back to each end of 32 bits, with sums that are past it.
  check(array.add_with_cap(0, size, max_i32 + 1, max_i32) == others, "an add with a cap")
  check(array.add_with_floor(0, odd, 2 * min_i32, min_i32) == odd, "an add with a floor")
  check(array.sum(0, size) == min_i32 * odd + max_i32 * (size - odd), "the total after those")
}

// The item at `odd` is the highest i32, and all the others are the lowest.
fn ask_about_one_item(array: ClampedArray, odd: Int) {
  size = array.size()
  check(array.find_max(0, size) == odd and array.find_min(odd, size) == odd + 1, "the extremes")
  check(array.find_first(0, size, :above(0)) == odd, "the first above a level")
  check(array.find_last(0, size, :above(0)) == odd, "the last above a level")
  around = [Stretch { from: 0, to: odd }, Stretch { from: odd + 1, to: size }]
  check(array.stretches(0, size, :below(0)) == around, "the stretches")

  one = Tally { count: 1, amount: max_i32 - min_i32 }
  others = Tally { count: size - 1, amount: -min_i32 * (size - 1) }
  all = Tally { count: size, amount: i128(max_int) * size - array.total() }
  check(array.tally(0, size, :above(min_i32)) == one, "a tally of one item")
  check(array.tally(0, size, :below(0)) == others, "a tally of all the others")
  check(array.tally(0, size, :below(max_int)) == all, "a tally of every item")
}

fn main() {
  swing_one_item(1 << 30)
  swing_one_item((1 << 30) + 1)
}
