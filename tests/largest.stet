// Runs the built package at the size where a share and a gap have the least room to spare.

import clamped { ClampedArray, Stretch, Tally }
import ./support/check { check }

const lowest = Int(i32.min_value())
const highest = Int(i32.max_value())

// One item is as far above all the others as 32 bits allow, and later as far below them.
fn swing_one_item(size: Int) {
  odd = size / 3
  others = i128(size - 1)
  var array = ClampedArray(List.filled_by(size, at => if at == odd { highest } else { lowest }))
  check(array.total() == highest + lowest * others, "the first total")
  check(array.max(0, size) == highest and array.max(0, odd) == lowest, "the largest item")
  ask_about_one_item(array, odd)

  check(array.cap(0, size, highest - 1) == 1, "a cap of one item")
  check(array.floor(0, size, lowest + 1) == others, "a floor of all the others")
  check(array.sum(1, size) == highest - 1 + (lowest + 1) * (others - 1), "a sum")

  // This takes items from one end of 32 bits to the other.
  array.assign(odd, odd + 1, lowest)
  array.add(0, odd, highest - lowest - 1)
  array.add(odd + 1, size, highest - lowest - 1)
  check(array.cap(0, size, 0) == highest * others, "a cap of all the others")
  check(array.floor(0, size, -1) == -1 - lowest, "a floor of one item")
  check(array.items(odd - 1, odd + 2) == [0, -1, 0], "the items at the end")
  check(array.total() == -1 and array.sum(0, size) == -1, "the total near 0")

  // These go back to each end of 32 bits, with sums that are past it.
  check(array.add_with_cap(0, size, highest + 1, highest) == others, "an add with a cap")
  check(array.add_with_floor(0, odd, 2 * lowest, lowest) == odd, "an add with a floor")
  check(array.sum(0, size) == lowest * odd + highest * (size - odd), "the total after those")
}

// The item at `odd` is the highest i32, and all the others are the lowest.
fn ask_about_one_item(array: ClampedArray, odd: Int) {
  (size, top) = (array.size(), Int.max_value())
  check(array.find_max(0, size) == odd and array.find_min(odd, size) == odd + 1, "the extremes")
  check(array.find_first(0, size, :above(0)) == odd, "the first above a level")
  check(array.find_last(0, size, :above(0)) == odd, "the last above a level")
  around = [Stretch { from: 0, to: odd }, Stretch { from: odd + 1, to: size }]
  check(array.stretches(0, size, :below(0)) == around, "the stretches")

  one = Tally { count: 1, amount: highest - lowest }
  others = Tally { count: size - 1, amount: -lowest * (size - 1) }
  all = Tally { count: size, amount: i128(top) * size - array.total() }
  check(array.tally(0, size, :above(lowest)) == one, "a tally of one item")
  check(array.tally(0, size, :below(0)) == others, "a tally of all the others")
  check(array.tally(0, size, :below(top)) == all, "a tally of every item")
}

fn main() {
  swing_one_item(1 << 30)
  swing_one_item((1 << 30) + 1)
}
