// Worked examples of asking where items are low or high, and by how much.

import clamped { ClampedArray, Tally, Threshold }
import ./support/numbers { max_int, min_int }

fn stock() -> ClampedArray { ClampedArray([95, 40, 100, 70, 40, 10, 100, 55]) }

// Expects the items of a range that are past a threshold to be just those in `runs`, and to pass it
// by `amount` in all.
fn expect_past(
  array: ClampedArray,
  from: Int,
  to: Int,
  threshold: Threshold,
  runs: [(Size, Size)],
  amount: i128 = 0,
) {
  expect array.find_first(from, to, threshold) == runs.first().map(run => run.0)
  expect array.find_last(from, to, threshold) == runs.last().map(run => run.1 - 1)
  expect array.stretches(from, to, threshold).map(found => (found.from, found.to)) == runs
  expect array.tally(from, to, threshold) == Tally { count: runs.sum(run => run.1 - run.0), amount }
}

test "the items below a level are found, until a floor raises them" {
  var array = stock()
  expect_past(array, 0, 8, :below(55), [(1, 2), (4, 6)], amount: 75)
  expect array.total() == 510
  expect array.floor(0, 8, 55) == 75
  expect_past(array, 0, 8, :below(55), [])
}

test "a stretch can be handed to an update" {
  var array = stock()
  for low in array.stretches(0, 8, :below(55)) { array.assign(low.from, low.to, 0) }
  expect array.items(0, 8) == [95, 0, 100, 70, 0, 0, 100, 55]
}

test "the items above a level are found, inside the range that's asked about" {
  expect_past(stock(), 0, 8, :above(70), [(0, 1), (2, 3), (6, 7)], amount: 85)
  expect_past(stock(), 2, 4, :above(39), [(2, 4)], amount: 92)
}

test "the highest and the lowest are found, and on a tie the first" {
  array = stock()
  expect array.find_max(0, 8) == 2 and array.find_max(3, 8) == 6
  expect array.find_min(0, 8) == 5 and array.find_min(0, 5) == 1
}

test "the highest and the lowest can be at either end of an Int" {
  array = ClampedArray([max_int, max_int, max_int, min_int, min_int])
  expect array.find_min(1, 3) == 1 and array.find_max(3, 5) == 3
  expect array.find_min(1, 5) == 3 and array.find_max(1, 5) == 1
}

test "an empty range has nothing to find" {
  at = each(3, 8)
  expect_past(stock(), at, at, each(:below(max_int), :above(min_int)), [])
  expect stock().find_min(at, at) is none and stock().find_max(at, at) is none
}

test "an answer allows for the add just before it" {
  var array = stock()
  array.add(3, 6, 30)
  expect_past(array, 0, 8, :above(99), [(2, 4), (6, 7)], amount: 3)
  expect array.find_min(0, 8) == 1
}

test "equal items are all past a level, or none is" {
  array = ClampedArray(List.filled(3000, 7))
  expect_past(array, 0, 3000, :below(8), [(0, 3000)], amount: 3000)
  expect_past(array, 0, 3000, :below(max_int), [(0, 3000)], amount: 27670116110564327400000)
  expect_past(array, 0, 3000, each(:below(7), :above(7)), [])
}

test "items and levels can be at the ends of an Int" {
  array = ClampedArray([min_int, max_int, min_int])
  expect_past(array, 0, 3, :below(max_int), [(0, 1), (2, 3)], amount: 36893488147419103230)
  expect_past(array, 0, 3, :above(min_int), [(1, 2)], amount: 18446744073709551615)
  expect_past(array, 0, 3, each(:below(min_int), :above(max_int)), [])
}

test "a level can be further from the latest add than an Int holds" {
  var array = ClampedArray([0, max_int, 0])
  array.add(1, 3, min_int)
  expect_past(array, 0, 3, :below(max_int), [(0, 3)], amount: i128(max_int) * 4 + 2)
  expect_past(array, 0, 3, :above(max_int), [])
  array.add(1, 3, max_int)
  expect_past(array, 0, 3, :above(min_int), [(0, 3)], amount: i128(max_int) * 4 + 1)
  expect_past(array, 0, 3, :below(min_int), [])
}
