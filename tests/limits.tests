// Worked examples of adding with a limit.

import clamped { ClampedArray, Overflow }
import ./support/numbers { max_int, min_int }

const levels: List<Int> = [95, 40, 100, 70, 40, 10, 100, 55]

fn expect_items(array: ClampedArray, items: [Int], total: i128) {
  expect array.items(0, array.size()) == items and array.total() == total
}

test "a delivery stops at capacity, and reports what spilled" {
  var tanks = ClampedArray(levels)
  expect tanks.add_with_cap(0, 8, 10, 100) == 25
  expect_items(tanks, [100, 50, 100, 80, 50, 20, 100, 65], 565)
}

test "a withdrawal stops at the reserve, and reports what was supplied" {
  var tanks = ClampedArray(levels)
  expect tanks.add_with_floor(1, 6, -45, 0) == 45
  expect_items(tanks, [95, 0, 55, 25, 0, 0, 100, 55], 330)
}

test "a cap still applies when the amount is negative" {
  var tanks = ClampedArray(levels)
  expect tanks.add_with_cap(0, 8, -20, 60) == 55
  expect_items(tanks, [60, 20, 60, 50, 20, -10, 60, 35], 295)
}

test "a floor still applies when the amount is positive" {
  var tanks = ClampedArray(levels)
  expect tanks.add_with_floor(0, 8, 5, 50) == 45
  expect_items(tanks, [100, 50, 105, 75, 50, 50, 105, 60], 595)
}

test "adding nothing with a cap is just a cap" {
  var tanks = ClampedArray(levels)
  expect tanks.add_with_cap(0, 8, 0, 70) == 85
  expect_items(tanks, [70, 40, 70, 70, 40, 10, 70, 55], 425)
}

test "an empty range reports 0, and changes nothing" {
  var tanks = ClampedArray(levels)
  (at, amount, limit) = (each(3, 8), each(min_int, 0, max_int), each(min_int, 70, max_int))
  expect tanks.add_with_cap(at, at, amount, limit) == 0
  expect tanks.add_with_floor(at, at, amount, limit) == 0
  expect_items(tanks, levels, 510)
}

test "an add with a cap allows for the plain add just before it" {
  var tanks = ClampedArray(levels)
  tanks.add(3, 6, 30)
  expect tanks.add_with_cap(2, 5, 10, 100) == 20
  expect_items(tanks, [95, 40, 100, 100, 80, 40, 100, 55], 610)
  expect tanks.stretches(0, 8, :above(99)).map(run => (run.from, run.to)) == [(2, 4), (6, 7)]
}

test "a sum that's too large for an Int spills like any other" {
  var array = ClampedArray([max_int, 5, min_int])
  expect array.add_with_cap(0, 3, 10, max_int) == 10
  expect_items(array, [max_int, 15, min_int + 10], 24)
  expect array.add_with_cap(0, 3, max_int, 100) == i128(max_int) * 3 - 185
  expect_items(array, [100, 100, 9], 209)
  expect array.add_with_cap(0, 2, max_int, min_int) == i128(max_int) * 4 + 202
  expect_items(array, [min_int, min_int, 9], i128(min_int) * 2 + 9)
}

test "a sum that's too small for an Int is refused under a cap, and nothing is capped" {
  var array = ClampedArray([max_int, 5, min_int + 1])
  expect array.add_with_cap(0, 3, -2, 0) fails Overflow { item: min_int + 1, amount: -2 }
  expect_items(array, [max_int, 5, min_int + 1], 5)
  expect array.add_with_cap(0, 3, -1, 0) == i128(max_int) + 3
  expect_items(array, [0, 0, min_int], min_int)
}

test "a sum that's too small for an Int is raised like any other" {
  var array = ClampedArray([min_int, -5, max_int])
  expect array.add_with_floor(0, 3, -10, min_int) == 10
  expect_items(array, [min_int, -15, max_int - 10], -26)
  expect array.add_with_floor(0, 3, min_int, -100) == i128(min_int) * -3 - 185
  expect_items(array, [-100, -100, -11], -211)
  expect array.add_with_floor(0, 2, min_int, max_int) == i128(max_int) * 4 + 202
  expect_items(array, [max_int, max_int, -11], i128(max_int) * 2 - 11)
}

test "a sum that's too large for an Int is refused over a floor, and nothing is raised" {
  var array = ClampedArray([min_int, -5, max_int - 1])
  expect array.add_with_floor(0, 3, 2, 0) fails Overflow { item: max_int - 1, amount: 2 }
  expect_items(array, [min_int, -5, max_int - 1], -7)
  expect array.add_with_floor(0, 3, 1, 0) == i128(max_int) + 4
  expect_items(array, [0, 0, max_int], max_int)
}
