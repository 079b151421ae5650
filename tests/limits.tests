// Worked examples of adding with a limit.

import clamped { ClampedArray, Overflow }

const top = Int.max_value()
const bottom = Int.min_value()
const levels: List<Int> = [95, 40, 100, 70, 40, 10, 100, 55]

fn expect_items(array: ClampedArray, items: [Int], total: i128) {
  expect array.items(0, array.size()) == items and array.total() == total
}

test "a delivery stops at capacity, and reports what spilled" {
  var tanks = ClampedArray(levels)
  expect tanks.add_with_cap(0, 8, 10, 100) == 25
  expect_items(tanks, [100, 50, 100, 80, 50, 20, 100, 65], 565)
}

test "a cap still applies when the amount is negative" {
  var tanks = ClampedArray(levels)
  expect tanks.add_with_cap(0, 8, -20, 60) == 55
  expect_items(tanks, [60, 20, 60, 50, 20, -10, 60, 35], 295)
}

test "adding nothing with a cap is just a cap" {
  var tanks = ClampedArray(levels)
  expect tanks.add_with_cap(0, 8, 0, 70) == 85
  expect_items(tanks, [70, 40, 70, 70, 40, 10, 70, 55], 425)
}

test "an empty range reports 0, and changes nothing" {
  var tanks = ClampedArray(levels)
  (at, amount, limit) = (each(3, 8), each(bottom, 0, top), each(bottom, 70, top))
  expect tanks.add_with_cap(at, at, amount, limit) == 0
  expect_items(tanks, levels, 510)
}

test "an add with a cap allows for the plain add just before it" {
  var tanks = ClampedArray(levels)
  tanks.add(3, 6, 30)
  expect tanks.add_with_cap(2, 5, 10, 100) == 20
  expect_items(tanks, [95, 40, 100, 100, 80, 40, 100, 55], 610)
  expect tanks.stretches(0, 8, :above(99)).map(run => (run.from, run.to)) == [(2, 4), (6, 7)]
}

test "a sum that's too large for an Int spills like any other" {
  var array = ClampedArray([top, 5, bottom])
  expect array.add_with_cap(0, 3, 10, top) == 10
  expect_items(array, [top, 15, bottom + 10], 24)
  expect array.add_with_cap(0, 3, top, 100) == i128(top) * 3 - 185
  expect_items(array, [100, 100, 9], 209)
  expect array.add_with_cap(0, 2, top, bottom) == i128(top) * 4 + 202
  expect_items(array, [bottom, bottom, 9], i128(bottom) * 2 + 9)
}

test "a sum that's too small for an Int is refused, and nothing is capped" {
  var array = ClampedArray([top, 5, bottom + 1])
  expect array.add_with_cap(0, 3, -2, 0) fails Overflow { item: bottom + 1, amount: -2 }
  expect_items(array, [top, 5, bottom + 1], 5)
  expect array.add_with_cap(0, 3, -1, 0) == i128(top) + 3
  expect_items(array, [0, 0, bottom], bottom)
}
