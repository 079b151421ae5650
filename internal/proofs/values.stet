// The plain list that the proofs compare the array with, and what the updates do to it.

// The item at a position. Past the end that's the last item, as it is in the tree's padding.
pub spec fn item(values: [Int], at: Int) -> Int {
  opaque

  claim if 0 <= at < values.size { result == values[at] }

  if values.size == 0 { 0 } else { values[max(0, min(at, values.size - 1))] }
}

pub spec fn total(values: [Int], from: Int, to: Int) -> Int {
  decreases to - from

  if to <= from { 0 } else { total(values, from, to - 1) + item(values, to - 1) }
}

// How many of a range's items equal `value`.
pub spec fn count(values: [Int], from: Int, to: Int, value: Int) -> Int {
  decreases to - from
  claim 0 <= result <= max(to - from, 0)

  if to <= from { return 0 }
  count(values, from, to - 1, value) + if item(values, to - 1) == value { 1 } else { 0 }
}

pub proof fn total_splits(values: [Int], from: Int, middle: Int, to: Int) {
  require from <= middle <= to
  claim total(values, from, to) == total(values, from, middle) + total(values, middle, to)
}

pub proof fn count_splits(values: [Int], from: Int, middle: Int, to: Int, value: Int) {
  require from <= middle <= to
  claim count(values, from, to, value)
    == count(values, from, middle, value) + count(values, middle, to, value)
}

pub proof fn total_is_bounded(values: [Int], from: Int, to: Int, low: Int, high: Int) {
  require from <= to, every at in from..to { low <= item(values, at) <= high }
  claim low * (to - from) <= total(values, from, to) <= high * (to - from)
}

pub proof fn total_moves(after: [Int], before: [Int], from: Int, to: Int, amount: Int) {
  require from <= to, every at in from..to { item(after, at) == item(before, at) + amount }
  claim total(after, from, to) == total(before, from, to) + amount * (to - from)
}

pub proof fn total_is_sum(values: [Int], from: Int, to: Int) {
  require 0 <= from <= to <= values.size
  claim total(values, from, to) == values[from..to].sum()
}

pub proof fn none_counted(values: [Int], from: Int, to: Int, value: Int) {
  require every at in from..to { item(values, at) != value }
  claim count(values, from, to, value) == 0
}

pub proof fn all_counted(values: [Int], from: Int, to: Int, value: Int) {
  require from <= to, every at in from..to { item(values, at) == value }
  claim count(values, from, to, value) == to - from
}

pub proof fn same_counted(after: [Int], before: [Int], from: Int, to: Int, now: Int, was: Int) {
  require every at in from..to { (item(after, at) == now) == (item(before, at) == was) }
  claim count(after, from, to, now) == count(before, from, to, was)
}

// Totals and counts depend only on the items, and not on where they are.
pub proof fn same_items(values: [Int], from: Int, to: Int, other: [Int], offset: Int, value: Int) {
  require every at in from..to { item(other, at + offset) == item(values, at) }
  claim total(other, from + offset, to + offset) == total(values, from, to)
  claim count(other, from + offset, to + offset, value) == count(values, from, to, value)
  decreases to - from

  if from < to { same_items(values, from, to - 1, other, offset, value) }
}

// The list after adding `amount` to each item of a range, one at a time.
pub spec fn added(values: [Int], from: Int, to: Int, amount: Int) -> [Int] {
  opaque

  claim result.size == values.size
  claim every at in 0..values.size {
    result[at] == values[at] + if from <= at < to { amount } else { 0 }
  }

  range_list(0, values.size).map(at => values[at] + if from <= at < to { amount } else { 0 })
}

// Adding to the items `from..to` of a longer range raises its total by that much for each.
pub proof fn total_rises(
  after: [Int],
  before: [Int],
  start: Int,
  end: Int,
  from: Int,
  to: Int,
  amount: Int,
) {
  require start <= from <= to <= end
  require every at in start..end {
    item(after, at) == item(before, at) + if from <= at < to { amount } else { 0 }
  }

  claim total(after, start, end) == total(before, start, end) + amount * (to - from)

  total_moves(after, before, from, to, amount)
}

// If two lists only differ in a range, so do their totals.
pub proof fn total_differs_in(
  after: [Int],
  before: [Int],
  start: Int,
  end: Int,
  from: Int,
  to: Int,
) {
  require start <= from <= to <= end
  require every at in start..end { from <= at < to or item(after, at) == item(before, at) }
  claim total(after, start, end) - total(before, start, end)
    == total(after, from, to) - total(before, from, to)
}

pub proof fn divides_exactly(number: Int, factor: Int) {
  require factor > 0
  claim (number * factor).floor_div(factor) == number
}

// The list after bringing each item of a range within `low..=high`, one at a time.
pub spec fn clamped(values: [Int], from: Int, to: Int, low: Int, high: Int) -> [Int] {
  opaque

  claim result.size == values.size
  claim every at in 0..values.size {
    result[at] == if from <= at < to { min(max(values[at], low), high) } else { values[at] }
  }

  range_list(0, values.size)
    .map(at => if from <= at < to { min(max(values[at], low), high) } else { values[at] })
}

pub proof fn sum_differs_in(after: [Int], before: [Int], from: Int, to: Int) {
  require 0 <= from <= to <= before.size, after.size == before.size
  require every at in 0..before.size { from <= at < to or after[at] == before[at] }
  claim after.sum() - before.sum() == total(after, from, to) - total(before, from, to)

  total_differs_in(after, before, 0, before.size, from, to)
  total_is_sum(after, 0, after.size)
}

// An i128 holds any total, with room to spare.
pub proof fn total_is_small(values: [Int], from: Int, to: Int) {
  require 0 <= from <= to <= values.size <= 1 << 48
  require every at in 0..values.size { Int.min_value() <= values[at] <= Int.max_value() }
  claim -(1 << 111) <= total(values, from, to) <= 1 << 111

  total_is_bounded(values, from, to, Int.min_value(), Int.max_value())
}

// After an update to a range, the sum changes as the range's total does, and an i128 holds both.
pub proof fn sum_follows_range(after: [Int], before: [Int], from: Int, to: Int) {
  require 0 <= from <= to <= before.size <= 1 << 48, after.size == before.size
  require every at in 0..before.size { from <= at < to or after[at] == before[at] }
  require every at in 0..before.size {
    Int.min_value() <= before[at] <= Int.max_value()
      and Int.min_value() <= after[at] <= Int.max_value()
  }

  spec change = total(after, from, to) - total(before, from, to)
  claim after.sum() == before.sum() + change
  claim -(1 << 111) <= after.sum() <= 1 << 111 and -(1 << 112) <= change <= 1 << 112

  sum_differs_in(after, before, from, to)
  total_is_small(after, 0, after.size)
}

// What an add with a cap leaves is all that it added, less what each item spilled.
pub proof fn spill_adds_up(
  after: [Int],
  before: [Int],
  from: Int,
  to: Int,
  amount: Int,
  limit: Int,
) {
  require 0 <= from <= to <= before.size
  require every at in from..to { item(after, at) == min(before[at] + amount, limit) }
  claim total(after, from, to)
    == total(before, from, to)
      + amount * (to - from)
      - before[from..to].sum(value => max(value + amount - limit, 0))
}

// What an add with a floor leaves is all that it added, and what each item was supplied.
pub proof fn supply_adds_up(
  after: [Int],
  before: [Int],
  from: Int,
  to: Int,
  amount: Int,
  limit: Int,
) {
  require 0 <= from <= to <= before.size
  require every at in from..to { item(after, at) == max(before[at] + amount, limit) }
  claim total(after, from, to)
    == total(before, from, to)
      + amount * (to - from)
      + before[from..to].sum(value => max(limit - (value + amount), 0))
}
