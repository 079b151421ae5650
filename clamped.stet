// An array of integers in which whole ranges can be capped, floored, shifted or assigned, while
// their exact totals stay available.
//
// A range is given as `from, to`, and means what `from..to` does in a slice: it leaves out `to`,
// it may be empty, and it's the caller's mistake if it isn't inside the array.

pub module

import ./internal/front { Front }

pub type ClampedArray { front: Front, size: Size, total: i128 }
  claim every pub method { @size() == (old self).size() }

// An add was refused, because `item` plus `amount` doesn't fit in an Int.
pub data Overflow { item: Int, amount: Int }

Overflow is Shown {
  fn text(self) -> Text { "adding {@amount} to {@item} would overflow" }
}

pub fn ClampedArray.new(take items: List<Int>) -> ClampedArray {
  size = items.size
  front = Front.new(items)
  total = if size == 0 { 0 } else { front.sum(0, size) }
  ClampedArray { front, size, total }
}

pub fn ClampedArray.size(self) -> Size { @size }

// Adds `amount`, which may be negative, to each item in a range. If any of them would overflow,
// it fails and changes nothing.
pub fn ClampedArray.add(edit self, from: Int, to: Int, amount: Int) fails Overflow {
  require 0 <= from <= to <= @size()
  claim if fails { identical(self, old self) }

  if from == to { return }
  if @front.add(from, to, amount) is some(item) { fail Overflow { item, amount } }
  @total += i128(amount) * (to - from)
}

// Sets each item in a range to `value`.
pub fn ClampedArray.assign(edit self, from: Int, to: Int, value: Int) {
  require 0 <= from <= to <= @size()

  if from < to { @total += @front.clamp(from, to, value, value) }
}

// Lowers each item in a range that's above `limit` to it. Returns how much that removed in all.
pub fn ClampedArray.cap(edit self, from: Int, to: Int, limit: Int) -> i128 {
  require 0 <= from <= to <= @size()
  claim result == (old self).total() - @total()

  before = @total()
  if from < to { @total += @front.clamp(from, to, Int.min_value(), limit) }
  before - @total()
}

// Raises each item in a range that's below `limit` to it. Returns how much that supplied in all.
pub fn ClampedArray.floor(edit self, from: Int, to: Int, limit: Int) -> i128 {
  require 0 <= from <= to <= @size()
  claim result == @total() - (old self).total()

  before = @total()
  if from < to { @total += @front.clamp(from, to, limit, Int.max_value()) }
  @total() - before
}

// Returns the exact total of the whole array, in constant time.
pub fn ClampedArray.total(self) -> i128 { @total }

// Returns the item at `index`, or none if that's outside the array.
pub fn ClampedArray.get(self, index: Int) -> Int? {
  if 0 <= index < @size() { @front.get(index) } else { none }
}

// Returns a copy of the items in a range.
pub fn ClampedArray.items(self, from: Int, to: Int) -> List<Int> {
  require 0 <= from <= to <= @size()

  if from == to { [] } else { @front.items(from, to) }
}

// Returns the exact total of a range, which needn't fit in an Int.
pub fn ClampedArray.sum(self, from: Int, to: Int) -> i128 {
  require 0 <= from <= to <= @size()

  if from == to { return 0 }
  @front.sum(from, to)
}

// Returns the largest item in a range, or none if the range is empty.
pub fn ClampedArray.max(self, from: Int, to: Int) -> Int? {
  require 0 <= from <= to <= @size()

  if from == to { none } else { @front.extremes(from, to).largest }
}

// Returns the smallest item in a range, or none if the range is empty.
pub fn ClampedArray.min(self, from: Int, to: Int) -> Int? {
  require 0 <= from <= to <= @size()

  if from == to { none } else { @front.extremes(from, to).smallest }
}
