// An array of integers in which whole ranges can be capped, floored, shifted or assigned, while
// their exact totals stay available.
//
// A range is given as `from, to`, and means what `from..to` does in a slice: it leaves out `to`,
// it may be empty, and it's the caller's mistake if it isn't inside the array.

pub module

import ./internal/tree { Tree }

pub type ClampedArray { tree: Tree }
  claim every pub method { @size() == (old self).size() }

// An add was refused, because `item` plus `amount` doesn't fit in an Int.
pub data Overflow { item: Int, amount: Int }

Overflow is Shown {
  fn text(self) -> Text { "adding {@amount} to {@item} would overflow" }
}

pub fn ClampedArray.new(take items: List<Int>) -> ClampedArray {
  ClampedArray { tree: Tree.new(items) }
}

pub fn ClampedArray.size(self) -> Size { @tree.size() }

// Adds `amount`, which may be negative, to each item in a range. If any of them would overflow,
// it fails and changes nothing.
pub fn ClampedArray.add(edit self, from: Int, to: Int, amount: Int) fails Overflow {
  require 0 <= from <= to <= @size()
  claim if fails { identical(self, old self) }

  if from == to { return }
  if @overflowing_item(from, to, amount) is some(item) { fail Overflow { item, amount } }
  @tree.update(from, to, :add(amount))
}

fn ClampedArray.overflowing_item(self, from: Int, to: Int, amount: Int) -> Int? {
  require 0 <= from < to <= @size()

  // If the whole array has room, as it nearly always does, there's no need to search the range.
  whole = @tree.summary()
  if fits(whole.largest, amount) and fits(whole.smallest, amount) { return none }

  item = try if amount > 0 { @max(from, to) } else { @min(from, to) }
  if fits(item, amount) { none } else { item }
}

fn fits(item: Int, amount: Int) -> Bool { item.checked_add(amount) is not none }

// Sets each item in a range to `value`.
pub fn ClampedArray.assign(edit self, from: Int, to: Int, value: Int) {
  require 0 <= from <= to <= @size()

  if from < to { @tree.update(from, to, :assign(value)) }
}

// Lowers each item in a range that's above `limit` to it. Returns how much that removed in all.
pub fn ClampedArray.cap(edit self, from: Int, to: Int, limit: Int) -> i128 {
  require 0 <= from <= to <= @size()
  claim result == (old self).total() - @total()

  before = @total()
  if from < to { @tree.update(from, to, :cap(limit)) }
  before - @total()
}

// Raises each item in a range that's below `limit` to it. Returns how much that supplied in all.
pub fn ClampedArray.floor(edit self, from: Int, to: Int, limit: Int) -> i128 {
  require 0 <= from <= to <= @size()
  claim result == @total() - (old self).total()

  before = @total()
  if from < to { @tree.update(from, to, :floor(limit)) }
  @total() - before
}

// Returns the exact total of the whole array, in constant time.
pub fn ClampedArray.total(self) -> i128 {
  if @size() == 0 { 0 } else { @tree.summary().total }
}

// Returns the item at `index`, or none if that's outside the array.
pub fn ClampedArray.get(self, index: Int) -> Int? {
  if 0 <= index < @size() { @max(index, index + 1) } else { none }
}

// Returns a copy of the items in a range.
pub fn ClampedArray.items(self, from: Int, to: Int) -> List<Int> {
  require 0 <= from <= to <= @size()

  var items = List<Int>()
  items.reserve(to - from)
  if from < to { @tree.copy_to(from, to, edit items) }
  items
}

// Returns the exact total of a range, which needn't fit in an Int.
pub fn ClampedArray.sum(self, from: Int, to: Int) -> i128 {
  require 0 <= from <= to <= @size()

  if from == to { return 0 }
  @tree.fold(from, to, i128(0), (sum, section) => sum + section.total, (sum, item) => sum + item)
}

// Returns the largest item in a range, or none if the range is empty.
pub fn ClampedArray.max(self, from: Int, to: Int) -> Int? {
  require 0 <= from <= to <= @size()

  if from == to { return none }
  @tree.fold(
    from,
    to,
    Int.min_value(),
    (best, section) => max(best, section.largest),
    (best, item) => max(best, item),
  )
}

// Returns the smallest item in a range, or none if the range is empty.
pub fn ClampedArray.min(self, from: Int, to: Int) -> Int? {
  require 0 <= from <= to <= @size()

  if from == to { return none }
  @tree.fold(
    from,
    to,
    Int.max_value(),
    (best, section) => min(best, section.smallest),
    (best, item) => min(best, item),
  )
}
