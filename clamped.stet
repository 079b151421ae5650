// An array of integers in which whole ranges can be capped, floored, shifted or assigned, while
// their exact totals stay available.
//
// A range is given as `from, to`, and means what `from..to` does in a slice: it leaves out `to`,
// it may be empty, and it's the caller's mistake if it isn't inside the array.

pub module

import ./internal/tree { Tree }

pub type ClampedArray { tree: Tree }

pub fn ClampedArray.new(take items: List<Int>) -> ClampedArray {
  ClampedArray { tree: Tree.new(items) }
}

pub fn ClampedArray.size(self) -> Size { @tree.size() }

// Returns the exact total of a range, which needn't fit in an Int.
pub fn ClampedArray.sum(self, from: Int, to: Int) -> i128 {
  require 0 <= from <= to <= @size()

  if from == to { return 0 }
  @tree.fold(from, to, i128(0), (sum, section) => sum + section.total, (sum, item) => sum + item)
}

// Returns the largest item in a range, or none if the range is empty.
pub fn ClampedArray.max(self, from: Int, to: Int) -> Int? {
  require 0 <= from <= to <= @size()

  if from == to { return none }
  @tree.fold(
    from,
    to,
    Int.min_value(),
    (best, section) => max(best, section.largest),
    (best, item) => max(best, item),
  )
}

// Returns the smallest item in a range, or none if the range is empty.
pub fn ClampedArray.min(self, from: Int, to: Int) -> Int? {
  require 0 <= from <= to <= @size()

  if from == to { return none }
  @tree.fold(
    from,
    to,
    Int.max_value(),
    (best, section) => min(best, section.smallest),
    (best, item) => min(best, item),
  )
}
