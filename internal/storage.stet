// Chooses the width that items are stored at. They're kept in 32 bits, which takes half the memory
// and half the instructions, until one of them doesn't fit. Then all are moved to 64 bits for good.
//
// Every range that's given to a Storage is inside it, and has at least one item.

import ./block { block_size }
import ./tree { Bounds, Tree }

pub type Storage = narrow(Tree<i32>) | wide(Tree<Int>)

// In a larger tree, one item's share of a section would be too fine for an i32.
const max_narrow_size = 1 << 30

pub fn Storage.new(take items: List<Int>) -> Storage {
  if items.size <= max_narrow_size and are_narrow(items) {
    :narrow(Tree.new(narrowed(items)))
  } else {
    :wide(Tree.new(items))
  }
}

fn is_narrow(number: Int) -> Bool { i32.min_value() <= number <= i32.max_value() }

simd fn are_narrow(items: [Int]) -> Bool { items.all(is_narrow) }

// This takes the list so that it's freed before the tree is built, and leaves room for padding.
simd fn narrowed(take items: List<Int>) -> List<i32> {
  var narrow = List<i32>()
  narrow.reserve(items.size.round_up(block_size))
  for item in items { narrow.push(i32(item)) }
  narrow
}

fn Storage.widen(edit self) {
  if self is :narrow(tree) { self = :wide(Tree.new(tree.items(0, tree.size()))) }
}

// Makes sure that any value within the bounds can be stored.
pub fn Storage.make_room(edit self, bounds: Bounds) {
  if not @has_room(bounds) { @widen() }
}

pub fn Storage.has_room(self, bounds: Bounds) -> Bool {
  self is :wide(_) or (is_narrow(bounds.smallest) and is_narrow(bounds.largest))
}

pub inline fn Storage.prefetch(self, from: Size, to: Size) {
  match self {
    :narrow(tree) => tree.prefetch(from, to)
    :wide(tree) => tree.prefetch(from, to)
  }
}

// Adds `amount` to each item in a range. There must be room for what they become.
pub fn Storage.add(edit self, from: Size, to: Size, amount: Int) {
  match edit self {
    :narrow(tree) => tree.add(from, to, amount)
    :wide(tree) => tree.add(from, to, amount)
  }
}

// Clamps each item in a range to `low..=high`, and returns the change in the total.
pub fn Storage.clamp(edit self, from: Size, to: Size, low: Int, high: Int) -> i128 {
  if low > i32.max_value() or high < i32.min_value() { @widen() }
  match edit self {
    // A limit that's past every i32 does no more than the last i32 does.
    :narrow(tree) =>
      tree.clamp(from, to, i32(max(low, i32.min_value())), i32(min(high, i32.max_value())))
    :wide(tree) => tree.clamp(from, to, low, high)
  }
}

pub fn Storage.get(self, position: Size) -> Int {
  match self {
    :narrow(tree) => tree.get(position)
    :wide(tree) => tree.get(position)
  }
}

pub fn Storage.items(self, from: Size, to: Size) -> List<Int> {
  match self {
    :narrow(tree) => tree.items(from, to)
    :wide(tree) => tree.items(from, to)
  }
}

pub fn Storage.sum(self, from: Size, to: Size) -> i128 {
  match self {
    :narrow(tree) => tree.sum(from, to)
    :wide(tree) => tree.sum(from, to)
  }
}

pub fn Storage.extremes(self, from: Size, to: Size) -> Bounds {
  match self {
    :narrow(tree) => tree.extremes(from, to)
    :wide(tree) => tree.extremes(from, to)
  }
}

pub fn Storage.bounds(self, from: Size, to: Size) -> Bounds {
  match self {
    :narrow(tree) => tree.bounds(from, to)
    :wide(tree) => tree.bounds(from, to)
  }
}
