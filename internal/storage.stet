// Chooses the width that items are stored at. They're kept in 32 bits, which takes half the memory
// and half the instructions, until one of them doesn't fit. Then all are moved to 64 bits for good.
//
// Every range that's given to a Storage is inside it, and has at least one item.

import ./bounds { Bounds }
import ./padding { narrowed, refitted }
import ./proofs/answers { have_gained, is_nearest }
import ./proofs/tallies { is_tally }
import ./proofs/values { added, clamped, total }
import ./shape { End }
import ./stretch { Stretch, are_apart }
import ./threshold { Cutoff, Tally }
import ./tree { Tree, values_are_words }
import ./word { fits }

pub type Storage = narrow(Tree<i32>) | wide(Tree<Int>)

// In a larger tree, one item's share of a section would be too fine for an i32.
const max_narrow_size = 1 << 30

pub spec fn Storage.values(self) -> [Int] {
  match self {
    :narrow(tree) => tree.values()
    :wide(tree) => tree.values()
  }
}

pub spec fn Storage.is_valid(self) -> Bool {
  opaque

  claim if result {
    @values().size <= 1 << 48 and every value in @values() { @can_hold(value) }
  } by {
    if self is :narrow(tree) and tree.is_valid() { values_are_words(tree) }
    if self is :wide(tree) and tree.is_valid() { values_are_words(tree) }
  }

  @values().size <= 1 << 48 and match self {
    :narrow(tree) => tree.is_valid()
    :wide(tree) => tree.is_valid()
  }
}

pub spec fn Storage.can_hold(self, number: Int) -> Bool {
  if self is :narrow(_) { fits<i32>(number) } else { fits<Int>(number) }
}

// Whether it's valid, and a range is inside it and has at least one item.
pub spec fn Storage.has(self, from: Int, to: Int) -> Bool {
  @is_valid() and 0 <= from < to <= @values().size
}

pub fn Storage.new(take items: List<Int>) -> Storage {
  claim result.is_valid() and result.values() == items

  if items.size <= max_narrow_size and are_narrow(items) {
    :narrow(Tree.new(narrowed(items)))
  } else {
    :wide(Tree.new(refitted(items)))
  }
}

fn is_narrow(number: Int) -> Bool { i32.min_value() <= number <= i32.max_value() }

simd fn are_narrow(items: [Int]) -> Bool { items.all(is_narrow) }

// Moving to 64 bits keeps every item.
fn Storage.widen(edit self) {
  proved require @is_valid()
  claim @is_valid() and @values() == (old self).values() and self is :wide(_)

  if self is :narrow(tree) { self = :wide(Tree.new(tree.items(0, tree.size()))) }
}

// Makes sure that any value within the bounds can be stored.
pub fn Storage.make_room(edit self, bounds: Bounds) {
  proved require @is_valid()
  claim @is_valid() and @values() == (old self).values() and @has_room(bounds)
  claim self is :wide(_) or identical(self, old self)

  if not @has_room(bounds) { @widen() }
}

pub fn Storage.has_room(self, bounds: Bounds) -> Bool {
  claim result == (@can_hold(bounds.smallest) and @can_hold(bounds.largest))

  self is :wide(_) or (is_narrow(bounds.smallest) and is_narrow(bounds.largest))
}

pub inline fn Storage.prefetch(self, from: Size, to: Size) {
  proved require from < to

  match self {
    :narrow(tree) => tree.prefetch(from, to)
    :wide(tree) => tree.prefetch(from, to)
  }
}

// Adds `amount` to each item in a range. There must be room for what they become.
pub fn Storage.add(edit self, from: Size, to: Size, amount: Int) {
  proved require @has(from, to), every at in from..to { @can_hold(@values()[at] + amount) }
  claim @is_valid() and @values() == added((old self).values(), from, to, amount)
  claim (self is :wide(_)) == (old self is :wide(_))

  match edit self {
    :narrow(tree) => tree.add(from, to, amount)
    :wide(tree) => tree.add(from, to, amount)
  }
}

// Clamps each item in a range to `low..=high`, and returns the change in the total.
pub fn Storage.clamp(edit self, from: Size, to: Size, low: Int, high: Int) -> i128 {
  spec before = (old self).values()
  proved require @has(from, to), low <= high
  claim @is_valid() and @values() == clamped(before, from, to, low, high)
  claim result == total(@values(), from, to) - total(before, from, to)

  if low > i32.max_value() or high < i32.min_value() { @widen() }

  match edit self {
    // A limit that's past every i32 does no more than the last i32 does.
    :narrow(tree) =>
      tree.clamp(from, to, i32(max(low, i32.min_value())), i32(min(high, i32.max_value())))
    :wide(tree) => tree.clamp(from, to, low, high)
  }
}

pub fn Storage.get(self, position: Size) -> Int {
  proved require @has(position, position + 1)
  claim result == @values()[position]

  match self {
    :narrow(tree) => tree.get(position)
    :wide(tree) => tree.get(position)
  }
}

pub fn Storage.items(self, from: Size, to: Size) -> List<Int> {
  proved require @has(from, to)
  claim result == @values()[from..to]

  match self {
    :narrow(tree) => tree.items(from, to)
    :wide(tree) => tree.items(from, to)
  }
}

pub fn Storage.sum(self, from: Size, to: Size) -> i128 {
  proved require @has(from, to)
  claim result == total(@values(), from, to)

  match self {
    :narrow(tree) => tree.sum(from, to)
    :wide(tree) => tree.sum(from, to)
  }
}

pub fn Storage.exact_bounds(self, from: Size, to: Size) -> Bounds {
  proved require @has(from, to)
  claim result.are_extremes(@values(), from, to)

  match self {
    :narrow(tree) => tree.exact_bounds(from, to)
    :wide(tree) => tree.exact_bounds(from, to)
  }
}

pub fn Storage.rough_bounds(self, from: Size, to: Size) -> Bounds {
  proved require @has(from, to)
  claim result.contain(@values(), from, to)

  match self {
    :narrow(tree) => tree.rough_bounds(from, to)
    :wide(tree) => tree.rough_bounds(from, to)
  }
}

pub fn Storage.find(self, from: Size, to: Size, cutoff: Cutoff, end: End) -> Size? {
  proved require @has(from, to)
  claim is_nearest(result, @values(), from, to, cutoff, end)

  match self {
    :narrow(tree) => tree.find(from, to, cutoff, end)
    :wide(tree) => tree.find(from, to, cutoff, end)
  }
}

pub fn Storage.add_stretches(
  self,
  from: Size,
  to: Size,
  cutoff: Cutoff,
  edit found: List<Stretch>,
) {
  proved require @has(from, to), are_apart(found, from)
  claim have_gained(found, old found, @values(), from, to, cutoff)

  match self {
    :narrow(tree) => tree.add_stretches(from, to, cutoff, edit found)
    :wide(tree) => tree.add_stretches(from, to, cutoff, edit found)
  }
}

pub fn Storage.tally(self, from: Size, to: Size, cutoff: Cutoff) -> Tally {
  proved require @has(from, to)
  claim is_tally(result, @values(), from, to, cutoff)

  match self {
    :narrow(tree) => tree.tally(from, to, cutoff)
    :wide(tree) => tree.tally(from, to, cutoff)
  }
}
