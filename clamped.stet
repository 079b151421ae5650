// An array of integers in which whole ranges can be capped, floored, shifted or assigned, while
// their exact totals stay available.
//
// A range is given as `from, to`, and means what `from..to` does in a slice: it leaves out `to`,
// it may be empty, and it's the caller's mistake if it isn't inside the array.

pub module

// No index, sum or conversion in the package can fail, so long as a call meets its `require`.
must not panic

import ./internal/front { Front }
import ./internal/proofs/values { clamped, spill_adds_up, sum_differs_in, supply_adds_up }
import ./internal/stretch
import ./internal/threshold as thresholds

pub type ClampedArray { front: Front, size: Size }
  claim @size == @front.values().size
  claim every pub method { @size() == (old self).size() }

// An add was refused, because `item` plus `amount` doesn't fit in an Int.
pub data Overflow { item: Int, amount: Int }

Overflow is Shown {
  fn text(self) -> Text { "adding {@amount} to {@item} would overflow" }
}

// Which items a question is about: those `:below(level)`, or those `:above(level)`. They're said to
// be past it. An item that equals the level is neither.
pub type Threshold = thresholds.Threshold

// A range, as the `from` and `to` that any call takes.
pub type Stretch = stretch.Stretch

// The `count` of the items that are past a threshold, and the `amount` by which they pass it in
// all.
pub type Tally = thresholds.Tally

// The items, as a plain list. Each call's claims say what it does in terms of these.
pub spec fn ClampedArray.values(self) -> [Int] { @front.values() }

// Whether a number is in the range of an Int.
pub spec fn is_an_int(number: Int) -> Bool { Int.min_value() <= number <= Int.max_value() }

pub fn ClampedArray.new(take items: List<Int>) -> ClampedArray {
  claim terminates
  claim result.values() == items

  size = items.size
  ClampedArray { front: Front.new(items), size }
}

pub fn ClampedArray.size(self) -> Size {
  claim result == @values().size

  @size
}

// Adds `amount`, which may be negative, to each item in a range. If any of them would overflow,
// it fails and changes nothing.
pub fn ClampedArray.add(edit self, from: Int, to: Int, amount: Int) fails Overflow {
  spec before = (old self).values()
  require 0 <= from <= to <= @size()
  claim terminates
  claim fails == any at in from..to { not is_an_int(before[at] + amount) }
  claim if fails { identical(self, old self) }
  claim if fails refusal {
    refusal.amount == amount
      and not is_an_int(refusal.item + amount)
      and any at in from..to { before[at] == refusal.item }
  }

  claim if succeeds {
    every at in 0..@size() {
      @values()[at] == if from <= at < to { before[at] + amount } else { before[at] }
    }
  }

  if from == to { return }
  if @front.add(from, to, amount) is :no_room(extremes) {
    fail Overflow { item: if amount > 0 { extremes.largest } else { extremes.smallest }, amount }
  }
}

// Sets each item in a range to `value`.
pub fn ClampedArray.assign(edit self, from: Int, to: Int, value: Int) {
  spec before = (old self).values()
  require 0 <= from <= to <= @size()
  claim terminates
  claim every at in 0..@size() {
    @values()[at] == if from <= at < to { value } else { before[at] }
  }

  _ = @clamp(from, to, value, value)
}

// Lowers each item in a range that's above `limit` to it. Returns how much that removed in all.
pub fn ClampedArray.cap(edit self, from: Int, to: Int, limit: Int) -> i128 {
  spec before = (old self).values()
  require 0 <= from <= to <= @size()
  claim terminates
  claim every at in 0..@size() {
    @values()[at] == if from <= at < to and before[at] > limit { limit } else { before[at] }
  }

  claim result == before.sum() - @values().sum()
  claim result == (old self).total() - @total()

  -@clamp(from, to, Int.min_value(), limit)
}

// Raises each item in a range that's below `limit` to it. Returns how much that supplied in all.
pub fn ClampedArray.floor(edit self, from: Int, to: Int, limit: Int) -> i128 {
  spec before = (old self).values()
  require 0 <= from <= to <= @size()
  claim terminates
  claim every at in 0..@size() {
    @values()[at] == if from <= at < to and before[at] < limit { limit } else { before[at] }
  }

  claim result == @values().sum() - before.sum()
  claim result == @total() - (old self).total()

  @clamp(from, to, limit, Int.max_value())
}

// Adds `amount` to each item in a range, but leaves none above `limit`. Returns how much spilled
// over it in all. A sum that's too large for an Int spills like any other. If one is too small, it
// fails and changes nothing.
pub fn ClampedArray.add_with_cap(edit self, from: Int, to: Int, amount: Int, limit: Int) -> i128
    fails Overflow {
  spec before = (old self).values()
  require 0 <= from <= to <= @size()
  claim terminates
  claim fails == any at in from..to { not is_an_int(min(before[at] + amount, limit)) }
  claim if fails { identical(self, old self) }
  claim if fails refusal {
    refusal.amount == amount
      and not is_an_int(min(refusal.item + amount, limit))
      and any at in from..to { before[at] == refusal.item }
  }

  claim if succeeds {
    every at in 0..@size() {
      @values()[at] == if from <= at < to { min(before[at] + amount, limit) } else { before[at] }
    }
  }

  claim if succeeds {
    result == before[from..to].sum(value => max(value + amount - limit, 0))
  } by {
    prove @total() == (old self).total() + amount * (to - from) - result
    sum_differs_in(@values(), before, from, to)
    spill_adds_up(@values(), before, from, to, amount, limit)
  }

  // No tank is left overfull, and the books balance.
  claim if succeeds {
    result >= 0 and every at in from..to { @values()[at] <= limit }
  }

  claim if succeeds {
    @total() == (old self).total() + amount * (to - from) - result
  }

  if from == to { return 0 }

  // A cap only rescues a sum that's too large, and that takes a positive amount. With any other, a
  // sum that doesn't fit is too small, cap or no cap. A plain add then does what's needed: it moves
  // the items to 64 bits, or fails before anything has been capped.
  if amount <= 0 {
    @add(from, to, amount)
  } else if @front.add_if_room(from, to, amount) is :no_room(extremes) {
    // A sum is too large to store, though what's left of it may not be. So the cap goes first, to
    // the level that the add takes to the limit. If that's below every item, they all reach it.
    level = i128(limit) - amount
    if level < extremes.smallest {
      return i128(amount) * (to - from) - @clamp(from, to, limit, limit)
    }

    spilled = @cap(from, to, Int(level))
    @add(from, to, amount)
    return spilled
  }

  @cap(from, to, limit)
}

// Adds `amount` to each item in a range, but leaves none below `limit`. Returns how much that
// supplied in all. A sum that's too small for an Int is raised like any other. If one is too large,
// it fails and changes nothing.
pub fn ClampedArray.add_with_floor(edit self, from: Int, to: Int, amount: Int, limit: Int) -> i128
    fails Overflow {
  spec before = (old self).values()
  require 0 <= from <= to <= @size()
  claim terminates
  claim fails == any at in from..to { not is_an_int(max(before[at] + amount, limit)) }
  claim if fails { identical(self, old self) }
  claim if fails refusal {
    refusal.amount == amount
      and not is_an_int(max(refusal.item + amount, limit))
      and any at in from..to { before[at] == refusal.item }
  }

  claim if succeeds {
    every at in 0..@size() {
      @values()[at] == if from <= at < to { max(before[at] + amount, limit) } else { before[at] }
    }
  }

  claim if succeeds {
    result == before[from..to].sum(value => max(limit - (value + amount), 0))
  } by {
    prove @total() == (old self).total() + amount * (to - from) + result
    sum_differs_in(@values(), before, from, to)
    supply_adds_up(@values(), before, from, to, amount, limit)
  }

  // No tank is left short, and the books balance.
  claim if succeeds {
    result >= 0 and every at in from..to { @values()[at] >= limit }
  }

  claim if succeeds {
    @total() == (old self).total() + amount * (to - from) + result
  }

  if from == to { return 0 }

  // A floor only rescues a sum that's too small, and that takes a negative amount. With any other,
  // a plain add does what's needed, as in `add_with_cap`.
  if amount >= 0 {
    @add(from, to, amount)
  } else if @front.add_if_room(from, to, amount) is :no_room(extremes) {
    // A sum is too small to store, so the floor goes first, as a cap does in `add_with_cap`.
    level = i128(limit) - amount
    if level > extremes.largest {
      return @clamp(from, to, limit, limit) - i128(amount) * (to - from)
    }

    supplied = @floor(from, to, Int(level))
    @add(from, to, amount)
    return supplied
  }

  @floor(from, to, limit)
}

// Brings each item in a range within `low..=high`, and returns the change in the total.
inline fn ClampedArray.clamp(edit self, from: Size, to: Size, low: Int, high: Int) -> i128 {
  spec before = (old self).values()
  proved require from <= to <= @size, low <= high
  claim @values() == clamped(before, from, to, low, high)
    and result == @total() - (old self).total()
  claim -(1 << 112) <= result <= 1 << 112

  if from == to { 0 } else { @front.clamp(from, to, low, high) }
}

// Returns the exact total of the whole array, in constant time.
pub fn ClampedArray.total(self) -> i128 {
  claim result == @values().sum()

  @front.total
}

// Returns the item at `index`, or none if that's outside the array.
pub fn ClampedArray.get(self, index: Int) -> Int? {
  claim terminates
  claim result == @values().get(index)

  if 0 <= index < @size() { @front.get(index) } else { none }
}

// Returns a copy of the items in a range.
pub fn ClampedArray.items(self, from: Int, to: Int) -> List<Int> {
  require 0 <= from <= to <= @size()
  claim terminates
  claim result == @values()[from..to]

  if from == to { [] } else { @front.items(from, to) }
}

// Returns the exact total of a range, which needn't fit in an Int.
pub fn ClampedArray.sum(self, from: Int, to: Int) -> i128 {
  require 0 <= from <= to <= @size()
  claim terminates
  claim result == @values()[from..to].sum()

  if from == to { return 0 }
  @front.sum(from, to)
}

// Returns the largest item in a range, or none if the range is empty.
pub fn ClampedArray.max(self, from: Int, to: Int) -> Int? {
  require 0 <= from <= to <= @size()
  claim terminates
  claim (result is none) == (from == to)
  claim if result is some(largest) {
    (any at in from..to { @values()[at] == largest })
      and every at in from..to { @values()[at] <= largest }
  }

  if from == to { none } else { @front.exact_bounds(from, to).largest }
}

// Returns the smallest item in a range, or none if the range is empty.
pub fn ClampedArray.min(self, from: Int, to: Int) -> Int? {
  require 0 <= from <= to <= @size()
  claim terminates
  claim (result is none) == (from == to)
  claim if result is some(smallest) {
    (any at in from..to { @values()[at] == smallest })
      and every at in from..to { @values()[at] >= smallest }
  }

  if from == to { none } else { @front.exact_bounds(from, to).smallest }
}

// Returns the position of the first item in a range that's past a threshold, if there is one.
pub fn ClampedArray.find_first(self, from: Int, to: Int, threshold: Threshold) -> Size? {
  require 0 <= from <= to <= @size()
  claim terminates
  claim if result is some(found) {
    from <= found < to
      and threshold.has(@values()[found])
      and every at in from..found { not threshold.has(@values()[at]) }
  } else {
    every at in from..to { not threshold.has(@values()[at]) }
  }

  if from == to { none } else { @front.find(from, to, threshold, :start) }
}

// Returns the position of the last item in a range that's past a threshold, if there is one.
pub fn ClampedArray.find_last(self, from: Int, to: Int, threshold: Threshold) -> Size? {
  require 0 <= from <= to <= @size()
  claim terminates
  claim if result is some(found) {
    from <= found < to
      and threshold.has(@values()[found])
      and every at in found + 1..to { not threshold.has(@values()[at]) }
  } else {
    every at in from..to { not threshold.has(@values()[at]) }
  }

  if from == to { none } else { @front.find(from, to, threshold, :finish) }
}

// Returns the position of a range's largest item, or none if the range is empty. On a tie, it's the
// first.
pub fn ClampedArray.find_max(self, from: Int, to: Int) -> Size? {
  require 0 <= from <= to <= @size()
  claim terminates
  claim (result is none) == (from == to)
  claim if result is some(found) {
    from <= found < to
      and (every at in from..found { @values()[at] < @values()[found] })
      and every at in found..to { @values()[at] <= @values()[found] }
  }

  largest = try @max(from, to)

  // If there's no level below the largest item, all of them are equal.
  if largest == Int.min_value() { from } else { @find_first(from, to, :above(largest - 1)) }
}

// Returns the position of a range's smallest item, or none if the range is empty. On a tie, it's
// the first.
pub fn ClampedArray.find_min(self, from: Int, to: Int) -> Size? {
  require 0 <= from <= to <= @size()
  claim terminates
  claim (result is none) == (from == to)
  claim if result is some(found) {
    from <= found < to
      and (every at in from..found { @values()[at] > @values()[found] })
      and every at in found..to { @values()[at] >= @values()[found] }
  }

  smallest = try @min(from, to)
  if smallest == Int.max_value() { from } else { @find_first(from, to, :below(smallest + 1)) }
}

// Returns every unbroken run of a range's items that are past a threshold, in order. Each is as
// long as it can be inside the range, so none is empty and no two touch.
pub fn ClampedArray.stretches(self, from: Int, to: Int, threshold: Threshold) -> List<Stretch> {
  require 0 <= from <= to <= @size()
  claim terminates
  claim every run in result { from <= run.from < run.to <= to } by {
    prove stretch.covers(result, run.from) and stretch.covers(result, run.to - 1)
  }

  claim every k in 1..result.size { result[k - 1].to < result[k].from }
  claim every at in from..to {
    threshold.has(@values()[at]) == any run in result { run.from <= at < run.to }
  }

  if from == to { [] } else { @front.stretches(from, to, threshold) }
}

// Counts a range's items that are past a threshold, and adds up how far past it they are. That
// amount is what a floor to the level would supply, or a cap would remove. Where many different
// values are mixed on both sides of the level, it may have to visit them all.
pub fn ClampedArray.tally(self, from: Int, to: Int, threshold: Threshold) -> Tally {
  require 0 <= from <= to <= @size()
  claim terminates
  claim result.count == @values()[from..to].count(value => threshold.has(value))
  claim result.amount == @values()[from..to].sum(value => threshold.excess(value))

  if from == to { thresholds.empty_tally } else { @front.tally(from, to, threshold) }
}
