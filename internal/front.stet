// Holds the latest add back from the tree until the next update needs it there. That saves time in
// two ways. The memory that the add will change is fetched in the meantime, and a cap or a floor
// that follows it can usually tell, from the bounds that it noted, that there's nothing to do.
//
// Queries allow for the held add as they read. Every range that's given to a Front is inside it,
// and has at least one item.

import ./storage { Storage }
import ./tree { Bounds }

pub type Front { storage: Storage, held: Add }

// An add that's known to fit. Once it's made, the items of its range are within `bounds`.
data Add { from: Size, to: Size, amount: Int, bounds: Bounds }

const no_add = Add { from: 0, to: 0, amount: 0, bounds: Bounds { smallest: 0, largest: 0 } }

pub fn Front.new(take items: List<Int>) -> Front {
  Front { storage: Storage.new(items), held: no_add }
}

// Passes the held add on to the tree, and holds `next` in its place.
inline fn Front.hold(edit self, next: Add) {
  if @held.from < @held.to { @storage.add(@held.from, @held.to, @held.amount) }
  @held = next
}

// Adds `amount` to each item in a range. If that would overflow, it changes nothing, and returns an
// item that has no room.
pub fn Front.add(edit self, from: Size, to: Size, amount: Int) -> Int? {
  claim if result is not none { identical(self, old self) }

  @storage.prefetch(from, to)

  // If the rough bounds have room, as they nearly always do, there's no need to search the range.
  if @rough_bounds_after(from, to, amount) is some(bounds) and @storage.has_room(bounds) {
    @hold(Add { from, to, amount, bounds })
    return none
  }

  extremes = @extremes(from, to)
  bounds = moved(extremes, amount)
    else return if amount > 0 { extremes.largest } else { extremes.smallest }
  @storage.make_room(bounds)
  @hold(Add { from, to, amount, bounds })
  none
}

// Returns bounds that a range would be within after an add, or none if they're past an Int's.
inline fn Front.rough_bounds_after(self, from: Size, to: Size, amount: Int) -> Bounds? {
  stored = @storage.bounds(from, to)
  held = if (from < @held.to) & (@held.from < to) { @held.amount } else { 0 }
  moved(joined(stored, try moved(stored, held)), amount)
}

fn moved(bounds: Bounds, amount: Int) -> Bounds? {
  Bounds {
    smallest: try bounds.smallest.checked_add(amount),
    largest: try bounds.largest.checked_add(amount),
  }
}

// Clamps each item in a range to `low..=high`, and returns the change in the total.
pub inline fn Front.clamp(edit self, from: Size, to: Size, low: Int, high: Int) -> i128 {
  if @held.from <= from and to <= @held.to {
    if low <= @held.bounds.smallest and @held.bounds.largest <= high { return 0 }
  } else {
    @storage.prefetch(from, to)
  }

  @hold(no_add)
  @storage.clamp(from, to, low, high)
}

// The part of a range that the held add covers, which may be empty.
fn Front.overlap(self, from: Size, to: Size) -> (Size, Size) {
  (min(max(@held.from, from), to), min(max(@held.to, from), to))
}

pub fn Front.get(self, position: Size) -> Int {
  @storage.get(position)
    + if (@held.from <= position) & (position < @held.to) { @held.amount } else { 0 }
}

pub fn Front.items(self, from: Size, to: Size) -> List<Int> {
  var items = @storage.items(from, to)
  (start, end) = @overlap(from, to)
  for edit item in items[start - from..end - from] { item += @held.amount }
  items
}

pub fn Front.sum(self, from: Size, to: Size) -> i128 {
  (start, end) = @overlap(from, to)
  @storage.sum(from, to) + i128(@held.amount) * (end - start)
}

pub fn Front.extremes(self, from: Size, to: Size) -> Bounds {
  (start, end) = @overlap(from, to)
  if start == end { return @storage.extremes(from, to) }

  inside = @storage.extremes(start, end)
  var extremes = Bounds {
    smallest: inside.smallest + @held.amount,
    largest: inside.largest + @held.amount,
  }

  if from < start { extremes = joined(extremes, @storage.extremes(from, start)) }
  if end < to { extremes = joined(extremes, @storage.extremes(end, to)) }
  extremes
}

fn joined(a: Bounds, b: Bounds) -> Bounds {
  Bounds { smallest: min(a.smallest, b.smallest), largest: max(a.largest, b.largest) }
}
