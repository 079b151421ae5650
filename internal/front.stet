// Holds the latest add back from the tree until the next update needs it there. That saves time in
// two ways. The memory that the add will change is fetched in the meantime, and a cap or a floor
// that follows it can usually tell, from the bounds that it noted, that there's nothing to do.
//
// Queries allow for the held add as they read, and so does the total that's kept here. Every range
// that's given to a Front is inside it, and has at least one item.

import ./bounds { Bounds }
import ./proofs/answers { have_gained, is_nearest, none_past }
import ./proofs/tallies { is_tally, same_tally, tally_splits }
import ./proofs/values {
  added, clamped, item, sum_follows_range, total, total_is_small, total_rises,
}
import ./shape { End }
import ./storage { Storage }
import ./stretch { Stretch }
import ./threshold { Cutoff, Tally, Threshold, cutoff_for, empty_tally, plus }
import ./word { fits }

pub type Front { storage: Storage, held: Add, pub readonly total: i128 }
  claim @storage.is_valid() and @held.from <= @held.to <= @storage.values().size
  claim @storage.has_room(@held.bounds)
  claim every at in @held.from..@held.to { @held.bounds.has(@storage.values()[at] + @held.amount) }
  claim @total == @values().sum()

// An add that's known to fit. Once it's made, the items of its range are within `bounds`.
data Add { from: Size, to: Size, amount: Int, bounds: Bounds }

const no_add = Add { from: 0, to: 0, amount: 0, bounds: Bounds { smallest: 0, largest: 0 } }

// How an add went. One that had no room changed nothing, and gives the extremes of its range.
pub type Outcome = made | no_room(Bounds)

// The true items, which are the stored ones with the held add made.
pub spec fn Front.values(self) -> [Int] {
  claim result.size <= 1 << 48 and every at in 0..result.size { fits<Int>(result[at]) }

  added(@storage.values(), @held.from, @held.to, @held.amount)
}

pub fn Front.new(take items: List<Int>) -> Front {
  claim result.values() == items

  size = items.size
  storage = Storage.new(items)
  sum = if size == 0 { 0 } else { storage.sum(0, size) }
  Front { storage, held: no_add, total: sum }
}

// Passes the held add on to the tree, and holds `next` in its place. The total includes it at once.
inline fn Front.hold(edit self, next: Add) {
  spec before = (old self).values()
  proved require next.from <= next.to <= before.size, @storage.has_room(next.bounds)
  proved require every at in next.from..next.to { next.bounds.has(before[at] + next.amount) }
  claim @storage.values() == before and @held == next
  claim @total == old @total + next.amount * (next.to - next.from)

  if @held.from < @held.to { @storage.add(@held.from, @held.to, @held.amount) }
  @held = next
  spec after = added(before, next.from, next.to, next.amount)
  proof total_rises(after, before, next.from, next.to, next.from, next.to, next.amount)
  proof sum_follows_range(after, before, next.from, next.to)
  @total += i128(next.amount) * (next.to - next.from)
}

// Adds `amount` to each item in a range, if the sums fit in an Int. That may move the items to 64
// bits.
pub fn Front.add(edit self, from: Size, to: Size, amount: Int) -> Outcome {
  spec before = (old self).values()
  proved require from < to <= before.size
  claim if result is :no_room(extremes) {
    identical(self, old self)
      and extremes.are_extremes(before, from, to)
      and not (fits<Int>(extremes.smallest + amount) and fits<Int>(extremes.largest + amount))
  } else {
    @values() == added(before, from, to, amount)
      and @total == old @total + amount * (to - from)
      and every at in from..to { fits<Int>(before[at] + amount) }
  }

  if @add_if_room(from, to, amount) is :no_room(extremes) {
    bounds = extremes.moved(amount) else return :no_room(extremes)
    @storage.make_room(bounds)
    @hold(Add { from, to, amount, bounds })
  }

  :made
}

// Adds `amount` to each item in a range, if the sums fit at the width that items are stored at.
pub inline fn Front.add_if_room(edit self, from: Size, to: Size, amount: Int) -> Outcome {
  spec before = (old self).values()
  proved require from < to <= before.size
  claim if result is :no_room(extremes) {
    identical(self, old self) and extremes.are_extremes(before, from, to)
  } else {
    @values() == added(before, from, to, amount)
      and @total == old @total + amount * (to - from)
      and every at in from..to { fits<Int>(before[at] + amount) }
  }

  @storage.prefetch(from, to)

  // If the rough bounds have room, as they nearly always do, there's no need to search the range.
  if @rough_bounds_after(from, to, amount) is some(bounds) and @storage.has_room(bounds) {
    @hold(Add { from, to, amount, bounds })
    return :made
  }

  extremes = @exact_bounds(from, to)
  bounds = extremes.moved(amount) else return :no_room(extremes)
  if not @storage.has_room(bounds) { return :no_room(extremes) }
  @hold(Add { from, to, amount, bounds })
  :made
}

// Returns bounds that a range would be within after an add, or none if they're past an Int's.
inline fn Front.rough_bounds_after(self, from: Size, to: Size, amount: Int) -> Bounds? {
  proved require from < to <= @values().size
  claim if result is some(bounds) {
    every at in from..to { bounds.has(@values()[at] + amount) }
  }

  stored = @storage.rough_bounds(from, to)

  held = if (from < @held.to) & (@held.from < to) { @held.amount } else { 0 }
  stored.joined(try stored.moved(held)).moved(amount)
}

// Clamps each item in a range to `low..=high`, and returns the change in the total.
pub inline fn Front.clamp(edit self, from: Size, to: Size, low: Int, high: Int) -> i128 {
  spec before = (old self).values()
  proved require from < to <= before.size, low <= high
  claim @values() == clamped(before, from, to, low, high)
  claim result == total(@values(), from, to) - total(before, from, to)
  claim result == @total - old @total and -(1 << 112) <= result <= 1 << 112

  if @held.from <= from and to <= @held.to {
    if low <= @held.bounds.smallest and @held.bounds.largest <= high { return 0 }
  } else {
    @storage.prefetch(from, to)
  }

  @hold(no_add)
  change = @storage.clamp(from, to, low, high)
  proof sum_follows_range(@storage.values(), before, from, to)
  @total += change
  change
}

// The part of a range that the held add covers, which may be empty.
fn Front.overlap(self, from: Size, to: Size) -> (Size, Size) {
  (min(max(@held.from, from), to), min(max(@held.to, from), to))
}

pub fn Front.get(self, position: Size) -> Int {
  proved require position < @values().size
  claim result == @values()[position]

  @storage.get(position)
    + if (@held.from <= position) & (position < @held.to) { @held.amount } else { 0 }
}

pub fn Front.items(self, from: Size, to: Size) -> List<Int> {
  proved require from < to <= @values().size
  claim result == @values()[from..to]

  var items = @storage.items(from, to)
  (start, end) = @overlap(from, to)
  for edit number in items[start - from..end - from] { number += @held.amount }
  items
}

pub fn Front.sum(self, from: Size, to: Size) -> i128 {
  proved require from < to <= @values().size
  claim result == total(@values(), from, to)

  (start, end) = @overlap(from, to)
  proof total_rises(@values(), @storage.values(), from, to, start, end, @held.amount)
  proof total_is_small(@values(), from, to)
  @storage.sum(from, to) + i128(@held.amount) * (end - start)
}

pub fn Front.exact_bounds(self, from: Size, to: Size) -> Bounds {
  proved require from < to <= @values().size
  claim result.are_extremes(@values(), from, to)

  (start, end) = @overlap(from, to)

  if start == end { return @storage.exact_bounds(from, to) }

  inside = @storage.exact_bounds(start, end)
  var extremes = Bounds {
    smallest: inside.smallest + @held.amount,
    largest: inside.largest + @held.amount,
  }

  if from < start {
    extremes = extremes.joined(@storage.exact_bounds(from, start))
  }

  if end < to { extremes = extremes.joined(@storage.exact_bounds(end, to)) }
  extremes
}

// A part of a question's range, which may be empty, and the cutoff for the items stored there.
data Piece { from: Size, to: Size, cutoff: Cutoff }

// Whether each item stored in a piece is as far past its cutoff as the true item is past this one.
spec fn Front.stands_for(self, piece: Piece, cutoff: Cutoff) -> Bool {
  every at in piece.from..piece.to {
    piece.cutoff.excess(item(@storage.values(), at)) == cutoff.excess(item(@values(), at))
  }
}

// Splits a range into the parts before the held add, under it and after it.
fn Front.pieces(self, from: Size, to: Size, threshold: Threshold) -> [Piece; 3] {
  proved require from < to <= @values().size
  claim result[0].from == from and result[0].to == result[1].from
  claim result[1].to == result[2].from and result[2].to == to
  claim every piece in result {
    from <= piece.from <= piece.to <= to and @stands_for(piece, cutoff_for(threshold, 0))
  }

  (start, end) = @overlap(from, to)
  [
    Piece { from, to: start, cutoff: cutoff_for(threshold, 0) },
    Piece { from: start, to: end, cutoff: cutoff_for(threshold, @held.amount) },
    Piece { from: end, to, cutoff: cutoff_for(threshold, 0) },
  ]
}

// Returns the position of the item past a threshold that's nearest to one end of a range.
pub fn Front.find(self, from: Size, to: Size, threshold: Threshold, end: End) -> Size? {
  spec cutoff = cutoff_for(threshold, 0)
  proved require from < to <= @values().size
  claim is_nearest(result, @values(), from, to, cutoff, end)

  pieces = @pieces(from, to, threshold)
  for turn in 0..3 {
    invariant every k in 0..3 {
      (if end is :start { k >= turn } else { k <= 2 - turn })
        or none_past(@values(), pieces[k].from, pieces[k].to, cutoff)
    }

    piece = pieces[if end is :start { turn } else { 2 - turn }]
    if piece.from == piece.to { continue }
    if @storage.find(piece.from, piece.to, piece.cutoff, end) is some(found) { return found }
  }

  none
}

pub fn Front.stretches(self, from: Size, to: Size, threshold: Threshold) -> List<Stretch> {
  spec cutoff = cutoff_for(threshold, 0)
  proved require from < to <= @values().size
  claim have_gained(result, [], @values(), from, to, cutoff)

  var found = List<Stretch>()
  pieces = @pieces(from, to, threshold)
  for k, piece in pieces {
    invariant have_gained(
      found,
      [],
      @values(),
      from,
      if k < 3 { pieces[k].from } else { to },
      cutoff,
    )

    if piece.from < piece.to {
      @storage.add_stretches(piece.from, piece.to, piece.cutoff, edit found)
    }
  }

  found
}

pub fn Front.tally(self, from: Size, to: Size, threshold: Threshold) -> Tally {
  spec cutoff = cutoff_for(threshold, 0)
  proved require from < to <= @values().size
  claim is_tally(result, @values(), from, to, cutoff)

  var tally = empty_tally
  pieces = @pieces(from, to, threshold)
  for k, piece in pieces {
    invariant is_tally(tally, @values(), from, if k < 3 { pieces[k].from } else { to }, cutoff)

    proof same_tally(@values(), cutoff, @storage.values(), piece.cutoff, piece.from, piece.to)
    if piece.from < piece.to {
      tally = plus(tally, @storage.tally(piece.from, piece.to, piece.cutoff))
    }
  }

  tally
}
