// The leaves of the tree: runs of items that are short enough to be worked on whole, in vectors.

import masks
import ./digest { Digest, paired, row_size }
import ./word { Word }

pub const block_bits = 6
pub const block_size = 1 << block_bits

pub data Block<T> { items: [T; block_size] }

// Replaces each item in `from..to`, which may reach past either end of the block.
pub inline fn Block.change<T: Word>(edit self, from: Int, to: Int, changed: fn(T) -> T) {
  first = i32(max(from, 0))
  end = i32(min(to, block_size))
  for k in 0..block_size {
    item = @items[k]
    @items[k] = if (first <= i32(k)) & (i32(k) < end) { changed(item) } else { item }
  }
}

// Folds the block into one row, a column at a time.
inline fn Block.columns<T: Word>(
  self,
  of_item: fn(T) -> T,
  combine: fn(T, T) -> T,
) -> [T; row_size] {
  var row = [T.lowest; row_size]
  for k in 0..row_size { row[k] = of_item(@items[k]) }
  for part in 1..block_size / row_size {
    for k in 0..row_size {
      row[k] = combine(row[k], of_item(@items[part * row_size + k]))
    }
  }

  row
}

pub inline fn Block.digest<T: Word>(self) -> Digest<T> {
  var lows = @columns(item => item, (a, b) => min(a, b))
  for k in 0..row_size { lows[k] = lows[k].flipped() }
  edges = paired(@columns(item => item, (a, b) => max(a, b)), lows, (a, b) => max(a, b))
  largest = edges[0]
  smallest = edges[1].flipped()

  steps = paired(
    @columns(item => item.wrapping_minus(largest), (a, b) => a.unsigned_max(b)),
    @columns(item => smallest.wrapping_minus(item), (a, b) => a.unsigned_max(b)),
    (a, b) => a.unsigned_max(b),
  )

  largest_count = @count_of(largest)
  smallest_count = @count_of(smallest)
  var counts = edges
  for k in 0..row_size {
    counts[k] = if k & 1 == 0 { largest_count } else { smallest_count }
  }

  Digest { edges, steps, counts }
}

inline fn Block.count_of<T: Word>(self, value: T) -> T {
  var count = 0
  for part in 0..block_size / row_size {
    count += masks.bitmask_x16(k => @items[part * row_size + k] == value).count_ones()
  }

  T.wrapping(count)
}

pub inline fn Block.total<T: Word>(self) -> T.Total {
  var high: T = 0, low: T = 0
  for k in 0..block_size {
    high += @items[k].high_half()
    low += @items[k].low_half()
  }

  T.total_of_halves(high, low)
}

// The total of what `current` makes of the items in `from..to`.
pub inline fn Block.total_of<T: Word>(self, from: Int, to: Int, current: fn(T) -> T) -> T.Total {
  @kept(from, to, current, 0).total()
}

pub inline fn Block.largest_in<T: Word>(self, from: Int, to: Int) -> T {
  kept = @kept(from, to, item => item, T.lowest)
  var largest = T.lowest
  for k in 0..block_size { largest = max(largest, kept.items[k]) }
  largest
}

pub inline fn Block.smallest_in<T: Word>(self, from: Int, to: Int) -> T {
  kept = @kept(from, to, item => item, T.highest)
  var smallest = T.highest
  for k in 0..block_size { smallest = min(smallest, kept.items[k]) }
  smallest
}

// Maps the items in `from..to`, and replaces the others with `filler`.
inline fn Block.kept<T: Word>(self, from: Int, to: Int, mapped: fn(T) -> T, filler: T) -> Block<T> {
  first = i32(max(from, 0))
  end = i32(min(to, block_size))
  var kept = Block { items: [filler; block_size] }
  for k in 0..block_size {
    item = mapped(@items[k])
    kept.items[k] = if (first <= i32(k)) & (i32(k) < end) { item } else { filler }
  }

  kept
}
