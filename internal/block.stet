// The leaves of the tree: runs of items that are short enough to be worked on whole, in vectors.

import ./digest {
  Digest, Place, Row, across_pairs, on_side, paired, row_by, row_size, shares_across,
}
import ./word { Word }

pub const block_bits = 6
pub const block_size = 1 << block_bits

pub data Block<T> { items: [T; block_size] }

pub type Offset = Int where 0 <= it <= block_size

// A run of a block's items, or of a node's lanes. It leaves out `end`.
pub data Run { first: Offset, end: Offset }

pub const whole_run = Run { first: 0, end: block_size }

pub inline fn Run.has(self, at: Offset) -> Bool { (i32(@first) <= i32(at)) & (i32(at) < i32(@end)) }

// Replaces each item in a run.
pub inline fn Block.change<T: Word>(edit self, run: Run, changed: fn(Place, T) -> T) {
  for k in 0..block_size {
    item = @items[k]
    @items[k] = if run.has(k) { changed(k % row_size, item) } else { item }
  }
}

// Folds the block into one row, a column at a time.
inline fn Block.columns<T: Word>(self, word_at: fn(Offset) -> T, combine: fn(T, T) -> T) -> Row<T> {
  row_by(
    k => combine(
      combine(word_at(k), word_at(k + row_size)),
      combine(word_at(k + 2 * row_size), word_at(k + 3 * row_size)),
    )
  )
}

// Returns pairs of edges, which between them cover the items of a run.
pub inline fn Block.edges_in<T: Word>(self, run: Run) -> Row<T> {
  highs = @columns(k => if run.has(k) { @items[k] } else { T.lowest }, (a, b) => max(a, b))
  lows = @columns(k => if run.has(k) { @items[k] } else { T.highest }, (a, b) => min(a, b))
  paired(highs, row_by(k => lows[k].flipped()), (a, b) => max(a, b))
}

pub inline fn Block.digest<T: Word>(self) -> Digest<T> {
  edges = across_pairs(@edges_in(whole_run), (a, b) => max(a, b))
  largest = row_by(k => edges[k & ~1])
  smallest = row_by(k => edges[k | 1].flipped())
  steps = paired(
    @columns(k => @items[k].wrapping_minus(largest[k % row_size]), (a, b) => a.unsigned_max(b)),
    @columns(k => smallest[k % row_size].wrapping_minus(@items[k]), (a, b) => a.unsigned_max(b)),
    (a, b) => a.unsigned_max(b),
  )

  shares = paired(@matches(largest), @matches(smallest), (a, b) => a + b)
  Digest {
    edges,
    steps: across_pairs(steps, (a, b) => a.unsigned_max(b)),
    shares: shares_across(shares, 0),
  }
}

// For each column, the share of the block that's in it and equals its word of `row`.
inline fn Block.matches<T: Word>(self, row: Row<T>) -> Row<T> {
  each = T.wrapping(1 << (T.point - block_bits))
  @columns(k => if @items[k] == row[k % row_size] { each } else { 0 }, (a, b) => a + b)
}

pub inline fn Block.total<T: Word>(self, run: Run) -> T.Total {
  halves = paired(
    @columns(k => if run.has(k) { @items[k].high_half() } else { 0 }, (a, b) => a + b),
    @columns(k => if run.has(k) { @items[k].low_half() } else { 0 }, (a, b) => a + b),
    (a, b) => a + b,
  )

  totals = across_pairs(halves, (a, b) => a + b)
  T.total_of_halves(totals[0], totals[1])
}

pub inline fn Block.mean<T: Word>(self) -> T.Total {
  T.times(@total(whole_run), 1 << (T.point - block_bits))
}
