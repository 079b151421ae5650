// The leaves of the tree: runs of items that are short enough to be worked on whole, in vectors.

part proofs/block

import ./digest {
  Digest, Place, Row, edges_across, greatest, paired, row_by, row_size, shares_across, side_sum,
  steps_across, sums_across,
}
import ./proofs/facts { Extent, Side, facing }
import ./proofs/values { count, item, total, total_is_bounded }
import ./word { Word, fits, unsigned }

pub const block_bits = 6
pub const block_size = 1 << block_bits

pub data Block<T> { items: [T; block_size] }

pub type Offset = Int where 0 <= it <= block_size

// A run of a block's items, or of a node's lanes. It leaves out `end`.
pub data Run { first: Offset, end: Offset }

pub const whole_run = Run { first: 0, end: block_size }

pub inline fn Run.has(self, at: Offset) -> Bool { (i32(@first) <= i32(at)) & (i32(at) < i32(@end)) }

// Replaces each item in a run.
pub inline fn Block.change<T: Word>(edit self, run: Run, changed: fn(Place, T) -> T) {
  claim every k in 0..block_size {
    @items[k] == if run.has(k) { changed(k % row_size, (old @items)[k]) } else { (old @items)[k] }
  }

  for k in 0..block_size {
    word = @items[k]
    @items[k] = if run.has(k) { changed(k % row_size, word) } else { word }
  }
}

// Folds the block into one row, a column at a time.
inline fn Block.columns<T: Word>(self, word_at: fn(Offset) -> T, combine: fn(T, T) -> T) -> Row<T> {
  row_by(
    k => combine(
      combine(word_at(k), word_at(k + row_size)),
      combine(word_at(k + 2 * row_size), word_at(k + 3 * row_size)),
    )
  )
}

// Returns pairs of edges, which between them cover the items of a run.
pub inline fn Block.edges_in<T: Word>(self, run: Run) -> Row<T> {
  claim every side in 0..2 { @has_edge(run, side, greatest(result, side)) }

  highs = @columns(k => if run.has(k) { @items[k] } else { T.lowest }, (a, b) => max(a, b))
  lows = @columns(k => if run.has(k) { @items[k] } else { T.highest }, (a, b) => min(a, b))
  edges = paired(highs, row_by(k => lows[k].flipped()), (a, b) => max(a, b))
  prove every k in 0..row_size { highs[k].int() == @column_edge(run, 0, k) }
  prove every k in 0..row_size { facing(1, lows[k].int()) == @column_edge(run, 1, k) }
  proof finds_edge(self, run, 0, edges)
  proof finds_edge(self, run, 1, edges)
  edges
}

pub inline fn Block.digest<T: Word>(self) -> Digest<T> {
  claim result.is_even()
  claim every side in 0..2 {
    result.side(side).describes(side, @values(), block_extent<T>())
  }

  edges = edges_across(@edges_in(whole_run))
  largest = row_by(k => edges[k & ~1])
  smallest = row_by(k => edges[k | 1].flipped())

  digest = Digest { edges, steps: @steps(largest, smallest), shares: @shares(largest, smallest) }
  proof scans_side(self, 0, edges[0], digest.steps[0], digest.side(0))
  proof scans_side(self, 1, edges[1], digest.steps[1], digest.side(1))
  digest
}

// The steps in from the block's largest and smallest values, which are each given as a whole row.
inline fn Block.steps<T: Word>(self, largest: Row<T>, smallest: Row<T>) -> Row<T> {
  proved require every k in 0..row_size { largest[k] == largest[0] and smallest[k] == smallest[0] }
  claim every k in 0..row_size { result[k] == result[k % 2] }
  claim @has_step(0, largest[0], result[0]) and @has_step(1, smallest[0].flipped(), result[1])

  highs =
    @columns(k => @items[k].wrapping_minus(largest[k % row_size]), (a, b) => a.unsigned_max(b))
  lows =
    @columns(k => smallest[k % row_size].wrapping_minus(@items[k]), (a, b) => a.unsigned_max(b))
  pairs = paired(highs, lows, (a, b) => a.unsigned_max(b))
  steps = steps_across(pairs)
  prove every k in 0..row_size { unsigned(highs[k]) == @column_step(0, largest[0], k) }
  prove every k in 0..row_size {
    unsigned(lows[k]) == @column_step(1, smallest[0].flipped(), k)
  }

  prove every k in 0..row_size {
    unsigned(pairs[k])
      == if k % 2 == 0 {
        max(unsigned(highs[k]), unsigned(highs[k + 1]))
      } else {
        max(unsigned(lows[k]), unsigned(lows[k - 1]))
      }
  }

  proof finds_step(self, 0, largest[0], pairs, steps[0])
  proof finds_step(self, 1, smallest[0].flipped(), pairs, steps[1])
  steps
}

// The shares of the block that equal those two values.
inline fn Block.shares<T: Word>(self, largest: Row<T>, smallest: Row<T>) -> Row<T.Share> {
  proved require every k in 0..row_size { largest[k] == largest[0] and smallest[k] == smallest[0] }
  claim every k in 0..row_size {
    value = if k % 2 == 0 { largest[0] } else { smallest[0] }
    T.of_share(result[k]).int()
      == count(@values(), 0, block_size, value.int()) * block_extent<T>().weight
  }

  shares_across(summed_pairs(@matches(largest), @matches(smallest)), 0)
}

// For each column, the share of the block that's in it and equals its word of `row`.
inline fn Block.matches<T: Word>(self, row: Row<T>) -> Row<T> {
  proved require every k in 0..row_size { row[k] == row[0] }
  claim every k in 0..row_size { 0 <= result[k].int() <= 4 * block_extent<T>().weight }
  claim row_sum(result, row_size)
    == count(@values(), 0, block_size, row[0].int()) * block_extent<T>().weight

  each = T.wrapping(1 << (T.point - block_bits))
  shares = @columns(k => if @items[k] == row[k % row_size] { each } else { 0 }, (a, b) => a + b)

  proof counts_columns(@values(), row[0].int(), shares, row_size)
  shares
}

// Makes pairs whose sides add up to the same as the two rows.
inline fn summed_pairs<T: Word>(highs: Row<T>, lows: Row<T>) -> Row<T> {
  proved require every k in 0..row_size {
    fits<T>(2 * highs[k].int()) and fits<T>(2 * lows[k].int())
  }

  claim side_sum(result, 0) == row_sum(highs, row_size)
  claim side_sum(result, 1) == row_sum(lows, row_size)

  paired(highs, lows, (a, b) => a + b)
}

pub inline fn Block.total<T: Word>(self, run: Run) -> T.Total {
  claim T.widen(result) == total(@values(), run.first, run.end)

  highs = @columns(k => if run.has(k) { @items[k].high_half() } else { 0 }, (a, b) => a + b)
  lows = @columns(k => if run.has(k) { @items[k].low_half() } else { 0 }, (a, b) => a + b)

  proof totals_columns(@values(), run, highs, lows, row_size)
  proof total_by_rows(@values(), run)

  totals = sums_across(summed_pairs(highs, lows))
  T.total_of_halves(totals[0], totals[1])
}

pub inline fn Block.mean<T: Word>(self) -> T.Total {
  claim T.widen(result) == total(@values(), 0, block_size) * block_extent<T>().weight

  proof total_is_bounded(@values(), 0, block_size, T.lowest.int(), T.highest.int())
  T.times(@total(whole_run), 1 << (T.point - block_bits))
}
