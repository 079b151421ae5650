// What the array knows about both ends of a run's values, laid out for vector instructions.
//
// Each fact comes as a pair. The even place is about the largest values, and the odd place about
// the smallest. Values in an odd place are flipped, so that the smallest is the greatest there,
// and one instruction does the work for both sides.

import ./proofs/facts { Facts, Side }
import ./word { Word, fits, unsigned }

// The number of words in a row, which is the code's unit of vector work.
pub const row_size = 16

pub type Row<T> = [T; row_size]
pub type Place = Int where 0 <= it < row_size

pub inline fn row_by<T: Word>(word_at: fn(Place) -> T) -> Row<T> {
  claim every k in 0..row_size { result[k] == word_at(k) }

  zero: T = 0
  var row = [zero; row_size]
  for k in 0..row_size { row[k] = word_at(k) }
  row
}

pub inline fn on_side<T: Word>(at: Int, for_largest: T, for_smallest: T) -> T {
  if at & 1 == 0 { for_largest } else { for_smallest }
}

// Each row holds the same pair over and over, ready to be put in any place of a node.
pub data Digest<T: Word> {
  // The largest value, and the smallest one flipped.
  edges: Row<T>,
  // The wrapping step from an edge to the next value in, which is the second largest or the second
  // smallest. It's 0 if all the items are equal. Read without a sign, the shortest step is the
  // greatest, and any real one beats 0.
  steps: Row<T>,
  // What share of the items are at each edge.
  shares: Row<T.Share>,
}

pub spec fn side_of<T: Word>(edge: T, step: T, share: T.Share) -> Side {
  Side { edge: edge.int(), second: edge.wrapping_plus(step).int(), share: T.of_share(share).int() }
}

pub spec fn Digest.side(self, at: Int) -> Side {
  require 0 <= at < row_size

  side_of<T>(@edges[at], @steps[at], @shares[at])
}

pub spec fn Digest.facts(self, mean: T.Total) -> Facts {
  Facts { high: @side(0), low: @side(1), mean: T.widen(mean) }
}

// Whether every pair is the same.
pub spec fn Digest.is_even(self) -> Bool {
  every k in 0..row_size {
    @edges[k] == @edges[k % 2] and @steps[k] == @steps[k % 2] and @shares[k] == @shares[k % 2]
  }
}

// The greatest word on one side of a row's pairs.
pub spec fn greatest<T: Word>(row: Row<T>, side: Int) -> Int {
  opaque

  require 0 <= side < 2
  claim every k in 0..row_size { k % 2 != side or row[k].int() <= result }
  claim any k in 0..row_size { k % 2 == side and row[k].int() == result }

  max(
    max(max(row[side], row[side + 2]), max(row[side + 4], row[side + 6])),
    max(max(row[side + 8], row[side + 10]), max(row[side + 12], row[side + 14])),
  ).int()
}

pub spec fn side_sum<T: Word>(row: Row<T>, side: Int) -> Int {
  require 0 <= side < 2

  row[side].int()
    + row[side + 2].int()
    + row[side + 4].int()
    + row[side + 6].int()
    + row[side + 8].int()
    + row[side + 10].int()
    + row[side + 12].int()
    + row[side + 14].int()
}

// Combines all the pairs of a row, and gives the result in every pair.
pub inline fn across_pairs<T: Word>(row: Row<T>, combine: fn(T, T) -> T) -> Row<T> {
  halves = row_by(k => combine(row[k], row[k ^ 8]))
  quarters = row_by(k => combine(halves[k], halves[k ^ 4]))
  row_by(k => combine(quarters[k], quarters[k ^ 2]))
}

// Gives the greatest edge of each side in every pair.
pub inline fn edges_across<T: Word>(pairs: Row<T>) -> Row<T> {
  claim every k in 0..row_size { result[k].int() == greatest(pairs, k % 2) }

  across_pairs(pairs, (a, b) => max(a, b))
}

// Gives the shortest step of each side in every pair.
pub inline fn steps_across<T: Word>(pairs: Row<T>) -> Row<T> {
  claim every k in 0..row_size { result[k] == result[k % 2] } by { cases k }
  claim every k in 0..row_size { unsigned(pairs[k]) <= unsigned(result[k % 2]) } by { cases k }
  claim every side in 0..2 {
    any k in 0..row_size { k % 2 == side and pairs[k] == result[side] }
  } by {
    cases side
  }

  across_pairs(pairs, (a, b) => a.unsigned_max(b))
}

// Gives the sum of each side in every pair. The words are small enough that it never wraps.
pub inline fn sums_across<T: Word>(pairs: Row<T>) -> Row<T> {
  proved require every k in 0..row_size { fits<T>(8 * pairs[k].int()) }
  claim every k in 0..row_size { result[k].int() == side_sum(pairs, k % 2) }

  across_pairs(pairs, (a, b) => a.wrapping_plus(b))
}

// Adds up the shares of each side, and divides those by `1 << bits`.
pub inline fn shares_across<T: Word>(pairs: Row<T>, bits: Int) -> Row<T.Share> {
  proved require bits == 0 or bits == 4
  proved require every k in 0..row_size { 0 <= 8 * pairs[k].int() <= 1 << (T.point + bits) }
  claim every k in 0..row_size {
    T.of_share(result[k]).int() == side_sum(pairs, k % 2) >> bits
  }

  zero: T = 0
  sums = sums_across(pairs)
  var shares = [zero.share(0); row_size]
  for k in 0..row_size { shares[k] = sums[k].share(bits) }
  shares
}

// Makes pairs out of a row for each side, by combining each row's neighbors.
pub inline fn paired<T: Word>(highs: Row<T>, lows: Row<T>, combine: fn(T, T) -> T) -> Row<T> {
  claim every k in 0..row_size {
    result[k]
      == if k % 2 == 0 { combine(highs[k], highs[k + 1]) } else { combine(lows[k], lows[k - 1]) }
  }

  crossed = row_by(k => on_side(k, lows[k], highs[k]))
  row_by(k => combine(on_side(k, highs[k], lows[k]), crossed[k ^ 1]))
}
