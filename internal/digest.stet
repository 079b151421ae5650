// What the array knows about both ends of a run's values, laid out for vector instructions.
//
// Each fact comes as a pair. The even place is about the largest values, and the odd place about
// the smallest. Values in an odd place are flipped, so that the smallest is the greatest there,
// and one instruction does the work for both sides.

import ./word { Word }

// The number of words in a row, which is the code's unit of vector work.
pub const row_size = 16

// Each row holds the same pair over and over, ready to be put in any place of a node.
pub data Digest<T> {
  // The largest value, and the smallest one flipped.
  edges: [T; row_size],
  // The wrapping step from an edge to the next value in, which is the second largest or the second
  // smallest. It's 0 if all the items are equal. Read without a sign, the shortest step is the
  // greatest, and any real one beats 0.
  steps: [T; row_size],
  // How many items are at each edge.
  counts: [T; row_size],
}

// Combines all the pairs of a row, and gives the result in every pair.
pub inline fn across_pairs<T: Word>(row: [T; row_size], combine: fn(T, T) -> T) -> [T; row_size] {
  var halves = row, quarters = row, eighths = row
  for k in 0..row_size { halves[k] = combine(row[k], row[k ^ 8]) }
  for k in 0..row_size { quarters[k] = combine(halves[k], halves[k ^ 4]) }
  for k in 0..row_size { eighths[k] = combine(quarters[k], quarters[k ^ 2]) }
  eighths
}

// Combines all of `highs` into the even place of every pair, and all of `lows` into the odd place.
pub inline fn paired<T: Word>(
  highs: [T; row_size],
  lows: [T; row_size],
  combine: fn(T, T) -> T,
) -> [T; row_size] {
  var kept = highs, crossed = highs, pairs = highs
  for k in 0..row_size {
    kept[k] = if k & 1 == 0 { highs[k] } else { lows[k] }
    crossed[k] = if k & 1 == 0 { lows[k] } else { highs[k] }
  }

  for k in 0..row_size { pairs[k] = combine(kept[k], crossed[k ^ 1]) }
  across_pairs(pairs, combine)
}
