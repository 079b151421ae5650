// Sixteen sections of one size, side by side, so that a change is applied to all of them at once.
// Each is in a lane, and has a pair of places in the fields that a Digest also has.

import masks
import cpu/simd512
import ./block { Run, whole_run }
import ./digest { Digest, Row, across_pairs, on_side, row_by, row_size }
import ./pending { Limits, Pending, moved }
import ./word { Word }

pub const lane_bits = 4
pub const lane_count = 1 << lane_bits

const place_count = 2 * lane_count

pub type Lane = Int where 0 <= it < lane_count

pub data Node<T: Word> {
  edges: [T; place_count],
  // What has been added to a section, but not yet to what's below it. Several adds can take an item
  // from one end of a word's range to the other, which is further than a word holds, so a shift
  // wraps. That loses nothing, since an item fits both before and after it moves.
  shifts: [T; lane_count],
  steps: [T; place_count],
  counts: [T.Count; place_count],
  // How far a section's items are below its largest, in all. That gives its total, and like the
  // steps and the counts, it's unchanged when the whole section moves.
  shortfalls: [T.Total; lane_count],
}

// A node in which each section is `size` items that all equal `value`.
pub inline fn uniform_node<T: Word>(value: T, size: Int) -> Node<T> {
  zero: T = 0
  nothing: T.Total = 0
  var edges = [zero; place_count]
  for at in 0..place_count { edges[at] = on_side(at, value, value.flipped()) }
  Node {
    edges,
    shifts: [zero; lane_count],
    steps: [zero; place_count],
    counts: [T.wrapping(size).count(); place_count],
    shortfalls: [nothing; lane_count],
  }
}

pub inline fn Node.total_of(self, lane: Lane, size: Int) -> T.Total {
  @edges[2 * lane].times(size) - @shortfalls[lane]
}

// Only an add needs a record of its own. What clamps there were show in the section's edges.
pub inline fn Node.pending(self, lane: Lane) -> Pending<T> {
  pending_from(@edges_of(lane), @shifts[lane])
}

// All that's pending below a section, if `above` is pending for the section itself.
pub inline fn Node.pending_with(self, lane: Lane, above: Pending<T>) -> Pending<T> {
  own = pending_from(above.limits.clamp_pairs(@edges_of(lane)), @shifts[lane])
  Pending { limits: own.limits, shift: own.shift.wrapping_plus(above.shift) }
}

inline fn Node.edges_of(self, lane: Lane) -> Row<T> { row_by(k => @edges[2 * lane + (k & 1)]) }

inline fn pending_from<T: Word>(edges: Row<T>, shift: T) -> Pending<T> {
  // An odd place is moved the other way, which here is what's wanted for an even one.
  Pending { limits: Limits { pairs: row_by(k => moved(k + 1, edges[k], shift)) }, shift }
}

// Stores the summary of a section that has nothing pending.
pub inline fn Node.set(edit self, lane: Lane, digest: Digest<T>, total: T.Total, size: Int) {
  var counts = [@counts[0]; row_size]
  for k in 0..row_size { counts[k] = digest.counts[k].count() }
  put_pair(edit @edges, lane, digest.edges)
  put_pair(edit @steps, lane, digest.steps)
  put_pair(edit @counts, lane, counts)
  for k in 0..lane_count {
    @shifts[k] = if is_lane(lane, k) { 0 } else { @shifts[k] }
  }

  @shortfalls[lane] = digest.edges[0].times(size) - total
}

// Whole rows are stored, since they're read next, and that would have to wait for a smaller store.
inline fn put_pair<P: Plain>(edit places: [P; place_count], lane: Lane, pair: Row<P>) {
  for half in 0..2 {
    var row = copy pair
    for k in 0..row_size { row[k] = places[half * row_size + k] }
    for k in 0..row_size {
      row[k] = if is_lane(lane, (half * row_size + k) >> 1) { pair[k] } else { row[k] }
    }

    for k in 0..row_size { places[half * row_size + k] = row[k] }
  }
}

inline fn is_lane(lane: Lane, other: Lane) -> Bool { i32(lane) == i32(other) }

// Returns pairs of edges, which between them cover the sections in `lanes`.
pub inline fn Node.edges_in(self, lanes: Run) -> Row<T> {
  row_by(k => max(@edge_if_in(lanes, k), @edge_if_in(lanes, k + row_size)))
}

inline fn Node.edge_if_in(self, lanes: Run, at: Int) -> T {
  edge = @edges[at]
  if lanes.has(at >> 1) { edge } else { T.lowest }
}

// The summary of all the sections together.
pub inline fn Node.digest(self) -> Digest<T> {
  edges = across_pairs(@edges_in(whole_run), (a, b) => max(a, b))
  steps = row_by(k => @step_from(k, edges[k]).unsigned_max(@step_from(k + row_size, edges[k])))
  counts = row_by(k => @count_at(k, edges[k]) + @count_at(k + row_size, edges[k]))
  Digest {
    edges,
    steps: across_pairs(steps, (a, b) => a.unsigned_max(b)),
    counts: across_pairs(counts, (a, b) => a + b),
  }
}

// The step from `edge`, which no item is beyond, to the nearest other value in a section.
inline fn Node.step_from(self, at: Int, edge: T) -> T {
  step = @steps[at]
  if @edges[at] == edge { step } else { @edges[at].wrapping_minus(edge) }
}

inline fn Node.count_at(self, at: Int, edge: T) -> T {
  count = T.of_count(@counts[at])
  if @edges[at] == edge { count } else { 0 }
}

// The total of some sections, once they've moved by `shift`.
pub inline fn Node.total(self, lanes: Run, shift: T, size: Int) -> T.Total {
  halves = row_by(k => @half_if_in(lanes, k, shift) + @half_if_in(lanes, k + row_size, shift))
  totals = across_pairs(halves, (a, b) => a + b)
  var shortfall: T.Total = 0
  for k in 0..lane_count {
    own = @shortfalls[k]
    shortfall += if lanes.has(k) { own } else { 0 }
  }

  T.scaled(T.total_of_halves(totals[0], totals[1]), size) - shortfall
}

// Spreads the two halves of a section's largest value over its pair of places.
inline fn Node.half_if_in(self, lanes: Run, at: Int, shift: T) -> T {
  largest = @edges[at & ~1].wrapping_plus(shift)
  if lanes.has(at >> 1) { on_side(at, largest.high_half(), largest.low_half()) } else { 0 }
}

// The total that some sections will have once they've caught up.
pub inline fn Node.current_total(self, lanes: Run, pending: Pending<T>, size: Int) -> T.Total {
  if not @is_outside(pending.limits) { return @total(lanes, pending.shift, size) }
  var clamped = copy self
  clamped.clamp(whole_run, pending.limits, size)
  clamped.total(lanes, pending.shift, size)
}

// Applies the changes that the section above took without passing them on, and then adds `amount`
// to the sections in `lanes`. A clamp that a section took whole is one that its parts can too.
pub inline fn Node.catch_up(edit self, pending: Pending<T>, lanes: Run, amount: T, size: Int) {
  if @is_outside(pending.limits) { @clamp(whole_run, pending.limits, size) }

  both = pending.shift.wrapping_plus(amount)
  for start in 0..place_count by row_size {
    shifts = row_by(k => if lanes.has((start + k) >> 1) { both } else { pending.shift })
    edges = row_by(k => moved(k, @edges[start + k], shifts[k]))
    for k in 0..row_size { @edges[start + k] = edges[k] }
  }

  for k in 0..lane_count {
    @shifts[k] = @shifts[k].wrapping_plus(if lanes.has(k) { both } else { pending.shift })
  }
}

inline fn Node.is_outside(self, limits: Limits<T>) -> Bool {
  edges = @edges_in(whole_run)
  masks.bitmask_x16(k => edges[k] > limits.pairs[k]) != 0
}

// Returns bit `2 * lane` for each of `lanes` that has an item outside the limits.
pub inline fn Node.lanes_outside(self, lanes: Run, limits: Limits<T>) -> u64 {
  first = masks.bitmask_x16(k => lanes.has(k >> 1) & (@edges[k] > limits.pairs[k]))
  second = masks.bitmask_x16(
    k => lanes.has((k + row_size) >> 1) & (@edges[k + row_size] > limits.pairs[k])
  )
  places = u64(first) | (u64(second) << 16)
  (places | (places >> 1)) & 0x5555_5555
}

// Clamps those of the sections in `lanes` whose summaries are enough to do it. A summary is enough
// if neither second value is reached, so that no count changes, or if all the items end up equal.
pub simd fn Node.clamp(edit self, lanes: Run, limits: Limits<T>, size: Int) {
  simd512.enable()
  @clamp_row(0, lanes, limits, T.wrapping(size).count())
  @clamp_row(row_size, lanes, limits, T.wrapping(size).count())
}

inline fn Node.clamp_row(edit self, start: Int, lanes: Run, limits: Limits<T>, size: T.Count) {
  zero: T = 0
  old_edges = row_by(k => @edges[start + k])
  edges = limits.clamp_pairs(old_edges)
  seconds = limits.clamp_pairs(row_by(k => old_edges[k].wrapping_plus(@steps[start + k])))
  steps = row_by(k => seconds[k].wrapping_minus(edges[k]))
  other_edges = row_by(k => edges[k ^ 1].flipped())
  other_steps = row_by(k => steps[k ^ 1])

  var cuts = [zero; row_size], weights = [zero; row_size], flats = [zero; row_size]
  for k in 0..row_size {
    at = start + k
    is_flat = lanes.has(at >> 1) & (edges[k] == other_edges[k])
    is_clear = lanes.has(at >> 1) & (steps[k] != zero) & (other_steps[k] != zero)
    (step, count) = (@steps[at], @counts[at])

    flats[k] = if is_flat { T.highest } else { zero }
    cuts[k] = if is_clear { old_edges[k].wrapping_minus(edges[k]) } else { zero }
    weights[k] = on_side(k, T.of_count(size) - T.of_count(count), T.of_count(count))
    @edges[at] = if is_flat | is_clear { edges[k] } else { old_edges[k] }
    @steps[at] = if is_flat | is_clear { steps[k] } else { step }
    @counts[at] = if is_flat { size } else { count }
  }

  // Lowering the largest items brings the others nearer to them, and so does raising the smallest.
  for k in 0..row_size / 2 {
    nearer = cuts[2 * k].unsigned_times(weights[2 * k])
      + cuts[2 * k + 1].unsigned_times(weights[2 * k + 1])
    left = @shortfalls[start / 2 + k] - nearer
    @shortfalls[start / 2 + k] = if flats[2 * k] == zero { left } else { 0 }
  }
}
