// Sixteen sections of one size, side by side, so that a change is applied to all of them at once.
// Each is in a lane, and has a pair of places in the fields that a Digest also has.

import hint
import masks
import ./digest { Digest, across_pairs, row_size }
import ./word { Word }

pub const lane_bits = 4
pub const lane_count = 1 << lane_bits

const place_count = 2 * lane_count

pub type Lane = Int where 0 <= it < lane_count

pub data Node<T: Word> {
  edges: [T; place_count],
  // What has been added to a section, but not yet to what's below it. Several adds can take an item
  // from one end of a word's range to the other, which is further than a word holds, so a shift
  // wraps. That loses nothing, since an item fits both before and after it moves.
  shifts: [T; lane_count],
  steps: [T; place_count],
  counts: [T; place_count],
  // How far a section's items are below its largest, in all. That gives its total, and like the
  // steps and the counts, it's unchanged when the whole section moves.
  shortfalls: [T.Total; lane_count],
}

// The changes that a section has taken and not passed on. Whatever they were, they come down to
// clamping what's stored below it and then moving that. The clamp comes first, since an item that
// was capped before an add might overflow without its cap.
pub data Pending<T> { low: T, high: T, shift: T }

pub inline fn nothing_pending<T: Word>() -> Pending<T> {
  Pending { low: T.lowest, high: T.highest, shift: 0 }
}

// Returns what has become of a value that's stored directly below the section.
pub inline fn Pending.current<T: Word>(self, stored: T) -> T {
  @clamp(stored).wrapping_plus(@shift)
}

inline fn Pending.clamp<T: Word>(self, stored: T) -> T { min(max(stored, @low), @high) }

// A node in which each section is `size` items that all equal `value`.
pub inline fn uniform_node<T: Word>(value: T, size: Int) -> Node<T> {
  zero: T = 0
  nothing: T.Total = 0
  var edges = new_places<T>()
  for at in 0..place_count { edges[at] = on_side(at, value, value.flipped()) }
  Node {
    edges,
    shifts: [zero; lane_count],
    steps: [zero; place_count],
    counts: [T.wrapping(size); place_count],
    shortfalls: [nothing; lane_count],
  }
}

inline fn new_places<T: Word>() -> [T; place_count] { [T.lowest; place_count] }

inline fn on_side<T: Word>(at: Int, for_largest: T, for_smallest: T) -> T {
  if at & 1 == 0 { for_largest } else { for_smallest }
}

// A run of lanes, which leaves out `end`.
pub data Lanes { first: i32, end: i32 }

pub const all_lanes = Lanes { first: 0, end: lane_count }

inline fn Lanes.has(self, lane: Lane) -> Bool { (@first <= i32(lane)) & (i32(lane) < @end) }

pub inline fn Node.largest(self, lane: Lane) -> T { @edges[2 * lane] }

pub inline fn Node.smallest(self, lane: Lane) -> T { @edges[2 * lane + 1].flipped() }

pub inline fn Node.total_of(self, lane: Lane, size: Int) -> T.Total {
  @largest(lane).times(size) - @shortfalls[lane]
}

// Only an add needs a record of its own. What clamps there were show in the section's edges.
pub inline fn Node.pending(self, lane: Lane) -> Pending<T> {
  shift = @shifts[lane]
  Pending {
    low: @smallest(lane).wrapping_minus(shift),
    high: @largest(lane).wrapping_minus(shift),
    shift,
  }
}

// Stores the summary of a section that has nothing pending.
pub inline fn Node.set(edit self, lane: Lane, digest: Digest<T>, total: T.Total, size: Int) {
  for at in 0..place_count {
    is_here = i32(at >> 1) == i32(lane)
    @edges[at] = if is_here { digest.edges[at % row_size] } else { @edges[at] }
    @steps[at] = if is_here { digest.steps[at % row_size] } else { @steps[at] }
    @counts[at] = if is_here { digest.counts[at % row_size] } else { @counts[at] }
  }

  for k in 0..lane_count {
    @shifts[k] = if i32(k) == i32(lane) { 0 } else { @shifts[k] }
  }

  @shortfalls[lane] = digest.edges[0].times(size) - total
}

// The edges of all the sections together.
pub inline fn Node.outer_edges(self) -> [T; row_size] {
  var edges = [T.lowest; row_size]
  for k in 0..row_size { edges[k] = max(@edges[k], @edges[k + row_size]) }
  across_pairs(edges, (a, b) => max(a, b))
}

// The summary of all the sections together.
pub inline fn Node.digest(self) -> Digest<T> {
  edges = @outer_edges()
  var steps = [T.lowest; row_size], counts = [T.lowest; row_size]
  for k in 0..row_size {
    steps[k] = @step_from(k, edges[k]).unsigned_max(@step_from(k + row_size, edges[k]))
    counts[k] = @count_at(k, edges[k]) + @count_at(k + row_size, edges[k])
  }

  Digest {
    edges,
    steps: across_pairs(steps, (a, b) => a.unsigned_max(b)),
    counts: across_pairs(counts, (a, b) => a + b),
  }
}

// The step from `edge`, which no item is beyond, to the nearest other value in a section.
inline fn Node.step_from(self, at: Int, edge: T) -> T {
  step = @steps[at]
  if @edges[at] == edge { step } else { @edges[at].wrapping_minus(edge) }
}

inline fn Node.count_at(self, at: Int, edge: T) -> T {
  count = @counts[at]
  if @edges[at] == edge { count } else { 0 }
}

// The total of some sections, once they've moved by `shift`.
pub inline fn Node.total(self, lanes: Lanes, shift: T, size: Int) -> T.Total {
  var high: T = 0, low: T = 0, shortfall: T.Total = 0
  for k in 0..lane_count {
    largest = @edges[2 * k].wrapping_plus(shift)
    high += if lanes.has(k) { largest.high_half() } else { 0 }
    low += if lanes.has(k) { largest.low_half() } else { 0 }
  }

  for k in 0..lane_count {
    own = @shortfalls[k]
    shortfall += if lanes.has(k) { own } else { 0 }
  }

  T.scaled(T.total_of_halves(high, low), size) - shortfall
}

// Moves every section by `shift`, and those in `lanes` by `amount` as well.
pub inline fn Node.move(edit self, shift: T, lanes: Lanes, amount: T) {
  zero: T = 0
  both = shift.wrapping_plus(amount)
  for at in 0..place_count {
    @edges[at] = @edges[at].wrapping_plus(
      if lanes.has(at >> 1) {
        on_side(at, both, zero.wrapping_minus(both))
      } else {
        on_side(at, shift, zero.wrapping_minus(shift))
      }
    )
  }

  for k in 0..lane_count {
    @shifts[k] = @shifts[k].wrapping_plus(if lanes.has(k) { both } else { shift })
  }
}

// Returns a bit for each place whose edge is outside `low..=high`.
pub inline fn Node.edges_outside(self, low: T, high: T) -> u32 {
  first = masks.bitmask_x16(at => @edges[at] > on_side(at, high, low.flipped()))
  second = masks.bitmask_x16(at => @edges[at + row_size] > on_side(at, high, low.flipped()))
  u32(first) | (u32(second) << 16)
}

// Clamps those of the sections in `lanes` whose summaries are enough to do it. A summary is enough
// if neither second value is reached, so that no count changes, or if all the items end up equal.
pub inline fn Node.clamp(edit self, lanes: Lanes, low: T, high: T, size: Int) {
  var edges = new_places<T>(), seconds = new_places<T>(), is_reached = new_places<T>()
  for at in 0..place_count {
    outer = on_side(at, high, low.flipped())
    inner = on_side(at, low, high.flipped())
    second = @edges[at].wrapping_plus(@steps[at])
    edges[at] = min(max(@edges[at], inner), outer)
    seconds[at] = min(max(second, inner), outer)
    is_reached[at] = if seconds[at] == edges[at] { T.highest } else { 0 }
  }

  var cuts = new_places<T>(), weights = new_places<T>(), is_flattened = new_places<T>()
  for at in 0..place_count {
    is_flat = edges[at] == edges[at ^ 1].flipped()
    is_clear = (is_reached[at] == 0) & (is_reached[at ^ 1] == 0)
    is_taken = lanes.has(at >> 1) & (is_flat | is_clear)
    count = @counts[at]

    is_flattened[at] = if is_taken & is_flat { T.highest } else { 0 }
    cuts[at] = if lanes.has(at >> 1) & is_clear { @edges[at].wrapping_minus(edges[at]) } else { 0 }
    weights[at] = on_side(at, T.wrapping(size) - count, count)
    @edges[at] = if is_taken { edges[at] } else { @edges[at] }
    @steps[at] = if is_taken { seconds[at].wrapping_minus(edges[at]) } else { @steps[at] }
    @counts[at] = if is_taken & is_flat { T.wrapping(size) } else { count }
  }

  // Lowering the largest items brings the others nearer to them, and so does raising the smallest.
  for k in 0..lane_count {
    nearer = cuts[2 * k].unsigned_times(weights[2 * k])
      + cuts[2 * k + 1].unsigned_times(weights[2 * k + 1])
    left = @shortfalls[k] - nearer
    @shortfalls[k] = if is_flattened[2 * k] == 0 { left } else { 0 }
  }
}

// Applies the changes that the section above took without passing them on, and then adds `amount`
// to the sections in `lanes`.
pub inline fn Node.catch_up(edit self, pending: Pending<T>, lanes: Lanes, amount: T, size: Int) {
  if @edges_outside(pending.low, pending.high) != 0 { @clamp_all(pending.low, pending.high, size) }
  @move(pending.shift, lanes, amount)
}

// A clamp that a section took whole is one that each of its parts can take whole.
simd fn Node.clamp_all(edit self, low: T, high: T, size: Int) {
  hint.no_inline()
  @clamp(all_lanes, low, high, size)
}

// Returns bit `2 * lane` for each of `lanes` that has an item outside `low..=high`.
pub inline fn Node.lanes_outside(self, lanes: Lanes, low: T, high: T) -> u64 {
  places = u64(@edges_outside(low, high))
  wanted = ((u64(1) << (2 * lanes.end)) - 1) >> (2 * lanes.first) << (2 * lanes.first)
  (places | (places >> 1)) & wanted & 0x5555_5555
}

// All that's pending below a section, if `above` is pending for the section itself.
pub inline fn Node.pending_with(self, lane: Lane, above: Pending<T>) -> Pending<T> {
  shift = @shifts[lane]
  Pending {
    low: above.clamp(@smallest(lane)).wrapping_minus(shift),
    high: above.clamp(@largest(lane)).wrapping_minus(shift),
    shift: shift.wrapping_plus(above.shift),
  }
}

// The total that some sections will have once they've caught up.
pub inline fn Node.current_total(self, lanes: Lanes, pending: Pending<T>, size: Int) -> T.Total {
  if @edges_outside(pending.low, pending.high) == 0 { return @total(lanes, pending.shift, size) }
  var clamped = copy self
  clamped.clamp_all(pending.low, pending.high, size)
  clamped.total(lanes, pending.shift, size)
}

pub inline fn Node.largest_in(self, lanes: Lanes) -> T { @edge_in(lanes, 0) }

pub inline fn Node.smallest_in(self, lanes: Lanes) -> T { @edge_in(lanes, 1).flipped() }

inline fn Node.edge_in(self, lanes: Lanes, side: Int) -> T {
  var best = T.lowest
  for at in 0..place_count {
    edge = @edges[at]
    best = max(best, if lanes.has(at >> 1) & (at & 1 == side) { edge } else { T.lowest })
  }

  best
}
