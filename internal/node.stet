// Sixteen sections of one size, side by side, so that a change is applied to all of them at once.
// Each is in a lane, and has a pair of places in the fields that a Digest also has.

part proofs/node, proofs/joining

import masks
import cpu/simd512
import ./block { Run, whole_run }
import ./digest {
  Digest, Row, edges_across, greatest, on_side, row_by, row_size, shares_across, side_of, side_sum,
  steps_across,
}
import ./pending { Limits, Pending, shifted_edge }
import ./proofs/facts {
  Change, Extent, Facts, Grid, Side, flat, gap_narrows, joined_side, means_add_up, shares_at,
}
import ./proofs/values { item, total }
import ./word { Word, fits, is_a_gap, mean_of, unsigned, whole_share }

pub const lane_bits = 4
pub const lane_count = 1 << lane_bits

const place_count = 2 * lane_count

pub type Lane = Int where 0 <= it < lane_count

pub data Node<T: Word> {
  edges: [T; place_count],
  // What has been added to a section, but not yet to what's below it. Several adds can take an item
  // from one end of a word's range to the other, which is further than a word holds, so a shift
  // wraps. That loses nothing, since an item fits both before and after it moves.
  shifts: [T; lane_count],
  // How far a section's mean is below its largest value. That gives its total, and like the steps
  // and the shares, it's unchanged when the whole section moves.
  gaps: [T.Gap; lane_count],
  steps: [T; place_count],
  shares: [T.Share; place_count],
}

// A node in which every item equals `value`.
pub inline fn uniform_node<T: Word>(value: T) -> Node<T> {
  claim every lane in 0..lane_count {
    result.facts(lane) == flat(value.int(), 1 << T.point) and result.shift(lane) == 0
  }

  zero: T = 0
  var edges = [zero; place_count]
  for at in 0..place_count { edges[at] = on_side(at, value, value.flipped()) }
  Node {
    edges,
    shifts: [zero; lane_count],
    gaps: [T.gap(0); lane_count],
    steps: [zero; place_count],
    shares: [whole_share<T>().share(0); place_count],
  }
}

pub inline fn Node.mean(self, lane: Lane) -> T.Total {
  claim T.widen(result) == @facts(lane).mean

  mean_of(@edges[2 * lane]) - T.of_gap(@gaps[lane])
}

// A section's largest value, or its smallest.
pub inline fn Node.extreme(self, lane: Lane, is_largest: Bool) -> Int {
  claim result == if is_largest { @facts(lane).largest() } else { @facts(lane).smallest() }

  if is_largest { @edges[2 * lane].int() } else { @edges[2 * lane + 1].flipped().int() }
}

// The next value in from that extreme, or the extreme itself if all the items are equal.
pub inline fn Node.second(self, lane: Lane, is_largest: Bool) -> Int {
  claim result == if is_largest { @facts(lane).high.second } else { -1 - @facts(lane).low.second }

  at = 2 * lane + Int(not is_largest)
  second = @edges[at].wrapping_plus(@steps[at])
  if is_largest { second.int() } else { second.flipped().int() }
}

// The share of a section's items that are at that extreme.
pub inline fn Node.share(self, lane: Lane, is_largest: Bool) -> Int {
  claim result == if is_largest { @facts(lane).high.share } else { @facts(lane).low.share }

  T.of_share(@shares[2 * lane + Int(not is_largest)]).int()
}

// Only an add needs a record of its own. What clamps there were show in the section's edges.
pub inline fn Node.pending(self, lane: Lane) -> Pending<T> {
  claim if @is_sound(lane) {
    result.is_sound() and result.change() == @facts(lane).pending(@shift(lane))
  }

  pending_from(@edges_of(lane), @shifts[lane])
}

// All that's pending below a section, if `above` is pending for the section itself.
pub inline fn Node.pending_with(self, lane: Lane, above: Pending<T>) -> Pending<T> {
  spec facts = @facts(lane)
  spec change = above.change()
  claim if @is_sound(lane) and above.is_sound() and facts.can_take(change) {
    result.is_sound() and result.change().follows(facts, @shift(lane), change)
  }

  own = pending_from(above.limits.clamp_pairs(@edges_of(lane)), @shifts[lane])
  Pending { limits: own.limits, shift: own.shift.wrapping_plus(above.shift) }
}

inline fn Node.edges_of(self, lane: Lane) -> Row<T> { row_by(k => @edges[2 * lane + (k & 1)]) }

// The limits are the edges with the shift undone, which is to move each as its partner would be.
inline fn pending_from<T: Word>(edges: Row<T>, shift: T) -> Pending<T> {
  Pending { limits: Limits { pairs: row_by(k => shifted_edge(k ^ 1, edges[k], shift)) }, shift }
}

// Stores the summary of a section that has nothing pending.
pub inline fn Node.set(edit self, lane: Lane, digest: Digest<T>, mean: T.Total) {
  proved require digest.facts(mean).is_possible(1 << T.point)
  claim if digest.is_even() { @facts(lane) == digest.facts(mean) and @shift(lane) == 0 }
  claim every other in 0..lane_count {
    other == lane
      or (@facts(other) == (old self).facts(other) and @shift(other) == (old self).shift(other))
  }

  put_pair(edit @edges, lane, digest.edges)
  put_pair(edit @steps, lane, digest.steps)
  put_pair(edit @shares, lane, digest.shares)
  for k in 0..lane_count {
    @shifts[k] = if i32(k) == i32(lane) { 0 } else { @shifts[k] }
  }

  gap = mean_of(digest.edges[0]) - mean
  @gaps[lane] = T.gap(gap)
}

// Whole rows are stored, since they're read next, and that would have to wait for a smaller store.
inline fn put_pair<P: Plain>(edit places: [P; place_count], lane: Lane, pair: Row<P>) {
  claim every at in 0..place_count {
    identical(places[at], if at / 2 == lane { pair[at % row_size] } else { (old places)[at] })
  }

  for half in 0..2 {
    start = half * row_size
    var row = copy pair
    for k in 0..row_size { row[k] = places[start + k] }
    for k in 0..row_size {
      row[k] = if i32((start + k) >> 1) == i32(lane) { pair[k] } else { row[k] }
    }

    for k in 0..row_size { places[start + k] = row[k] }
  }
}

// Returns pairs of edges, which between them cover the sections in `lanes`.
pub inline fn Node.edges_in(self, lanes: Run) -> Row<T> {
  claim every side in 0..2 { @has_edge(lanes, side, greatest(result, side)) }

  edges = row_by(k => max(@edge_if_in(lanes, k), @edge_if_in(lanes, k + row_size)))
  proof finds_edge(self, lanes, 0, edges)
  edges
}

inline fn Node.edge_if_in(self, lanes: Run, at: Int) -> T {
  edge = @edges[at]
  if lanes.has(at >> 1) { edge } else { T.lowest }
}

// The summary of all the sections together.
pub inline fn Node.digest(self) -> Digest<T> {
  claim result.is_even()
  claim if every lane in 0..lane_count { @facts(lane).is_ordered() } {
    every side in 0..2 { result.side(side).joins(@sides(side)) }
  }

  edges = edges_across(@edges_in(whole_run))
  steps = row_by(k => @step_from(k, edges[k]).unsigned_max(@step_from(k + row_size, edges[k])))
  shares = row_by(k => @share_at(k, edges[k]) + @share_at(k + row_size, edges[k]))
  digest = Digest { edges, steps: steps_across(steps), shares: shares_across(shares, lane_bits) }
  prove digest.is_even()
  proof if every lane in 0..lane_count { @facts(lane).is_ordered() } {
    joins_side(self, 0, steps, shares, digest)
    joins_side(self, 1, steps, shares, digest)
  }

  digest
}

// The step from `edge`, which no item is beyond, to the nearest other value in a section.
inline fn Node.step_from(self, at: Int, edge: T) -> T {
  step = @steps[at]
  if @edges[at] == edge { step } else { @edges[at].wrapping_minus(edge) }
}

inline fn Node.share_at(self, at: Int, edge: T) -> T {
  share = T.of_share(@shares[at])
  if @edges[at] == edge { share } else { 0 }
}

pub inline fn Node.overall_mean(self) -> T.Total {
  claim T.widen(result) == total(@means(0), 0, lane_count) >> lane_bits

  T.shifted_down(@sum_of_means(whole_run, 0), lane_bits)
}

// The sum of some sections' means, once they've moved by `shift`.
pub inline fn Node.sum_of_means(self, lanes: Run, shift: T) -> T.Total {
  claim T.widen(result) == total(@means(shift), lanes.first, min(lanes.end, lane_count))

  largest = row_by(k => @edges[2 * k].wrapping_plus(shift))
  nothing: T.Total = 0
  var means = [nothing; lane_count]
  for k in 0..lane_count { means[k] = mean_of(largest[k]) - T.of_gap(@gaps[k]) }
  var sum = nothing
  for k in 0..lane_count {
    invariant T.widen(sum) == total(@means(shift), lanes.first, min(lanes.end, k))

    sum += if lanes.has(k) { means[k] } else { nothing }
  }

  sum
}

// The same, once they've caught up.
pub simd fn Node.current_sum_of_means(self, lanes: Run, pending: Pending<T>) -> T.Total {
  proved require pending.is_sound()
  proved require every lane in 0..lane_count {
    @is_sound(lane) and @facts(lane).can_take(pending.change())
  }

  claim T.widen(result)
    == total(@means_after(pending.change()), lanes.first, min(lanes.end, lane_count))

  simd512.enable()
  if not @is_outside(pending.limits) {
    proof means_catch_up(self, self, lanes, pending)
    return @sum_of_means(lanes, pending.shift)
  }

  var clamped = copy self
  clamped.clamp(whole_run, pending.limits)
  proof means_catch_up(self, clamped, lanes, pending)
  clamped.sum_of_means(lanes, pending.shift)
}

// Applies the changes that the section above took without passing them on, and then adds `amount`
// to the sections in `lanes`. A clamp that a section took whole is one that its parts can too.
pub inline fn Node.catch_up(edit self, pending: Pending<T>, lanes: Run, amount: Int) {
  proved require pending.is_sound()
  proved require every lane in 0..lane_count {
    @is_sound(lane) and @facts(lane).can_take(pending.change())
  }

  claim every lane in 0..lane_count {
    change = pending.change().plus(if lanes.has(lane) { amount } else { 0 })
    if (old self).has_room(lane, change) { @has_taken(old self, lane, change) }
  }

  if @is_outside(pending.limits) { @clamp(whole_run, pending.limits) }

  spec clamped = self
  @move(pending.shift, lanes, amount)
  prove every lane in 0..lane_count {
    added = if lanes.has(lane) { amount } else { 0 }
    change = pending.change().plus(added)
    if (old self).has_room(lane, change) { @has_taken(old self, lane, change) }
  } by {
    catches_up(old self, clamped, self, lane, pending, if lanes.has(lane) { amount } else { 0 })
  }
}

// Moves every section by `shift`, and those in `lanes` by `amount` as well.
pub inline fn Node.move(edit self, shift: T, lanes: Run, amount: Int) {
  claim every lane in 0..lane_count {
    @has_moved(
      old self,
      lane,
      shift.wrapping_plus(T.wrapping(if lanes.has(lane) { amount } else { 0 })),
    )
  }

  both = shift.wrapping_plus(T.wrapping(amount))
  for half in 0..2 {
    start = half * row_size
    shifts = row_by(k => if lanes.has((start + k) >> 1) { both } else { shift })
    edges = row_by(k => shifted_edge(k, @edges[start + k], shifts[k]))
    for k in 0..row_size { @edges[start + k] = edges[k] }
  }

  for k in 0..lane_count {
    @shifts[k] = @shifts[k].wrapping_plus(if lanes.has(k) { both } else { shift })
  }
}

inline fn Node.is_outside(self, limits: Limits<T>) -> Bool {
  claim if limits.is_sound() {
    result == any lane in 0..lane_count { not @facts(lane).is_within(limits.change()) }
  }

  edges = @edges_in(whole_run)
  masks.bitmask_x16(k => edges[k] > limits.pairs[k]) != 0
}

// Returns bit `2 * lane` for each of `lanes` that has an item outside the limits.
pub inline fn Node.lanes_outside(self, lanes: Run, limits: Limits<T>) -> u64 {
  claim if limits.is_sound() {
    every k in 0..64 {
      has_bit(result, k)
        == (k < place_count
          and k % 2 == 0
          and lanes.has(k / 2)
          and not @facts(k / 2).is_within(limits.change()))
    }
  }

  first = masks.bitmask_x16(k => lanes.has(k >> 1) & (@edges[k] > limits.pairs[k]))
  second = masks.bitmask_x16(
    k => lanes.has((k + row_size) >> 1) & (@edges[k + row_size] > limits.pairs[k])
  )
  places = u64(first) | (u64(second) << 16)
  (places | (places >> 1)) & 0x5555_5555
}

// Clamps those of the sections in `lanes` whose summaries are enough to do it. A summary is enough
// if neither second value is reached, so that no share changes, or if all the items end up equal.
pub simd fn Node.clamp(edit self, lanes: Run, limits: Limits<T>) {
  proved require limits.is_sound()
  proved require every lane in 0..lane_count { @may_clamp(lane, lanes) }
  claim every lane in 0..lane_count {
    @facts(lane) == (old self).clamped(lane, lanes, limits.change())
  }

  claim identical(@shifts, old @shifts)

  simd512.enable()
  @clamp_row(0, lanes, limits)
  @clamp_row(row_size, lanes, limits)
}

inline fn Node.clamp_row(edit self, start: Int, lanes: Run, limits: Limits<T>) {
  spec before = old self
  spec change = limits.change()
  proved require start == 0 or start == row_size, limits.is_sound()
  proved require every lane in start / 2..start / 2 + row_size / 2 { before.may_clamp(lane, lanes) }
  claim every lane in 0..lane_count {
    is_in_row = start <= 2 * lane < start + row_size
    @facts(lane) == if is_in_row { before.clamped(lane, lanes, change) } else { before.facts(lane) }
  }

  zero: T = 0
  whole = whole_share<T>()
  old_edges = row_by(k => @edges[start + k])
  edges = limits.clamp_pairs(old_edges)
  seconds = limits.clamp_pairs(row_by(k => old_edges[k].wrapping_plus(@steps[start + k])))
  steps = row_by(k => seconds[k].wrapping_minus(edges[k]))
  other_edges = row_by(k => edges[k ^ 1].flipped())
  other_steps = row_by(k => steps[k ^ 1])
  prove every k in 0..row_size { before.clamps_to(start + k, change, edges[k], steps[k]) }

  // Lowering the largest items narrows the gap for all the others, and raising the smallest narrows
  // it for those items themselves.
  var cuts = [zero; row_size], weights = [zero.share(0); row_size], flats = [zero; row_size]
  for k in 0..row_size {
    invariant every at in 0..place_count {
      if start <= at < start + k {
        before.is_clamped(at, lanes, change, @edges[at], @steps[at], @shares[at])
      } else {
        @edges[at] == before.edges[at]
          and @steps[at] == before.steps[at]
          and @shares[at] == before.shares[at]
      }
    }

    invariant every j in 0..k {
      before.is_cut(start + j, lanes, change, cuts[j], weights[j], flats[j])
    }

    at = start + k
    is_flat = lanes.has(at >> 1) & (edges[k] == other_edges[k])
    is_clear = lanes.has(at >> 1) & (steps[k] != zero) & (other_steps[k] != zero)
    (step, share) = (@steps[at], @shares[at])

    flats[k] = if is_flat { T.highest } else { zero }
    cuts[k] = if is_clear { old_edges[k].wrapping_minus(edges[k]) } else { zero }
    weights[k] = on_side(k, whole - T.of_share(share), T.of_share(share)).share(0)
    @edges[at] = if is_flat | is_clear { edges[k] } else { old_edges[k] }
    @steps[at] = if is_flat | is_clear { steps[k] } else { step }
    @shares[at] = if is_flat { whole.share(0) } else { share }
    proof {
      prove start + (k ^ 1) == at + 1 - 2 * (at % 2)
      clamps_place(
        before,
        at,
        lanes,
        change,
        edges[k],
        steps[k],
        edges[k ^ 1],
        steps[k ^ 1],
        is_flat,
        is_clear,
        @shares[at],
        weights[k],
      )
    }
  }

  prove every k in 0..row_size / 2 {
    is_a_gap<T>(@gap_after(start / 2 + k, 2 * k, cuts, weights, flats))
  } by {
    prove before.is_cut(start + 2 * k, lanes, change, cuts[2 * k], weights[2 * k], flats[2 * k])
    narrows_gap(before, start / 2 + k, 2 * k, lanes, change, cuts, weights, flats)
    unfold @gap_after(start / 2 + k, 2 * k, cuts, weights, flats)
  }

  @narrow_gaps(start, cuts, weights, flats)
  prove every lane in 0..lane_count {
    is_in_row = start <= 2 * lane < start + row_size
    @facts(lane) == if is_in_row { before.clamped(lane, lanes, change) } else { before.facts(lane) }
  } by {
    if start <= 2 * lane < start + row_size {
      k = 2 * lane - start
      prove T.widen(T.of_gap(@gaps[lane])) == before.gap_after(lane, k, cuts, weights, flats)
      clamps_lane(before, self, lane, k, lanes, change, cuts, weights, flats)
    } else {
      unfold before.facts(lane)
    }
  }
}

inline fn Node.narrow_gaps(
  edit self,
  start: Int,
  cuts: Row<T>,
  weights: Row<T.Share>,
  flats: Row<T>,
) {
  proved require start == 0 or start == row_size
  proved require every k in 0..row_size / 2 {
    is_a_gap<T>(@gap_after(start / 2 + k, 2 * k, cuts, weights, flats))
  }

  claim every lane in 0..lane_count {
    if start <= 2 * lane < start + row_size {
      T.widen(T.of_gap(@gaps[lane]))
        == (old self).gap_after(lane, 2 * lane - start, cuts, weights, flats)
    } else {
      @gaps[lane] == (old @gaps)[lane]
    }
  }

  nothing: T.Total = 0
  var gaps = [nothing; row_size / 2]
  for k in 0..row_size / 2 {
    invariant every j in 0..k {
      T.widen(gaps[j]) == @gap_after(start / 2 + j, 2 * j, cuts, weights, flats)
    }

    narrowed = T.of_gap(@gaps[start / 2 + k])
      - cuts[2 * k].unsigned_times(weights[2 * k])
      - cuts[2 * k + 1].unsigned_times(weights[2 * k + 1])
    gaps[k] = if flats[2 * k] == 0 { narrowed } else { nothing }
  }

  for k in 0..row_size / 2 { @gaps[start / 2 + k] = T.gap(gaps[k]) }
}
