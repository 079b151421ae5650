// What a node's lanes mean in exact numbers, which is how its claims speak of them.

part of node

pub spec fn Node.side(self, at: Int) -> Side {
  require 0 <= at < place_count

  side_of<T>(@edges[at], @steps[at], @shares[at])
}

// What a lane says about its section's items.
pub spec fn Node.facts(self, lane: Int) -> Facts {
  opaque

  require 0 <= lane < lane_count

  mean = @edges[2 * lane].int() * (1 << T.point) - T.widen(T.of_gap(@gaps[lane]))
  Facts { high: @side(2 * lane), low: @side(2 * lane + 1), mean }
}

// How far a section has really moved, since its changes were last passed down.
pub spec fn Node.shift(self, lane: Int) -> Int {
  opaque

  require 0 <= lane < lane_count

  @edges[2 * lane].int() - @edges[2 * lane].wrapping_minus(@shifts[lane]).int()
}

// Whether a lane's summary could be true, and its shift can be undone within a word.
pub spec fn Node.is_sound(self, lane: Int) -> Bool {
  require 0 <= lane < lane_count

  @facts(lane).is_possible(1 << T.point) and fits<T>(@facts(lane).smallest() - @shift(lane))
}

pub spec fn Node.may_clamp(self, lane: Int, lanes: Run) -> Bool {
  opaque

  require 0 <= lane < lane_count

  not lanes.has(lane) or @facts(lane).is_possible(1 << T.point)
}

// What a lane says after a clamp of `lanes`, which it takes only if it can do so whole.
pub spec fn Node.clamped(self, lane: Int, lanes: Run, change: Change) -> Facts {
  opaque

  require 0 <= lane < lane_count

  facts = @facts(lane)
  if lanes.has(lane) and facts.can_take(change) { facts.after(change, 1 << T.point) } else { facts }
}

// Whether these are a place's edge and step, once its two values are clamped.
spec fn Node.clamps_to(self, at: Int, change: Change, edge: T, step: T) -> Bool {
  opaque

  require 0 <= at < place_count

  edge.int() == change.facing(at % 2, @side(at).edge)
    and edge.wrapping_plus(step).int() == change.facing(at % 2, @side(at).second)
}

// Whether these are what a place should hold after a clamp.
spec fn Node.is_clamped(
  self,
  at: Int,
  lanes: Run,
  change: Change,
  edge: T,
  step: T,
  share: T.Share,
) -> Bool {
  opaque

  require 0 <= at < place_count

  side_of<T>(edge, step, share) == @clamped(at / 2, lanes, change).side(at % 2)
}

// Whether these are what `clamp_row` should note about a place, for working out the gaps.
spec fn Node.is_cut(
  self,
  at: Int,
  lanes: Run,
  change: Change,
  cut: T,
  weight: T.Share,
  flat: T,
) -> Bool {
  opaque

  require 0 <= at < place_count

  facts = @facts(at / 2)
  is_flat = lanes.has(at / 2) and facts.is_flattened_by(change)
  is_clear = lanes.has(at / 2) and facts.can_take(change) and not is_flat
  (flat.int() != 0) == is_flat
    and T.widen(cut.unsigned_times(weight))
      == if is_clear { facts.narrowing(at % 2, change, 1 << T.point) } else { 0 }
}

spec fn Node.gap_after(
  self,
  lane: Int,
  k: Int,
  cuts: Row<T>,
  weights: Row<T.Share>,
  flats: Row<T>,
) -> Int {
  opaque

  require 0 <= lane < lane_count, 0 <= k < row_size - 1

  if flats[k].int() != 0 { return 0 }
  T.widen(T.of_gap(@gaps[lane]))
    - T.widen(cuts[k].unsigned_times(weights[k]))
    - T.widen(cuts[k + 1].unsigned_times(weights[k + 1]))
}

// What `clamp_row` chooses for one place is right.
proof fn clamps_place<T: Word>(
  node: Node<T>,
  at: Int,
  lanes: Run,
  change: Change,
  edge: T,
  step: T,
  other_edge: T,
  other_step: T,
  is_flat: Bool,
  is_clear: Bool,
  new_share: T.Share,
  weight: T.Share,
) {
  require 0 <= at < place_count, node.may_clamp(at / 2, lanes)
  require change.low <= change.high, change.shift == 0
  require node.clamps_to(at, change, edge, step)
  require node.clamps_to(at + 1 - 2 * (at % 2), change, other_edge, other_step)
  require is_flat == (lanes.has(at / 2) and edge == other_edge.flipped())
  require is_clear == (lanes.has(at / 2) and step.int() != 0 and other_step.int() != 0)

  spec share = T.of_share(node.shares[at]).int()

  require T.of_share(new_share).int() == if is_flat { 1 << T.point } else { share }
  require T.of_share(weight).int() == if at % 2 == 0 { (1 << T.point) - share } else { share }

  claim node.is_clamped(
    at,
    lanes,
    change,
    if is_flat or is_clear { edge } else { node.edges[at] },
    if is_flat or is_clear { step } else { node.steps[at] },
    new_share,
  )

  claim node.is_cut(
    at,
    lanes,
    change,
    if is_clear { node.edges[at].wrapping_minus(edge) } else { T.wrapping(0) },
    weight,
    if is_flat { T.highest } else { T.wrapping(0) },
  )

  (lane, side) = (at / 2, at % 2)
  facts = node.facts(lane)
  prove facts.side(side) == node.side(at) and facts.side(1 - side) == node.side(at + 1 - 2 * side)

  prove if lanes.has(lane) { facts.is_ordered() }
  prove edge.int() == change.facing(side, facts.side(side).edge)
  prove edge.wrapping_plus(step).int() == change.facing(side, facts.side(side).second)
  prove (step.int() != 0) == (edge.int() != change.facing(side, facts.side(side).second))
  prove (other_step.int() != 0)
    == (other_edge.int() != change.facing(1 - side, facts.side(1 - side).second))
  prove is_flat == (lanes.has(lane) and facts.is_flattened_by(change))
  prove is_clear == (lanes.has(lane) and facts.can_take(change) and not is_flat)
  prove if is_flat { step.int() == 0 }
  cut = if is_clear { node.edges[at].wrapping_minus(edge) } else { T.wrapping(0) }
  prove unsigned(cut) == if is_clear { facts.side(side).edge - edge.int() } else { 0 }
  prove if is_clear {
    unsigned(cut) * T.of_share(weight).int() == facts.narrowing(side, change, 1 << T.point)
  }
}

// What's noted about a lane's two places gives its new gap, which is no wider than it was.
proof fn narrows_gap<T: Word>(
  node: Node<T>,
  lane: Int,
  k: Int,
  lanes: Run,
  change: Change,
  cuts: Row<T>,
  weights: Row<T.Share>,
  flats: Row<T>,
) {
  require 0 <= lane < lane_count, 0 <= k < row_size - 1, node.may_clamp(lane, lanes)
  require change.low <= change.high, change.shift == 0
  require node.is_cut(2 * lane, lanes, change, cuts[k], weights[k], flats[k])
  require node.is_cut(2 * lane + 1, lanes, change, cuts[k + 1], weights[k + 1], flats[k + 1])

  spec gap = node.gap_after(lane, k, cuts, weights, flats)
  claim gap == node.clamped(lane, lanes, change).gap(1 << T.point) and is_a_gap<T>(gap)

  if lanes.has(lane) { gap_narrows(node.facts(lane), change, 1 << T.point) }
}

// The two places and the gap together make the lane's new summary.
proof fn clamps_lane<T: Word>(
  before: Node<T>,
  after: Node<T>,
  lane: Int,
  k: Int,
  lanes: Run,
  change: Change,
  cuts: Row<T>,
  weights: Row<T.Share>,
  flats: Row<T>,
) {
  require 0 <= lane < lane_count, 0 <= k < row_size - 1, before.may_clamp(lane, lanes)
  require change.low <= change.high, change.shift == 0
  require every at in 2 * lane..2 * lane + 2 {
    before.is_clamped(at, lanes, change, after.edges[at], after.steps[at], after.shares[at])
  }

  require before.is_cut(2 * lane, lanes, change, cuts[k], weights[k], flats[k])
  require before.is_cut(2 * lane + 1, lanes, change, cuts[k + 1], weights[k + 1], flats[k + 1])
  require T.widen(T.of_gap(after.gaps[lane])) == before.gap_after(lane, k, cuts, weights, flats)
  claim after.facts(lane) == before.clamped(lane, lanes, change)

  narrows_gap(before, lane, k, lanes, change, cuts, weights, flats)
}

// Whether a section's items would still fit in a word after a change.
pub spec fn Node.has_room(self, lane: Int, change: Change) -> Bool {
  require 0 <= lane < lane_count

  fits<T>(change.of(@facts(lane).smallest())) and fits<T>(change.of(@facts(lane).largest()))
}

// Whether a lane has taken a change whole, and has it pending along with what it had before.
pub spec fn Node.has_taken(self, before: Node<T>, lane: Int, change: Change) -> Bool {
  opaque

  require 0 <= lane < lane_count

  @facts(lane) == before.facts(lane).after(change, 1 << T.point)
    and @facts(lane).pending(@shift(lane)).follows(before.facts(lane), before.shift(lane), change)
    and fits<T>(@facts(lane).smallest() - @shift(lane))
}

// Whether a lane has moved by `shift`, in arithmetic that wraps.
pub spec fn Node.has_moved(self, before: Node<T>, lane: Int, shift: T) -> Bool {
  require 0 <= lane < lane_count

  @edges[2 * lane] == before.edges[2 * lane].wrapping_plus(shift)
    and @edges[2 * lane + 1] == before.edges[2 * lane + 1].wrapping_minus(shift)
    and @shifts[lane] == before.shifts[lane].wrapping_plus(shift)
    and identical(@steps, before.steps)
    and identical(@shares, before.shares)
    and identical(@gaps, before.gaps)
}

// Wrapping loses nothing, if the items fit in a word both before and after they move.
pub proof fn moves_exactly<T: Word>(
  before: Node<T>,
  after: Node<T>,
  lane: Int,
  shift: T,
  amount: Int,
) {
  require 0 <= lane < lane_count, after.has_moved(before, lane, shift)

  spec facts = before.facts(lane)

  require facts.is_ordered()
  require fits<T>(facts.smallest() + amount), fits<T>(facts.largest() + amount)
  require before.edges[2 * lane].wrapping_plus(shift).int() == facts.largest() + amount

  claim after.facts(lane) == facts.moved(amount, 1 << T.point)
  claim after.shift(lane) == before.shift(lane) + amount
}

proof fn catches_up<T: Word>(
  before: Node<T>,
  clamped: Node<T>,
  after: Node<T>,
  lane: Int,
  pending: Pending<T>,
  amount: Int,
) {
  require 0 <= lane < lane_count, Int.min_value() <= amount <= Int.max_value()

  spec limits = pending.limits.change()
  spec change = pending.change().plus(amount)
  spec facts = before.facts(lane)

  require pending.is_sound(), before.is_sound(lane), facts.can_take(pending.change())
  require clamped.facts(lane) == facts.after(limits, 1 << T.point)
    or (facts.is_within(limits) and clamped.facts(lane) == facts)
  require identical(clamped.shifts, before.shifts)
  require after.has_moved(clamped, lane, pending.shift.wrapping_plus(T.wrapping(amount)))
  require before.has_room(lane, change)

  claim after.has_taken(before, lane, change)

  prove clamped.facts(lane) == facts.after(limits, 1 << T.point)
  prove clamped.facts(lane).moved(change.shift, 1 << T.point) == facts.after(change, 1 << T.point)
  clamp_is_pending(before, clamped, lane, limits)
  prove clamped.edges[2 * lane].int() == limits.of(facts.largest())
}

// A clamp needs no record of its own, since it shows in the section's edges.
pub proof fn clamp_is_pending<T: Word>(before: Node<T>, after: Node<T>, lane: Int, change: Change) {
  require 0 <= lane < lane_count,
    before.is_sound(lane),
    change.low <= change.high,
    change.shift == 0
  require before.facts(lane).can_take(change), identical(after.shifts, before.shifts)
  require after.facts(lane) == before.facts(lane).after(change, 1 << T.point)
  claim after.has_taken(before, lane, change)
}
