// Why each section that a clamp comes to either takes it whole, or has reason to be gone into.

part of tree

spec fn State.is_clamping(self, span: Span, limits: Limits<T>) -> Bool {
  @is_updating()
    and span == @update.span
    and limits.is_sound()
    and @update.change == limits.change()
}

// Whether a clamp has opened a section, and the node below has caught up but not yet been clamped.
spec fn State.can_clamp_below(self, spot: Spot, span: Span, limits: Limits<T>) -> Bool {
  @is_consistent()
    and @is_clamping(span, limits)
    and span.touches(spot)
    and @layout.has_node_below(spot)
    and @progress.stage(spot) == :open
    and every lane in 0..lane_count { @progress.stage(spot.child(lane)) == :waiting }
}

spec fn all_waiting() -> [Bool] {
  opaque

  claim result.size == lane_count and every lane in 0..lane_count { result[lane] }

  range_list(0, lane_count).map(_ => true)
}

// A mask of lanes has bit `2 * lane` for each.
spec fn is_lane_mask(mask: u64) -> Bool {
  every k in 0..64 { not has_bit(mask, k) or (k < 2 * lane_count and k % 2 == 0) }
}

spec fn lanes_in(mask: u64) -> [Bool] {
  opaque

  claim result.size == lane_count
    and every lane in 0..lane_count { result[lane] == has_bit(mask, 2 * lane) }

  range_list(0, lane_count).map(lane => has_bit(mask, 2 * lane))
}

spec fn State.has_reasons(self, spot: Spot, mask: u64) -> Bool {
  every lane in 0..lane_count {
    not has_bit(mask, 2 * lane)
      or (@layout.is_real(spot.child(lane)) and may_descend(@update, spot.child(lane)))
  }
}

// Whether a lane has taken a clamp if it could, unless it had nothing to do.
spec fn has_clamped<T: Word>(
  was: Node<T>,
  now: Node<T>,
  lane: Int,
  lanes: Run,
  change: Change,
) -> Bool {
  opaque

  require 0 <= lane < lane_count

  identical(now.shifts, was.shifts)
    and (now.facts(lane) == was.clamped(lane, lanes, change)
      or (now.facts(lane) == was.facts(lane)
        and (not lanes.has(lane) or was.facts(lane).is_within(change))))
}

proof fn root_describes<T: Word>(state: State<T>) {
  spec top = state.layout.top

  require state.is_at_rest(state.update.after), state.layout.size > 0

  claim state.nodes.size > 0 and block_bits + lane_bits * top <= T.point
  claim total(state.nodes[0].means(0), 0, lane_count)
    == total(state.update.after, 0, size_on(top + 1)) * weight_on<T>(top)

  values_fit(state)
  node_describes(state, state.layout.whole(), state.update.after)
}

// Nothing is ever pending above the root, so it has no catching up to do.
proof fn opens_root<T: Word>(was: State<T>, now: State<T>) {
  spec whole = was.layout.whole()

  require was.is_at_rest(was.update.before), was.is_updating()
  require now == State { ..was, progress: was.progress.enter(whole, all_waiting()) }

  claim now.is_consistent() and was.update.span.touches(whole)
}

// The padded total changes by as much as the range's does, and the padding by the last item's
// change.
proof fn changes_total(update: Update, size: Int, end: Int, to: Int) {
  spec from = update.span.from
  spec change = item(update.after, to - 1) - item(update.before, to - 1)

  require update.is_right(end), update.before.size == size, update.after.size == size
  require from < to <= size <= end, update.span.to == if to == size { end } else { to }

  claim item(update.after, to - 1) == update.change.of(item(update.before, to - 1))
  claim total(update.after, 0, end) - total(update.before, 0, end)
    == total(update.after, from, to)
      - total(update.before, from, to)
      + change * (update.span.to - to)

  total_differs_in(update.after, update.before, 0, end, from, update.span.to)
  total_splits(update.after, from, to, update.span.to)

  total_moves(update.after, update.before, to, update.span.to, change)
}

proof fn stays_true<T: Word>(
  facts: Facts,
  shift: Int,
  spot: Spot,
  seen: [Int],
  values: [Int],
  below: [Int],
) {
  require is_true<T>(facts, shift, spot, seen, below)
  require every at in spot.start()..spot.end() { item(values, at) == item(seen, at) }
  claim is_true<T>(facts, shift, spot, values, below)

  unfold is_true<T>(facts, shift, spot, seen, below)
  describes_a_copy(facts, seen, extent_of<T>(spot), values, extent_of<T>(spot))
}

// A section that's in the span, and is left with an item outside the limits, meets the rule.
proof fn has_reason<T: Word>(state: State<T>, spot: Spot, facts: Facts) {
  spec update = state.update
  spec extent = extent_of<T>(spot)

  require state.is_consistent(), state.is_updating(), update.change.shift == 0
  require 0 <= spot.level <= state.layout.top, facts.describes(update.before, extent)
  require update.span.touches(spot), not facts.is_within(update.change)
  require not update.span.covers(spot) or not facts.can_take(update.change)

  claim may_descend(update, spot) and state.layout.is_real(spot)

  edges_are_extremes(facts, update.before, extent)
  if update.span.covers(spot) {
    true_facts_are_possible(facts, update.before, extent)
    prove has(update.before, extent, facts.high.second)
      and has(update.before, extent, facing(1, facts.low.second))

    // The padding is all equal, so it's never gone into.
    prove every at in state.layout.size..spot.end() {
      item(update.before, at) == item(update.before, state.layout.size)
    }
  } else {
    cut_is_real(state, spot)
  }
}

proof fn clamps_lane<T: Word>(
  was: State<T>,
  node: Node<T>,
  spot: Spot,
  lane: Int,
  limits: Limits<T>,
  covered: Run,
  waits: Bool,
) {
  spec update = was.update
  spec child = spot.child(lane)

  require was.can_clamp_below(spot, update.span, limits), 0 <= lane < lane_count
  require 0 <= was.layout.index_below(spot) < was.nodes.size

  spec stale = was.node_below(spot)

  require has_clamped(stale, node, lane, covered, update.change),
    covered.has(lane) == update.span.covers(child)
  require waits == (update.span.touches(child) and not node.facts(lane).is_within(update.change))

  claim is_true<T>(
    node.facts(lane),
    node.shift(lane),
    child,
    if waits { update.before } else { update.after },
    was.progress.below(child),
  )
  claim not waits or (was.layout.is_real(child) and may_descend(update, child))

  (facts, below, extent) = (stale.facts(lane), was.progress.below(child), extent_of<T>(child))
  open_up(was, spot)
  children_fill(spot)
  prove is_true<T>(facts, stale.shift(lane), child, update.before, below)
  prove stale.is_sound(lane) and facts.describes(update.before, extent)

  unfold has_clamped(stale, node, lane, covered, update.change)
  prove every at in child.start()..child.end() {
    item(update.after, at)
      == if update.span.from <= at < update.span.to {
        update.change.of(item(update.before, at))
      } else {
        item(update.before, at)
      }
  }

  if covered.has(lane)
      and facts.can_take(update.change)
      and node.facts(lane) == facts.after(update.change, 1 << T.point) {
    prove not waits
    clamp_is_pending(stale, node, lane, update.change)
    lane_takes(stale, node, lane, child, update.change, update.before, below, update.after)
  } else {
    if waits {
      has_reason(was, child, facts)
    } else {
      edges_are_extremes(facts, update.before, extent)
      stays_true<T>(facts, stale.shift(lane), child, update.before, update.after, below)
    }
  }
}

proof fn clamps_lanes<T: Word>(
  was: State<T>,
  now: State<T>,
  spot: Spot,
  limits: Limits<T>,
  covered: Run,
  touched: Run,
  outside: u64,
) {
  spec span = was.update.span

  require was.can_clamp_below(spot, span, limits),
    now.differs_below(was, spot),
    identical(now.stored, was.stored)
  require now.progress == was.progress.enter(spot, lanes_in(outside)),
    0 <= now.layout.index_below(spot) < now.nodes.size

  spec node = now.node_below(spot)

  require every lane in 0..lane_count {
    has_clamped(was.node_below(spot), node, lane, covered, limits.change())
      and covered.has(lane) == span.covers(spot.child(lane))
      and touched.has(lane) == span.touches(spot.child(lane))
      and has_bit(outside, 2 * lane)
        == (touched.has(lane) and not node.facts(lane).is_within(limits.change()))
  }

  claim now.is_consistent() and now.has_reasons(spot, outside)

  waits = lanes_in(outside)
  prove every lane in 0..lane_count {
    child = spot.child(lane)
    is_true<T>(
      node.facts(lane),
      node.shift(lane),
      child,
      if waits[lane] { was.update.before } else { was.update.after },
      was.progress.below(child),
    ) and (not waits[lane] or (was.layout.is_real(child) and may_descend(was.update, child)))
  } by {
    clamps_lane(was, node, spot, lane, limits, covered, waits[lane])
  }

  enters(was, now, spot, waits)
}

proof fn clamps_block<T: Word>(
  state: State<T>,
  spot: Spot,
  pending: Pending<T>,
  span: Span,
  limits: Limits<T>,
) {
  require state.is_consistent(),
    state.is_clamping(span, limits),
    state.layout.is_real(spot),
    spot.level == 0
  require state.is_pending(pending, spot, state.update.before)
  claim every k in 0..block_size {
    current = pending.change().of(item(state.progress.below(spot), spot.start() + k))
    item(state.update.after, spot.start() + k)
      == if span.from <= spot.start() + k < span.to { limits.change().of(current) } else { current }
  }

  claim spot.end() == spot.start() + block_size
}
