// Why passing pending changes down to a node leaves each of its sections true.

part of tree

// Whether an update has come to a section that has a node below it, and knows what's pending.
spec fn State.can_enter(self, spot: Spot, pending: Pending<T>) -> Bool {
  @is_consistent()
    and @layout.has_node_below(spot)
    and @progress.stage(spot)
      == (if spot == @layout.whole() { Stage.settled } else { Stage.waiting })
    and @is_pending(pending, spot, @update.before)
}

// Whether the update is right, and its span is padded if it reaches the last item.
spec fn State.is_updating(self) -> Bool {
  end = size_on(@layout.top + 1)
  @update.is_right(end)
    and @update.before.size == @layout.size
    and @update.span.from < min(@update.span.to, @layout.size)
    and (@update.span.to < @layout.size or @update.span.to == end)
}

// A change to a range of the real items makes the same change to its padded span.
proof fn pads_rightly<T: Word>(state: State<T>, update: Update, to: Int) {
  spec size = state.layout.size
  spec end = size_on(state.layout.top + 1)
  spec from = update.span.from

  require state.is_consistent(), update.before == state.update.after
  require from < to <= size, update.span.to == if to == size { end } else { to }
  require update.before.size == size,
    update.after.size == size,
    update.change.low <= update.change.high
  require every at in 0..size {
    update.after[at]
      == if from <= at < to { update.change.of(update.before[at]) } else { update.before[at] }
  }

  require every at in from..to { fits<T>(update.after[at]) }

  claim update.is_right(end) and all_fit<T>(update.after) and size <= end
}

pub proof fn values_are_words<T: Word>(tree: Tree<T>) {
  require tree.is_valid()
  claim tree.values().size == tree.size() and every value in tree.values() { fits<T>(value) }
}

proof fn values_fit<T: Word>(state: State<T>) {
  require state.is_consistent()
  claim every at in 0..min(state.update.after.size, 1 << 58) { fits<T>(state.update.after[at]) }

  claim 0 <= state.layout.top < max_levels - 1
    and state.layout.size <= size_on(state.layout.top + 1) <= 1 << 54
  claim state.layout.whole().start() == 0
    and state.layout.whole().end() == size_on(state.layout.top + 1)
}

// A section that holds a real item is real, and above the root that's the whole tree.
proof fn holds_position<T: Word>(state: State<T>, level: Int, position: Int) {
  require state.is_consistent(),
    0 <= level <= state.layout.top + 1,
    0 <= position < state.layout.size
  claim state.layout.is_real(spot_at(level, position))
  claim (spot_at(level, position) == state.layout.whole()) == (level == state.layout.top + 1)
  claim spot_at(level, position).start() <= position < spot_at(level, position).end()
  claim spot_at(level, position).parent() == spot_at(level + 1, position)

  values_fit(state)
}

// What's pending above a node, each of its lanes can take whole.
proof fn lanes_can_take<T: Word>(state: State<T>, spot: Spot, change: Change, values: [Int]) {
  spec below = state.progress.below(spot)

  require state.is_consistent(),
    state.layout.has_node_below(spot),
    state.progress.stage(spot) != :open
  require change.leads(below, values, extent_of<T>(spot))

  claim 0 <= state.layout.index_below(spot) < state.nodes.size
  spec node = state.node_below(spot)
  claim every lane in 0..lane_count {
    node.is_sound(lane)
      and node.facts(lane).can_take(change)
      and change.leads(below, values, extent_of<T>(spot.child(lane)))
      and is_true<T>(
        node.facts(lane),
        node.shift(lane),
        spot.child(lane),
        below,
        state.progress.below(spot.child(lane)),
      )
  } by {
    child = spot.child(lane)
    open_up(state, spot)
    children_fill(spot)
    part_can_take(node.facts(lane), change, below, values, extent_of<T>(spot), extent_of<T>(child))
  }
}

proof fn can_catch_up<T: Word>(state: State<T>, spot: Spot, pending: Pending<T>) {
  require state.can_enter(spot, pending)
  claim 0 <= state.layout.index_below(spot) < state.nodes.size
  claim every lane in 0..lane_count {
    state.node_below(spot).is_sound(lane)
      and state.node_below(spot).facts(lane).can_take(pending.change())
  }

  lanes_can_take(state, spot, pending.change(), state.update.before)
}

// A lane that takes a change whole is true of the changed items, and has the change pending.
proof fn lane_takes<T: Word>(
  was: Node<T>,
  now: Node<T>,
  lane: Int,
  spot: Spot,
  change: Change,
  seen: [Int],
  below: [Int],
  values: [Int],
) {
  require 0 <= lane < lane_count, 0 <= spot.level, block_bits + lane_bits * spot.level <= T.point

  spec facts = was.facts(lane)
  spec extent = extent_of<T>(spot)

  require is_true<T>(facts, was.shift(lane), spot, seen, below),
    facts.can_take(change),
    change.low <= change.high
  require change.turns(seen, values, extent),
    all_fit<T>(values),
    0 <= spot.start(),
    spot.end() <= 1 << 58
  require not was.has_room(lane, change) or now.has_taken(was, lane, change)

  claim is_true<T>(now.facts(lane), now.shift(lane), spot, values, below)

  weight_is_exact<T>(spot)
  prove was.has_room(lane, change) by { edges_are_extremes(facts, seen, extent) }

  taken_whole(facts, change, seen, values, extent)
  true_facts_are_possible(now.facts(lane), values, extent)
  stays_pending(
    facts,
    was.shift(lane),
    change,
    below,
    seen,
    values,
    extent,
    now.facts(lane).pending(now.shift(lane)),
  )
}

proof fn caught_up<T: Word>(
  was: State<T>,
  now: State<T>,
  spot: Spot,
  pending: Pending<T>,
  lanes: Run,
  amount: Int,
  waits: [Bool],
) {
  require was.can_enter(spot, pending), was.update.leaves(spot, lanes, amount, waits)
  require now.differs_below(was, spot),
    identical(now.stored, was.stored),
    now.progress == was.progress.enter(spot, waits)
  require 0 <= now.layout.index_below(spot) < now.nodes.size

  spec node = now.node_below(spot)
  spec earlier = was.node_below(spot)

  require every lane in 0..lane_count {
    change = pending.change().plus(if lanes.has(lane) { amount } else { 0 })
    if earlier.has_room(lane, change) { node.has_taken(earlier, lane, change) }
  }

  claim now.is_consistent()

  open_up(was, spot)
  prove every lane in 0..lane_count {
    seen = if waits[lane] { was.update.before } else { was.update.after }
    is_true<T>(
      node.facts(lane),
      node.shift(lane),
      spot.child(lane),
      seen,
      was.progress.below(spot.child(lane)),
    )
  } by {
    lane_catches_up(
      was,
      node,
      spot,
      lane,
      pending,
      if lanes.has(lane) { amount } else { 0 },
      if waits[lane] { was.update.before } else { was.update.after },
    )
  }

  enters(was, now, spot, waits)
}

proof fn lane_catches_up<T: Word>(
  was: State<T>,
  node: Node<T>,
  spot: Spot,
  lane: Int,
  pending: Pending<T>,
  amount: Int,
  values: [Int],
) {
  spec child = spot.child(lane)
  spec change = pending.change().plus(amount)

  require was.can_enter(spot, pending),
    0 <= lane < lane_count,
    was.update.gives(child, amount, values),
    all_fit<T>(values)
  require 0 <= was.layout.index_below(spot) < was.nodes.size

  spec earlier = was.node_below(spot)

  require not earlier.has_room(lane, change) or node.has_taken(earlier, lane, change)

  claim is_true<T>(node.facts(lane), node.shift(lane), child, values, was.progress.below(child))

  below = was.progress.below(spot)
  open_up(was, spot)
  children_fill(spot)
  lanes_can_take(was, spot, pending.change(), was.update.before)
  prove pending.change().leads(below, was.update.before, extent_of<T>(child))
    and earlier.facts(lane).can_take(pending.change())
  prove change.turns(below, values, extent_of<T>(child)) by {
    unfold pending.change().leads(below, was.update.before, extent_of<T>(child))
  }

  lane_takes(earlier, node, lane, child, change, below, was.progress.below(child), values)
}
