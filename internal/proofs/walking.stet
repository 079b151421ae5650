// Why the node that a walk holds describes the true items.

part of tree

// Whether a node's lanes are true of a section's children, with nothing left to catch up on.
spec fn is_current<T: Word>(node: Node<T>, spot: Spot, values: [Int]) -> Bool {
  opaque
  every lane in 0..lane_count {
    node.facts(lane).describes(values, extent_of<T>(spot.child(lane)))
  }
}

inline spec fn Walk.spot(self) -> Spot { @section.spot() }

inline spec fn Walk.facts(self) -> Facts { @node.facts(@spot().lane()) }

// Whether the summary of the walk's section is true.
spec fn Walk.is_informed(self) -> Bool { @facts().describes(@values, extent_of<T>(@spot())) }

// Whether these are what's pending for each node that holds a position, from the `lowest` level up.
spec fn State.has_pendings(
  self,
  pendings: [Pending<T>; max_levels],
  lowest: Int,
  position: Int,
) -> Bool {
  0 <= lowest and @layout.top < max_levels and every level in lowest..@layout.top + 1 {
    @is_pending(pendings[level], spot_at(level + 1, position), @update.after)
  }
}

// Whether a walk is at one of this tree's items, and all that it holds is true.
spec fn Tree.has_walk(self, walk: Walk<T>) -> Bool {
  @is_valid()
    and walk.values == @values()
    and walk.section.level <= @top
    and walk.section.position < @size
    and @state().has_pendings(walk.pendings, walk.section.level, walk.section.position)
    and is_current(walk.node, walk.spot().parent(), @values())
}

// What that says about the walk's section.
proof fn look_around<T: Word>(tree: Tree<T>, walk: Walk<T>) {
  require tree.has_walk(walk)

  spec spot = walk.spot()
  claim walk.is_informed()
    and tree.has(walk.section)
    and section_bits(walk.section.level) <= T.point
  claim 0 <= spot.start() <= walk.section.position < spot.end() <= 1 << 54
  claim spot.end() == spot.start() + size_on(spot.level)
  claim spot.level > 0 or spot.end() == spot.start() + block_size

  look_at(tree.state(), spot)
}

// The root never has anything pending.
proof fn root_is_current<T: Word>(state: State<T>) {
  require state.is_at_rest(state.update.after), state.layout.size > 0
  claim state.nodes.size > 0
    and is_current(state.nodes[0], state.layout.whole(), state.update.after)

  is_placed(state.layout, T.point, state.layout.whole())
  node_describes(state, state.layout.whole(), state.update.after)
}

proof fn becomes_current<T: Word>(state: State<T>, spot: Spot, change: Change, node: Node<T>) {
  spec values = state.update.after
  spec below = state.progress.below(spot)

  require state.is_at_rest(values), state.layout.has_node_below(spot)
  require change.leads(below, values, extent_of<T>(spot))
  require 0 <= state.layout.index_below(spot) < state.nodes.size
  require every lane in 0..lane_count { node.has_taken(state.node_below(spot), lane, change) }

  claim is_current(node, spot, values)

  prove every lane in 0..lane_count {
    node.facts(lane).describes(values, extent_of<T>(spot.child(lane)))
  } by {
    (child, facts) = (spot.child(lane), state.node_below(spot).facts(lane))
    lanes_can_take(state, spot, change, values)
    weight_is_exact<T>(child)
    taken_whole(facts, change, below, values, extent_of<T>(child))
  }
}

// Two positions that are in one section are in the same one on every level above it.
proof fn stay_together(low: Int, high: Int, a: Int, b: Int) {
  require 0 <= low <= high <= max_levels, spot_at(low, a) == spot_at(low, b)
  claim spot_at(high, a) == spot_at(high, b)
  decreases high - low

  if low < high { stay_together(low + 1, high, a, b) }
}

// Where one section ends, the next starts. If that's in another node, the parent ends there too.
proof fn leaves_node(level: Int, was: Int, position: Int) {
  require 0 <= level < max_levels

  spec (spot, next) = (spot_at(level, was), spot_at(level, position))
  claim spot.parent() == spot_at(level + 1, was) and next.parent() == spot_at(level + 1, position)
  claim if position == spot.end() {
    position == next.start() and (spot.parent() == next.parent() or position == spot.parent().end())
  }
}
