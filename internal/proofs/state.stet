// What's always true of a tree, even partway through an update, and the steps that keep it true.

part of tree

// Where a tree's nodes and blocks are, which never changes.
spec data Layout { size: Int, top: Int, starts: List<Int>, node_count: Int, stored_count: Int }

// How many of a level's sections have any real items.
spec fn real_count(size: Int, level: Int) -> Int { number_at(level, size - 1) + 1 }

// Whether the nodes of the levels `lowest..=top` come one level after another, and before `end`.
spec fn are_stacked(size: Int, starts: [Int], lowest: Int, top: Int, end: Int) -> Bool {
  0 <= lowest and top < starts.size and every low in lowest..top + 1 {
    starts[low] >= 0
      and starts[low] + real_count(size, low + 1) <= end
      and every high in low + 1..top + 1 {
        starts[high] + real_count(size, high + 1) <= starts[low]
      }
  }
}

spec fn Layout.is_sound(self, point: Int) -> Bool {
  opaque
  0 <= @top < max_levels - 1
    and block_bits + lane_bits * @top <= point
    and 0 <= @size <= size_on(@top + 1)
    and @stored_count == block_size * real_count(@size, 0)
    and @starts.size == max_levels
    and @starts[@top] == 0
    and are_stacked(@size, @starts, 0, @top, @node_count)
}

// The section above the root's lanes. It covers everything, and has no summary.
inline spec fn Layout.whole(self) -> Spot { Spot { level: @top + 1, number: 0 } }

// Whether a section has any real items, and so has a node or a block below it.
spec fn Layout.is_real(self, spot: Spot) -> Bool {
  0 <= spot.level <= @top + 1 and spot.number >= 0 and spot.start() < @size
}

spec fn Layout.has_node_below(self, spot: Spot) -> Bool { spot.level > 0 and @is_real(spot) }

spec fn Layout.index_below(self, spot: Spot) -> Int {
  (@starts.get(spot.level - 1) else 0) + spot.number
}

proof fn is_placed(layout: Layout, point: Int, spot: Spot) {
  require layout.is_sound(point), layout.is_real(spot)
  claim 0 <= layout.top < max_levels - 1 and block_bits + lane_bits * layout.top <= point
  claim spot.level == 0 or 0 <= layout.index_below(spot) < layout.node_count
  claim spot.level > 0 or spot.end() <= layout.stored_count
  claim 0 <= spot.start() < spot.end() <= size_on(layout.top + 1) <= 1 << 54
  claim if spot.level == layout.top + 1 {
    spot == layout.whole() and layout.index_below(spot) == 0
  } else {
    layout.has_node_below(spot.parent())
  }
}

proof fn nodes_are_apart(layout: Layout, point: Int, a: Spot, b: Spot) {
  require layout.is_sound(point), layout.has_node_below(a), layout.has_node_below(b), a != b
  claim layout.index_below(a) != layout.index_below(b)

  unfold layout.is_sound(point)
  starts_by(a, layout.size - 1)
}

spec fn weight_on<T: Word>(level: Int) -> Int {
  opaque

  claim result > 0

  1 << max(T.point - block_bits - lane_bits * max(level, 0), 0)
}

inline spec fn grid_on<T: Word>(level: Int) -> Grid {
  Grid { size: size_on(level), weight: weight_on<T>(level) }
}

inline spec fn extent_of<T: Word>(spot: Spot) -> Extent {
  Extent { from: spot.start(), to: spot.end(), weight: weight_on<T>(spot.level) }
}

// An item's share of a section is exact, on any level that the word is fine enough for.
proof fn weight_is_exact<T: Word>(spot: Spot) {
  require 0 <= spot.level, block_bits + lane_bits * spot.level <= T.point
  claim extent_of<T>(spot).whole() == 1 << T.point
  claim weight_on<T>(spot.level) == 1 << (T.point - block_bits - lane_bits * spot.level)
  claim spot.level == 0 or weight_on<T>(spot.level - 1) == lane_count * weight_on<T>(spot.level)
}

// Whether a summary is true of the items `seen`, and what's pending turns those `below` into them.
spec fn is_true<T: Word>(facts: Facts, shift: Int, spot: Spot, seen: [Int], below: [Int]) -> Bool {
  opaque
  facts.describes(seen, extent_of<T>(spot))
    and facts.is_possible(1 << T.point)
    and facts.pending(shift).leads(below, seen, extent_of<T>(spot))
    and fits<T>(facts.smallest() - shift)
}

spec fn all_fit<T: Word>(values: [Int]) -> Bool {
  opaque
  every at in 0..1 << 58 { fits<T>(item(values, at)) }
}

// All of a tree but its scratch space.
spec data State<T: Word> {
  layout: Layout,
  stored: List<T>,
  nodes: List<Node<T>>,
  update: Update,
  progress: Progress,
}

spec fn Tree.layout(self) -> Layout {
  Layout {
    size: @size,
    top: @top,
    starts: @starts,
    node_count: @nodes.size,
    stored_count: @stored.size,
  }
}

spec fn Tree.state(self) -> State<T> {
  State { layout: @layout(), stored: @stored, nodes: @nodes, update: @update, progress: @progress }
}

inline spec fn Tree.stage(self, spot: Spot) -> Stage { @progress.stage(spot) }

// Whether a section has a summary, and some real items.
spec fn Tree.has(self, section: Section) -> Bool {
  section.level <= @top and @layout().is_real(section.spot())
}

// Whether this is the same tree, at another point in the same update.
spec fn Tree.is_on_course(self, was: Tree<T>) -> Bool {
  @state().is_consistent() and @layout() == was.layout() and @update == was.update
}

spec fn Tree.has_closed(self, was: Tree<T>, spot: Spot) -> Bool {
  @is_on_course(was) and @progress == was.progress.close(spot, was.values())
}

// Whether `pending` is what turns the items below a section into `values`.
spec fn State.is_pending(self, pending: Pending<T>, spot: Spot, values: [Int]) -> Bool {
  pending.is_sound() and pending.change().leads(@progress.below(spot), values, extent_of<T>(spot))
}

// Whether a section is open, and the update has finished with everything below it.
spec fn State.can_close(self, spot: Spot) -> Bool {
  @is_consistent()
    and 0 < spot.level <= @layout.top
    and @progress.stage(spot) == :open
    and every lane in 0..lane_count { @progress.stage(spot.child(lane)) == :settled }
}

// The items that a section's summary describes. A settled one is as old as the node that it's in.
spec fn State.seen(self, spot: Spot) -> [Int] {
  if @progress.stage(spot) != :settled { return @update.before }
  if @progress.stage(spot.parent()) == :open {
    @update.after
  } else {
    @progress.below(spot.parent())
  }
}

spec fn State.holds(self, spot: Spot) -> Bool {
  opaque
  index = @layout.index_below(spot.parent())
  0 <= index < @nodes.size
    and is_true<T>(
      @nodes[index].facts(spot.lane()),
      @nodes[index].shift(spot.lane()),
      spot,
      @seen(spot),
      @progress.below(spot),
    )
}

// An update only comes to a section by way of the one above it.
spec fn State.is_reached(self, spot: Spot) -> Bool {
  opaque
  stage = @progress.stage(spot)
  (stage == :settled or spot == @layout.whole() or @progress.stage(spot.parent()) == :open)
    and (stage != :open or @layout.has_node_below(spot))
}

spec fn State.has_items(self) -> Bool {
  opaque
  every at in 0..@stored.size {
    @stored[at].int() == item(@progress.below(Spot { level: 0, number: at >> block_bits }), at)
  }
}

spec fn State.is_consistent(self) -> Bool {
  opaque
  @layout.is_sound(T.point)
    and @layout.node_count == @nodes.size
    and @layout.stored_count == @stored.size
    and all_fit<T>(@update.before)
    and all_fit<T>(@update.after)
    and @has_items()
    and (every spot: Spot { @is_reached(spot) })
    and every spot: Spot { not @layout.has_node_below(spot.parent()) or @holds(spot) }
}

// Whether no update is under way, so that the root describes `values`.
spec fn State.is_at_rest(self, values: [Int]) -> Bool {
  @is_consistent()
    and @progress.below(@layout.whole()) == values
    and every spot: Spot { @progress.stage(spot) == :settled }
}

// The node that holds a section's children.
spec fn State.node_below(self, spot: Spot) -> Node<T> {
  require 0 <= @layout.index_below(spot) < @nodes.size

  @nodes[@layout.index_below(spot)]
}

// Whether only the node below `spot`, the items and the progress may have changed.
spec fn State.differs_below(self, was: State<T>, spot: Spot) -> Bool {
  @layout == was.layout
    and @update == was.update
    and @nodes.size == was.nodes.size
    and @stored.size == was.stored.size
    and every index in 0..@nodes.size {
      index == @layout.index_below(spot) or identical(@nodes[index], was.nodes[index])
    }
}

// What consistency says about the node below a section.
proof fn open_up<T: Word>(state: State<T>, spot: Spot) {
  require state.is_consistent(), state.layout.has_node_below(spot)
  claim state.layout.is_sound(T.point) and 0 <= state.layout.top < max_levels - 1
  claim block_bits + lane_bits * state.layout.top <= T.point
  claim 0 <= state.layout.index_below(spot) < state.nodes.size
  claim 0 <= spot.start() < spot.end() <= size_on(state.layout.top + 1) <= 1 << 54
  claim all_fit<T>(state.update.before) and all_fit<T>(state.update.after)
  claim every lane in 0..lane_count {
    node = state.node_below(spot)
    child = spot.child(lane)
    is_true<T>(
      node.facts(lane),
      node.shift(lane),
      child,
      state.seen(child),
      state.progress.below(child),
    ) and (state.progress.stage(spot) == :open or state.progress.stage(child) == :settled)
  }
}

// What it says about the section itself.
proof fn look_at<T: Word>(state: State<T>, spot: Spot) {
  require state.is_consistent(), state.layout.is_real(spot), spot.level <= state.layout.top
  claim state.layout.has_node_below(spot.parent())
  claim 0 <= state.layout.index_below(spot.parent()) < state.nodes.size
  claim state.layout.is_sound(T.point) and 0 <= state.layout.top < max_levels - 1
  claim block_bits + lane_bits * state.layout.top <= T.point
  claim 0 <= spot.start() < spot.end() <= size_on(state.layout.top + 1) <= 1 << 54
  claim spot.level > 0 or spot.end() <= state.stored.size
  claim all_fit<T>(state.update.before) and all_fit<T>(state.update.after)
  claim state.progress.stage(spot) == :settled or state.progress.stage(spot.parent()) == :open

  spec node = state.node_below(spot.parent())
  spec facts = node.facts(spot.lane())
  claim node.is_sound(spot.lane()) and facts.describes(state.seen(spot), extent_of<T>(spot))
  claim facts.pending(node.shift(spot.lane()))
    .leads(state.progress.below(spot), state.seen(spot), extent_of<T>(spot))

  is_placed(state.layout, T.point, spot)
}

// Going into a section keeps the tree consistent, if each child is left true of the old items or
// the new ones, as `waits` says.
proof fn enters<T: Word>(was: State<T>, now: State<T>, spot: Spot, waits: [Bool]) {
  require was.is_consistent(), was.layout.has_node_below(spot), waits.size == lane_count
  require spot == was.layout.whole() or was.progress.stage(spot) != :settled
  require every lane in 0..lane_count { was.progress.stage(spot.child(lane)) != :open }
  require now.differs_below(was, spot), identical(now.stored, was.stored)
  require now.progress == was.progress.enter(spot, waits)
  require 0 <= now.layout.index_below(spot) < now.nodes.size
  require every lane in 0..lane_count {
    node = now.node_below(spot)
    seen = if waits[lane] { was.update.before } else { was.update.after }
    is_true<T>(
      node.facts(lane),
      node.shift(lane),
      spot.child(lane),
      seen,
      was.progress.below(spot.child(lane)),
    )
  }

  claim now.is_consistent()

  prove every other: Spot { now.is_reached(other) } by {
    prove was.is_reached(other) and was.is_reached(spot)
    prove other.parent().parent().child(other.parent().lane()) == other.parent()
    unfold was.is_reached(other)
  }

  prove every other: Spot {
    not now.layout.has_node_below(other.parent()) or now.holds(other)
  } by {
    if other.parent() == spot {
      prove now.seen(other)
        == if waits[other.lane()] { was.update.before } else { was.update.after }
    } else {
      nodes_are_apart(was.layout, T.point, spot, other.parent())
      prove other.parent().parent().child(other.parent().lane()) == other.parent()
      prove now.seen(other) == was.seen(other)
    }
  }
}

// Closing a section keeps the tree consistent, if all that's below it is up to date, and its
// summary is now true of the new items.
proof fn closes<T: Word>(was: State<T>, now: State<T>, spot: Spot) {
  spec values = was.update.after

  require was.is_consistent(), was.layout.is_real(spot), spot.level <= was.layout.top
  require was.progress.stage(spot) == if spot.level == 0 { Stage.waiting } else { Stage.open }
  require spot.level == 0
    or every lane in 0..lane_count { was.progress.stage(spot.child(lane)) == :settled }
  require now.differs_below(was, spot.parent()), now.progress == was.progress.close(spot, values)
  require every at in 0..now.stored.size {
    is_in_block = spot.level == 0 and at >> block_bits == spot.number
    now.stored[at].int() == if is_in_block { item(values, at) } else { was.stored[at].int() }
  }

  require 0 <= now.layout.index_below(spot.parent()) < now.nodes.size

  spec node = now.node_below(spot.parent())
  spec earlier = was.node_below(spot.parent())

  require node.facts(spot.lane()).describes(values, extent_of<T>(spot)),
    node.shift(spot.lane()) == 0
  require every lane in 0..lane_count {
    lane == spot.lane()
      or (node.facts(lane) == earlier.facts(lane) and node.shift(lane) == earlier.shift(lane))
  }

  claim now.is_consistent()

  look_at(was, spot)
  is_fresh(node, spot, values)
  prove every other: Spot { now.is_reached(other) } by {
    prove was.is_reached(other)
    unfold was.is_reached(other)
  }

  prove every other: Spot {
    not now.layout.has_node_below(other.parent()) or now.holds(other)
  } by {
    if other == spot {} else {
      if other.parent() != spot.parent() {
        nodes_are_apart(was.layout, T.point, spot.parent(), other.parent())
      }
    }
  }
}

// A summary that has just been worked out has nothing pending.
proof fn is_fresh<T: Word>(node: Node<T>, spot: Spot, values: [Int]) {
  spec facts = node.facts(spot.lane())

  require 0 <= spot.level,
    block_bits + lane_bits * spot.level <= T.point,
    facts.describes(values, extent_of<T>(spot))

  claim is_true<T>(facts, 0, spot, values, values)

  weight_is_exact<T>(spot)
  true_facts_are_possible(facts, values, extent_of<T>(spot))
  edges_are_extremes(facts, values, extent_of<T>(spot))
}

spec fn holds_items<T: Word>(block: Block<T>, values: [Int], spot: Spot) -> Bool {
  every k in 0..block_size { block.items[k].int() == item(values, spot.start() + k) }
}

proof fn block_is_stored<T: Word>(state: State<T>, spot: Spot) {
  require state.is_consistent(), state.layout.is_real(spot), spot.level == 0
  claim spot.start() == spot.number * block_size and spot.end() == spot.start() + block_size
  claim 0 <= spot.start() and spot.end() <= state.stored.size and state.layout.top >= 0
  claim 0 <= state.layout.index_below(spot.parent()) < state.nodes.size
  claim every k in 0..block_size {
    state.stored[spot.start() + k].int() == item(state.progress.below(spot), spot.start() + k)
  }
}

proof fn block_total<T: Word>(block: Block<T>, values: [Int], spot: Spot, run: Run) {
  require spot.level == 0, holds_items(block, values, spot)
  claim total(block.values(), run.first, run.end)
    == total(values, spot.start() + run.first, spot.start() + run.end)
  claim spot.end() == spot.start() + block_size and weight_on<T>(0) == block_extent<T>().weight
}

proof fn block_is_described<T: Word>(
  block: Block<T>,
  digest: Digest<T>,
  mean: T.Total,
  values: [Int],
  spot: Spot,
) {
  require spot.level == 0, holds_items(block, values, spot)
  require every side in 0..2 {
    digest.side(side).describes(side, block.values(), block_extent<T>())
  }

  require T.widen(mean) == total(values, spot.start(), spot.end()) * weight_on<T>(0)
  claim digest.facts(mean).describes(values, extent_of<T>(spot))
  claim digest.facts(mean).is_possible(1 << T.point)

  true_facts_are_possible(digest.facts(mean), block.values(), block_extent<T>())
  describes_a_copy(
    digest.facts(mean),
    block.values(),
    block_extent<T>(),
    values,
    extent_of<T>(spot),
  )
}

// The node below a section whose children are all settled describes one list of items.
proof fn node_describes<T: Word>(state: State<T>, spot: Spot, values: [Int]) {
  require state.is_consistent(), state.layout.has_node_below(spot)
  require every lane in 0..lane_count { state.seen(spot.child(lane)) == values }
  claim 0 <= state.layout.index_below(spot) < state.nodes.size

  spec node = state.node_below(spot)
  spec grid = grid_on<T>(spot.level - 1)
  claim every lane in 0..lane_count {
    node.is_sound(lane)
      and node.facts(lane).describes(values, grid.extent(spot.number * lane_count + lane))
  }

  claim total(node.means(0), 0, lane_count) == total(values, spot.start(), spot.end()) * grid.weight

  open_up(state, spot)
  children_fill(spot)

  means_are_true(node, values, grid, spot.number * lane_count)
}

proof fn children_are_done<T: Word>(state: State<T>, spot: Spot) {
  require state.can_close(spot)
  claim state.layout.is_real(spot)
  claim 0 <= state.layout.index_below(spot) < state.nodes.size
  claim 0 <= state.layout.index_below(spot.parent()) < state.nodes.size
  claim every lane in 0..lane_count { state.seen(spot.child(lane)) == state.update.after }
  claim every lane in 0..lane_count { state.node_below(spot).facts(lane).is_ordered() }
  claim total(state.node_below(spot).means(0), 0, lane_count) >> lane_bits
    == total(state.update.after, spot.start(), spot.end()) * weight_on<T>(spot.level)

  node_describes(state, spot, state.update.after)
  weight_is_exact<T>(spot)
}

proof fn node_is_described<T: Word>(state: State<T>, spot: Spot, joined: Facts) {
  require state.can_close(spot), 0 <= state.layout.index_below(spot) < state.nodes.size

  spec node = state.node_below(spot)
  spec values = state.update.after

  require joined.high.joins(node.sides(0)), joined.low.joins(node.sides(1))
  require joined.mean == total(values, spot.start(), spot.end()) * weight_on<T>(spot.level)

  claim joined.describes(values, extent_of<T>(spot)) and joined.is_possible(1 << T.point)

  node_describes(state, spot, values)
  weight_is_exact<T>(spot)
  children_fill(spot)
  joins_describe(
    node,
    joined,
    values,
    grid_on<T>(spot.level - 1),
    spot.number * lane_count,
    extent_of<T>(spot),
  )

  true_facts_are_possible(joined, values, extent_of<T>(spot))
}
