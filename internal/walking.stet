// A walk along the tree, which takes each section whole unless it's told to go down into it. It
// goes back up whenever it leaves a node, so it crosses any range in O(log n) steps, apart from the
// sections that it goes into. It only reads the tree.

part of tree

data Walk<T: Word> {
  section: Section,
  // A copy of the section's node, with all that's pending for it applied.
  node: Node<T>,
  // What's pending for that node and for each one above it, by level.
  pendings: [Pending<T>; max_levels],
  // The true items, for proofs.
  values: ProofOnly<List<Int>>,
}

// Starts a walk at the root's first section.
inline fn Tree.start_walk(self) -> Walk<T> {
  proved require @is_valid(), @size > 0
  claim @has_walk(result)

  proof holds_position(@state(), @top, 0)
  proof holds_position(@state(), @top + 1, 0)
  proof root_is_current(@state())
  Walk {
    section: Section { level: @top, position: 0 },
    node: @nodes[0],
    pendings: [nothing_pending<T>(); max_levels],
    values: proof_only(@values()),
  }
}

// Moves to the section that holds `position`, going up only until a node has it.
inline fn Tree.walk_to(self, edit walk: Walk<T>, position: Size) {
  proved require @has_walk(walk), position < @size
  claim @has_walk(walk) and walk.section.position == position
  claim if position == (old walk).spot().end() { position == walk.spot().start() }

  var level = walk.section.level
  spec was = walk.section.position
  proof holds_position(@state(), @top + 1, was)
  proof values_fit(@state())
  while not are_in_one_node(level, walk.section.position, position) {
    invariant walk.section.level <= level <= @top
    decreases @top - level

    proof leaves_node(level, was, position)
    level += 1
  }

  proof leaves_node(level, was, position)
  prove every high in level..@top + 1 { spot_at(high + 1, was) == spot_at(high + 1, position) } by {
    stay_together(level + 1, high + 1, was, position)
  }

  section = Section { level, position }
  if level != walk.section.level { walk.node = @current_node(section, walk.pendings[level]) }
  walk.section = section
}

inline fn are_in_one_node(level: Level, a: Position, b: Position) -> Bool {
  Section { level, position: a }.node_number() == Section { level, position: b }.node_number()
}

// Goes down one level, at the same position.
inline fn Tree.walk_down(self, edit walk: Walk<T>) {
  proved require @has_walk(walk), walk.section.level > 0
  claim @has_walk(walk) and walk.section == (old walk).section.below()
  claim (old walk).spot().start() <= walk.spot().start()

  proof holds_position(@state(), walk.section.level - 1, walk.section.position)
  pending = @pending_below(walk)
  below = walk.section.below()
  walk.section = below
  walk.node = @current_node(below, pending)
  walk.pendings[below.level] = pending
}

inline fn Tree.pending_below(self, walk: Walk<T>) -> Pending<T> {
  proved require @has_walk(walk)
  claim @state().is_pending(result, walk.spot(), @values())

  proof holds_position(@state(), walk.section.level, walk.section.position)
  @pending_through(walk.section, walk.pendings[walk.section.level])
}

inline fn Tree.current_node(self, section: Section, pending: Pending<T>) -> Node<T> {
  spec spot = section.spot().parent()
  proved require @is_valid(), @has(section), @state().is_pending(pending, spot, @values())
  claim is_current(result, spot, @values())

  proof look_at(@state(), section.spot())
  proof lanes_can_take(@state(), spot, pending.change(), @values())
  var node = copy @nodes[@index(section)]
  node.catch_up(pending, no_lanes, 0)
  proof becomes_current(@state(), spot, pending.change(), node)
  node
}

// The true items of the block that a walk has come down to.
inline fn Tree.block_at(self, walk: Walk<T>) -> Block<T> {
  proved require @has_walk(walk), walk.section.level == 0
  claim holds_items(result, @values(), walk.spot())
  claim every at in walk.spot().start()..walk.spot().start() + block_size {
    item(@values(), at) == result.items[at - walk.spot().start()].int()
  }

  @current_block(walk.section.position, @pending_below(walk))
}

// Whether any item of the walk's section is past a cutoff.
inline fn Walk.has_any(self, cutoff: Cutoff) -> Bool {
  proved require @is_informed()
  claim result == not none_past(@values, @spot().start(), @spot().end(), cutoff)

  cutoff.is_passed_by(@node.extreme(@section.lane(), cutoff.is_above))
}

inline fn Walk.has_only(self, cutoff: Cutoff) -> Bool {
  proved require @is_informed()
  claim result == every at in @spot().start()..@spot().end() { cutoff.has(item(@values, at)) }

  cutoff.is_passed_by(@node.extreme(@section.lane(), not cutoff.is_above))
}
