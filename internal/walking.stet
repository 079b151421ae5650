// A walk along the tree, which takes each section whole unless it's told to go down into it. It
// goes back up whenever it leaves a node, so it crosses any range in O(log n) steps, apart from the
// sections that it goes into. It only reads the tree.

part of tree

data Walk<T: Word> {
  section: Section,
  // A copy of the section's node, with all that's pending for it applied.
  node: Node<T>,
  // What's pending for that node and for each one above it, by level.
  pendings: [Pending<T>; max_levels],
}

// Starts a walk at the root's first section.
inline fn Tree.start_walk(self) -> Walk<T> {
  Walk {
    section: Section { level: @top, position: 0 },
    node: @nodes[0],
    pendings: [nothing_pending<T>(); max_levels],
  }
}

// Moves to the section that holds `position`, going up only until a node has it.
inline fn Tree.walk_to(self, edit walk: Walk<T>, position: Size) {
  var level = walk.section.level
  while not are_in_one_node(level, walk.section.position, position) { level += 1 }

  section = Section { level, position }
  if level != walk.section.level { walk.node = @current_node(section, walk.pendings[level]) }
  walk.section = section
}

inline fn are_in_one_node(level: Level, a: Position, b: Position) -> Bool {
  Section { level, position: a }.node_number() == Section { level, position: b }.node_number()
}

// Goes down one level, at the same position.
inline fn Tree.walk_down(self, edit walk: Walk<T>) {
  pending = @pending_below(walk)
  below = walk.section.below()
  walk.section = below
  walk.node = @current_node(below, pending)
  walk.pendings[below.level] = pending
}

inline fn Tree.pending_below(self, walk: Walk<T>) -> Pending<T> {
  @pending_through(walk.section, walk.pendings[walk.section.level])
}

inline fn Tree.current_node(self, section: Section, pending: Pending<T>) -> Node<T> {
  var node = copy @nodes[@index(section)]
  node.catch_up(pending, no_lanes, 0)
  node
}

// The true items of the block that a walk has come down to.
inline fn Tree.block_at(self, walk: Walk<T>) -> Block<T> {
  @current_block(walk.section.position, @pending_below(walk))
}

// Whether any item of the walk's section is past a cutoff.
inline fn Walk.has_any(self, cutoff: Cutoff) -> Bool {
  cutoff.is_passed_by(@node.extreme(@section.lane(), cutoff.is_above))
}

inline fn Walk.has_only(self, cutoff: Cutoff) -> Bool {
  cutoff.is_passed_by(@node.extreme(@section.lane(), not cutoff.is_above))
}
