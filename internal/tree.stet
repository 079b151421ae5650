// A tree of sections, sixteen to a node, each with a summary of its items. The leaves are blocks.
//
// An update stops at the sections that can take it as a whole, and what's below them goes stale.
// The next update to pass through brings it up to date. A query works out the same values as it
// goes down, without storing them, so that it only needs to read the tree.
//
// Every section is full. Those at the end are padded with copies of the last item, which stay equal
// to it, since an update that reaches the last item is extended over them. So they add no value to
// a summary, and only the counts and totals include them.
//
// Every range that's given to a Tree is inside it, and has at least one item.

import masks
import ./block { Block, block_size }
import ./node { Lanes, Node, Pending, all_lanes, nothing_pending, uniform_node }
import ./shape { Level, Section, Span, max_levels, node_size, section_size, top_level }
import ./word { Word }

pub type Tree<T: Word> {
  size: Size,
  items: List<T>,
  // The root comes first, and then each level in turn, starting where `starts` says.
  nodes: List<Node<T>>,
  starts: [Size; max_levels],
  top: Level,
}

pub simd fn Tree.new(take items: List<T>) -> Tree<T> {
  size = items.size
  last = items.last() else 0
  top = top_level(size)
  var tree = Tree { size, items, nodes: List<Node<T>>(), starts: [0; max_levels], top }
  tree.items.grow_to(size.round_up(block_size), last)

  var node_count = 0
  for level in reverse 0..=top {
    tree.starts[level] = node_count
    node_count += size.ceil_div(node_size(level))
  }

  tree.nodes.reserve(node_count)
  for level in reverse 0..=top {
    tree.nodes.grow_by(size.ceil_div(node_size(level)), uniform_node(last, section_size(level)))
  }

  for position in 0..size by block_size {
    tree.put_block(Section { level: 0, position }, tree.block(position))
  }

  for level in 1..=top {
    for number in 0..size.ceil_div(section_size(level)) {
      tree.summarize(Section { level, position: number * section_size(level) })
    }
  }

  tree
}

pub fn Tree.size(self) -> Size { @size }

inline fn Tree.index(self, section: Section) -> Int {
  @starts[section.level] + section.node_number()
}

inline fn Tree.pending(self, section: Section) -> Pending<T> {
  @nodes[@index(section)].pending(section.lane())
}

inline fn Tree.block(self, position: Int) -> Block<T> {
  start = position & ~(block_size - 1)
  stored = @items[start..start + block_size]
  var block = Block { items: [T.lowest; block_size] }
  for k in 0..block_size { block.items[k] = stored[k] }
  block
}

inline fn Tree.current_block(self, position: Int, pending: Pending<T>) -> Block<T> {
  var block = @block(position)
  for k in 0..block_size { block.items[k] = pending.current(block.items[k]) }
  block
}

inline fn Tree.put_block(edit self, section: Section, block: Block<T>) {
  @put_block_with(section, block, block.total())
}

inline fn Tree.put_block_with(edit self, section: Section, block: Block<T>, total: T.Total) {
  edit stored = @items[section.start()..section.start() + block_size]
  for k in 0..block_size { stored[k] = block.items[k] }
  @nodes[@index(section)].set(section.lane(), block.digest(), total, block_size)
}

// Works out a section's summary again from the node below it.
inline fn Tree.summarize(edit self, section: Section) {
  below = section.below()
  @summarize_with(section, @nodes[@index(below)].total(all_lanes, 0, below.size()))
}

inline fn Tree.summarize_with(edit self, section: Section, total: T.Total) {
  digest = @nodes[@index(section.below())].digest()
  @nodes[@index(section)].set(section.lane(), digest, total, section.size())
}

// Asks for the block that holds an item. In a large tree it's a cache miss, but where it is doesn't
// depend on what's stored, so it can be on its way while the levels above are worked on.
inline fn Tree.prefetch(self, position: Int) {
  start = position & ~(block_size - 1)
  for at in 0..block_size by 16 { @items.prefetch(start + at) }
  @nodes.prefetch(@index(Section { level: 0, position }))
}

inline fn Tree.padded(self, from: Size, to: Size) -> Span {
  Span { from, to: if to == @size { node_size(@top) } else { to } }
}

// Adds `amount` to each item in a range. If one of them would no longer fit in a T, it returns that
// item instead, and changes nothing.
pub simd fn Tree.add(edit self, from: Size, to: Size, amount: Int) -> T? {
  @prefetch(from)
  @prefetch(to - 1)

  // If the whole array has room, as it nearly always does, there's no need to search the range.
  edges = @nodes[0].outer_edges()
  if not (has_room(edges[0], amount) & has_room(edges[1].flipped(), amount)) {
    item = if amount > 0 { @max(from, to) } else { @min(from, to) }
    if not has_room(item, amount) { return item }
  }

  @add_to_all(from, to, amount)
  none
}

inline fn has_room<T: Word>(item: T, amount: Int) -> Bool {
  item.int().checked_add(amount) is some(sum) and T.wrapping(sum).int() == sum
}

inline fn Tree.add_to_all(edit self, from: Size, to: Size, amount: Int) {
  span = @padded(from, to)
  fork = span.fork(@top)

  var pending = nothing_pending<T>()
  for level in reverse fork + 1..=@top {
    section = Section { level, position: from }
    edit node = @nodes[@index(section)]
    node.catch_up(pending, Lanes { first: 0, end: 0 }, 0, section.size())
    pending = node.pending(section.lane())
  }

  left = Section { level: fork, position: from }
  right = Section { level: fork, position: span.to - 1 }
  @nodes[@index(left)].catch_up(pending, span.covered_lanes(left), T.wrapping(amount), left.size())
  @add_below(left, span, amount)
  if right.lane() != left.lane() { @add_below(right, span, amount) }

  for level in fork + 1..=@top {
    section = Section { level, position: from }
    @summarize_with(section, @total_after(section, amount, span.to - span.from))
  }
}

// Follows one end of an add's span down from the fork, and brings the summaries back up.
inline fn Tree.add_below(edit self, fork: Section, span: Span, amount: Int) {
  var section = fork
  while not span.covers(section) {
    pending = @pending(section)
    if section.level == 0 {
      var block = @current_block(section.position, pending)
      block.change(
        span.from - section.start(),
        span.to - section.start(),
        item => item.wrapping_plus(T.wrapping(amount)),
      )
      @put_block_with(section, block, @total_after(section, amount, span.overlap(section)))
      break
    }

    section = section.below()
    edit node = @nodes[@index(section)]
    node.catch_up(pending, span.covered_lanes(section), T.wrapping(amount), section.size())
  }

  while section.level < fork.level {
    section = section.above()
    @summarize_with(section, @total_after(section, amount, span.overlap(section)))
  }
}

inline fn Tree.total_after(self, section: Section, amount: Int, count: Int) -> T.Total {
  @nodes[@index(section)].total_of(section.lane(), section.size()) + T.total_of(amount, count)
}

// Clamps each item in a range to `low..=high`, and returns the change in the total. That's a cap, a
// floor or an assignment, depending on the limits.
pub simd fn Tree.clamp(edit self, from: Size, to: Size, low: T, high: T) -> i128 {
  span = @padded(from, to)
  var padding: i128 = 0
  if span.to > to {
    last = @get(to - 1)
    padding = (i128(min(max(last, low), high).int()) - last.int()) * (span.to - to)
  }

  size = section_size(@top)
  before = @nodes[0].total(all_lanes, 0, size)
  @clamp_in(Section { level: @top, position: 0 }, nothing_pending<T>(), span, low, high)
  T.widen(@nodes[0].total(all_lanes, 0, size) - before) - padding
}

// Clamps the part of a span that's in the node of `first`.
// allow(deep-input): each call is a level lower.
simd fn Tree.clamp_in(edit self, first: Section, pending: Pending<T>, span: Span, low: T, high: T) {
  edit node = @nodes[@index(first)]
  node.catch_up(pending, Lanes { first: 0, end: 0 }, 0, first.size())
  covered = span.covered_lanes(first)
  if node.lanes_outside(covered, low, high) != 0 { node.clamp(covered, low, high, first.size()) }

  var rest: u64 = node.lanes_outside(span.touched_lanes(first), low, high)
  while rest != 0 {
    section = first.sibling(masks.first_set_bit(rest) / 2)
    rest = masks.clear_first_set_bit(rest)
    if section.level == 0 {
      var block = @current_block(section.position, @pending(section))
      block.change(
        span.from - section.start(),
        span.to - section.start(),
        item => min(max(item, low), high),
      )
      @put_block(section, block)
    } else {
      @clamp_in(section.below(), @pending(section), span, low, high)
      @summarize(section)
    }
  }
}

// All that's pending for what's stored in the node of `section`, or with `is_below`, below it.
inline fn Tree.pending_above(self, section: Section) -> Pending<T> {
  var pending = nothing_pending<T>()
  for level in reverse section.level + 1..=@top {
    pending = @pending_through(Section { level, position: section.position }, pending)
  }

  pending
}

inline fn Tree.pending_through(self, section: Section, above: Pending<T>) -> Pending<T> {
  @nodes[@index(section)].pending_with(section.lane(), above)
}

inline fn Tree.block_pending(self, position: Size) -> Pending<T> {
  section = Section { level: 0, position }
  @pending_through(section, @pending_above(section))
}

pub fn Tree.get(self, position: Size) -> T { @block_pending(position).current(@items[position]) }

// Returns the true values of a range's items.
pub simd fn Tree.items(self, from: Size, to: Size) -> List<Int> {
  var items = List<Int>()
  items.reserve(to - from)
  for start in from & ~(block_size - 1)..to by block_size {
    pending = @block_pending(start)
    for item in @items[max(from, start)..min(to, start + block_size)] {
      items.push(pending.current(item).int())
    }
  }

  items
}

pub simd fn Tree.sum(self, from: Size, to: Size) -> i128 {
  zero: T.Total = 0
  T.widen(
    @fold(
      Span { from, to },
      zero,
      (sum, node, lanes, pending, size) => sum + node.current_total(lanes, pending, size),
      (sum, block, first, end, pending) => sum
        + block.total_of(first, end, item => pending.current(item)),
    )
  )
}

// An empty run of lanes gives the smallest value of the section around it, which is harmless, as
// some of that section's items are in the range.
pub simd fn Tree.max(self, from: Size, to: Size) -> T {
  @fold(
    Span { from, to },
    T.lowest,
    (best, node, lanes, pending, _) => max(best, pending.current(node.largest_in(lanes))),
    (best, block, first, end, pending) => max(best, pending.current(block.largest_in(first, end))),
  )
}

pub simd fn Tree.min(self, from: Size, to: Size) -> T {
  @fold(
    Span { from, to },
    T.highest,
    (best, node, lanes, pending, _) => min(best, pending.current(node.smallest_in(lanes))),
    (best, block, first, end, pending) => min(best, pending.current(block.smallest_in(first, end))),
  )
}

// Folds a span. It calls `whole` for the lanes of each node that are wholly in the span, which may
// be none, and `partial` for the blocks at its ends. Both get what's stored, and what's pending.
inline fn Tree.fold<T: Word, R: Plain>(
  self,
  span: Span,
  start: R,
  whole: fn(R, Node<T>, Lanes, Pending<T>, Int) -> R,
  partial: fn(R, Block<T>, Int, Int, Pending<T>) -> R,
) -> R {
  @prefetch(span.from)
  @prefetch(span.to - 1)
  left = Section { level: span.fork(@top), position: span.from }
  right = Section { level: left.level, position: span.to - 1 }
  above = @pending_above(left)
  var folded = whole(start, @nodes[@index(left)], span.covered_lanes(left), above, left.size())
  folded = @fold_below(left, above, span, folded, whole, partial)
  if right.lane() != left.lane() {
    folded = @fold_below(right, above, span, folded, whole, partial)
  }

  folded
}

inline fn Tree.fold_below<T: Word, R: Plain>(
  self,
  fork: Section,
  above: Pending<T>,
  span: Span,
  start: R,
  whole: fn(R, Node<T>, Lanes, Pending<T>, Int) -> R,
  partial: fn(R, Block<T>, Int, Int, Pending<T>) -> R,
) -> R {
  var section = fork, pending = above, folded = start
  while not span.covers(section) {
    pending = @pending_through(section, pending)
    if section.level == 0 {
      offset = section.start()
      return partial(folded, @block(offset), span.from - offset, span.to - offset, pending)
    }

    section = section.below()
    lanes = span.covered_lanes(section)
    folded = whole(folded, @nodes[@index(section)], lanes, pending, section.size())
  }

  folded
}
