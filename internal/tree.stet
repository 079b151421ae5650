// A tree of sections, sixteen to a node, each with a summary of its items. The leaves are blocks.
//
// An update stops at the sections that can take it as a whole, and what's below them goes stale.
// The next update to pass through brings it up to date. A query works out the same values as it
// goes down, without storing them, so that it only needs to read the tree.
//
// Every section is full. Those at the end are padded with copies of the last item, which stay equal
// to it, since an update that reaches the last item is extended over them. So they add no value to
// a summary, and only the counts and totals include them.
//
// Every range that's given to a Tree is inside it, and has at least one item.

part adding, clamping, reading

import masks
import cpu/simd512
import ./block { Block, Run, block_size, whole_run }
import ./digest { Row, edges_across, row_by, row_size }
import ./node { Node, uniform_node }
import ./pending { Limits, Pending, limits_of, nothing_pending }
import ./shape {
  End, Level, Position, Section, Span, max_levels, node_size, section_bits, section_size, top_level,
}
import ./word { Word }

const no_lanes = Run { first: 0, end: 0 }

pub type Tree<T: Word> {
  size: Size,
  items: List<T>,
  // The root comes first, and then each level in turn, starting where `starts` says.
  nodes: List<Node<T>>,
  starts: [Size; max_levels],
  top: Level,
  // Scratch space for a clamp.
  entered: List<Section> = [],
}

pub simd fn Tree.new(take items: List<T>) -> Tree<T> {
  size = items.size
  last = items.last() else 0
  top = top_level(size)
  var tree = Tree { size, items, nodes: List<Node<T>>(), starts: [0; max_levels], top }
  tree.items.grow_to(size.round_up(block_size), last)

  var node_count = 0
  for level in reverse 0..=top {
    tree.starts[level] = node_count
    node_count += size.ceil_div(node_size(level))
  }

  tree.nodes.reserve(node_count)
  for level in reverse 0..=top {
    tree.nodes.grow_by(size.ceil_div(node_size(level)), uniform_node(last))
  }

  for position in 0..size by block_size {
    tree.clamp_block(position, whole_run, limits_of(T.lowest, T.highest), nothing_pending<T>())
  }

  for level in 1..=top {
    for number in 0..size.ceil_div(section_size(level)) {
      tree.summarize(Section { level, position: number * section_size(level) })
    }
  }

  tree
}

pub fn Tree.size(self) -> Size { @size }

inline fn Tree.index(self, section: Section) -> Int {
  @starts[section.level] + section.node_number()
}

inline fn Tree.pending(self, section: Section) -> Pending<T> {
  @nodes[@index(section)].pending(section.lane())
}

inline fn Tree.block(self, position: Int) -> Block<T> {
  start = position & ~(block_size - 1)
  stored = @items[start..start + block_size]
  var block = Block { items: [T.lowest; block_size] }
  for k in 0..block_size { block.items[k] = stored[k] }
  block
}

inline fn Tree.current_block(self, position: Int, pending: Pending<T>) -> Block<T> {
  var block = @block(position)
  for k in 0..block_size {
    block.items[k] = pending.current(k % row_size, block.items[k])
  }

  block
}

inline fn Tree.put_block(edit self, position: Position, block: Block<T>, mean: T.Total) {
  section = Section { level: 0, position }
  @nodes[@index(section)].set(section.lane(), block.digest(), mean)
  edit stored = @items[section.start()..section.start() + block_size]
  for k in 0..block_size { stored[k] = block.items[k] }
}

// Works out a section's summary again from the node below it.
simd fn Tree.summarize(edit self, section: Section) {
  simd512.enable()
  below = @nodes[@index(section.below())]
  (digest, mean) = (below.digest(), below.overall_mean())
  @nodes[@index(section)].set(section.lane(), digest, mean)
}

// Asks for the memory at the ends of a range. In a large tree that's a cache miss, but where it is
// doesn't depend on what's stored, so it can be on its way while other work is done.
pub inline fn Tree.prefetch(self, from: Size, to: Size) {
  @prefetch_block(from)
  @prefetch_block(to - 1)
  @nodes.prefetch(@index(Section { level: 0, position: from }))
  @nodes.prefetch(@index(Section { level: 0, position: to - 1 }))
}

inline fn Tree.prefetch_block(self, position: Int) {
  start = position & ~(block_size - 1)
  for at in 0..block_size by T.per_cache_line { @items.prefetch(start + at) }
}

// The total of sections on a level, from the sum of their means.
inline fn total_of<T: Word>(means: T.Total, level: Level) -> T.Total {
  T.shifted_down(means, T.point - section_bits(level))
}

inline fn Tree.padded(self, from: Size, to: Size) -> Span {
  Span { from, to: if to == @size { node_size(@top) } else { to } }
}
