// A tree of sections, sixteen to a node, each with a summary of its items. The leaves are blocks.
//
// An update stops at the sections that can take it as a whole, and what's below them goes stale.
// The next update to pass through brings it up to date. A query works out the same values as it
// goes down, without storing them, so that it only needs to read the tree.
//
// Every section is full. Those at the end are padded with copies of the last item, which stay equal
// to it, since an update that reaches the last item is extended over them. So they add no value to
// a summary, and only the counts and totals include them.
//
// Every range that's given to a Tree is inside it, and has at least one item.

import masks
import cpu/simd512
import ./block { Block, Run, block_size, whole_run }
import ./digest { Row, across_pairs, row_by, row_size }
import ./node { Node, uniform_node }
import ./pending { Limits, Pending, limits_of, nothing_pending }
import ./shape {
  End, Level, Position, Section, Span, max_levels, node_size, section_bits, section_size, top_level,
}
import ./word { Word }

const no_lanes = Run { first: 0, end: 0 }

// How far ahead a clamp asks for blocks. Asking for them all at once would stall it.
const blocks_ahead = 6

pub data Bounds { smallest: Int, largest: Int }

pub type Tree<T: Word> {
  size: Size,
  items: List<T>,
  // The root comes first, and then each level in turn, starting where `starts` says.
  nodes: List<Node<T>>,
  starts: [Size; max_levels],
  top: Level,
  // Scratch space for a clamp.
  entered: List<Section> = [],
}

pub simd fn Tree.new(take items: List<T>) -> Tree<T> {
  size = items.size
  last = items.last() else 0
  top = top_level(size)
  var tree = Tree { size, items, nodes: List<Node<T>>(), starts: [0; max_levels], top }
  tree.items.grow_to(size.round_up(block_size), last)

  var node_count = 0
  for level in reverse 0..=top {
    tree.starts[level] = node_count
    node_count += size.ceil_div(node_size(level))
  }

  tree.nodes.reserve(node_count)
  for level in reverse 0..=top {
    tree.nodes.grow_by(size.ceil_div(node_size(level)), uniform_node(last))
  }

  for position in 0..size by block_size {
    tree.clamp_block(position, whole_run, limits_of(T.lowest, T.highest), nothing_pending<T>())
  }

  for level in 1..=top {
    for number in 0..size.ceil_div(section_size(level)) {
      tree.summarize(Section { level, position: number * section_size(level) })
    }
  }

  tree
}

pub fn Tree.size(self) -> Size { @size }

inline fn Tree.index(self, section: Section) -> Int {
  @starts[section.level] + section.node_number()
}

inline fn Tree.pending(self, section: Section) -> Pending<T> {
  @nodes[@index(section)].pending(section.lane())
}

inline fn Tree.block(self, position: Int) -> Block<T> {
  start = position & ~(block_size - 1)
  stored = @items[start..start + block_size]
  var block = Block { items: [T.lowest; block_size] }
  for k in 0..block_size { block.items[k] = stored[k] }
  block
}

inline fn Tree.current_block(self, position: Int, pending: Pending<T>) -> Block<T> {
  var block = @block(position)
  for k in 0..block_size {
    block.items[k] = pending.current(k % row_size, block.items[k])
  }

  block
}

inline fn Tree.put_block(edit self, position: Position, block: Block<T>, mean: T.Total) {
  section = Section { level: 0, position }
  @nodes[@index(section)].set(section.lane(), block.digest(), mean)
  edit stored = @items[section.start()..section.start() + block_size]
  for k in 0..block_size { stored[k] = block.items[k] }
}

// Works out a section's summary again from the node below it.
simd fn Tree.summarize(edit self, section: Section) {
  simd512.enable()
  below = @nodes[@index(section.below())]
  (digest, mean) = (below.digest(), below.overall_mean())
  @nodes[@index(section)].set(section.lane(), digest, mean)
}

// Asks for the memory at the ends of a range. In a large tree that's a cache miss, but where it is
// doesn't depend on what's stored, so it can be on its way while other work is done.
pub inline fn Tree.prefetch(self, from: Size, to: Size) {
  @prefetch_block(from)
  @prefetch_block(to - 1)
  @nodes.prefetch(@index(Section { level: 0, position: from }))
  @nodes.prefetch(@index(Section { level: 0, position: to - 1 }))
}

inline fn Tree.prefetch_block(self, position: Int) {
  start = position & ~(block_size - 1)
  for at in 0..block_size by T.per_cache_line { @items.prefetch(start + at) }
}

// The total of sections on a level, from the sum of their means.
inline fn total_of<T: Word>(means: T.Total, level: Level) -> T.Total {
  T.shifted_down(means, T.point - section_bits(level))
}

// How much a section's mean rises when `amount` is added to `count` of its items.
inline fn rise<T: Word>(amount: Int, count: Int, level: Level) -> T.Total {
  T.times(T.total(amount), count << (T.point - section_bits(level)))
}

inline fn Tree.padded(self, from: Size, to: Size) -> Span {
  Span { from, to: if to == @size { node_size(@top) } else { to } }
}

// Adds `amount` to each item in a range. They must all still fit in a T.
pub simd fn Tree.add(edit self, from: Size, to: Size, amount: Int) {
  span = @padded(from, to)
  fork = Section { level: span.fork(@top), position: from }

  var pending = nothing_pending<T>()
  for level in reverse fork.level + 1..=@top {
    section = Section { level, position: from }
    edit node = @nodes[@index(section)]
    node.catch_up(pending, no_lanes, 0)
    pending = node.pending(section.lane())
  }

  @nodes[@index(fork)].catch_up(pending, span.covered_lanes(fork), T.wrapping(amount))
  var lowest = 0
  if span.is_inside_a_block() {
    @add_in_block(from, span.covered_items(from), amount)
  } else {
    lowest = @add_below(fork, :start, amount)
    finish = @add_below(Section { level: fork.level, position: span.to }, :finish, amount)
    @summarize_after_add(Section { level: finish, position: span.to }, fork.level, span, amount)
  }

  @summarize_after_add(Section { level: lowest, position: from }, @top, span, amount)
}

// Follows one end of an add's span down from the fork, and returns the level that it came to.
inline fn Tree.add_below(edit self, fork: Section, end: End, amount: Int) -> Level {
  var section = fork
  while section.offset() != 0 {
    if section.level == 0 {
      @add_in_block(section.position, end.covered_items(section.position), amount)
      break
    }

    pending = @pending(section)
    section = section.below()
    edit node = @nodes[@index(section)]
    node.catch_up(pending, end.covered_lanes(section), T.wrapping(amount))
  }

  section.level
}

// Works out the summaries above `lowest` again, up to the level `last`.
inline fn Tree.summarize_after_add(
  edit self,
  lowest: Section,
  last: Level,
  span: Span,
  amount: Int,
) {
  var below = @index(lowest)
  for level in lowest.level + 1..=last {
    section = Section { level, position: lowest.position }
    digest = @nodes[below].digest()
    below = @index(section)
    edit node = @nodes[below]
    mean = node.mean(section.lane()) + rise<T>(amount, span.overlap(section), level)
    node.set(section.lane(), digest, mean)
  }
}

simd fn Tree.add_in_block(edit self, position: Position, run: Run, amount: Int) {
  simd512.enable()
  section = Section { level: 0, position }
  var block = @current_block(position, @pending(section))
  block.change(run, (_, item) => item.wrapping_plus(T.wrapping(amount)))
  mean = @nodes[@index(section)].mean(section.lane())
  @put_block(position, block, mean + rise<T>(amount, run.end - run.first, 0))
}

simd fn Tree.clamp_block(
  edit self,
  position: Position,
  run: Run,
  limits: Limits<T>,
  pending: Pending<T>,
) {
  simd512.enable()
  var block = @current_block(position, pending)
  block.change(run, (at, item) => limits.clamp(at, item))
  @put_block(position, block, block.mean())
}

// Clamps each item in a range to `low..=high`, and returns the change in the total. That's a cap, a
// floor or an assignment, depending on the limits.
pub simd fn Tree.clamp(edit self, from: Size, to: Size, low: T, high: T) -> i128 {
  span = @padded(from, to)
  var padding: i128 = 0
  if span.to > to {
    last = @get(to - 1)
    padding = (i128(min(max(last, low), high).int()) - last.int()) * (span.to - to)
  }

  before = @nodes[0].sum_of_means(whole_run, 0)
  limits = limits_of(low, high)

  // The sections to go into are listed a level at a time, so that each one's memory can be asked
  // for well before its turn comes.
  @entered.clear()
  @clamp_node(Section { level: @top, position: 0 }, span, limits)
  var next = 0
  for level in reverse 0..@top {
    end = @entered.size
    for at in next..end {
      below = Section { level, position: @entered[at].position }
      @nodes[@index(below)].catch_up(@pending(below.above()), no_lanes, 0)
      @clamp_node(below, span, limits)
    }

    next = end
    if next == @entered.size { break }
  }

  for section in @entered[next..].first_items(blocks_ahead) { @prefetch_block(section.position) }
  for at in next..@entered.size {
    @prefetch_block(@entered[min(at + blocks_ahead, @entered.size - 1)].position)
    section = @entered[at]
    @clamp_block(section.position, span.covered_items(section.position), limits, @pending(section))
  }

  for at in reverse 0..next { @summarize(@entered[at]) }
  T.widen(total_of<T>(@nodes[0].sum_of_means(whole_run, 0) - before, @top)) - padding
}

// Clamps the sections of a node that can take it whole, and lists those that have to be gone into.
inline fn Tree.clamp_node(edit self, first: Section, span: Span, limits: Limits<T>) {
  edit node = @nodes[@index(first)]
  covered = span.covered_lanes(first)
  if node.lanes_outside(covered, limits) != 0 { node.clamp(covered, limits) }

  var rest: u64 = node.lanes_outside(span.touched_lanes(first), limits)
  while rest != 0 {
    section = first.sibling(masks.first_set_bit(rest) / 2)
    rest = masks.clear_first_set_bit(rest)
    @entered.push(section)
    if section.level > 0 { @nodes.prefetch(@index(section.below())) }
  }
}

// All that's pending for what's stored in the node of `section`.
inline fn Tree.pending_above(self, section: Section) -> Pending<T> {
  var pending = nothing_pending<T>()
  for level in reverse section.level + 1..=@top {
    pending = @pending_through(Section { level, position: section.position }, pending)
  }

  pending
}

inline fn Tree.pending_through(self, section: Section, above: Pending<T>) -> Pending<T> {
  @nodes[@index(section)].pending_with(section.lane(), above)
}

inline fn Tree.block_pending(self, position: Size) -> Pending<T> {
  section = Section { level: 0, position }
  @pending_through(section, @pending_above(section))
}

pub simd fn Tree.get(self, position: Size) -> T {
  simd512.enable()
  stored = @items[position]
  @block_pending(position).current(0, stored)
}

// Returns the true values of a range's items.
pub simd fn Tree.items(self, from: Size, to: Size) -> List<Int> {
  simd512.enable()
  var items = List<Int>()
  items.reserve(to - from)
  for start in from & ~(block_size - 1)..to by block_size {
    block = @current_block(start, @block_pending(start))
    var numbers = [0; block_size]
    for k in 0..block_size { numbers[k] = block.items[k].int() }
    items.extend(numbers[max(from - start, 0)..min(to - start, block_size)])
  }

  items
}

pub simd fn Tree.sum(self, from: Size, to: Size) -> i128 {
  simd512.enable()
  zero: T.Total = 0
  T.widen(
    @fold(
      Span { from, to },
      zero,
      (sum, node, lanes, pending, level) => sum
        + total_of<T>(node.current_sum_of_means(lanes, pending), level),
      (sum, position, run, pending) => sum + @current_block(position, pending).total(run),
    )
  )
}

// Returns the smallest and the largest item of a range. A place of a row that covers no item is
// clamped to the far edge of the section around it. That's harmless, since some of that section's
// items are in the range.
pub simd fn Tree.extremes(self, from: Size, to: Size) -> Bounds {
  simd512.enable()
  found = @fold(
    Span { from, to },
    row_by(_ => T.lowest),
    (best, node, lanes, pending, _) => greater(best, pending.current_pairs(node.edges_in(lanes))),
    (best, position, run, pending) => greater(
      best,
      pending.current_pairs(@block(position).edges_in(run)),
    ),
  )

  outermost(found)
}

// Returns two values that all the items of a range are between. It's quicker than `extremes`, since
// it takes in the whole of the sections at the range's ends.
pub simd fn Tree.bounds(self, from: Size, to: Size) -> Bounds {
  simd512.enable()
  span = Span { from, to }
  fork = Section { level: span.fork(@top), position: from }
  outermost(
    @pending_above(fork).current_pairs(@nodes[@index(fork)].edges_in(span.touched_lanes(fork)))
  )
}

inline fn outermost<T: Word>(pairs: Row<T>) -> Bounds {
  edges = across_pairs(pairs, (a, b) => max(a, b))
  Bounds { smallest: edges[1].flipped().int(), largest: edges[0].int() }
}

inline fn greater<T: Word>(a: Row<T>, b: Row<T>) -> Row<T> { row_by(k => max(a[k], b[k])) }

// Folds a span. It calls `whole` for the lanes of each node that are wholly in the span, which may
// be none, and `partial` for the blocks at its ends. Both get what's stored, and what's pending.
inline fn Tree.fold<T: Word, R: Plain>(
  self,
  span: Span,
  start: R,
  whole: fn(R, Node<T>, Run, Pending<T>, Level) -> R,
  partial: fn(R, Int, Run, Pending<T>) -> R,
) -> R {
  @prefetch_block(span.from)
  @prefetch_block(span.to - 1)
  fork = Section { level: span.fork(@top), position: span.from }
  above = @pending_above(fork)
  if span.is_inside_a_block() {
    return partial(start, span.from, span.covered_items(span.from), @pending_through(fork, above))
  }

  var folded = whole(start, @nodes[@index(fork)], span.covered_lanes(fork), above, fork.level)
  folded = @fold_below(fork, :start, above, folded, whole, partial)
  @fold_below(
    Section { level: fork.level, position: span.to },
    :finish,
    above,
    folded,
    whole,
    partial,
  )
}

inline fn Tree.fold_below<T: Word, R: Plain>(
  self,
  fork: Section,
  end: End,
  above: Pending<T>,
  start: R,
  whole: fn(R, Node<T>, Run, Pending<T>, Level) -> R,
  partial: fn(R, Int, Run, Pending<T>) -> R,
) -> R {
  var section = fork, pending = above, folded = start
  while section.offset() != 0 {
    pending = @pending_through(section, pending)
    if section.level == 0 {
      return partial(folded, section.position, end.covered_items(section.position), pending)
    }

    section = section.below()
    folded =
      whole(folded, @nodes[@index(section)], end.covered_lanes(section), pending, section.level)
  }

  folded
}
