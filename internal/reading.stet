// Queries, which work out what's pending as they go down, and store nothing.

part of tree

// No item of some range is below `smallest` or above `largest`.
pub data Bounds { smallest: Int, largest: Int }

// All that's pending for what's stored in the node of `section`.
inline fn Tree.pending_above(self, section: Section) -> Pending<T> {
  var pending = nothing_pending<T>()
  for level in reverse section.level + 1..=@top {
    pending = @pending_through(Section { level, position: section.position }, pending)
  }

  pending
}

inline fn Tree.pending_through(self, section: Section, above: Pending<T>) -> Pending<T> {
  @nodes[@index(section)].pending_with(section.lane(), above)
}

inline fn Tree.block_pending(self, position: Size) -> Pending<T> {
  section = Section { level: 0, position }
  @pending_through(section, @pending_above(section))
}

pub simd fn Tree.get(self, position: Size) -> T {
  simd512.enable()
  stored = @items[position]
  @block_pending(position).current(0, stored)
}

// Returns the true values of a range's items.
pub simd fn Tree.items(self, from: Size, to: Size) -> List<Int> {
  simd512.enable()
  var items = List<Int>()
  items.reserve(to - from)
  for start in from & ~(block_size - 1)..to by block_size {
    block = @current_block(start, @block_pending(start))
    var numbers = [0; block_size]
    for k in 0..block_size { numbers[k] = block.items[k].int() }
    items.extend(numbers[max(from - start, 0)..min(to - start, block_size)])
  }

  items
}

pub simd fn Tree.sum(self, from: Size, to: Size) -> i128 {
  simd512.enable()
  zero: T.Total = 0
  T.widen(
    @fold(
      Span { from, to },
      zero,
      (sum, node, lanes, pending, level) => sum
        + total_of<T>(node.current_sum_of_means(lanes, pending), level),
      (sum, position, run, pending) => sum + @current_block(position, pending).total(run),
    )
  )
}

// Returns the smallest and the largest item of a range. A place of a row that covers no item is
// clamped to the far edge of the section around it. That's harmless, since some of that section's
// items are in the range.
pub simd fn Tree.extremes(self, from: Size, to: Size) -> Bounds {
  simd512.enable()
  found = @fold(
    Span { from, to },
    row_by(_ => T.lowest),
    (best, node, lanes, pending, _) => greater(best, pending.current_pairs(node.edges_in(lanes))),
    (best, position, run, pending) => greater(
      best,
      pending.current_pairs(@block(position).edges_in(run)),
    ),
  )

  outermost(found)
}

// Returns two values that all the items of a range are between. It's quicker than `extremes`, since
// it takes in the whole of the sections at the range's ends.
pub simd fn Tree.bounds(self, from: Size, to: Size) -> Bounds {
  simd512.enable()
  span = Span { from, to }
  fork = Section { level: span.fork(@top), position: from }
  outermost(
    @pending_above(fork).current_pairs(@nodes[@index(fork)].edges_in(span.touched_lanes(fork)))
  )
}

inline fn outermost<T: Word>(pairs: Row<T>) -> Bounds {
  edges = edges_across(pairs)
  Bounds { smallest: edges[1].flipped().int(), largest: edges[0].int() }
}

inline fn greater<T: Word>(a: Row<T>, b: Row<T>) -> Row<T> { row_by(k => max(a[k], b[k])) }

// Folds a span. It calls `whole` for the lanes of each node that are wholly in the span, which may
// be none, and `partial` for the blocks at its ends. Both get what's stored, and what's pending.
inline fn Tree.fold<T: Word, R: Plain>(
  self,
  span: Span,
  start: R,
  whole: fn(R, Node<T>, Run, Pending<T>, Level) -> R,
  partial: fn(R, Int, Run, Pending<T>) -> R,
) -> R {
  @prefetch_block(span.from)
  @prefetch_block(span.to - 1)
  fork = Section { level: span.fork(@top), position: span.from }
  above = @pending_above(fork)
  if span.is_inside_a_block() {
    return partial(start, span.from, span.covered_items(span.from), @pending_through(fork, above))
  }

  var folded = whole(start, @nodes[@index(fork)], span.covered_lanes(fork), above, fork.level)
  folded = @fold_below(fork, :start, above, folded, whole, partial)
  @fold_below(
    Section { level: fork.level, position: span.to },
    :finish,
    above,
    folded,
    whole,
    partial,
  )
}

inline fn Tree.fold_below<T: Word, R: Plain>(
  self,
  fork: Section,
  end: End,
  above: Pending<T>,
  start: R,
  whole: fn(R, Node<T>, Run, Pending<T>, Level) -> R,
  partial: fn(R, Int, Run, Pending<T>) -> R,
) -> R {
  var section = fork, pending = above, folded = start
  while section.offset() != 0 {
    pending = @pending_through(section, pending)
    if section.level == 0 {
      return partial(folded, section.position, end.covered_items(section.position), pending)
    }

    section = section.below()
    folded =
      whole(folded, @nodes[@index(section)], end.covered_lanes(section), pending, section.level)
  }

  folded
}
