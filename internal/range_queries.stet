// Queries for a range's items, its sum and its bounds. They work out what's pending as they go
// down, and store nothing.

part of tree

// All that's pending for what's stored in the node of `section`.
inline fn Tree.pending_above(self, section: Section) -> Pending<T> {
  proved require @is_valid(), section.level <= @top, section.position < @size
  claim @state().is_pending(result, section.spot().parent(), @values())

  var pending = nothing_pending<T>()
  for level in reverse section.level + 1..@top + 1 {
    invariant @state().is_pending(pending, spot_at(level, section.position), @values())

    proof holds_position(@state(), level, section.position)
    pending = @pending_through(Section { level, position: section.position }, pending)
  }

  proof holds_position(@state(), section.level, section.position)
  pending
}

inline fn Tree.pending_through(self, section: Section, above: Pending<T>) -> Pending<T> {
  spec spot = section.spot()
  proved require @is_valid(), @has(section), @state().is_pending(above, spot.parent(), @values())
  claim @state().is_pending(result, spot, @values())

  proof passes_through(@state(), spot, above.change())
  @nodes[@index(section)].pending_with(section.lane(), above)
}

inline fn Tree.block_pending(self, position: Size) -> Pending<T> {
  proved require @is_valid(), position < @size
  claim @state().is_pending(result, spot_at(0, position), @values())

  section = Section { level: 0, position }
  @pending_through(section, @pending_above(section))
}

pub simd fn Tree.get(self, position: Size) -> T {
  proved require @is_valid(), position < @size
  claim result.int() == item(@values(), position)

  simd512.enable()
  word = @stored[position]
  pending = @block_pending(position)
  pending.current(0, word)
}

// Returns the true values of a range's items.
pub simd fn Tree.items(self, from: Size, to: Size) -> List<Int> {
  proved require @is_valid(), from <= to <= @size
  claim result.size == to - from
    and every k in 0..result.size { result[k] == item(@values(), from + k) }

  simd512.enable()
  var items = List<Int>()
  items.reserve(to - from)
  for number in from / block_size..to.ceil_div(block_size) {
    invariant items.size == max(min(number * block_size, to) - from, 0)

    start = number * block_size
    numbers = @block_values(start)
    items.extend(numbers[max(from - start, 0)..min(to - start, block_size)])
  }

  items
}

inline fn Tree.block_values(self, start: Size) -> [Int; block_size] {
  proved require @is_valid(), start < @size, start % block_size == 0
  claim every k in 0..block_size { result[k] == item(@values(), start + k) }

  pending = @block_pending(start)
  block = @current_block(start, pending)
  var numbers = [0; block_size]
  for k in 0..block_size { numbers[k] = block.items[k].int() }
  numbers
}

pub simd fn Tree.sum(self, from: Size, to: Size) -> i128 {
  proved require @is_valid(), from < to <= @size
  claim result == total(@values(), from, to)

  simd512.enable()
  T.widen(@fold(Span { from, to }, :total).total)
}

// Returns the smallest and the largest item of a range. A place of a row that covers no item is
// clamped to the far edge of the section around it. That's harmless, since some of that section's
// items are in the range.
pub simd fn Tree.exact_bounds(self, from: Size, to: Size) -> Bounds {
  proved require @is_valid(), from < to <= @size
  claim result.are_extremes(@values(), from, to)

  simd512.enable()
  edges = @fold(Span { from, to }, :edges).edges
  extremes = outermost(edges)
  extremes
}

// Returns two values that all the items of a range are between. It's quicker than `exact_bounds`,
// since it takes in the whole of the sections at the range's ends.
pub simd fn Tree.rough_bounds(self, from: Size, to: Size) -> Bounds {
  proved require @is_valid(), from < to <= @size
  claim result.contain(@values(), from, to)

  simd512.enable()
  span = Span { from, to }
  fork = Section { level: span.fork(@top), position: from }
  proof is_in_fork(@state(), span, fork.level)
  lanes = span.touched_lanes(fork)
  proof touches_lanes(span, fork.level, lanes)
  edges = @lane_edges(fork, lanes, @pending_above(fork), proof_only(span))
  bounds = outermost(edges)
  bounds
}

inline fn outermost<T: Word>(pairs: Row<T>) -> Bounds {
  claim result.largest == greatest(pairs, 0) and result.smallest == facing(1, greatest(pairs, 1))

  edges = edges_across(pairs)
  Bounds { smallest: edges[1].flipped().int(), largest: edges[0].int() }
}

// What a fold is after. It's always a constant, so the work for the other is compiled away.
type Wanted = total | edges

// What a fold has found out about some items. Only the field that's wanted means anything.
data Found<T: Word> { total: T.Total, edges: Row<T> }

inline fn nothing_found<T: Word>() -> Found<T> {
  claim T.widen(result.total) == 0
    and every side in 0..2 { greatest(result.edges, side) == T.lowest.int() }

  Found { total: 0, edges: row_by(_ => T.lowest) }
}

inline fn Found.joined(self, other: Found<T>, wanted: Wanted) -> Found<T> {
  proved require wanted is :edges
    or (is_a_total<T>(T.widen(@total)) and is_a_total<T>(T.widen(other.total)))
  claim result.joins(self, other, wanted)

  match wanted {
    :total => Found { total: @total + other.total, edges: @edges }
    :edges => Found { total: @total, edges: row_by(k => max(@edges[k], other.edges[k])) }
  }
}

// Folds a span: the lanes of each node that are wholly in it, and the blocks at its ends.
inline fn Tree.fold(self, span: Span, wanted: Wanted) -> Found<T> {
  proved require @is_valid(), span.from < span.to <= @size
  claim result.tells(wanted, @values(), span, span.from, span.to)

  @prefetch_block(span.from)
  @prefetch_block(span.to - 1)
  fork = Section { level: span.fork(@top), position: span.from }
  proof is_in_fork(@state(), span, fork.level)
  above = @pending_above(fork)
  if span.is_inside_a_block() {
    pending = @pending_through(fork, above)
    return @read_items(span.from, span.covered_items(span.from), pending, wanted, proof_only(span))
  }

  far = Section { level: fork.level, position: span.to }
  spec (first, last) = (inner_edge(:start, fork), inner_edge(:finish, far))
  lanes = span.covered_lanes(fork)
  proof covers_lanes(span, fork.level, lanes)
  between = @read_lanes(fork, lanes, above, wanted, proof_only(span))
  start = @fold_below(fork, :start, above, wanted, proof_only(span))
  proof is_a_small_total(@state(), span.from, first)
  proof is_a_small_total(@state(), first, last)
  most = start.joined(between, wanted)
  finish = @fold_below(far, :finish, above, wanted, proof_only(span))
  proof joins_found(start, between, most, wanted, @values(), span, span.from, first, last)
  proof is_a_small_total(@state(), span.from, last)
  proof is_a_small_total(@state(), last, span.to)
  found = most.joined(finish, wanted)
  proof joins_found(most, finish, found, wanted, @values(), span, span.from, last, span.to)
  found
}

// Folds the part of a span that's in the section at one of its ends, unless that's all of it.
inline fn Tree.fold_below(
  self,
  fork: Section,
  end: End,
  above: Pending<T>,
  wanted: Wanted,
  span: ProofOnly<Span>,
) -> Found<T> {
  spec inner = inner_edge(end, fork)
  proved require @is_valid(),
    span.from < span.to <= @size,
    fork.level <= @top,
    span.ends_in(end, fork)
  proved require fork.spot().start() == fork.position
    or @state().is_pending(above, fork.spot().parent(), @values())
  proved require span.from <= inner <= span.to
  claim result.tells_end(wanted, @values(), span, end, fork.position, inner)

  var section = fork, pending = above, found = nothing_found<T>()
  proof finds_nothing(@state(), found, wanted, span, inner)
  while section.offset() != 0 {
    invariant section.position == fork.position
      and section.level <= fork.level
      and span.ends_in(end, section)
    invariant found.tells_end(wanted, @values(), span, end, inner_edge(end, section), inner)
    decreases section.level

    spec (was, reached) = (found, inner_edge(end, section))
    proof end_is_real(@state(), span, end, section)
    pending = @pending_through(section, pending)
    if section.level == 0 {
      proof spot_size(section.spot())
      items =
        @read_items(section.position, end.covered_items(section.position), pending, wanted, span)
      proof has_small_total(@state(), found, wanted, span, end, reached, inner)
      proof has_small_total(@state(), items, wanted, span, end, section.position, reached)
      found = found.joined(items, wanted)
      proof joins_end(
        was,
        items,
        found,
        wanted,
        @values(),
        span,
        end,
        section.position,
        reached,
        inner,
      )
      return found
    }

    section = section.below()
    lanes = end.covered_lanes(section)
    proof reaches_further(span, end, section, lanes)
    more = @read_lanes(section, lanes, pending, wanted, span)
    proof has_small_total(@state(), found, wanted, span, end, reached, inner)
    proof has_small_total(@state(), more, wanted, span, end, inner_edge(end, section), reached)
    found = found.joined(more, wanted)
    proof joins_end(
      was,
      more,
      found,
      wanted,
      @values(),
      span,
      end,
      inner_edge(end, section),
      reached,
      inner,
    )
  }

  found
}

// Reads some lanes of a section's node, for which `pending` is all that's pending.
inline fn Tree.read_lanes(
  self,
  section: Section,
  lanes: Run,
  pending: Pending<T>,
  wanted: Wanted,
  span: ProofOnly<Span>,
) -> Found<T> {
  spec spot = section.spot().parent()
  proved require @is_valid(), @state().can_read(spot, lanes, pending, span)
  proved require span.from <= lanes_start(spot, lanes), lanes_end(spot, lanes) <= span.to
  claim result.tells(wanted, @values(), span, lanes_start(spot, lanes), lanes_end(spot, lanes))

  match wanted {
    :total => Found { ..nothing_found<T>(), total: @lane_total(section, lanes, pending, span) }
    :edges => Found { total: 0, edges: @lane_edges(section, lanes, pending, span) }
  }
}

inline fn Tree.lane_total(
  self,
  section: Section,
  lanes: Run,
  pending: Pending<T>,
  _span: ProofOnly<Span>,
) -> T.Total {
  spec spot = section.spot().parent()
  proved require @is_valid(), @state().can_read(spot, lanes, pending, _span)
  claim T.widen(result) == total(@values(), lanes_start(spot, lanes), lanes_end(spot, lanes))

  proof lanes_can_take(@state(), spot, pending.change(), @values())
  proof totals_lanes(@state(), spot, lanes, pending.change())
  means = @nodes[@index(section)].current_sum_of_means(lanes, pending)
  proof divides_exactly(
    total(@values(), lanes_start(spot, lanes), lanes_end(spot, lanes)),
    weight_on<T>(section.level),
  )
  total_of<T>(means, section.level)
}

inline fn Tree.lane_edges(
  self,
  section: Section,
  lanes: Run,
  pending: Pending<T>,
  _span: ProofOnly<Span>,
) -> Row<T> {
  spec spot = section.spot().parent()
  proved require @is_valid(), @state().can_read(spot, lanes, pending, _span)
  claim every side in 0..2 {
    bounds_side(
      @values(),
      lanes_start(spot, lanes),
      lanes_end(spot, lanes),
      side,
      greatest(result, side),
    )
  }

  claim if _span.from <= lanes_start(spot, lanes) and lanes_end(spot, lanes) <= _span.to {
    every side in 0..2 { is_reached(@values(), _span, side, greatest(result, side)) }
  }

  stored = @nodes[@index(section)].edges_in(lanes)
  edges = pending.current_pairs(stored)
  proof finds_lane_edge(@state(), spot, lanes, pending, _span, 0, greatest(stored, 0))
  proof finds_lane_edge(@state(), spot, lanes, pending, _span, 1, greatest(stored, 1))
  edges
}

// Reads a run of the items in the block at `position`.
inline fn Tree.read_items(
  self,
  position: Position,
  run: Run,
  pending: Pending<T>,
  wanted: Wanted,
  _span: ProofOnly<Span>,
) -> Found<T> {
  spec spot = spot_at(0, position)
  proved require @is_valid(), @layout().is_real(spot), @state().is_pending(pending, spot, @values())
  proved require _span.from <= spot.start() + run.first < spot.start() + run.end <= _span.to
  claim result.tells(wanted, @values(), _span, spot.start() + run.first, spot.start() + run.end)

  proof block_is_stored(@state(), spot)
  match wanted {
    :total => {
      block = @current_block(position, pending)
      Found { ..nothing_found<T>(), total: block.total(run) }
    }
    :edges => {
      block = @block(position)
      stored = block.edges_in(run)
      proof finds_item_edge(@state(), spot, run, pending, _span, block, 0, greatest(stored, 0))
      proof finds_item_edge(@state(), spot, run, pending, _span, block, 1, greatest(stored, 1))
      Found { total: 0, edges: pending.current_pairs(stored) }
    }
  }
}
