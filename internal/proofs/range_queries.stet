// Why a query, which stores nothing, still answers from the true items.

part of tree

// Whether no item of a range is beyond `edge` on one side.
spec fn bounds_side(values: [Int], from: Int, to: Int, side: Int, edge: Int) -> Bool {
  opaque
  every at in from..to { facing(side, item(values, at)) <= edge }
}

// Whether some item of the span is at `edge` or beyond it.
spec fn is_reached(values: [Int], span: Span, side: Int, edge: Int) -> Bool {
  opaque
  any at in span.from..span.to { edge <= facing(side, item(values, at)) }
}

// Whether this is what's wanted about the items `from..to` of a span.
spec fn Found.tells(self, wanted: Wanted, values: [Int], span: Span, from: Int, to: Int) -> Bool {
  span.from <= from <= to <= span.to and match wanted {
    :total => T.widen(@total) == total(values, from, to)
    :edges => every side in 0..2 {
      bounds_side(values, from, to, side, greatest(@edges, side))
        and is_reached(values, span, side, greatest(@edges, side))
    }
  }
}

// The same, for items that go from `inner` out towards one end of the span, as far as `outer`.
spec fn Found.tells_end(
  self,
  wanted: Wanted,
  values: [Int],
  span: Span,
  end: End,
  outer: Int,
  inner: Int,
) -> Bool {
  if end is :start {
    @tells(wanted, values, span, outer, inner)
  } else {
    @tells(wanted, values, span, inner, outer)
  }
}

spec fn Found.joins(self, a: Found<T>, b: Found<T>, wanted: Wanted) -> Bool {
  opaque
  match wanted {
    :total => T.widen(@total) == T.widen(a.total) + T.widen(b.total)
    :edges => every side in 0..2 {
      greatest(@edges, side) == max(greatest(a.edges, side), greatest(b.edges, side))
    }
  }
}

// Where the whole sections of a level stop, as they come to one end of a span.
spec fn inner_edge(end: End, section: Section) -> Int {
  if end is :start {
    boundary(size_on(section.level), number_from(section.level, section.position))
  } else {
    section.spot().start()
  }
}

spec fn lanes_start(spot: Spot, lanes: Run) -> Int { spot.child(lanes.first).start() }

spec fn lanes_end(spot: Spot, lanes: Run) -> Int { spot.child(min(lanes.end, lane_count)).start() }

// Whether a query has come to the node below a section that has some of its span.
spec fn State.can_read(self, spot: Spot, lanes: Run, pending: Pending<T>, span: Span) -> Bool {
  @layout.has_node_below(spot)
    and @is_pending(pending, spot, @update.after)
    and lanes.first <= min(lanes.end, lane_count)
    and span.from < span.to
    and span.touches(spot)
}

// What's pending above a section and what's pending in it come down to one change.
proof fn passes_through<T: Word>(state: State<T>, spot: Spot, above: Change) {
  spec values = state.update.after

  require state.is_at_rest(values), state.layout.is_real(spot), spot.level <= state.layout.top
  require above.leads(state.progress.below(spot.parent()), values, extent_of<T>(spot.parent()))

  claim 0 <= state.layout.index_below(spot.parent()) < state.nodes.size
  spec node = state.node_below(spot.parent())
  spec facts = node.facts(spot.lane())
  claim node.is_sound(spot.lane()) and facts.can_take(above)
  claim every next: Change {
    not next.follows(facts, node.shift(spot.lane()), above)
      or next.leads(state.progress.below(spot), values, extent_of<T>(spot))
  } by {
    look_at(state, spot)
    stays_pending(
      facts,
      node.shift(spot.lane()),
      above,
      state.progress.below(spot),
      state.seen(spot),
      values,
      extent_of<T>(spot),
      next,
    )
  }

  is_in_parent(spot)
  part_can_take(
    facts,
    above,
    state.seen(spot),
    values,
    extent_of<T>(spot.parent()),
    extent_of<T>(spot),
  )
}

// All of a span is in the node at its fork.
proof fn is_in_fork<T: Word>(state: State<T>, span: Span, fork: Int) {
  require state.is_consistent(),
    span.from < span.to <= state.layout.size,
    0 <= fork <= state.layout.top
  require every level in fork + 1..state.layout.top + 1 {
    span.is_a_part_of(spot_at(level, span.from))
  }

  spec spot = spot_at(fork + 1, span.from)
  claim state.layout.is_real(spot)
    and state.layout.is_real(spot_at(fork, span.from))
    and spot_at(fork, span.from).parent() == spot
  claim spot.start() <= span.from and span.to <= spot.end()

  values_fit(state)
}

proof fn touches_lanes(span: Span, level: Int, lanes: Run) {
  spec spot = spot_at(level + 1, span.from)

  require 0 <= level < max_levels, span.from < span.to <= spot.end()
  require lanes.first == max(number_at(level, span.from) - spot.child(0).number, 0)
  require lanes.end == min(number_from(level, span.to) - spot.child(0).number, lane_count)

  claim lanes.first <= lanes.end
    and lanes_start(spot, lanes) <= span.from
    and span.to <= lanes_end(spot, lanes)

  located(level, span.from)
}

proof fn covers_lanes(span: Span, level: Level, lanes: Run) {
  spec spot = spot_at(level + 1, span.from)
  spec start = Section { level, position: span.from }
  spec finish = Section { level, position: span.to }

  require span.from < span.to <= spot.end(), number_at(level, span.from) < number_at(level, span.to)
  require lanes.first == max(number_from(level, span.from) - spot.child(0).number, 0)
  require lanes.end == min(number_at(level, span.to) - spot.child(0).number, lane_count)

  claim lanes.first <= lanes.end and span.ends_in(:start, start) and span.ends_in(:finish, finish)
  claim lanes_start(spot, lanes) == inner_edge(:start, start)
    and lanes_end(spot, lanes) == inner_edge(:finish, finish)
  claim span.from <= inner_edge(:start, start) <= inner_edge(:finish, finish) <= span.to
  claim finish.spot().start() == span.to or finish.spot().parent() == spot
}

proof fn end_is_real<T: Word>(state: State<T>, span: Span, end: End, section: Section) {
  require span.from < span.to <= state.layout.size,
    span.ends_in(end, section),
    section.level <= state.layout.top
  require section.spot().start() != section.position
  claim state.layout.is_real(section.spot()) and span.touches(section.spot())
  claim section.spot().start() < section.position < section.spot().end()
}

// The next level down takes the whole sections closer to the end of the span.
proof fn reaches_further(span: Span, end: End, section: Section, lanes: Run) {
  require section.level < max_levels - 1, span.ends_in(end, section.above())

  spec spot = section.above().spot()
  spec first = spot.child(0).number

  require spot.start() < section.position
  require lanes.first
    == if end is :start { number_from(section.level, section.position) - first } else { 0 }
  require lanes.end == if end is :start { block_size } else { section.spot().number - first }

  spec outer = inner_edge(end, section)
  spec inner = inner_edge(end, section.above())
  claim section.spot().parent() == spot
    and span.ends_in(end, section)
    and lanes.first <= min(lanes.end, lane_count)
  claim lanes_start(spot, lanes) == (if end is :start { outer } else { inner })
  claim lanes_end(spot, lanes) == (if end is :start { inner } else { outer })
  claim span.from <= lanes_start(spot, lanes) and lanes_end(spot, lanes) <= span.to

  children_fill(spot)
}

proof fn finds_nothing<T: Word>(
  state: State<T>,
  found: Found<T>,
  wanted: Wanted,
  span: Span,
  at: Int,
) {
  require state.is_consistent(), span.from <= at <= span.to, span.from < span.to
  require T.widen(found.total) == 0,
    every side in 0..2 { greatest(found.edges, side) == T.lowest.int() }
  claim found.tells(wanted, state.update.after, span, at, at)
}

proof fn joins_found<T: Word>(
  a: Found<T>,
  b: Found<T>,
  both: Found<T>,
  wanted: Wanted,
  values: [Int],
  span: Span,
  from: Int,
  middle: Int,
  to: Int,
) {
  require a.tells(wanted, values, span, from, middle), b.tells(wanted, values, span, middle, to)
  require both.joins(a, b, wanted) or both.joins(b, a, wanted)
  claim both.tells(wanted, values, span, from, to)
}

proof fn joins_end<T: Word>(
  was: Found<T>,
  more: Found<T>,
  both: Found<T>,
  wanted: Wanted,
  values: [Int],
  span: Span,
  end: End,
  outer: Int,
  middle: Int,
  inner: Int,
) {
  require was.tells_end(wanted, values, span, end, middle, inner),
    more.tells_end(wanted, values, span, end, outer, middle)
  require both.joins(was, more, wanted)
  claim both.tells_end(wanted, values, span, end, outer, inner)
}

proof fn totals_lanes<T: Word>(state: State<T>, spot: Spot, lanes: Run, change: Change) {
  spec values = state.update.after
  spec below = state.progress.below(spot)
  spec end = min(lanes.end, lane_count)

  require state.is_at_rest(values),
    state.layout.has_node_below(spot),
    change.leads(below, values, extent_of<T>(spot))
  require 0 <= state.layout.index_below(spot) < state.nodes.size, lanes.first <= end

  spec node = state.node_below(spot)
  claim total(node.means_after(change), lanes.first, end)
    == total(values, lanes_start(spot, lanes), lanes_end(spot, lanes))
      * weight_on<T>(spot.level - 1)
  claim block_bits + lane_bits * (spot.level - 1) <= T.point

  open_up(state, spot)
  prove every lane in 0..lane_count {
    item(node.means_after(change), lane)
      == total(values, spot.child(lane).start(), spot.child(lane).end())
        * weight_on<T>(spot.level - 1)
  } by {
    (child, facts) = (spot.child(lane), node.facts(lane))
    lanes_can_take(state, spot, change, values)
    weight_is_exact<T>(child)
    taken_whole(facts, change, below, values, extent_of<T>(child))
  }

  means_add_up(
    node.means_after(change),
    values,
    grid_on<T>(spot.level - 1),
    spot.number * lane_count,
    lanes.first,
    end,
  )
}

// The edge of some stored items gives the edge of what they've become. If there are none, it gives
// the far edge of the section around them, which every item there reaches.
proof fn finds_edge<T: Word>(
  pending: Pending<T>,
  below: [Int],
  values: [Int],
  section: Extent,
  span: Span,
  from: Int,
  to: Int,
  side: Int,
  stored: Int,
) {
  spec change = pending.change()

  require pending.is_sound(), change.leads(below, values, section), 0 <= side < 2
  require section.from <= from <= to <= section.to,
    max(span.from, section.from) < min(span.to, section.to)
  require every at in from..to { facing(side, item(below, at)) <= stored }
  require stored == T.lowest.int() or any at in from..to { facing(side, item(below, at)) == stored }

  claim bounds_side(values, from, to, side, change.facing(side, stored))
  claim if span.from <= from and to <= span.to {
    is_reached(values, span, side, change.facing(side, stored))
  }
}

proof fn finds_lane_edge<T: Word>(
  state: State<T>,
  spot: Spot,
  lanes: Run,
  pending: Pending<T>,
  span: Span,
  side: Int,
  stored: Int,
) {
  spec values = state.update.after
  spec from = lanes_start(spot, lanes)
  spec to = lanes_end(spot, lanes)

  require state.is_at_rest(values), state.can_read(spot, lanes, pending, span), 0 <= side < 2
  require 0 <= state.layout.index_below(spot) < state.nodes.size,
    state.node_below(spot).has_edge(lanes, side, stored)

  claim bounds_side(values, from, to, side, pending.change().facing(side, stored))
  claim if span.from <= from and to <= span.to {
    is_reached(values, span, side, pending.change().facing(side, stored))
  }

  (node, below, end) =
    (state.node_below(spot), state.progress.below(spot), min(lanes.end, lane_count))
  open_up(state, spot)
  children_fill(spot)
  prove every at in from..to { facing(side, item(below, at)) <= stored } by {
    lane = number_at(spot.level - 1, at) - spot.number * lane_count
    located(spot.level - 1, at)
    edges_are_extremes(node.facts(lane), below, extent_of<T>(spot.child(lane)))
  }

  prove every lane in lanes.first..end {
    node.facts(lane).side(side).edge != stored
      or any at in from..to { facing(side, item(below, at)) == stored }
  } by {
    edges_are_extremes(node.facts(lane), below, extent_of<T>(spot.child(lane)))
  }

  finds_edge(pending, below, values, extent_of<T>(spot), span, from, to, side, stored)
}

proof fn finds_item_edge<T: Word>(
  state: State<T>,
  spot: Spot,
  run: Run,
  pending: Pending<T>,
  span: Span,
  block: Block<T>,
  side: Int,
  stored: Int,
) {
  spec values = state.update.after
  spec below = state.progress.below(spot)
  spec from = spot.start() + run.first
  spec to = spot.start() + run.end

  require spot.level == 0,
    state.is_pending(pending, spot, values),
    span.from <= from < to <= span.to
  require 0 <= side < 2, holds_items(block, below, spot), block.has_edge(run, side, stored)

  claim bounds_side(values, from, to, side, pending.change().facing(side, stored))
  claim is_reached(values, span, side, pending.change().facing(side, stored))

  spot_size(spot)
}

// Whether a number is within what the items of the largest tree can add up to.
spec fn is_a_total<T: Word>(number: Int) -> Bool {
  most = -T.lowest.int() * (lane_count << T.point)
  -most <= number <= most
}

proof fn is_a_small_total<T: Word>(state: State<T>, from: Int, to: Int) {
  require state.is_consistent(), 0 <= from <= to <= size_on(state.layout.top + 1)
  claim is_a_total<T>(total(state.update.after, from, to))

  total_is_bounded(state.update.after, from, to, T.lowest.int(), T.highest.int())
}

proof fn has_small_total<T: Word>(
  state: State<T>,
  found: Found<T>,
  wanted: Wanted,
  span: Span,
  end: End,
  outer: Int,
  inner: Int,
) {
  require state.is_consistent(),
    span.to <= state.layout.size,
    found.tells_end(wanted, state.update.after, span, end, outer, inner)
  claim wanted is :edges or is_a_total<T>(T.widen(found.total))

  is_a_small_total(state, min(outer, inner), max(outer, inner))
}
