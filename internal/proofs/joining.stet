// Why a node's lanes, combined in pairs, give the true summary of all its sections.

part of node

// One side of each lane.
pub spec fn Node.sides(self, side: Int) -> [Side] {
  opaque

  claim result.size == lane_count
  claim every lane in 0..lane_count { result[lane] == @facts(lane).side(side) }

  range_list(0, lane_count).map(lane => @facts(lane).side(side))
}

spec fn Node.moved_mean(self, lane: Int, shift: T) -> Int {
  require 0 <= lane < lane_count

  @edges[2 * lane].wrapping_plus(shift).int() * (1 << T.point) - T.widen(T.of_gap(@gaps[lane]))
}

// Each lane's mean, once it has moved by `shift`.
pub spec fn Node.means(self, shift: T) -> [Int] {
  opaque

  claim every lane in 0..lane_count { item(result, lane) == @moved_mean(lane, shift) }

  range_list(0, lane_count).map(lane => @moved_mean(lane, shift))
}

// Each lane's mean, once it has taken a change.
pub spec fn Node.means_after(self, change: Change) -> [Int] {
  opaque

  claim every lane in 0..lane_count {
    item(result, lane) == @facts(lane).after(change, 1 << T.point).mean
  }

  range_list(0, lane_count).map(lane => @facts(lane).after(change, 1 << T.point).mean)
}

// Whether `edge` is the greatest of some lanes' on one side, or the lowest word if there are none.
pub spec fn Node.has_edge(self, lanes: Run, side: Int, edge: Int) -> Bool {
  opaque
  (every lane in lanes.first..min(lanes.end, lane_count) { @facts(lane).side(side).edge <= edge })
    and (edge == T.lowest.int() or any lane in lanes.first..min(lanes.end, lane_count) {
      @facts(lane).side(side).edge == edge
    })
}

proof fn finds_edge<T: Word>(node: Node<T>, lanes: Run, side: Int, edges: Row<T>) {
  require 0 <= side < 2
  require every k in 0..row_size {
    edges[k] == max(node.edge_if_in(lanes, k), node.edge_if_in(lanes, k + row_size))
  }

  claim node.has_edge(lanes, side, greatest(edges, side))

  edge = greatest(edges, side)
  prove every lane in 0..lane_count {
    node.facts(lane).side(side).edge == node.edges[2 * lane + side].int()
  }

  prove every lane in lanes.first..min(lanes.end, lane_count) {
    node.facts(lane).side(side).edge <= edge
  }
}

proof fn joins_side<T: Word>(
  node: Node<T>,
  side: Int,
  steps: Row<T>,
  shares: Row<T>,
  digest: Digest<T>,
) {
  require 0 <= side < 2, every lane in 0..lane_count { node.facts(lane).is_ordered() }

  spec edge = digest.edges[side]
  spec step = digest.steps[side]

  require node.has_edge(whole_run, side, edge.int())
  require every k in 0..row_size {
    k % 2 != side
      or steps[k] == node.step_from(k, edge).unsigned_max(node.step_from(k + row_size, edge))
  }

  require every k in 0..row_size { k % 2 != side or unsigned(steps[k]) <= unsigned(step) }
  require any k in 0..row_size { k % 2 == side and steps[k] == step }
  require every k in 0..row_size {
    k % 2 != side
      or shares[k].int() == node.share_at(k, edge).int() + node.share_at(k + row_size, edge).int()
  }

  require digest.side(side).share == side_sum(shares, side) >> lane_bits

  claim digest.side(side).joins(node.sides(side))

  (parts, joined) = (node.sides(side), digest.side(side))

  finds_second(node, side, edge, steps, step, parts)
  adds_shares(node, side, edge, shares, parts)
}

proof fn finds_second<T: Word>(
  node: Node<T>,
  side: Int,
  edge: T,
  steps: Row<T>,
  step: T,
  parts: [Side],
) {
  require 0 <= side < 2, parts.size == lane_count
  require every lane in 0..lane_count {
    parts[lane] == node.side(2 * lane + side)
      and parts[lane].second <= parts[lane].edge <= edge.int()
  }

  require every k in 0..row_size {
    k % 2 != side
      or steps[k] == node.step_from(k, edge).unsigned_max(node.step_from(k + row_size, edge))
  }

  require every k in 0..row_size { k % 2 != side or unsigned(steps[k]) <= unsigned(step) }
  require any k in 0..row_size { k % 2 == side and steps[k] == step }

  spec second = edge.wrapping_plus(step).int()
  claim second <= edge.int()
  claim any lane in 0..lane_count { parts[lane].nearest(edge.int()) == second }
  claim every lane in 0..lane_count {
    parts[lane].nearest(edge.int()) == edge.int()
      or parts[lane].nearest(edge.int()) <= second < edge.int()
  }

  prove every lane in 0..lane_count {
    parts[lane].nearest(edge.int())
      == edge.wrapping_plus(node.step_from(2 * lane + side, edge)).int()
  }

  prove any at in 0..place_count { at % 2 == side and node.step_from(at, edge) == step }

  prove every lane in 0..lane_count {
    parts[lane].nearest(edge.int()) == edge.int()
      or parts[lane].nearest(edge.int()) <= second < edge.int()
  }
}

proof fn adds_shares<T: Word>(node: Node<T>, side: Int, edge: T, shares: Row<T>, parts: [Side]) {
  require 0 <= side < 2, parts.size == lane_count
  require every lane in 0..lane_count { parts[lane] == node.side(2 * lane + side) }
  require every k in 0..row_size {
    k % 2 != side
      or shares[k].int() == node.share_at(k, edge).int() + node.share_at(k + row_size, edge).int()
  }

  claim side_sum(shares, side) == shares_at(parts, edge.int(), lane_count) >= 0

  prove every lane in 0..lane_count {
    parts[lane].share_at(edge.int()) == node.share_at(2 * lane + side, edge).int()
  }
}

// A join describes its parts.
pub proof fn joins_describe<T: Word>(
  node: Node<T>,
  joined: Facts,
  values: [Int],
  grid: Grid,
  first: Int,
  section: Extent,
) {
  require grid.size > 0, section.weight * lane_count == grid.weight
  require section.from == grid.start(first), section.to == grid.start(first + lane_count)
  require every lane in 0..lane_count {
    node.facts(lane).describes(values, grid.extent(first + lane))
  }

  require joined.high.joins(node.sides(0)), joined.low.joins(node.sides(1))
  require joined.mean == total(values, section.from, section.to) * section.weight
  claim joined.describes(values, section)

  joined_side(joined.high, node.sides(0), 0, values, grid, first, section)
  joined_side(joined.low, node.sides(1), 1, values, grid, first, section)
}

pub proof fn means_are_true<T: Word>(node: Node<T>, values: [Int], grid: Grid, first: Int) {
  require grid.size > 0
  require every lane in 0..lane_count {
    node.facts(lane).describes(values, grid.extent(first + lane))
  }

  claim total(node.means(0), 0, lane_count)
    == total(values, grid.start(first), grid.start(first + lane_count)) * grid.weight

  means_add_up(node.means(0), values, grid, first, 0, lane_count)
}

proof fn means_catch_up<T: Word>(node: Node<T>, clamped: Node<T>, lanes: Run, pending: Pending<T>) {
  spec limits = pending.limits.change()

  require pending.is_sound()
  require every lane in 0..lane_count {
    node.is_sound(lane) and node.facts(lane).can_take(pending.change())
  }

  require every lane in 0..lane_count {
    clamped.facts(lane) == node.clamped(lane, whole_run, limits)
      or (node.facts(lane).is_within(limits) and clamped.facts(lane) == node.facts(lane))
  }

  spec end = min(lanes.end, lane_count)
  claim total(clamped.means(pending.shift), lanes.first, end)
    == total(node.means_after(pending.change()), lanes.first, end)

  prove every lane in 0..lane_count {
    item(clamped.means(pending.shift), lane) == item(node.means_after(pending.change()), lane)
  } by {
    mean_catches_up(node, clamped, lane, pending)
  }
}

proof fn mean_catches_up<T: Word>(node: Node<T>, clamped: Node<T>, lane: Int, pending: Pending<T>) {
  spec limits = pending.limits.change()

  require 0 <= lane < lane_count, pending.is_sound()

  spec facts = node.facts(lane)

  require node.is_sound(lane), facts.can_take(pending.change())
  require clamped.facts(lane) == node.clamped(lane, whole_run, limits)
    or (facts.is_within(limits) and clamped.facts(lane) == facts)

  claim clamped.moved_mean(lane, pending.shift) == facts.after(pending.change(), 1 << T.point).mean

  prove clamped.facts(lane) == facts.after(limits, 1 << T.point)
  prove clamped.edges[2 * lane].int() == limits.of(facts.largest())
  prove clamped.moved_mean(lane, pending.shift)
    == clamped.facts(lane).mean + pending.change().shift * (1 << T.point)
}
