// Why the summaries of sixteen sections are enough to work out the summary of them all.

part of facts

// Sections of one size, side by side, and numbered from 0.
pub spec data Grid { size: Int, weight: Int }

// Where a section of this size starts.
pub spec fn boundary(size: Int, number: Int) -> Int {
  opaque
  number * size
}

pub inline spec fn Grid.start(self, number: Int) -> Int { boundary(@size, number) }

pub spec fn Grid.extent(self, number: Int) -> Extent {
  Extent { from: @start(number), to: @start(number + 1), weight: @weight }
}

pub proof fn boundaries_are_in_order(size: Int, a: Int, b: Int) {
  about boundary(size, a), boundary(size, b)

  require size > 0, a < b

  claim boundary(size, a) < boundary(size, b)
}

// The nearest that a section comes to `edge`, other than by being at it.
pub spec fn Side.nearest(self, edge: Int) -> Int {
  if @edge == edge { @second } else { @edge }
}

pub spec fn Side.share_at(self, edge: Int) -> Int {
  if @edge == edge { @share } else { 0 }
}

pub spec fn shares_at(parts: [Side], edge: Int, end: Int) -> Int {
  require 0 <= end <= parts.size

  if end == 0 {
    0
  } else {
    shares_at(parts, edge, end - 1) + parts[end - 1].share_at(edge)
  }
}

// Whether this is one side of the summary of some parts together.
pub spec fn Side.joins(self, parts: [Side]) -> Bool {
  opaque
  parts.size > 0
    and @second <= @edge
    and (every k in 0..parts.size { parts[k].edge <= @edge })
    and (any k in 0..parts.size { parts[k].edge == @edge })
    and (every k in 0..parts.size {
      parts[k].nearest(@edge) == @edge or parts[k].nearest(@edge) <= @second < @edge
    })
    and (any k in 0..parts.size { parts[k].nearest(@edge) == @second })
    and @share == shares_at(parts, @edge, parts.size) / parts.size
}

pub proof fn joined_side(
  joined: Side,
  parts: [Side],
  side: Int,
  values: [Int],
  grid: Grid,
  first: Int,
  section: Extent,
) {
  require 0 <= side < 2, parts.size == 16, joined.joins(parts), grid.size > 0
  require every k in 0..16 { parts[k].describes(side, values, grid.extent(first + k)) }
  require section.from == grid.start(first), section.to == grid.start(first + 16)
  require section.weight * 16 == grid.weight
  claim joined.describes(side, values, section)

  joined_so_far(joined, parts, side, values, grid, first, 16)
}

proof fn joined_so_far(
  joined: Side,
  parts: [Side],
  side: Int,
  values: [Int],
  grid: Grid,
  first: Int,
  end: Int,
) {
  require 0 <= side < 2, 0 <= end <= parts.size, joined.joins(parts), grid.size > 0
  require every k in 0..parts.size { parts[k].describes(side, values, grid.extent(first + k)) }

  spec from = grid.start(first)
  spec to = grid.start(first + end)
  claim every at in from..to {
    facing(side, item(values, at)) == joined.edge
      or facing(side, item(values, at)) <= joined.second < joined.edge
  }

  claim shares_at(parts, joined.edge, end)
    == count(values, from, to, facing(side, joined.edge)) * grid.weight

  if end > 0 {
    (part, extent) = (parts[end - 1], grid.extent(first + (end - 1)))
    joined_so_far(joined, parts, side, values, grid, first, end - 1)
    prove part.describes(side, values, extent)
    unfold part.describes(side, values, extent)
    count_splits(values, from, extent.from, to, facing(side, joined.edge))
    if part.edge != joined.edge {
      none_counted(values, extent.from, to, facing(side, joined.edge))
    }
  }
}

// The means of some sections add up to the total of their items, times their weight.
pub proof fn means_add_up(means: [Int], values: [Int], grid: Grid, first: Int, from: Int, to: Int) {
  require from <= to, grid.size > 0
  require every k in from..to {
    item(means, k) == total(values, grid.start(first + k), grid.start(first + k + 1)) * grid.weight
  }

  claim total(means, from, to)
    == total(values, grid.start(first + from), grid.start(first + to)) * grid.weight
  decreases to - from

  if from < to {
    means_add_up(means, values, grid, first, from, to - 1)
    total_splits(
      values,
      grid.start(first + from),
      grid.start(first + to - 1),
      grid.start(first + to),
    )
  }
}
