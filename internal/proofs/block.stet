// Why a block's sixteen columns, combined in pairs, give the true summary of its items.

part of block

pub spec fn Block.values<T: Word>(self) -> [Int] {
  opaque

  claim result.size == block_size
  claim every k in 0..block_size { item(result, k) == @items[k].int() }

  @items.map(word => word.int())
}

pub spec fn block_extent<T: Word>() -> Extent {
  Extent { from: 0, to: block_size, weight: 1 << (T.point - block_bits) }
}

// Whether `edge` is the greatest of a run's items on one side, or the lowest word if it has none.
pub spec fn Block.has_edge<T: Word>(self, run: Run, side: Int, edge: Int) -> Bool {
  opaque
  (every k in run.first..run.end { facing(side, item(@values(), k)) <= edge })
    and (edge == T.lowest.int()
      or any k in run.first..run.end { facing(side, item(@values(), k)) == edge })
}

spec fn Block.edge_at<T: Word>(self, run: Run, side: Int, k: Int) -> Int {
  if run.first <= k < run.end { facing(side, item(@values(), k)) } else { T.lowest.int() }
}

spec fn Block.column_edge<T: Word>(self, run: Run, side: Int, k: Int) -> Int {
  opaque
  max(
    max(@edge_at(run, side, k), @edge_at(run, side, k + 16)),
    max(@edge_at(run, side, k + 32), @edge_at(run, side, k + 48)),
  )
}

proof fn finds_edge<T: Word>(block: Block<T>, run: Run, side: Int, edges: Row<T>) {
  require 0 <= side < 2
  require every k in 0..row_size {
    k % 2 != side
      or edges[k].int()
        == max(block.column_edge(run, side, k), block.column_edge(run, side, k + 1 - 2 * side))
  }

  claim block.has_edge(run, side, greatest(edges, side))

  edge = greatest(edges, side)
  prove every k in 0..row_size { block.column_edge(run, side, k) <= edge }

  prove every k in run.first..run.end { facing(side, item(block.values(), k)) <= edge } by {
    unfold block.column_edge(run, side, k % 16)
  }
}

// The step from `edge` to an item, with no sign.
spec fn Block.step_at<T: Word>(self, side: Int, edge: T, k: Int) -> Int {
  step = facing(side, item(@values(), k)) - edge.int()
  if step < 0 { step - 2 * T.lowest.int() } else { step }
}

spec fn Block.has_step<T: Word>(self, side: Int, edge: T, step: T) -> Bool {
  opaque
  (every k in 0..block_size { @step_at(side, edge, k) <= unsigned(step) })
    and any k in 0..block_size { @step_at(side, edge, k) == unsigned(step) }
}

spec fn Block.column_step<T: Word>(self, side: Int, edge: T, k: Int) -> Int {
  opaque
  max(
    max(@step_at(side, edge, k), @step_at(side, edge, k + 16)),
    max(@step_at(side, edge, k + 32), @step_at(side, edge, k + 48)),
  )
}

proof fn finds_step<T: Word>(block: Block<T>, side: Int, edge: T, pairs: Row<T>, step: T) {
  require 0 <= side < 2
  require every k in 0..row_size {
    k % 2 != side
      or unsigned(pairs[k])
        == max(block.column_step(side, edge, k), block.column_step(side, edge, k + 1 - 2 * side))
  }

  require every k in 0..row_size { k % 2 != side or unsigned(pairs[k]) <= unsigned(step) }
  require any k in 0..row_size { k % 2 == side and pairs[k] == step }
  claim block.has_step(side, edge, step)

  prove every k in 0..row_size { block.column_step(side, edge, k) <= unsigned(step) }

  prove every k in 0..block_size { block.step_at(side, edge, k) <= unsigned(step) }
}

proof fn scans_side<T: Word>(block: Block<T>, side: Int, edge: T, step: T, found: Side) {
  require 0 <= side < 2,
    block.has_edge(whole_run, side, edge.int()),
    block.has_step(side, edge, step)
  require found.edge == edge.int(), found.second == edge.wrapping_plus(step).int()
  require found.share
    == count(block.values(), 0, block_size, facing(side, found.edge)) * block_extent<T>().weight
  claim found.describes(side, block.values(), block_extent<T>())
}

// The sum of a row's first words.
spec fn row_sum<T: Word>(row: Row<T>, size: Int) -> Int {
  require 0 <= size <= row_size

  if size == 0 { 0 } else { row_sum(row, size - 1) + row[size - 1].int() }
}

spec fn column_count(values: [Int], k: Int, value: Int) -> Int {
  Int(item(values, k) == value)
    + Int(item(values, k + 16) == value)
    + Int(item(values, k + 32) == value)
    + Int(item(values, k + 48) == value)
}

// How many items of the first columns equal `value`.
spec fn columns_count(values: [Int], size: Int, value: Int) -> Int {
  count(values, 0, size, value)
    + count(values, 16, 16 + size, value)
    + count(values, 32, 32 + size, value)
    + count(values, 48, 48 + size, value)
}

proof fn counts_columns<T: Word>(values: [Int], value: Int, shares: Row<T>, size: Int) {
  require 0 <= size <= row_size
  require every k in 0..row_size {
    shares[k].int() == column_count(values, k, value) * block_extent<T>().weight
  }

  claim row_sum(shares, size) == columns_count(values, size, value) * block_extent<T>().weight

  if size > 0 { counts_columns(values, value, shares, size - 1) }
}

// What 1 in the upper half of a word is worth.
spec fn half_unit<T: Word>() -> Int { T.widen(T.total_of_halves(T.wrapping(1), T.wrapping(0))) }

// The total of the items that are in both a run and `from..to`.
spec fn total_in(values: [Int], run: Run, from: Int, to: Int) -> Int {
  total(values, max(run.first, from), min(run.end, to))
}

spec fn item_in(values: [Int], run: Run, k: Int) -> Int {
  if run.first <= k < run.end { item(values, k) } else { 0 }
}

spec fn column_total(values: [Int], run: Run, k: Int) -> Int {
  item_in(values, run, k)
    + item_in(values, run, k + 16)
    + item_in(values, run, k + 32)
    + item_in(values, run, k + 48)
}

spec fn columns_total(values: [Int], run: Run, size: Int) -> Int {
  total_in(values, run, 0, size)
    + total_in(values, run, 16, 16 + size)
    + total_in(values, run, 32, 32 + size)
    + total_in(values, run, 48, 48 + size)
}

proof fn totals_columns<T: Word>(values: [Int], run: Run, highs: Row<T>, lows: Row<T>, size: Int) {
  require 0 <= size <= row_size
  require every k in 0..row_size {
    highs[k].int() * half_unit<T>() + lows[k].int() == column_total(values, run, k)
  }

  claim row_sum(highs, size) * half_unit<T>() + row_sum(lows, size)
    == columns_total(values, run, size)

  if size > 0 { totals_columns(values, run, highs, lows, size - 1) }
}

proof fn total_by_rows(values: [Int], run: Run) {
  claim columns_total(values, run, row_size) == total(values, run.first, run.end)
}
