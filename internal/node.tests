import random { Rng }
import ./block { Block, block_bits, block_size }
import ./pending { limits_of }
import ./section_laws { add_whole, clamp_whole, join }
import ./summary { Summary, by_sorting, summary_at, summary_in }
import ../tests/draws { Values }

fn numbers<T: Word>(items: [T]) -> List<Int> { items.map(item => item.int()) }

fn summary_of<T: Word>(items: [T]) -> Summary { by_sorting(numbers(items)) }

// Sections of one, two and three values come up often, since a clamp treats each differently.
fn draw_block<T: Word>(values: Values, edit rng: Rng) -> Block<T> {
  choices = List.filled_by(rng.between(1, 5), _ => values.draw_word<T>(edit rng))
  var block = Block { items: [choices[0]; block_size] }
  for edit item in block.items { item = choices[rng.below(choices.size)] }
  block
}

// A node, the items that its summaries should describe, and some of its lanes.
data Sample<T: Word> { node: Node<T>, blocks: List<Block<T>>, lanes: Run }

fn draw_sample<T: Word>(values: Values, edit rng: Rng) -> Sample<T> {
  blocks = List.filled_by(lane_count, _ => draw_block<T>(values, edit rng))
  var node = uniform_node(T.lowest)
  for lane, block in blocks { node.set(lane, block.digest(), block.mean()) }

  first = rng.below(lane_count / 2)
  Sample { node, blocks, lanes: Run { first, end: rng.between(first, lane_count) } }
}

fn Sample.expect_exact(self) {
  for lane, block in @blocks {
    expect summary_in(@node, lane, block_size) == summary_of(block.items)
  }
}

fn check_join<T: Word>(values: Values, seed: u64) {
  var rng = random.new(seed)
  sample = draw_sample<T>(values, edit rng)
  sample.expect_exact()

  digest = sample.node.digest()
  mean = sample.node.overall_mean()
  expected = summary_of(sample.blocks.flat_map(block => block.items.list()))
  expect join(sample.node, sample.blocks.map(block => numbers(block.items))) == expected
  for at in 0..row_size by 2 {
    expect summary_at(digest, at, mean, lane_count * block_size) == expected
  }
}

test "joining summaries is the same as joining their runs" (values: Values, seed: u64) {
  check_join<i32>(values, seed)
  check_join<Int>(values, seed)
}

fn check_move<T: Word>(values: Values, seed: u64) {
  var rng = random.new(seed)
  var sample = draw_sample<T>(values, edit rng)
  before = copy sample.blocks
  for _ in 0..4 {
    amount = values.draw_word<T>(edit rng)
    lane = rng.below(lane_count)
    whole = summary_of(sample.blocks[lane].items)
    if i128(whole.largest) + amount.int() > T.highest.int() { continue }
    if i128(whole.smallest) + amount.int() < T.lowest.int() { continue }
    add_whole(edit sample.node, lane, amount, numbers(sample.blocks[lane].items))
    for edit item in sample.blocks[lane].items { item += amount }
  }

  sample.expect_exact()
  for lane, block in before {
    pending = sample.node.pending(lane)
    expect block.items.map(item => pending.current(0, item)) == sample.blocks[lane].items.list()
  }
}

test "an add that fits gives the summary of the moved items" (values: Values, seed: u64) {
  check_move<i32>(values, seed)
  check_move<Int>(values, seed)
}

fn check_clamp<T: Word>(values: Values, seed: u64) {
  var rng = random.new(seed)
  var sample = draw_sample<T>(values, edit rng)
  a = values.draw_word<T>(edit rng)
  b = values.draw_word<T>(edit rng)
  (low, high) = [(T.lowest, a), (a, T.highest), (a, a), (min(a, b), max(a, b))][rng.below(4)]

  for lane, block in sample.blocks {
    _ = clamp_whole(sample.node, lane, low, high, numbers(block.items))
  }

  sample.node.clamp(sample.lanes, limits_of(low, high))
  outside = sample.node.lanes_outside(whole_run, limits_of(low, high))
  for lane, block in copy sample.blocks {
    clamped = block.items.map(item => min(max(item, low), high))
    (before, after) = (summary_of(block.items), summary_of(clamped))
    is_direct = after.smallest == after.largest
      or (low.int() < before.second_smallest and high.int() > before.second_largest)
    if sample.lanes.has(lane) and is_direct { sample.blocks[lane].items.copy_from(clamped) }

    is_done = sample.blocks[lane].items.list() == clamped
    expect is_done == ((outside >> (2 * lane)) & 3 == 0)
  }

  sample.expect_exact()
}

test "a clamp is taken whole unless it reaches a second value" (values: Values, seed: u64) {
  check_clamp<i32>(values, seed)
  check_clamp<Int>(values, seed)
}

// The root of the largest tree that a word allows, in which every item is `rest` but the first.
// It's made by joining one node on each level, so it needs none of the items.
fn largest_root<T: Word>(first: T, rest: T) -> Node<T> {
  var block = Block { items: [rest; block_size] }
  block.items[0] = first
  var node = uniform_node(rest)
  node.set(0, block.digest(), block.mean())
  for _ in 0..(T.point - block_bits) / lane_bits {
    (digest, mean) = (node.digest(), node.overall_mean())
    node = uniform_node(rest)
    node.set(0, digest, mean)
  }

  node
}

fn summary_of_two(first: Int, rest: Int, size: Size) -> Summary {
  Summary {
    ..by_sorting([first, rest]),
    total: first + i128(rest) * (size - 1),
    largest_count: if first > rest { 1 } else { size - 1 },
    smallest_count: if first < rest { 1 } else { size - 1 },
  }
}

fn check_finest_share<T: Word>(is_first_largest: Bool) {
  size = 1 << T.point
  (first, rest) = if is_first_largest { (T.highest, T.lowest) } else { (T.lowest, T.highest) }
  var node = largest_root(first, rest)
  expect summary_in(node, 0, size) == summary_of_two(first.int(), rest.int(), size)

  node.clamp(whole_run, limits_of(T.wrapping(-1), T.wrapping(1)))
  sign = if is_first_largest { 1 } else { -1 }
  expect summary_in(node, 0, size) == summary_of_two(sign, -sign, size)
}

test "in the largest section, one item's share and the widest gap are still exact" {
  is_first_largest = each(true, false)
  check_finest_share<i32>(is_first_largest)
  check_finest_share<Int>(is_first_largest)
}
