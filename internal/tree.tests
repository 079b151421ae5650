import random
import ./summary { by_sorting, summary_in }
import ../tests/draws { Values, draw_range }

type Length = Int where 1 <= it <= 2500
type Job<T> = add(T) | assign(T) | cap(T) | floor(T)

fn Tree.run(edit self, from: Size, to: Size, job: Job<T>) {
  match job {
    :add(amount) => @add(from, to, amount.int())
    :assign(value) => _ = @clamp(from, to, value, value)
    :cap(limit) => _ = @clamp(from, to, T.lowest, limit)
    :floor(limit) => _ = @clamp(from, to, limit, T.highest)
  }
}

fn Tree.true_items(self) -> List<Int> { @items(0, @size) }

// The sections that have any real items, on every level.
fn Tree.sections(self) -> List<Section> {
  var sections = List<Section>()
  for level in 0..=@top {
    for number in 0..@size.ceil_div(section_size(level)) {
      sections.push(Section { level, position: number * section_size(level) })
    }
  }

  sections
}

fn real_items(items: [Int], section: Section) -> [Int] {
  items[section.start()..].first_items(section.size())
}

fn Tree.expect_exact_summaries(self) {
  items = @true_items()
  for section in @sections() {
    var node = copy @nodes[@index(section)], padded = copy real_items(items, section)
    node.catch_up(@pending_above(section), whole_run, 0)
    padded.grow_to(section.size(), items[items.size - 1])
    expect summary_in(node, section.lane(), section.size()) == by_sorting(padded)
  }
}

fn draw_job<T: Word>(values: Values, items: [Int], edit rng: random.Rng) -> Job<T> {
  number = values.draw_word<T>(edit rng)
  summary = by_sorting(items)
  (lowest, highest) = (T.lowest.int(), T.highest.int())
  match rng.below(8) {
    0 => :assign(number)
    1 => :cap(number)
    2 => :floor(number)
    3 => :cap(T.wrapping(max(summary.second_largest, lowest) + rng.below(2)))
    4 => :floor(T.wrapping(min(summary.second_smallest, highest) - rng.below(2)))
    else => if items.all(item => lowest <= i128(item) + number.int() <= highest) {
      :add(number)
    } else {
      :add(0)
    }
  }
}

fn draw_tree<T: Word>(size: Size, values: Values, edit rng: random.Rng) -> Tree<T> {
  Tree.new(List.filled_by(size, _ => values.draw_word<T>(edit rng)))
}

fn check_summaries<T: Word>(size: Size, values: Values, seed: u64) {
  var rng = random.new(seed)
  var tree = draw_tree<T>(size, values, edit rng)
  for _ in 0..30 {
    (from, to) = draw_range(size, edit rng)
    if from == to { continue }
    tree.run(from, to, draw_job<T>(values, tree.true_items()[from..to], edit rng))
    tree.expect_exact_summaries()
  }
}

// A second largest value that's too high would give right answers, and only show as slowness.
test "every section's summary stays exact" (size: Length, values: Values, seed: u64) {
  check_summaries<i32>(size, values, seed)
  check_summaries<Int>(size, values, seed)
}

// Whether a cap or a floor has reason to go into a section with these items, as SPEC.md words it.
fn may_descend<T: Word>(job: Job<T>, items: [Int], is_within: Bool) -> Bool {
  var reached = match job {
    :cap(limit) => items.filter(item => item > limit.int() or (is_within and item == limit.int()))
    :floor(limit) => items.filter(item => item < limit.int() or (is_within and item == limit.int()))
    :add(_) | :assign(_) => return not is_within
  }

  reached.dedup()
  reached.size >= if is_within { 2 } else { 1 }
}

// Whether everything that's stored below a section is the same in both trees.
fn is_same_below<T: Word>(a: Tree<T>, b: Tree<T>, section: Section) -> Bool {
  if section.position >= a.size { return true }
  if section.level == 0 {
    return a.block(section.position) == b.block(section.position)
  }

  below = section.below()
  if a.nodes[a.index(below)] != b.nodes[b.index(below)] { return false }
  for lane in 0..lane_count {
    if not is_same_below(a, b, below.sibling(lane)) { return false }
  }

  true
}

// A descent shows in what's stored, since it passes pending changes down and applies its own.
fn check_descents<T: Word>(size: Size, values: Values, seed: u64) {
  var rng = random.new(seed)
  var tree = draw_tree<T>(size, values, edit rng)
  for _ in 0..30 {
    (from, to) = draw_range(size, edit rng)
    if from == to { continue }
    before = copy tree
    items = before.true_items()
    job = draw_job<T>(values, items[from..to], edit rng)
    tree.run(from, to, job)
    for section in tree.sections() {
      own = real_items(items, section)
      (start, end) = (section.start(), section.start() + own.size)
      if end <= from or to <= start or not may_descend(job, own, from <= start and end <= to) {
        expect is_same_below(before, tree, section)
      }
    }
  }
}

test "an update descends only where it has to" (size: Length, values: Values, seed: u64) {
  check_descents<i32>(size, values, seed)
  check_descents<Int>(size, values, seed)
}

test "summaries stay exact, and descents are needed, in a tree of three levels" {
  set_time_limit(120s)
  values = each(Values.all)
  check_summaries<i32>(18_000, values, 1)
  check_descents<i32>(18_000, values, 2)
}

test "a cap just above the second largest value stops at the root, and one at that value doesn't" {
  items = List.filled_by(2048, i => i % 3 * 10)
  var tree = Tree.new(items)
  tree.run(0, 2048, :cap(11))
  expect tree.stored == items and tree.exact_bounds(0, 2048).largest == 11
  tree.run(0, 2048, :cap(10))
  expect tree.stored == items.map(item => min(item, 10))
}

// What's stored below the root is spoiled, so a cap that looked there would report a wrong amount.
test "a cap that stops at the root reads nothing below it" {
  size = each(3000, 3072, 16_384, 18_000)
  items = List.filled_by(size, i => if i == size - 1 { 20 } else { i % 3 * 10 })
  var tree = Tree.new(items)
  tree.stored.fill(0)
  expect tree.clamp(0, size, 0, 11) == -9 * items.count(item => item == 20)
}

fn above(level: Int) -> Cutoff { Cutoff { is_above: true, level } }

fn below(level: Int) -> Cutoff { Cutoff { is_above: false, level } }

// These are past the level at every item, at all but one extreme, at only the other, and at none.
test "a tally that the root can answer reads no items" {
  size = each(3000, 3072, 18_000)
  items = List.filled_by(size, i => i % 4 * 10 + 10)
  var tree = Tree.new(items)
  tree.stored.fill(0)
  for level in [5, 10, 30, 35, 40] {
    expect tree.tally(0, size, above(level)) == Tally {
      count: items.count(item => item > level),
      amount: items.sum(item => max(item - level, 0)),
    }
  }

  for level in [45, 40, 20, 15, 10] {
    expect tree.tally(0, size, below(level)) == Tally {
      count: items.count(item => item < level),
      amount: items.sum(item => max(level - item, 0)),
    }
  }
}

// Spoils each block that a tally has no reason to visit, so that one which did would be wrong.
fn check_visits<T: Word>(size: Size, values: Values, seed: u64) {
  var rng = random.new(seed)
  var tree = draw_tree<T>(size, values, edit rng)
  for _ in 0..30 {
    (from, to) = draw_range(size, edit rng)
    if from == to { continue }
    items = tree.true_items()
    job = draw_job<T>(values, items[from..to], edit rng)
    var asked = copy tree
    tree.run(from, to, job)
    cutoff = match job {
      :cap(limit) => above(limit.int())
      :floor(limit) => below(limit.int())
      :add(_) | :assign(_) => continue
    }

    tally = asked.tally(from, to, cutoff)
    for start in 0..size by block_size {
      own = items[start..].first_items(block_size)
      is_all_past =
        from <= start and start + own.size <= to and own.all(item => cutoff.is_passed_by(item))
      if is_all_past or not tree.entered.has(Section { level: 0, position: start }) {
        asked.stored[start..start + block_size].fill(
          if rng.chance(0.5) { T.lowest } else { T.highest }
        )
      }
    }

    expect asked.tally(from, to, cutoff) == tally
  }
}

test "a tally visits no block that's all past the level, or that a cap or floor wouldn't" (
  size: Length,
  values: Values,
  seed: u64,
) {
  check_visits<i32>(size, values, seed)
  check_visits<Int>(size, values, seed)
}
