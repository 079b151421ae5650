import random
import ./summary { by_sorting }
import ../tests/draws { Values, draw_range }

type Length = Int where 1 <= it <= 700

fn Tree.true_items(self) -> List<Int> {
  var items = List<Int>()
  @copy_to(0, @size(), edit items)
  items
}

fn Tree.expect_exact_summaries(self, span: Span, above: Pending, items: [Int]) {
  section = @current(span, above)
  expect section.summary == by_sorting(items[span.from..span.to])
  if span.is_block() { return }
  (left, right) = span.halves()
  @expect_exact_summaries(left, section.pending(), items)
  @expect_exact_summaries(right, section.pending(), items)
}

fn draw_change(values: Values, items: [Int], edit rng: random.Rng) -> Change {
  number = values.draw(edit rng)
  summary = by_sorting(items)
  match rng.below(8) {
    0 => :assign(number)
    1 => :cap(number)
    2 => :floor(number)
    3 => :cap(summary.second_largest.saturating_add(rng.below(2)))
    4 => :floor(summary.second_smallest.saturating_add(-rng.below(2)))
    else => if items.all(item => item.checked_add(number) is not none) {
      :add(number)
    } else {
      :add(0)
    }
  }
}

// A second largest value that's too high would give right answers, and only show as slowness.
test "every section's summary stays exact" (size: Length, values: Values, seed: u64) {
  var rng = random.new(seed)
  var tree = Tree.new(values.draw_list(size, edit rng))
  for _ in 0..30 {
    (from, to) = draw_range(size, edit rng)
    if from == to { continue }
    tree.update(from, to, draw_change(values, tree.true_items()[from..to], edit rng))
    tree.expect_exact_summaries(tree.root(), nothing_pending, tree.true_items())
  }
}

// Whether a cap or a floor has reason to go into a section with these items, as SPEC.md words it.
fn may_descend(change: Change, items: [Int], is_within: Bool) -> Bool {
  var reached = match change {
    :cap(limit) => items.filter(item => item > limit or (is_within and item == limit))
    :floor(limit) => items.filter(item => item < limit or (is_within and item == limit))
    :add(_) | :assign(_) => return not is_within
  }

  reached.dedup()
  reached.size >= if is_within { 2 } else { 1 }
}

// Whether everything that's stored below a section is the same in both trees.
fn is_same_below(a: Tree, b: Tree, span: Span) -> Bool {
  if span.is_block() {
    return a.items[span.from..span.to] == b.items[span.from..span.to]
  }

  (left, right) = span.halves()
  [left, right].all(
    half => a.sections[half.index] == b.sections[half.index] and is_same_below(a, b, half)
  )
}

fn expect_no_needless_descent(
  before: Tree,
  after: Tree,
  items: [Int],
  span: Span,
  from: Int,
  to: Int,
  change: Change,
) {
  is_outside = span.to <= from or to <= span.from
  if is_outside or not may_descend(change, items[span.from..span.to], span.is_within(from, to)) {
    expect is_same_below(before, after, span)
  } else if not span.is_block() {
    (left, right) = span.halves()
    for half in [left, right] {
      expect_no_needless_descent(before, after, items, half, from, to, change)
    }
  }
}

// A descent shows in what's stored, since it passes pending changes down and applies its own.
test "an update descends only where it has to" (size: Length, values: Values, seed: u64) {
  var rng = random.new(seed)
  var tree = Tree.new(values.draw_list(size, edit rng))
  for _ in 0..30 {
    (from, to) = draw_range(size, edit rng)
    if from == to { continue }
    before = copy tree
    items = before.true_items()
    change = draw_change(values, items[from..to], edit rng)
    tree.update(from, to, change)
    expect_no_needless_descent(before, tree, items, tree.root(), from, to, change)
  }
}

test "a cap just above the second largest value stops at the root, and one at that value doesn't" {
  items = List.filled_by(1000, i => i % 3 * 10)
  var tree = Tree.new(items)
  tree.update(0, 1000, :cap(11))
  expect tree.items == items and tree.summary().largest == 11
  tree.update(0, 1000, :cap(10))
  expect tree.items == items.map(item => min(item, 10))
}
