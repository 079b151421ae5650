// A Summary and the Facts that the tree's proofs use say the same thing.

part of summary

// What each item counts for, in a section of this size.
pub spec fn weight_for<T: Word>(size: Int) -> Int {
  opaque
  (1 << T.point) / max(size, 1)
}

pub spec fn extent_for<T: Word>(size: Int) -> Extent {
  Extent { from: 0, to: size, weight: weight_for<T>(size) }
}

pub spec fn spells(summary: Summary, facts: Facts, weight: Int) -> Bool {
  weight > 0
    and summary.total == facts.mean / weight
    and summary.largest == facts.largest()
    and summary.smallest == facts.smallest()
    and summary.largest_count == facts.high.share / weight
    and summary.smallest_count == facts.low.share / weight
    and summary.second_largest
      == (if facts.high.second == facts.high.edge { Int.min_value() } else { facts.high.second })
    and summary.second_smallest
      == if facts.low.second == facts.low.edge {
        Int.max_value()
      } else {
        facing(1, facts.low.second)
      }
}

pub proof fn weight_is_whole<T: Word>(size: Size) {
  require size.is_power_of_two(), size <= 1 << T.point
  claim weight_for<T>(size) > 0 and size * weight_for<T>(size) == 1 << T.point
  claim if lane_count * size <= 1 << T.point {
    weight_for<T>(size) == lane_count * weight_for<T>(lane_count * size)
  }

  bits = size.bit_width() - 1
  prove 0 <= bits <= T.point and size == 1 << bits by bits
  cases bits
}

proof fn count_is_count_of(values: [Int], end: Int, value: Int) {
  require 0 <= end <= values.size
  claim count(values, 0, end, value) == values[..end].count_of(value)
}

// The words of the two definitions, side by side.
proof fn lines_up(values: [Int], extent: Extent, facts: Facts) {
  require extent.from == 0, extent.to == values.size
  claim total(values, 0, values.size) == values.sum()
  claim count(values, 0, values.size, facts.largest()) == values.count_of(facts.largest())
  claim count(values, 0, values.size, facts.smallest()) == values.count_of(facts.smallest())
  claim every at in 0..values.size { item(values, at) == values[at] }
  claim has(values, extent, facts.largest()) == values.has(facts.largest())
  claim has(values, extent, facts.smallest()) == values.has(facts.smallest())
  claim has(values, extent, facts.high.second) == values.has(facts.high.second)
  claim has(values, extent, facing(1, facts.low.second)) == values.has(facing(1, facts.low.second))

  total_is_sum(values, 0, values.size)
  count_is_count_of(values, values.size, facts.largest())
  count_is_count_of(values, values.size, facts.smallest())
  prove every at in 0..values.size { item(values, at) == values[at] }
}

proof fn is_a_multiple(number: Int, weight: Int) {
  require weight > 0
  claim number * weight / weight == number and number * weight % weight == 0
}

pub proof fn true_facts_spell_true(summary: Summary, facts: Facts, values: [Int], extent: Extent) {
  require extent.from == 0,
    extent.to == values.size,
    facts.describes(values, extent),
    spells(summary, facts, extent.weight)
  claim describes(summary, values)
  claim facts.mean % extent.weight == 0
    and facts.high.share % extent.weight == 0
    and facts.low.share % extent.weight == 0

  true_facts_are_possible(facts, values, extent)
  lines_up(values, extent, facts)
  unfold facts.describes(values, extent)
  unfold facts.high.describes(0, values, extent)
  unfold facts.low.describes(1, values, extent)
  is_a_multiple(values.sum(), extent.weight)
  is_a_multiple(values.count_of(facts.largest()), extent.weight)
  is_a_multiple(values.count_of(facts.smallest()), extent.weight)
  prove describes_top(summary, values)
  prove describes_bottom(summary, values)
}

proof fn true_summary_has_true_facts(
  summary: Summary,
  facts: Facts,
  values: [Int],
  extent: Extent,
) {
  require extent.from == 0,
    extent.to == values.size,
    describes(summary, values),
    spells(summary, facts, extent.weight)
  require facts.mean % extent.weight == 0,
    facts.high.share % extent.weight == 0,
    facts.low.share % extent.weight == 0
  require (facts.high.second == facts.high.edge) == (facts.smallest() == facts.largest())
  require (facts.low.second == facts.low.edge) == (facts.smallest() == facts.largest())
  require every value in values { Int.min_value() <= value <= Int.max_value() }
  claim facts.describes(values, extent)

  lines_up(values, extent, facts)
  prove facts.mean == values.sum() * extent.weight
  prove facts.high.share == values.count_of(facts.largest()) * extent.weight
  prove facts.low.share == values.count_of(facts.smallest()) * extent.weight
  prove every at in 0..values.size { facts.smallest() <= values[at] <= facts.largest() }
  prove facts.high.describes(0, values, extent)
  prove facts.low.describes(1, values, extent)
}

proof fn is_canonical_in_facts<T: Word>(node: Node<T>, lane: Lane, weight: Int) {
  require weight > 0

  spec facts = node.facts(lane)
  claim is_canonical(node, lane, weight)
    == (facts.mean % weight == 0
      and facts.high.share % weight == 0
      and facts.low.share % weight == 0
      and (facts.high.second == facts.high.edge) == (facts.smallest() == facts.largest())
      and (facts.low.second == facts.low.edge) == (facts.smallest() == facts.largest()))

  prove T.widen(node.mean(lane)) == facts.mean
  prove facts.high == node.side(2 * lane) and facts.low == node.side(2 * lane + 1)
  prove (2 * lane) ^ 1 == 2 * lane + 1 and (2 * lane + 1) ^ 1 == 2 * lane by { cases lane }
}

pub proof fn summary_gives_facts<T: Word>(node: Node<T>, lane: Lane, values: [Int]) {
  require summarizes(node, lane, values),
    every value in values { Int.min_value() <= value <= Int.max_value() }

  spec extent = extent_for<T>(values.size)
  claim node.facts(lane).describes(values, extent) and extent.whole() == 1 << T.point
  claim node.facts(lane).is_possible(1 << T.point)

  weight_is_whole<T>(values.size)
  prove extent.weight == (1 << T.point) / values.size
  is_canonical_in_facts(node, lane, extent.weight)
  true_summary_has_true_facts(summary_in(node, lane, values.size), node.facts(lane), values, extent)
  true_facts_are_possible(node.facts(lane), values, extent)
}

pub proof fn facts_give_summary<T: Word>(node: Node<T>, lane: Lane, values: [Int]) {
  spec extent = extent_for<T>(values.size)

  require values.size <= 1 << T.point,
    values.size.is_power_of_two(),
    node.facts(lane).describes(values, extent)

  claim summarizes(node, lane, values)

  weight_is_whole<T>(values.size)
  prove extent.weight == (1 << T.point) / values.size
  true_facts_are_possible(node.facts(lane), values, extent)
  true_facts_spell_true(summary_in(node, lane, values.size), node.facts(lane), values, extent)
  is_canonical_in_facts(node, lane, extent.weight)
}
