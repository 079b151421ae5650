// Laws about one section: if its summary is true of its items, then it still is after a join, or
// after a change that's applied to the summary alone.
//
// The array doesn't call these, and its proof doesn't rest on them. That proof speaks of a summary
// in the tree's own terms, such as shares and means. These are the only claims that the same code
// is right in the plain terms of a Summary, and block.tests and node.tests run them too.

import ./block { Block, Run, block_extent, block_size }
import ./node {
  Lane, Node, joins_describe, lane_count, means_are_true, moves_exactly, uniform_node,
}
import ./pending { limits_of }
import ./proofs/facts {
  Change, Grid, describes_a_copy, edges_are_extremes, flat, flat_describes, taken_whole,
}
import ./proofs/values { item, total }
import ./summary {
  Summary, describes, extent_for, facts_give_summary, summarizes, summary_at, summary_gives_facts,
  summary_in, true_facts_spell_true, weight_for, weight_is_whole,
}
import ./word { Word }

// Scanning a block gives the summary of its items.
pub fn scan<T: Word>(block: Block<T>) -> Summary {
  claim describes(result, block.items.map(word => word.int()))

  (digest, mean) = (block.digest(), block.mean())
  summary = summary_at(digest, 0, mean, block_size)
  prove extent_for<T>(block_size) == block_extent<T>()
    and block.values() == block.items.map(word => word.int())
  prove digest.side(0).describes(0, block.values(), block_extent<T>())
    and digest.side(1).describes(1, block.values(), block_extent<T>())
  proof true_facts_spell_true(summary, digest.facts(mean), block.values(), block_extent<T>())
  summary
}

// Joining a node's summaries gives the summary of all their items together.
pub fn join<T: Word>(node: Node<T>, runs: [List<Int>]) -> Summary {
  require runs.size == lane_count, lane_count * runs[0].size <= 1 << T.point
  proved require every lane in 0..lane_count {
    runs[lane].size == runs[0].size and summarizes(node, lane, runs[lane])
  }

  claim describes(result, runs.flat_map(run => run))

  size = runs[0].size
  spec values = runs.flat_map(run => run)
  proof lanes_describe_all(node, runs, values)
  (digest, mean) = (node.digest(), node.overall_mean())
  summary = summary_at(digest, 0, mean, lane_count * size)
  spec grid = Grid { size, weight: weight_for<T>(size) }
  proof joins_describe(node, digest.facts(mean), values, grid, 0, extent_for<T>(lane_count * size))
  proof true_facts_spell_true(summary, digest.facts(mean), values, extent_for<T>(lane_count * size))
  summary
}

// An add that fits gives the summary of the moved items.
pub fn add_whole<T: Word>(edit node: Node<T>, lane: Lane, amount: T, items: [Int]) {
  proved require summarizes(node, lane, items)
  proved require every value in items { T.lowest.int() <= value + amount.int() <= T.highest.int() }
  claim summarizes(node, lane, items.map(value => value + amount.int()))

  spec (facts, moved) = (node.facts(lane), items.map(value => value + amount.int()))
  spec change = Change { low: facts.smallest(), high: facts.largest(), shift: amount.int() }
  proof summary_gives_facts(node, lane, items)
  proof edges_are_extremes(facts, items, extent_for<T>(items.size))
  prove T.lowest.int() <= facts.smallest() + amount.int()
    and facts.largest() + amount.int() <= T.highest.int()
  prove node.edges[2 * lane].int() == facts.largest()

  node.move(0, only(lane), amount.int())
  proof moves_exactly(old node, node, lane, amount, amount.int())
  prove node.facts(lane) == facts.after(change, 1 << T.point)
  proof taken_whole(facts, change, items, moved, extent_for<T>(items.size))
  proof facts_give_summary(node, lane, moved)
}

// A cap, a floor or an assignment. It returns none if the tree would go on into the section, which
// is only when a limit reaches the second largest or the second smallest value.
pub fn clamp_whole<T: Word>(node: Node<T>, lane: Lane, low: T, high: T, items: [Int]) -> Summary? {
  require low <= high
  proved require summarizes(node, lane, items)
  spec before = summary_in(node, lane, items.size)

  claim if result is some(after) {
    describes(after, items.map(value => min(max(value, low.int()), high.int())))
  } else {
    high.int() <= before.second_largest or low.int() >= before.second_smallest
  }

  limits = limits_of(low, high)
  spec (facts, values) =
    (node.facts(lane), items.map(value => min(max(value, low.int()), high.int())))
  proof summary_gives_facts(node, lane, items)

  var clamped = copy node
  clamped.clamp(only(lane), limits)
  outside = clamped.lanes_outside(only(lane), limits)
  prove clamped.facts(lane)
      == if facts.can_take(limits.change()) {
        facts.after(limits.change(), 1 << T.point)
      } else {
        facts
      } by {
    unfold node.clamped(lane, only(lane), limits.change())
  }

  prove has_bit(outside, 2 * lane) == not facts.can_take(limits.change())
  prove (outside != 0) == has_bit(outside, 2 * lane) by {
    prove outside == 0 or has_bit(outside, outside.trailing_zeros())
  }

  if outside != 0 { return none }

  after = summary_in(clamped, lane, items.size)
  proof taken_whole(facts, limits.change(), items, values, extent_for<T>(items.size))
  proof true_facts_spell_true(after, clamped.facts(lane), values, extent_for<T>(items.size))
  after
}

// This isn't a law, and nothing calls it. A generic function is only proved for the types that it's
// given, so without this the laws above wouldn't be proved for both widths.
pub fn at_both_widths(narrow: Block<i32>, wide: Block<Int>) {
  use_each_law(narrow)
  use_each_law(wide)
}

fn use_each_law<T: Word>(block: Block<T>) {
  items = List.filled(block_size, T.lowest.int())
  var node = uniform_node(T.lowest)
  proof summarizes_equal_items(node, items, T.lowest.int())
  _ = scan(block)
  _ = join(node, List.filled(lane_count, items))
  _ = clamp_whole(node, 0, T.lowest, T.highest, items)
  add_whole(edit node, 0, T.wrapping(1), items)
}

fn only(lane: Lane) -> Run { Run { first: lane, end: lane + 1 } }

proof fn summarizes_equal_items<T: Word>(node: Node<T>, items: [Int], value: Int) {
  require items.size == block_size, every each in items { each == value }
  require every lane in 0..lane_count { node.facts(lane) == flat(value, 1 << T.point) }
  claim every lane in 0..lane_count { summarizes(node, lane, items) } by {
    weight_is_whole<T>(block_size)
    flat_describes(items, extent_for<T>(block_size), value)
    facts_give_summary(node, lane, items)
  }
}

// Each lane describes its own stretch of the runs, once they're put end to end.
proof fn lanes_describe_all<T: Word>(node: Node<T>, runs: [List<Int>], values: [Int]) {
  require runs.size == lane_count,
    lane_count * runs[0].size <= 1 << T.point,
    values == runs.flat_map(run => run)
  require every run in runs {
    every value in run { Int.min_value() <= value <= Int.max_value() }
  }

  spec size = runs[0].size
  spec grid = Grid { size, weight: weight_for<T>(size) }

  require every lane in 0..lane_count {
    runs[lane].size == size and summarizes(node, lane, runs[lane])
  }

  claim size > 0
    and values.size == lane_count * size
    and grid.start(0) == 0
    and grid.start(lane_count) == values.size
  claim grid.weight == lane_count * weight_for<T>(values.size)
  claim every lane in 0..lane_count {
    node.facts(lane).is_ordered() and node.facts(lane).describes(values, grid.extent(lane))
  }

  claim total(node.means(0), 0, lane_count) >> 4
    == total(values, 0, values.size) * weight_for<T>(values.size)

  prove summarizes(node, 0, runs[0])
  weight_is_whole<T>(size)
  end_to_end(runs, size, 0)
  prove every lane in 0..lane_count {
    node.facts(lane).is_ordered() and node.facts(lane).describes(values, grid.extent(lane))
  } by {
    summary_gives_facts(node, lane, runs[lane])
    end_to_end(runs, size, lane)
    prove grid.start(lane) == lane * size and grid.start(lane + 1) == lane * size + size
    describes_a_copy(node.facts(lane), runs[lane], extent_for<T>(size), values, grid.extent(lane))
  }

  means_are_true(node, values, grid, 0)
  prove grid.start(0) == 0 and grid.start(lane_count) == values.size
  prove total(node.means(0), 0, lane_count)
    == lane_count * (total(values, 0, values.size) * weight_for<T>(values.size))
}

proof fn end_to_end(runs: [List<Int>], size: Int, number: Int) {
  require 0 <= number < runs.size, every run in runs { run.size == size }

  spec values = runs.flat_map(run => run)
  claim values.size == runs.size * size
  claim every k in 0..size { item(values, k + number * size) == item(runs[number], k) }

  prove runs == runs[..number] + [runs[number]] + runs[number + 1..]
  prove values
    == runs[..number].flat_map(run => run) + runs[number] + runs[number + 1..].flat_map(run => run)
  size_of_all(runs, size)
  size_of_all(runs[..number], size)
}

proof fn size_of_all(runs: [List<Int>], size: Int) {
  require every run in runs { run.size == size }
  claim runs.flat_map(run => run).size == runs.size * size
}
