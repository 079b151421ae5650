// Laws about one section: if its summary is true of its items, then it still is after a join, or
// after a change that's applied to the summary alone. This file is only here for its claims.

import ./internal/block { Block, Run, block_size }
import ./internal/node { Lane, Node, lane_count }
import ./internal/pending { limits_of }
import ./internal/summary { Summary, describes, summarizes, summary_at, summary_in }
import ./internal/word { Word }

pub fn scan<T: Word>(block: Block<T>) -> Summary {
  tested claim describes(result, block.items.map(item => item.int()))

  summary_at(block.digest(), 0, block.mean(), block_size)
}

pub fn join<T: Word>(node: Node<T>, runs: [List<Int>]) -> Summary {
  require runs.size == lane_count, lane_count * runs[0].size <= 1 << T.point
  proved require every lane in 0..lane_count {
    runs[lane].size == runs[0].size and summarizes(node, lane, runs[lane])
  }

  tested claim describes(result, runs.flat_map(run => run))

  summary_at(node.digest(), 0, node.overall_mean(), lane_count * runs[0].size)
}

pub fn add_whole<T: Word>(edit node: Node<T>, lane: Lane, amount: T, items: [Int]) {
  proved require summarizes(node, lane, items)
  proved require every item in items { T.lowest.int() <= item + amount.int() <= T.highest.int() }
  tested claim summarizes(node, lane, items.map(item => item + amount.int()))

  node.move(0, only(lane), amount.int())
}

// A cap, a floor or an assignment. It returns none if the tree would go on into the section, which
// is only when a limit reaches the second largest or the second smallest value.
pub fn clamp_whole<T: Word>(node: Node<T>, lane: Lane, low: T, high: T, items: [Int]) -> Summary? {
  require low <= high
  proved require summarizes(node, lane, items)
  spec before = summary_in(node, lane, items.size)

  tested claim if result is some(after) {
    describes(after, items.map(item => min(max(item, low.int()), high.int())))
  } else {
    high.int() <= before.second_largest or low.int() >= before.second_smallest
  }

  var clamped = copy node
  clamped.clamp(only(lane), limits_of(low, high))
  if clamped.lanes_outside(only(lane), limits_of(low, high)) != 0 { return none }
  summary_in(clamped, lane, items.size)
}

fn only(lane: Lane) -> Run { Run { first: lane, end: lane + 1 } }
