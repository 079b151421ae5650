// What the array knows about a run of items, in plain terms. It's for claims and tests, and the
// array itself keeps the same facts in a form that suits vectors.

part proofs/summary

import ./digest { Digest, side_of }
import ./node { Lane, Node, lane_count }
import ./proofs/facts { Extent, Facts, facing, has, true_facts_are_possible }
import ./proofs/values { count, item, total, total_is_sum }
import ./word { Word }

// The second largest value is the largest one that's strictly below `largest`. If all the items
// are equal there isn't one, and the field holds the lowest Int. The second smallest is the mirror
// image.
pub data Summary {
  total: i128,
  largest: Int,
  second_largest: Int,
  largest_count: Size,
  smallest: Int,
  second_smallest: Int,
  smallest_count: Size,
}

// What a summary means, in terms of the items themselves.
pub spec fn describes(summary: Summary, items: [Int]) -> Bool {
  summary.total == items.sum()
    and describes_top(summary, items)
    and describes_bottom(summary, items)
}

pub spec fn describes_top(summary: Summary, items: [Int]) -> Bool {
  summary.largest_count == items.count_of(summary.largest)
    and items.has(summary.largest)
    and (every value in items { value == summary.largest or value <= summary.second_largest })
    and if summary.smallest == summary.largest {
      summary.second_largest == Int.min_value()
    } else {
      summary.second_largest < summary.largest and items.has(summary.second_largest)
    }
}

pub spec fn describes_bottom(summary: Summary, items: [Int]) -> Bool {
  summary.smallest_count == items.count_of(summary.smallest)
    and items.has(summary.smallest)
    and (every value in items {
      value == summary.smallest or value >= summary.second_smallest
    })
    and if summary.smallest == summary.largest {
      summary.second_smallest == Int.max_value()
    } else {
      summary.second_smallest > summary.smallest and items.has(summary.second_smallest)
    }
}

// Whether a lane is the summary of these items, in the one form that the tree gives it.
pub spec fn summarizes<T: Word>(node: Node<T>, lane: Lane, items: [Int]) -> Bool {
  items.size.is_power_of_two()
    and items.size <= 1 << T.point
    and is_canonical(node, lane, (1 << T.point) / items.size)
    and describes(summary_in(node, lane, items.size), items)
}

// Rules out what a Summary can't show: a fraction of an item, or a step among equal items.
spec fn is_canonical<T: Word>(node: Node<T>, lane: Lane, per_item: Int) -> Bool {
  T.widen(node.mean(lane)) % per_item == 0 and every at in 2 * lane..2 * lane + 2 {
    T.of_share(node.shares[at]).int() % per_item == 0
      and (node.steps[at] == 0) == (node.edges[at] == node.edges[at ^ 1].flipped())
  }
}

pub fn summary_in<T: Word>(node: Node<T>, lane: Lane, size: Size) -> Summary {
  claim spells(result, node.facts(lane), weight_for<T>(size))

  proof unfold node.facts(lane)
  spell_out(node.edges, node.steps, node.shares, 2 * lane, node.mean(lane), size)
}

// Reads the copy of a digest's pair that's at place `at`.
pub fn summary_at<T: Word>(digest: Digest<T>, at: Int, mean: T.Total, size: Size) -> Summary {
  claim at != 0 or spells(result, digest.facts(mean), weight_for<T>(size))

  spell_out(digest.edges, digest.steps, digest.shares, at, mean, size)
}

fn spell_out<T: Word>(
  edges: [T],
  steps: [T],
  shares: [T.Share],
  at: Int,
  mean: T.Total,
  size: Size,
) -> Summary {
  require size.is_power_of_two()
  require 0 <= at and at + 1 < min(edges.size, min(steps.size, shares.size))
  spec high = side_of<T>(edges[at], steps[at], shares[at])
  spec low = side_of<T>(edges[at + 1], steps[at + 1], shares[at + 1])
  claim spells(result, Facts { high, low, mean: T.widen(mean) }, weight_for<T>(size))

  per_item = (1 << T.point) / size
  second_largest = edges[at].wrapping_plus(steps[at]).int()
  second_smallest = edges[at + 1].wrapping_plus(steps[at + 1]).flipped().int()
  Summary {
    total: T.widen(mean) / per_item,
    largest: edges[at].int(),
    second_largest: if steps[at] == 0 { Int.min_value() } else { second_largest },
    largest_count: T.of_share(shares[at]).int() / per_item,
    smallest: edges[at + 1].flipped().int(),
    second_smallest: if steps[at + 1] == 0 { Int.max_value() } else { second_smallest },
    smallest_count: T.of_share(shares[at + 1]).int() / per_item,
  }
}
