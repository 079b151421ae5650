// What a tally of a plain list is, and when a section's summary is enough to give it.

import ../threshold { Cutoff, Tally }
import ./facts { Extent, Facts, facing, has }
import ./values { count, item, total }

pub spec fn count_past(values: [Int], from: Int, to: Int, cutoff: Cutoff) -> Int {
  decreases to - from
  claim 0 <= result <= max(to - from, 0)

  if to <= from { return 0 }
  count_past(values, from, to - 1, cutoff) + if cutoff.has(item(values, to - 1)) { 1 } else { 0 }
}

pub spec fn amount_past(values: [Int], from: Int, to: Int, cutoff: Cutoff) -> Int {
  decreases to - from
  claim result >= 0

  if to <= from { return 0 }
  amount_past(values, from, to - 1, cutoff) + cutoff.excess(item(values, to - 1))
}

// Whether this is a range's true tally. The bound on its amount shows that adding it can't
// overflow.
pub spec fn is_tally(tally: Tally, values: [Int], from: Int, to: Int, cutoff: Cutoff) -> Bool {
  tally.count == count_past(values, from, to, cutoff)
    and tally.amount == amount_past(values, from, to, cutoff)
    and tally.amount <= tally.count * (1 << 65)
}

pub proof fn amount_is_bounded(values: [Int], from: Int, to: Int, cutoff: Cutoff) {
  require every at in from..to { Int.min_value() <= item(values, at) <= Int.max_value() }
  claim amount_past(values, from, to, cutoff) <= count_past(values, from, to, cutoff) * (1 << 65)
}

pub proof fn tally_splits(values: [Int], from: Int, middle: Int, to: Int, cutoff: Cutoff) {
  require from <= middle <= to
  claim count_past(values, from, to, cutoff)
    == count_past(values, from, middle, cutoff) + count_past(values, middle, to, cutoff)
  claim amount_past(values, from, to, cutoff)
    == amount_past(values, from, middle, cutoff) + amount_past(values, middle, to, cutoff)
}

pub proof fn same_tally(
  values: [Int],
  cutoff: Cutoff,
  stored: [Int],
  moved: Cutoff,
  from: Int,
  to: Int,
) {
  require every at in from..to {
    moved.excess(item(stored, at)) == cutoff.excess(item(values, at))
  }

  claim count_past(values, from, to, cutoff) == count_past(stored, from, to, moved)
  claim amount_past(values, from, to, cutoff) == amount_past(stored, from, to, moved)
}

// If every item is past the level or at it, the total gives the amount.
pub proof fn tally_of_one_side(values: [Int], from: Int, to: Int, cutoff: Cutoff) {
  require from <= to
  require every at in from..to {
    cutoff.has(item(values, at)) or item(values, at) == cutoff.level
  }

  spec excess = total(values, from, to) - cutoff.level * (to - from)
  claim count_past(values, from, to, cutoff) == to - from - count(values, from, to, cutoff.level)
  claim amount_past(values, from, to, cutoff) == if cutoff.is_above { excess } else { -excess }
}

// If only one value can be past the level, its count gives the amount.
pub proof fn tally_of_one_value(values: [Int], from: Int, to: Int, cutoff: Cutoff, value: Int) {
  require every at in from..to {
    item(values, at) == value or not cutoff.has(item(values, at))
  }

  spec equal = count(values, from, to, value)
  claim count_past(values, from, to, cutoff) == if cutoff.has(value) { equal } else { 0 }
  claim amount_past(values, from, to, cutoff) == cutoff.excess(value) * equal
}

// The second value is an item, and only the edge is beyond it.
pub proof fn second_is_next(facts: Facts, side: Int, values: [Int], extent: Extent) {
  require facts.describes(values, extent), 0 <= side < 2

  spec edge = facts.side(side).edge
  spec second = facts.side(side).second
  claim has(values, extent, facing(side, second))
  claim every at in extent.from..extent.to {
    facing(side, item(values, at)) == edge or facing(side, item(values, at)) <= second < edge
  }
}
