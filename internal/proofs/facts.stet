// What a section's summary means, in exact numbers of no particular width, and why a section can
// take some changes without looking at its items.

part parts

import ./values {
  all_counted, count, count_splits, item, none_counted, same_counted, same_items, total,
  total_is_bounded, total_splits,
}

// A section's items are `from..to`, and each counts for `weight` in its shares and its mean.
pub spec data Extent { from: Int, to: Int, weight: Int }

// The share that's all of a section.
pub spec fn Extent.whole(self) -> Int { (@to - @from) * @weight }

// Side 0 is about the largest values, and side 1 about the smallest. There they're flipped.
pub spec fn facing(side: Int, value: Int) -> Int {
  if side == 0 { value } else { -1 - value }
}

// One side of a summary. If all the items are equal, `second` is the edge itself.
pub spec data Side { edge: Int, second: Int, share: Int }

pub spec data Facts { high: Side, low: Side, mean: Int }

pub spec fn Facts.side(self, side: Int) -> Side {
  if side == 0 { @high } else { @low }
}

pub spec fn Facts.largest(self) -> Int { @high.edge }

pub spec fn Facts.smallest(self) -> Int { -1 - @low.edge }

pub spec fn has(values: [Int], extent: Extent, value: Int) -> Bool {
  any at in extent.from..extent.to { item(values, at) == value }
}

pub spec fn Side.describes(self, side: Int, values: [Int], extent: Extent) -> Bool {
  opaque
  @second <= @edge
    and has(values, extent, facing(side, @edge))
    and has(values, extent, facing(side, @second))
    and (every at in extent.from..extent.to {
      facing(side, item(values, at)) == @edge or facing(side, item(values, at)) <= @second < @edge
    })
    and @share == count(values, extent.from, extent.to, facing(side, @edge)) * extent.weight
}

// Whether these are the true facts about a section's items.
pub spec fn Facts.describes(self, values: [Int], extent: Extent) -> Bool {
  opaque
  extent.weight > 0
    and @high.describes(0, values, extent)
    and @low.describes(1, values, extent)
    and @mean == total(values, extent.from, extent.to) * extent.weight
}

// Whether the second values are between the edges, and strictly inside them if they differ.
pub spec fn Facts.is_ordered(self) -> Bool {
  if @smallest() == @largest() {
    @high.second == @high.edge and @low.second == @low.edge
  } else {
    @smallest() <= @high.second < @largest() and @smallest() < facing(1, @low.second) <= @largest()
  }
}

// What can be told of true facts without the items.
pub spec fn Facts.is_possible(self, whole: Int) -> Bool {
  @is_ordered()
    and @smallest() * whole <= @mean <= @largest() * whole
    and 0 <= @high.share <= whole
    and 0 <= @low.share <= whole
    and if @smallest() == @largest() {
      self == flat(@largest(), whole)
    } else {
      between = whole - @high.share - @low.share
      between >= 0
        and @mean <= @largest() * @high.share + @smallest() * @low.share + @high.second * between
    }
}

// The facts about items that all equal `value`.
pub spec fn flat(value: Int, whole: Int) -> Facts {
  Facts {
    high: Side { edge: value, second: value, share: whole },
    low: Side { edge: -1 - value, second: -1 - value, share: whole },
    mean: value * whole,
  }
}

pub proof fn edges_are_extremes(facts: Facts, values: [Int], extent: Extent) {
  require facts.describes(values, extent)
  claim extent.from < extent.to and extent.weight > 0
  claim every at in extent.from..extent.to {
    facts.smallest() <= item(values, at) <= facts.largest()
  }

  claim has(values, extent, facts.smallest()) and has(values, extent, facts.largest())
  claim facts.mean == total(values, extent.from, extent.to) * extent.weight
}

pub proof fn true_facts_are_possible(facts: Facts, values: [Int], extent: Extent) {
  require facts.describes(values, extent)
  claim facts.is_possible(extent.whole())

  edges_are_extremes(facts, values, extent)
  total_is_bounded(values, extent.from, extent.to, facts.smallest(), facts.largest())
  if facts.smallest() == facts.largest() {
    all_counted(values, extent.from, extent.to, facts.largest())
  } else {
    (from, to, weight) = (extent.from, extent.to, extent.weight)
    (largest, second, smallest) = (facts.largest(), facts.high.second, facts.smallest())
    (highs, lows) = (count(values, from, to, largest), count(values, from, to, smallest))
    total_is_at_most(values, from, to, largest, second, smallest)
    prove facts.high.share == highs * weight and facts.low.share == lows * weight
  }
}

proof fn total_is_at_most(
  values: [Int],
  from: Int,
  to: Int,
  largest: Int,
  second: Int,
  smallest: Int,
) {
  require from <= to, smallest != largest
  require every at in from..to { item(values, at) == largest or item(values, at) <= second }

  spec highs = count(values, from, to, largest)
  spec lows = count(values, from, to, smallest)
  claim highs + lows <= to - from
  claim total(values, from, to)
    <= largest * highs + smallest * lows + second * (to - from - highs - lows)
}

pub proof fn flat_describes(values: [Int], extent: Extent, value: Int) {
  require extent.from < extent.to, extent.weight > 0
  require every at in extent.from..extent.to { item(values, at) == value }
  claim flat(value, extent.whole()).describes(values, extent)

  total_is_bounded(values, extent.from, extent.to, value, value)
}

// What's true of some items is true of a copy of them, wherever it is.
pub proof fn describes_a_copy(
  facts: Facts,
  values: [Int],
  extent: Extent,
  other: [Int],
  there: Extent,
) {
  spec offset = there.from - extent.from

  require facts.describes(values, extent),
    there.to == extent.to + offset,
    there.weight == extent.weight
  require every at in extent.from..extent.to { item(other, at + offset) == item(values, at) }

  claim facts.describes(other, there)

  prove every at in there.from..there.to { item(other, at) == item(values, at - offset) }
  same_items(values, extent.from, extent.to, other, offset, facts.largest())
  same_items(values, extent.from, extent.to, other, offset, facts.smallest())
  prove facts.high.describes(0, other, there)
  prove facts.low.describes(1, other, there) by { unfold facts.low.describes(1, values, extent) }
}

// A clamp and then a move. Any run of updates on a whole section comes down to one of these.
pub spec data Change { low: Int, high: Int, shift: Int }

pub spec fn Change.of(self, value: Int) -> Int { min(max(value, @low), @high) + @shift }

pub spec fn Change.plus(self, amount: Int) -> Change { Change { ..self, shift: @shift + amount } }

// The same, for a value on either side of a summary.
pub spec fn Change.facing(self, side: Int, value: Int) -> Int {
  facing(side, @of(facing(side, value)))
}

pub spec fn Change.turns(self, before: [Int], after: [Int], extent: Extent) -> Bool {
  every at in extent.from..extent.to { item(after, at) == @of(item(before, at)) }
}

// Whether a change leaves the items all equal, or else makes none equal that weren't.
pub spec fn is_gentle(before: [Int], after: [Int], extent: Extent) -> Bool {
  (every at in extent.from..extent.to { item(after, at) == item(after, extent.from) })
    or every a in extent.from..extent.to {
      every b in extent.from..extent.to {
        item(after, a) != item(after, b) or item(before, a) == item(before, b)
      }
    }
}

// Whether a change turns one list into another, in a way that every part can take whole.
pub spec fn Change.leads(self, before: [Int], after: [Int], extent: Extent) -> Bool {
  opaque
  @low <= @high and @turns(before, after, extent) and is_gentle(before, after, extent)
}

pub spec fn Facts.is_within(self, change: Change) -> Bool {
  change.low <= @smallest() and @largest() <= change.high
}

pub spec fn Facts.is_flattened_by(self, change: Change) -> Bool {
  change.of(@smallest()) == change.of(@largest())
}

// Whether the summary is enough to take a change, since it reaches neither second value, or leaves
// all the items equal.
pub spec fn Facts.can_take(self, change: Change) -> Bool {
  @is_flattened_by(change)
    or (change.of(@high.second) != change.of(@largest())
      and change.of(-1 - @low.second) != change.of(@smallest()))
}

pub spec fn Side.after(self, side: Int, change: Change) -> Side {
  Side { edge: change.facing(side, @edge), second: change.facing(side, @second), share: @share }
}

// The summary after it has taken a change.
pub spec fn Facts.after(self, change: Change, whole: Int) -> Facts {
  if @is_flattened_by(change) { return flat(change.of(@largest()), whole) }
  lowered = @largest() + change.shift - change.of(@largest())
  raised = change.of(@smallest()) - change.shift - @smallest()
  Facts {
    high: @high.after(0, change),
    low: @low.after(1, change),
    mean: @mean - lowered * @high.share + raised * @low.share + change.shift * whole,
  }
}

pub spec fn Facts.moved(self, amount: Int, whole: Int) -> Facts {
  Facts {
    high: Side { edge: @high.edge + amount, second: @high.second + amount, share: @high.share },
    low: Side { edge: @low.edge - amount, second: @low.second - amount, share: @low.share },
    mean: @mean + amount * whole,
  }
}

// How far the mean is below the largest value.
pub spec fn Facts.gap(self, whole: Int) -> Int { @largest() * whole - @mean }

// How much of the gap is closed by clamping one side.
pub spec fn Facts.narrowing(self, side: Int, change: Change, whole: Int) -> Int {
  cut = @side(side).edge - change.facing(side, @side(side).edge)
  cut * if side == 0 { whole - @high.share } else { @low.share }
}

// A clamp closes no more of a gap than there is.
pub proof fn gap_narrows(facts: Facts, change: Change, whole: Int) {
  require facts.is_possible(whole), change.low <= change.high, change.shift == 0

  spec high = facts.narrowing(0, change, whole)
  spec low = facts.narrowing(1, change, whole)
  claim if facts.can_take(change) and not facts.is_flattened_by(change) {
    facts.after(change, whole).gap(whole) == facts.gap(whole) - high - low
      and high >= 0
      and low >= 0
      and high + low <= facts.gap(whole)
  }

  if facts.can_take(change) and not facts.is_flattened_by(change) {
    (largest, smallest) = (change.of(facts.largest()), change.of(facts.smallest()))
    prove (largest - smallest) * facts.low.share >= 0
    prove (largest - facts.high.second) * (whole - facts.high.share - facts.low.share) >= 0
  }
}

// A section that takes an add, a cap, a floor or an assignment whole stays true.
pub proof fn taken_whole(
  facts: Facts,
  change: Change,
  before: [Int],
  after: [Int],
  extent: Extent,
) {
  require facts.describes(before, extent), facts.can_take(change)
  require change.low <= change.high, change.turns(before, after, extent)
  claim facts.after(change, extent.whole()).describes(after, extent)
  claim change.leads(before, after, extent)

  (from, to) = (extent.from, extent.to)
  (smallest, largest) = (facts.smallest(), facts.largest())
  edges_are_extremes(facts, before, extent)
  if facts.is_flattened_by(change) {
    flat_describes(after, extent, change.of(largest))
  } else {
    side_is_taken(facts.high, 0, change, before, after, extent)
    side_is_taken(facts.low, 1, change, before, after, extent)
    lowered = largest + change.shift - change.of(largest)
    raised = change.of(smallest) - change.shift - smallest
    prove every at in from..to {
      item(before, at) == smallest
        or item(before, at) == largest
        or change.low < item(before, at) < change.high
    }

    total_is_cut(before, after, from, to, largest, lowered, smallest, raised, change.shift)
    prove facts.high.share == count(before, from, to, largest) * extent.weight
    prove facts.low.share == count(before, from, to, smallest) * extent.weight
  }
}

proof fn side_is_taken(
  facts: Side,
  side: Int,
  change: Change,
  before: [Int],
  after: [Int],
  extent: Extent,
) {
  require 0 <= side < 2, facts.describes(side, before, extent)
  require change.low <= change.high, change.turns(before, after, extent)
  require change.of(facing(side, facts.edge)) != change.of(facing(side, facts.second))
  claim facts.after(side, change).describes(side, after, extent)

  edge = facing(side, facts.edge)
  same_counted(after, before, extent.from, extent.to, change.of(edge), edge)
}

proof fn total_is_cut(
  before: [Int],
  after: [Int],
  from: Int,
  to: Int,
  largest: Int,
  lowered: Int,
  smallest: Int,
  raised: Int,
  shift: Int,
) {
  require from <= to, smallest != largest
  require every at in from..to {
    was = item(before, at)
    item(after, at) - shift
      == if was == largest { was - lowered } else if was == smallest { was + raised } else { was }
  }

  claim total(after, from, to)
    == total(before, from, to)
      + shift * (to - from)
      - lowered * count(before, from, to, largest)
      + raised * count(before, from, to, smallest)
}

// What a section has taken whole, each of its parts can too.
pub proof fn part_can_take(
  facts: Facts,
  change: Change,
  before: [Int],
  after: [Int],
  section: Extent,
  part: Extent,
) {
  require change.leads(before, after, section), section.from <= part.from, part.to <= section.to
  require facts.describes(before, part)
  claim facts.can_take(change) and change.leads(before, after, part)
}

// What's pending below a section whose items have moved by `shift` since they were passed down.
pub spec fn Facts.pending(self, shift: Int) -> Change {
  Change { low: @smallest() - shift, high: @largest() - shift, shift }
}

// Whether this is what's pending below a section, once it has taken another change as well.
pub spec fn Change.follows(self, facts: Facts, shift: Int, change: Change) -> Bool {
  @low + @shift == change.of(facts.smallest())
    and @high + @shift == change.of(facts.largest())
    and (@low == @high or @shift == shift + change.shift)
}

// Whatever a section takes whole, its edges and its shift still say what's pending below it.
pub proof fn stays_pending(
  facts: Facts,
  shift: Int,
  change: Change,
  below: [Int],
  before: [Int],
  after: [Int],
  extent: Extent,
  next: Change,
) {
  require facts.pending(shift).leads(below, before, extent), change.leads(before, after, extent)
  require next.follows(facts, shift, change)
  claim next.leads(below, after, extent)
}
