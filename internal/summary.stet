// What the array knows about a run of items without looking at them.

// The second largest value is the largest one that's strictly below `largest`. If all the items
// are equal there isn't one, and the field holds the lowest Int, which any real value beats in a
// join. The second smallest is the mirror image.
pub data Summary {
  total: i128,
  largest: Int,
  second_largest: Int,
  largest_count: Size,
  smallest: Int,
  second_smallest: Int,
  smallest_count: Size,
}

// What a summary means, in terms of the items themselves.
pub spec fn describes(summary: Summary, items: [Int]) -> Bool {
  summary.total == items.sum()
    and describes_top(summary, items)
    and describes_bottom(summary, items)
}

pub spec fn describes_top(summary: Summary, items: [Int]) -> Bool {
  summary.largest_count == items.count_of(summary.largest)
    and items.has(summary.largest)
    and (every item in items { item == summary.largest or item <= summary.second_largest })
    and if summary.smallest == summary.largest {
      summary.second_largest == Int.min_value()
    } else {
      summary.second_largest < summary.largest and items.has(summary.second_largest)
    }
}

pub spec fn describes_bottom(summary: Summary, items: [Int]) -> Bool {
  summary.smallest_count == items.count_of(summary.smallest)
    and items.has(summary.smallest)
    and (every item in items { item == summary.smallest or item >= summary.second_smallest })
    and if summary.smallest == summary.largest {
      summary.second_smallest == Int.max_value()
    } else {
      summary.second_smallest > summary.smallest and items.has(summary.second_smallest)
    }
}

pub simd fn Summary.of(items: [Int]) -> Summary {
  require 0 < items.size <= 1 << 31
  claim describes(result, items)

  // The halves of the items are added up apart, since vectors have no i128s. The limit on the size,
  // which is far above that of a block, keeps both totals within an Int.
  var high_total = 0, low_total = 0, largest = items[0], smallest = items[0]
  for at, item in items {
    invariant items.has(largest) and items.has(smallest)
    invariant every seen in items[..at] { smallest <= seen <= largest }

    high_total += item >> 32
    low_total += item & 0xffff_ffff
    largest = max(largest, item)
    smallest = min(smallest, item)
  }

  var second_largest = Int.min_value(), largest_count = 0
  var second_smallest = Int.max_value(), smallest_count = 0
  for at, item in items {
    invariant largest_count == items[..at].count_of(largest)
    invariant smallest_count == items[..at].count_of(smallest)
    invariant every seen in items[..at] { seen == largest or seen <= second_largest }
    invariant every seen in items[..at] { seen == smallest or seen >= second_smallest }
    invariant second_largest == Int.min_value()
      or (second_largest < largest and items.has(second_largest))
    invariant second_smallest == Int.max_value()
      or (second_smallest > smallest and items.has(second_smallest))

    largest_count += Int(item == largest)
    smallest_count += Int(item == smallest)
    second_largest = max(second_largest, if item == largest { Int.min_value() } else { item })
    second_smallest = min(second_smallest, if item == smallest { Int.max_value() } else { item })
  }

  Summary {
    total: i128(high_total) * (1 << 32) + low_total,
    largest,
    second_largest,
    largest_count,
    smallest,
    second_smallest,
    smallest_count,
  }
}

// The summary of `size` items that all equal `value`.
pub fn Summary.uniform(value: Int, size: Size) -> Summary {
  Summary {
    total: i128(value) * size,
    largest: value,
    second_largest: Int.min_value(),
    largest_count: size,
    smallest: value,
    second_smallest: Int.max_value(),
    smallest_count: size,
  }
}

// The summary of two runs together.
pub inline fn Summary.join(left: Summary, right: Summary) -> Summary {
  largest = max(left.largest, right.largest)
  smallest = min(left.smallest, right.smallest)
  Summary {
    total: left.total + right.total,
    largest,
    second_largest: max(left.largest_below(largest), right.largest_below(largest)),
    largest_count: left.count_at_top(largest) + right.count_at_top(largest),
    smallest,
    second_smallest: min(left.smallest_above(smallest), right.smallest_above(smallest)),
    smallest_count: left.count_at_bottom(smallest) + right.count_at_bottom(smallest),
  }
}

pub fn Summary.is_uniform(self) -> Bool { @smallest == @largest }

// Moves each of the `size` items by the same distance, which is `shift` modulo 2^64. They must all
// still fit in an Int, and so there's only one distance that it can stand for.
pub inline fn Summary.move(edit self, shift: Int, size: Size) {
  if not @is_uniform() {
    @second_largest +%= shift
    @second_smallest +%= shift
  }

  @total += (i128(@smallest +% shift) - @smallest) * size
  @largest +%= shift
  @smallest +%= shift
}

// Lowers the largest items to `limit`. They stay above all the others, so no count changes.
pub inline fn Summary.lower_largest(edit self, limit: Int) {
  @total -= (i128(@largest) - limit) * @largest_count
  if @second_smallest == @largest { @second_smallest = limit }
  @largest = limit
}

// Raises the smallest items to `limit`. They stay below all the others, so no count changes.
pub inline fn Summary.raise_smallest(edit self, limit: Int) {
  @total += (i128(limit) - @smallest) * @smallest_count
  if @second_largest == @smallest { @second_largest = limit }
  @smallest = limit
}

// In these four, no item is above `top` or below `bottom`.

fn Summary.largest_below(self, top: Int) -> Int {
  if @largest == top { @second_largest } else { @largest }
}

fn Summary.smallest_above(self, bottom: Int) -> Int {
  if @smallest == bottom { @second_smallest } else { @smallest }
}

fn Summary.count_at_top(self, top: Int) -> Size {
  if @largest == top { @largest_count } else { 0 }
}

fn Summary.count_at_bottom(self, bottom: Int) -> Size {
  if @smallest == bottom { @smallest_count } else { 0 }
}
