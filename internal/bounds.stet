// Two values that all the items of a range are between. They may be rough, or exact.

import ./proofs/values { item }

// No item of some range is below `smallest` or above `largest`.
pub data Bounds { smallest: Int, largest: Int }

pub spec fn Bounds.has(self, value: Int) -> Bool { @smallest <= value <= @largest }

pub spec fn Bounds.contain(self, values: [Int], from: Int, to: Int) -> Bool {
  every at in from..to { @has(item(values, at)) }
}

// Whether these are the smallest and the largest item themselves.
pub spec fn Bounds.are_extremes(self, values: [Int], from: Int, to: Int) -> Bool {
  @contain(values, from, to)
    and (any at in from..to { item(values, at) == @smallest })
    and any at in from..to { item(values, at) == @largest }
}

// Returns the bounds after an add, or none if they're past an Int's.
pub fn Bounds.moved(self, amount: Int) -> Bounds? {
  Bounds { smallest: try @smallest.checked_add(amount), largest: try @largest.checked_add(amount) }
}

// Returns the bounds of two ranges together.
pub fn Bounds.joined(self, other: Bounds) -> Bounds {
  Bounds { smallest: min(@smallest, other.smallest), largest: max(@largest, other.largest) }
}
