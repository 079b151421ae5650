// How one section takes an update as a whole, and later passes it on to what's below it.

import ./summary { Summary }

pub type Change = add(Int) | assign(Int) | cap(Int) | floor(Int)

pub fn Change.apply_to(self, edit items: [Int]) {
  match self {
    :add(amount) => for edit item in items { item += amount }
    :assign(value) => items.fill(value)
    :cap(limit) => for edit item in items { item = min(item, limit) }
    :floor(limit) => for edit item in items { item = max(item, limit) }
  }
}

// Whether a change is known to leave all of a section's items as they are.
pub fn Change.spares(self, summary: Summary) -> Bool {
  match self {
    :add(_) | :assign(_) => false
    :cap(limit) => limit >= summary.largest
    :floor(limit) => limit <= summary.smallest
  }
}

// Whether the summary alone is enough to apply a change to a whole section. For a cap, it is if
// only the largest items are lowered, or else if every item ends up at the limit.
pub fn Change.is_direct(self, summary: Summary) -> Bool {
  match self {
    :add(_) | :assign(_) => true
    :cap(limit) => limit > summary.second_largest or limit <= summary.smallest
    :floor(limit) => limit < summary.second_smallest or limit >= summary.largest
  }
}

// `shift` has been added to the summary, but not yet to what's below the section. The other changes
// need no record of their own: an item's true value is what's stored below plus `shift`, clamped
// to the summary's smallest and largest values.
//
// Several adds can take an item from one end of an Int's range to the other, which is further than
// an Int holds, so `shift` is kept modulo 2^64. That loses nothing, since an item fits in an Int
// both before and after it moves.
pub data Section { summary: Summary, shift: Int }

// A section whose summary was just worked out from what's below it.
pub fn Section.of(summary: Summary) -> Section { Section { summary, shift: 0 } }

// Applies a change to all `size` items of a section.
pub fn Section.apply(edit self, change: Change, size: Size) {
  proved require change.is_direct(@summary) and not change.spares(@summary)

  match change {
    :add(amount) => @add(amount, size)
    :assign(value) => @assign(value, size)
    :cap(limit) => @cap(limit, size)
    :floor(limit) => @floor(limit, size)
  }
}

inline fn Section.add(edit self, amount: Int, size: Size) {
  @summary.move(amount, size)
  @shift +%= amount
}

fn Section.assign(edit self, value: Int, size: Size) {
  self = Section.of(Summary.uniform(value, size))
}

fn Section.cap(edit self, limit: Int, size: Size) {
  if limit <= @summary.smallest { @assign(limit, size) } else { @summary.lower_largest(limit) }
}

fn Section.floor(edit self, limit: Int, size: Size) {
  if limit >= @summary.largest { @assign(limit, size) } else { @summary.raise_smallest(limit) }
}

// The changes that a section has taken and not passed on. Whatever they were, they come down to
// clamping what's stored below it and then moving that. The clamp comes first, since an item that
// was capped before an add might overflow without its cap.
pub data Pending { low: Int, high: Int, shift: Int }

pub const nothing_pending = Pending { low: Int.min_value(), high: Int.max_value(), shift: 0 }

pub fn Section.pending(self) -> Pending {
  Pending { low: @summary.smallest -% @shift, high: @summary.largest -% @shift, shift: @shift }
}

fn Pending.clamp(self, stored: Int) -> Int { min(max(stored, @low), @high) }

// Returns the true value of an item that's stored directly below the section.
pub fn Pending.current(self, stored: Int) -> Int { @clamp(stored) +% @shift }

// Applies the changes that a section's parent took without passing them on.
pub inline fn Section.catch_up(edit self, pending: Pending, size: Size) {
  smallest = pending.clamp(@summary.smallest)
  largest = pending.clamp(@summary.largest)
  if smallest == largest { return @assign(pending.current(largest), size) }

  if largest != @summary.largest { @summary.lower_largest(largest) }
  if smallest != @summary.smallest { @summary.raise_smallest(smallest) }
  @add(pending.shift, size)
}
