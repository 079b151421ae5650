// How one section takes an update as a whole, and later passes it on to what's below it.

import ./summary { Summary }

pub type Change = add(Int) | assign(Int)

pub fn Change.apply_to(self, edit items: [Int]) {
  match self {
    :add(amount) => for edit item in items { item += amount }
    :assign(value) => items.fill(value)
  }
}

// `shift` has been added to the summary, but not yet to what's below the section. An assignment
// needs no record of its own, since it leaves a summary that says what every item is.
pub data Section { summary: Summary, shift: i128 }

// A section whose summary was just worked out from what's below it.
pub fn Section.of(summary: Summary) -> Section { Section { summary, shift: 0 } }

// Applies a change to all `size` items of a section.
pub fn Section.apply(edit self, change: Change, size: Size) {
  match change {
    :add(amount) => @add(amount, size)
    :assign(value) => @assign(value, size)
  }
}

fn Section.add(edit self, amount: i128, size: Size) {
  @summary.add(amount, size)
  @shift += amount
}

fn Section.assign(edit self, value: Int, size: Size) {
  self = Section.of(Summary.uniform(value, size))
}

// Applies the changes that a section's parent took without passing them on.
pub fn Section.catch_up(edit self, parent: Section, size: Size) {
  if parent.summary.is_uniform() { return @assign(parent.summary.largest, size) }
  @add(parent.shift, size)
}

// Returns the true value of an item that's stored directly below this section.
pub fn Section.current(self, stored: Int) -> Int {
  if @summary.is_uniform() { @summary.largest } else { Int(stored + @shift) }
}
