// Which items a question is about, and how they're tallied.

// The items below a level, or those above it. An item that equals the level is neither.
pub type Threshold = below(Int) | above(Int)

// How far a value is past the threshold, or 0 if it isn't past it.
pub spec fn Threshold.excess(self, value: Int) -> Int {
  match self {
    :below(level) => max(level - value, 0)
    :above(level) => max(value - level, 0)
  }
}

// Whether a value is past the threshold.
pub spec fn Threshold.has(self, value: Int) -> Bool { @excess(value) > 0 }

// A threshold for stored items, which may have an add yet to be made. The level is moved back by
// that add, so it needn't fit in an Int.
pub data Cutoff { is_above: Bool, level: MovedLevel }

pub type MovedLevel = i128 where -(1 << 64) <= it <= 1 << 64

pub spec fn Cutoff.excess(self, value: Int) -> Int {
  max(if @is_above { value - @level } else { @level - value }, 0)
}

pub spec fn Cutoff.has(self, value: Int) -> Bool { @excess(value) > 0 }

// The cutoff for items that have yet to be moved by `amount`.
pub fn cutoff_for(threshold: Threshold, amount: Int) -> Cutoff {
  claim every value: Int { result.excess(value) == threshold.excess(value + amount) }

  match threshold {
    :below(level) => Cutoff { is_above: false, level: i128(level) - amount }
    :above(level) => Cutoff { is_above: true, level: i128(level) - amount }
  }
}

// The cutoff for the items on the other side of the same level.
pub inline fn Cutoff.opposite(self) -> Cutoff { Cutoff { ..self, is_above: not @is_above } }

pub inline fn Cutoff.is_passed_by(self, value: Int) -> Bool {
  if @is_above { value > @level } else { value < @level }
}

// How far a value is past the level. That's negative if it's on the other side.
pub inline fn Cutoff.distance(self, value: Int) -> i128 {
  if @is_above { value - @level } else { @level - value }
}

// How many items are past a level, and how far they are from it in all.
pub data Tally { count: Size, amount: i128 }

pub const empty_tally = Tally { count: 0, amount: 0 }

pub inline fn plus(a: Tally, b: Tally) -> Tally {
  proved require a.count + b.count <= 1 << 54, 0 <= a.amount + b.amount <= 1 << 120

  Tally { count: a.count + b.count, amount: a.amount + b.amount }
}

// The tally of `count` items that all equal `value`.
pub inline fn Cutoff.tally_equal(self, value: Int, count: Size) -> Tally {
  if @is_passed_by(value) { Tally { count, amount: @distance(value) * count } } else { empty_tally }
}
