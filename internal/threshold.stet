// Which items a question is about.

// The items below a level, or those above it. An item that equals the level is neither.
pub type Threshold = below(Int) | above(Int)

// A threshold for stored items, which may have an add yet to be made. The level is moved back by
// that add, so it needn't fit in an Int.
pub data Cutoff { is_above: Bool, level: MovedLevel }

pub type MovedLevel = i128 where -(1 << 64) <= it <= 1 << 64

// The cutoff for items that have yet to be moved by `amount`.
pub fn cutoff_for(threshold: Threshold, amount: Int) -> Cutoff {
  match threshold {
    :below(level) => Cutoff { is_above: false, level: i128(level) - amount }
    :above(level) => Cutoff { is_above: true, level: i128(level) - amount }
  }
}

pub inline fn Cutoff.is_passed_by(self, value: Int) -> Bool {
  if @is_above { value > @level } else { value < @level }
}
