// The changes that a section has taken and not passed on. Whatever they were, they come down to
// clamping what's stored below it and then moving that. The clamp comes first, since an item that
// was capped before an add might overflow without its cap.

import ./digest { Place, Row, on_side, row_by }
import ./word { Word }

// The limits of a clamp, as pairs like a Digest's edges.
pub data Limits<T> { pairs: Row<T> }

pub inline fn limits_of<T: Word>(low: T, high: T) -> Limits<T> {
  Limits { pairs: row_by(k => on_side(k, high, low.flipped())) }
}

// Clamps an item by the pair that's nearest to its place in a row, though any pair would do.
pub inline fn Limits.clamp<T: Word>(self, at: Place, item: T) -> T {
  min(max(item, @pairs[at | 1].flipped()), @pairs[at & ~1])
}

// Clamps a row of pairs, whose odd places are flipped.
pub inline fn Limits.clamp_pairs<T: Word>(self, pairs: Row<T>) -> Row<T> {
  row_by(k => min(max(pairs[k], @pairs[k ^ 1].flipped()), @pairs[k]))
}

pub data Pending<T> { limits: Limits<T>, shift: T }

pub inline fn nothing_pending<T: Word>() -> Pending<T> {
  Pending { limits: limits_of(T.lowest, T.highest), shift: 0 }
}

// Returns what has become of an item that's stored below the section.
pub inline fn Pending.current<T: Word>(self, at: Place, stored: T) -> T {
  @limits.clamp(at, stored).wrapping_plus(@shift)
}

pub inline fn Pending.current_pairs<T: Word>(self, stored: Row<T>) -> Row<T> {
  clamped = @limits.clamp_pairs(stored)
  row_by(k => moved(k, clamped[k], @shift))
}

// Moves one place of a pair along with the items. A flipped value goes the other way.
pub inline fn moved<T: Word>(at: Int, edge: T, shift: T) -> T {
  on_side(at, edge.wrapping_plus(shift), edge.wrapping_minus(shift))
}
