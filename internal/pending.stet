// The changes that a section has taken and not passed on. Whatever they were, they come down to
// clamping what's stored below it and then moving that. The clamp comes first, since an item that
// was capped before an add might overflow without its cap.

import ./digest { Place, Row, greatest, on_side, row_by, row_size }
import ./proofs/facts { Change, facing }
import ./word { Word, fits }

// The limits of a clamp, as pairs like a Digest's edges.
pub data Limits<T> { pairs: Row<T> }

pub spec fn Limits.change<T: Word>(self) -> Change {
  Change { low: facing(1, @pairs[1].int()), high: @pairs[0].int(), shift: 0 }
}

// Whether every pair is the same, and its limits are in order.
pub spec fn Limits.is_sound<T: Word>(self) -> Bool {
  @change().low <= @change().high and every k in 0..row_size { @pairs[k] == @pairs[k % 2] }
}

pub inline fn limits_of<T: Word>(low: T, high: T) -> Limits<T> {
  claim result.change() == Change { low: low.int(), high: high.int(), shift: 0 }
  claim if low <= high { result.is_sound() }

  Limits { pairs: row_by(k => on_side(k, high, low.flipped())) }
}

// Clamps an item by the pair that's nearest to its place in a row, though any pair would do.
pub inline fn Limits.clamp<T: Word>(self, at: Place, item: T) -> T {
  claim if @is_sound() { result.int() == @change().of(item.int()) }

  min(max(item, @pairs[at | 1].flipped()), @pairs[at & ~1])
}

// Clamps a row of pairs, whose odd places are flipped.
pub inline fn Limits.clamp_pairs<T: Word>(self, pairs: Row<T>) -> Row<T> {
  claim if @is_sound() {
    every k in 0..row_size { result[k].int() == @change().facing(k % 2, pairs[k].int()) }
  }

  row_by(k => min(max(pairs[k], @pairs[k ^ 1].flipped()), @pairs[k]))
}

pub data Pending<T> { limits: Limits<T>, shift: T }

// The shift wraps, so this takes it to be the one move that keeps the upper limit in a word.
pub spec fn Pending.change<T: Word>(self) -> Change {
  high = @limits.pairs[0]
  Change { ..@limits.change(), shift: high.wrapping_plus(@shift).int() - high.int() }
}

// Whether that same move keeps the lower limit in a word, and so every item.
pub spec fn Pending.is_sound<T: Word>(self) -> Bool {
  @limits.is_sound() and fits<T>(@change().low + @change().shift)
}

pub inline fn nothing_pending<T: Word>() -> Pending<T> {
  claim result.is_sound()
  claim result.change() == Change { low: T.lowest.int(), high: T.highest.int(), shift: 0 }

  Pending { limits: limits_of(T.lowest, T.highest), shift: 0 }
}

// Returns what has become of an item that's stored below the section.
pub inline fn Pending.current<T: Word>(self, at: Place, stored: T) -> T {
  claim if @is_sound() { result.int() == @change().of(stored.int()) }

  @limits.clamp(at, stored).wrapping_plus(@shift)
}

pub inline fn Pending.current_pairs<T: Word>(self, stored: Row<T>) -> Row<T> {
  claim if @is_sound() {
    every side in 0..2 {
      greatest(result, side) == @change().facing(side, greatest(stored, side))
    }
  }

  clamped = @limits.clamp_pairs(stored)
  current = row_by(k => shifted_edge(k, clamped[k], @shift))
  prove if @is_sound() {
    every k in 0..row_size { current[k].int() == @change().facing(k % 2, stored[k].int()) }
  }

  current
}

// Moves one place of a pair along with the items. A flipped value goes the other way.
pub inline fn shifted_edge<T: Word>(at: Int, edge: T, shift: T) -> T {
  on_side(at, edge.wrapping_plus(shift), edge.wrapping_minus(shift))
}
