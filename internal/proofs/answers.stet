// The answers that looking at a plain list's items one at a time would give.

import ../shape { End }
import ../stretch { Stretch, are_apart, covers }
import ../threshold { Cutoff }
import ./values { item }

pub spec fn none_past(values: [Int], from: Int, to: Int, cutoff: Cutoff) -> Bool {
  every at in from..to { not cutoff.has(item(values, at)) }
}

// Whether this is the position of the item past a cutoff that's nearest to one end of a range.
pub spec fn is_nearest(
  found: Size?,
  values: [Int],
  from: Int,
  to: Int,
  cutoff: Cutoff,
  end: End,
) -> Bool {
  at = found else return none_past(values, from, to, cutoff)
  from <= at < to and cutoff.has(item(values, at)) and match end {
    :start => none_past(values, from, at, cutoff)
    :finish => none_past(values, at + 1, to, cutoff)
  }
}

// Whether some stretches have gained just the positions of a range whose items are past a cutoff.
pub spec fn have_gained(
  now: [Stretch],
  was: [Stretch],
  values: [Int],
  from: Int,
  to: Int,
  cutoff: Cutoff,
) -> Bool {
  are_apart(now, to) and every at: Int {
    covers(now, at) == (covers(was, at) or (from <= at < to and cutoff.has(item(values, at))))
  }
}
