// Two laws that tie a tally to the update that follows it. Each is about two calls, so it's stated
// on a function that makes them both and is proved always to return true. The claims about a single
// call are in clamped.stet.

import ./clamped { ClampedArray, Threshold }
import ./internal/proofs/values { item, sum_differs_in, total }

// These laws are about the package's insides. They're imported only so that they're proved too.
import ./internal/section_laws

// The amount below a level is exactly what a floor to that level then supplies.
pub fn floor_supplies_the_amount_below(
  edit array: ClampedArray,
  from: Int,
  to: Int,
  level: Int,
) -> Bool {
  require 0 <= from <= to <= array.size()
  claim result

  shortfall = array.tally(from, to, :below(level)).amount
  supplied = array.floor(from, to, level)
  proof sum_differs_in(array.values(), (old array).values(), from, to)
  proof excess_adds_up(
    array.values(),
    (old array).values(),
    (old array).values(),
    from,
    to,
    :below(level),
  )
  supplied == shortfall
}

// The amount above a level is exactly what a cap to that level then removes.
pub fn cap_removes_the_amount_above(
  edit array: ClampedArray,
  from: Int,
  to: Int,
  level: Int,
) -> Bool {
  require 0 <= from <= to <= array.size()
  claim result

  surplus = array.tally(from, to, :above(level)).amount
  removed = array.cap(from, to, level)
  proof sum_differs_in(array.values(), (old array).values(), from, to)
  proof excess_adds_up(
    (old array).values(),
    array.values(),
    (old array).values(),
    from,
    to,
    :above(level),
  )
  removed == surplus
}

// If two lists differ by the excess of each of `values`, their totals differ by the sum of those.
proof fn excess_adds_up(
  higher: [Int],
  lower: [Int],
  values: [Int],
  from: Int,
  to: Int,
  threshold: Threshold,
) {
  require 0 <= from <= to <= values.size
  require every at in from..to {
    item(higher, at) - item(lower, at) == threshold.excess(values[at])
  }

  claim total(higher, from, to) - total(lower, from, to)
    == values[from..to].sum(value => threshold.excess(value))
}
