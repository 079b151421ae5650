// Unbroken runs of positions.

// The positions `from..to`.
pub data Stretch { from: Size, to: Size }

// Adds some positions that come after all those in a list. They join its last stretch if they
// touch.
pub inline fn include(edit stretches: List<Stretch>, from: Size, to: Size) {
  if edit stretches.last() is some(last) and last.to == from {
    last.to = to
  } else {
    stretches.push(Stretch { from, to })
  }
}
