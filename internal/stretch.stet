// Unbroken runs of positions.

// The positions `from..to`.
pub data Stretch { from: Size, to: Size }

pub spec fn covers(stretches: [Stretch], at: Int) -> Bool {
  opaque
  any stretch in stretches { stretch.from <= at < stretch.to }
}

// Whether they're in order and stop by `end`, none is empty and no two touch.
pub spec fn are_apart(stretches: [Stretch], end: Int) -> Bool {
  (every stretch in stretches { stretch.from < stretch.to <= end })
    and every k in 1..stretches.size { stretches[k - 1].to < stretches[k].from }
}

// Adds some positions that come after all those in a list. They join its last stretch if they
// touch.
pub inline fn include(edit stretches: List<Stretch>, from: Size, to: Size) {
  proved require are_apart(stretches, from), from < to
  claim are_apart(stretches, to)
  claim every at: Int {
    covers(stretches, at) == (covers(old stretches, at) or from <= at < to)
  }

  if edit stretches.last() is some(last) and last.to == from {
    last.to = to
  } else {
    stretches.push(Stretch { from, to })
  }
}
