// What the proofs remember about a tree's updates. None of it is stored when the program runs.

part paths

import ../block { Run }
import ../node { lane_count }
import ../shape {
  Level, Section, Span, Spot, is_in_parent, located, max_levels, number_at, spot_at,
}
import ./facts { Change }
import ./values { item }

// The latest update, and the true items before and after it.
pub spec data Update { before: List<Int>, after: List<Int>, span: Span, change: Change }

// Whether the change is made to each item of the span and to no other, up to position `end`.
pub spec fn Update.is_right(self, end: Int) -> Bool {
  opaque
  @change.low <= @change.high and @span.from < @span.to <= end and every at in 0..end {
    item(@after, at)
      == if @span.from <= at < @span.to { @change.of(item(@before, at)) } else { item(@before, at) }
  }
}

// Whether adding `amount` to `lanes` is all that's needed in the children that aren't left waiting.
pub spec fn Update.leaves(self, spot: Spot, lanes: Run, amount: Int, waits: [Bool]) -> Bool {
  waits.size == lane_count and every lane in 0..lane_count {
    @gives(
      spot.child(lane),
      if lanes.has(lane) { amount } else { 0 },
      if waits[lane] { @before } else { @after },
    )
  }
}

pub spec fn Update.gives(self, spot: Spot, amount: Int, values: [Int]) -> Bool {
  opaque
  every at in spot.start()..spot.end() { item(values, at) == item(@before, at) + amount }
}

// How far an update has got with a section. It's waiting if the update has yet to go into it, and
// open from then until its summary is worked out again. Between updates, every section is settled.
pub spec type Stage = settled | waiting | open

pub spec type Progress =
  | building(List<Int>, Int)
  | entered(Progress, Spot, List<Bool>)
  | closed(Progress, Spot, List<Int>)

pub spec fn Progress.stage(self, spot: Spot) -> Stage {
  opaque
  match self {
    :building(values, top) => {
      is_real = 0 <= spot.level <= top + 1 and spot.number >= 0 and spot.start() < values.size
      if not is_real { :settled } else if spot.level == 0 { :waiting } else { :open }
    }
    :entered(earlier, entered, waits) => {
      if spot == entered { return :open }
      if spot.parent() != entered { return earlier.stage(spot) }
      if waits.get(spot.lane()) else false { :waiting } else { :settled }
    }
    :closed(earlier, closed, _) => if spot == closed { :settled } else { earlier.stage(spot) }
  }
}

// The items as they were when a section was last closed, which is what's stored below it.
pub spec fn Progress.below(self, spot: Spot) -> [Int] {
  opaque
  match self {
    :building(values, _) => values
    :entered(earlier, _, _) => earlier.below(spot)
    :closed(earlier, closed, values) => if spot == closed { values } else { earlier.below(spot) }
  }
}

// Opens a section. Each of its children is left waiting or settled, as `waits` says.
pub spec fn Progress.enter(self, entered: Spot, waits: [Bool]) -> Progress {
  opaque

  require waits.size == lane_count
  claim every spot: Spot {
    result.stage(spot)
      == if spot == entered {
        Stage.open
      } else if spot.parent() != entered {
        @stage(spot)
      } else if waits[spot.lane()] {
        Stage.waiting
      } else {
        Stage.settled
      }
  }

  claim every spot: Spot { result.below(spot) == @below(spot) }

  :entered(self, entered, waits)
}

// Settles a section, whose summary has just been worked out from `values`.
pub spec fn Progress.close(self, closed: Spot, values: [Int]) -> Progress {
  opaque

  claim every spot: Spot {
    result.stage(spot) == if spot == closed { Stage.settled } else { @stage(spot) }
  }

  claim every spot: Spot {
    result.below(spot) == if spot == closed { values } else { @below(spot) }
  }

  :closed(self, closed, values)
}
