// Why a clamp's list has each section that it has to go into, once, and above all its children.

part of tree

spec fn has_section(entered: [Section], from: Int, spot: Spot) -> Bool {
  opaque
  any at in max(from, 0)..entered.size { entered[at].spot() == spot }
}

// Whether the list has every section that's unsettled, and only those that meet the rule. They're
// open before `open_end`, settled from there, and waiting from `first_waiting`.
spec fn State.lists(self, entered: [Section], open_end: Int, first_waiting: Int) -> Bool {
  opaque
  @progress.stage(@layout.whole()) == :open
    and (every at in 0..entered.size {
      spot = entered[at].spot()
      spot.level <= @layout.top
        and @layout.is_real(spot)
        and may_descend(@update, spot)
        and @progress.stage(spot)
          == if at < open_end {
            Stage.open
          } else if at < first_waiting {
            Stage.settled
          } else {
            Stage.waiting
          }
    })
    and (every j in 0..entered.size {
      every i in 0..j {
        entered[i].level >= entered[j].level and entered[i].spot() != entered[j].spot()
      }
    })
    and every spot: Spot {
      spot == @layout.whole() or @progress.stage(spot) == :settled or has_section(entered, 0, spot)
    }
}

// Whether a list has been extended with the children of `spot` in a mask, up to lane `end`.
spec fn lists_lanes(
  listed: [Section],
  entered: [Section],
  spot: Spot,
  mask: u64,
  end: Int,
) -> Bool {
  opaque
  extends(listed, entered, spot)
    and (every at in listed.size..entered.size {
      entered[at].spot().lane() < end and has_bit(mask, 2 * entered[at].spot().lane())
    })
    and every lane in 0..end {
      not has_bit(mask, 2 * lane) or has_section(entered, listed.size, spot.child(lane))
    }
}

// Whether a list has been extended with some of the children of `spot`, in order.
spec fn extends(listed: [Section], entered: [Section], spot: Spot) -> Bool {
  listed.size <= entered.size
    and (every at in 0..listed.size { entered[at] == listed[at] })
    and every j in listed.size..entered.size {
      entered[j].spot().parent() == spot
        and every i in listed.size..j { entered[i].spot().number < entered[j].spot().number }
    }
}

// Whether a section has been opened, and its children that are left waiting have been listed.
spec fn State.has_listed(
  self,
  was: Progress,
  spot: Spot,
  listed: [Section],
  entered: [Section],
) -> Bool {
  extends(listed, entered, spot) and @has_sorted_out(was, spot, listed.size, entered)
}

spec fn State.has_sorted_out(
  self,
  was: Progress,
  spot: Spot,
  from: Int,
  entered: [Section],
) -> Bool {
  opaque
  @progress.stage(spot) == :open
    and (every at in max(from, 0)..entered.size {
      child = entered[at].spot()
      @progress.stage(child) == :waiting and @layout.is_real(child) and may_descend(@update, child)
    })
    and every other: Spot {
      if other.parent() == spot {
        @progress.stage(other) == :settled or has_section(entered, from, other)
      } else {
        other == spot or @progress.stage(other) == was.stage(other)
      }
    }
}

proof fn lists_one_more(
  listed: [Section],
  entered: [Section],
  spot: Spot,
  mask: u64,
  next: Int,
  lane: Int,
  section: Section,
) {
  require lists_lanes(listed, entered, spot, mask, next),
    0 <= next <= lane < lane_count,
    section.spot() == spot.child(lane)
  require has_bit(mask, 2 * lane), every k in next..lane { not has_bit(mask, 2 * k) }
  claim lists_lanes(listed, entered + [section], spot, mask, lane + 1)
}

proof fn lists_waiting<T: Word>(
  was: Progress,
  now: State<T>,
  spot: Spot,
  mask: u64,
  listed: [Section],
  entered: [Section],
) {
  require now.progress == was.enter(spot, lanes_in(mask)), now.has_reasons(spot, mask)
  require lists_lanes(listed, entered, spot, mask, lane_count)
  claim now.has_listed(was, spot, listed, entered)
}

proof fn is_listed<T: Word>(
  state: State<T>,
  entered: [Section],
  open_end: Int,
  first_waiting: Int,
  at: Int,
) {
  require state.lists(entered, open_end, first_waiting),
    0 <= open_end <= first_waiting <= at < entered.size

  spec spot = entered[at].spot()
  claim spot.level <= state.layout.top
    and state.layout.is_real(spot)
    and may_descend(state.update, spot)
  claim state.progress.stage(spot) == :waiting and state.update.span.touches(spot)
}

proof fn lists_more<T: Word>(
  was: State<T>,
  now: State<T>,
  listed: [Section],
  entered: [Section],
  at: Int,
) {
  require was.is_consistent(), was.lists(listed, at, at), 0 <= at < listed.size

  spec spot = listed[at].spot()

  require now.layout == was.layout,
    now.update == was.update,
    now.has_listed(was.progress, spot, listed, entered)
  require spot.level > 0, every section in listed { section.level >= spot.level - 1 }

  claim now.lists(entered, at + 1, at + 1)

  is_listed(was, listed, at, at, at)
  open_up(was, spot)
  unfold was.lists(listed, at, at)

  // Its children were all settled, so none of them was in the list.
  prove every i in 0..listed.size { listed[i].spot().parent() != spot }

  prove every i in 0..listed.size { i == at or listed[i].spot() != spot }

  prove every j in 0..entered.size {
    every i in 0..j {
      entered[i].level >= entered[j].level and entered[i].spot() != entered[j].spot()
    }
  }
}

proof fn is_last_open<T: Word>(state: State<T>, entered: [Section], at: Int) {
  require state.is_consistent(),
    state.lists(entered, at + 1, entered.size),
    0 <= at < entered.size,
    entered[at].level > 0

  spec spot = entered[at].spot()
  claim state.can_close(spot)
}

proof fn list_is_done<T: Word>(state: State<T>, entered: [Section]) {
  require state.lists(entered, 0, entered.size)
  claim state.progress.stage(state.layout.whole()) == :open
  claim every spot: Spot {
    spot == state.layout.whole() or state.progress.stage(spot) == :settled
  }
}
