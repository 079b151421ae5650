// Why a new tree is valid. Building one counts as an update, from items that all equal the last.

part of tree

spec fn first_update(last: Int, values: [Int]) -> Update {
  Update {
    before: [last],
    after: values,
    span: Span { from: 0, to: 0 },
    change: Change { low: 0, high: 0, shift: 0 },
  }
}

// Whether just the sections before this one have their summaries, counting from the blocks up.
spec fn State.is_built_up_to(self, level: Int, number: Int) -> Bool {
  opaque
  @is_consistent() and every spot: Spot {
    is_done = not @layout.is_real(spot)
      or spot.level < level
      or (spot.level == level and spot.number < number)
    @progress.below(spot) == @update.after
      and @progress.stage(spot)
        == if is_done {
          Stage.settled
        } else if spot.level == 0 {
          Stage.waiting
        } else {
          Stage.open
        }
  }
}

proof fn counts_sections(size: Size, level: Int) {
  require 0 <= level <= max_levels
  claim size.ceil_div(size_on(level)) == real_count(size, level) <= size
  claim size_on(0) == block_size
}

proof fn starts_out<T: Word>(state: State<T>, words: [T], last: T) {
  spec layout = state.layout
  spec values = state.update.after

  require words.size == layout.size <= min(lane_count << T.point, 1 << 48),
    words.size == 0 or last == words[words.size - 1]
  require 0 <= layout.top < max_levels,
    layout.size <= size_on(layout.top + 1),
    layout.top == 0 or size_on(layout.top) < layout.size
  require layout.starts.size == max_levels, layout.starts[layout.top] == 0
  require are_stacked(layout.size, layout.starts, 0, layout.top, layout.node_count)
  require layout.node_count == state.nodes.size, layout.stored_count == state.stored.size
  require state.stored.size % block_size == 0,
    words.size <= state.stored.size < words.size + block_size
  require every at in 0..state.stored.size {
    state.stored[at] == if at < words.size { words[at] } else { last }
  }

  require every node in state.nodes {
    every lane in 0..lane_count {
      node.facts(lane) == flat(last.int(), 1 << T.point) and node.shift(lane) == 0
    }
  }

  require values == words.map(word => word.int()), state.update.before == [last.int()]
  require state.progress == :building(values, layout.top)

  claim state.is_consistent() and state.is_built_up_to(0, 0)

  located(0, layout.size - 1)
  prove layout.top < max_levels - 1 and block_bits + lane_bits * layout.top <= T.point

  prove layout.is_sound(T.point)

  prove every spot: Spot {
    state.progress.stage(spot)
      == if not layout.is_real(spot) {
        Stage.settled
      } else if spot.level == 0 {
        Stage.waiting
      } else {
        Stage.open
      }
  }

  prove every at in 0..1 << 58 { item(state.update.before, at) == last.int() }

  prove every spot: Spot { state.is_reached(spot) } by {
    if layout.is_real(spot) { is_placed(layout, T.point, spot) }
  }

  prove every spot: Spot {
    not layout.has_node_below(spot.parent()) or state.holds(spot)
  } by {
    is_placed(layout, T.point, spot.parent())
    flat_is_true<T>(last.int(), spot, state.seen(spot), values)
  }
}

proof fn flat_is_true<T: Word>(value: Int, spot: Spot, seen: [Int], below: [Int]) {
  require 0 <= spot.level, block_bits + lane_bits * spot.level <= T.point, fits<T>(value)
  require every at in spot.start()..spot.end() { item(seen, at) == value }
  claim is_true<T>(flat(value, 1 << T.point), 0, spot, seen, below)

  weight_is_exact<T>(spot)
  flat_describes(seen, extent_of<T>(spot), value)
}

proof fn is_next_to_build<T: Word>(state: State<T>, level: Int, number: Int) {
  require state.is_built_up_to(level, number), 0 <= level <= state.layout.top < max_levels
  require 0 <= number < real_count(state.layout.size, level)

  spec spot = Spot { level, number }
  claim state.layout.is_real(spot) and spot_at(level, number * size_on(level)) == spot
  claim 0 <= number * size_on(level) < state.layout.size
  claim level == 0 or state.can_close(spot)
  claim if level == 0 {
    state.progress.stage(spot) == :waiting
      and state.progress.below(spot) == state.update.after
      and every at in spot.start()..spot.end() { fits<T>(item(state.update.after, at)) }
  }
}

proof fn builds_on<T: Word>(was: State<T>, now: State<T>, level: Int, number: Int) {
  require was.is_built_up_to(level, number),
    now.is_consistent(),
    now.layout == was.layout,
    now.update == was.update
  require now.progress == was.progress.close(Spot { level, number }, was.update.after)
  claim now.is_built_up_to(level, number + 1)
}

proof fn level_is_built<T: Word>(state: State<T>, level: Int) {
  require 0 <= level <= max_levels,
    state.is_built_up_to(level, real_count(state.layout.size, level))
  claim state.is_built_up_to(level + 1, 0)

  prove every spot: Spot {
    spot.level != level
      or not state.layout.is_real(spot)
      or spot.number < real_count(state.layout.size, level)
  }
}

proof fn is_built<T: Word>(state: State<T>) {
  spec whole = state.layout.whole()

  require state.is_built_up_to(state.layout.top + 1, 0)

  claim state.layout.size == 0 or state.progress.stage(whole) == :open
  claim every spot: Spot { spot == whole or state.progress.stage(spot) == :settled }
}
