// Why each step of an add gives the right items and the right means.

part of tree

spec fn adding<T: Word>(amount: Int) -> Change {
  Change { low: T.lowest.int(), high: T.highest.int(), shift: amount }
}

spec fn State.is_adding(self, amount: Int) -> Bool {
  @is_updating() and @update.change == adding<T>(amount)
}

// What an add does to the items of one section, which needn't be real.
proof fn adds_to<T: Word>(state: State<T>, spot: Spot, amount: Int) {
  spec update = state.update

  require state.is_consistent(), state.is_adding(amount)
  require 0 <= spot.start(), spot.end() <= size_on(state.layout.top + 1)

  claim every at in spot.start()..spot.end() {
    item(update.after, at)
        == item(update.before, at)
          + (if update.span.from <= at < update.span.to { amount } else { 0 })
      and fits<T>(item(update.after, at))
  }

  claim 2 * T.lowest.int() < amount < -2 * T.lowest.int()

  prove fits<T>(item(update.before, update.span.from))
    and fits<T>(item(update.after, update.span.from))
}

proof fn adds_to_lanes<T: Word>(state: State<T>, spot: Spot, lanes: Run, amount: Int) {
  spec update = state.update

  require state.is_consistent(),
    state.is_adding(update.change.shift),
    state.layout.has_node_below(spot)
  require lanes == no_lanes or amount == update.change.shift
  require every lane in 0..lane_count { lanes.has(lane) == update.span.covers(spot.child(lane)) }

  claim update.leaves(spot, lanes, amount, update.span.cuts_below(spot))

  open_up(state, spot)
  children_fill(spot)
}

proof fn adds_to_block<T: Word>(
  state: State<T>,
  spot: Spot,
  pending: Pending<T>,
  current: Block<T>,
  block: Block<T>,
  run: Run,
  amount: Int,
) {
  spec span = state.update.span

  require state.is_consistent(),
    state.is_adding(amount),
    state.layout.is_real(spot),
    spot.level == 0
  require Int.min_value() <= amount <= Int.max_value(),
    state.is_pending(pending, spot, state.update.before)
  require run.first == max(span.from - spot.start(), 0),
    run.end == min(span.to - spot.start(), block_size)
  require every k in 0..block_size {
    current.items[k].int()
      == pending.change().of(item(state.progress.below(spot), spot.start() + k))
  }

  require every k in 0..block_size {
    block.items[k]
      == if run.has(k) {
        current.items[k].wrapping_plus(T.wrapping(amount))
      } else {
        current.items[k]
      }
  }

  claim holds_items(block, state.update.after, spot)
}

// The mean of a section at an end of the span rises by what's added to the items that they share.
proof fn mean_rises<T: Word>(state: State<T>, section: Section, amount: Int, count: Int) {
  spec spot = section.spot()
  spec update = state.update
  spec from = max(update.span.from, spot.start())
  spec to = min(update.span.to, spot.end())

  require state.is_consistent(), state.is_adding(amount), section.level <= state.layout.top
  require section.position == update.span.from or section.position == update.span.to
  require state.progress.stage(spot) == :open
    or (state.progress.stage(spot) == :waiting and state.layout.is_real(spot))
  require count == to - from

  claim 0 <= state.layout.index_below(spot.parent()) < state.nodes.size
  claim section_bits(section.level) <= T.point and 0 <= count <= size_on(section.level)
  claim 2 * T.lowest.int() < amount < -2 * T.lowest.int()
  claim state.node_below(spot.parent()).facts(spot.lane()).mean
      + amount * count * weight_on<T>(section.level)
    == total(update.after, spot.start(), spot.end()) * weight_on<T>(section.level)

  look_at(state, spot)
  adds_to(state, spot, amount)
  total_rises(update.after, update.before, spot.start(), spot.end(), from, to, amount)
}

// An end of the span cuts its section, unless it's at the section's start.
proof fn is_cut_by_end<T: Word>(state: State<T>, end: End, section: Section) {
  spec spot = section.spot()
  spec span = state.update.span

  require state.is_consistent(),
    state.is_updating(),
    span.ends_in(end, section),
    section.level <= state.layout.top

  claim span.cuts(spot) == (spot.start() < section.position)
  claim not span.cuts(spot) or state.layout.is_real(spot)
  claim spot.start() <= section.position and state.layout.top < max_levels - 1

  if span.cuts(spot) { cut_is_real(state, spot) }
}

proof fn cut_is_real<T: Word>(state: State<T>, spot: Spot) {
  require state.is_consistent(),
    state.is_updating(),
    0 <= spot.level <= state.layout.top,
    state.update.span.cuts(spot)
  claim state.layout.is_real(spot)

  values_fit(state)
}

proof fn forks_in_block<T: Word>(state: State<T>, span: Span) {
  require state.is_consistent(), state.is_updating(), span == state.update.span
  require span.is_inside_a_block(), state.progress.is_forked(span, 0, state.layout.top)
  claim state.layout.is_real(spot_at(0, span.from))
    and state.progress.stage(spot_at(0, span.from)) == :waiting
}

proof fn product_is_bounded(a: Int, most_a: Int, b: Int, most_b: Int) {
  require -most_a <= a <= most_a, 0 <= b <= most_b
  claim -most_a * most_b <= a * b <= most_a * most_b
}
