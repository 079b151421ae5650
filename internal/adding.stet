// An add goes down the paths to the two ends of its range, and moves the sections between them.

part of tree

// Adds `amount` to each item in a range. They must all still fit in a T.
pub simd fn Tree.add(edit self, from: Size, to: Size, amount: Int) {
  proved require @is_valid(), from < to <= @size
  proved require every at in from..to { fits<T>(@values()[at] + amount) }
  claim @is_valid() and @values() == added((old self).values(), from, to, amount)

  span = @padded(from, to)
  spec update = Update {
    before: @values(),
    after: added(@values(), from, to, amount),
    span,
    change: adding<T>(amount),
  }

  proof pads_rightly(@state(), update, to)
  @begin(proof_only(update))
  if to == @size { @last = @last.wrapping_plus(T.wrapping(amount)) }

  fork = Section { level: span.fork(@top), position: from }
  @add_to_fork(fork, span, amount)

  spec forked = @progress
  var lowest: Level = 0
  if span.is_inside_a_block() {
    proof forks_in_block(@state(), span)
    @add_in_block(from, span.covered_items(from), amount)
    proof leaves_block(forked, @progress, span, @top, @values())
  } else {
    proof forks_apart(forked, span, fork.level, @top)
    lowest = @add_below(fork, :start, amount)
    spec started = @progress
    proof keeps_finish(forked, started, span, fork.level, lowest)
    finish = @add_below(Section { level: fork.level, position: span.to }, :finish, amount)
    spec finished = @progress
    @summarize_after_add(Section { level: finish, position: span.to }, fork.level, span, amount)
    proof leaves_start(forked, started, finished, @progress, span, @top, fork.level, lowest, finish)
  }

  spec path = @progress
  proof can_close_start(path, from, lowest, @top)
  @summarize_after_add(Section { level: lowest, position: from }, @top, span, amount)
  proof holds_position(@state(), @top + 1, from)
  @finish()
}

// Goes down to the node where the paths to a span's two ends part, and adds to the lanes between.
inline fn Tree.add_to_fork(edit self, fork: Section, span: Span, amount: Int) {
  proved require @state().is_at_rest(@update.before),
    @state().is_adding(amount),
    span == @update.span
  proved require fork.position == span.from, fork.level <= @top
  proved require every level in fork.level + 1..@top + 1 {
    span.is_a_part_of(spot_at(level, span.from))
  }

  claim @is_on_course(old self) and @progress.is_forked(span, fork.level, @top)

  var pending = nothing_pending<T>()
  proof holds_position(@state(), @top + 1, span.from)
  for level in reverse fork.level + 1..@top + 1 {
    // The sections above this one are open, and it's the only one that's waiting.
    invariant @is_on_course(old self) and @progress.has_come_to(span.from, level, @top)
    invariant @state().can_enter(spot_at(level, span.from), pending)

    section = Section { level, position: span.from }
    spec was = @progress
    proof holds_position(@state(), level, span.from)
    @add_in_node(section, pending, no_lanes, 0)
    proof comes_down(was, @progress, span, level, @top)
    pending = @pending(section)
  }

  spec above = @progress
  proof holds_position(@state(), fork.level, span.from)
  prove span.to <= spot_at(fork.level + 1, span.from).end()

  proof span_in_lanes(span, fork.spot().parent())
  @add_in_node(fork, pending, span.covered_lanes(fork), amount)
  proof comes_to_fork(above, @progress, span, fork.level, @top)
}

// Adds to the lanes of a section's node that are wholly in the span.
inline fn Tree.add_in_node(
  edit self,
  section: Section,
  pending: Pending<T>,
  lanes: Run,
  amount: Int,
) {
  spec spot = section.spot().parent()
  spec cuts = (old @update).span.cuts_below(spot)
  proved require @state().can_enter(spot, pending), @state().is_adding(@update.change.shift)
  proved require lanes == no_lanes or amount == @update.change.shift
  proved require every lane in 0..lane_count {
    lanes.has(lane) == @update.span.covers(spot.child(lane))
  }

  claim @is_on_course(old self) and @progress == (old @progress).enter(spot, cuts)

  proof adds_to_lanes(@state(), spot, lanes, amount)
  @enter(section, pending, lanes, amount, proof_only(cuts))
}

// Follows one end of an add's span down from the fork, and returns the level that it came to.
inline fn Tree.add_below(edit self, fork: Section, end: End, amount: Int) -> Level {
  spec span = (old @update).span
  proved require @state().is_consistent(), @state().is_adding(amount), fork.level <= @top
  proved require span.ends_in(end, fork), @progress.awaits(span, fork)
  claim @is_on_course(old self) and result <= fork.level
  claim @progress.has_opened(old @progress, fork.position, result, fork.level, :settled)

  var section = fork
  while section.offset() != 0 {
    invariant @progress.has_opened(
      old @progress,
      fork.position,
      section.level,
      fork.level,
      stage_for(span, section.spot()),
    )
    decreases section.level

    spec was = @progress
    proof is_cut_by_end(@state(), end, section)
    proof is_at_stage(old @progress, was, fork.position, section.level, fork.level, :waiting)
    if section.level == 0 {
      proof spot_size(section.spot())
      @add_in_block(section.position, end.covered_items(section.position), amount)
      return 0
    }

    pending = @pending(section)
    section = section.below()
    proof end_in_lanes(span, end, section)
    @add_in_node(section, pending, end.covered_lanes(section), amount)
    proof follows_end(old @progress, was, @progress, span, fork, section.level)
  }

  section.level
}

// Works out the summaries above `lowest` again, up to the level `last`.
inline fn Tree.summarize_after_add(
  edit self,
  lowest: Section,
  last: Level,
  span: Span,
  amount: Int,
) {
  proved require @state().is_consistent(), @state().is_adding(amount), span == @update.span
  proved require lowest.level <= last <= @top,
    @progress.can_close_path(lowest.position, lowest.level, last)
  proved require lowest.position == span.from or lowest.position == span.to
  claim @is_on_course(old self)
    and @progress.has_closed_path(old @progress, lowest.position, lowest.level, last)

  for level in lowest.level + 1..last + 1 {
    invariant @progress.has_closed_path(old @progress, lowest.position, lowest.level, level - 1)

    section = Section { level, position: lowest.position }
    @put_summary(section, @risen_mean(section, amount, span.overlap(section)))
  }
}

simd fn Tree.add_in_block(edit self, position: Position, run: Run, amount: Int) {
  spec spot = spot_at(0, position)
  spec span = (old @update).span
  proved require @state().is_consistent(), @state().is_adding(amount)
  proved require @layout().is_real(spot),
    @stage(spot) == :waiting,
    position == span.from or position == span.to
  proved require run.first == max(span.from - spot.start(), 0),
    run.end == min(span.to - spot.start(), block_size)
  claim @has_closed(old self, spot)

  simd512.enable()
  section = Section { level: 0, position }
  pending = @pending(section)
  var block = @current_block(position, pending)
  spec current = block
  block.change(run, (_, word) => word.wrapping_plus(T.wrapping(amount)))
  proof adds_to_block(@state(), spot, pending, current, block, run, amount)
  mean = @risen_mean(section, amount, run.end - run.first)
  @put_block(position, block, mean)
}

// The new mean of a section at one end of an add's span, which has `count` of its items.
inline fn Tree.risen_mean(self, section: Section, amount: Int, count: Int) -> T.Total {
  spec spot = section.spot()
  spec span = @update.span
  proved require @state().is_consistent(), @state().is_adding(amount), section.level <= @top
  proved require section.position == span.from or section.position == span.to
  proved require @stage(spot) == :open or (@stage(spot) == :waiting and @layout().is_real(spot))
  proved require count == min(span.to, spot.end()) - max(span.from, spot.start())
  claim T.widen(result) == total(@values(), spot.start(), spot.end()) * weight_on<T>(section.level)

  proof mean_rises(@state(), section, amount, count)
  @nodes[@index(section)].mean(section.lane()) + rise<T>(amount, count, section.level)
}

// How much a section's mean rises when `amount` is added to `count` of its items.
inline fn rise<T: Word>(amount: Int, count: Int, level: Level) -> T.Total {
  proved require section_bits(level) <= T.point, 0 <= count <= size_on(level)
  proved require 2 * T.lowest.int() < amount < -2 * T.lowest.int()
  claim T.widen(result) == amount * count * weight_on<T>(level)

  share = count << (T.point - section_bits(level))
  proof product_is_bounded(amount, -2 * T.lowest.int(), share, 1 << T.point)
  T.times(T.total(amount), share)
}
