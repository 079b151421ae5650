// Which sections an add has open, as it goes down the paths to its two ends and back up.

part of progress

spec fn is_on_path(spot: Spot, position: Int) -> Bool {
  spot.number == number_at(spot.level, position)
}

// Whether the update has opened the sections above `level` that hold a position, and no others.
spec fn path_stage(spot: Spot, position: Int, level: Int, top: Int) -> Stage {
  if is_on_path(spot, position) and level < spot.level <= top + 1 { :open } else { :settled }
}

pub spec fn Progress.has_one_path(self, position: Int, level: Int, top: Int) -> Bool {
  opaque
  every spot: Spot { @stage(spot) == path_stage(spot, position, level, top) }
}

// The same, but for the next section down, which is waiting.
pub spec fn Progress.has_come_to(self, position: Int, level: Int, top: Int) -> Bool {
  every spot: Spot {
    @stage(spot)
      == if level <= top and spot == spot_at(level, position) {
        Stage.waiting
      } else {
        path_stage(spot, position, level, top)
      }
  }
}

pub spec fn Progress.is_forked(self, span: Span, fork: Int, top: Int) -> Bool {
  opaque
  every spot: Spot {
    @stage(spot)
      == if spot.level == fork and span.cuts(spot) {
        Stage.waiting
      } else {
        path_stage(spot, span.from, fork, top)
      }
  }
}

// An add has to go into just those sections that its span cuts.
pub spec fn stage_for(span: Span, spot: Spot) -> Stage {
  if span.cuts(spot) { :waiting } else { :settled }
}

// Whether an add has yet to go down one path from the fork.
pub spec fn Progress.awaits(self, span: Span, fork: Section) -> Bool {
  opaque
  @stage(fork.spot()) == stage_for(span, fork.spot()) and every spot: Spot {
    spot.level >= fork.level
      or spot.parent() != spot_at(spot.level + 1, fork.position)
      or @stage(spot) == :settled
  }
}

// Whether a path has been opened from `fork` down to `level`, where the section is at stage `last`.
pub spec fn Progress.has_opened(
  self,
  was: Progress,
  position: Int,
  level: Int,
  fork: Int,
  last: Stage,
) -> Bool {
  opaque
  every spot: Spot {
    @stage(spot)
      == if not is_on_path(spot, position) or spot.level < level or spot.level > fork {
        was.stage(spot)
      } else if spot.level == level {
        last
      } else {
        Stage.open
      }
  }
}

// Whether a path is open above `lowest` and up to `last`, and nothing else below it is unsettled.
pub spec fn Progress.can_close_path(self, position: Int, lowest: Int, last: Int) -> Bool {
  opaque
  (every level in lowest + 1..last + 1 { @stage(spot_at(level, position)) == :open })
    and every spot: Spot {
      if lowest <= spot.level < last and is_on_path(spot.parent(), position) {
        @stage(spot) == :settled or (is_on_path(spot, position) and spot.level > lowest)
      }
    }
}

pub spec fn Progress.has_closed_path(
  self,
  was: Progress,
  position: Int,
  lowest: Int,
  last: Int,
) -> Bool {
  every spot: Spot {
    @stage(spot)
      == if is_on_path(spot, position) and lowest < spot.level <= last {
        Stage.settled
      } else {
        was.stage(spot)
      }
  }
}

pub proof fn comes_down(was: Progress, now: Progress, span: Span, level: Int, top: Int) {
  spec above = spot_at(level + 1, span.from)

  require 0 <= level <= top < max_levels,
    span.from < span.to,
    span.is_a_part_of(spot_at(level, span.from))
  require was.has_come_to(span.from, level + 1, top),
    now == was.enter(above, span.cuts_below(above))

  claim now.has_come_to(span.from, level, top) and now.stage(spot_at(level, span.from)) == :waiting

  located(level, span.from)
}

pub proof fn comes_to_fork(was: Progress, now: Progress, span: Span, fork: Int, top: Int) {
  spec above = spot_at(fork + 1, span.from)

  require 0 <= fork <= top < max_levels, span.from < span.to <= above.end()
  require was.has_come_to(span.from, fork + 1, top), now == was.enter(above, span.cuts_below(above))

  claim now.is_forked(span, fork, top)

  located(fork + 1, span.from)
  prove every spot: Spot {
    now.stage(spot)
      == if spot.level == fork and span.cuts(spot) {
        Stage.waiting
      } else {
        path_stage(spot, span.from, fork, top)
      }
  } by {
    if spot.level == fork { is_in_parent(spot) }
  }
}

pub proof fn leaves_block(forked: Progress, now: Progress, span: Span, top: Int, values: [Int]) {
  require span.from < span.to, span.is_inside_a_block(), forked.is_forked(span, 0, top)
  require now == forked.close(spot_at(0, span.from), values)
  claim now.has_one_path(span.from, 0, top)
}

// The paths to a span's two ends share no section at the fork or below it.
proof fn paths_are_apart(span: Span, fork: Int) {
  require 0 <= fork < max_levels, number_at(fork, span.from) < number_at(fork, span.to)
  claim every level in 0..fork + 1 { number_at(level, span.from) < number_at(level, span.to) }
  decreases fork

  if fork > 0 {
    located(fork - 1, span.from)
    paths_are_apart(span, fork - 1)
  }
}

pub proof fn forks_apart(forked: Progress, span: Span, fork: Level, top: Int) {
  require forked.is_forked(span, fork, top), number_at(fork, span.from) < number_at(fork, span.to)

  spec start = Section { level: fork, position: span.from }
  spec finish = Section { level: fork, position: span.to }
  claim span.ends_in(:start, start) and forked.awaits(span, start)
  claim span.ends_in(:finish, finish) and forked.awaits(span, finish)
}

pub proof fn keeps_finish(
  forked: Progress,
  started: Progress,
  span: Span,
  fork: Level,
  lowest: Level,
) {
  spec finish = Section { level: fork, position: span.to }

  require forked.awaits(span, finish), number_at(fork, span.from) < number_at(fork, span.to)
  require started.has_opened(forked, span.from, lowest, fork, :settled)

  claim started.awaits(span, finish)

  paths_are_apart(span, fork)
  prove every spot: Spot {
    spot.level >= fork
      or spot.parent() != spot_at(spot.level + 1, span.to)
      or started.stage(spot) == :settled
  } by {
    if spot.level >= 0 { located(spot.level, span.from) }
  }
}

pub proof fn leaves_start(
  forked: Progress,
  started: Progress,
  finished: Progress,
  now: Progress,
  span: Span,
  top: Level,
  fork: Level,
  lowest: Level,
  finish: Level,
) {
  require lowest <= fork,
    finish <= fork <= top,
    number_at(fork, span.from) < number_at(fork, span.to)
  require forked.is_forked(span, fork, top),
    started.has_opened(forked, span.from, lowest, fork, :settled)
  require finished.has_opened(started, span.to, finish, fork, :settled),
    now.has_closed_path(finished, span.to, finish, fork)
  claim now.has_one_path(span.from, lowest, top)

  unfold forked.is_forked(span, fork, top)
  paths_are_apart(span, fork)
}

pub proof fn can_close_start(progress: Progress, position: Int, lowest: Int, top: Int) {
  require progress.has_one_path(position, lowest, top)
  claim progress.can_close_path(position, lowest, top)
}

pub proof fn is_at_stage(
  first: Progress,
  now: Progress,
  position: Int,
  level: Int,
  fork: Int,
  last: Stage,
) {
  require level <= fork, now.has_opened(first, position, level, fork, last)
  claim now.stage(spot_at(level, position)) == last
}

pub proof fn follows_end(
  first: Progress,
  was: Progress,
  now: Progress,
  span: Span,
  fork: Section,
  level: Int,
) {
  spec above = spot_at(level + 1, fork.position)
  spec next = spot_at(level, fork.position)

  require 0 <= level < fork.level,
    first.awaits(span, fork),
    was.has_opened(first, fork.position, level + 1, fork.level, :waiting)
  require now == was.enter(above, span.cuts_below(above))
  require every lane in 0..lane_count {
    not span.cuts(above.child(lane)) or above.child(lane) == next
  }

  claim now.has_opened(first, fork.position, level, fork.level, stage_for(span, next))

  located(level, fork.position)
}
