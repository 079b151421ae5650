// An add goes down the paths to the two ends of its range, and moves the sections between them.

part of tree

// Adds `amount` to each item in a range. They must all still fit in a T.
pub simd fn Tree.add(edit self, from: Size, to: Size, amount: Int) {
  span = @padded(from, to)
  fork = Section { level: span.fork(@top), position: from }

  var pending = nothing_pending<T>()
  for level in reverse fork.level + 1..=@top {
    section = Section { level, position: from }
    edit node = @nodes[@index(section)]
    node.catch_up(pending, no_lanes, 0)
    pending = node.pending(section.lane())
  }

  @nodes[@index(fork)].catch_up(pending, span.covered_lanes(fork), amount)
  var lowest = 0
  if span.is_inside_a_block() {
    @add_in_block(from, span.covered_items(from), amount)
  } else {
    lowest = @add_below(fork, :start, amount)
    finish = @add_below(Section { level: fork.level, position: span.to }, :finish, amount)
    @summarize_after_add(Section { level: finish, position: span.to }, fork.level, span, amount)
  }

  @summarize_after_add(Section { level: lowest, position: from }, @top, span, amount)
}

// Follows one end of an add's span down from the fork, and returns the level that it came to.
inline fn Tree.add_below(edit self, fork: Section, end: End, amount: Int) -> Level {
  var section = fork
  while section.offset() != 0 {
    if section.level == 0 {
      @add_in_block(section.position, end.covered_items(section.position), amount)
      break
    }

    pending = @pending(section)
    section = section.below()
    edit node = @nodes[@index(section)]
    node.catch_up(pending, end.covered_lanes(section), amount)
  }

  section.level
}

// Works out the summaries above `lowest` again, up to the level `last`.
inline fn Tree.summarize_after_add(
  edit self,
  lowest: Section,
  last: Level,
  span: Span,
  amount: Int,
) {
  var below = @index(lowest)
  for level in lowest.level + 1..=last {
    section = Section { level, position: lowest.position }
    digest = @nodes[below].digest()
    below = @index(section)
    edit node = @nodes[below]
    mean = node.mean(section.lane()) + rise<T>(amount, span.overlap(section), level)
    node.set(section.lane(), digest, mean)
  }
}

simd fn Tree.add_in_block(edit self, position: Position, run: Run, amount: Int) {
  simd512.enable()
  section = Section { level: 0, position }
  var block = @current_block(position, @pending(section))
  block.change(run, (_, word) => word.wrapping_plus(T.wrapping(amount)))
  mean = @nodes[@index(section)].mean(section.lane())
  @put_block(position, block, mean + rise<T>(amount, run.end - run.first, 0))
}

// How much a section's mean rises when `amount` is added to `count` of its items.
inline fn rise<T: Word>(amount: Int, count: Int, level: Level) -> T.Total {
  T.times(T.total(amount), count << (T.point - section_bits(level)))
}
