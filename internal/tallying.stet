// How many items are past a cutoff, and by how much.

part of tree

// The rule for visiting. A section has to hold an item that's past the level. If it's wholly in the
// span, it has to hold two different values that are past it, and one that's on the other side.
spec fn may_visit(values: [Int], span: Span, cutoff: Cutoff, spot: Spot) -> Bool {
  opaque
  (start, end) = (spot.start(), spot.end())
  if not span.covers(spot) {
    return span.touches(spot) and not none_past(values, start, end, cutoff)
  }

  not none_past(values, start, end, cutoff.opposite()) and any a in start..end {
    any b in start..end {
      0 < cutoff.excess(item(values, a)) < cutoff.excess(item(values, b))
    }
  }
}

pub simd fn Tree.tally(self, from: Size, to: Size, cutoff: Cutoff) -> Tally {
  proved require @is_valid(), from < to <= @size
  claim is_tally(result, @values(), from, to, cutoff)

  // It fetches a block only by the step that has to prove the rule.
  claim never uses Tree.block except [Tree.tally_block]

  simd512.enable()

  // Like a clamp, it takes in the padding, so that it needn't descend to where that starts.
  span = @padded(from, to)
  proof values_fit(@state())
  var walk = @start_walk(), done = from, tally = empty_tally
  while done < to {
    // The tally is right as far as `done`, which may end up in the padding.
    invariant is_tally(tally, @values(), from, done, cutoff)
    invariant done == from or done == span.to or done == walk.spot().end()
    decreases span.to - done

    @walk_to(edit walk, done)
    more = @tally_next(edit walk, span, cutoff)
    proof look_around(self, walk)
    end = min(walk.section.end(), span.to)
    proof tally_splits(@values(), from, done, end, cutoff)
    tally = plus(tally, more)
    done = end
  }

  proof tally_splits(@values(), from, to, done, cutoff)
  proof all_counted(@values(), to, done, @last.int())
  proof tally_of_one_value(@values(), to, done, cutoff, @last.int())
  proof amount_is_bounded(@values(), from, to, cutoff)
  padding = cutoff.tally_equal(@last.int(), done - to)
  Tally { count: tally.count - padding.count, amount: tally.amount - padding.amount }
}

// Goes down as far as it has to, and tallies that section's items that are in the span.
inline fn Tree.tally_next(self, edit walk: Walk<T>, span: Span, cutoff: Cutoff) -> Tally {
  spec position = (old walk).section.position
  proved require @has_walk(walk),
    position == max(span.from, walk.spot().start()),
    position < span.to
  claim @has_walk(walk) and walk.section.position == position
  claim is_tally(result, @values(), position, min(walk.spot().end(), span.to), cutoff)

  loop {
    invariant position == max(span.from, walk.spot().start())
    decreases walk.section.level

    if walk.tally_by_summary(span, cutoff) is some(tally) { return tally }
    if walk.section.level == 0 { return @tally_block(walk, span, cutoff) }
    @walk_down(edit walk)
  }
}

// Tallies the section's items that are in a span, or returns none if its summary isn't enough.
inline fn Walk.tally_by_summary(self, span: Span, cutoff: Cutoff) -> Tally? {
  spec from = max(span.from, @spot().start())
  spec to = min(span.to, @spot().end())
  proved require @is_informed(), section_bits(@section.level) <= T.point, from < to
  claim if result is some(tally) {
    is_tally(tally, @values, from, to, cutoff)
  } else {
    may_visit(@values, span, cutoff, @spot())
  }

  if not @has_any(cutoff) { return empty_tally }

  proof spot_size(@spot())
  if span.overlap(@section) < @section.size() { return none }
  if not @has_any(cutoff.opposite()) { return @tally_one_side(cutoff) }

  lane = @section.lane()
  extreme = @node.extreme(lane, cutoff.is_above)
  proof edges_are_extremes(@facts(), @values, extent_of<T>(@spot()))
  proof second_is_next(@facts(), Int(not cutoff.is_above), @values, extent_of<T>(@spot()))
  if cutoff.is_passed_by(@node.second(lane, cutoff.is_above)) { return none }

  proof tally_of_one_value(@values, from, to, cutoff, extreme)
  cutoff.tally_equal(extreme, @count_at(cutoff.is_above))
}

// Tallies a section whose items are all past the level or at it.
inline fn Walk.tally_one_side(self, cutoff: Cutoff) -> Tally {
  spec from = @spot().start()
  spec to = @spot().end()
  proved require @is_informed(), section_bits(@section.level) <= T.point
  proved require none_past(@values, from, to, cutoff.opposite())
  claim is_tally(result, @values, from, to, cutoff)

  (lane, size) = (@section.lane(), @section.size())
  reaches_level = @node.extreme(lane, not cutoff.is_above) == cutoff.level
  proof {
    spot_size(@spot())
    edges_are_extremes(@facts(), @values, extent_of<T>(@spot()))
    divides_exactly(total(@values, from, to), weight_on<T>(@section.level))
    tally_of_one_side(@values, from, to, cutoff)
    amount_is_bounded(@values, from, to, cutoff)
    if not reaches_level { none_counted(@values, from, to, cutoff.level) }
  }

  at_level = if reaches_level { @count_at(not cutoff.is_above) } else { 0 }
  excess = T.widen(total_of<T>(@node.mean(lane), @section.level)) - cutoff.level * size
  Tally { count: size - at_level, amount: if cutoff.is_above { excess } else { -excess } }
}

// How many of the section's items equal its largest, or its smallest.
inline fn Walk.count_at(self, is_largest: Bool) -> Size {
  spec extreme = if is_largest { @facts().largest() } else { @facts().smallest() }
  spec equal = count(@values, @spot().start(), @spot().end(), extreme)
  proved require @is_informed(), section_bits(@section.level) <= T.point
  claim result == equal

  share = @node.share(@section.lane(), is_largest)
  prove share == equal * weight_on<T>(@section.level)
  share >> (T.point - section_bits(@section.level))
}

// This has no branch on an item, since a block is only visited when those would be hard to predict.
inline fn Tree.tally_block(self, walk: Walk<T>, span: Span, cutoff: Cutoff) -> Tally {
  spec spot = walk.spot()
  spec from = max(span.from, spot.start())
  spec to = min(span.to, spot.end())
  proved require may_visit(@values(), span, cutoff, spot)
  proved require @has_walk(walk), spot.level == 0, from < to
  claim is_tally(result, @values(), from, to, cutoff)

  block = @block_at(walk)
  run = span.covered_items(walk.section.position)
  var count = 0, amount: i128 = 0
  for k in run.first..run.end {
    invariant count == count_past(@values(), from, spot.start() + k, cutoff)
    invariant amount == amount_past(@values(), from, spot.start() + k, cutoff)

    distance = cutoff.distance(block.items[k].int())
    count += Int(distance > 0)
    amount += max(distance, 0)
  }

  Tally { count, amount }
}
