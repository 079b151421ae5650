// How many items are past a cutoff, and by how much.

part of tree

pub simd fn Tree.tally(self, from: Size, to: Size, cutoff: Cutoff) -> Tally {
  simd512.enable()

  // Like a clamp, it takes in the padding, so that it needn't descend to where that starts.
  span = @padded(from, to)
  var walk = @start_walk(), done = from, tally = empty_tally
  while done < to {
    @walk_to(edit walk, done)
    more = @tally_next(edit walk, span.to, cutoff)
    tally = plus(tally, more)
    done = min(walk.section.end(), span.to)
  }

  padding = cutoff.tally_equal(@last.int(), done - to)
  Tally { count: tally.count - padding.count, amount: tally.amount - padding.amount }
}

// Goes down as far as it has to, and tallies that section from the walk's position, stopping at
// `to`.
inline fn Tree.tally_next(self, edit walk: Walk<T>, to: Position, cutoff: Cutoff) -> Tally {
  span = Span { from: walk.section.position, to }
  loop {
    if walk.tally_by_summary(span, cutoff) is some(tally) { return tally }
    if walk.section.level == 0 {
      return tally_in(@block_at(walk), span.covered_items(span.from), cutoff)
    }

    @walk_down(edit walk)
  }
}

// Tallies the section's items that are in a span, or returns none if its summary isn't enough.
inline fn Walk.tally_by_summary(self, span: Span, cutoff: Cutoff) -> Tally? {
  if not @has_any(cutoff) { return empty_tally }
  (lane, size) = (@section.lane(), @section.size())
  if span.overlap(@section) < size { return none }

  // If no item is on the other side of the level, the total gives the amount.
  least = cutoff.distance(@node.extreme(lane, not cutoff.is_above))
  if least >= 0 {
    at_level = if least == 0 { @count_at(not cutoff.is_above) } else { 0 }
    excess = T.widen(total_of<T>(@node.mean(lane), @section.level)) - cutoff.level * size
    return Tally { count: size - at_level, amount: if cutoff.is_above { excess } else { -excess } }
  }

  if cutoff.is_passed_by(@node.second(lane, cutoff.is_above)) { return none }
  cutoff.tally_equal(@node.extreme(lane, cutoff.is_above), @count_at(cutoff.is_above))
}

// How many of the section's items equal its largest, or its smallest.
inline fn Walk.count_at(self, is_largest: Bool) -> Size {
  @node.share(@section.lane(), is_largest) >> (T.point - section_bits(@section.level))
}

// This has no branch on an item, since a block is only visited when those would be hard to predict.
inline fn tally_in<T: Word>(block: Block<T>, run: Run, cutoff: Cutoff) -> Tally {
  var count = 0, amount: i128 = 0
  for k in run.first..run.end {
    distance = cutoff.distance(block.items[k].int())
    count += Int(distance > 0)
    amount += max(distance, 0)
  }

  Tally { count, amount }
}
