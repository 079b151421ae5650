// Searches for where the items past a cutoff are. Each walks along its range, and goes down only
// into the sections whose summaries don't answer it.

part of tree

// Returns the position of the item past a cutoff that's nearest to one end of a range.
pub simd fn Tree.find(self, from: Size, to: Size, cutoff: Cutoff, end: End) -> Size? {
  proved require @is_valid(), from < to <= @size
  claim is_nearest(result, @values(), from, to, cutoff, end)

  simd512.enable()

  // The items `low..high` are left to search.
  var walk = @start_walk(), low = from, high = to
  while low < high {
    invariant @has_walk(walk) and from <= low and high <= to
    invariant if end is :start {
      high == to and none_past(@values(), from, min(low, to), cutoff)
    } else {
      low == from and none_past(@values(), max(high, from), to, cutoff)
    }

    decreases high - low

    position = if end is :start { low } else { high - 1 }
    @walk_to(edit walk, position)
    while walk.section.level > 0 and walk.has_any(cutoff) {
      decreases walk.section.level

      @walk_down(edit walk)
    }

    proof look_around(self, walk)
    start = walk.section.start()
    if walk.has_any(cutoff) {
      run = Span { from: low, to: high }.covered_items(walk.section.position)
      if find_in(@block_at(walk), run, cutoff, end) is some(k) { return start + k }
    }

    if end is :start { low = walk.section.end() } else { high = start }
  }

  none
}

inline fn find_in<T: Word>(block: Block<T>, run: Run, cutoff: Cutoff, end: End) -> Size? {
  proved require run.first <= run.end
  claim if result is some(found) {
    run.first <= found < run.end and cutoff.has(block.items[found].int())
  }

  claim every k in run.first..run.end {
    if cutoff.has(block.items[k].int()) {
      result is some(nearest) and if end is :start { nearest <= k } else { k <= nearest }
    }
  }

  words = block.items[run.first..run.end]
  found = match end {
    :start => words.find_where(word => cutoff.is_passed_by(word.int()))
    :finish => words.find_last_where(word => cutoff.is_passed_by(word.int()))
  }

  run.first + try found
}

// Adds the positions in a range whose items are past a cutoff to some stretches that end before it.
pub simd fn Tree.add_stretches(
  self,
  from: Size,
  to: Size,
  cutoff: Cutoff,
  edit found: List<Stretch>,
) {
  proved require @is_valid(), from < to <= @size, are_apart(found, from)
  claim have_gained(found, old found, @values(), from, to, cutoff)

  simd512.enable()
  var walk = @start_walk(), done = from
  while done < to {
    // The stretches are right as far as `done`, though the last may yet grow.
    invariant have_gained(found, old found, @values(), from, done, cutoff)
    decreases to - done

    @walk_to(edit walk, done)
    while walk.section.level > 0 and walk.has_any(cutoff) and not walk.has_only(cutoff) {
      decreases walk.section.level

      @walk_down(edit walk)
    }

    proof look_around(self, walk)
    (start, end) = (walk.section.start(), min(walk.section.end(), to))
    if walk.has_only(cutoff) {
      include(edit found, done, end)
    } else if walk.has_any(cutoff) {
      block = @block_at(walk)
      for at in done..end {
        invariant have_gained(found, old found, @values(), from, at, cutoff)

        if cutoff.is_passed_by(block.items[at - start].int()) { include(edit found, at, at + 1) }
      }
    }

    done = end
  }
}
