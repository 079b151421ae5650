// Caps, floors and assignments, which go into as many sections as can't take them whole.

part of tree

// How far ahead a clamp asks for blocks. Asking for them all at once would stall it.
const blocks_ahead = 6

// A clamp that goes into more sections than this is rare, so its scratch space isn't kept.
const max_kept_entries = 4096

// The rule for descending. If a section is wholly in the span, a limit has to reach its second
// largest or its second smallest value, which is to say two different values, and an assignment
// never descends. If it's partly in the span, it has to hold something that's outside the limits.
spec fn may_descend(update: Update, spot: Spot) -> Bool {
  opaque
  (values, low, high) = (update.before, update.change.low, update.change.high)
  if update.span.covers(spot) {
    low < high and any a in spot.start()..spot.end() {
      any b in spot.start()..spot.end() {
        item(values, a) < item(values, b) and (high <= item(values, a) or item(values, b) <= low)
      }
    }
  } else {
    update.span.touches(spot)
      and any at in spot.start()..spot.end() { not (low <= item(values, at) <= high) }
  }
}

// Clamps each item in a range to `low..=high`, and returns the change in the total. That's a cap, a
// floor or an assignment, depending on the limits.
pub simd fn Tree.clamp(edit self, from: Size, to: Size, low: T, high: T) -> i128 {
  spec values = (old self).values()
  proved require @is_valid(), from < to <= @size, low <= high
  claim @is_valid() and @values() == clamped(values, from, to, low.int(), high.int())
  claim result == total(@values(), from, to) - total(values, from, to)

  // It goes below a section only by the two steps that have to prove the rule.
  claim never uses Tree.enter except [Tree.descend_to_node]
  claim never uses Tree.clamp_block except [Tree.descend_to_block]

  // Nor does it look below one in any other way, as a query would. `index` finds a node.
  claim never uses Tree.block except [Tree.descend_to_block]
  claim never uses Tree.index except [
    Tree.clamp_root,
    Tree.descend_to_node,
    Tree.descend_to_block,
    Tree.summarize_entered,
  ]

  span = @padded(from, to)
  last = if to == @size { min(max(@last, low), high) } else { @last }
  padding = (i128(last.int()) - @last.int()) * (span.to - to)
  before = @padded_total()
  limits = limits_of(low, high)
  spec update = Update {
    before: values,
    after: clamped(values, from, to, low.int(), high.int()),
    span,
    change: limits.change(),
  }

  proof pads_rightly(@state(), update, to)
  proof changes_total(update, @size, size_on(@top + 1), to)
  @begin(proof_only(update))
  @last = last

  // The sections to go into are listed a level at a time, so that each one's memory can be asked
  // for well before its turn comes.
  @clamp_root(span, limits)
  first_block = @clamp_nodes(span, limits)
  @clamp_blocks(first_block, span, limits)
  @summarize_entered(first_block)
  @finish()

  if @entered.size > max_kept_entries { @entered = [] }
  T.widen(@padded_total() - before) - padding
}

// The total of all the items, with the padding.
inline fn Tree.padded_total(self) -> T.Total {
  proved require @is_valid(), @size > 0
  claim T.widen(result) == total(@values(), 0, size_on(@top + 1)) and is_a_total<T>(T.widen(result))

  proof is_a_small_total(@state(), 0, size_on(@top + 1))
  proof root_describes(@state())
  proof divides_exactly(total(@values(), 0, size_on(@top + 1)), weight_on<T>(@top))
  total_of<T>(@nodes[0].sum_of_means(whole_run, 0), @top)
}

// Clamps the root, and starts the list of sections to go into.
inline fn Tree.clamp_root(edit self, span: Span, limits: Limits<T>) {
  proved require @state().is_at_rest(@update.before), @state().is_clamping(span, limits)
  claim @is_on_course(old self) and @state().lists(@entered, 0, 0)
  claim every section in @entered { section.level == @top }

  @entered.clear()
  @progress = proof_only(@progress.enter(@layout().whole(), all_waiting()))
  proof opens_root((old self).state(), @state())
  @clamp_node(Section { level: @top, position: 0 }, span, limits)
}

// Goes into each listed section that has a node below it, and returns where the blocks start.
inline fn Tree.clamp_nodes(edit self, span: Span, limits: Limits<T>) -> Size {
  proved require @state().is_consistent(),
    @state().is_clamping(span, limits),
    @state().lists(@entered, 0, 0)
  proved require every section in @entered { section.level == @top }
  claim @is_on_course(old self)
    and result <= @entered.size
    and @state().lists(@entered, result, result)
  claim every at in 0..@entered.size { (@entered[at].level == 0) == (at >= result) }

  var next: Size = 0
  for level in reverse 0..@top {
    invariant @is_on_course(old self)
      and next <= @entered.size
      and @state().lists(@entered, next, next)

    // The sections from `next` on are all on one level, and those before them are higher.
    invariant every i in 0..@entered.size {
      if i < next { @entered[i].level > level } else { @entered[i].level == level }
    }

    end = @entered.size
    for at in next..end {
      invariant @is_on_course(old self)
        and end <= @entered.size
        and @state().lists(@entered, at, at)

      spec (was, listed) = (@state(), @entered)
      @descend_to_node(Section { level: level + 1, position: @entered[at].position }, span, limits)
      proof lists_more(was, @state(), listed, @entered, at)
    }

    next = end
    if next == @entered.size { break }
  }

  next
}

inline fn Tree.descend_to_node(edit self, section: Section, span: Span, limits: Limits<T>) {
  spec spot = section.spot()
  proved require may_descend(@update, spot)
  proved require @state().is_consistent(), @state().is_clamping(span, limits)
  proved require @has(section), section.level > 0, @stage(spot) == :waiting, span.touches(spot)
  claim @is_on_course(old self) and @state().has_listed(old @progress, spot, old @entered, @entered)

  below = section.below()
  proof located(below.level, section.position)
  @enter(below, @pending(section), no_lanes, 0, proof_only(all_waiting()))
  @clamp_node(below, span, limits)
}

// Clamps the sections of a node that can take it whole, and lists those that have to be gone into.
inline fn Tree.clamp_node(edit self, first: Section, span: Span, limits: Limits<T>) {
  spec spot = first.spot().parent()
  proved require @state().can_clamp_below(spot, span, limits)
  claim @is_on_course(old self) and @state().has_listed(old @progress, spot, old @entered, @entered)

  proof open_up(@state(), spot)
  proof located(first.level, first.position)
  outside = @clamp_lanes(first, span, limits)
  @list_lanes(first, outside)
  proof lists_waiting(old @progress, @state(), spot, outside, old @entered, @entered)
}

// Returns bit `2 * lane` for each lane of the span that still has an item outside the limits.
inline fn Tree.clamp_lanes(edit self, first: Section, span: Span, limits: Limits<T>) -> u64 {
  spec spot = first.spot().parent()
  proved require @state().can_clamp_below(spot, span, limits)
  claim @is_on_course(old self) and @progress == (old @progress).enter(spot, lanes_in(result))
  claim is_lane_mask(result) and @state().has_reasons(spot, result)

  proof node_describes(@state(), spot, @update.before)
  proof span_in_lanes(span, spot)
  covered = span.covered_lanes(first)
  touched = span.touched_lanes(first)
  edit node = @nodes[@index(first)]
  if node.lanes_outside(covered, limits) != 0 {
    node.clamp(covered, limits)
  } else {
    prove every lane in 0..lane_count {
      not covered.has(lane) or node.facts(lane).is_within(limits.change())
    } by {
      prove not has_bit(0, 2 * lane)
    }
  }

  outside = node.lanes_outside(touched, limits)
  @progress = proof_only(@progress.enter(spot, lanes_in(outside)))
  proof clamps_lanes((old self).state(), @state(), spot, limits, covered, touched, outside)
  outside
}

inline fn Tree.list_lanes(edit self, first: Section, lanes: u64) {
  spec spot = first.spot().parent()
  spec listed = old @entered
  proved require is_lane_mask(lanes), first.level < max_levels - 1, first.position <= 1 << 54
  claim lists_lanes(listed, @entered, spot, lanes, lane_count)

  var rest = lanes
  spec var next = 0
  while rest != 0 {
    invariant every k in 0..64 { has_bit(rest, k) == (k >= 2 * next and has_bit(lanes, k)) }
    decreases rest

    lane = masks.first_set_bit(rest) / 2
    section = first.sibling(lane)
    proof lists_one_more(listed, @entered, spot, lanes, next, lane, section)
    rest = masks.clear_first_set_bit(rest)
    @entered.push(section)
    spec next = lane + 1
    if section.level > 0 { @nodes.prefetch(@index(section.below())) }
  }
}

// Goes into each listed block.
inline fn Tree.clamp_blocks(edit self, first: Size, span: Span, limits: Limits<T>) {
  proved require @state().is_consistent(), @state().is_clamping(span, limits)
  proved require first <= @entered.size, @state().lists(@entered, first, first)
  proved require every at in first..@entered.size { @entered[at].level == 0 }
  claim @is_on_course(old self) and @state().lists(@entered, first, @entered.size)

  for section in @entered[first..].first_items(blocks_ahead) { @prefetch_block(section.position) }
  for at in first..@entered.size {
    invariant @is_on_course(old self) and @state().lists(@entered, first, at)

    @prefetch_block(@entered[min(at + blocks_ahead, @entered.size - 1)].position)
    @descend_to_block(@entered[at], span, limits)
  }
}

inline fn Tree.descend_to_block(edit self, section: Section, span: Span, limits: Limits<T>) {
  spec spot = section.spot()
  proved require may_descend(@update, spot)
  proved require @state().is_consistent(), @state().is_clamping(span, limits)
  proved require @has(section), section.level == 0, @stage(spot) == :waiting, span.touches(spot)
  claim @has_closed(old self, spot)

  pending = @pending(section)
  proof clamps_block(@state(), spot, pending, span, limits)
  @clamp_block(section.position, span.covered_items(section.position), limits, pending)
}

// Works out the summaries of the first `count` listed sections again, from the lowest up.
inline fn Tree.summarize_entered(edit self, count: Size) {
  proved require @state().is_consistent(),
    count <= @entered.size,
    @state().lists(@entered, count, @entered.size)
  proved require every at in 0..count { @entered[at].level > 0 }
  claim @is_on_course(old self) and @stage(@layout().whole()) == :open
  claim every spot: Spot { spot == @layout().whole() or @stage(spot) == :settled }

  for at in reverse 0..count {
    invariant @is_on_course(old self) and @state().lists(@entered, at, @entered.size)

    spec was = @state()
    proof is_last_open(was, @entered, at)
    @summarize(@entered[at])
  }

  proof list_is_done(@state(), @entered)
}

simd fn Tree.clamp_block(
  edit self,
  position: Position,
  run: Run,
  limits: Limits<T>,
  pending: Pending<T>,
) {
  spec spot = spot_at(0, position)
  proved require @state().is_consistent(), @layout().is_real(spot), @stage(spot) == :waiting
  proved require limits.is_sound(), pending.is_sound()
  proved require every k in 0..block_size {
    current = pending.change().of(item(@progress.below(spot), spot.start() + k))
    item(@values(), spot.start() + k)
      == if run.has(k) { limits.change().of(current) } else { current }
  }

  claim @has_closed(old self, spot)

  simd512.enable()
  var block = @current_block(position, pending)
  block.change(run, (at, word) => limits.clamp(at, word))
  proof block_total(block, @values(), spot, whole_run)
  @put_block(position, block, block.mean())
}
