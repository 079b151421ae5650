// Caps, floors and assignments, which go into as many sections as can't take them whole.

part of tree

// How far ahead a clamp asks for blocks. Asking for them all at once would stall it.
const blocks_ahead = 6

// A clamp that goes into more sections than this is rare, so its scratch space isn't kept.
const max_kept_entries = 4096

// Clamps each item in a range to `low..=high`, and returns the change in the total. That's a cap, a
// floor or an assignment, depending on the limits.
pub simd fn Tree.clamp(edit self, from: Size, to: Size, low: T, high: T) -> i128 {
  span = @padded(from, to)
  var padding: i128 = 0
  if span.to > to {
    last = @get(to - 1)
    padding = (i128(min(max(last, low), high).int()) - last.int()) * (span.to - to)
  }

  before = @nodes[0].sum_of_means(whole_run, 0)
  limits = limits_of(low, high)

  // The sections to go into are listed a level at a time, so that each one's memory can be asked
  // for well before its turn comes.
  @entered.clear()
  @clamp_node(Section { level: @top, position: 0 }, span, limits)
  var next = 0
  for level in reverse 0..@top {
    end = @entered.size
    for at in next..end {
      below = Section { level, position: @entered[at].position }
      @nodes[@index(below)].catch_up(@pending(below.above()), no_lanes, 0)
      @clamp_node(below, span, limits)
    }

    next = end
    if next == @entered.size { break }
  }

  for section in @entered[next..].first_items(blocks_ahead) { @prefetch_block(section.position) }
  for at in next..@entered.size {
    @prefetch_block(@entered[min(at + blocks_ahead, @entered.size - 1)].position)
    section = @entered[at]
    @clamp_block(section.position, span.covered_items(section.position), limits, @pending(section))
  }

  for at in reverse 0..next { @summarize(@entered[at]) }
  if @entered.size > max_kept_entries { @entered = [] }
  T.widen(total_of<T>(@nodes[0].sum_of_means(whole_run, 0) - before, @top)) - padding
}

// Clamps the sections of a node that can take it whole, and lists those that have to be gone into.
inline fn Tree.clamp_node(edit self, first: Section, span: Span, limits: Limits<T>) {
  edit node = @nodes[@index(first)]
  covered = span.covered_lanes(first)
  if node.lanes_outside(covered, limits) != 0 { node.clamp(covered, limits) }

  var rest: u64 = node.lanes_outside(span.touched_lanes(first), limits)
  while rest != 0 {
    section = first.sibling(masks.first_set_bit(rest) / 2)
    rest = masks.clear_first_set_bit(rest)
    @entered.push(section)
    if section.level > 0 { @nodes.prefetch(@index(section.below())) }
  }
}

simd fn Tree.clamp_block(
  edit self,
  position: Position,
  run: Run,
  limits: Limits<T>,
  pending: Pending<T>,
) {
  spec spot = spot_at(0, position)
  proved require @state().is_consistent(), @layout().is_real(spot), @stage(spot) == :waiting
  proved require limits.is_sound(), pending.is_sound()
  proved require every k in 0..block_size {
    current = pending.change().of(item(@progress.below(spot), spot.start() + k))
    item(@values(), spot.start() + k)
      == if run.has(k) { limits.change().of(current) } else { current }
  }

  claim @has_closed(old self, spot)

  simd512.enable()
  var block = @current_block(position, pending)
  block.change(run, (at, word) => limits.clamp(at, word))
  proof block_total(block, @values(), spot, whole_run)
  @put_block(position, block, block.mean())
}
