// A tree of sections, sixteen to a node, each with a summary of its items. The leaves are blocks.
//
// An update stops at the sections that can take it as a whole, and what's below them goes stale.
// The next update to pass through brings it up to date. A query works out the same values as it
// goes down, without storing them, so that it only needs to read the tree.
//
// Every section is full. Those at the end are padded with copies of the last item, which stay equal
// to it, since an update that reaches the last item is extended over them. So they add no value to
// a summary, and only the counts and totals include them.
//
// Every range that's given to a Tree is inside it, and has at least one item.
//
// The proof starts in proofs/state.stet, which says what's true of a tree at each step of an
// update.

part adding
part clamping
part range_queries
part walking
part threshold_searches
part tallying
part proofs/state
part proofs/building
part proofs/entering
part proofs/adding
part proofs/range_queries
part proofs/clamping
part proofs/listing
part proofs/walking

import masks
import cpu/simd512
import ./block { Block, Run, block_bits, block_extent, block_size, whole_run }
import ./bounds { Bounds }
import ./digest { Digest, Row, edges_across, greatest, row_by, row_size }
import ./node {
  Node, clamp_is_pending, joins_describe, lane_bits, lane_count, means_are_true, uniform_node,
}
import ./padding { pad }
import ./pending { Limits, Pending, limits_of, nothing_pending }
import ./proofs/answers { have_gained, is_nearest, none_past }
import ./proofs/facts {
  Change, Extent, Facts, Grid, boundary, describes_a_copy, edges_are_extremes, facing, flat,
  flat_describes, has, means_add_up, part_can_take, stays_pending, taken_whole,
  true_facts_are_possible,
}
import ./proofs/progress {
  Progress, Stage, Update, can_close_start, comes_down, comes_to_fork, follows_end, forks_apart,
  is_at_stage, keeps_finish, leaves_block, leaves_start, stage_for,
}
import ./proofs/tallies {
  amount_is_bounded, amount_past, count_past, is_tally, second_is_next, tally_of_one_side,
  tally_of_one_value, tally_splits,
}
import ./proofs/values {
  added, all_counted, clamped, count, divides_exactly, item, none_counted, total, total_differs_in,
  total_is_bounded, total_moves, total_rises, total_splits,
}
import ./shape {
  End, Level, Position, Section, Span, Spot, children_fill, end_in_lanes, is_in_parent, located,
  max_levels, node_size, number_at, number_from, section_bits, section_size, size_on, span_in_lanes,
  spot_at, spot_size, starts_by, top_level,
}
import ./stretch { Stretch, are_apart, include }
import ./threshold { Cutoff, Tally, empty_tally, plus }
import ./word { Word, fits }

const no_lanes = Run { first: 0, end: 0 }

pub type Tree<T: Word> {
  size: Size,
  // A word for each item, and then the padding. These may be stale: `items` gives the true values.
  stored: List<T>,
  // The root comes first, and then each level in turn, starting where `starts` says.
  nodes: List<Node<T>>,
  starts: [Size; max_levels],
  top: Level,
  // The last item's true value, and so the padding's. A clamp needs it, and mustn't descend for it.
  last: T,
  // Scratch space for a clamp.
  entered: List<Section> = [],
  // These two are only for proofs, and take no space.
  update: ProofOnly<Update>,
  progress: ProofOnly<Progress>,
}

// The true items. Every summary is proved to describe these, and every query to answer from them.
pub spec fn Tree.values(self) -> [Int] { @update.after }

// Whether the tree is between updates, and all that it stores agrees with its values.
pub spec fn Tree.is_valid(self) -> Bool {
  @values().size == @size and @state().is_at_rest(@values()) and @knows_last()
}

spec fn Tree.knows_last(self) -> Bool { @size == 0 or @last.int() == item(@values(), @size - 1) }

pub simd fn Tree.new(take items: List<T>) -> Tree<T> {
  proved require items.size <= min(lane_count << T.point, 1 << 48)
  claim result.is_valid() and result.values() == items.map(word => word.int())

  spec values = items.map(word => word.int())
  spec words = items
  size = items.size
  last = items.last() else 0
  top = top_level(size)
  pad(edit items, last)
  (starts, node_count) = level_starts(size, top)
  var tree = Tree {
    size,
    stored: items,
    nodes: List.filled(node_count, uniform_node(last)),
    starts,
    top,
    last,
    update: proof_only(first_update(last.int(), values)),
    progress: proof_only(:building(values, top)),
  }

  proof starts_out(tree.state(), words, last)
  tree.summarize_all()
  tree
}

// Returns where each level's nodes start, and how many nodes there are in all.
fn level_starts(size: Size, top: Level) -> ([Size; max_levels], Size) {
  proved require size <= 1 << 48
  claim result.0[top] == 0 and are_stacked(size, result.0, 0, top, result.1)

  var starts: [Size; max_levels] = [0; max_levels], node_count: Size = 0
  for level in reverse 0..top + 1 {
    // The levels that are done don't overlap.
    invariant are_stacked(size, starts, level, top, node_count)
    invariant starts[top] == 0 and node_count <= (top + 1 - level) << 48

    starts[level] = node_count
    node_count += size.ceil_div(node_size(level))
  }

  (starts, node_count)
}

// Works out the summaries of a new tree, from the blocks up.
inline fn Tree.summarize_all(edit self) {
  proved require @state().is_consistent(), @state().is_built_up_to(0, 0), @values().size == @size
  proved require @knows_last()
  claim @is_valid() and @values() == (old self).values()

  proof counts_sections(@size, 0)
  for number in 0..@size.ceil_div(block_size) {
    invariant @state().is_built_up_to(0, number) and @is_on_course(old self)

    spec was = @state()
    proof is_next_to_build(was, 0, number)
    @summarize_new_block(number * block_size)
    proof builds_on(was, @state(), 0, number)
  }

  // The blocks are done, so the level above them can begin.
  proof level_is_built(@state(), 0)
  for level in 1..@top + 1 {
    invariant @state().is_built_up_to(level, 0) and @is_on_course(old self)

    proof counts_sections(@size, level)
    count = @size.ceil_div(section_size(level))

    // Without this step, the proof takes a long search.
    prove count == real_count(@size, level) >= 0
    for number in 0..count {
      invariant @state().is_built_up_to(level, number) and @is_on_course(old self)

      spec was = @state()
      proof is_next_to_build(was, level, number)
      @summarize(Section { level, position: number * section_size(level) })
    }

    proof level_is_built(@state(), level)
  }

  proof is_built(@state())
  @finish()
}

// Nothing is pending for a block of a new tree, so its stored words are its true items.
simd fn Tree.summarize_new_block(edit self, position: Position) {
  spec spot = spot_at(0, position)
  proved require @state().is_consistent(), @layout().is_real(spot), @stage(spot) == :waiting
  proved require @progress.below(spot) == @values()
  claim @has_closed(old self, spot)

  simd512.enable()
  proof block_is_stored(@state(), spot)
  block = @block(position)
  @put_block(position, block, block.mean())
}

// Notes, for the proofs, that an update begins. This and `finish` compile to nothing.
inline fn Tree.begin(edit self, update: ProofOnly<Update>) {
  proved require @is_valid(), update.before == @values(), all_fit<T>(update.after)
  claim @state().is_at_rest(update.before)
    and @update == update
    and @layout() == (old self).layout()

  @update = update
}

inline fn Tree.finish(edit self) {
  proved require @state().is_consistent(), @values().size == @size, @knows_last()
  proved require @size == 0 or @stage(@layout().whole()) == :open
  proved require every spot: Spot { spot == @layout().whole() or @stage(spot) == :settled }
  claim @is_valid() and @is_on_course(old self)

  @progress = proof_only(@progress.close(@layout().whole(), @values()))
}

pub fn Tree.size(self) -> Size { @size }

inline fn Tree.index(self, section: Section) -> Int {
  claim result == @layout().index_below(section.spot().parent())

  @starts[section.level] + section.node_number()
}

inline fn Tree.pending(self, section: Section) -> Pending<T> {
  spec spot = section.spot()
  proved require @state().is_consistent(), @has(section)
  claim @state().is_pending(result, spot, @state().seen(spot))

  proof look_at(@state(), spot)
  @nodes[@index(section)].pending(section.lane())
}

// Goes into the section above a node: passes down what's pending, and adds `amount` to `lanes`.
inline fn Tree.enter(
  edit self,
  section: Section,
  pending: Pending<T>,
  lanes: Run,
  amount: Int,
  waits: ProofOnly<List<Bool>>,
) {
  spec spot = section.spot().parent()
  proved require @state().can_enter(spot, pending), @update.leaves(spot, lanes, amount, waits)
  claim @is_on_course(old self) and @progress == (old @progress).enter(spot, waits)

  proof can_catch_up(@state(), spot, pending)
  @nodes[@index(section)].catch_up(pending, lanes, amount)
  @progress = proof_only(@progress.enter(spot, waits))
  proof caught_up((old self).state(), @state(), spot, pending, lanes, amount, waits)
}

inline fn Tree.block(self, position: Position) -> Block<T> {
  spec first = spot_at(0, position).start()
  proved require first + block_size <= @stored.size
  claim first >= 0 and every k in 0..block_size { result.items[k] == @stored[first + k] }

  start = Section { level: 0, position }.start()
  words = @stored[start..start + block_size]
  var block = Block { items: [T.lowest; block_size] }
  for k in 0..block_size { block.items[k] = words[k] }
  block
}

inline fn Tree.current_block(self, position: Position, pending: Pending<T>) -> Block<T> {
  spec spot = spot_at(0, position)
  proved require @state().is_consistent(), @layout().is_real(spot), pending.is_sound()
  claim every k in 0..block_size {
    result.items[k].int() == pending.change().of(item(@progress.below(spot), spot.start() + k))
  }

  var block = @block(position)
  for k in 0..block_size {
    block.items[k] = pending.current(k % row_size, block.items[k])
  }

  block
}

inline fn Tree.put_block(edit self, position: Position, block: Block<T>, mean: T.Total) {
  spec spot = spot_at(0, position)
  proved require @state().is_consistent(), @layout().is_real(spot), @stage(spot) == :waiting
  proved require holds_items(block, @values(), spot)
  proved require T.widen(mean) == total(@values(), spot.start(), spot.end()) * weight_on<T>(0)
  claim @has_closed(old self, spot)

  section = Section { level: 0, position }
  digest = block.digest()
  proof block_is_stored(@state(), spot)
  proof block_is_described(block, digest, mean, @values(), spot)
  @nodes[@index(section)].set(section.lane(), digest, mean)
  @store(section.start(), block)
  @progress = proof_only(@progress.close(spot, @values()))
  proof closes((old self).state(), @state(), spot)
}

inline fn Tree.store(edit self, start: Position, block: Block<T>) {
  proved require start + block_size <= @stored.size
  claim @stored.size == old @stored.size
  claim every at in 0..@stored.size {
    @stored[at]
      == if start <= at < start + block_size { block.items[at - start] } else { (old @stored)[at] }
  }

  edit words = @stored[start..start + block_size]
  for k in 0..block_size { words[k] = block.items[k] }
}

// Works out a section's summary again from the node below it.
simd fn Tree.summarize(edit self, section: Section) {
  spec spot = section.spot()
  proved require @state().can_close(spot)
  claim @has_closed(old self, spot)

  simd512.enable()
  proof children_are_done(@state(), spot)
  proof located(section.level - 1, section.position)
  @put_summary(section, @nodes[@index(section.below())].overall_mean())
}

// Stores a section's new mean, and takes the rest of its summary from the node below it.
inline fn Tree.put_summary(edit self, section: Section, mean: T.Total) {
  spec spot = section.spot()
  proved require @state().can_close(spot)
  proved require T.widen(mean)
    == total(@values(), spot.start(), spot.end()) * weight_on<T>(spot.level)
  claim @has_closed(old self, spot)

  proof children_are_done(@state(), spot)
  proof located(section.level - 1, section.position)
  digest = @nodes[@index(section.below())].digest()
  proof node_is_described(@state(), spot, digest.facts(mean))
  @nodes[@index(section)].set(section.lane(), digest, mean)
  @progress = proof_only(@progress.close(spot, @values()))
  proof closes((old self).state(), @state(), spot)
}

// Asks for the memory at the ends of a range. In a large tree that's a cache miss, but where it is
// doesn't depend on what's stored, so it can be on its way while other work is done.
pub inline fn Tree.prefetch(self, from: Size, to: Size) {
  proved require from < to

  @prefetch_block(from)
  @prefetch_block(to - 1)
  @nodes.prefetch(@index(Section { level: 0, position: from }))
  @nodes.prefetch(@index(Section { level: 0, position: to - 1 }))
}

inline fn Tree.prefetch_block(self, position: Int) {
  start = position & ~(block_size - 1)
  for at in 0..block_size by T.per_cache_line { @stored.prefetch(start + at) }
}

// The total of sections on a level, from the sum of their means.
inline fn total_of<T: Word>(means: T.Total, level: Level) -> T.Total {
  proved require section_bits(level) <= T.point
  claim T.widen(result) == T.widen(means).floor_div(weight_on<T>(level))

  bits = T.point - section_bits(level)
  T.shifted_down(means, bits)
}

inline fn Tree.padded(self, from: Size, to: Size) -> Span {
  claim result.from == from and result.to == if to == @size { size_on(@top + 1) } else { to }

  Span { from, to: if to == @size { node_size(@top) } else { to } }
}
