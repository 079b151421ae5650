// The shape of the tree: which items each section covers. The sections of level 0 are blocks, and
// each one above is a node's worth of those on the level below.

part proofs/shape

import ./block { Run, block_bits, block_size }
import ./node { Lane, lane_bits, lane_count }
import ./proofs/facts { boundary }

// That's enough for the longest list there can be.
pub const max_levels = 13

pub type Level = Int where 0 <= it < max_levels
pub type Position = Int where 0 <= it <= 1 << (block_bits + lane_bits * max_levels)

pub inline fn section_bits(level: Level) -> Int { block_bits + lane_bits * level }

pub inline fn section_size(level: Level) -> Position {
  claim result == size_on(level)

  1 << section_bits(level)
}

pub inline fn node_size(level: Level) -> Position {
  claim result == size_on(level + 1)

  1 << (section_bits(level) + lane_bits)
}

// The lowest level on which one node covers `size` items.
pub fn top_level(size: Size) -> Level {
  claim size <= size_on(result + 1)
  claim result == 0 or size_on(result) < size

  level_for(max(size - 1, 0))
}

// The lowest level whose nodes have more than `number` items.
inline fn level_for(number: Int) -> Level {
  proved require 0 <= number < 1 << (block_bits + lane_bits * max_levels)
  claim number < size_on(result + 1)
  claim result == 0 or size_on(result) <= number

  max(number.bit_width() - block_bits - 1, 0) / lane_bits
}

// The section on some level that holds the item at `position`.
pub data Section { level: Level, position: Position }

pub inline fn Section.size(self) -> Position { section_size(@level) }

pub inline fn Section.start(self) -> Position {
  claim result == @spot().start()

  @position & ~(@size() - 1)
}

pub inline fn Section.end(self) -> Position {
  proved require @spot().end() <= 1 << 54
  claim result == @spot().end()

  @start() + @size()
}

// How many of the section's items come before its position.
pub inline fn Section.offset(self) -> Position {
  claim result == @position - @spot().start()

  @position & (@size() - 1)
}

pub inline fn Section.lane(self) -> Lane {
  claim result == @spot().lane()

  (@position >> section_bits(@level)) & (lane_count - 1)
}

// Which of its level's nodes the section is in.
pub inline fn Section.node_number(self) -> Position {
  claim result == @spot().parent().number

  @position >> section_bits(@level) >> lane_bits
}

pub inline fn Section.below(self) -> Section {
  proved require @level > 0

  Section { level: @level - 1, position: @position }
}

// The section in another lane of the same node.
pub inline fn Section.sibling(self, lane: Lane) -> Section {
  proved require @level < max_levels - 1, @position <= 1 << 54
  claim result.spot() == @spot().parent().child(lane)

  Section { level: @level, position: (@position & ~(node_size(@level) - 1)) + lane * @size() }
}

// One end of a span. Below the fork, the span is everything on one side of it.
pub type End = start | finish

// The lanes of a section's node that are wholly in a span that starts or finishes at its position.
pub inline fn End.covered_lanes(self, section: Section) -> Run {
  spec first = section.spot().parent().child(0).number
  claim result.first
    == if self is :start { number_from(section.level, section.position) - first } else { 0 }
  claim result.end == if self is :start { block_size } else { section.spot().number - first }

  match self {
    :start => Run { first: section.lane() + Int(section.offset() != 0), end: block_size }
    :finish => Run { first: 0, end: section.lane() }
  }
}

pub inline fn End.covered_items(self, position: Position) -> Run {
  spec offset = position - spot_at(0, position).start()
  claim result
    == if self is :start {
      Run { first: offset, end: block_size }
    } else {
      Run { first: 0, end: offset }
    }

  match self {
    :start => Run { first: position & (block_size - 1), end: block_size }
    :finish => Run { first: 0, end: position & (block_size - 1) }
  }
}

// The items `from..to`, of which there's at least one.
pub data Span { from: Position, to: Position }

// The level on which the paths to the span's two ends part, or else a section is all of the span.
// Above it, the span is only a part of one section.
pub inline fn Span.fork(self, top: Level) -> Level {
  proved require @from < @to <= size_on(top + 1), top < max_levels - 1
  claim result <= top
  claim every level in result + 1..top + 1 { @is_a_part_of(spot_at(level, @from)) }
  claim if @is_inside_a_block() {
    result == 0
  } else {
    number_at(result, @from) < number_at(result, @to)
  }

  spread = (@from ^ (@to - 1)) | (@to - @from)
  level = min(level_for(spread), top)
  proof spread_is_below(self, 0)
  level
}

pub inline fn Span.is_inside_a_block(self) -> Bool { @from >> block_bits == @to >> block_bits }

// How many of a section's items are in the span.
pub inline fn Span.overlap(self, section: Section) -> Int {
  claim result == min(@to, section.spot().end()) - max(@from, section.spot().start())

  min(@to, section.start() + section.size()) - max(@from, section.start())
}

// The items of the block at `position` that are in the span.
pub inline fn Span.covered_items(self, position: Position) -> Run {
  spec first = spot_at(0, position).start()
  proved require @from <= first + block_size, first <= @to
  claim result.first == max(@from - first, 0) and result.end == min(@to - first, block_size)

  start = Section { level: 0, position }.start()
  Run { first: max(@from - start, 0), end: min(@to - start, block_size) }
}

// The lanes of a section's node that are wholly in the span.
pub inline fn Span.covered_lanes(self, section: Section) -> Run {
  spec first = section.spot().parent().child(0).number
  proved require @touches(section.spot().parent())
  claim result.first == max(number_from(section.level, @from) - first, 0)
  claim result.end == min(number_at(section.level, @to) - first, lane_count)

  lanes_between(@from + section.size() - 1, @to, section)
}

// The lanes of a section's node that have any items in the span.
pub inline fn Span.touched_lanes(self, section: Section) -> Run {
  spec first = section.spot().parent().child(0).number
  proved require @touches(section.spot().parent())
  claim result.first == max(number_at(section.level, @from) - first, 0)
  claim result.end == min(number_from(section.level, @to) - first, lane_count)

  proof span_in_lanes(self, section.spot().parent())
  proof rounds_up(section.level, @to)
  lanes_between(@from, @to + section.size() - 1, section)
}

inline fn lanes_between(from: Int, to: Int, section: Section) -> Run {
  spec first = section.spot().parent().child(0).number
  proved require number_at(section.level, from) <= first + lane_count,
    first <= number_at(section.level, to)
  claim result.first == max(number_at(section.level, from) - first, 0)
  claim result.end == min(number_at(section.level, to) - first, lane_count)

  start = section.node_number() * lane_count
  Run {
    first: max((from >> section_bits(section.level)) - start, 0),
    end: min((to >> section_bits(section.level)) - start, lane_count),
  }
}
