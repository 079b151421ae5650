// The tree's shape as the proofs see it, with no shifts or masks.

part of shape

// A section, by its level and its number on that level. Its node is numbered as its parent is.
pub spec data Spot { level: Int, number: Int }

pub inline spec fn Spot.parent(self) -> Spot {
  Spot { level: @level + 1, number: @number >> lane_bits }
}

pub inline spec fn Spot.child(self, lane: Int) -> Spot {
  Spot { level: @level - 1, number: @number * lane_count + lane }
}

pub spec fn Spot.lane(self) -> Int { @number - (@number >> lane_bits) * lane_count }

pub spec fn size_on(level: Int) -> Int {
  opaque

  claim result >= block_size

  1 << (block_bits + lane_bits * max(level, 0))
}

pub inline spec fn Spot.start(self) -> Int { boundary(size_on(@level), @number) }

pub inline spec fn Spot.end(self) -> Int { boundary(size_on(@level), @number + 1) }

pub spec fn number_at(level: Int, position: Int) -> Int {
  opaque

  claim (result >= 0) == (position >= 0)

  position >> (block_bits + lane_bits * max(level, 0))
}

pub inline spec fn spot_at(level: Int, position: Int) -> Spot {
  Spot { level, number: number_at(level, position) }
}

pub inline spec fn Section.spot(self) -> Spot { spot_at(@level, @position) }

pub spec fn Section.above(self) -> Section {
  require @level < max_levels - 1

  Section { level: @level + 1, position: @position }
}

// The number of the first section that starts at `position` or after it.
pub spec fn number_from(level: Int, position: Int) -> Int {
  number_at(level, position) + if spot_at(level, position).start() < position { 1 } else { 0 }
}

pub spec fn Span.covers(self, spot: Spot) -> Bool { @from <= spot.start() and spot.end() <= @to }

pub spec fn Span.touches(self, spot: Spot) -> Bool { @from < spot.end() and spot.start() < @to }

// Whether some of a section's items are in the span, and some aren't.
pub spec fn Span.cuts(self, spot: Spot) -> Bool { @touches(spot) and not @covers(spot) }

pub proof fn spot_size(spot: Spot) {
  claim spot.end() == spot.start() + size_on(spot.level)
  claim (spot.start() >= 0) == (spot.number >= 0) and (spot.start() == 0) == (spot.number == 0)
  claim if spot.level == 0 {
    spot.start() == spot.number * block_size and size_on(0) == block_size
  }
}

// A section's children share out its items.
pub proof fn children_fill(spot: Spot) {
  require 0 < spot.level <= max_levels
  claim size_on(spot.level) == lane_count * size_on(spot.level - 1)
  claim spot.child(0).start() == spot.start() and spot.child(lane_count).start() == spot.end()
  claim every lane in 0..lane_count {
    spot.start() <= spot.child(lane).start() < spot.child(lane).end() <= spot.end()
  }
}

pub proof fn is_in_parent(spot: Spot) {
  require 0 <= spot.level < max_levels
  claim spot.parent().start() <= spot.start() < spot.end() <= spot.parent().end()
}

// A position is in one section of each level.
pub proof fn located(level: Int, position: Int) {
  require 0 <= level <= max_levels
  claim spot_at(level, position).start() <= position < spot_at(level, position).end()
  claim spot_at(level, position).parent() == spot_at(level + 1, position)
  claim if level == 0 { number_at(level, position) == position >> block_bits }
}

pub proof fn starts_by(spot: Spot, position: Int) {
  require 0 <= spot.level <= max_levels
  claim (spot.start() <= position) == (spot.number <= number_at(spot.level, position))
  claim (position < spot.end()) == (number_at(spot.level, position) <= spot.number)
  claim (position <= spot.start()) == (number_from(spot.level, position) <= spot.number)
  claim (spot.start() < position) == (spot.number < number_from(spot.level, position))
}

// Rounding up by adding, as `covered_lanes` and `touched_lanes` do.
proof fn rounds_up(level: Int, position: Int) {
  require 0 <= level < max_levels
  claim number_at(level, position + size_on(level) - 1) == number_from(level, position)
}

pub spec fn Span.is_a_part_of(self, spot: Spot) -> Bool {
  spot.start() <= @from and @to <= spot.end() and not @covers(spot)
}

// The bits in which a span's ends differ say whether it's a part of one section.
proof fn spread_is_below(span: Span, level: Int) {
  require 0 <= level < max_levels, span.from < span.to

  spec spread = (span.from ^ (span.to - 1)) | (span.to - span.from)
  claim (spread < size_on(level)) == span.is_a_part_of(spot_at(level, span.from))
}

// Which of a section's children the span cuts.
pub spec fn Span.cuts_below(self, spot: Spot) -> [Bool] {
  opaque

  claim result.size == lane_count
  claim every lane in 0..lane_count { result[lane] == @cuts(spot.child(lane)) }

  range_list(0, lane_count).map(lane => @cuts(spot.child(lane)))
}

// Whether one end of the span is at a section's position, and the other is beyond the section.
pub spec fn Span.ends_in(self, end: End, section: Section) -> Bool {
  match end {
    :start => section.position == @from and section.spot().end() <= @to
    :finish => section.position == @to and @from <= section.spot().start()
  }
}

// Which sections a span covers and touches, by their numbers.
pub proof fn span_at(span: Span, spot: Spot) {
  require 0 <= spot.level <= max_levels
  claim span.covers(spot)
    == (number_from(spot.level, span.from) <= spot.number < number_at(spot.level, span.to))
  claim span.touches(spot)
    == (number_at(spot.level, span.from) <= spot.number < number_from(spot.level, span.to))
}

pub proof fn span_in_lanes(span: Span, spot: Spot) {
  require 0 < spot.level <= max_levels

  spec level = spot.level - 1
  spec first = spot.number * lane_count
  claim every lane in 0..lane_count {
    span.covers(spot.child(lane))
        == (number_from(level, span.from) <= first + lane < number_at(level, span.to))
      and span.touches(spot.child(lane))
        == (number_at(level, span.from) <= first + lane < number_from(level, span.to))
  } by {
    span_at(span, spot.child(lane))
  }

  claim if span.touches(spot) {
    number_at(level, span.from) < first + lane_count and first < number_from(level, span.to)
  }
}

// Below the fork, it covers all the sections of a node on one side of its end.
pub proof fn end_in_lanes(span: Span, end: End, section: Section) {
  require section.level < max_levels - 1, span.ends_in(end, section.above())

  spec spot = spot_at(section.level + 1, section.position)
  claim span.ends_in(end, section) and section.spot().parent() == spot
  claim every lane in 0..lane_count {
    child = spot.child(lane)
    span.covers(child)
        == (if end is :start {
          number_from(section.level, section.position) <= child.number
        } else {
          child.number < section.spot().number
        })
      and (not span.cuts(child) or child == section.spot())
  } by {
    children_fill(spot)
  }
}
