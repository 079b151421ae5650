test "the tree is as shallow as it can be" (size: Size) {
  top = top_level(size)
  expect node_size(top) >= size
  expect top == 0 or node_size(top - 1) < size
}

expect top_level(1 << 56) == max_levels - 1

// Places at and beside the ends of sections on each level.
const places: List<Int> = [0, 1, 63, 64, 65, 128, 1023, 1024, 1025, 2048, 16_383, 16_384, 20_000]

test "above the fork a span is a part of one section, and at the fork it's more, or in a block" {
  (from, to) = (each(places), each(places))
  if from >= to { return }
  span = Span { from, to }
  fork = span.fork(2)
  for level in 0..=2 {
    section = Section { level, position: from }
    is_a_part = to <= section.start() + section.size() and to - from < section.size()
    if level > fork { expect is_a_part }
    if level == fork { expect level == 0 or not is_a_part }
  }
}
