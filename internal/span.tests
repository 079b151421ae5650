// Lists the index of every section from `span` down, and returns the number of levels.
fn collect(span: Span, edit indexes: List<Int>) -> Int {
  indexes.push(span.index)
  expect span.size() > 0
  if span.is_block() { return 1 }
  (left, right) = span.halves()
  expect left.from == span.from and left.to == right.from and right.to == span.to
  1 + max(collect(left, edit indexes), collect(right, edit indexes))
}

test "every section has a place of its own, and the tree is as shallow as it can be" {
  for size in 1..20 * block_size {
    var indexes = List<Int>()
    levels = collect(Span.root(size), edit indexes)
    expect indexes.sorted() == List.filled_by(section_count(size), index => index)
    expect levels == 1 or block_size << (levels - 2) < size
  }
}

expect section_count(0) == 0
