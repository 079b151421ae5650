// Works out a summary the slow and obvious way.
pub fn by_sorting(items: [Int]) -> Summary {
  var distinct = items.sorted(), total: i128 = 0
  distinct.dedup()
  for item in items { total += item }
  smallest = distinct[0]
  largest = distinct[distinct.size - 1]
  Summary {
    total,
    largest,
    second_largest: distinct.get(distinct.size - 2) else Int.min_value(),
    largest_count: items.count(item => item == largest),
    smallest,
    second_smallest: distinct.get(1) else Int.max_value(),
    smallest_count: items.count(item => item == smallest),
  }
}

test "a tie for the largest value isn't the second largest" {
  expect by_sorting([9, 2, 9, 5, 3]) == Summary {
    total: 28,
    largest: 9,
    second_largest: 5,
    largest_count: 2,
    smallest: 2,
    second_smallest: 3,
    smallest_count: 1,
  }
}
