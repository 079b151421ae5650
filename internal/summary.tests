// There are few values, so that runs have ties. The extremes are among them, since they also stand
// for "no second value".
table Value | number: Int {
  lowest    | Int.min_value()
  low       | Int.min_value() + 1
  minus_one | -1
  zero      | 0
  seven     | 7
  high      | Int.max_value() - 1
  highest   | Int.max_value()
}

type Run = List<Value> where it.size > 0

fn numbers(run: [Value]) -> List<Int> { run.map(value => value.number) }

// Works out a summary the slow and obvious way.
pub fn by_sorting(items: [Int]) -> Summary {
  var distinct = items.sorted(), total: i128 = 0
  distinct.dedup()
  for item in items { total += item }
  smallest = distinct[0]
  largest = distinct[distinct.size - 1]
  Summary {
    total,
    largest,
    second_largest: distinct.get(distinct.size - 2) else Int.min_value(),
    largest_count: items.count(item => item == largest),
    smallest,
    second_smallest: distinct.get(1) else Int.max_value(),
    smallest_count: items.count(item => item == smallest),
  }
}

test "a tie for the largest value isn't the second largest" {
  expect Summary.of([9, 2, 9, 5, 3]) == Summary {
    total: 28,
    largest: 9,
    second_largest: 5,
    largest_count: 2,
    smallest: 2,
    second_smallest: 3,
    smallest_count: 1,
  }
}

test "a summary agrees with sorting the items" (run: Run) {
  expect Summary.of(numbers(run)) == by_sorting(numbers(run))
}

test "equal items are summarized without a list" (value: Value) {
  size = each(1, 2, 100)
  expect Summary.uniform(value.number, size) == by_sorting(List.filled(size, value.number))
}

test "joining summaries is the same as joining their runs" (left: Run, right: Run) {
  joined = Summary.join(by_sorting(numbers(left)), by_sorting(numbers(right)))
  expect joined == by_sorting(numbers(left + right))
}

test "moving just the extremes gives the summary of the changed items" (run: Run, value: Value) {
  items = numbers(run)
  limit = value.number
  var lowered = by_sorting(items), raised = by_sorting(items)
  if not lowered.is_uniform() and lowered.second_largest < limit <= lowered.largest {
    lowered.lower_largest(limit)
    expect lowered == by_sorting(items.map(item => min(item, limit)))
  }

  if not raised.is_uniform() and raised.smallest <= limit < raised.second_smallest {
    raised.raise_smallest(limit)
    expect raised == by_sorting(items.map(item => max(item, limit)))
  }
}
