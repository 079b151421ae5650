import ./summary { Summary }

// Spells out the pair at place `at`, so that it can be compared with a summary of the items.
pub fn spell_out<T: Word>(edges: [T], steps: [T], counts: [T], at: Int, total: T.Total) -> Summary {
  second_largest = edges[at].wrapping_plus(steps[at]).int()
  second_smallest = edges[at + 1].wrapping_plus(steps[at + 1]).flipped().int()
  Summary {
    total: T.widen(total),
    largest: edges[at].int(),
    second_largest: if steps[at] == 0 { Int.min_value() } else { second_largest },
    largest_count: counts[at].int(),
    smallest: edges[at + 1].flipped().int(),
    second_smallest: if steps[at + 1] == 0 { Int.max_value() } else { second_smallest },
    smallest_count: counts[at + 1].int(),
  }
}

test "every pair gets the highs on one side and the lows on the other" (
  highs: [i32; row_size],
  lows: [i32; row_size],
) {
  for at, word in paired(highs, lows, (a, b) => max(a, b)) {
    expect word == if at % 2 == 0 { highs.max() } else { lows.max() }
  }
}
