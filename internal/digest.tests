test "every pair gets the highs on one side and the lows on the other" (
  highs: [i32; row_size],
  lows: [i32; row_size],
) {
  for at, word in across_pairs(paired(highs, lows, (a, b) => max(a, b)), (a, b) => max(a, b)) {
    expect word == if at % 2 == 0 { highs.max() } else { lows.max() }
  }
}
