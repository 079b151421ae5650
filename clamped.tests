test "a range leaves out its end" {
  array = ClampedArray([4, -2, 9, 1])
  expect array.size() == 4
  expect array.sum(1, 3) == 7 and array.min(1, 3) == -2 and array.max(0, 2) == 4
}

test "an empty range has a sum of 0, and no extremes" {
  array = ClampedArray(each([], [5]))
  end = array.size()
  expect array.sum(end, end) == 0 and array.min(end, end) is none and array.max(end, end) is none
}

test "a sum is exact when it doesn't fit in an Int" {
  extreme = each(Int.min_value(), Int.max_value())
  array = ClampedArray(List.filled(1000, extreme))
  expect array.sum(1, 1000) == i128(extreme) * 999
}

test "every range of a few blocks has the right sum and extremes" {
  items = List.filled_by(100, i => i * 37 % 101 - 50)
  array = ClampedArray(items)
  for from in 0..=items.size {
    for to in from..=items.size {
      expect array.sum(from, to) == items[from..to].sum()
      expect array.min(from, to) == items[from..to].min()
      expect array.max(from, to) == items[from..to].max()
    }
  }
}
