import sim
import tasks
import ./internal/front { is_stored_wide }

test "a range leaves out its end" {
  array = ClampedArray([4, -2, 9, 1])
  expect array.size() == 4
  expect array.sum(1, 3) == 7 and array.min(1, 3) == -2 and array.max(0, 2) == 4
}

test "an empty range has a sum of 0, and no extremes" {
  array = ClampedArray(each([], [5]))
  end = array.size()
  expect array.sum(end, end) == 0 and array.min(end, end) is none and array.max(end, end) is none
}

test "a sum is exact when it doesn't fit in an Int" {
  extreme = each(Int.min_value(), Int.max_value())
  array = ClampedArray(List.filled(1000, extreme))
  expect array.sum(1, 1000) == i128(extreme) * 999
}

test "every range of a few blocks has the right sum and extremes" {
  items = List.filled_by(100, i => i * 37 % 101 - 50)
  array = ClampedArray(items)
  for from in 0..=items.size {
    for to in from..=items.size {
      expect array.sum(from, to) == items[from..to].sum()
      expect array.min(from, to) == items[from..to].min()
      expect array.max(from, to) == items[from..to].max()
    }
  }
}

test "adds and assignments overlap" {
  var array = ClampedArray(List.filled(200, 1))
  array.add(0, 150, 10)
  array.assign(100, 200, -3)
  array.add(50, 120, 2)
  expect array.sum(0, 200) == 50 * 11 + 50 * 13 - 20 - 80 * 3
  expect array.max(0, 200) == 13 and array.min(0, 120) == -1
}

test "an add is refused only if an item in its range would overflow" {
  top = Int.max_value()
  bottom = Int.min_value()
  var array = ClampedArray([top - 1, 0, bottom + 1])
  expect array.add(0, 3, 2) fails Overflow { item: top - 1, amount: 2 }
  expect array.add(0, 3, -2) fails Overflow { item: bottom + 1, amount: -2 }
  expect array.sum(0, 3) == -1

  array.add(0, 3, 1)
  array.add(1, 3, top - 1)
  expect array.min(0, 2) == top and array.sum(2, 3) == 0
  expect array.add(1, 1, top) succeeds
}

expect "{Overflow { item: 7, amount: 9 }}" == "adding 9 to 7 would overflow"

test "adds that haven't been passed down can come to more than an Int holds" {
  top = Int.max_value()
  var array = ClampedArray(List.filled_by(200, i => Int.min_value() + i % 2))
  array.add(0, 200, top)
  array.add(0, 200, top)
  expect array.min(3, 150) == top - 1 and array.max(3, 150) == top
  array.add(4, 5, 1)
  expect array.min(3, 6) == top
}

test "items are read back one at a time or by range" {
  var array = ClampedArray([4, -2, 9])
  array.add(0, 3, 1)
  expect array.get(0) == 5 and array.get(2) == 10
  expect array.get(each(-1, 3, Int.max_value())) is none
  expect array.items(1, 3) == [-1, 10] and array.items(3, 3).is_empty()
}

test "a cap reports what it removed, and a floor what it supplied" {
  var tanks = ClampedArray([95, 40, 100, 70, 5])
  tanks.add(0, 4, 10)
  expect tanks.cap(0, 5, 100) == 15
  expect tanks.floor(1, 4, 60) == 10
  expect tanks.items(0, 5) == [100, 60, 100, 80, 5] and tanks.total() == 345
  expect tanks.cap(0, 5, 100) == 0 and tanks.floor(0, 5, 5) == 0 and tanks.cap(2, 2, 0) == 0
}

test "a reported amount is exact when it doesn't fit in an Int" {
  var array = ClampedArray(List.filled(100, Int.max_value()))
  width = i128(Int.max_value()) - Int.min_value()
  expect array.cap(0, 100, Int.min_value()) == width * 100
  expect array.floor(1, 100, Int.max_value()) == width * 99
}

test "a cap makes room for an add that would have overflowed" {
  top = Int.max_value()
  var array = ClampedArray(List.filled_by(200, i => if i % 50 == 0 { top } else { 0 }))
  expect array.add(0, 200, top - 5) fails Overflow { .. }
  _ = array.cap(0, 200, 5)
  array.add(0, 200, top - 5)
  expect array.items(49, 52) == [top - 5, top, top - 5]
  expect array.cap(50, 51, 0) == top
}

test "adds and caps can alternate at the limit for as long as they like" {
  top = Int.max_value()
  var array = ClampedArray(List.filled(200, 0))
  for _ in 0..1000 {
    array.add(0, 200, top)
    expect array.cap(0, 200, 0) == i128(top) * 200
  }

  expect array.get(77) == 0
}

test "an add with a cap moves the items to 64 bits only if what it leaves needs them" {
  (top, bottom) = (Int(i32.max_value()), Int(i32.min_value()))
  var array = ClampedArray([bottom, 0, top - 1])
  expect array.add_with_cap(0, 3, 10, top) == 9 and array.items(0, 3) == [bottom + 10, 10, top]
  expect array.add_with_cap(0, 2, 1 << 40, 7) == (1 << 41) + bottom + 6
  expect array.add_with_cap(1, 3, 1, bottom) == 9 + top - 2 * bottom
  expect array.items(0, 3) == [7, bottom, bottom] and not is_stored_wide(array.front)

  (amount, limit) = each((top, top + 1), (-1, 7), (1, bottom - 1), (1 << 40, bottom - 1))
  _ = array.add_with_cap(0, 3, amount, limit)
  expect is_stored_wide(array.front)
}

test "an add with a floor moves the items to 64 bits only if what it leaves needs them" {
  (top, bottom) = (Int(i32.max_value()), Int(i32.min_value()))
  var array = ClampedArray([top, 0, bottom + 1])
  expect array.add_with_floor(0, 3, -10, bottom) == 9
  expect array.items(0, 3) == [top - 10, -10, bottom]
  expect array.add_with_floor(0, 2, -(1 << 40), 7) == (1 << 41) - top + 34
  expect array.add_with_floor(1, 3, -1, top) == 2 * top - bottom - 5
  expect array.items(0, 3) == [7, top, top] and not is_stored_wide(array.front)

  (amount, limit) = each((-(1 << 40), bottom - 1), (1, 7), (-1, top + 1), (-(1 << 40), top + 1))
  _ = array.add_with_floor(0, 3, amount, limit)
  expect is_stored_wide(array.front)
}

test "a range that isn't inside the array is a panic, and never a quiet answer" {
  sim.allow_panics(1)
  (from, to) = each((-1, 2), (2, 1), (0, 4), (4, 4))
  call = each(0..16)
  expect tasks.isolated(() => {
    var array = ClampedArray([1, 2, 3])
    match call {
      0 => array.add(from, to, 1)
      1 => array.assign(from, to, 1)
      2 => _ = array.cap(from, to, 9)
      3 => _ = array.floor(from, to, 0)
      4 => _ = array.sum(from, to)
      5 => _ = array.min(from, to)
      6 => _ = array.max(from, to)
      7 => _ = array.find_first(from, to, :below(2))
      8 => _ = array.find_last(from, to, :above(2))
      9 => _ = array.find_min(from, to)
      10 => _ = array.find_max(from, to)
      11 => _ = array.stretches(from, to, :below(2))
      12 => _ = array.tally(from, to, :above(2))
      13 => _ = array.add_with_cap(from, to, 1, 9)
      14 => _ = array.add_with_floor(from, to, -1, 0)
      else => _ = array.items(from, to)
    }
  }) fails tasks.StopReport { .. }
}
