import sim
import tasks
import ./internal/front { is_stored_wide }
import ./tests/support/numbers { max_i32, max_int, min_i32, min_int }

test "a range leaves out its end" {
  array = ClampedArray([4, -2, 9, 1])
  expect array.size() == 4
  expect array.sum(1, 3) == 7 and array.min(1, 3) == -2 and array.max(0, 2) == 4
}

test "an empty range has a sum of 0, and no extremes" {
  array = ClampedArray(each([], [5]))
  end = array.size()
  expect array.sum(end, end) == 0 and array.min(end, end) is none and array.max(end, end) is none
}

test "a sum is exact when it doesn't fit in an Int" {
  extreme = each(min_int, max_int)
  array = ClampedArray(List.filled(1000, extreme))
  expect array.sum(1, 1000) == i128(extreme) * 999
}

test "every range of a few blocks has the right sum and extremes" {
  items = List.filled_by(100, i => i * 37 % 101 - 50)
  array = ClampedArray(items)
  for from in 0..=items.size {
    for to in from..=items.size {
      expect array.sum(from, to) == items[from..to].sum()
      expect array.min(from, to) == items[from..to].min()
      expect array.max(from, to) == items[from..to].max()
    }
  }
}

test "adds and assignments overlap" {
  var array = ClampedArray(List.filled(200, 1))
  array.add(0, 150, 10)
  array.assign(100, 200, -3)
  array.add(50, 120, 2)
  expect array.sum(0, 200) == 50 * 11 + 50 * 13 - 20 - 80 * 3
  expect array.max(0, 200) == 13 and array.min(0, 120) == -1
}

test "an add is refused only if an item in its range would overflow" {
  var array = ClampedArray([max_int - 1, 0, min_int + 1])
  expect array.add(0, 3, 2) fails Overflow { item: max_int - 1, amount: 2 }
  expect array.add(0, 3, -2) fails Overflow { item: min_int + 1, amount: -2 }
  expect array.sum(0, 3) == -1

  array.add(0, 3, 1)
  array.add(1, 3, max_int - 1)
  expect array.min(0, 2) == max_int and array.sum(2, 3) == 0
  expect array.add(1, 1, max_int) succeeds
}

expect "{Overflow { item: 7, amount: 9 }}" == "adding 9 to 7 would overflow"

test "adds that haven't been passed down can come to more than an Int holds" {
  var array = ClampedArray(List.filled_by(200, i => min_int + i % 2))
  array.add(0, 200, max_int)
  array.add(0, 200, max_int)
  expect array.min(3, 150) == max_int - 1 and array.max(3, 150) == max_int
  array.add(4, 5, 1)
  expect array.min(3, 6) == max_int
}

test "items are read back one at a time or by range" {
  var array = ClampedArray([4, -2, 9])
  array.add(0, 3, 1)
  expect array.get(0) == 5 and array.get(2) == 10
  expect array.get(each(-1, 3, max_int)) is none
  expect array.items(1, 3) == [-1, 10] and array.items(3, 3).is_empty()
}

test "a cap reports what it removed, and a floor what it supplied" {
  var tanks = ClampedArray([95, 40, 100, 70, 5])
  tanks.add(0, 4, 10)
  expect tanks.cap(0, 5, 100) == 15
  expect tanks.floor(1, 4, 60) == 10
  expect tanks.items(0, 5) == [100, 60, 100, 80, 5] and tanks.total() == 345
  expect tanks.cap(0, 5, 100) == 0 and tanks.floor(0, 5, 5) == 0 and tanks.cap(2, 2, 0) == 0
}

test "a reported amount is exact when it doesn't fit in an Int" {
  var array = ClampedArray(List.filled(100, max_int))
  width = i128(max_int) - min_int
  expect array.cap(0, 100, min_int) == width * 100
  expect array.floor(1, 100, max_int) == width * 99
}

test "a cap makes room for an add that would have overflowed" {
  var array = ClampedArray(List.filled_by(200, i => if i % 50 == 0 { max_int } else { 0 }))
  expect array.add(0, 200, max_int - 5) fails Overflow { .. }
  _ = array.cap(0, 200, 5)
  array.add(0, 200, max_int - 5)
  expect array.items(49, 52) == [max_int - 5, max_int, max_int - 5]
  expect array.cap(50, 51, 0) == max_int
}

test "adds and caps can alternate at the limit for as long as they like" {
  var array = ClampedArray(List.filled(200, 0))
  for _ in 0..1000 {
    array.add(0, 200, max_int)
    expect array.cap(0, 200, 0) == i128(max_int) * 200
  }

  expect array.get(77) == 0
}

test "an add with a cap moves the items to 64 bits only if what it leaves needs them" {
  var array = ClampedArray([min_i32, 0, max_i32 - 1])
  expect array.add_with_cap(0, 3, 10, max_i32) == 9
    and array.items(0, 3) == [min_i32 + 10, 10, max_i32]
  expect array.add_with_cap(0, 2, 1 << 40, 7) == (1 << 41) + min_i32 + 6
  expect array.add_with_cap(1, 3, 1, min_i32) == 9 + max_i32 - 2 * min_i32
  expect array.items(0, 3) == [7, min_i32, min_i32] and not is_stored_wide(array.front)

  (amount, limit) = each((max_i32, max_i32 + 1), (-1, 7), (1, min_i32 - 1), (1 << 40, min_i32 - 1))
  _ = array.add_with_cap(0, 3, amount, limit)
  expect is_stored_wide(array.front)
}

test "an add with a floor moves the items to 64 bits only if what it leaves needs them" {
  var array = ClampedArray([max_i32, 0, min_i32 + 1])
  expect array.add_with_floor(0, 3, -10, min_i32) == 9
  expect array.items(0, 3) == [max_i32 - 10, -10, min_i32]
  expect array.add_with_floor(0, 2, -(1 << 40), 7) == (1 << 41) - max_i32 + 34
  expect array.add_with_floor(1, 3, -1, max_i32) == 2 * max_i32 - min_i32 - 5
  expect array.items(0, 3) == [7, max_i32, max_i32] and not is_stored_wide(array.front)

  (amount, limit) =
    each((-(1 << 40), min_i32 - 1), (1, 7), (-1, max_i32 + 1), (-(1 << 40), max_i32 + 1))
  _ = array.add_with_floor(0, 3, amount, limit)
  expect is_stored_wide(array.front)
}

// Each call that takes a range.
type RangeCall =
  | add
  | assign
  | cap
  | floor
  | sum
  | min
  | max
  | find_first
  | find_last
  | find_min
  | find_max
  | stretches
  | tally
  | add_with_cap
  | add_with_floor
  | items

fn RangeCall.make(self, edit array: ClampedArray, from: Int, to: Int) {
  match self {
    :add => array.add(from, to, 1)
    :assign => array.assign(from, to, 1)
    :cap => _ = array.cap(from, to, 9)
    :floor => _ = array.floor(from, to, 0)
    :sum => _ = array.sum(from, to)
    :min => _ = array.min(from, to)
    :max => _ = array.max(from, to)
    :find_first => _ = array.find_first(from, to, :below(2))
    :find_last => _ = array.find_last(from, to, :above(2))
    :find_min => _ = array.find_min(from, to)
    :find_max => _ = array.find_max(from, to)
    :stretches => _ = array.stretches(from, to, :below(2))
    :tally => _ = array.tally(from, to, :above(2))
    :add_with_cap => _ = array.add_with_cap(from, to, 1, 9)
    :add_with_floor => _ = array.add_with_floor(from, to, -1, 0)
    :items => _ = array.items(from, to)
  }
}

test "a range that isn't inside the array is a panic, and never a quiet answer" {
  sim.allow_panics(1)
  (from, to) = each((-1, 2), (2, 1), (0, 4), (4, 4))
  call = each(RangeCall.all)
  expect tasks.isolated(() => {
    var array = ClampedArray([1, 2, 3])
    call.make(edit array, from, to)
  }) fails tasks.StopReport { .. }
}
