// Worked examples of several kinds of call in a row.

import clamped { ClampedArray, Stretch, Tally }
import ./support/numbers { large, min_int }

fn stretch(from: Size, to: Size) -> Stretch { Stretch { from, to } }

test "a copy changes, and moves to 64 bits, without its original" {
  var original = ClampedArray([5, 1, 9, 3])
  original.add(1, 3, 10)
  var copied = copy original
  expect copied.cap(0, 4, 4) == 23
  copied.assign(0, 1, large)
  expect copied.items(0, 4) == [1099511627776, 4, 4, 3] and copied.total() == 1099511627787
  expect original.items(0, 4) == [5, 11, 19, 3] and original.total() == 38
}

test "amounts are exact when the last block has just one item" {
  var array = ClampedArray(List.filled_by(65, at => at))
  expect array.cap(60, 65, 61) == 6
  array.add(64, 65, -100)
  expect array.floor(0, 65, 0) == 39
  expect array.items(59, 65) == [59, 60, 61, 61, 61, 0] and array.total() == 2013
}

test "a move to 64 bits keeps the cap and the add before it" {
  var array = ClampedArray(List.filled_by(1025, at => at % 10))
  expect array.cap(0, 1025, 8) == 102
  array.add(1000, 1025, 5)
  array.assign(0, 1, large)
  expect array.total() == 1099511632399
  expect array.stretches(0, 1025, :above(8))
    == [stretch(0, 1), stretch(1004, 1010), stretch(1014, 1020), stretch(1024, 1025)]
  expect array.tally(0, 1025, :above(8)) == Tally { count: 14, amount: 1099511627809 }
}

test "a stretch runs on from an assignment into the latest add" {
  var array = ClampedArray(List.filled(2000, 50))
  array.assign(60, 1030, 10)
  array.add(1030, 1100, -45)
  expect array.stretches(0, 2000, :below(20)) == [stretch(60, 1100)]
  expect array.tally(0, 2000, :below(20)) == Tally { count: 1040, amount: 10750 }
  expect array.stretches(0, 2000, :below(10)) == [stretch(1030, 1100)]
  expect array.tally(0, 2000, :below(10)) == Tally { count: 70, amount: 350 }
}

test "a refusal names the item that would overflow, and leaves the items as they were" {
  var array = ClampedArray([-5, 0, 7])
  var words = ""
  _ = array.add_with_cap(0, 3, min_int, 0) catch refusal { words = "{refusal}" }
  expect words == "adding -9223372036854775808 to -5 would overflow"
  expect array.items(0, 3) == [-5, 0, 7]
}
