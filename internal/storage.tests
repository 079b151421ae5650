const top = Int(i32.max_value())
const bottom = Int(i32.min_value())

test "items start out narrow if all of them fit" {
  expect Storage.new([bottom, 0, top]) is :narrow(_)
  expect Storage.new([0, each(bottom - 1, top + 1)]) is :wide(_)
}

test "an add widens only when an item of its range needs it" {
  var storage = Storage.new([bottom, top])
  expect storage.add(0, 1, top - bottom) is none and storage is :narrow(_)
  expect storage.add(0, 2, Int.max_value()) == top and storage is :narrow(_)
  expect storage.add(1, 2, 1) is none and storage is :wide(_)
  expect storage.items(0, 2) == [top, top + 1]
}

test "a limit widens only when it becomes an item" {
  var storage = Storage.new([bottom, top])
  expect storage.clamp(0, 2, bottom - 1, top + 1) == 0 and storage is :narrow(_)
  limit = each(bottom - 1, top + 1)
  expect storage.clamp(1, 2, limit, limit) == limit - top and storage is :wide(_)
  expect storage.items(0, 2) == [bottom, limit]
}
