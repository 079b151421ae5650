const top = Int(i32.max_value())
const bottom = Int(i32.min_value())

pub fn is_wide(storage: Storage) -> Bool { storage is :wide(_) }

test "items start out narrow if all of them fit" {
  expect Storage.new([bottom, 0, top]) is :narrow(_)
  expect Storage.new([0, each(bottom - 1, top + 1)]) is :wide(_)
}

test "a limit widens only when it becomes an item" {
  var storage = Storage.new([bottom, top])
  expect storage.clamp(0, 2, bottom - 1, top + 1) == 0 and storage is :narrow(_)
  limit = each(bottom - 1, top + 1)
  expect storage.clamp(1, 2, limit, limit) == limit - top and storage is :wide(_)
  expect storage.items(0, 2) == [bottom, limit]
}
