import ../tests/support/numbers { max_i32, min_i32 }

pub fn is_wide(storage: Storage) -> Bool { storage is :wide(_) }

test "items start out narrow if all of them fit" {
  expect Storage.new([min_i32, 0, max_i32]) is :narrow(_)
  expect Storage.new([0, each(min_i32 - 1, max_i32 + 1)]) is :wide(_)
}

test "a limit widens only when it becomes an item" {
  var storage = Storage.new([min_i32, max_i32])
  expect storage.clamp(0, 2, min_i32 - 1, max_i32 + 1) == 0 and storage is :narrow(_)
  limit = each(min_i32 - 1, max_i32 + 1)
  expect storage.clamp(1, 2, limit, limit) == limit - max_i32 and storage is :wide(_)
  expect storage.items(0, 2) == [min_i32, limit]
}
