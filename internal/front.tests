import random
import ./storage { is_wide }
import ../tests/draws { Values, draw_range }
import ../tests/support/numbers { max_i32, max_int, min_i32, min_int }

pub fn is_stored_wide(front: Front) -> Bool { is_wide(front.storage) }

fn no_room(smallest: Int, largest: Int) -> Outcome { :no_room(Bounds { smallest, largest }) }

test "an add widens only when an item of its range needs it" {
  var front = Front.new([min_i32, max_i32])
  expect front.add(0, 1, max_i32 - min_i32) is :made and not is_wide(front.storage)
  expect front.add(0, 2, max_int) == no_room(max_i32, max_i32) and not is_wide(front.storage)
  expect front.add(1, 2, 1) is :made and is_wide(front.storage)
  expect front.items(0, 2) == [max_i32, max_i32 + 1]
}

test "an add that has no room at this width can be left unmade" {
  var front = Front.new([min_i32, 5, max_i32])
  expect front.add_if_room(1, 3, each(1, max_int)) == no_room(5, max_i32)
  expect front.add_if_room(0, 2, max_i32 - 5) is :made
  expect front.items(0, 3) == [-6, max_i32, max_i32] and not is_wide(front.storage)
}

test "queries allow for a held add, however their ranges meet it" {
  var front = Front.new([3, 1, 4, 1, 5, 9])
  amount = each(-10, 2, 10)
  expect front.add(2, 4, amount) is :made
  items = [3, 1, 4 + amount, 1 + amount, 5, 9]
  for from in 0..items.size {
    expect front.get(from) == items[from]
    for to in from + 1..=items.size {
      extremes = front.exact_bounds(from, to)
      expect extremes.smallest == items[from..to].min()
        and extremes.largest == items[from..to].max()
      expect front.sum(from, to) == items[from..to].sum()
        and front.items(from, to) == items[from..to]
    }
  }
}

test "a cap leaves an add held only if it's inside its range and has nothing to do" {
  var front = Front.new(List.filled_by(200, i => i))
  expect front.add(0, 64, 10) is :made
  expect front.clamp(0, 64, 0, 73) == 0 and front.held.amount == 10
  (to, high) = each((64, 72), (75, 73))
  expect front.clamp(0, to, 0, high) == -1 and front.held == no_add
}

test "a refused add leaves the one before it held" {
  var front = Front.new([1, 2, max_int - 5])
  expect front.add(1, 3, 5) is :made
  before = copy front
  expect front.add(0, 3, 1) == no_room(1, max_int) and front.held == before.held
  expect front.add(0, 2, 1) is :made and front.items(0, 3) == [2, 8, max_int]
}

type Length = Int where 1 <= it <= 2500

fn needs_64_bits(items: [Int]) -> Bool { items.any(item => item < min_i32 or item > max_i32) }

// Each update takes an item of its range to one end of 32 bits, or now and then just past it.
test "items move to 64 bits at the first update that needs it, and no sooner" (
  size: Length,
  values: Values,
  seed: u64,
) {
  var rng = random.new(seed)
  var front = Front.new(List.filled_by(size, _ => Int(values.draw_word<i32>(edit rng))))
  for _ in 0..60 {
    (from, to) = draw_range(size, edit rng)
    if from == to { continue }
    extremes = front.exact_bounds(from, to)
    past = Int(rng.chance(0.05))
    (edge, nearest) = if rng.chance(0.5) {
      (max_i32 + past, extremes.largest)
    } else {
      (min_i32 - past, extremes.smallest)
    }

    match rng.below(5) {
      0 => _ = front.clamp(from, to, min_int, edge)
      1 => _ = front.clamp(from, to, edge, max_int)
      2 => _ = front.clamp(from, to, edge, edge)
      else => expect front.add(from, to, edge - nearest) is :made
    }

    expect is_wide(front.storage) == needs_64_bits(front.items(0, size))
    if is_wide(front.storage) { return }
  }
}
