// Runs the built package on large arrays. A cap that visited every item, or every section, would
// make the long runs here take hours instead of seconds.

import clamped { ClampedArray }
import random

fn check(is_right: Bool, what: Str) {
  if not is_right { panic("wrong: {what}") }
}

// Each round flattens one more step of a staircase, so every cap reaches the second largest value.
fn wear_down_a_staircase(size: Int) {
  var array = ClampedArray(List.filled_by(size, i => i))
  for step in 1..size / 4 {
    check(array.cap(0, size, size - 1 - step) == step, "the amount removed")
    check(array.floor(0, size, step) == step, "the amount supplied")
  }

  check(array.total() == size * (size - 1) / 2, "the staircase's total")
}

// Half of the items are the largest, and they're spread through every block.
fn lower_a_comb(size: Int) {
  var array = ClampedArray(List.filled_by(size, i => i % 2 * size))
  for step in 1..size / 4 {
    check(array.cap(2, size - 2, size - step) == size / 2 - 2, "the amount taken off the comb")
  }
}

// Checks random updates against a plain list.
fn agree_with_a_list(size: Int, updates: Int) {
  var rng = random.new(1)
  var plain = List.filled_by(size, _ => rng.between(-1_000_000, 1_000_000))
  var array = ClampedArray(plain)
  for turn in 0..updates {
    from = rng.below(size)
    to = rng.between(from, size)
    number = rng.between(0, 1_000_000)
    before = plain[from..to].sum()
    match turn % 3 {
      0 => {
        for edit item in plain[from..to] { item += number - 500_000 }
        array.add(from, to, number - 500_000)
      }
      1 => {
        for edit item in plain[from..to] { item = min(item, number) }
        check(array.cap(from, to, number) == before - plain[from..to].sum(), "a cap")
      }
      else => {
        for edit item in plain[from..to] { item = max(item, -number) }
        check(array.floor(from, to, -number) == plain[from..to].sum() - before, "a floor")
      }
    }
  }

  check(array.items(0, size) == plain, "the items at the end")
}

fn main() {
  wear_down_a_staircase(2_000_000)
  lower_a_comb(2_000_000)
  agree_with_a_list(3_000_001, 60)
}
