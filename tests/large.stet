// Runs the built package on large arrays. A cap that visited every item, or every section, would
// make the long runs here take hours instead of seconds.

import clamped { ClampedArray }
import random

fn check(is_right: Bool, what: Str) {
  if not is_right { panic("wrong: {what}") }
}

// Each round flattens one more step of a staircase, so every cap reaches the second largest value.
fn wear_down_a_staircase(size: Int, ground: Int) {
  var array = ClampedArray(List.filled_by(size, i => ground + i))
  for step in 1..size / 4 {
    check(array.cap(0, size, ground + size - 1 - step) == step, "the amount removed")
    check(array.floor(0, size, ground + step) == step, "the amount supplied")
  }

  check(array.total() == ground * size + size * (size - 1) / 2, "the staircase's total")
}

// Half of the items are the largest, and they're spread through every block.
fn lower_a_comb(size: Int, ground: Int) {
  var array = ClampedArray(List.filled_by(size, i => ground + i % 2 * size))
  for step in 1..size / 4 {
    removed = array.cap(2, size - 2, ground + size - step)
    check(removed == size / 2 - 2, "the amount taken off the comb")
  }
}

// Checks random updates against a plain list.
fn agree_with_a_list(size: Int, updates: Int) {
  var rng = random.new(1)
  var plain = List.filled_by(size, _ => rng.between(-1_000_000, 1_000_000))
  var array = ClampedArray(plain)
  for turn in 0..updates {
    from = rng.below(size)
    to = rng.between(from, size)
    number = rng.between(0, 1_000_000)
    before = plain[from..to].sum()
    match turn % 3 {
      0 => {
        for edit item in plain[from..to] { item += number - 500_000 }
        array.add(from, to, number - 500_000)
      }
      1 => {
        for edit item in plain[from..to] { item = min(item, number) }
        check(array.cap(from, to, number) == before - plain[from..to].sum(), "a cap")
      }
      else => {
        for edit item in plain[from..to] { item = max(item, -number) }
        check(array.floor(from, to, -number) == plain[from..to].sum() - before, "a floor")
      }
    }
  }

  check(array.items(0, size) == plain, "the items at the end")
}

// Fills and drains tanks over ranges of every scale, and checks each kind of query on the way. The
// tests can't afford a tree this deep, and don't run its vector instructions.
fn agree_on_tanks(size: Int, empty: Int, jobs: Int) {
  full = empty + 5000
  var rng = random.new(2)
  var plain = List.filled_by(size, _ => rng.between(empty, full))
  var array = ClampedArray(plain)
  for _ in 0..jobs {
    length = rng.between(1, min(1 << rng.between(0, size.bit_width()), size))
    from = rng.between(0, size - length)
    to = from + length
    amount = rng.between(-1000, 1000)
    match rng.below(20) {
      0 => {
        plain[from..to].fill(empty + amount.abs())
        array.assign(from, to, empty + amount.abs())
      }
      1..=12 => {
        var moved = 0
        for edit item in plain[from..to] {
          kept = (item + amount).clamp(empty, full)
          moved += (item + amount - kept).abs()
          item = kept
        }

        array.add(from, to, amount)
        reported = if amount > 0 { array.cap(from, to, full) } else { array.floor(from, to, empty) }
        check(reported == moved, "what spilled or was supplied")
      }
      else => {
        check(array.sum(from, to) == plain[from..to].sum(), "a sum")
        check(array.min(from, to) == plain[from..to].min(), "a smallest item")
        check(array.max(from, to) == plain[from..to].max(), "a largest item")
        check(array.get(from) == plain[from], "one item")
      }
    }
  }

  check(array.items(0, size) == plain and array.total() == plain.sum(), "the tanks at the end")
}

fn main() {
  // The first are kept in 32 bits, and the second in 64.
  for ground in [0, 1 << 40] {
    wear_down_a_staircase(2_000_000, ground)
    lower_a_comb(2_000_000, ground)
  }

  agree_with_a_list(3_000_001, 60)

  // These stay in 32 bits, outgrow them on the way, and start out in 64.
  for empty in [0, Int(i32.max_value()) - 5990, -(1 << 40)] {
    agree_on_tanks(300_007, empty, 30_000)
  }
}
