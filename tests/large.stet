// Runs the built package on large arrays. A cap that visited every item, or every section, would
// make the long runs here take hours instead of seconds.

import clamped { ClampedArray, Stretch, Tally, Threshold }
import random
import ./support/check { check }

// Each round flattens one more step of a staircase, so every cap reaches the second largest value.
fn wear_down_a_staircase(size: Int, ground: Int) {
  var array = ClampedArray(List.filled_by(size, i => ground + i))
  for step in 1..size / 4 {
    check(array.cap(0, size, ground + size - 1 - step) == step, "the amount removed")
    check(array.floor(0, size, ground + step) == step, "the amount supplied")
  }

  check(array.total() == ground * size + size * (size - 1) / 2, "the staircase's total")
}

// Half of the items are the largest, and they're spread through every block.
fn lower_a_comb(size: Int, ground: Int) {
  var array = ClampedArray(List.filled_by(size, i => ground + i % 2 * size))
  for step in 1..size / 4 {
    removed = array.cap(2, size - 2, ground + size - step)
    check(removed == size / 2 - 2, "the amount taken off the comb")
  }
}

// Eight million items of many values are all below the level. Returns how long the questions took.
fn ask_about_a_long_shortage(ground: Int) -> Duration {
  size = 10_000_000
  var array = ClampedArray(List.filled_by(size, at => ground + 1000 + at % 1000))
  array.add(1_000_000, 9_000_000, -1000)
  low = Threshold.below(ground + 1000)
  start = Clock.monotonic()
  for _ in 0..100_000 {
    check(array.find_first(0, size, low) == 1_000_000, "the first that's short")
    check(array.find_last(0, size, low) == 8_999_999, "the last that's short")
    check(array.stretches(0, size, low) == [Stretch { from: 1_000_000, to: 9_000_000 }], "the run")
    check(array.tally(0, size, low) == Tally { count: 8_000_000, amount: 4_004_000_000 }, "a tally")
    check(array.find_min(0, size) == 1_000_000 and array.find_max(0, size) == 999, "the extremes")
  }

  Clock.monotonic() - start
}

// Every block has items at the level or on its other side, but no cap or floor would visit them.
fn tally_a_sawtooth(size: Int, ground: Int) {
  array = ClampedArray(List.filled_by(size, at => ground + at % 4))
  for from in 0..size / 4 by 4 {
    teeth = (size - from) / 4
    (most, few) =
      (Tally { count: 3 * teeth, amount: 6 * teeth }, Tally { count: teeth, amount: teeth })
    check(array.tally(from, size, :above(ground)) == most, "all but the lowest")
    check(array.tally(from, size, :below(ground + 3)) == most, "all but the highest")
    check(array.tally(from, size, :above(ground + 2)) == few, "only the highest")
    check(array.tally(from, size, :below(ground + 1)) == few, "only the lowest")
  }
}

// A tenth of the tanks overflow, and they're spread through the array.
fn deliver_to_ten_million(ground: Int) {
  size = 10_000_000
  var tanks = ClampedArray(List.filled_by(size, at => ground + at % 1000))
  check(tanks.add_with_cap(0, size, 100, ground + 1000) == 49_500_000, "what spilled")
  check(tanks.total() == i128(ground) * size + 5_945_500_000, "the total after a delivery")
  check(tanks.min(0, size) == ground + 100, "the lowest after a delivery")
  check(tanks.max(0, size) == ground + 1000, "the highest after a delivery")
}

// Every other item is at the top of a word in one array, and at its bottom in the other. So each
// call has sums that don't fit.
fn press_on_the_ends(size: Int, bottom: Int, top: Int) {
  var high = ClampedArray(List.filled_by(size, at => at % 2 * top))
  var low = ClampedArray(List.filled_by(size, at => at % 2 * bottom))
  for _ in 0..size / 4 {
    check(high.add_with_cap(2, size - 2, 1, top) == size / 2 - 2, "what spilled at the top")
    check(low.add_with_floor(2, size - 2, -1, bottom) == size / 2 - 2, "what the bottom was given")
  }

  check(high.items(0, 4) == [0, top, size / 4, top], "the items at the top")
  check(low.items(0, 4) == [0, bottom, -size / 4, bottom], "the items at the bottom")
}

fn check_questions(array: ClampedArray, plain: [Int], from: Int, to: Int, threshold: Threshold) {
  var runs = List<Stretch>(), tally = Tally { count: 0, amount: 0 }, start = from
  for at in from..to {
    distance = match threshold {
      :below(level) => level - plain[at]
      :above(level) => plain[at] - level
    }

    if distance > 0 {
      tally.count += 1
      tally.amount += distance
    } else {
      if start < at { runs.push(Stretch { from: start, to: at }) }
      start = at + 1
    }
  }

  if start < to { runs.push(Stretch { from: start, to }) }
  check(array.find_first(from, to, threshold) == runs.first()?.from, "the first past a level")
  check(array.find_last(from, to, threshold) == runs.last().map(run => run.to - 1), "the last")
  check(array.stretches(from, to, threshold) == runs, "the stretches")
  check(array.tally(from, to, threshold) == tally, "how many, and how much")
}

// Checks random updates against a plain list.
fn agree_with_a_list(size: Int, updates: Int) {
  var rng = random.new(1)
  var plain = List.filled_by(size, _ => rng.between(-1_000_000, 1_000_000))
  var array = ClampedArray(plain)
  for turn in 0..updates {
    from = rng.below(size)
    to = rng.between(from, size)
    number = rng.between(0, 1_000_000)
    before = plain[from..to].sum()
    match turn % 3 {
      0 => {
        for edit item in plain[from..to] { item += number - 500_000 }
        array.add(from, to, number - 500_000)
      }
      1 => {
        for edit item in plain[from..to] { item = min(item, number) }
        check(array.cap(from, to, number) == before - plain[from..to].sum(), "a cap")
      }
      else => {
        for edit item in plain[from..to] { item = max(item, -number) }
        check(array.floor(from, to, -number) == plain[from..to].sum() - before, "a floor")
      }
    }
  }

  check(array.items(0, size) == plain, "the items at the end")
}

// Fills and drains tanks over ranges of every scale, and checks each kind of query on the way. The
// tests can't afford a tree this deep, and don't run its vector instructions.
fn agree_on_tanks(size: Int, empty: Int, jobs: Int, is_one_call: Bool) {
  full = empty + 5000
  var rng = random.new(2)
  var plain = List.filled_by(size, _ => rng.between(empty, full))
  var array = ClampedArray(plain)
  for _ in 0..jobs {
    length = rng.between(1, min(1 << rng.between(0, size.bit_width()), size))
    from = rng.between(0, size - length)
    to = from + length
    amount = rng.between(-1000, 1000)
    match rng.below(20) {
      0 => {
        plain[from..to].fill(empty + amount.abs())
        array.assign(from, to, empty + amount.abs())
      }
      1..=12 => {
        var moved = 0
        for edit item in plain[from..to] {
          kept = (item + amount).clamp(empty, full)
          moved += (item + amount - kept).abs()
          item = kept
        }

        reported = if is_one_call {
          if amount > 0 {
            array.add_with_cap(from, to, amount, full)
          } else {
            array.add_with_floor(from, to, amount, empty)
          }
        } else {
          array.add(from, to, amount)
          if amount > 0 { array.cap(from, to, full) } else { array.floor(from, to, empty) }
        }

        check(reported == moved, "what spilled or was supplied")
      }
      else => {
        check(array.sum(from, to) == plain[from..to].sum(), "a sum")
        check(array.min(from, to) == plain[from..to].min(), "a smallest item")
        check(array.max(from, to) == plain[from..to].max(), "a largest item")
        check(array.get(from) == plain[from], "one item")
        items = plain[from..to]
        check(
          array.find_min(from, to) == items.find_min_by(n => n).map(k => from + k),
          "the lowest",
        )
        check(
          array.find_max(from, to) == items.find_min_by(n => -n).map(k => from + k),
          "the highest",
        )
        check_questions(array, plain, from, to, :below(plain[from]))
        check_questions(array, plain, from, to, :above(plain[to - 1]))
      }
    }
  }

  check(array.items(0, size) == plain and array.total() == plain.sum(), "the tanks at the end")
}

fn main() {
  // The first are kept in 32 bits, and the second in 64.
  for ground in [0, 1 << 40] {
    wear_down_a_staircase(2_000_000, ground)
    lower_a_comb(2_000_000, ground)
    tally_a_sawtooth(2_000_000, ground)
    deliver_to_ten_million(ground)
    check(ask_about_a_long_shortage(ground) < 10s, "the time that the questions took")
  }

  press_on_the_ends(2_000_000, i32.min_value(), i32.max_value())
  press_on_the_ends(2_000_000, Int.min_value(), Int.max_value())
  agree_with_a_list(3_000_001, 60)

  // These stay in 32 bits, outgrow them on the way, and start out in 64.
  for empty in [0, Int(i32.max_value()) - 5990, -(1 << 40)] {
    agree_on_tanks(300_007, empty, 30_000, false)
  }

  // An add with a limit keeps tanks in 32 bits even at either end of them.
  for empty in [Int(i32.min_value()), Int(i32.max_value()) - 5000, -(1 << 40)] {
    agree_on_tanks(300_007, empty, 30_000, true)
  }
}
