// Runs the built package on millions of items. The other tests can't afford trees this deep, and
// don't run the vector instructions.
//
// The first cases are long runs whose answers are known. They'd take hours instead of seconds if a
// cap, a floor, an add with a limit or a question visited every item, or every section. The last
// two compare random jobs with a plain list.

import clamped { ClampedArray, Stretch, Tally, Threshold }
import random
import ./support/check { check }
import ./support/mirror { Mirror, Update }
import ./support/numbers { large, max_i32, max_int, min_i32, min_int }

// Each round flattens one more step of a staircase, so every cap reaches the second largest value.
fn wear_down_a_staircase(size: Int, ground: Int) {
  var array = ClampedArray(List.filled_by(size, i => ground + i))
  for step in 1..size / 4 {
    check(array.cap(0, size, ground + size - 1 - step) == step, "the amount removed")
    check(array.floor(0, size, ground + step) == step, "the amount supplied")
  }

  check(array.total() == ground * size + size * (size - 1) / 2, "the staircase's total")
}

// Half of the items are the largest, and they're spread through every block.
fn lower_a_comb(size: Int, ground: Int) {
  var array = ClampedArray(List.filled_by(size, i => ground + i % 2 * size))
  for step in 1..size / 4 {
    removed = array.cap(2, size - 2, ground + size - step)
    check(removed == size / 2 - 2, "the amount taken off the comb")
  }
}

// Eight million items of many values are all below the level. Returns how long the questions took.
fn ask_about_a_long_shortage(ground: Int) -> Duration {
  size = 10_000_000
  var array = ClampedArray(List.filled_by(size, at => ground + 1000 + at % 1000))
  array.add(1_000_000, 9_000_000, -1000)
  low = Threshold.below(ground + 1000)
  start = Clock.monotonic()
  for _ in 0..100_000 {
    check(array.find_first(0, size, low) == 1_000_000, "the first that's short")
    check(array.find_last(0, size, low) == 8_999_999, "the last that's short")
    check(array.stretches(0, size, low) == [Stretch { from: 1_000_000, to: 9_000_000 }], "the run")
    check(array.tally(0, size, low) == Tally { count: 8_000_000, amount: 4_004_000_000 }, "a tally")
    check(array.find_min(0, size) == 1_000_000 and array.find_max(0, size) == 999, "the extremes")
  }

  Clock.monotonic() - start
}

// Every block has items at the level or on its other side, but no cap or floor would visit them.
fn tally_a_sawtooth(size: Int, ground: Int) {
  array = ClampedArray(List.filled_by(size, at => ground + at % 4))
  for from in 0..size / 4 by 4 {
    teeth = (size - from) / 4
    (most, few) =
      (Tally { count: 3 * teeth, amount: 6 * teeth }, Tally { count: teeth, amount: teeth })
    check(array.tally(from, size, :above(ground)) == most, "all but the lowest")
    check(array.tally(from, size, :below(ground + 3)) == most, "all but the highest")
    check(array.tally(from, size, :above(ground + 2)) == few, "only the highest")
    check(array.tally(from, size, :below(ground + 1)) == few, "only the lowest")
  }
}

// A tenth of the tanks overflow, and they're spread through the array.
fn deliver_to_ten_million(ground: Int) {
  size = 10_000_000
  var tanks = ClampedArray(List.filled_by(size, at => ground + at % 1000))
  check(tanks.add_with_cap(0, size, 100, ground + 1000) == 49_500_000, "what spilled")
  check(tanks.total() == i128(ground) * size + 5_945_500_000, "the total after a delivery")
  check(tanks.min(0, size) == ground + 100, "the lowest after a delivery")
  check(tanks.max(0, size) == ground + 1000, "the highest after a delivery")
}

// Every other item is at the top of a word in one array, and at its bottom in the other. So each
// call has sums that don't fit.
fn press_on_the_ends(size: Int, lowest: Int, highest: Int) {
  var high = ClampedArray(List.filled_by(size, at => at % 2 * highest))
  var low = ClampedArray(List.filled_by(size, at => at % 2 * lowest))
  for _ in 0..size / 4 {
    check(high.add_with_cap(2, size - 2, 1, highest) == size / 2 - 2, "what spilled at the top")
    check(low.add_with_floor(2, size - 2, -1, lowest) == size / 2 - 2, "what the bottom was given")
  }

  check(high.items(0, 4) == [0, highest, size / 4, highest], "the items at the top")
  check(low.items(0, 4) == [0, lowest, -size / 4, lowest], "the items at the bottom")
}

// Takes turns at adding, capping and flooring long ranges of widely spread items, so that each cap
// or floor goes into a great many sections.
fn agree_on_long_ranges(size: Int, updates: Int) {
  var rng = random.new(1)
  var mirror = Mirror(List.filled_by(size, _ => rng.between(-1_000_000, 1_000_000)))
  for turn in 0..updates {
    from = rng.below(size)
    to = rng.between(from, size)
    number = rng.between(0, 1_000_000)
    turns: [Update; 3] = [:add(number - 500_000), :cap(number), :floor(-number)]
    mirror.update(from, to, turns[turn % 3])
  }

  mirror.check_all_items()
}

// How a tank is filled or drained: by an add and then a cap or a floor, or by an add with a limit.
type Way = two_calls | one_call

fn Way.updates(self, amount: Int, empty: Int, full: Int) -> List<Update> {
  match self {
    :two_calls => [:add(amount), if amount > 0 { :cap(full) } else { :floor(empty) }]
    :one_call => [
      if amount > 0 { :add_with_cap(amount, full) } else { :add_with_floor(amount, empty) },
    ]
  }
}

// Fills and drains tanks over ranges of every scale, and checks each kind of query on the way.
fn agree_on_tanks(size: Int, empty: Int, jobs: Int, way: Way) {
  full = empty + 5000
  var rng = random.new(2)
  var tanks = Mirror(List.filled_by(size, _ => rng.between(empty, full)))
  for _ in 0..jobs {
    length = rng.between(1, min(1 << rng.between(0, size.bit_width()), size))
    from = rng.between(0, size - length)
    to = from + length
    amount = rng.between(-1000, 1000)
    match rng.below(20) {
      0 => tanks.update(from, to, :assign(empty + amount.abs()))
      1..=12 => for update in way.updates(amount, empty, full) { tanks.update(from, to, update) }
      else => tanks.check_queries(from, to)
    }
  }

  tanks.check_all_items()
}

fn main() {
  // The first are kept in 32 bits, and the second in 64.
  for ground in [0, large] {
    wear_down_a_staircase(2_000_000, ground)
    lower_a_comb(2_000_000, ground)
    tally_a_sawtooth(2_000_000, ground)
    deliver_to_ten_million(ground)
    check(ask_about_a_long_shortage(ground) < 10s, "the time that the questions took")
  }

  press_on_the_ends(2_000_000, min_i32, max_i32)
  press_on_the_ends(2_000_000, min_int, max_int)
  agree_on_long_ranges(3_000_001, 60)

  // These stay in 32 bits, outgrow them on the way, and start out in 64.
  for empty in [0, max_i32 - 5990, -large] { agree_on_tanks(300_007, empty, 30_000, :two_calls) }

  // An add with a limit keeps tanks in 32 bits even at either end of them.
  for empty in [min_i32, max_i32 - 5000, -large] {
    agree_on_tanks(300_007, empty, 30_000, :one_call)
  }
}
