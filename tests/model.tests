// Compares the package with a plain list whose items are changed one at a time.

import clamped { ClampedArray, Overflow, Stretch, Threshold }
import random
import ./draws { Values, draw_range }

type Update = add | assign | cap | floor | add_with_cap | add_with_floor

// What an update makes of one item, in numbers that are wide enough not to overflow.
fn Update.of_item(self, item: i128, number: i128, limit: i128) -> i128 {
  match self {
    :add => item + number
    :assign => number
    :cap => if item > number { number } else { item }
    :floor => if item < number { number } else { item }
    :add_with_cap => if limit < item + number { limit } else { item + number }
    :add_with_floor => if limit > item + number { limit } else { item + number }
  }
}

fn total(items: [Int]) -> i128 {
  var sum: i128 = 0
  for item in items { sum += item }
  sum
}

// Makes one update in both, and checks what it returns. Only an add with a limit uses `limit`.
fn update_both(
  edit array: ClampedArray,
  edit model: List<Int>,
  update: Update,
  from: Int,
  to: Int,
  number: Int,
  limit: Int,
) {
  changed = model[from..to].map(item => update.of_item(item, number, limit))
  if changed.any(item => item < Int.min_value() or item > Int.max_value()) {
    match update {
      :add => expect array.add(from, to, number) fails Overflow { .. }
      :add_with_cap => expect array.add_with_cap(from, to, number, limit) fails Overflow { .. }
      :add_with_floor => expect array.add_with_floor(from, to, number, limit) fails Overflow { .. }
      else => panic("only an add can overflow")
    }

    return
  }

  before = total(model)
  sums = model[from..to].map(item => i128(item) + number)
  for offset, item in changed { model[from + offset] = Int(item) }
  match update {
    :add => array.add(from, to, number)
    :assign => array.assign(from, to, number)
    :cap => expect array.cap(from, to, number) == before - total(model)
    :floor => expect array.floor(from, to, number) == total(model) - before
    :add_with_cap => expect array.add_with_cap(from, to, number, limit)
      == sums.sum(sum => distance_past(:above(limit), sum))
    :add_with_floor => expect array.add_with_floor(from, to, number, limit)
      == sums.sum(sum => distance_past(:below(limit), sum))
  }
}

fn expect_same(array: ClampedArray, model: [Int], from: Int, to: Int) {
  expect array.items(from, to) == model[from..to]
  expect array.sum(from, to) == total(model[from..to])
  expect array.min(from, to) == model[from..to].min()
  expect array.max(from, to) == model[from..to].max()
  expect array.get(from) == model.get(from)
  expect array.find_min(from, to) == position_of(model, from, model[from..to].min())
  expect array.find_max(from, to) == position_of(model, from, model[from..to].max())
}

fn position_of(model: [Int], from: Int, value: Int?) -> Int? {
  from + try model[from..].find(try value)
}

// How far an item is past a threshold, or 0 if it isn't.
fn distance_past(threshold: Threshold, item: i128) -> i128 {
  match threshold {
    :below(level) => if item < level { level - item } else { 0 }
    :above(level) => if item > level { item - level } else { 0 }
  }
}

fn expect_same_answers(
  array: ClampedArray,
  model: [Int],
  from: Int,
  to: Int,
  threshold: Threshold,
) {
  var positions = List<Int>()
  for at in from..to {
    if distance_past(threshold, model[at]) > 0 { positions.push(at) }
  }

  expect array.find_first(from, to, threshold) == positions.first()
  expect array.find_last(from, to, threshold) == positions.last()

  starts = positions.filter(at => at == from or distance_past(threshold, model[at - 1]) == 0)
  lasts = positions.filter(at => at == to - 1 or distance_past(threshold, model[at + 1]) == 0)
  expect array.stretches(from, to, threshold)
    == List.filled_by(starts.size, k => Stretch { from: starts[k], to: lasts[k] + 1 })

  tally = array.tally(from, to, threshold)
  expect tally.count == positions.size
  expect tally.amount == model[from..to].sum(item => distance_past(threshold, item))

  var changed = copy array
  expect tally.amount == match threshold {
    :below(level) => changed.floor(from, to, level)
    :above(level) => changed.cap(from, to, level)
  }
}

fn draw(values: Values, is_narrow: Bool, edit rng: random.Rng) -> Int {
  if is_narrow { values.draw_word<i32>(edit rng) } else { values.draw_word<Int>(edit rng) }
}

// A limit that's drawn blindly soon flattens the array, so most are at or beside the largest or the
// second largest value in their range, or for a floor the smallest.
fn draw_number(update: Update, items: [Int], blind: Int, edit rng: random.Rng) -> Int {
  if update is not :cap | :floor or items.is_empty() or rng.chance(0.2) { return blind }

  var distinct = items.sorted()
  distinct.dedup()
  if update is :cap { distinct.reverse() }
  near = distinct[rng.below(min(2, distinct.size))]
  near.checked_add(rng.between(-1, 1)) else near
}

// The limit for an add is drawn as a cap's or a floor's would be after it. A sum that's outside an
// Int is left out.
fn draw_limit(update: Update, items: [Int], amount: Int, blind: Int, edit rng: random.Rng) -> Int {
  sums = items.filter_map(item => item.checked_add(amount))
  match update {
    :add_with_cap => draw_number(:cap, sums, blind, edit rng)
    :add_with_floor => draw_number(:floor, sums, blind, edit rng)
    else => blind
  }
}

// Most levels are at or beside an item of the range, and often one of its extremes.
fn draw_level(items: [Int], values: Values, edit rng: random.Rng) -> Int {
  blind = draw(values, rng.chance(0.5), edit rng)
  near = match rng.below(4) {
    0 => items.min() else blind
    1 => items.max() else blind
    2 => rng.choice(items) else blind
    else => blind
  }

  near.checked_add(rng.between(-1, 1)) else near
}

fn run(size: Size, values: Values, seed: u64) {
  var rng = random.new(seed), level_rng = random.new(~seed)

  // Half of the arrays start out in 32 bits, and stay near their ends until an update leaves them.
  var narrow_turns = if rng.chance(0.5) { rng.below(120) } else { -1 }
  var model = List.filled_by(size, _ => draw(values, narrow_turns >= 0, edit rng))
  var array = ClampedArray(model)
  var from = 0, to = size
  for _ in 0..90 {
    // A range is often used again, as it is by a caller who adds and then caps.
    if rng.chance(0.7) { (from, to) = draw_range(size, edit rng) }
    update = Update.all[rng.below(Update.all.size)]
    number =
      draw_number(update, model[from..to], draw(values, narrow_turns > 0, edit rng), edit rng)
    blind = draw(values, narrow_turns > 0, edit rng)
    limit = draw_limit(update, model[from..to], number, blind, edit rng)
    narrow_turns -= 1
    update_both(edit array, edit model, update, from, to, number, limit)

    expect array.total() == total(model)
    expect_same(array, model, 0, size)
    (start, end) = draw_range(size, edit rng)
    expect_same(array, model, start, end)
    level = draw_level(model[start..end], values, edit level_rng)
    expect_same_answers(array, model, start, end, :below(level))
    expect_same_answers(array, model, start, end, :above(level))
  }
}

type Length = Int where 0 <= it <= 2500

test "every result equals changing the items one at a time" (
  size: Length,
  values: Values,
  seed: u64,
) {
  run(size, values, seed)
}

test "it agrees with the list at sizes on each side of a block's end" {
  run(each(0, 1, 2, 31, 32, 33, 63, 64, 65, 255, 256, 257, 1025), each(Values.all), 1)
}

test "it agrees with the list at sizes on each side of a node's end" {
  set_time_limit(120s)
  run(each(1023, 1024, 16_384, 16_385, 33_000), each(Values.all), 1)
}
