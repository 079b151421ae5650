// An array beside a plain list that's changed one item at a time, for the programs that test/
// builds. The items and amounts must be small enough that no sum overflows an Int.

import clamped { ClampedArray, Stretch, Tally, Threshold }
import ./check { check }

pub type Update =
  | add(Int)
  | assign(Int)
  | cap(Int)
  | floor(Int)
  // These hold the amount, and then the limit.
  | add_with_cap(Int, Int)
  | add_with_floor(Int, Int)

// What an update makes of one item, and how much of it that removes or supplies.
fn Update.of_item(self, item: Int) -> (Int, Int) {
  match self {
    :add(amount) => (item + amount, 0)
    :assign(value) => (value, 0)
    :cap(limit) => capped(item, limit)
    :floor(limit) => floored(item, limit)
    :add_with_cap(amount, limit) => capped(item + amount, limit)
    :add_with_floor(amount, limit) => floored(item + amount, limit)
  }
}

fn capped(item: Int, limit: Int) -> (Int, Int) { (min(item, limit), max(item - limit, 0)) }

fn floored(item: Int, limit: Int) -> (Int, Int) { (max(item, limit), max(limit - item, 0)) }

// Makes an update in the array, and returns the amount that it reports, if any, or else 0.
fn Update.make(self, edit array: ClampedArray, from: Int, to: Int) -> i128 {
  match self {
    :add(amount) => array.add(from, to, amount)
    :assign(value) => array.assign(from, to, value)
    :cap(limit) => return array.cap(from, to, limit)
    :floor(limit) => return array.floor(from, to, limit)
    :add_with_cap(amount, limit) => return array.add_with_cap(from, to, amount, limit)
    :add_with_floor(amount, limit) => return array.add_with_floor(from, to, amount, limit)
  }

  0
}

pub type Mirror { array: ClampedArray, plain: List<Int> }

pub fn Mirror.new(take items: List<Int>) -> Mirror {
  Mirror { array: ClampedArray(items), plain: items }
}

// Makes an update in both, and checks the amount that the array reports.
pub fn Mirror.update(edit self, from: Int, to: Int, update: Update) {
  var expected = 0
  for edit item in @plain[from..to] {
    (changed, difference) = update.of_item(item)
    item = changed
    expected += difference
  }

  check(update.make(edit @array, from, to) == expected, "what was removed or supplied")
}

// Checks each kind of query on a range that isn't empty.
pub fn Mirror.check_queries(self, from: Int, to: Int) {
  items = @plain[from..to]
  check(@array.sum(from, to) == items.sum(), "a sum")
  check(@array.min(from, to) == items.min(), "a smallest item")
  check(@array.max(from, to) == items.max(), "a largest item")
  check(@array.get(from) == @plain[from], "one item")
  check(@array.find_min(from, to) == items.find_min_by(n => n).map(k => from + k), "the lowest")
  check(@array.find_max(from, to) == items.find_min_by(n => -n).map(k => from + k), "the highest")
  @check_threshold(from, to, :below(@plain[from]))
  @check_threshold(from, to, :above(@plain[to - 1]))
}

fn Mirror.check_threshold(self, from: Int, to: Int, threshold: Threshold) {
  var runs = List<Stretch>(), tally = Tally { count: 0, amount: 0 }, start = from
  for at in from..to {
    distance = match threshold {
      :below(level) => level - @plain[at]
      :above(level) => @plain[at] - level
    }

    if distance > 0 {
      tally.count += 1
      tally.amount += distance
    } else {
      if start < at { runs.push(Stretch { from: start, to: at }) }
      start = at + 1
    }
  }

  if start < to { runs.push(Stretch { from: start, to }) }
  check(@array.find_first(from, to, threshold) == runs.first()?.from, "the first past a level")
  check(@array.find_last(from, to, threshold) == runs.last().map(run => run.to - 1), "the last")
  check(@array.stretches(from, to, threshold) == runs, "the stretches")
  check(@array.tally(from, to, threshold) == tally, "how many, and how much")
}

pub fn Mirror.check_all_items(self) {
  check(@array.items(0, @plain.size) == @plain, "the items")
  check(@array.total() == @plain.sum(), "the total")
}
