// Draws a way to make and use many arrays, and checks the program's peak memory against the table
// in README.md: `memory_bound SEED`.

import clamped { ClampedArray }
import io
import random { Rng }
import ./support/memory { Source, peak_bytes }
import ./support/numbers { large }

// About how many items a run keeps. A short array counts as a few hundred more.
const items_kept = 20_000_000

// How the items come to be in 64 bits, if they do.
type Widening =
  | not_at_all
  | from_the_start
  | add
  | assign
  | cap
  | floor
  | add_with_cap
  | add_with_floor

type Lengths = equal | mixed | rising | falling

data Plan {
  widening: Widening,
  source: Source,
  // How many times the room that it needs a list has, if it's reserved, cut or thinned.
  surplus: Int,
  longest: Int,
  lengths: Lengths,
  // Whether the arrays are all made before any is updated.
  is_updated_later: Bool,
  // Whether a cap goes into every block.
  is_capped_deeply: Bool,
}

// The seeds take turns at the ways to widen and to build a list, so that no pair is left out. Every
// other one starts in 64 bits, where an array could keep the list that it's given.
fn draw_plan(seed: Int, edit rng: Rng) -> Plan {
  // Half of the lengths have just one item in their last block, which wastes the most.
  length = rng.between(1, 1 << rng.between(0, 20))
  is_plain = rng.chance(0.4)
  turn = seed / 2
  Plan {
    widening: if seed % 2 == 1 { :from_the_start } else { Widening.all[turn % Widening.all.size] },
    source: Source.all[turn % Source.all.size],
    surplus: rng.between(2, 6),
    longest: if rng.chance(0.5) { length } else { length / 64 * 64 + 1 },
    lengths: if is_plain { :equal } else { Lengths.all[rng.below(Lengths.all.size)] },
    is_updated_later: not is_plain and rng.chance(0.5),
    is_capped_deeply: not is_plain and rng.chance(0.5),
  }
}

// Whether README.md's usual figure applies.
fn Plan.is_usual(self) -> Bool {
  @lengths is :equal and not @is_updated_later and not @is_capped_deeply
}

fn Plan.ground(self) -> Int {
  if @widening is :from_the_start { large } else { 0 }
}

fn Plan.length(self, number: Int, count: Int, edit rng: Rng) -> Int {
  match @lengths {
    :equal => @longest
    :mixed => rng.between(1, @longest)
    :rising => 1 + @longest * number / count
    :falling => @longest - @longest * number / count
  }
}

fn Plan.list(self, length: Int) -> List<Int> {
  @source.list(length, @surplus, at => @ground() + at % 4)
}

fn Plan.update(self, edit array: ClampedArray) {
  match @widening {
    :not_at_all | :from_the_start => {}
    :add => array.add(0, 1, large)
    :assign => array.assign(0, 1, large)
    :cap => _ = array.cap(0, 1, -large)
    :floor => _ = array.floor(0, 1, large)
    :add_with_cap => _ = array.add_with_cap(0, 1, 2 * large, large)
    :add_with_floor => _ = array.add_with_floor(0, 1, -2 * large, -large)
  }

  if @is_capped_deeply { _ = array.cap(0, array.size(), @ground() + 1) }
}

// A row of README.md's table, in bytes.
data Promise { usual_per_item: F64, most_per_item: F64, most_per_array: F64 }

fn read_promise(bits: Int) -> Promise {
  readme = io.read_text("README.md")
  row = readme.lines().first_where(line => line.starts_with("| {bits} bits |"))
    else panic("README.md has no row for this width")
  [usual_per_item, most_per_item, most_per_array] =
    row.split('|').filter_map(cell => cell.trim().to_float()) else panic("a row has three numbers")
  Promise { usual_per_item, most_per_item, most_per_array }
}

fn main() -> u8 {
  seed = Env.args().first()?.to_int() else panic("usage: memory_bound SEED")
  var rng = random.new(u64(seed))
  plan = draw_plan(seed, edit rng)
  count = items_kept / (plan.longest + 300)

  var arrays = List<ClampedArray>()
  arrays.reserve_exact(count)
  for number in 0..count {
    var array = ClampedArray(plan.list(plan.length(number, count, edit rng)))
    if not plan.is_updated_later { plan.update(edit array) }
    arrays.push(array)
  }

  if plan.is_updated_later {
    for edit array in arrays { plan.update(edit array) }
  }

  peak = peak_bytes()
  promise = read_promise(if plan.widening is :not_at_all { 32 } else { 64 })
  per_item = if plan.is_usual() { promise.usual_per_item * 1.05 } else { promise.most_per_item }
  items = arrays.sum(array => array.size())

  // One list, and what the allocator keeps, which may include the gap that another left. With short
  // lists that's well under the 40 MB that README.md allows, which would hide too much.
  list_bytes = plan.source.list_bytes(plan.longest, plan.surplus)
  passing = list_bytes + min(list_bytes + 8 * plan.longest + 4_000_000, 40_000_000)
  limit = F64(items) * per_item + F64(count) * promise.most_per_array + F64(passing)
  if F64(peak) <= limit { return 0 }
  Console.print("seed {seed}: {peak} bytes is over {limit.round()}, for {count} arrays of {plan}")
  1
}
