// Keeps many arrays at once, and checks the program's peak memory: `memory CASE`. A peak never
// falls, so each case needs a run of its own.

import clamped { ClampedArray }
import unix { Process }

const large = 1 << 40

fn check_peak(max_megabytes: Int) {
  :ok(_, _, peak) = Process.resource_usage() else panic("can't read the peak memory")
  Console.print("{peak / 1_000_000} MB, where the limit is {max_megabytes}")
  if peak >= max_megabytes * 1_000_000 { panic("too much memory") }
}

// Keeps `count` arrays that each have the same total, in under `max_megabytes`.
fn keep<E>(count: Int, total: i128, max_megabytes: Int, make: fn() -> ClampedArray fails E) {
  arrays = List.filled_by(count, _ => make())
  check_peak(max_megabytes)
  if arrays.any(array => array.total() != total) { panic("a wrong total") }
}

// Keeps arrays of rising lengths, so that none fits in the gap that an earlier one's list left.
// They have 50 million items in all, and each list is `surplus` times too long before it's cut.
fn keep_rising(count: Int, surplus: Int) {
  step = 100_000_000 / (count * (count + 1))
  arrays = List.filled_by(count, row => cut((row + 1) * step * surplus, (row + 1) * step))
  check_peak(520)
  if arrays.any(array => array.total() != i128(array.size()) * large) { panic("a wrong total") }
}

fn filled(size: Int, item: Int) -> ClampedArray { ClampedArray(List.filled(size, item)) }

fn moved_by_an_add(size: Int) -> ClampedArray {
  var array = filled(size, 1)
  array.add(0, 1, large)
  array
}

fn thinned_to_a_twentieth() -> ClampedArray {
  var readings = List.filled_by(200_960, at => large + at)
  readings.retain(reading => (reading - large) % 20 == 0)
  array = ClampedArray(readings)
  if array.size() != 10_048 or array.max(0, 10_048) != 1_099_511_828_716 { panic("wrong items") }
  array
}

fn cut(from_size: Int, to_size: Int, item: Int = large) -> ClampedArray {
  var items = List.filled(from_size, item)
  items.truncate(to_size)
  ClampedArray(items)
}

// This is what README.md advises for a list that's too long to be copied.
fn cut_and_shrunk(from_size: Int, to_size: Int) -> ClampedArray {
  var items = List.filled(from_size, large)
  items.truncate(to_size)
  items.shrink_to_fit()
  ClampedArray(items)
}

fn grown(size: Int) -> ClampedArray {
  var items = List<Int>()
  while items.size < size { items.push(large) }
  ClampedArray(items)
}

fn main() {
  [name] = Env.args() else panic("usage: memory CASE")
  match name {
    "rows" => keep(5000, 10_995_116_277_760_000, 500, () => filled(10_000, large))
    "short_rows" => keep(50_000, 1000 * large, 530, () => filled(1000, large))
    "long_rows" => keep(500, 100_000 * large, 500, () => filled(100_000, large))
    "moved_rows" => keep(5000, 1_099_511_637_776, 500, () => moved_by_an_add(10_000))
    "one_moved" => keep(1, 1_099_515_627_777, 63, () => moved_by_an_add(4_000_001))
    "thinned_rows" => keep(2000, 11_047_893_845_415_808, 210, () => thinned_to_a_twentieth())
    "cut_rows" => keep(2000, 11_047_892_835_893_248, 210, () => cut(200_960, 10_048))
    "grown_rows" => keep(5000, 10_048 * large, 500, () => grown(10_048))
    "rising_rows" => keep_rising(1000, 1)
    "rising_cut_rows" => keep_rising(110, 3)
    "narrow_rows" => keep(5000, 0, 250, () => filled(10_000, 0))
    "narrow_cut_rows" => keep(2000, 70_336, 110, () => cut(200_960, 10_048, 7))
    "one_huge" => keep(1, 21_990_233_655_031_627_776, 200, () => filled(20_000_001, large))
    // These are the longest list that's copied, and the shortest that isn't.
    "longest_cut" => keep(4, i128(12_000_000) * large, 650, () => cut(24_000_000, 12_000_000))
    "longest_copied" => keep(1, i128(12_000_000) * large, 200, () => filled(12_000_000, large))
    "shortest_kept" => keep(1, i128(12_000_001) * large, 120, () => filled(12_000_001, large))
    "shrunk" =>
      keep(6, 13_194_140_632_823_627_776, 900, () => cut_and_shrunk(24_000_000, 12_000_001))
    else => panic("no such case")
  }
}
