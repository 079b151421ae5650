// Keeps many arrays at once, and checks the program's peak memory. `memory CASE` runs one case, and
// `memory` by itself lists them all.

import clamped { ClampedArray }
import ./support/check { check }
import ./support/memory { Source, peak_bytes }
import ./support/numbers { large }

type Case =
  | rows
  | short_rows
  | long_rows
  | moved_rows
  | one_moved
  | thinned_rows
  | cut_rows
  | grown_rows
  | rising_rows
  | rising_cut_rows
  | narrow_rows
  | narrow_cut_rows
  | one_huge
  | longest_cut
  | longest_copied
  | shortest_kept
  | shrunk

fn Case.run(self) {
  match self {
    :rows => keep(5000, 10_995_116_277_760_000, 500, () => filled(10_000, large))
    :short_rows => keep(50_000, 1000 * large, 530, () => filled(1000, large))
    :long_rows => keep(500, 100_000 * large, 500, () => filled(100_000, large))
    :moved_rows => keep(5000, 1_099_511_637_776, 500, () => moved_by_an_add(10_000))
    :one_moved => keep(1, 1_099_515_627_777, 63, () => moved_by_an_add(4_000_001))
    :thinned_rows => keep(2000, 11_047_893_845_415_808, 210, () => thinned_to_a_twentieth())
    :cut_rows => keep(2000, 11_047_892_835_893_248, 210, () => built(:cut, 10_048, 20, large))
    :grown_rows => keep(5000, 10_048 * large, 500, () => built(:grown, 10_048, 1, large))
    :rising_rows => keep_rising(1000, 1)
    :rising_cut_rows => keep_rising(110, 3)
    :narrow_rows => keep(5000, 0, 250, () => filled(10_000, 0))
    :narrow_cut_rows => keep(2000, 70_336, 110, () => built(:cut, 10_048, 20, 7))
    :one_huge => keep(1, 21_990_233_655_031_627_776, 200, () => filled(20_000_001, large))
    // These are the longest list that's copied, and the shortest that isn't.
    :longest_cut => keep(4, i128(12_000_000) * large, 650, () => built(:cut, 12_000_000, 2, large))
    :longest_copied => keep(1, i128(12_000_000) * large, 200, () => filled(12_000_000, large))
    :shortest_kept => keep(1, i128(12_000_001) * large, 120, () => filled(12_000_001, large))
    :shrunk => keep(6, 13_194_140_632_823_627_776, 900, () => cut_and_shrunk())
  }
}

fn check_peak(max_megabytes: Int) {
  peak = peak_bytes()
  Console.print("{peak / 1_000_000} MB, where the limit is {max_megabytes}")
  check(peak < max_megabytes * 1_000_000, "the peak memory")
}

// Keeps `count` arrays that each have the same total, in under `max_megabytes`.
fn keep<E>(count: Int, total: i128, max_megabytes: Int, make: fn() -> ClampedArray fails E) {
  arrays = List.filled_by(count, _ => make())
  check_peak(max_megabytes)
  check(arrays.all(array => array.total() == total), "a total")
}

// Keeps arrays of rising lengths, so that none fits in the gap that an earlier one's list left.
// They have 50 million items in all, and each list is `surplus` times too long before it's cut.
fn keep_rising(count: Int, surplus: Int) {
  step = 100_000_000 / (count * (count + 1))
  arrays = List.filled_by(count, row => built(:cut, (row + 1) * step, surplus, large))
  check_peak(520)
  check(arrays.all(array => array.total() == i128(array.size()) * large), "a total")
}

fn filled(size: Int, item: Int) -> ClampedArray { ClampedArray(List.filled(size, item)) }

fn built(source: Source, size: Int, surplus: Int, item: Int) -> ClampedArray {
  ClampedArray(source.list(size, surplus, _ => item))
}

fn moved_by_an_add(size: Int) -> ClampedArray {
  var array = filled(size, 1)
  array.add(0, 1, large)
  array
}

fn thinned_to_a_twentieth() -> ClampedArray {
  array = ClampedArray(Source.thinned.list(10_048, 20, at => large + 20 * at))
  check(array.size() == 10_048 and array.max(0, 10_048) == 1_099_511_828_716, "the items kept")
  array
}

// This is what README.md advises for a list that's too long to be copied.
fn cut_and_shrunk() -> ClampedArray {
  var items = List.filled(24_000_000, large)
  items.truncate(12_000_001)
  items.shrink_to_fit()
  ClampedArray(items)
}

fn main() {
  match Env.args() {
    [] => for known in Case.all { Console.print(known.name) }
    [name] => {
      chosen = Case.from_name(name) else panic("no such case")
      chosen.run()
    }
    else => panic("usage: memory [CASE]")
  }
}
