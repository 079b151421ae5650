// Times each question on ten million items, at both widths.

import clamped { ClampedArray }
import random

const size = 10_000_000
const spread = 1_000_000

// Prints how long one call takes. Each turn asks about a slightly shorter range.
fn time(name: Str, calls: Int, ask: fn(Int, Int) -> i128) {
  var checksum: i128 = 0
  start = Clock.monotonic()
  for turn in 0..calls { checksum += ask(turn * 7, size - turn * 11) }
  nanos = (Clock.monotonic() - start).micros() * 1000 / calls
  Console.print("{name.pad_end(24)} {nanos.with_commas().pad_start(11)} ns (checksum {checksum})")
}

fn main() {
  var rng = random.new(1)
  for ground in [0, 1 << 40] {
    array = ClampedArray(List.filled_by(size, _ => ground + rng.below(spread)))

    // About ten items are below the first level, half below the second, and all below the third.
    (few, half, all) = (ground + 1, ground + spread / 2, ground + spread)
    Console.print("Random items from {ground} up")
    time("find_first", 100_000, (from, to) => array.find_first(from, to, :below(few)) else 0)
    time("find_min", 100_000, (from, to) => array.find_min(from, to) else 0)
    for (name, level, calls) in [("few", few, 100_000), ("half", half, 10), ("all", all, 100_000)] {
      time(
        "stretches, {name} below",
        calls,
        (from, to) => array.stretches(from, to, :below(level)).size,
      )
      time("tally, {name} below", calls, (from, to) => array.tally(from, to, :below(level)).amount)
    }

    time("items", 10, (from, to) => array.items(from, to).size)
  }
}
