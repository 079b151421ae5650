// Times each kind of call on random ranges of arrays of a few sizes.

import clamped { ClampedArray }
import random { Rng }

const calls = 1_000_000
const spread = 1_000_000_000

// `churn` takes turns at adding, capping and flooring. Its limits cut only a few items from a
// range, and its adds keep the values apart, so the array never flattens and gets cheap.
type Workload = add | assign | sum | max | get | churn

fn call(edit array: ClampedArray, workload: Workload, turn: Int, edit rng: Rng) -> i128 {
  a = rng.between(0, array.size())
  b = rng.between(0, array.size())
  (from, to) = (min(a, b), max(a, b))
  number = rng.between(-spread, spread)
  match workload {
    :add => array.add(from, to, number)
    :assign => array.assign(from, to, number)
    :sum => return array.sum(from, to)
    :max => return array.max(from, to) else 0
    :get => return array.get(a) else 0
    :churn => match turn % 3 {
      0 => array.add(from, to, number / 100)
      1 => return array.cap(from, to, spread + number / 10)
      else => return array.floor(from, to, number / 10 - spread)
    }
  }

  0
}

fn main() {
  var rng = random.new(1)
  for size in [1_000, 200_000, 10_000_000] {
    items = List.filled_by(size, _ => rng.between(-spread, spread))
    var line = "{size.with_commas().pad_start(10)} items, ns a call:", checksum: i128 = 0
    for workload in Workload.all {
      var array = ClampedArray(items)
      start = Clock.monotonic()
      for turn in 0..calls { checksum += call(edit array, workload, turn, edit rng) }
      line.add(" {workload.name} {(Clock.monotonic() - start).micros() * 1000 / calls}")
      checksum += array.total()
    }

    Console.print("{line} (checksum {checksum})")
  }
}
