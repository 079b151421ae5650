// Times an add with a cap or a floor beside the two calls that it replaces, on the same jobs.

import clamped { ClampedArray }
import random

const jobs = 2_000_000
const capacity = 100_000

type Way = two_calls | one_call

// Fills or drains a range of tanks, and returns what spilled or was supplied.
fn Way.do_job(self, edit tanks: ClampedArray, from: Int, to: Int, amount: Int, empty: Int) -> i128 {
  full = empty + capacity
  match self {
    :two_calls => {
      tanks.add(from, to, amount)
      if amount > 0 { tanks.cap(from, to, full) } else { tanks.floor(from, to, empty) }
    }
    :one_call => if amount > 0 {
      tanks.add_with_cap(from, to, amount, full)
    } else {
      tanks.add_with_floor(from, to, amount, empty)
    }
  }
}

fn Way.time(self, count: Int, empty: Int) -> Text {
  var rng = random.new(1), checksum: i128 = 0
  var tanks = ClampedArray(List.filled_by(count, _ => empty + rng.between(0, capacity)))
  start = Clock.monotonic()
  for _ in 0..jobs {
    length = rng.between(1, min(1 << rng.between(0, count.bit_width()), count))
    from = rng.between(0, count - length)
    checksum += @do_job(edit tanks, from, from + length, rng.between(-1000, 1000), empty)
  }

  "{@name} {(Clock.monotonic() - start).micros() * 1000 / jobs} ns (checksum {checksum})"
}

fn main() {
  // In the last, full tanks are at the top of 32 bits, so many sums don't fit there.
  for (title, empty) in [
    ("32 bits", 0),
    ("64 bits", 1 << 40),
    ("the brim", (1 << 31) - 1 - capacity),
  ] {
    for count in [10_000, 1_000_000, 10_000_000] {
      times = Way.all.map(way => way.time(count, empty)).join(", ")
      Console.print("{count.with_commas().pad_start(10)} tanks at {title}: {times}")
    }
  }
}
