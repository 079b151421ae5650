// Times five million jobs on a row of tanks: `tanks [COUNT [JOBS]]`.

import clamped { ClampedArray }
import random { Rng }

const capacity = 100_000

// Each power of two up to the whole row is as likely a scale for the length as any other.
fn draw_range(count: Int, longest: Int, edit rng: Rng) -> (Int, Int) {
  shortest = 1 << rng.below(longest.bit_width())
  length = shortest + rng.below(min(shortest, longest + 1 - shortest))
  from = rng.below(count - length + 1)
  (from, from + length)
}

// Does one job, and returns the amount or the answer that it reported.
fn do_job(edit tanks: ClampedArray, edit rng: Rng) -> i128 {
  count = tanks.size()
  kind = rng.below(100)
  (from, to) = draw_range(count, if kind == 60 { min(count, 100) } else { count }, edit rng)
  match kind {
    0..=29 => {
      tanks.add(from, to, rng.between(1, 1000))
      tanks.cap(from, to, capacity)
    }
    30..=59 => {
      tanks.add(from, to, -rng.between(1, 1000))
      tanks.floor(from, to, 0)
    }
    60 => {
      tanks.assign(from, to, rng.between(0, capacity))
      0
    }
    61..=75 => tanks.sum(from, to)
    76..=83 => tanks.min(from, to) else 0
    84..=91 => tanks.max(from, to) else 0
    else => tanks.get(from) else 0
  }
}

fn main() {
  numbers = Env.args().map(arg => arg.to_int() else panic("usage: tanks [COUNT [JOBS]]"))
  count = numbers.get(0) else 1_000_000
  jobs = numbers.get(1) else 5_000_000

  var rng = random.new(1), checksum: i128 = 0
  start = Clock.monotonic()
  var tanks = ClampedArray(List.filled_by(count, _ => rng.between(0, capacity)))
  for _ in 0..jobs { checksum += do_job(edit tanks, edit rng) }
  for at, level in tanks.items(0, count) { checksum += at * level }
  Console.print("checksum {checksum}")
  Log.line("{(Clock.monotonic() - start).ms()} ms")
}
