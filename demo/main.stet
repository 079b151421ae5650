// A row of water tanks through a wet spell and a dry one.

import clamped { ClampedArray }

const capacity = 100
const reserve = 20

fn show(event: Str, tanks: ClampedArray) {
  Console.print("{event}: {tanks.items(0, tanks.size())}, {tanks.total()} in all")
}

fn main() {
  var tanks = ClampedArray([95, 40, 100, 70, 25, 55])
  count = tanks.size()
  show("At first", tanks)

  spilled = tanks.add_with_cap(0, count, 10, capacity)
  show("Rain adds 10 to each, and {spilled} spills", tanks)

  tanks.add(3, count, -30)
  delivered = tanks.floor(0, count, reserve)
  show("The last three use 30 each, and a truck brings {delivered}", tanks)

  tanks.assign(0, 2, 0)
  show("The first two are drained", tanks)

  tanks.add(0, count, Int.max_value()) catch refusal { show("Refused, as {refusal}", tanks) }
}
