# clamped

An array of integers in which whole ranges can be capped, floored, shifted or assigned, while their
exact totals stay available. It suits stock levels, tank fills and terrain heights, and uses the
technique known as segment tree beats.

Add it to a program with `stet add PATH/TO/THIS/FOLDER local/clamped`, and then:

```stet
import local/clamped { ClampedArray }

fn main() {
  var tanks = ClampedArray([95, 40, 100, 70])
  tanks.add(0, 4, 10)             // Add ten to each,
  spilled = tanks.cap(0, 4, 100)  // but never pass capacity.
  Console.print("{tanks.items(0, 4)}, {spilled} spilled")  // [100, 50, 100, 80], 15 spilled
}
```

demo/main.stet is a longer example.

## Calls

| Call | What it does |
|-|-|
| `ClampedArray(items)` | Makes an array from a list. Its `size()` never changes. |
| `add(from, to, amount)` | Adds to each item. If any would overflow, it fails with `Overflow` and changes nothing. |
| `cap(from, to, limit)` | Lowers the items that are above the limit, and returns the amount removed. |
| `floor(from, to, limit)` | Raises the items that are below the limit, and returns the amount supplied. |
| `assign(from, to, value)` | Sets each item. |
| `sum(from, to)`, `total()` | Returns the total of a range, or of the whole array. |
| `min(from, to)`, `max(from, to)` | Returns an extreme, or none for an empty range. |
| `get(index)` | Returns one item, or none outside the array. |
| `items(from, to)` | Returns a range's items as a list. |

A range is like a slice's `from..to`. It leaves out `to` and may be empty, and one that's backward or
outside the array is a panic. An item can be any Int. Totals and amounts are i128s, so they're always
exact. Queries only read the array.

## Speed

`add`, `assign`, `sum`, `min`, `max` and `get` take O(log n) time. A cap or a floor takes O(log² n)
amortized: one call may visit many items, but it makes them equal, which makes later calls cheap.
The array takes about 13 bytes an item. These are rough times for a call on a random range, from
bench/main.stet on one core of a shared server:

| Items | `add`, `assign` | `sum`, `max` | `add`, `cap` and `floor` in turn |
|-:|-:|-:|-:|
| 1,000 | 0.6 µs | 0.3 µs | 0.2 µs |
| 200,000 | 1.1 µs | 0.6 µs | 0.5 µs |
| 10,000,000 | 1.8 µs | 1.2 µs | 4 µs |

## What's proved, and what's tested

The array is a tree of sections. Each has a summary of its items: their total, their two largest and
two smallest values, and how many are at each extreme. These are proved, for calls that return:

- Scanning a block of items gives their true summary, and so does joining two true summaries.
- When a section with a true summary takes a cap, a floor, an assignment or an add that fits as a
  whole, its new summary is that of the items changed one at a time.
- A cap descends into a section that's wholly in its range only if the limit is at or below the
  second largest value in the summary, and likewise for a floor.
- A refused add changes nothing, and no call changes the size.
- The amount that a cap or a floor reports is the change in `total()`.

How the tree puts these together is only tested: choosing the sections for a range, passing changes
down, and deciding which adds to refuse. So it's tested, and not proved, that every result and
`total()` equal those of a plain list, that every summary stays true, and that an add is refused
exactly when an item would overflow. The tests use random updates with ties and with values at both
ends of an Int, and a script runs millions of items. The times above are measured, and the bounds are
the technique's usual ones, not proved here. Ranges, the tree's own indexes and the arithmetic on
totals are checked at run time.
