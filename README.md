# clamped

An array of integers in which whole ranges can be capped, floored, shifted or assigned, while their
exact totals stay available. It suits stock levels, tank fills and terrain heights, and uses the
technique known as segment tree beats.

Add it to a program with `stet add PATH/TO/THIS/FOLDER local/clamped`, and then:

```stet
import local/clamped { ClampedArray }

fn main() {
  var tanks = ClampedArray([95, 40, 100, 70])
  tanks.add(0, 4, 10)             // Add ten to each,
  spilled = tanks.cap(0, 4, 100)  // but never pass capacity.
  Console.print("{tanks.items(0, 4)}, {spilled} spilled")  // [100, 50, 100, 80], 15 spilled
}
```

demo/main.stet is a longer example.

## Calls

| Call | What it does |
|-|-|
| `ClampedArray(items)` | Makes an array from a list. Its `size()` never changes. |
| `add(from, to, amount)` | Adds to each item. If any would overflow, it fails with `Overflow` and changes nothing. |
| `cap(from, to, limit)` | Lowers the items that are above the limit, and returns the amount removed. |
| `floor(from, to, limit)` | Raises the items that are below the limit, and returns the amount supplied. |
| `assign(from, to, value)` | Sets each item. |
| `sum(from, to)`, `total()` | Returns the total of a range, or of the whole array. |
| `min(from, to)`, `max(from, to)` | Returns an extreme, or none for an empty range. |
| `get(index)` | Returns one item, or none outside the array. |
| `items(from, to)` | Returns a range's items as a list. |

A range is like a slice's `from..to`. It leaves out `to` and may be empty, and one that's backward or
outside the array is a panic. An item can be any Int. Totals and amounts are i128s, so they're always
exact. Queries only read the array.

## Speed

`add`, `assign`, `sum`, `min`, `max` and `get` take O(log n) time. A cap or a floor takes O(log² n)
amortized: one call may visit many items, but it makes them equal, which makes later calls cheap.

The array takes about 4.6 bytes an item while every item fits in 32 bits. The first update that makes
one too large or too small for that moves them all to 64 bits, in O(n) time. From then on it takes
about 9.2 bytes an item, and calls are slower. An array of over 2³⁰ items always uses 64 bits.

bench/tanks.stet runs five million jobs on a row of tanks, over ranges of every scale. Most are an add
and then a cap or a floor, and the rest are queries and a few assignments. These times are from one
core of a shared server with AVX-512, and vary by half with its load. With only AVX2, they're about
a third longer. The peak includes the caller's own list of the items.

| Tanks | In all | A job | Peak memory |
|-:|-:|-:|-:|
| 10,000 | 0.7 s | 0.14 µs | 0.5 MB |
| 1,000,000 | 1.6 s | 0.3 µs | 12.5 MB |
| 10,000,000 | 4.5 s | 0.9 µs | 123 MB |

bench/main.stet times each kind of call by itself, on larger values.

## How it works

The array is a tree of sections. Each has a summary of its items: their total, their two largest and
two smallest values, and how many are at each extreme. The smallest sections are blocks of 64 items,
and a node holds sixteen sections, which vector instructions work on together. The latest add is held
back from the tree until the next update, and queries allow for it. In internal/, front.stet holds
that add, storage.stet chooses the width, and tree.stet is the place to start on the rest.

## What's proved, and what's tested

These are proved, for calls that return:

- A refused add changes nothing, and no call changes the size.
- The amount that a cap or a floor reports is the change in `total()`. That's a running total, and
  it's only tested that it equals the sum of the items.

Everything else is only tested:

- Every result equals that of a plain list, and an add is refused exactly when an item would
  overflow. The tests use random updates with ties, and with values at both ends of 32 and 64 bits.
- Every section's summary stays true. proved.stet states that for one section, through a scan, a
  join, and an add or a clamp that it takes whole, in claims that aren't proved yet.
- A cap descends into a section that's wholly in its range only if the limit is at or below the
  second largest value there, and likewise for a floor.

test/large.sh runs optimized builds on millions of items, with AVX-512 and without. The times above
are measured, and the bounds are the technique's usual ones, not proved here. Ranges, the tree's own
indexes and the arithmetic on totals are checked at run time, where the compiler hasn't proved them.
