# clamped

This Stet package gives you an array of integers that you can adjust in bulk and then limit, as in
"add ten to each tank, but never pass its capacity". One call adds to, caps, floors or assigns a
whole range of items, usually without visiting them, and tells you exactly how much a limit removed
or supplied. You can then ask for totals and extremes, or find the items that are low or high. It
suits stock levels, tank fills and terrain heights.

## Getting started

Add the package to your program with `stet add PATH/TO/THIS/FOLDER local/clamped`. This program
delivers ten to each of four tanks that hold 100:

```stet
import local/clamped { ClampedArray }

fn main() {
  var tanks = ClampedArray([95, 40, 100, 70])
  spilled = tanks.add_with_cap(0, 4, 10, 100)  // Add ten to each, but never pass capacity.
  Console.print("{tanks.items(0, 4)}, {spilled} spilled")  // [100, 50, 100, 80], 15 spilled
}
```

The first two arguments are a range, which works like a slice's `from..to`. It counts from 0, leaves
out `to`, and may be empty. There's a longer example in demo/main.stet.

To ask which items are low or high, pass a threshold, which is `:below(level)` or `:above(level)`.
The items on that side of the level are said to be past it, and an item that equals the level never
is. This program prints a reorder report:

```stet
import local/clamped { ClampedArray, Threshold }

fn main() {
  stock = ClampedArray([95, 40, 100, 70, 40, 10, 100, 55])
  low = Threshold.below(55)
  for bins in stock.stretches(0, stock.size(), low) {
    needed = stock.tally(bins.from, bins.to, low).amount
    Console.print("Bins {bins.from}..{bins.to} need {needed}")
  }

  order = stock.tally(0, stock.size(), low)
  Console.print("Order {order.amount} for {order.count} bins")
  if stock.find_min(0, stock.size()) is some(bin) { Console.print("Bin {bin} is the lowest") }
}
```
```text
Bins 1..2 need 15
Bins 4..6 need 60
Order 75 for 3 bins
Bin 5 is the lowest
```

## Calls

| Call | What it does |
|-|-|
| `ClampedArray(items)` | Makes an array from a list. Its `size()` never changes. |
| `add(from, to, amount)` | Adds to each item. If any would overflow, it fails with `Overflow` and changes nothing. |
| `cap(from, to, limit)` | Lowers the items that are above the limit, and returns the amount removed. |
| `floor(from, to, limit)` | Raises the items that are below the limit, and returns the amount supplied. |
| `add_with_cap(from, to, amount, limit)` | Makes each item its old value plus the amount, or the limit if that's less. Returns how much spilled. |
| `add_with_floor(from, to, amount, limit)` | Makes each item its old value plus the amount, or the limit if that's more. Returns how much was supplied. |
| `assign(from, to, value)` | Sets each item. |
| `sum(from, to)`, `total()` | Returns the total of a range, or of the whole array. |
| `min(from, to)`, `max(from, to)` | Returns an extreme, or none for an empty range. |
| `get(index)` | Returns one item, or none outside the array. |
| `items(from, to)` | Returns a range's items as a list. |
| `find_min(from, to)`, `find_max(from, to)` | Returns the position of an extreme, the first on a tie, or none for an empty range. |
| `find_first(from, to, threshold)`, `find_last(from, to, threshold)` | Returns the position of the first or last item past the threshold, or none if no item is. |
| `stretches(from, to, threshold)` | Returns every unbroken run of those items, in order, each with a `from` and a `to`. |
| `tally(from, to, threshold)` | Returns their `count`, and the `amount` by which they pass the level in all. |

Positions count from the start of the array, and not from the start of the range. Queries only read
the array.

In an add with a cap or a floor, the amount can have either sign, and an item that was already past
the limit is treated like any other. It's one update, so a sum that's too large for an Int just
spills over a cap, and one that's too small is raised to a floor. It fails with `Overflow`, and
changes nothing, only if a sum is too small under a cap, or too large over a floor.

## What's proved

These rules are proved of the code that runs, for arrays of any size and with any items.

- A new array holds the items that it was given, and no call changes its size.
- Every update changes the items as it would change a plain list one item at a time, and leaves
  those outside its range alone.
- Every item, sum, total, extreme, position, list of stretches and tally that you ask for is what
  looking at the items one at a time would give. Asking can't change the array.
- A cap reports exactly how much the total fell, and a floor reports how much it rose.
- An add with a cap or a floor leaves no item in its range past the limit. It reports exactly the
  total by which its sums passed the limit, which is never negative. The new total is the old one,
  plus the amount for each item in the range, less what spilled or plus what was supplied.
- An add, with or without a limit, is refused exactly when an item of its range would end up too
  large or too small for an Int. It then changes nothing, and its `Overflow` has such an item.
- A tally's amount below a level is what a floor to it then supplies, and its amount above is what
  a cap removes.
- Every call ends, and none panics if its range is inside the array. The range itself is checked on
  every call.

The claims are in clamped.stet and proved.stet. They speak of `values()`, which is the items as a
plain list, and your own claims can use that too. The proofs trust Stet's compiler and its standard
library, and they say nothing of time, of memory, or of running out of memory.

## What's only tested

- Caps and questions stay fast on millions of items. The times on this page are measured, and the
  bounds on time are the usual ones for this technique. Two rules about skipping work are proved in
  part, as "How it works" explains.
- An optimized build, which uses vector instructions, gives the same answers with AVX-512 and
  without it.
- An array stays within the bound on memory that's given below, and its items stay in 32 bits until
  one of them doesn't fit.
- An `Overflow` is worded properly, and the two programs above print what's shown.

The tests also compare the array with a plain list, on random updates with ties and with values at
both ends of 32 and 64 bits.

## Limits

- An item or a level can be any Int. Totals and amounts are i128s, so they're always exact.
- A range that's backward or outside the array is a panic.
- A tally can be slow. Where many different values lie mixed on both sides of its level, it may have
  to visit them all, every time.
- A list of over 12 million items that needs 64 bits keeps any spare room that it has. If you cut
  such a list down, call its `shrink_to_fit()` before you make the array.
- Your own program can't reuse the proof that no call panics, so Stet rejects calls to this package
  from code under `must not panic` or `claim never panics`. You can use `must only panic explicitly`,
  though you then have to test that a stretch is inside the array before you pass it to another call.
- `stet add` takes about a minute, and your program's first `stet prove` takes about 15 seconds.

## Speed

`add`, `assign`, `sum`, `min`, `max` and `get` take O(log n) time. A cap or a floor takes O(log² n)
amortized: one call may visit many items, but it makes them equal, which makes later calls cheap.
Wearing down the values that an array starts with can take another O(n log n) in all. An add with
a cap or a floor takes about as long as the two calls that it replaces.

The four `find_` calls take O(log n) time. `stretches` takes that, and as much again for each stretch
that it finds, however long. A tally skips each part of its range that's all past the level, or that
a cap or a floor to that level would skip. Unlike a cap, it doesn't make the other items equal, so it
has to visit them again next time. On ten million random items, a `find_` call takes under 1 µs. A
tally takes under 2 µs if all of them are past the level, and about 35 ms if half are.

Calls are slower once the items are in 64 bits. The next section says when that is.

This table shows five million jobs on a row of tanks, over ranges of every scale. Most are an add and
then a cap or a floor, and the rest are queries and a few assignments. The times are from one core of
a shared server with AVX-512, and vary by half with its load. With only AVX2, they're about a third
longer. The peak includes the caller's own list of the items.

| Tanks | In all | A job | Peak memory |
|-:|-:|-:|-:|
| 10,000 | 0.7 s | 0.14 µs | 0.5 MB |
| 1,000,000 | 1.6 s | 0.3 µs | 12.5 MB |
| 10,000,000 | 4.5 s | 0.9 µs | 123 MB |

The table comes from bench/tanks.stet. The other programs in bench/ time each kind of call.

## Memory

Items are kept in 32 bits while every one of them fits. The first update that makes one too large or
too small for that moves them all to 64 bits for good, in O(n) time. A sum that's cut back to its
limit in the same call doesn't cause it. An array of over 2³⁰ items always uses 64 bits.

| Width | Usual bytes an item | Most bytes an item | Plus, at most, bytes an array |
|-|-:|-:|-:|
| 32 bits | 4.6 | 6.5 | 2500 |
| 64 bits | 9.2 | 12 | 4500 |

The last two columns are a bound at every length, so 1,000 items in 64 bits take at most 16,500
bytes. The bound allows for the scratch space that a cap or a floor keeps, about half a byte an item,
and for the memory that goes unused between arrays that differ in length, or that move to 64 bits
long after they're made. Without those, count the usual figure and 5% more for each item, and the
last column as before.

It doesn't matter how the list was built, with the one exception under "Limits". A list of over 12
million items that needs 64 bits becomes the array's own storage, with any spare room that it has,
since a copy would double the peak.

Making an array briefly needs room for your list too, or twice that if you go on using the list. The
move to 64 bits needs room for both widths. Allow another 40 MB, once for the whole program, for freed
memory that the allocator keeps. All of this is the peak resident size of an optimized native program.

## How it works

You don't need this section to use the package. If you're going to change it, read NOTES.md too.

The technique is known as segment tree beats. The array is a tree of sections, and each has a summary
of its items: their total, their two largest and two smallest values, and how many are at each
extreme. The smallest sections are blocks of 64 items, and a node holds sixteen sections, which vector
instructions work on together. The latest add is held back from the tree until the next update, and
queries allow for it.

A call goes from clamped.stet through three layers in internal/. front.stet holds the latest add and
keeps the total, storage.stet chooses between 32 and 64 bits, and tree.stet is the place to start on
the rest. The lemmas are in internal/proofs/. internal/section_laws.stet proves, in plain terms, that
the steps on one section keep its summary true.

Two rules about skipping work are proved in part:

- **A cap goes into a section only when it has to.** If the section is wholly in its range, the limit
  must be at or below the second largest value there. If it's partly in the range, it must hold
  something above the limit. The same goes for a floor. See `may_descend` in internal/clamping.stet.
- **A tally reads a block of 64 items only when it has to.** The block must hold an item past the
  level. Unless it's at an end of the range or of the latest add, it must hold two different values
  past the level, and one on the other side. See `may_visit` in internal/tallying.stet.

Each is proved of the call's walk down the tree. Before its walk, a cap may have to finish the latest
add, or move the items to 64 bits. It's only tested that the rest of the call does little work, that
a tally skips whole sections and not just one block at a time, that its rule holds for a last block
that isn't full, and that an add descends only at its two ends.

To check a change, run `stet prove --thorough`, which takes two or three minutes from scratch on four
cores, and then `stet test --thorough --scripts`. The second runs these scripts too:

- test/large.sh runs optimized builds on millions of items, at both widths.
- test/memory_bound.sh reads the bound on memory from the table above. It tries that on arrays of
  drawn lengths, from lists that are built in five ways, with every update that can move them to 64
  bits. test/memory.sh has exact cases, of up to 20 million items in an array.
- test/readme.sh runs the two programs on this page.

Run slow/largest.sh by hand. It tries 2³⁰ items and one more, and needs about 13 GB of memory.
