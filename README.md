# clamped

An array of integers in which whole ranges can be capped, floored, shifted or assigned, while their
exact totals stay available. It suits stock levels, tank fills and terrain heights, and uses the
technique known as segment tree beats.

Add it to a program with `stet add PATH/TO/THIS/FOLDER local/clamped`, and then:

```stet
import local/clamped { ClampedArray }

fn main() {
  var tanks = ClampedArray([95, 40, 100, 70])
  spilled = tanks.add_with_cap(0, 4, 10, 100)  // Add ten to each, but never pass capacity.
  Console.print("{tanks.items(0, 4)}, {spilled} spilled")  // [100, 50, 100, 80], 15 spilled
}
```

demo/main.stet is a longer example.

## Calls

| Call | What it does |
|-|-|
| `ClampedArray(items)` | Makes an array from a list. Its `size()` never changes. |
| `add(from, to, amount)` | Adds to each item. If any would overflow, it fails with `Overflow` and changes nothing. |
| `cap(from, to, limit)` | Lowers the items that are above the limit, and returns the amount removed. |
| `floor(from, to, limit)` | Raises the items that are below the limit, and returns the amount supplied. |
| `add_with_cap(from, to, amount, limit)` | Makes each item its old value plus the amount, or the limit if that's less. Returns how much spilled. |
| `add_with_floor(from, to, amount, limit)` | Makes each item its old value plus the amount, or the limit if that's more. Returns how much was supplied. |
| `assign(from, to, value)` | Sets each item. |
| `sum(from, to)`, `total()` | Returns the total of a range, or of the whole array. |
| `min(from, to)`, `max(from, to)` | Returns an extreme, or none for an empty range. |
| `get(index)` | Returns one item, or none outside the array. |
| `items(from, to)` | Returns a range's items as a list. |
| `find_min(from, to)`, `find_max(from, to)` | Returns the position of an extreme, the first on a tie, or none for an empty range. |
| `find_first(from, to, threshold)`, `find_last(from, to, threshold)` | Returns the position of the first or last item past the threshold, or none if no item is. |
| `stretches(from, to, threshold)` | Returns every unbroken run of those items, in order, each with a `from` and a `to`. |
| `tally(from, to, threshold)` | Returns their `count`, and the `amount` by which they pass the level in all. |

A range is like a slice's `from..to`. It leaves out `to` and may be empty, and one that's backward or
outside the array is a panic. An item can be any Int. Totals and amounts are i128s, so they're always
exact. Queries only read the array.

In an add with a cap or a floor, the amount can have either sign, and an item that was already past
the limit is treated like any other. It's one update, so a sum that's too large for an Int just
spills over a cap, and one that's too small is raised to a floor. It fails with `Overflow`, and
changes nothing, only if a sum is too small under a cap, or too large over a floor.

A threshold is `:below(level)` or `:above(level)`, and the level can be any Int. An item that equals
it is neither. Positions count from the start of the array. Here's a reorder report:

```stet
import local/clamped { ClampedArray, Threshold }

fn main() {
  stock = ClampedArray([95, 40, 100, 70, 40, 10, 100, 55])
  low = Threshold.below(55)
  for bins in stock.stretches(0, stock.size(), low) {
    needed = stock.tally(bins.from, bins.to, low).amount
    Console.print("Bins {bins.from}..{bins.to} need {needed}")
  }

  order = stock.tally(0, stock.size(), low)
  Console.print("Order {order.amount} for {order.count} bins")
  if stock.find_min(0, stock.size()) is some(bin) { Console.print("Bin {bin} is the lowest") }
}
```
```text
Bins 1..2 need 15
Bins 4..6 need 60
Order 75 for 3 bins
Bin 5 is the lowest
```

## Speed

`add`, `assign`, `sum`, `min`, `max` and `get` take O(log n) time. A cap or a floor takes O(log² n)
amortized: one call may visit many items, but it makes them equal, which makes later calls cheap.
Wearing down the values that an array starts with can take another O(n log n) in all. An add with
a cap or a floor takes about as long as the two calls that it replaces (bench/limits.stet).

The four `find_` calls take O(log n) time. `stretches` takes that, and as much again for each stretch
that it finds, however long. `tally` doesn't visit the items of a section of its range that are all
past the level, or that a cap or a floor to that level wouldn't visit, apart from a block of 64 at
each end of the range and of the latest add. **Where many different values lie mixed on both sides of
the level, a tally may have to visit them all, every time,** since unlike a cap it doesn't make them
equal. On ten million random items (bench/questions.stet), a `find_` call takes under 1 µs. A tally
takes under 2 µs if all of them are past the level, and about 35 ms if half are.

Calls are slower once the items are in 64 bits. Memory, below, says when that is.

bench/tanks.stet runs five million jobs on a row of tanks, over ranges of every scale. Most are an add
and then a cap or a floor, and the rest are queries and a few assignments. These times are from one
core of a shared server with AVX-512, and vary by half with its load. With only AVX2, they're about
a third longer. The peak includes the caller's own list of the items.

| Tanks | In all | A job | Peak memory |
|-:|-:|-:|-:|
| 10,000 | 0.7 s | 0.14 µs | 0.5 MB |
| 1,000,000 | 1.6 s | 0.3 µs | 12.5 MB |
| 10,000,000 | 4.5 s | 0.9 µs | 123 MB |

bench/main.stet times each kind of call by itself, on larger values.

## Memory

Items are kept in 32 bits while every one of them fits. The first update that makes one too large or
too small for that moves them all to 64 bits for good, in O(n) time. A sum that's cut back to its
limit in the same call doesn't cause it. An array of over 2³⁰ items always uses 64 bits.

| Width | Usual bytes an item | Most bytes an item | Plus, at most, bytes an array |
|-|-:|-:|-:|
| 32 bits | 4.6 | 6.5 | 2500 |
| 64 bits | 9.2 | 12 | 4500 |

The last two columns are a bound at every length, so 1,000 items in 64 bits take at most 16,500
bytes. It allows for the scratch space that a cap or a floor keeps, about half a byte an item, and
for the gaps that the allocator leaves when arrays differ in length, or move to 64 bits long after
they're made. Without those, count the usual figure and 5% more for each item, and the last column
as before.

It doesn't matter how the list was built, with one exception. **A list of over 12 million items that
needs 64 bits becomes the array's own storage, with any spare room that it has,** since a copy would
double the peak. If you cut such a list down, call its `shrink_to_fit()` before you make the array.

Making an array briefly needs room for your list too, or twice that if you go on using the list. The
move needs room for both widths. Allow another 40 MB, once for the whole program, for freed memory
that the allocator keeps. All of this is the peak resident size of an optimized native program.

## How it works

The array is a tree of sections. Each has a summary of its items: their total, their two largest and
two smallest values, and how many are at each extreme. The smallest sections are blocks of 64 items,
and a node holds sixteen sections, which vector instructions work on together. The latest add is held
back from the tree until the next update, and queries allow for it. In internal/, front.stet holds
that add, storage.stet chooses the width, and tree.stet is the place to start on the rest.
walking.stet is how a question about a threshold goes along the tree without changing it.

## What's proved, and what's tested

These rules are proved of the code that runs, for arrays of any size and at both widths of item.

- A new array holds the items that it was given, and no call changes its size.
- Every update changes the items as it would change a plain list one item at a time, and leaves
  those outside its range alone.
- Every item, sum, total, extreme, position, list of stretches and tally that you ask for is what
  looking at the items one at a time would give. Asking can't change the array.
- A cap reports exactly how much the total fell, and a floor how much it rose.
- An add with a cap or a floor leaves no item in its range past the limit. It reports exactly the
  total by which its sums passed the limit, which is never negative.
- Its books balance: the new total is the old one, plus the amount for each item in the range, less
  what spilled or plus what was supplied.
- An add, with or without a limit, is refused exactly when an item of its range would end up too
  large or too small for an Int. It then changes nothing, and its `Overflow` has such an item.
- A tally's amount below a level is what a floor to it then supplies, and its amount above is what
  a cap removes.
- Every call ends, and none panics if its range is inside the array. The range itself is checked on
  every call.

The claims are in clamped.stet and proved.stet, and their lemmas are in internal/proofs/. They speak
of `values()`, which is the items as a plain list, and your own claims can use that too.

Two rules about skipping work are proved in part:

- **A cap goes into a section only when it has to.** If the section is wholly in its range, the limit
  must be at or below the second largest value there. If it's partly in the range, it must hold
  something above the limit. Likewise for a floor. See `may_descend` in internal/clamping.stet.
- **A tally reads a block of 64 items only when it has to.** The block must hold an item past the
  level. Unless it's at an end of the range or of the latest add, it must hold two different values
  past the level, and one on the other side. See `may_visit` in internal/tallying.stet.

Each is proved of the call's walk down the tree. That the rest of the call does little work is only
tested, and so is that a tally skips whole sections, and not just one block at a time. Before its
walk, a cap may have to finish the latest add, or move the items to 64 bits.

Your own program can't reuse the proof that no call panics. Stet rejects calls to this package from
code under `must not panic` or `claim never panics`. `must only panic explicitly` works, though there
you have to test that a stretch is inside the array before you pass it to another call.

The proofs say nothing of time or memory, or of running out of memory, and they trust Stet's compiler
and its standard library. The times and sizes above are measured, and the bounds are the technique's
usual ones. These are only tested too:

- That caps and questions stay fast, and that the vector instructions give the same answers.
  test/large.sh runs optimized builds on millions of items, at both widths, with AVX-512 and
  without.
- The bound on memory. test/memory_bound.sh reads it from the table above, and tries it on arrays of
  drawn lengths, from lists that are built in five ways, with every update that can move them to
  64 bits. test/memory.sh has exact cases, of up to 20 million items in an array.
- That items stay in 32 bits until one doesn't fit, and that an add descends only at its two ends.
- That a tally's rule holds for the last block of an array, even if that block isn't full.
- The wording of an `Overflow`, and that the two programs here print what's shown (test/readme.sh).

The tests also compare the array with a plain list, on random updates with ties and with values at
both ends of 32 and 64 bits. slow/largest.sh runs 2³⁰ items and one more. It needs about 13 GB, so
`stet test` leaves it out.

Proving the package from scratch takes about two minutes on four cores. In a program that uses it,
`stet add` takes under a minute, and the first `stet prove` about 15 seconds.
