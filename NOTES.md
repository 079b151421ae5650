# Notes

## Open questions
- **May a very long list keep its spare room?** The bound on memory should hold however a list was
  built, and one array from 20,000,001 large items should peak under 200 MB. Both can't hold for every
  list. Stet can't tell how much spare room a list has, and frees it only by a copy, which would peak
  at 320 MB. For now a list of up to 12 million items is copied, which stays under 200 MB, and a
  longer one that needs 64 bits is kept. Copying every list would remove rule 12's exception, at that
  cost. The size is `max_refitted_size` in internal/storage.stet.

## Rules that always hold
1. Every item, sum and extreme is what I'd get by changing the items one at a time, and every answer
   to a question is what I'd get by looking at them one at a time.
2. What a cap says it removed, or a floor says it supplied, is exactly the change in the total.
3. An update never touches an item outside its range.
4. No item or total ever wraps. An update that would overflow is refused, and leaves everything as
   it was. One that fits is never refused.
5. A cap doesn't descend into a section of its range unless it reaches the second largest value
   there. The same goes for a floor and the second smallest.
6. The amount below a level is exactly what a floor to it would then supply, and the amount above is
   exactly what a cap would remove.
7. Asking changes nothing. It works on an array that may only be read, and never makes it take more
   memory, whatever the level.
8. Finding the first or last item past a level, or the lowest or highest, takes logarithmic time. The
   stretches take logarithmic time for each one found, however long it is.
9. A tally doesn't visit the items of a section of its range that are all past the level, or that a
   cap or a floor to that level wouldn't visit.
10. After an add with a cap or a floor, no item in its range is past the limit.
11. Its books balance: the new total is the old one, plus the amount for each item in the range, less
    what spilled or plus what was supplied. What it reports is exact, and never negative.
12. An array takes no more memory than README.md's bound for its length and width, whatever that
    length is, however its list was built, and whichever update moved it to 64 bits. The exception is
    the spare room of a list of over 12 million items that needs 64 bits (see Open questions).

## Other rules
- **When an add with a cap or a floor would overflow.** It's one update, so rule 4 goes by what the
  items become, and not by the sums on the way. A sum that's too large for an Int spills over a cap
  like any other, and one that's too small is raised to a floor. It's refused, as an add is, only for
  a sum that's too small under a cap, or too large over a floor. The move to 64 bits also goes by what
  the items become.

The owner has settled these four readings.
- **Sections at the ends of a range.** Rule 5 is about sections that are wholly in the range. A cap
  also descends into one that's partly in it (at most two on each level), but only if it holds
  something above the limit.
- **Work that a cap does for another reason.** The latest add is held back, and a cap may have to make
  it first, which goes down to the two ends of that add's range. A cap to a limit that's too low for
  32 bits first moves every item to 64, once in an array's life. Neither counts as descending.
- **What "could overflow" means.** An item is any Int, and totals are i128s, which no array is large
  enough to overflow. So only an add, with or without a limit, can be refused, and only when one of
  its items really would leave the range of an Int.
- **Which sections a tally may visit.** Rule 9 is about sections that are wholly in the range. A tally
  may also visit one block of 64 items at each end of its range and of the latest add.
