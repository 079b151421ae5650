# Notes

## Open questions
- **Which sections a tally may visit.** A tally (how many items are past a level, and by how much)
  mustn't visit the items of "a section in its range" that are all past the level. I read that as
  the owner settled it for a cap. It's about sections that are wholly in the range, and it leaves out
  the two ends of the latest add, which a question can't make, since it changes nothing. Together
  those are at most four blocks of 64 items.

## Rules that always hold
1. Every item, sum and extreme is what I'd get by changing the items one at a time, and every answer
   to a question is what I'd get by looking at them one at a time.
2. What a cap says it removed, or a floor says it supplied, is exactly the change in the total.
3. An update never touches an item outside its range.
4. No item or total ever wraps. An update that would overflow is refused, and leaves everything as
   it was. One that fits is never refused.
5. A cap doesn't descend into a section of its range unless it reaches the second largest value
   there. The same goes for a floor and the second smallest.
6. The amount below a level is exactly what a floor to it would then supply, and the amount above is
   exactly what a cap would remove.
7. Asking changes nothing. It works on an array that may only be read, and never makes it take more
   memory, whatever the level.
8. Finding the first or last item past a level, or the lowest or highest, takes logarithmic time. The
   stretches take logarithmic time for each one found, however long it is.
9. A tally doesn't visit the items of a section of its range that are all past the level, or that a
   cap or a floor to that level wouldn't visit.

## Other rules
The owner has settled these three readings of SPEC.md.
- **Sections at the ends of a range.** Rule 5 is about sections that are wholly in the range. A cap
  also descends into one that's partly in it (at most two on each level), but only if it holds
  something above the limit.
- **Work that a cap does for another reason.** The latest add is held back, and a cap may have to make
  it first, which goes down to the two ends of that add's range. A cap to a limit that's too low for
  32 bits first moves every item to 64, once in an array's life. Neither counts as descending.
- **What "could overflow" means.** An item is any Int, and totals are i128s, which no array is large
  enough to overflow. So only an add can be refused, and only when one of its items really would
  leave the range of an Int.
