# Notes

## Rules that always hold
1. **Answers are exact.** Every update does what changing the items one at a time would, and every
   answer is what looking at them one at a time would give. So an update never touches an item outside
   its range, and an add with a cap or a floor leaves no item in its range past the limit.
2. **The books balance.** After a cap or a floor, with or without an add, the new total is the old
   one, plus any amount added to each item of the range, less what was removed or plus what was
   supplied. That reported amount is exact, and never negative. A tally's amount below a level is
   exactly what a floor to it would then supply, and its amount above is what a cap would remove.
3. **Nothing wraps.** An item is any Int, and totals are i128s, which no array is large enough to
   overflow. So only an add, with or without a limit, can be refused. It's refused exactly when an
   item would end up outside an Int, whatever the sums on the way, and it then changes nothing.
4. **A cap descends only where it has to.** It goes into a section that's wholly in its range only if
   it reaches the second largest value there. It goes into one that's partly in its range (at most two
   on each level) only if that holds something above the limit. The same goes for a floor and the
   second smallest. It doesn't count as descending when a cap first makes the add that was held back,
   which goes down to that add's two ends, or first moves the items to 64 bits.
5. **Asking changes nothing.** It works on an array that may only be read, and never makes it take
   more memory, whatever the level.
6. **Questions skip what they can.** Finding the first or last item past a level, or the lowest or
   highest, takes logarithmic time, and so does each stretch, however long it is. A tally doesn't visit
   the items of a section of its range that are all past the level, or that a cap or a floor to that
   level wouldn't visit, apart from one block of 64 at each end of its range and of the latest add.
7. **Memory is bounded.** An array takes no more than README.md's bound for its length and width,
   whatever that length is, however its list was built, and whichever update moved it to 64 bits. It
   moves only when an item ends up outside 32 bits, whatever the sums on the way. The one exception to
   the bound is that a list of over 12 million items that needs 64 bits may keep its spare room.
