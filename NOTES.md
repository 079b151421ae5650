# Notes

## Open questions
- **Sections at the ends of a range.** SPEC.md says that a cap descends only into sections where it
  would reach the second largest value. A section that's only partly in the range can't be capped
  as a whole, since some of its largest items may lie outside. So the rule is taken to be about
  sections that are wholly in the range. A cap also descends into one that's partly in it (at most
  two on each level), but only if it holds something above the limit.
- **Work that a cap does for another reason.** The latest add is held back, and a cap may have to make
  it first, which goes down to the two ends of that add's range. A cap to a limit that's too low for
  32 bits first moves every item to 64, once in an array's life. Neither is counted as the cap
  descending.
- **What "could overflow" means.** SPEC.md gives no width. An item is any Int, and totals are i128s,
  which no array is large enough to overflow. So only an add can be refused, and only when one of
  its items really would leave the range of an Int.

## Rules that always hold
1. Every item, sum and extreme is what I'd get by changing the items one at a time.
2. What a cap says it removed, or a floor says it supplied, is exactly the change in the total.
3. An update never touches an item outside its range.
4. No item or total ever wraps. An update that would overflow is refused, and leaves everything as
   it was. One that fits is never refused.
5. A cap doesn't descend into a section of its range unless it reaches the second largest value
   there. The same goes for a floor and the second smallest.
