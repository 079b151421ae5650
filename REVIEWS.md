# Reviews

## 2027-01-07: independent review

No wrong answer, wrong refusal or panic on a valid range was found.

### What was tried
- A separate importing program, against a plain list: about 6 million random updates on arrays of
  up to 9 million items. It had ties, runs of equal items, ranges at the ends of sections, limits at
  and beside the second value, and adds that just fit or just miss at 32 and 64 bits. It ran in a
  release, and in builds with and without AVX-512, and a part of it in development, Wasm and
  JavaScript builds. An arm64 build compiles, but wasn't run.
- Nine workloads that were meant to be slow, at three sizes and both widths; memory before, during
  and after the move to 64 bits; bad ranges in a built program; and slow/largest.sh.
- Planted slips, to see what the claims permit. A panic and an overflow each fail the gate. The
  three below got through.

### Found and fixed
1. **A cap descended where SPEC.md says that it doesn't.** On 3,000 items that are each 0, 10 or 20,
   `cap(0, 3000, 11)` should stop at the root, but it walked down to read the last item. That cost
   only time. The claims on descents covered writes alone, and let a cap read every item.
2. **Nothing checked that caps stay fast at 64 bits.** A cap that rebuilt the whole tree passed.
3. **Little checked when items move to 64 bits.** A floor that moved them needlessly passed.

### For the owner to decide
- **A program under `must not panic` can't use the package.** Even making an array is rejected, and
  `claim never panics` on a caller of `cap` isn't proved. About 40 guards need the package's claims,
  and Stet doesn't carry that proof over to an importer. Putting `claim never panics` on the public
  calls didn't help. The alternative is to rework those guards so that they need no claims.
  README.md now gives the limit.
- **The rule for descending has exceptions,** which NOTES.md lists as open questions: the sections at
  a range's ends, a held add, and the move to 64 bits. The first two cost O(log n).
- **One value outside 32 bits doubles the memory for good,** even if a cap takes it straight back. On
  20 million items the move took 0.12 s, and 13.8 bytes an item at its peak. Calls then take two to
  three times as long. Moving back would save that, but could make the pause recur.
- **No bound on time is proved.** The slowest workload lowered a cap in small steps over 16.8 million
  random items. That averaged 27 µs a cap, or 91 µs at 64 bits, as the technique predicts.
- **A JavaScript build is about 100 times slower** than a native one on the tanks. Its answers match.
