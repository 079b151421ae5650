# Reviews

## 2027-01-07: independent review

No wrong answer, wrong refusal or panic on a valid range was found.

### What was tried
- A separate importing program, against a plain list: about 6 million random updates on arrays of
  up to 9 million items. It had ties, runs of equal items, ranges at the ends of sections, limits at
  and beside the second value, and adds that just fit or just miss at 32 and 64 bits. It ran in a
  release, and in builds with and without AVX-512, and a part of it in development, Wasm and
  JavaScript builds. An arm64 build compiles, but wasn't run.
- Nine workloads that were meant to be slow, at three sizes and both widths; memory before, during
  and after the move to 64 bits; bad ranges in a built program; and slow/largest.sh.
- Planted slips, to see what the claims permit. A panic and an overflow each fail the gate. The
  three below got through.

### Found and fixed
1. **A cap descended where SPEC.md says that it doesn't.** On 3,000 items that are each 0, 10 or 20,
   `cap(0, 3000, 11)` should stop at the root, but it walked down to read the last item. That cost
   only time. The claims on descents covered writes alone, and let a cap read every item.
2. **Nothing checked that caps stay fast at 64 bits.** A cap that rebuilt the whole tree passed.
3. **Little checked when items move to 64 bits.** A floor that moved them needlessly passed.

### For the owner to decide
- **A program under `must not panic` can't use the package.** Even making an array is rejected, and
  `claim never panics` on a caller of `cap` isn't proved. About 40 guards need the package's claims,
  and Stet doesn't carry that proof over to an importer. Putting `claim never panics` on the public
  calls didn't help. The alternative is to rework those guards so that they need no claims.
  README.md now gives the limit.
- **The rule for descending has exceptions,** which NOTES.md lists as open questions: the sections at
  a range's ends, a held add, and the move to 64 bits. The first two cost O(log n).
- **One value outside 32 bits doubles the memory for good,** even if a cap takes it straight back. On
  20 million items the move took 0.12 s, and 13.8 bytes an item at its peak. Calls then take two to
  three times as long. Moving back would save that, but could make the pause recur.
- **No bound on time is proved.** The slowest workload lowered a cap in small steps over 16.8 million
  random items. That averaged 27 µs a cap, or 91 µs at 64 bits, as the technique predicts.
- **A JavaScript build is about 100 times slower** than a native one on the tanks. Its answers match.

## 2027-01-07: review after the questions and the adds with a limit

One bug was found, and it costs only memory. No wrong answer, wrong refusal or panic on a valid range
was found.

### Bug
1. **A 64-bit array can take nearly twice the memory that README.md gives.**
   - Input: in an importing program, keep 5,000 arrays, such as the rows of a terrain, each made by
     `ClampedArray(List.filled(10_000, 1 << 40))`. Build it with `stet build`.
   - Right answer: about 460 MB, since README.md says "about 9.2 bytes an item".
   - What it did: it took 854 MB of resident memory, which is 17 bytes an item. With *longer* rows, of
     10,048 items, it took 471 MB.
   - Rows of 1,000 and 100,000 items also took 17 to 18 bytes an item, where 1,024 and 100,032 took
     under 10. It's the same if the rows start in 32 bits and an add moves them to 64.
   - One array shows it too. After `add(0, 1, 1 << 40)` on 4,000,001 small items, the program held 17
     bytes an item, and had peaked at 21. On 4,000,000 items those were 11 and 15.
   - Arrays that stayed in 32 bits took what README.md says, and so did single ones of 5 to 20 million
     items at either width.

### What was tried
- A separate caller against a plain list: about 6 million random updates, each followed by every
  kind of question, on arrays of 0 to 5 million items. It had ties, sorted items, ranges at the ends of
  sections, limits beside the items, and sums that just fit or just miss at 32 and 64 bits. About
  245,000 updates were rightly refused. Changing a copy left the original alone. It ran in optimized
  builds with and without AVX-512, and a small part in a development build. Wasm, JavaScript and
  slow/largest.sh weren't run.
- An add with a limit against the two calls that it replaces, on 400 mixes of data, job, size and
  width. The amounts reported matched. At worst it took 23% longer, which was 7 ns a call.
- Memory at many sizes. Neither a question nor a sum that's cut back to its limit made an array grow.
- In a program that used `stet add`: bad and empty ranges, a claim of its own about `add_with_cap`,
  `must not panic`, and two of the benchmarks. All behaved as README.md says.
- The slow case that README.md names and the owner accepted: a tally of ten million random items, half
  of them past the level, took 16 ms. Listing their stretches took 48 ms.
- Planted slips, in a copy. A cap or a tally that first read every item of its range still had its
  claims proved. So did a tally that went down to the summary of every block. Those cost only time,
  but README.md called more of that proved than is.

### For the owner to decide
Nothing new.

## 2027-01-07: review of other targets, deep trees and the caller's list

One new bug was found, and it costs only memory. The last review's bug is still open too. No wrong
answer, wrong refusal or panic on a valid range was found.

### Bug
1. **A 64-bit array made from a list that was cut down takes the memory of the list before the cut.**
   - Input: keep 2,000 rows of 10,048 items, each made as below. Build it with `stet build`.
     ```stet
     var list = List.filled_by(200_960, at => (1 << 40) + at)
     list.retain(item => item % 20 == 0)
     rows.push(ClampedArray(list))
     ```
   - Right answer: about 185 MB, since README.md says "about 9.2 bytes an item", and the caller keeps
     no list.
   - What it did: it took 3,246 MB of resident memory, which is 161 bytes an item. The same items took
     194 MB when passed as `copy list[..]`. With 0 in place of `1 << 40`, it took 97 MB, as promised.
   - `truncate` does the same as `retain`. A list that was built by `push` shows it less: rows of 10,048
     items took 14 bytes an item, against 9.4 from `List.filled_by`.
   - The last review's input doesn't cover this, since 10,048 is one of the sizes that were fine there.

### What was tried
- Every update and question against a plain list, in Wasm and JavaScript, which the last review left
  out: about 90,000 random updates in each. Values were near 2⁵³ and at the ends of 32 and 64 bits.
  Refusals and their wording were checked, and so was changing a copy and going back. The same caller
  ran 528,000 updates in each of a native build, a `--min` build and an importer's release.
- Deep trees, against a model of a few hundred runs: 200,000 updates at each of six sizes from 2²² + 1
  to 2³⁰ + 64 items. Those of up to 2³⁰ moved to 64 bits halfway. Wasm and JavaScript ran up to 2²⁶ + 1
  items, and the ticket's case 7 at both widths. slow/largest.sh passed. No arm64 build was run.
- One array read by several threads while each changed its own `Frozen` version, copies changed in
  tasks, and arrays that were built as constants. All matched the plain list.
- Arrays kept in a Map, a List and an optional, and called in `stet run` and an importer's tests. No
  call's time grew as if it copied the array. A development build was up to 50 times slower.
- The three older benchmarks, before and after the last ticket. The old calls kept their speed, to
  within this machine's noise.
- Memory after deep caps, long runs of updates and copies. On rows of 10,048 items or more, it stayed
  within 0.6 bytes an item of what README.md says.

### For the owner to decide
Nothing new.
