# Reviews

## 2027-01-08, at da96ce4
One bug was found.

### Bug: a layer that hasn't changed jumps between two named layers, even in one file given twice
**Input.** Two pits at one site, in cm above the ground. Two thin hoar layers are later seen as one.

| `a.xml`, 2026-12-01, snow height 70 | `b.xml`, 2026-12-08, snow height 65 |
|-|-|
| 43-70 PP F | 41-65 DF 4F |
| 42-43 SH F, `name: Nov 25` | 40-41 RG(SH) F, with a CT5 at 41 |
| 41-42 DF 4F | 0-40 RG P |
| 40-41 SH F, `name: Nov 20` | |
| 0-40 RG P | |

Run `tmp/main a.xml b.xml b.xml`, with and without `--briefing`.

**The right answer.** The two columns for `b.xml` are the same, and the located layer's change is `0`.
NOTES.md says that "giving the latest file twice makes its changes `0`". Either name is a fair match
for the RG(SH), but it can't be both, nor be unlocated in the very file that it was just seen in.

**What it did.** There's no `?` or other warning:

```text
    Layer          2026-12-01   2026-12-08      2026-12-08
*4  Nov 25         42-43 SH F   40-41 RG(SH) F  unlocated
*2  Nov 20         40-41 SH F   unlocated       40-41 RG(SH) F
```

The one CT5 is in both histories. The briefing has Nov 20 at a change of `-5`, and Nov 25 as
`unlocated` with `last seen 2026-12-08, expected near 42 cm`. With `b.xml` given once, it has them the
other way round.

It doesn't take a repeated file. Add the same layers as pits of 9 and 10 December, and the RG(SH) is
Nov 25, then Nov 20, then Nov 25, never with a `?`. So each day's briefing swaps which one is
unlocated, and one layer's test results are split between two histories.

It's uncommon. With the last pit given twice, a layer changed rows in 80 of 3,024 seasons made like
this one (also with DF(SH), FC(SH), and two crusts seen as FC(MFcr)), in 7 of 4,000 random seasons,
and in none of 10,000 short, plausible ones.

### For the owner to decide
These follow README.md or NOTES.md, but could hurt. Each was seen.
1. **`--deep` can hide a failure from the same morning.** Unnamed hoar at 109 cm has a CT3 at 09:00,
   and a second pit at 10:00 has just an ECTX. With `--deep 100`, the briefing shows the ECTX and
   `2 (109)`, and no failure. With two pits that have just a date, the files' names decide whether the
   CT3 is shown. If one time has an offset and the other hasn't, the earlier pit can be taken as the
   latest. Should a recent failure keep a layer's row?
2. **`--deep` can leave a failure on the wrong layer's row alone.** That hoar has a CT3 at its top, in
   the latest pit, and the slab over it has a CT20 at 20 cm deep. The hoar is only `2 (109)`, and the CT3
   is only on the slab's row, at depth 0, as "at its base". Yet the hoar is what the program holds to
   have failed. This bears on the open question in NOTES.md.
3. **A failure in no recorded layer is only ever in the briefing, until the next pit.** The report never
   has it. A CT3 below a short pit is gone once there's a second pit, even of the same date, and the
   briefing can then say `No weak layer has been recorded.`
4. **A `Layer`, `stratProfile` or `stbTests` with no namespace is skipped without a word,** as when a
   prefix is forgotten in a hand edit. A pit with hoar and a CT3 gave `No weak layer has been recorded.`
   and exit code 0. A single test with no namespace is read, so that its failure isn't hidden.
5. **A failure at a rounded base misses its hoar.** With named hoar at 19.99-21 over a top at 20, a CT3
   at 19.99 is shown for the slab below, and the hoar's row has no test.
6. **A short summer isn't noticed.** Depth hoar named on 15 May was matched to 1 November's, with no `?`.
7. **The briefing doesn't warn of a name with two histories,** as the report does. It just has two rows
   for the site, one of which may be unlocated.

### What else was tried, and held
- 4,000 random seasons, with gaps, empty pits, layers with no thickness and crossing names. None
  panicked, and each report was the same from either end. With `--deep`, every latest failure was
  printed, and every weak layer had one row or one entry.
- 19 command lines, most with an odd N. Odd times, numbers, names and test scores. UTF-16 and Shift JIS
  (which is refused).
- Files that were empty, cut short, 80 MB or nested 100,000 deep, and one profile inside another. A
  link, a pipe, a folder, a file name that isn't UTF-8, and a full disk for the output.
- Short, empty and scoured pits, and facets that round off step by step.
- 180 noisy daily pits of up to 40 layers took a second, and two pits of 250 look-alike layers three.
