# Reviews

## 2027-01-08, at da96ce4
One bug was found.

### Bug: a layer that hasn't changed jumps between two named layers, even in one file given twice
**Input.** Two pits at one site, in cm above the ground. Two thin hoar layers are later seen as one.

| `a.xml`, 2026-12-01, snow height 70 | `b.xml`, 2026-12-08, snow height 65 |
|-|-|
| 43-70 PP F | 41-65 DF 4F |
| 42-43 SH F, `name: Nov 25` | 40-41 RG(SH) F, with a CT5 at 41 |
| 41-42 DF 4F | 0-40 RG P |
| 40-41 SH F, `name: Nov 20` | |
| 0-40 RG P | |

Run `tmp/main a.xml b.xml b.xml`, with and without `--briefing`.

**The right answer.** The two columns for `b.xml` are the same, and the located layer's change is `0`.
NOTES.md says that "giving the latest file twice makes its changes `0`". Either name is a fair match
for the RG(SH), but it can't be both, nor be unlocated in the very file that it was just seen in.

**What it did.** There's no `?` or other warning:

```text
    Layer          2026-12-01   2026-12-08      2026-12-08
*4  Nov 25         42-43 SH F   40-41 RG(SH) F  unlocated
*2  Nov 20         40-41 SH F   unlocated       40-41 RG(SH) F
```

The one CT5 is in both histories. The briefing has Nov 20 at a change of `-5`, and Nov 25 as
`unlocated` with `last seen 2026-12-08, expected near 42 cm`. With `b.xml` given once, it has them the
other way round.

It doesn't take a repeated file. Add the same layers as pits of 9 and 10 December, and the RG(SH) is
Nov 25, then Nov 20, then Nov 25, never with a `?`. So each day's briefing swaps which one is
unlocated, and one layer's test results are split between two histories.

It's uncommon. With the last pit given twice, a layer changed rows in 80 of 3,024 seasons made like
this one (also with DF(SH), FC(SH), and two crusts seen as FC(MFcr)), in 7 of 4,000 random seasons,
and in none of 10,000 short, plausible ones.

### For the owner to decide
These follow README.md or NOTES.md, but could hurt. Each was seen.
1. **`--deep` can hide a failure from the same morning.** Unnamed hoar at 109 cm has a CT3 at 09:00,
   and a second pit at 10:00 has just an ECTX. With `--deep 100`, the briefing shows the ECTX and
   `2 (109)`, and no failure. With two pits that have just a date, the files' names decide whether the
   CT3 is shown. If one time has an offset and the other hasn't, the earlier pit can be taken as the
   latest. Should a recent failure keep a layer's row?
2. **`--deep` can leave a failure on the wrong layer's row alone.** That hoar has a CT3 at its top, in
   the latest pit, and the slab over it has a CT20 at 20 cm deep. The hoar is only `2 (109)`, and the CT3
   is only on the slab's row, at depth 0, as "at its base". Yet the hoar is what the program holds to
   have failed. This bears on the open question in NOTES.md.
3. **A failure in no recorded layer is only ever in the briefing, until the next pit.** The report never
   has it. A CT3 below a short pit is gone once there's a second pit, even of the same date, and the
   briefing can then say `No weak layer has been recorded.`
4. **A `Layer`, `stratProfile` or `stbTests` with no namespace is skipped without a word,** as when a
   prefix is forgotten in a hand edit. A pit with hoar and a CT3 gave `No weak layer has been recorded.`
   and exit code 0. A single test with no namespace is read, so that its failure isn't hidden.
5. **A failure at a rounded base misses its hoar.** With named hoar at 19.99-21 over a top at 20, a CT3
   at 19.99 is shown for the slab below, and the hoar's row has no test.
6. **A short summer isn't noticed.** Depth hoar named on 15 May was matched to 1 November's, with no `?`.
7. **The briefing doesn't warn of a name with two histories,** as the report does. It just has two rows
   for the site, one of which may be unlocated.

### What else was tried, and held
- 4,000 random seasons, with gaps, empty pits, layers with no thickness and crossing names. None
  panicked, and each report was the same from either end. With `--deep`, every latest failure was
  printed, and every weak layer had one row or one entry.
- 19 command lines, most with an odd N. Odd times, numbers, names and test scores. UTF-16 and Shift JIS
  (which is refused).
- Files that were empty, cut short, 80 MB or nested 100,000 deep, and one profile inside another. A
  link, a pipe, a folder, a file name that isn't UTF-8, and a full disk for the output.
- Short, empty and scoured pits, and facets that round off step by step.
- 180 noisy daily pits of up to 40 layers took a second, and two pits of 250 look-alike layers three.

## 2027-01-08, second review, at 962e4ca
Two more bugs were found. The code hasn't changed since the review above, so its bug is still open.
Heights are in cm above the ground, and each example's pits are at one site.

### Bug 1: an unlocated weak layer is expected where the report's own matches rule it out
**Input.** A full pit, and then a short one in which the hoar is overlooked. Run `tmp/main a.xml b.xml`.

| `a.xml`, 2026-12-10, snow height 112 | `b.xml`, 2026-12-12, snow height 105 |
|-|-|
| 64-112 PP F | 80-105 PP F |
| 63-64 SH F, `name: Dec 4` | |
| 44-63 DF 4F | 64-80 DF 4F |
| 16-44 RG 1F | |
| 0-16 RG P | |

**The right answer.** The hoar is expected near 80 cm. The report matches the layers on both sides of
it, with no `?`, and they meet at 80. SPEC.md says that the order from the ground up is preserved.

**What it did.** It sends the forecaster 34 cm too low, under the slab that the hoar lay on, and says
that the pit stopped short of it. So hoar that's 25 cm deep is given as 59 cm deep. The history, the
closing list and the briefing all say this:

```text
    Layer          2026-12-10   2026-12-12
 5                 64-112 PP F  80-105 PP F
*4  Dec 4          63-64 SH F   unlocated
 3                 44-63 DF 4F  64-80 DF 4F

*4  Dec 4  2026-12-10  63-64 SH F  expected near 46 cm, below the recorded layers
```

It also happens in full pits, where a repeated name settles the match. Here the hoar lay on `Nov slab`,
so it belongs near 100 cm. It's `expected near 61 cm`, which is 9 cm under that slab's base:

| 2026-12-01, snow height 80 | 2026-12-08, snow height 130 |
|-|-|
| 61-80 DF 4F | 100-130 DF 4F |
| 60-61 SH F, `name: Dec 4` | |
| 40-60 RG 1F, `name: Nov slab` | 70-100 RG 1F, `name: Nov slab` |
| 0-40 RG P | 0-70 RG P |

In 71 of 6,000 simulated seasons of three to six pits, the closing list had a weak layer on the wrong
side of a located layer that an earlier pit had shown it with, by 2 to 41 cm.

### Bug 2: naming a layer can cut it off from its history and its failure
**Input.** Run `tmp/main a.xml b.xml c.xml`, with and without the name in `c.xml`.

| `a.xml`, 2026-12-08, snow height 96 | `b.xml`, 2026-12-10, snow height 89 | `c.xml`, 2026-12-17, snow height 75 |
|-|-|-|
| 76-96 DF 4F, `name: Wind slab` | 74-89 DF 4F | 60-75 RG 1F |
| 63-76 DF 4F | 62-74 RG(FC) 4F, with a CT4 at 70 | 51-60 FC 4F, `name: Dec facets` |
| 36-63 DF 4F | 37-62 DF 4F | 32-51 RG 1F |
| 0-36 RG P | 0-37 RG P | 0-32 RG P |

**The right answer.** `Dec facets` has a history of three pits, with the CT4. Without that name, those
three layers are one unnamed row with no `?`. README.md says of a name that "Once is enough, in any
pit, and the layer is followed both ways from there." No other name is on that row.

**What it did.** With the name, the row is split in two:

```text
    Layer          2026-12-08   2026-12-10       2026-12-17
*5  Wind slab      76-96 DF 4F  74-89 DF 4F      60-75 RG 1F
*4                 63-76 DF 4F  62-74 RG(FC) 4F  unlocated
*3  Dec facets                                   51-60 FC 4F
```

The history of `Dec facets` has one pit and no test, and the briefing calls it `new`. The CT4 is on an
unnamed layer that's now `unlocated`. The row is whole again if `Wind slab`, a different layer, loses
its name, or if `Dec facets` is repeated in `b.xml`.

It's rare. A new name was put on facets, hoar or a crust in an unnamed row 11,400 times. That changed
the row 16 times, and 6 of those lost a match that had no `?`, with all the history before it.

### For the owner to decide
These are beside the seven above. Each was seen.
1. **A test that held, but has a depth, replaces a real failure in the briefing.** Hoar has a CT3, and in
   the next pit a test at its depth has the score `CTN`. Its row then has just `CTN on 2026-12-04`, and
   "No failure" is blank. With `noFailure` and a depth, it has `CT`. NOTES.md counts both as failures, but
   README.md says that "a later test with no failure doesn't erase them". Should they be refused?
2. **Two tests that tell of a failure are printed as having held:** a saw test with `noFailure` and a
   cut of 30/100 but no depth, and a test with just `<noFailure>false</noFailure>`.
3. **Nearly equal names keep things apart, with no warning.** `Dec 4` isn't `Dec4`, `Dec 4.` or
   `Dec 4, still reactive`, so unchanged hoar is unlocated and starts a second row. `Joe's` and `Joe’s`
   are two sites. NOTES.md's "without regard to spacing" only holds for how much space is between words.
4. **Naming a slab often changes its matches.** A new name did so 534 times in 11,976, and repeating
   the name that its row already had did so 202 times in 9,223.

### What else was tried, and held
- In those 6,000 seasons, repeating a row's name on its facets, hoar or crust never changed the row. An
  added pit with no layers changed no match of hoar, and a lone pit given twice always matched itself.
  Taking all the tests out changed hoar's matches in one season.
- The years 1 and 9999, offsets with no colon, and names with accents, `ß` or a no-break space.
- Running through a link, eight at once, with another locale, time zone or `PYTHONPATH`, and beside a
  stray `caaml.py`. With no `main.foreign` it says what's missing. Its own report is refused as a pit.
- 600 unrelated pits of 15 layers at one site took 11 seconds, and 150 daily pits that grow to 150 thin
  layers took one.

## 2027-01-08, after the ticket that followed these reviews
The three bugs above are fixed. So are the first review's point 4, on namespaces, and the second's
point 1, on tests that held. The owner has left the other points as they are.
