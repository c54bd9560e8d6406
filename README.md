# Buried snow layer tracker

This program is for an avalanche forecaster who digs snow pits through the winter and records them as
CAAML files. It matches the layers from one pit to the next, so that you can follow each weak layer as
it's buried and compressed. Its matches are suggestions, so read [Limits](#limits) before you rely on them.

## Daily use
Run `stet build` once, which needs Python 3.11 or later and a C compiler. It writes the program to
`tmp/main`. If you move that, keep `main.foreign` beside it.

### The report
Give the program one winter's files, from any sites and in any order.

    tmp/main examples/*.xml

```text
Heights are in cm above the ground. * is a weak layer, and ? a doubtful match.

== North Bowl ==

    Layer          2026-12-04 09:30  2026-12-12 09:30  2026-12-21 09:30  2027-01-03 09:30
    (snow height)  45.5              74                82                82
 7                                                                       67-82 PP F
 6                                                     60-82 PP F        54-67 RG 1F
 5                                   39-74 PP F        37-60 DF 4F+      35-54 RG 1F+
*4  Dec 4 hoar     44-45.5 SH F      38-39 SH F        unlocated         34-35 SHxr 4F
 3                 20-44 DF 4F       19-38 RG 1F       19-37 RG 1F+      18-34 RG P
 2                 18-20 MFcr K      17-19 MFcr K      17-19 MFcr K      16-18 MFcr P+
*1                 0-18 FC 4F        0-17 FC 4F        0-17 DH 4F        unlocated

Layer 4: Dec 4 hoar
Pit               Height     Depth  Thickness  Grains  Hardness  Tests and notes
2026-12-04 09:30  44-45.5        0        1.5  SH      F         CTN (whole pit)
2026-12-12 09:30  38-39         35          1  SH      F         CT6 SC
2026-12-21 09:30  unlocated                                      expected near 38 cm
2027-01-03 09:30  34-35         47          1  SHxr    4F        CT17 SP, ECTP19

Weak layers that are unlocated in the latest pit, and may still be there:
    Layer  Last seen         As          Now
*1         2026-12-21 09:30  0-17 DH 4F  expected near 16 cm, below the recorded layers
```

Each row is one layer, and each column is one pit. `--columns N` sets how many pits go side by side,
which is four by default.

A layer is **weak** all season if, in any pit, it's named, flagged as a concern, made of facets or hoar,
or fails in a test. A weak layer that a pit doesn't show is **unlocated**. It's never assumed gone, and
the report says where to dig for it.

### Naming a layer
Write `name: Dec 4 hoar` in a layer's comment, on a line of its own or between semicolons. The layer
then gets a history in the report. You only need to name it once, in any pit.

To overrule a match, give the right layer the same name in the other pit. To keep two layers apart, give
them different names.

### The morning briefing
The briefing shows every site's weak layers as of that site's latest pit. It has the same matches as
the report.

    tmp/main --briefing examples/*.xml examples/ridge/*.xml

```text
Heights are in cm above the ground, and depths in cm below the surface.

Site        Latest pit        Days old  Snow height  No failure
North Bowl  2027-01-03 09:30         0           82
Ridge       2026-12-31 11:00         2           70  ECTX

== Dec 4 hoar ==
Site        Layer  Height     Depth  Change  Grains  Hardness  Tests and notes
North Bowl      4  34-35         47     +12  SHxr    4F        CT17 SP, ECTP19 on 2027-01-03 09:30
Ridge              not named

== Unnamed weak layers ==
Site        Layer  Height     Depth  Change  Grains  Hardness  Tests and notes
North Bowl      1  unlocated                 DH      4F        last seen 2026-12-21 09:30, expected near 16 cm, below the recorded layers
Ridge           2  39-40         30     new  SH      F         CT12 on 2026-12-31 11:00

== Failures in no recorded layer ==
Site   Height  Depth  Test
Ridge      12     58  CT24
```

- "Days old" counts from the newest of all the pits, and not from today.
- "No failure" lists the tests that held in the latest pit.
- "Change" is how much deeper a layer is than in the previous pit that located it.
- "Tests and notes" has the layer's failures from the last pit where it had any, however long ago, and
  its last doubtful match.

To shorten the briefing, add `--deep N`, where N is a whole number of at least 1. Unnamed weak layers
that are more than N cm deep then go in a short list.

    tmp/main --briefing --deep 60 examples/bowl-2026-12-*.xml

```text
Heights are in cm above the ground, and depths in cm below the surface.

Site        Latest pit        Days old  Snow height  No failure
North Bowl  2026-12-21 09:30         0           82  ECTX

== Dec 4 hoar ==
Site        Layer  Height     Depth  Change  Grains  Hardness  Tests and notes
North Bowl      4  unlocated                 SH      F         last seen 2026-12-12 09:30, expected near 38 cm; CT6 SC on 2026-12-12 09:30

== Unnamed weak layers deeper than 60 cm ==
Site        Layers (depth)
North Bowl  1 (65)
```

Named and unlocated layers keep their rows. So does a deep layer that a test failed in or against in the
latest pit, unless that failure is also on the row of a named layer, or of a weak one within N cm.

### When it refuses
If any file can't be read, the program names each such file, prints nothing else and exits with 1. It does
the same if two successive pits at a site are more than 180 days apart, since they seem to be from
different winters. A wrong command line, such as `--deep` without `--briefing`, exits with 2.

## How layers are matched
Each pit is compared with all the layers seen so far at its site, including the unlocated ones.

1. Layers with the same name are matched, unless that goes against an order that the pits show.
2. An unchanged layer stays on its row, unless a name says otherwise. A layer is unchanged if it and
   both its neighbors have the same classes of grain, hardness and thickness as in the last pit. It may
   have moved by up to 5 cm if it can't be taken for another such layer, or have sunk further if no
   other three layers look like those.
3. Facets, hoar and crusts are matched by grain, hardness, thickness and position, allowing for aging
   and settling. For this step, neighboring slabs that look alike count as one.
4. The slabs between them are matched as you recorded them. New and melted snow are left unmatched.

## The files that it reads
Each file is a CAAML 6 `SnowProfile`, which is parsed by Python's `xml.etree.ElementTree`. Only these
elements are read, and `examples/` has whole files to copy from.

| In | Required | Optional |
|-|-|-|
| `SnowProfile` | `locRef/name`, `timeRef/recordTime/TimeInstant/timePosition` | |
| `snowProfileResultsOf/SnowProfileMeasurements` | `dir`, `snowPackCond/hS/Components/height` | |
| its `stratProfile/Layer` | `depthTop`, `thickness` | `grainFormPrimary`, `grainFormSecondary`, `hardness`, `hardnessTop`, `hardnessBottom`, `layerOfConcern`, `metaData/comment` |
| its `stbTests/…Test` | `failedOn/Layer/depthTop`, `noFailure` or a score that says it held | in `failedOn/Results`: `testScore`, `fractureCharacter`, `releaseType`, `fracturePropagation`, `cutLength` with `columnLength` |

`depthTop` places a layer's top. It's a depth below the surface if `dir="top down"`, and a height above
the ground if `dir="bottom up"`. Lengths are in `mm`, `cm` (the default) or `m`. Grains are ICSSG codes
such as `FCxr`, and hardness is on the hand scale, as in `4F`, `4F+` or `4F-1F`. The scores that say a
test held are CTN, ECTX, RB7, STN and DTN.

Exporters round, so a layer's base is moved by up to 0.1 cm to meet the layer or the ground under it.
NOTES.md has the finer rules for reading, matching and printing.

## Limits

### Matching
**A match can be wrong, even where it has no `?`.** Repeat a name to settle it. This table shows what
became of hoar in 300 simulated seasons of weekly pits. The snow was uneven, one thin layer in five was
overlooked, and slabs were recorded either merged or split.

| Season | Sightings | Followed | Left unlocated | Matched wrongly | Wrongly, with no `?` |
|-|-|-|-|-|-|
| Slabs are pencil hard after six weeks | 7,418 | 99.5% | 0.1% | 0.4% | 0.4% |
| After three weeks, so more are merged | 7,420 | 99.0% | 0.2% | 0.8% | 0.8% |
| The last five of the 14 weeks have melt | 5,461 | 90.9% | 3.7% | 5.4% | 3.8% |
| Half of the pits stop 50 to 120 cm down | 5,218 | 98.4% | 0.2% | 1.4% | 1.3% |
| Depths vary by 20% (one standard deviation) | 7,565 | 85.8% | 7.2% | 7.0% | 6.8% |

The last three seasons are otherwise like the first. Matching was tuned on simulations like the first
two, and not on real pits or uneven ground. In trials with slabs that hardly age, or with much more
uneven snow, 3% to 7% were matched wrongly.

Whether you record slabs as one or as several usually doesn't affect a weak layer. It can in these cases:
- The weak layer is or was a slab itself, and looks the same as its neighbor.
- You record slabs that differ in grain or hardness as one, which loses evidence.
- The parts of slabs beside a layer are unchanged, which keeps it on its row, though the whole slabs aren't.
- The layer's match would cross an earlier match of slabs, as in about one simulated season in 5,000. It's
  left unlocated, and goes on in a new row until you give it one name in both pits.
- An unlocated layer's expected height is moved to keep it on the right side of a located slab. That
  changes no match, so repeat the layer's name if you find it there.

A summer of 180 days or less isn't noticed. Pits from 15 May and 1 November are matched as one winter's.

### Names
- `Dec 4` and `Dec4` are different names.
- Naming a slab may change its matches. A new name for facets, hoar or a crust doesn't change its earlier
  ones, unless its row already has another name.
- If a name goes against the order in your pits, it gets two histories. The report warns of that, but the
  briefing doesn't.
- **`not named` doesn't mean that the layer is absent,** since a name never affects another site. In the
  briefing above, Ridge's layer 2 may well be the Dec 4 hoar.

### Failures that you could miss
- A failure in no recorded layer is never in the report, and leaves the briefing with the site's next pit.
- A site has only one latest pit, so the briefing may leave out the failures of another from the same day.
- The short list doesn't show that a layer failed in an earlier pit, or that its match was doubtful.
- `<noFailure>false</noFailure>` is read as a test that held. So is a saw test with `noFailure` and a cut
  but no depth.
- A failure doesn't move with a rounded base. If hoar is recorded at 19.99-21 cm over a top at 20, a
  failure at 19.99 is shown for the lower layer alone. One just under the ground gets its file refused.

### Files and speed
- A time of day needs its seconds, as in `2026-12-04T09:30:00`.
- A layer or a test in another XML namespace is skipped without a warning.
- A thousand pits of up to 101 layers take about five seconds. Two pits of 250 look-alike layers take
  about as long, and two of 500 take a minute or two. A pit with new names is matched more than once, so
  it can take twice as long or more.

### What the proofs leave out
- **They don't say that a match by looks is right.** They'd hold even if every such match were wrong, or
  none were made. A layer's history is only as good as its matches.
- They start from the values that Python found in the XML, so they don't cover anything that it skips.
- They stop at each table's rows and cells. They don't cover how a height or a grain is spelled, or how
  the tables are laid out and put together.

## What's proved and what's only tested
`stet prove --thorough` checks the proofs, and `stet test --thorough --scripts` runs the tests.

These are **proved** for all pits and seasons:
- A pit that's accepted both from the top and from the bottom is the same pit, if each depth and its
  height add up to the snow height. Rounding a base to 0.001 cm doesn't part it from what was
  measured there.
- Reading keeps each layer and test once. It only moves a base that's within 0.1 cm of what's under
  it, and no top or failure. Layers are only refused as overlapping if such a move can't part them.
- Each pit is in one table at its site, in order of time, and each of its layers is on exactly one row.
- Matched layers never cross, and a row never has two names.
- A layer that repeats a row's name joins that row, unless another match by name is in the way.
- Facets or hoar only go on to a layer with none where that layer repeats the row's name.
- A layer is weak exactly as described above. Every failure in or against a recorded layer makes a layer
  that it touches weak.
- A test with a score for holding, and no other result, is read as having held. Any other is only read so
  if it has `noFailure`, and no depth, character, release, propagation or score for a failure.
- Once a weak layer has been seen, every later pit shows it as located or unlocated. The report's closing
  list has just those that the latest pit leaves unlocated.
- An unlocated layer is never expected on the wrong side of a located one that a pit showed it with.
- For each pit that located a layer, its history has just the failures that touched it and the tests that
  held. For any other pit, it has no tests.
- Each weak layer has one row in the briefing, or one entry in the short list as described above. Its
  number and depth agree with the report, and a row's change and failures are from the right pits.
- Every failure in a site's latest pit is in the briefing, with or without `--deep`.
- A site is shown as `not named` exactly when none of its layers has the section's name.

Three things are **checked on every run**: that every file gave a pit, that a pit's layers don't overlap,
and that no successive pits at a site are more than 180 days apart.

These are **only tested**, mostly on generated pits and seasons:
- The XML's numbers, codes, times and names are read correctly, and the right files and command lines are
  refused. That includes a file that gives two layers one name, which the proof about names relies on.
- A pit is refused from both ends or from neither, and the whole report is the same from either end.
- The matches are about as good as the table above says, and the right ones get a `?`.
- An unlocated layer is looked for where settling would have taken it, and is found again by its looks.
  The closing list and the briefing print its expected height.
- An unchanged layer stays on its row. A new name for facets, hoar or a crust keeps its earlier matches.
- Merging or splitting like slabs doesn't change the matches between facets and hoar.
- `--deep` changes no match.
- The printed report and briefing agree with what was recorded, including their order, spelling and notes.
