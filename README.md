# Buried snow layer tracker

Matches layers across a season's CAAML snow pit profiles, so that a forecaster can follow each weak
layer as it's buried and compressed.

Building it needs Python 3.11 or later and a C compiler. Keep `main.foreign` beside the program.

    stet build
    tmp/main examples/*.xml

```text
Heights are in cm above the ground. * is a weak layer, and ? a doubtful match.

== North Bowl ==

    Layer          2026-12-04 09:30  2026-12-12 09:30  2026-12-21 09:30  2027-01-03 09:30
    (snow height)  45.5              74                82                82
 7                                                                       67-82 PP F
 6                                                     60-82 PP F        54-67 RG 1F
 5                                   39-74 PP F        37-60 DF 4F+      35-54 RG 1F+
*4  Dec 4 hoar     44-45.5 SH F      38-39 SH F        unlocated         34-35 SHxr 4F
 3                 20-44 DF 4F       19-38 RG 1F       19-37 RG 1F+      18-34 RG P
 2                 18-20 MFcr K      17-19 MFcr K      17-19 MFcr K      16-18 MFcr P+
*1                 0-18 FC 4F        0-17 FC 4F        0-17 DH 4F        unlocated

Layer 4: Dec 4 hoar
Pit               Height     Depth  Thickness  Grains  Hardness  Tests and notes
2026-12-04 09:30  44-45.5        0        1.5  SH      F         CTN (whole pit)
2026-12-12 09:30  38-39         35          1  SH      F         CT6 SC
2026-12-21 09:30  unlocated                                      expected near 38 cm
2027-01-03 09:30  34-35         47          1  SHxr    4F        CT17 SP, ECTP19

Weak layers that are unlocated in the latest pit, and may still be there:
    Layer  Last seen         As          Now
*1         2026-12-21 09:30  0-17 DH 4F  expected near 16 cm, below the recorded layers
```

Give it a file for each pit, from any sites and in any order. `--columns N` sets how many pits go
side by side, which is four by default. If any file can't be read, it names them all, prints no
report and exits with 1. A wrong command line exits with 2.

Give it one winter at a time. If two successive pits at a site are more than 180 days (of 24 hours)
apart, it says that they seem to be from different winters, names both files of each such pair, prints
no report and exits with 1. Pits at different sites aren't compared. A shorter summer isn't noticed:
pits from 15 May and 1 November are matched as if they were from one winter.

## The morning briefing
`--briefing` prints a briefing across all the sites instead of the report. It has the same matches,
refusals and exit codes, and `--columns` doesn't affect it.

    tmp/main --briefing examples/*.xml examples/ridge/*.xml

```text
Heights are in cm above the ground, and depths in cm below the surface.

Site        Latest pit        Days old  Snow height  No failure
North Bowl  2027-01-03 09:30         0           82
Ridge       2026-12-31 11:00         2           70  ECTX

== Dec 4 hoar ==
Site        Layer  Height     Depth  Change  Grains  Hardness  Tests and notes
North Bowl      4  34-35         47     +12  SHxr    4F        CT17 SP, ECTP19 on 2027-01-03 09:30
Ridge              not named

== Unnamed weak layers ==
Site        Layer  Height     Depth  Change  Grains  Hardness  Tests and notes
North Bowl      1  unlocated                 DH      4F        last seen 2026-12-21 09:30, expected near 16 cm, below the recorded layers
Ridge           2  39-40         30     new  SH      F         CT12 on 2026-12-31 11:00

== Failures in no recorded layer ==
Site   Height  Depth  Test
Ridge      12     58  CT24
```

**`not named` doesn't mean that the layer is absent.** It only says that no layer at that site has
that name, since a name never affects matching at another site. Ridge's layer 2 may well be the
Dec 4 hoar. Name it in one of Ridge's pits, and it moves to that section.

- Each site is shown as of its own latest pit. "Days old" is the whole days from that pit to the newest
  of all, and not to today. "No failure" has that pit's tests in which nothing failed.
- Names go by the least depth at which a latest pit locates them. Those that none locates come last.
- Each weak layer has one row, with its number in the report. "Change" is how much deeper it is than in
  the last earlier pit that located it, or `new` if none did. An unlocated layer has its last looks.
- A row has the failures in or against its layer from the last pit that had any, however long ago, and
  its last doubtful match. A later test with no failure doesn't erase them.
- The last section has the latest pits' failures that touch no recorded layer, as in a gap or below a
  short pit. It's left out if there are none, as is the one for unnamed layers.

### Shortening it
With `--briefing --deep N`, an unnamed weak layer whose Depth is more than N cm goes in a short list
instead of having its row. The list follows the section for unnamed layers, and is left out if it's
empty. It gives each site's layers from the surface down, by number and depth:

```text
== Unnamed weak layers deeper than 60 cm ==
Site   Layers (depth)
Bowl   5 (65), 1 (145)
Ridge  1 (80)
```

These keep their rows:
- A named layer, a layer at exactly N cm, and an unlocated layer, which has no depth.
- **A deep layer that a test failed in or against in its site's latest pit,** so that the failure isn't
  lost. It does go in the list if each such failure is also on the row of a named layer, or of a weak
  one within N cm, as one on the boundary between them is.

The list has no tests or notes, so it doesn't show that a layer failed in an earlier pit, or that its
match was doubtful. N is a whole number of at least 1. Any other N, or `--deep` without `--briefing`,
is a wrong command line.

## Naming a layer
Write `name: Dec 4 hoar` in the layer's comment, on a line of its own or between semicolons. Once is
enough, in any pit, and the layer is followed both ways from there. To overrule a match, give the
right layer the same name in the other pit. To keep two layers apart, give them different names.

A new name for facets, hoar or a crust doesn't change its matches in earlier pits, unless its row
already has another name. **Naming a slab may change them,** since a named slab is no longer taken as
one with its like neighbors.

Layers of one name share one row and one history, unless that goes against an order that the pits
show, directly or through other matched layers. Then each has its own history, with a warning.

## How layers are matched
Each pit is aligned with all the layers seen so far at its site, including the unlocated ones.
Layers are compared by grain, hardness and thickness, allowing for the way snow ages, and by their
distance from the match below, allowing for settling. New snow and melted snow are left unmatched.

A layer that hasn't changed since the last pit stays on its row, unless a name says otherwise. That's
if it and the layers on each side of it have the same classes of grain, hardness and thickness as they
had. It may have moved by up to 5 cm, if it can't be taken for another such layer, or have sunk further,
if no other three layers look like those.

Of the rest, facets, hoar and crusts are matched first, with neighboring slabs of the same grain and hardness
taken as one. So it doesn't matter to their matches whether you record such slabs as one or as
several. The slabs are then matched between them, as you recorded them.

An unlocated layer is expected where settling would have taken it. That may be inside a neighbor, since
hoar can hide in slabs that are recorded as one. But if it would be at or under the base of a located
layer that a pit showed below it, it's expected near the top of the highest such layer. Likewise, if it
would be at or over the top of one that a pit showed above it, it's expected near the base of the
lowest. **This rule comes first, so merging or splitting like slabs can change such an estimate.** It
changes no match, so if you find the layer there, repeat its name.

**Matching is judgment, and isn't always right, even where there's no `?`.** These are the later
sightings of hoar in 300 simulated seasons of weekly pits, with uneven snow, one thin layer in five
overlooked, and each pit's slabs recorded either merged or split:

| Season | Sightings | Followed | Left unlocated | Matched wrongly | Wrongly, with no `?` |
|-|-|-|-|-|-|
| Slabs are pencil hard after six weeks | 7,418 | 99.5% | 0.1% | 0.4% | 0.4% |
| After three weeks, so more are merged | 7,420 | 99.0% | 0.2% | 0.8% | 0.8% |
| The last five of the 14 weeks have melt | 5,461 | 90.9% | 3.7% | 5.4% | 3.8% |
| Half of the pits stop 50 to 120 cm down | 5,218 | 98.4% | 0.2% | 1.4% | 1.3% |
| Depths vary by 20% (one standard deviation) | 7,565 | 85.8% | 7.2% | 7.0% | 6.8% |

The last three are otherwise like the first. The weights were tuned on simulations like the first
two, and haven't been calibrated on real pits. In trials with slabs that hardly age or much more
uneven snow, 3% to 7% were matched wrongly. Matching isn't tuned for uneven ground. So treat a match
as a suggestion, and repeat a name to settle it.

How slabs are recorded can still matter in these cases:
- A weak layer is a slab itself, or used to be one. It can't be told from a neighbor that looks the same.
- Slabs that differ in grain or hardness are recorded as one, which loses evidence.
- The parts of slabs on each side of a layer are unchanged, which keeps it on its row, though the
  whole slabs aren't.
- In about one simulated season in 5,000, a weak layer's match would cross an earlier match of slabs,
  which is never undone. It's left unlocated and the layer goes on in a new row, until you give it
  one name in both pits.

## The CAAML that's read
A CAAML 6 `SnowProfile`, parsed by Python's `xml.etree.ElementTree`. Other elements are ignored.
The profile itself needs CAAML's namespace. Inside it, an element with no namespace is read as CAAML's
own, so a forgotten prefix does no harm. Elements of other namespaces are ignored.

| In | Required | Optional |
|-|-|-|
| `SnowProfile` | `locRef/name`, `timeRef/recordTime/TimeInstant/timePosition` | |
| `snowProfileResultsOf/SnowProfileMeasurements` | `dir`, `snowPackCond/hS/Components/height` | |
| its `stratProfile/Layer` | `depthTop`, `thickness` | `grainFormPrimary`, `grainFormSecondary`, `hardness`, `hardnessTop`, `hardnessBottom`, `layerOfConcern`, `metaData/comment` |
| its `stbTests/…Test` | `failedOn/Layer/depthTop`, `noFailure` or a score that says it held | in `failedOn/Results`: `testScore`, `fractureCharacter`, `releaseType`, `fracturePropagation`, `cutLength` with `columnLength` |

`depthTop` places a layer's top: below the surface if `dir="top down"`, and above the ground if
`dir="bottom up"`. Lengths are in `mm`, `cm` (the default) or `m`. Grains are ICSSG codes such as
`FCxr`, and hardness is on the hand scale, as in `4F`, `4F+` or `4F-1F`.

A test had no failure if its score is CTN, ECTX, RB7, STN or DTN, with or without the prefix, and it has
no other result. Any depth is then ignored, and it needs no `noFailure`. A test with `noFailure` and a
depth but no results contradicts itself, so its file is refused.

Exporters round, so a pit's layers are taken in the order of their tops. A base that's within 0.1 cm
of the top of the layer under it, or of the ground for the lowest, is moved there. That's judged by
heights rounded to 0.001 cm, and the moved base is used everywhere. Tops, failures, the snow height
and layers with no thickness never move. A larger gap stays a gap. A file is refused for a larger
overlap, a base further under the ground, or a move that would leave a layer no thickness.

A failure that was measured at such a base is left behind by it. If hoar is recorded at 19.99-21 cm
over a top at 20, a failure at 19.99 is in the lower layer alone, and isn't shown for the hoar. One at
a base that's 0.01 cm under the ground gets its file refused.

## What's proved and what's tested
The proofs hold for all pits and seasons, but they share three limits:
- **They don't say that a match by looks is right.** They'd still hold if every such match were wrong,
  or none were made. A layer's history, failures and change are only as good as its matches.
- They start from the values that Python found in the XML. A layer or a test that it skips, such as a
  `Layer` in another namespace, isn't covered.
- They stop at each table's rows and cells. They don't cover how a height or a grain is spelled, lining
  the tables up, or putting the sections together.

Proved:

- Matched layers never cross, between any two pits at a site.
- A pit that's accepted both from the top and from the bottom is the same pit, in whatever order its
  layers are listed. That's if each depth and its height add up to the snow height, to nine decimal
  places. Rounding to 0.001 cm doesn't part a layer's base from a layer or a failure measured there.
- A layer counts as weak exactly when, in some pit, it's named, flagged, made of facets or hoar, or
  failed in a test. Once seen, it's located or unlocated in every later pit. Where a weak layer is
  unlocated, its cell in the columns says so, as does its history if it's named. The closing list has
  just the weak layers that the latest pit leaves unlocated, and the all-clear is given only if there
  are none.
- Reading keeps each layer and test once. Each pit is kept once, at its site, in order of time, and is
  in one table. Each of its layers is on exactly one row of that table.
- A row joins just the layers that were matched, is next looked for by its latest looks, and never
  has two names. Once a row is mainly facets or hoar, or has any surface hoar, it only goes on to
  a layer with no facets or hoar where that layer repeats the row's name.
- Where a layer is located, its history has just the failures in it or at its top or base, and the
  tests with no failure, marked "whole pit". Where it's unlocated, it has no tests.
- No report is made from fewer pits than there were files, though only because that's checked on
  every run.
- As each pit is added, a layer that repeats a row's name joins that row, unless another match by
  name is in the way. It's in the way if it has taken the same row or layer, or if the earlier pits
  show the two rows in the opposite order, directly or through other matched layers.
- Every failure in or against a recorded layer makes a layer that it touches weak. Between two layers
  that touch, that's the lower one, and not the upper one unless it has no thickness. One at a layer's
  base makes that layer weak if no other layer has its top there.
- In a pit that's accepted, a base is moved exactly when its layer has some thickness and it's within
  0.1 cm of the top under it, or of the ground for the lowest. None moves by more, no top or failure
  moves, and no layer loses all its thickness. Layers are refused as overlapping only if such a move
  can't part them, or if they're at just the same heights.
- No site is tracked if two of its successive pits are more than 180 days apart. The check for that
  is made on every run, and stops just the seasons that have such a pair.
- A failure in a site's latest pit is on the briefing's row for a weak layer that it touches, with
  `--deep` or without. If it touches no layer, it's in the last section. A row has just the failures
  that touched its layer, from the last pit where any did. **A site has only one latest pit,** so the
  failures of another pit from the same day may be left out.
- Each weak layer has exactly one row in the briefing, or else one entry in the short list where
  "Shortening it" says so. No other layer has either.
  - A row has the layer's number, and its height and depth in the latest pit or else `unlocated`, as
    the report does. Its change is from the last earlier pit that located it.
  - The short list's entries have the layers' numbers and depths, and go from the surface down.
  - A site gets a `not named` row exactly when none of its layers has the section's name.
- With no `--deep`, no layer is in the short list. With any N, the named layers' sections are the same.
- A test whose score says that it held, and that has no other result, is read as having no failure,
  whatever its depth. So it makes no layer weak and replaces no failure. Any other test is
  only read so if it has `noFailure`, and no depth, character, release, propagation or score for a
  failure. One with `noFailure` and no results is never read as a failure.
- An unlocated layer's top is expected above the base of every located layer that a pit showed below
  it, and under the top of every one that a pit showed above it. It may be level with one that has no
  thickness. An estimate is only moved if it's on the wrong side of such a layer, and then to that
  layer's near face. That the closing list and the briefing print this height is only tested.

Checked on every run: that a pit's layers don't overlap, and that every file gave a pit.

Only tested:
- Reading the XML, and turning its numbers, codes, times and names into values. Generated choices of
  forgotten prefixes give the same profile, or the same refusal.
- That a pit is refused from both ends or from neither, and that the whole report is the same from
  either end, on generated pits and seasons.
- That a layer whose base can be moved isn't refused as being under the ground.
- The printed text. Generated seasons' reports are read back, and their columns, histories, warnings
  and closing lists are compared with what was recorded.
- The rest of the briefing: its table of sites, the order of its sections, rows and results, how names
  are spelled, the grains and hardness, the notes on unlocated layers and doubtful matches, the text of
  a `not named` row, and the site and depth of a failure in no layer. Generated seasons' briefings are
  compared in full with what their reports and the recorded pits call for, with `--deep` and without.
- That `--deep` changes no match, that its N reaches the briefing and the list's heading, and which
  command lines are refused.
- That an unlocated layer is looked for and found again by its looks, where settling would have taken
  it meanwhile, and which matches get a `?`.
- That an unchanged layer stays on its row, on generated seasons with one more pit.
- That a new name for facets, hoar or a crust changes none of its earlier matches, on generated seasons.
- Which files are named as being from different winters, and the exit code, on generated dates.
- That a file is refused if it gives two layers one name. NOTES.md's rule 8 relies on that.
- That the matches are the right ones. The tests fail if hoar is followed less than 99% of the time
  in the first two kinds of season above. In the other three, they fail if it's matched wrongly more
  often, or followed with no `?` less often, by about 0.2% of sightings (0.5% with short pits).
- That merging or splitting like slabs doesn't change the matches between facets and hoar, or where
  hoar is expected before NOTES.md's rule 12 is applied, on generated seasons.
- Size. A thousand pits of up to 101 layers take about ten seconds, for a report or a briefing.
  Pits with hundreds of layers may be slow: two pits of 250 look-alike layers take up to 7 seconds,
  and of 500 a minute or two. A pit with a new name can take twice as long, since it's matched again.
