# Buried snow layer tracker

Matches layers across a season's CAAML snow pit profiles, so that a forecaster can follow each weak
layer as it's buried and compressed.

Building it needs Python 3.11 or later and a C compiler. Keep `main.foreign` beside the program.

    stet build
    tmp/main examples/*.xml

```text
Heights are in cm above the ground. * is a weak layer, and ? a doubtful match.

== North Bowl ==

    Layer          2026-12-04 09:30  2026-12-12 09:30  2026-12-21 09:30  2027-01-03 09:30
    (snow height)  45.5              74                82                82
 7                                                                       67-82 PP F
 6                                                     60-82 PP F        54-67 RG 1F
 5                                   39-74 PP F        37-60 DF 4F+      35-54 RG 1F+
*4  Dec 4 hoar     44-45.5 SH F      38-39 SH F        unlocated         34-35 SHxr 4F
 3                 20-44 DF 4F       19-38 RG 1F       19-37 RG 1F+      18-34 RG P
 2                 18-20 MFcr K      17-19 MFcr K      17-19 MFcr K      16-18 MFcr P+
*1                 0-18 FC 4F        0-17 FC 4F        0-17 DH 4F        unlocated

Layer 4: Dec 4 hoar
Pit               Height     Depth  Thickness  Grains  Hardness  Tests and notes
2026-12-04 09:30  44-45.5        0        1.5  SH      F         CTN (whole pit)
2026-12-12 09:30  38-39         35          1  SH      F         CT6 SC
2026-12-21 09:30  unlocated                                      expected near 38 cm
2027-01-03 09:30  34-35         47          1  SHxr    4F        CT17 SP, ECTP19

Weak layers that are unlocated in the latest pit, and may still be there:
    Layer  Last seen         As          Now
*1         2026-12-21 09:30  0-17 DH 4F  expected near 16 cm, below the recorded layers
```

Give it a file for each pit, from any sites and in any order. `--columns N` sets how many pits go
side by side, which is four by default. If any file can't be read, it names them all, prints no
report and exits with 1. A wrong command line exits with 2.

## Naming a layer
Write `name: Dec 4 hoar` in the layer's comment, on a line of its own or between semicolons. Once is
enough, in any pit, and the layer is followed both ways from there. To overrule a match, give the
right layer the same name in the other pit. To keep two layers apart, give them different names.

Layers of one name share one row and one history, unless that goes against an order that the pits
show, directly or through other matched layers. Then each has its own history, with a warning.

## How layers are matched
Each pit is aligned with all the layers seen so far at its site, including the unlocated ones.
Layers are compared by grain, hardness and thickness, allowing for the way snow ages, and by their
distance from the match below, allowing for settling. New snow and melted snow are left unmatched.

Facets, hoar and crusts are matched first, with neighboring slabs of the same grain and hardness
taken as one. So it doesn't matter to them whether you record such slabs as one or as several. The
slabs are then matched between them, as you recorded them.

**Matching is judgment, and isn't always right, even where there's no `?`.** These are the later
sightings of hoar in 300 simulated seasons of weekly pits, with uneven snow, one thin layer in five
overlooked, and each pit's slabs recorded either merged or split:

| Slabs are pencil hard after | Sightings | Followed | Left unlocated | Matched wrongly |
|-|-|-|-|-|
| six weeks | 7,418 | 99.5% | 0.1% | 0.4% |
| three weeks, so more are merged | 7,420 | 99.0% | 0.2% | 0.8% |

The weights were tuned on simulations with no melt, and haven't been calibrated on real pits. In
trials with much more uneven snow, or slabs that hardly age, 3% to 7% were matched wrongly. So treat
a match as a suggestion, and repeat a name to settle it.

How slabs are recorded can still matter in these cases:
- A weak layer is a slab itself, or used to be one. It can't be told from a neighbor that looks the same.
- Slabs that differ in grain or hardness are recorded as one, which loses evidence.
- Rarely, a weak layer's match would cross an earlier match of slabs, and it's left unlocated.

## The CAAML that's read
A CAAML 6 `SnowProfile`, parsed by Python's `xml.etree.ElementTree`. Other elements are ignored.

| In | Required | Optional |
|-|-|-|
| `SnowProfile` | `locRef/name`, `timeRef/recordTime/TimeInstant/timePosition` | |
| `snowProfileResultsOf/SnowProfileMeasurements` | `dir`, `snowPackCond/hS/Components/height` | |
| its `stratProfile/Layer` | `depthTop`, `thickness` | `grainFormPrimary`, `grainFormSecondary`, `hardness`, `hardnessTop`, `hardnessBottom`, `layerOfConcern`, `metaData/comment` |
| its `stbTests/…Test` | `failedOn/Layer/depthTop` or `noFailure` | in `failedOn/Results`: `testScore`, `fractureCharacter`, `releaseType`, `fracturePropagation`, `cutLength` with `columnLength` |

`depthTop` places a layer's top: below the surface if `dir="top down"`, and above the ground if
`dir="bottom up"`. Lengths are in `mm`, `cm` (the default) or `m`. Grains are ICSSG codes such as
`FCxr`, and hardness is on the hand scale, as in `4F`, `4F+` or `4F-1F`.

## What's proved and what's tested
Proved, for all pits:
- Matched layers never cross, between any two pits at a site.
- Every layer of a site's pits is on exactly one row of its alignment.
- Once a layer has been seen, the alignment has it as located or unlocated in every later pit.
- A reading is converted to the same height, whichever end it was measured from.
- Aligning a pit never matches layers with different names. Nor, unless they share a name, does it
  match a layer that's mainly facets or hoar, or has any surface hoar, to one with no facets or hoar.
- A failure counts as touching a layer exactly when it's inside it or on one of its faces.

Checked on every run: that a pit's layers don't overlap, and that every file gave a pit.

Only tested:
- Reading the XML, grouping pits by site and time, deciding which layers are weak, carrying a
  layer's looks and name from pit to pit, and all of the printing.
- That the whole report is the same from either end, on generated seasons.
- That layers of one name are kept apart only by an order that the pits show, on generated seasons.
- That the matches are the right ones, at least 99% of the time for hoar in the simulated seasons above.
- That merging or splitting like slabs doesn't change the matches between facets and hoar, on
  generated seasons.
- Size. A thousand pits of up to 101 layers take a few seconds. The time grows steeply with the layers
  in one pit: two pits of 250 look-alike layers take up to 7 seconds, and of 500 a minute or two.
