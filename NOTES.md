# Notes

## Open questions
None.

## Rules that must always hold
1. Matched layers never cross: if one is below another in any pit, it's below it in every pit.
2. A pit reads the same whether it's measured from the top or from the bottom, so it gives the same
   matches. Reading it moves no base by more than 0.1 cm.
3. A weak layer that can't be matched is reported as unlocated. It's never assumed gone, and is
   looked for again in every later pit.
4. Every layer that I recorded is in its pit's column exactly once.
5. Facets or hoar are never passed off as some layer that has none, unless I named it so myself.
6. A failure is only credited to a layer that it was in or against, and every failure in a site's
   latest pit is in the briefing.
7. A pit that can't be read is never silently left out of the report.
8. Layers that I gave one name share one row and one history, unless the order in my pits rules it
   out, directly or through other matched layers. Where an unlocated layer was expected is no such order.
9. Every failure in or against a recorded layer makes some layer that it touches weak. A test that
   held never makes a layer weak or replaces a failure.
10. No report joins successive pits that are more than 180 days apart.
11. Every weak layer in the report has exactly one row in the briefing, and the two agree on its number,
    and on where it is or that it's unlocated. Only with `--deep`, and only if it has no name, may it
    have one entry in the short list instead.
12. An unlocated layer is never expected on the wrong side of a located one that a pit showed it with.
13. A layer that hasn't changed since the last pit, among unchanged neighbors, stays on its row unless a
    name says otherwise. README.md says what counts as unchanged.

## Other rules

### Reading pits
- Names of sites and layers are compared without regard to case, or to how much space is between words.
- A time with no offset is taken as UTC, and a date alone as its midnight.
- Pits that were dug at the same moment go in the order of their files' names, and only the last is a
  site's latest. So a file that's given twice gets two columns, and its changes in the briefing are `0`.
- Pits are only checked for different winters once every file has been read, since one that can't be
  read may fill the gap. The days are of 24 hours, and both files of each such pair are named.
- The profile itself needs CAAML's namespace. Inside it, an element with none is read as CAAML's own.
- A pit may stop short of the ground, have gaps or have no layers. So its snow height is never guessed.
- A file is refused if a layer or a failure is outside the snow, two layers share a name, a layer has
  two names, a grain or hardness code is unknown, a single element is repeated, or it has a DOCTYPE.
- Layers are taken in the order of their tops, and a base that's moved is used everywhere. A gap of more
  than 0.1 cm stays. A file is refused for a larger overlap, a base further under the ground, or a move
  that would leave a layer no thickness. The refusal gives overlapping layers' heights as recorded.
- A layer with no thickness never moves. It goes over another that has the same top, and the next base
  can move to it.
- Lengths are read to nine decimal places of a cm, and can't be over 1,000 m. The heights that are
  worked out from them are rounded to 0.001 cm, before any base is moved. Slope angle isn't allowed for.

### Tests
- A score for holding may leave out its prefix, and only counts on its own kind of test. If the test has
  no other result, it needs no `noFailure`, and any depth is ignored.
- A test with a depth and any other score, or a character, release, propagation or cut length, failed
  there, even if it has `noFailure`. One with `noFailure` and a depth but no results is refused.
- A test with no depth is refused unless it held. With `noFailure`, a cut length doesn't count against
  that, and nor does a saw test's score of "PST no failure".
- A failure at a layer's base makes it weak, unless another recorded layer has its top at that height.
  So it's weak at the ground, at the bottom of a short pit and over a gap. Between layers that touch,
  only the lower one is made weak. A failure that touches no layer makes none weak.
- A failure is in the history of each layer that it touches, and is marked "at its base" where it was.
  A test that held is marked "whole pit". An unlocated layer gets no tests.

### Matching
- A layer is made of facets or hoar if that's its main grain, or its second grain is surface hoar.
  From then on it only matches layers with facets or hoar as either grain, until I name one with none.
  So FC, then RG(FC), then RG stays unlocated unless I repeat its name.
- A slab is any layer but facets, hoar, a crust, ice or graupel. Slabs that touch are alike if they
  have the same classes of grain and the same hardness, and neither is named or flagged.
- Where hoar or a crust is only a layer's second grain, the row that was last seen with that second
  grain is preferred to an unlocated one within 10 cm of it.
- A match is doubtful if its evidence is thin, or if the surface has been down to the layer since it
  was last seen. A match by name is never doubtful, but one of an unchanged layer can be.
- Layers that no pit puts in order are listed by where settling would have taken them, until a repeated
  name says otherwise. Looks alone don't change that order, so one of them can stay unlocated until
  it's named again.

### The report and the briefing
- Layers are numbered from the ground up, and the numbers can change when a pit is added.
- An unmatched layer that isn't weak gets a blank cell, and is looked for again all the same.
- An unlocated layer is "expected near" the height of its top. It's "partly below the recorded layers"
  if the pit reaches that height but not its base.
- It's expected where settling would have taken it, which may be inside a neighbor. But if that's at or
  under the base of a located layer that a pit showed below it, it's expected near the top of the highest
  such layer. If it's at or over the top of one shown above it, it's expected near the base of the lowest.
- For rule 12, a later pit's order counts too, so adding a pit can move an expected height in a history.
  A height is on the wrong side if it is so either exactly or as it's printed, to the nearest cm.
- The briefing spells a site as its first pit does, like the report. It spells a name as the history of
  its section's first layer does.
- The briefing has one section for a name across all sites. Names go by the least depth at which a latest
  pit locates them, and those that none locates come last. Ties go by their lowercase characters, so
  "Dec 10" is before "Dec 4".
- The briefing's sections for unnamed layers, the short list and failures in no layer are left out if
  they're empty. An unlocated layer's row has its last looks. "Days old" is in whole days, and `--columns`
  has no effect.
- The briefing and its short list give a site's layers in the order of the report's rows, even those
  that are unlocated.
- If a failure in a latest pit is between two deep, unnamed weak layers, both keep their rows.
- `--deep`'s N is read as a 64-bit integer, like that of `--columns`, so one beyond that is refused.
