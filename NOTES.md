# Notes

## Open questions
- **How does the forecaster name a layer?** CAAML has no element for it, so a name is written in the
  layer's comment, as `name: Dec 4 hoar`.
- **What does `depthTop` mean in a `dir="bottom up"` profile?** It's taken as the height of the
  layer's top above the ground. A file that means a depth by it is refused, since its surface layer
  would be underground.
- **Which layers are weak?** The spec doesn't say, so the net is wide: any layer that's named,
  flagged as a concern, made of facets or hoar, or that failed in a test.

## Rules that must always hold
1. Matched layers never cross: if one is below another in any pit, it's below it in every pit.
2. Measuring a pit from the top or from the bottom gives the same matches.
3. A weak layer that can't be matched is reported as unlocated. It's never assumed gone, and is
   looked for again in every later pit.
4. Every layer that I recorded is in its pit's column exactly once.
5. Facets or hoar are never passed off as some layer that has none, unless I named it so myself.
6. A test result is only credited to a layer that it failed in or against.
7. A pit that can't be read is never silently left out of the report.
