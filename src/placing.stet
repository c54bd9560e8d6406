// Works out where an unlocated layer is expected, which is where the forecaster is told to dig.
//
// A track's projection comes from the outline and from settling, so it can be at odds with the
// matches that are reported. The expected height is kept on its own side of the located layers.
// That goes by the whole season, since a later pit may be the first to show two layers' order.
// Matching never sees it.
import ./heights { Cm, Length, Span }
import ./ordering
import ./pits { Pit }
import ./site { Site, layer_in }

// The height that a layer is said to be near.
pub fn near(span: Span) -> Cm {
  span.top.round(0, :half_up) else panic("a length can be rounded")
}

// Where the pit `at` located the track `other`, if any pit shows it with the track `index`.
fn landmark(site: Site, index: Size, other: Size, at: Size) -> Span? {
  require index < site.tracks.size and other < site.tracks.size and at < site.pits.size

  claim result
    == if ordering.are_never_together(site.tracks[index], site.tracks[other]) {
      none
    } else {
      layer_in(site.tracks[other], site.pits, at)?.span
    }

  :located(position, _) = site.tracks[other].sightings[at] else return none
  if not ordering.share_a_pit(site.tracks[index], site.tracks[other]) { return none }
  site.pits[at].layers[position].span
}

fn highest_below(site: Site, index: Size, at: Size) -> Span? {
  require index < site.tracks.size and at < site.pits.size

  for other in reverse 0..index {
    if landmark(site, index, other, at) is some(span) { return span }
  }

  none
}

fn lowest_above(site: Site, index: Size, at: Size) -> Span? {
  require index < site.tracks.size and at < site.pits.size

  for other in index + 1..site.tracks.size {
    if landmark(site, index, other, at) is some(span) { return span }
  }

  none
}

// Both of these go by the height that would be printed, as well as the exact one.
fn is_too_low(projected: Span, below: Span) -> Bool {
  min(projected.top, near(projected)) <= below.bottom
}

fn is_too_high(projected: Span, above: Span) -> Bool {
  max(projected.top, near(projected)) >= above.top
}

// Where the track `index` is expected in the pit `at`, which left it unlocated with this
// projection. It may be inside a neighbor, since hoar can hide in slabs that are recorded as one.
pub fn expected(site: Site, index: Size, at: Size, projected: Span) -> Span {
  require index < site.tracks.size and at < site.pits.size

  // It's only level with a layer's far face if that layer has no thickness.
  claim every other in 0..index {
    if landmark(site, index, other, at) is some(span) {
      result.top > span.bottom or result.top >= span.top
    }
  }

  claim every other in index + 1..site.tracks.size {
    if landmark(site, index, other, at) is some(span) {
      result.top < span.top or result.top <= span.bottom
    }
  }

  // Otherwise it's expected where it was projected.
  claim result == projected or any other in 0..site.tracks.size {
    landmark(site, index, other, at) is some(span)
      and if other < index {
        is_too_low(projected, span) and result.top == span.top
      } else {
        is_too_high(projected, span) and result.top == span.bottom
      }
  }

  (below, above) = (highest_below(site, index, at), lowest_above(site, index, at))
  top: Length = if below is some(span) and is_too_low(projected, span) {
    span.top
  } else if above is some(span) and is_too_high(projected, span) {
    span.bottom
  } else {
    return projected
  }

  thickness = site.tracks[index].latest.layer.span.thickness()
  Span { bottom: max(top - thickness, below?.bottom else 0), top }
}
