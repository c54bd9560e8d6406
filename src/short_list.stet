// Decides which weak layers `--deep` moves from their rows to the briefing's short list.
import ./pits { touches }
import ./site { Site, layer_in }
import ./stability { TestResult }
import ./status
import ./tracking { Track }
import ./weakness { was_ever_weak }

// In cm below the surface.
pub type DepthLimit = Int where it >= 1

// The layer has no name, and its top is more than `limit` cm down in the latest pit.
spec fn is_beyond(site: Site, track: Track, limit: Int) -> Bool {
  now = site.pits.size - 1
  track.latest.name is none
    and layer_in(track, site.pits, now) is some(layer)
    and site.pits[now].snow_height.units - layer.span.top.units > limit * 1000
}

spec fn failed_on(site: Site, track: Track, tested: TestResult) -> Bool {
  layer_in(track, site.pits, site.pits.size - 1) is some(layer) and touches(tested, layer)
}

pub spec fn belongs_in_short_list(site: Site, track: Track, deep: DepthLimit?) -> Bool {
  deep is some(limit)
    and is_beyond(site, track, limit)
    and was_ever_weak(track, site.pits)
    and every tested in site.pits[site.pits.size - 1].tests {
      if failed_on(site, track, tested) {
        any other in site.tracks {
          failed_on(site, other, tested)
            and was_ever_weak(other, site.pits)
            and not is_beyond(site, other, limit)
        }
      }
    }
}

// An unlocated layer has no depth. The depth is rounded up because a limit may not fit in Cm.
fn is_deep_and_unnamed(site: Site, track: Track, limit: DepthLimit) -> Bool {
  claim if track.sightings.size == site.pits.size { result == is_beyond(site, track, limit) }

  depth = site.latest_depth(track) else return false
  track.latest.name is none and depth.to_int(:ceiling) > limit
}

fn is_touched_in_latest_pit(site: Site, track: Track, tested: TestResult) -> Bool {
  claim if track.sightings.size == site.pits.size { result == failed_on(site, track, tested) }

  some(:located(position, _)) = track.sightings.last() else return false
  tested.contact(site.latest_pit().layers[position].span) is not none
}

// Whether a failure in the latest pit is on a row that's shown whatever becomes of the deep layers.
fn is_shown_anyway(site: Site, tested: TestResult, limit: DepthLimit) -> Bool {
  site.tracks.any(
    track => is_touched_in_latest_pit(site, track, tested)
      and weakness.is_weak(site, track)
      and not is_deep_and_unnamed(site, track, limit)
  )
}

// The short list has no tests, so a layer keeps its row if a failure in the latest pit would
// otherwise go unmentioned. That's rule 6 in NOTES.md.
pub fn is_short_listed(site: Site, track: Track, deep: DepthLimit?) -> Bool {
  claim if track.sightings.size == site.pits.size {
    result == belongs_in_short_list(site, track, deep)
  }

  limit = deep else return false
  is_deep_and_unnamed(site, track, limit)
    and weakness.is_weak(site, track)
    and site.latest_pit().tests
      .filter(tested => is_touched_in_latest_pit(site, track, tested))
      .all(tested => is_shown_anyway(site, tested, limit))
}

// The positions of a site's tracks that are in the short list, from the surface down.
pub fn listed_tracks(site: Site, deep: DepthLimit?) -> List<Size> {
  claim every index, track in site.tracks {
    result.count(each => each == index)
      == if belongs_in_short_list(site, track, deep) { 1 } else { 0 }
  }

  claim every index in result { index < site.tracks.size }
  claim every at in 1..result.size { result[at - 1] > result[at] }

  var listed = List<Size>()
  for index, track in reverse site.tracks {
    invariant every other, layer in site.tracks {
      listed.count(each => each == other)
        == if other >= index and belongs_in_short_list(site, layer, deep) { 1 } else { 0 }
    }

    if is_short_listed(site, track, deep) { listed.push(index) }
  }

  listed
}

// Whatever the limit, a failure in the latest pit that touches a recorded layer touches a weak one
// that keeps its row. That row has the latest pit's failures, as `status.failure_note` claims.
pub proof fn no_latest_failure_is_shortened_away(
  site: Site,
  tested: TestResult,
  deep: DepthLimit?,
) {
  require site.pits.size > 0

  spec pit = site.pits[site.pits.size - 1]

  require pit.tests.has(tested) and any layer in pit.layers { touches(tested, layer) }

  claim any track in site.tracks {
    was_ever_weak(track, site.pits)
      and failed_on(site, track, tested)
      and not belongs_in_short_list(site, track, deep)
  }

  status.a_latest_failure_is_on_a_row(site, tested)
}
