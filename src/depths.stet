// Decides which weak layers `--deep` moves from their rows to the briefing's short list.
import ./stability { TestResult }
import ./status
import ./tracking { Site, Track }

// In cm below the surface.
pub type DepthLimit = Int where it >= 1

// An unlocated layer has no depth. The depth is rounded up because a limit may not fit in Cm.
fn is_deep_and_unnamed(site: Site, track: Track, limit: DepthLimit) -> Bool {
  depth = status.latest_depth(site, track) else return false
  track.latest.name is none and depth.to_int(:ceiling) > limit
}

fn is_touched_in_latest_pit(site: Site, track: Track, tested: TestResult) -> Bool {
  some(:located(position, _)) = track.sightings.last() else return false
  tested.contact(site.latest_pit().layers[position].span) is not none
}

// Whether a failure in the latest pit is on a row that's shown whatever becomes of the deep layers.
fn is_shown_anyway(site: Site, tested: TestResult, limit: DepthLimit) -> Bool {
  site.tracks.any(
    track => is_touched_in_latest_pit(site, track, tested)
      and site.is_weak(track)
      and not is_deep_and_unnamed(site, track, limit)
  )
}

// The short list has no tests, so a layer keeps its row if a failure in the latest pit would
// otherwise go unmentioned. That's rule 12.
pub fn is_short_listed(site: Site, track: Track, deep: DepthLimit?) -> Bool {
  limit = deep else return false
  is_deep_and_unnamed(site, track, limit)
    and site.is_weak(track)
    and site.latest_pit().tests
      .filter(tested => is_touched_in_latest_pit(site, track, tested))
      .all(tested => is_shown_anyway(site, tested, limit))
}
