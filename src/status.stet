// A layer's row in the briefing: where it is in its site's latest pit, and when it last failed.
import ./heights { Cm }
import ./history
import ./pits { Pit, touches }
import ./site { Site, layer_in }
import ./stability { TestResult }
import ./tracking { Sighting, Track, position_in }
import ./weakness { was_ever_weak }

pub const header: List<Text> = [
  "Site", "Layer", "Height", "Depth", "Change", "Grains", "Hardness", "Tests and notes",
]

// Against the last pit before the latest that located the layer.
fn change(site: Site, track: Track, depth: Cm) -> Text {
  spec before = site.pits.size - 1
  claim if every at in 0..before { position_in(track, at) is none } { result == "new" }
  claim every at in 0..before {
    if position_in(track, at) is some(position)
        and every later in at + 1..before { position_in(track, later) is none } {
      was = site.pits[at].snow_height - site.pits[at].layers[position].span.top
      result == if depth > was { "+{heights.show(depth - was)}" } else { heights.show(depth - was) }
    }
  }

  (earlier, position) = track.last_seen_before(site.pits.size - 1) else return "new"
  then = site.pits[earlier]
  deeper = depth - then.depth_at(then.layers[position].span.top)
  if deeper > 0 { "+{heights.show(deeper)}" } else { heights.show(deeper) }
}

// A pit's failures in or against a layer, as a history writes them.
fn failures_on(pit: Pit, sighting: Sighting) -> List<Text> {
  claim if sighting is :located(position, _) and pit.layers.get(position) is some(layer) {
    every tested in pit.tests {
      if touches(tested, layer) {
        history.test_note(tested, layer.span) is some(note) and result.has(note)
      }
    }
  }

  // Nothing is credited to a layer that it didn't touch, or that wasn't located.
  claim every note in result {
    sighting is :located(position, _)
      and pit.layers.get(position) is some(layer)
      and any tested in pit.tests {
        touches(tested, layer) and history.test_note(tested, layer.span) == note
      }
  }

  :located(position, _) = sighting else return []
  pit.tests
    .filter(tested => tested.failed_at is not none)
    .filter_map(tested => history.test_note(tested, pit.layers[position].span))
}

spec fn has_failed_in(site: Site, track: Track, at: Int) -> Bool {
  layer_in(track, site.pits, at) is some(layer)
    and any tested in site.pits[at].tests { touches(tested, layer) }
}

fn failure_note(site: Site, track: Track) -> Text? {
  claim (result is none) == every at in 0..site.pits.size { not has_failed_in(site, track, at) }
  claim every at, pit in site.pits {
    if has_failed_in(site, track, at)
        and every later in at + 1..site.pits.size { not has_failed_in(site, track, later) } {
      result == "{failures_on(pit, track.sightings[at]).join(", ")} on {pit.label}"
    }
  }

  for at, pit in reverse site.pits {
    results = failures_on(pit, track.sightings[at])
    if not results.is_empty() { return "{results.join(", ")} on {pit.label}" }
  }

  none
}

fn doubt_note(site: Site, track: Track) -> Text? {
  at = try track.sightings.find_last_where(sighting => sighting is :located(_, :doubtful))
  "doubtful match on {site.pits[at].label}"
}

fn unlocated_note(site: Site, index: Size) -> Text? {
  track = site.tracks[index]
  some(:unlocated(projected)) = track.sightings.last() else return none
  now = history.where_to_look(site, index, site.pits.size - 1, projected)
  "last seen {site.last_seen(track).label}, {now}"
}

fn notes(site: Site, index: Size) -> List<Text> {
  require index < site.tracks.size

  claim if failure_note(site, site.tracks[index]) is some(failures) { result.has(failures) }
  claim every note in result {
    note == failure_note(site, site.tracks[index])
      or note == unlocated_note(site, index)
      or note == doubt_note(site, site.tracks[index])
  }

  track = site.tracks[index]
  [unlocated_note(site, index), failure_note(site, track), doubt_note(site, track)].filter_map(
    note => note
  )
}

// The cells for the layer's height, depth and change.
fn place(site: Site, track: Track) -> List<Text> {
  some(:located(position, _)) = track.sightings.last() else return ["unlocated", "", ""]
  pit = site.latest_pit()
  span = pit.layers[position].span
  depth = pit.depth_at(span.top)
  ["{span}", heights.show(depth), change(site, track, depth)]
}

pub fn cells(site: Site, index: Size) -> List<Text> {
  require index < site.tracks.size

  spec now = site.pits.size - 1
  claim result.size == 8 and result[0] == site.name() and result[1] == "{index + 1}"
  claim if layer_in(site.tracks[index], site.pits, now) is some(layer) {
    depth = site.pits[now].snow_height - layer.span.top
    result[2] == "{layer.span}"
      and result[3] == heights.show(depth)
      and result[4] == change(site, site.tracks[index], depth)
  } else {
    result[2] == "unlocated" and result[3] == "" and result[4] == ""
  }

  claim result[7] == notes(site, index).join("; ")

  track = site.tracks[index]
  last_seen = track.latest.layer
  which: List<Text> = [site.name(), "{index + 1}"]
  which
    + place(site, track)
    + [last_seen.grain_text(), last_seen.hardness_text(), notes(site, index).join("; ")]
}

// A failure in a site's latest pit that touches a recorded layer also touches a weak one. No later
// pit can have failed, so it's among the results that `failure_note` gives for that layer.
pub proof fn a_latest_failure_is_on_a_row(site: Site, tested: TestResult) {
  require site.pits.size > 0

  spec now = site.pits.size - 1
  spec pit = site.pits[now]

  require pit.tests.has(tested) and any layer in pit.layers { touches(tested, layer) }

  claim any track in site.tracks {
    was_ever_weak(track, site.pits)
      and layer_in(track, site.pits, now) is some(layer)
      and touches(tested, layer)
      and has_failed_in(site, track, now)
  }

  pits.a_failure_weakens_a_layer_that_it_touches(pit, tested)
}
