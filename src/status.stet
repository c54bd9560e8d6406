// A layer's row in the briefing: where it is in its site's latest pit, and when it last failed.
import ./heights { Cm }
import ./history
import ./pits { Pit }
import ./tracking { Sighting, Site, Track }

pub const header: List<Text> = [
  "Site", "Layer", "Height", "Depth", "Change", "Grains", "Hardness", "Tests and notes",
]

fn depth_in(pit: Pit, position: Size) -> Cm { pit.snow_height - pit.layers[position].span.top }

pub fn latest_depth(site: Site, track: Track) -> Cm? {
  some(:located(position, _)) = track.sightings.last() else return none
  depth_in(site.latest_pit(), position)
}

// Against the last pit before the latest that located the layer.
fn change(site: Site, track: Track, depth: Cm) -> Text {
  (earlier, position) = track.last_seen_before(site.pits.size - 1) else return "new"
  deeper = depth - depth_in(site.pits[earlier], position)
  if deeper > 0 { "+{heights.show(deeper)}" } else { heights.show(deeper) }
}

// A pit's failures in or against a layer, as a history writes them.
fn failures_on(pit: Pit, sighting: Sighting) -> List<Text> {
  :located(position, _) = sighting else return []
  pit.tests
    .filter(tested => tested.failed_at is not none)
    .filter_map(tested => history.test_note(tested, pit.layers[position].span))
}

fn failure_note(site: Site, track: Track) -> Text? {
  for at, pit in reverse site.pits {
    results = failures_on(pit, track.sightings[at])
    if not results.is_empty() { return "{results.join(", ")} on {pit.label}" }
  }

  none
}

fn doubt_note(site: Site, track: Track) -> Text? {
  at = try track.sightings.find_last_where(sighting => sighting is :located(_, :doubtful))
  "doubtful match on {site.pits[at].label}"
}

fn unlocated_note(site: Site, track: Track) -> Text? {
  some(:unlocated(expected)) = track.sightings.last() else return none
  (seen, _) =
    track.last_seen_before(site.pits.size) else panic("a track starts with a layer that was seen")
  "last seen {site.pits[seen].label}, {history.where_to_look(site.latest_pit(), expected)}"
}

fn notes(site: Site, track: Track) -> Text {
  [unlocated_note(site, track), failure_note(site, track), doubt_note(site, track)]
    .filter_map(note => note)
    .join("; ")
}

// The cells for the layer's height, depth and change.
fn place(site: Site, track: Track) -> List<Text> {
  some(:located(position, _)) = track.sightings.last() else return ["unlocated", "", ""]
  pit = site.latest_pit()
  depth = depth_in(pit, position)
  ["{pit.layers[position].span}", heights.show(depth), change(site, track, depth)]
}

pub fn cells(site: Site, index: Size) -> List<Text> {
  track = site.tracks[index]
  last_seen = track.latest.layer
  which: List<Text> = [site.name(), "{index + 1}"]
  which
    + place(site, track)
    + [last_seen.grain_text(), last_seen.hardness_text(), notes(site, track)]
}
