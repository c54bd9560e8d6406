// Follows a site's pits in outline, where neighboring slabs that look the same are one layer.
//
// Whether such slabs are written down as one or as several is up to the observer. A pit has the
// same outline either way, so that's where every layer that isn't a slab gets its match, or else
// its projection.
import ./alignment { Match, Pair }
import ./heights { Span }
import ./likeness
import ./pinning
import ./pits { Layer, Pit }
import ./site { Decisions, Site }
import ./tracking { Sighting, Track, are_in_order, holds_layers }
import ./weakness

// For each pit, `tops` has the position of the highest recorded layer in each of the outline's. The
// tracks are never printed, and their names are partly guesses.
pub type Outline { tracks: List<Track> = [], tops: List<List<Size>> = [] }
  claim are_in_order(@tracks, @tops.size)
  claim every pit in 0..@tops.size { holds_layers(@tracks, pit, @tops[pit].size) }

pub fn Outline.new() -> Outline { Outline {} }

// A slab that the forecaster singled out stays a layer of its own.
fn is_plain_slab(layer: Layer) -> Bool {
  likeness.is_slab(layer) and layer.name is none and not layer.is_of_concern
}

fn are_one_slab(lower: Layer, upper: Layer) -> Bool {
  is_plain_slab(lower)
    and is_plain_slab(upper)
    and lower.span.top == upper.span.bottom
    and likeness.look_the_same(lower, upper)
}

// Returns the pit with its like slabs joined, and the position of each layer's highest part.
fn with_slabs_joined(pit: Pit) -> (Pit, List<Size>) {
  claim result.0.layers.size == result.1.size

  var layers = List<Layer>(), tops = List<Size>(), start: Size = 0
  for position, layer in pit.layers {
    if pit.layers.get(position + 1) is some(next) and are_one_slab(layer, next) { continue }

    span = Span { bottom: pit.layers[start].span.bottom, top: layer.span.top }
    layers.push(Layer { ..layer, span })
    tops.push(position)
    start = position + 1
  }

  (Pit { ..pit, layers }, tops)
}

// Matches one more pit, with all of its names in force.
fn Outline.extended(self, pit: Pit) -> Outline {
  (joined, tops) = with_slabs_joined(pit)
  likely = pinning.best_if_names_cross(@tracks, joined)
  wanted = pinning.wanted_matches(@tracks, joined, likely)
  Outline {
    tracks: tracking.with_pit(@tracks, @tops.size, joined, :outline, wanted, Map()),
    tops: (copy @tops) + [tops],
  }
}

// The positions of the layers, other than slabs, whose names no track has yet.
fn newly_named(pit: Pit, site: Site) -> List<Size> {
  var positions = List<Size>()
  for position, layer in pit.layers {
    name = layer.name else continue
    is_known = site.tracks.any(track => track.latest.name?.key == name.key)
    if not is_known and not likeness.is_slab(layer) { positions.push(position) }
  }

  positions
}

fn without_names(pit: Pit, positions: [Size]) -> Pit {
  var unnamed = copy pit
  for position in positions { unnamed.layers[position].name = none }
  unnamed
}

// Puts the names that the latest pit has at `positions` on those layers' tracks, in place of any
// that the outline had guessed.
fn Outline.give_names(edit self, pit: Pit, positions: [Size]) {
  for at, top in @tops[@tops.size - 1] {
    if not positions.has(top) { continue }
    index = tracking.track_of(@tracks, at)
    @tracks[index].latest.name = pit.layers[top].name
  }
}

// Returns the outline with one more pit. `site` has the earlier pits, as they were recorded.
//
// A layer with a new name is matched as if it had none, so that it keeps its history. But if that
// would put it on a row of `site` with another name, its name is put back for another try.
pub fn Outline.with_pit(self, pit: Pit, site: Site) -> Outline {
  claim terminates

  var hidden = newly_named(pit, site)
  while not hidden.is_empty() {
    // Each try that fails puts back at least one name, and none is ever hidden again.
    decreases hidden.size

    unnamed = without_names(pit, hidden)
    var tried = @extended(unnamed)
    rows = site.tracks_with(unnamed, tried.decisions(site, unnamed))
    free = hidden.filter(position => rows[tracking.track_of(rows, position)].latest.name is none)
    if free.size == hidden.size {
      tried.give_names(pit, hidden)
      return tried
    }

    hidden = free
  }

  @extended(pit)
}

// Two slabs that are matched in outline only share a top. That's taken for their match if either is
// weak, and they seem to be the same snow all through. Other slabs are better matched as recorded.
fn is_binding(matched: Match, site: Site, pit: Pit) -> Bool {
  track = site.tracks[matched.pair.sought]
  (before, after) = (track.latest.layer, pit.layers[matched.pair.found])
  if not likeness.are_slabs(before, after) { return true }

  matched.confidence == :firm
    and likeness.has_like_thickness(before, after)
    and (pit.is_weak(matched.pair.found) or weakness.is_weak(site, track))
}

fn slabs_in(pair: Pair, site: Site, pit: Pit) -> Int {
  layers = [site.tracks[pair.sought].latest.layer, pit.layers[pair.found]]
  layers.count(layer => likeness.is_slab(layer))
}

// What the outline's latest pit, which `site` doesn't have yet, says of the tracks there. Each
// sighting comes with its track's index.
fn Outline.latest_sightings(self, site: Site) -> List<(Size, Sighting)> {
  require @tops.size == site.pits.size + 1

  now = site.pits.size
  last_seen = site.tracks.map(track => track.last_seen_before(now))
  @tracks.filter_map(track => {
    (then, earlier) = try track.last_seen_before(now)

    // A slab may have been followed further as it was recorded than it could be in outline.
    (try last_seen.find((then, @tops[then][earlier])), track.sightings[now])
  })
}

// What the outline has decided for its latest pit, which was recorded as `pit`.
pub fn Outline.decisions(self, site: Site, pit: Pit) -> Decisions {
  tops = @tops[site.pits.size]
  var matches = List<Match>(), projections = Map<Size, Span>()
  for (sought, sighting) in @latest_sightings(site) {
    match sighting {
      :located(position, confidence) => {
        matched = Match { pair: Pair { sought, found: tops[position] }, confidence }
        if is_binding(matched, site, pit) { matches.push(matched) }
      }
      :unlocated(projected) => {
        // The outline may have a slab as part of a thicker one, so it can't project it.
        if not likeness.is_slab(site.tracks[sought].latest.layer) {
          projections[sought] = projected
        }
      }
      :not_yet_seen => panic("an earlier pit located this track")
    }
  }

  // Matches with slabs come last, so that a guess at part of one can't stand in the way of hoar.
  matches.sort_by(matched => slabs_in(matched.pair, site, pit))
  Decisions { matches, projections }
}
