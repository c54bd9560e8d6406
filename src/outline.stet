// Follows a site's pits in outline, where neighboring slabs that look the same are one layer.
//
// Whether such slabs are written down as one or as several is up to the observer. A pit has the
// same outline either way, so that's where every layer that isn't a slab gets its match, or else
// its projection.
import ./alignment { Match, Pair }
import ./heights { Span }
import ./likeness
import ./pits { Layer, Pit }
import ./tracking { Sighting, Site }
import ./weakness

// For each pit, `tops` has the position of the highest recorded layer in each of the outline's.
pub type Outline { joined: Site, tops: List<List<Size>> = [] }

pub fn Outline.new() -> Outline { Outline { joined: Site() } }

// A slab that the forecaster singled out stays a layer of its own.
fn is_plain_slab(layer: Layer) -> Bool {
  likeness.is_slab(layer) and layer.name is none and not layer.is_of_concern
}

fn are_one_slab(lower: Layer, upper: Layer) -> Bool {
  is_plain_slab(lower)
    and is_plain_slab(upper)
    and lower.span.top == upper.span.bottom
    and likeness.look_the_same(lower, upper)
}

fn Outline.join(edit self, pit: Pit) {
  var layers = List<Layer>(), tops = List<Size>(), start: Size = 0
  for position, layer in pit.layers {
    if pit.layers.get(position + 1) is some(next) and are_one_slab(layer, next) { continue }

    span = Span { bottom: pit.layers[start].span.bottom, top: layer.span.top }
    layers.push(Layer { ..layer, span })
    tops.push(position)
    start = position + 1
  }

  @joined.add_in_outline(Pit { ..pit, layers })
  @tops.push(tops)
}

// The positions of the layers, other than slabs, whose names no track has yet.
fn newly_named(pit: Pit, site: Site) -> List<Size> {
  var positions = List<Size>()
  for position, layer in pit.layers {
    name = layer.name else continue
    is_known = site.tracks.any(track => track.latest.name?.key == name.key)
    if not is_known and not likeness.is_slab(layer) { positions.push(position) }
  }

  positions
}

// `site` has the earlier pits, as they were recorded.
//
// A layer with a new name is matched as if it had none, and the name then replaces any that the
// outline had guessed for it. But if that would put it on a row of `site` with another name, the
// pit is matched again with the new name in force.
pub fn Outline.add(edit self, pit: Pit, site: Site) {
  var hidden = newly_named(pit, site)
  while not hidden.is_empty() {
    var unnamed = copy pit, outline = copy self, rows = copy site
    for position in hidden { unnamed.layers[position].name = none }
    outline.join(unnamed)
    rows.add_as_recorded(unnamed, outline.matches(site, unnamed), outline.projections(site))

    free = hidden.filter(
      position => rows.tracks[tracking.track_of(rows.tracks, position)].latest.name is none
    )
    if free == hidden {
      for at, top in outline.tops[site.pits.size] {
        if pit.layers[top].name is some(name) and hidden.has(top) {
          outline.joined.rename(at, name)
        }
      }

      self = outline
      return
    }

    hidden = free
  }

  @join(pit)
}

// Two slabs that are matched in outline only share a top. That's taken for their match if either is
// weak, and they seem to be the same snow all through. Other slabs are better matched as recorded.
fn is_binding(matched: Match, site: Site, pit: Pit) -> Bool {
  track = site.tracks[matched.pair.sought]
  (before, after) = (track.latest.layer, pit.layers[matched.pair.found])
  if not likeness.are_slabs(before, after) { return true }

  matched.confidence == :firm
    and likeness.has_like_thickness(before, after)
    and (pit.is_weak(matched.pair.found) or weakness.is_weak(site, track))
}

fn slabs_in(pair: Pair, site: Site, pit: Pit) -> Int {
  layers = [site.tracks[pair.sought].latest.layer, pit.layers[pair.found]]
  layers.count(layer => likeness.is_slab(layer))
}

// What the outline's latest pit, which `site` doesn't have yet, says of the tracks there. Each
// sighting comes with its track's index.
fn Outline.latest_sightings(self, site: Site) -> List<(Size, Sighting)> {
  require @tops.size == site.pits.size + 1

  now = site.pits.size
  last_seen = site.tracks.map(track => track.last_seen_before(now))
  @joined.tracks.filter_map(track => {
    (then, earlier) = try track.last_seen_before(now)

    // A slab may have been followed further as it was recorded than it could be in outline.
    (try last_seen.find((then, @tops[then][earlier])), track.sightings[now])
  })
}

// The matches that the outline has decided for its latest pit. Those with slabs come last, so that
// a guess at part of one can't stand in the way of hoar.
pub fn Outline.matches(self, site: Site, pit: Pit) -> List<Match> {
  tops = @tops[site.pits.size]
  var matches = List<Match>()
  for (sought, sighting) in @latest_sightings(site) {
    :located(position, confidence) = sighting else continue
    matches.push(Match { pair: Pair { sought, found: tops[position] }, confidence })
  }

  matches
    .filter(matched => is_binding(matched, site, pit))
    .sorted_by(matched => slabs_in(matched.pair, site, pit))
}

// The outline's projections for the layers that it left unlocated, by their tracks' indexes.
// Slabs are left out, since it may have one as part of a thicker slab.
pub fn Outline.projections(self, site: Site) -> Map<Size, Span> {
  var projections = Map<Size, Span>()
  for (index, sighting) in @latest_sightings(site) {
    :unlocated(projected) = sighting else continue
    if not likeness.is_slab(site.tracks[index].latest.layer) { projections[index] = projected }
  }

  projections
}
