// Follows every layer at one site through its pits.
import ./alignment { Match, Sought }
import ./heights { Span }
import ./pits { Layer, Pit }
import ./settling { Settling }

// What one pit says of a layer. There's deliberately no case for a layer that has gone.
pub type Sighting =
  | not_yet_seen
  | located(layer: Size)  // Its position in that pit's layers.
  | unlocated(expected: Span)

// One layer through the season, with a sighting for each pit.
pub data Track { sightings: List<Sighting>, latest: Sought }

// The pits are in the order they were added, and the tracks run from the ground up.
pub type Site { pub readonly pits: List<Pit> = [], pub readonly tracks: List<Track> = [] }

pub fn Site.new() -> Site { Site {} }

fn Track.new(earlier_pits: Size, layer: Layer) -> Track {
  sightings = List.filled(earlier_pits, Sighting.not_yet_seen)
  Track { sightings, latest: Sought { layer, expected: layer.span } }
}

fn Track.located(self, position: Size, layer: Layer) -> Track {
  Track {
    sightings: @sightings + [:located(position)],
    latest: Sought { layer, expected: layer.span },
  }
}

fn Track.unlocated(self, expected: Span) -> Track {
  Track { sightings: @sightings + [:unlocated(expected)], latest: Sought { ..@latest, expected } }
}

fn is_centered_lower(a: Span, b: Span) -> Bool { a.bottom + a.top <= b.bottom + b.top }

// Merges a pit's layers into the tracks. Between two matches, the tracks that weren't found and the
// layers that are new go in order of height.
fn Site.merged_tracks(self, layers: [Layer], matches: [Match], settling: Settling) -> List<Track> {
  var merged = List<Track>(), sought: Size = 0, found: Size = 0, matched: Size = 0
  while sought < @tracks.size or found < layers.size {
    next = matches.get(matched) else Match { sought: @tracks.size, found: layers.size }
    if sought < next.sought {
      expected = settling.span(@tracks[sought].latest.expected)
      if found == next.found or is_centered_lower(expected, layers[found].span) {
        merged.push(@tracks[sought].unlocated(expected))
        sought += 1
        continue
      }
    }

    if found < next.found {
      merged.push(Track(@pits.size, layers[found]).located(found, layers[found]))
    } else {
      merged.push(@tracks[sought].located(found, layers[found]))
      sought += 1
      matched += 1
    }

    found += 1
  }

  merged
}

// The pit is aligned with every track, and not just the previous pit's, so that an unlocated layer
// can be found again.
pub fn Site.add(edit self, take pit: Pit) {
  known = @tracks.map(track => track.latest)
  matches = alignment.align(known, pit.layers)
  moves = matches.map(pair => (known[pair.sought].expected, pit.layers[pair.found].span))
  @tracks = @merged_tracks(pit.layers, matches, Settling(moves, pit.snow_height))
  @pits.push(pit)
}

// Returns the sites in order of name. Pits dug at the same moment keep the order they came in.
pub fn track_season(season: [Pit]) -> List<Site> {
  var sites = Map<Text, Site>()
  for pit in season.sorted_by(each => (each.site.key[..], each.dug_at)) {
    sites.get_or_insert(pit.site.key, Site()).add(pit)
  }

  sites.values()
}
