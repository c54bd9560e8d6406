// One site's pits as they were recorded, and the tracks through them. This is what's printed.
part proofs/site

import ./alignment { Match, View }
import ./heights { Cm, Span }
import ./lineage
import ./pinning
import ./pits { Layer, Pit }
import ./tracking {
  Sighting, Track, are_in_order, carries_on, comes_from, holds_layers, honors_names, position_in,
}

// The pits are in the order they were added, and the tracks run from the ground up.
pub type Site { pub readonly pits: List<Pit> = [], pub readonly tracks: List<Track> = [] }
  claim are_in_order(@tracks, @pits.size)
  claim every pit in 0..@pits.size { holds_layers(@tracks, pit, @pits[pit].layers.size) }
  claim every track in @tracks { is_one_layer(track, @pits) }

// A track's layer as a pit recorded it, if it was located there.
pub spec fn layer_in(track: Track, dug: [Pit], pit: Int) -> Layer? {
  if position_in(track, pit) is some(position) and dug.get(pit) is some(recorded) {
    recorded.layers.get(position)
  } else {
    none
  }
}

// The layers that were located, in order of time.
pub spec fn layers_on(sightings: [Sighting], dug: [Pit]) -> [Layer] {
  (some(sighting), some(pit)) = (sightings.last(), dug.last()) else return []
  earlier = layers_on(sightings[..sightings.size - 1], dug[..dug.size - 1])
  if sighting is :located(position, _) and pit.layers.get(position) is some(layer) {
    earlier + [layer]
  } else {
    earlier
  }
}

spec fn is_one_layer(track: Track, dug: [Pit]) -> Bool {
  opaque
  seen = layers_on(track.sightings, dug)
  lineage.sums_up(track.latest, seen) and lineage.is_never_passed_off(seen)
}

pub fn Site.new() -> Site { Site {} }

// As its first pit spells it.
pub fn Site.name(self) -> Str { @pits[0].site.text }

pub fn Site.latest_pit(self) -> read Pit {
  claim @pits.last() == result

  @pits[@pits.size - 1]
}

// The last pit that located the track's layer.
pub fn Site.last_seen(self, track: Track) -> read Pit {
  (at, _) =
    track.last_seen_before(@pits.size) else panic("a track starts with a layer that was seen")
  @pits[at]
}

// The depth of the track's layer in the latest pit, or none if it's unlocated there.
pub fn Site.latest_depth(self, track: Track) -> Cm? {
  some(:located(position, _)) = track.sightings.last() else return none
  pit = @latest_pit()
  pit.depth_at(pit.layers[position].span.top)
}

// What a pit's outline has decided for a site's tracks. Its matches only give way to names and to
// unchanged layers. Its projections are by the tracks' indexes.
pub data Decisions { matches: List<Match>, projections: Map<Size, Span> }

// The tracks that the site would have with one more pit.
pub fn Site.tracks_with(self, pit: Pit, decided: Decisions) -> List<Track> {
  claim are_in_order(result, @pits.size + 1)
  claim every at in 0..@pits.size { holds_layers(result, at, @pits[at].layers.size) }
  claim holds_layers(result, @pits.size, pit.layers.size)
  claim every track in result { comes_from(track, @tracks, pit) }
  claim honors_names(@tracks, pit, result)

  pairs = decided.matches.map(matched => matched.pair)
  wanted = pinning.wanted_matches(@tracks, pit, pairs) + pairs
  view: View =
    :recorded(Map.of(decided.matches, matched => (matched.pair.found, matched.confidence)))
  tracking.with_pit(@tracks, @pits.size, pit, view, wanted, decided.projections)
}

pub fn Site.add(edit self, take pit: Pit, decided: Decisions) {
  claim @pits == old @pits + [old pit]
  claim honors_names(old @tracks, old pit, @tracks)

  extended = @tracks_with(pit, decided)
  prove every track in extended { is_one_layer(track, @pits + [pit]) } by {
    stays_one_layer(track, @tracks, @pits, pit)
  }

  @tracks = extended
  @pits.push(pit)
}
