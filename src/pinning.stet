// Lists the matches that are wanted before any search by looks. Where two of them clash, the one
// that's listed first is pinned.
import ./alignment { Pair, Sought }
import ./naming { shares_a_name }
import ./pits { Layer, Pit }
import ./steady
import ./tracking { Track, known_from }

// The matches that keep the pit's unchanged layers on their tracks.
fn unchanged_matches(tracks: [Track], pit: Pit) -> List<Pair> {
  var indexes = List<Size>()
  for index, track in tracks {
    if track.sightings.last() is some(:located(_, _)) { indexes.push(index) }
  }

  previous = indexes.map(index => tracks[index].latest.layer)
  steady.unchanged(previous, pit.layers)
    .map(same => Pair { sought: indexes[same.before], found: same.after })
}

// Each pair that shares a name is listed before any pair that doesn't.
pub spec fn puts_names_first(wanted: [Pair], known: [Sought], layers: [Layer]) -> Bool {
  every pair: Pair {
    if shares_a_name(pair, known, layers) and naming.is_first_of_its_name(layers, pair.found) {
      any at, listed in wanted {
        listed == pair and every each in wanted[..=at] { shares_a_name(each, known, layers) }
      }
    }
  }
}

// Repeated names come first, and then the unchanged layers that no name forbids. In case names
// cross, those of unchanged layers lead, and then those among the `likely` matches.
pub fn wanted_matches(tracks: [Track], pit: Pit, likely: [Pair]) -> List<Pair> {
  claim puts_names_first(result, tracks.map(track => track.latest), pit.layers)

  known = known_from(tracks)
  in_common = naming.in_common(known, pit.layers)
  staying = unchanged_matches(tracks, pit).filter(
    pair => not naming.keeps_apart(known[pair.sought].name, pit.layers[pair.found].name, in_common)
  )

  named = naming.namesakes(known, pit.layers)
  named.sorted_by(pair => (not staying.has(pair), not likely.has(pair))) + staying
}

// The matches that suit an outline best with nothing pinned. They only serve to choose between
// names that cross, so the search is skipped if none do.
pub fn best_if_names_cross(tracks: [Track], pit: Pit) -> List<Pair> {
  known = known_from(tracks)
  named = naming.namesakes(known, pit.layers)
  if every i in 1..named.size { named[i - 1].is_below(named[i]) } { return [] }
  alignment.align(known, pit.layers, pit.dug_at, :outline, []).map(matched => matched.pair)
}
