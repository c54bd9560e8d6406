// Follows layers from pit to pit. A site (site.stet) and its outline (outline.stet) each keep a
// list of tracks, from the ground up, and add a pit to it by `with_pit`.
part proofs/tracking

import ./alignment { Confidence, Match, Pair, Sought, View }
import ./heights { Span }
import ./naming { shares_a_name }
import ./ordering
import ./pinning
import ./pits { Pit }
import ./settling { Settling }

// What one pit says of a layer. There's deliberately no case for a layer that has gone.
//
// An unlocated layer's projection is where settling would have taken it, and where matching looks
// for it next. The forecaster is told where it's *expected*, which placing.stet works out from
// that.
pub type Sighting =
  | not_yet_seen
  | located(position: Size, Confidence)  // The position is in that pit's layers.
  | unlocated(projected: Span)

// One layer through the season, with a sighting for each pit.
pub data Track { sightings: List<Sighting>, latest: Sought }

// The position of a track's layer in a pit, if it was located there.
pub spec fn position_in(track: Track, pit: Int) -> Int? {
  if track.sightings.get(pit) is some(:located(position, _)) { position } else { none }
}

// Of two tracks, the lower has the lower layer. This holds in every pit, so they can't cross.
spec fn never_cross(tracks: [Track], pit: Int) -> Bool {
  every upper in 0..tracks.size {
    every lower in 0..upper {
      if position_in(tracks[lower], pit) is some(a) and position_in(tracks[upper], pit) is some(b) {
        a < b
      }
    }
  }
}

// The tracks hold each of a pit's first `count` layers, and no others.
pub spec fn holds_layers(tracks: [Track], pit: Int, count: Int) -> Bool {
  (every position in 0..count {
    any track in tracks { position_in(track, pit) == position }
  })
    and every track in tracks {
      if position_in(track, pit) is some(position) { position < count }
    }
}

// Once a layer has been seen, every later pit has it as located or unlocated.
spec fn is_never_dropped(track: Track) -> Bool {
  every later in 0..track.sightings.size {
    every earlier in 0..later {
      if track.sightings[later] is :not_yet_seen { track.sightings[earlier] is :not_yet_seen }
    }
  }
}

// Each track has a sighting for each pit, none is dropped, and no two cross.
pub spec fn are_in_order(tracks: [Track], pit_count: Int) -> Bool {
  (every track in tracks {
    track.sightings.size == pit_count and is_never_dropped(track)
  }) and every pit in 0..pit_count { never_cross(tracks, pit) }
}

spec fn is_new(track: Track) -> Bool {
  every at in 0..track.sightings.size - 1 { track.sightings[at] is :not_yet_seen }
}

// `track` is `earlier` with one more sighting.
spec fn continues(track: Track, earlier: Track) -> Bool {
  track.sightings.size == earlier.sightings.size + 1
    and every at, sighting in earlier.sightings { track.sightings[at] == sighting }
}

// `track` is `earlier` with this pit's sighting. What's looked for next only changes its looks or
// its name if the pit located it, at a layer that it may be matched to.
pub spec fn carries_on(track: Track, earlier: Track, pit: Pit) -> Bool {
  continues(track, earlier) and match track.sightings.last() {
    some(:located(position, _)) => pit.layers.get(position) is some(layer)
      and alignment.may_be_matched(earlier.latest, layer)
      and track.latest == earlier.latest.found_again(layer, pit.dug_at)
    else => track.latest.layer == earlier.latest.layer
      and track.latest.name == earlier.latest.name
      and track.latest.needs_weak_grains == earlier.latest.needs_weak_grains
  }
}

spec fn starts_in(track: Track, pit: Pit) -> Bool {
  is_new(track)
    and track.sightings.last() is some(:located(position, _))
    and pit.layers.get(position) is some(layer)
    and track.latest == Sought(layer, pit.dug_at)
}

// The track is one of the `earlier` ones after this pit, or else is one of the pit's new layers.
pub spec fn comes_from(track: Track, earlier: [Track], pit: Pit) -> Bool {
  starts_in(track, pit) or any each in earlier { carries_on(track, each, pit) }
}

fn new_track(pit_count: Size, pit: Pit, position: Size) -> Track {
  require position < pit.layers.size

  claim result.sightings.size == pit_count + 1 and starts_in(result, pit)
  claim result.sightings[pit_count] == :located(position, :firm)

  Track {
    sightings: List.filled(pit_count, Sighting.not_yet_seen) + [:located(position, :firm)],
    latest: Sought(pit.layers[position], pit.dug_at),
  }
}

fn Track.located(self, pit: Pit, position: Size, confidence: Confidence) -> Track {
  proved require position < pit.layers.size
    and alignment.may_be_matched(@latest, pit.layers[position])

  claim carries_on(result, self, pit)
  claim result.sightings[@sightings.size] == :located(position, confidence)
  claim result.latest.seen_at == pit.dug_at and result.latest.projected == pit.layers[position].span

  Track {
    sightings: @sightings + [:located(position, confidence)],
    latest: @latest.found_again(pit.layers[position], pit.dug_at),
  }
}

fn Track.unlocated(self, pit: Pit, projected: Span) -> Track {
  claim carries_on(result, self, pit) and result.sightings[@sightings.size] == :unlocated(projected)
  claim result.latest.seen_at == @latest.seen_at and result.latest.projected == projected

  may_have_melted = @latest.may_have_melted or pit.is_above_snow(projected)
  Track {
    sightings: @sightings + [:unlocated(projected)],
    latest: Sought { ..@latest, projected, may_have_melted },
  }
}

// The last of the pits before `end` that had the layer, and its position there.
pub fn Track.last_seen_before(self, end: Size) -> (Size, Size)? {
  for pit in reverse 0..end {
    if @sightings[pit] is :located(position, _) { return (pit, position) }
  }

  none
}

fn is_centered_lower(a: Span, b: Span) -> Bool { a.bottom + a.top <= b.bottom + b.top }

// For an earlier pit, `merged` has the same layers as the first `count` tracks.
spec fn carries_over(merged: [Track], tracks: [Track], count: Int, pit: Int) -> Bool {
  (every at in 0..count {
    any track in merged { position_in(track, pit) == position_in(tracks[at], pit) }
  })
    and every track in merged {
      position_in(track, pit) is none
        or any at in 0..count { position_in(track, pit) == position_in(tracks[at], pit) }
    }
}

// A layer of the latest pit continues the track that it was matched to, or else starts a new one.
spec fn joins_as_matched(track: Track, earlier: [Track], matches: [Match]) -> Bool {
  some(:located(position, confidence)) = track.sightings.last() else return true
  (is_new(track) or any each in matches { each.pair.found == position }) and every each in matches {
    if each.pair.found == position {
      each.confidence == confidence
        and earlier.get(each.pair.sought) is some(sought)
        and continues(track, sought)
    }
  }
}

// Merges a pit's layers into the tracks. Between two matches, the tracks that weren't found and the
// layers that are new go in order of height. `projections` has one for each track.
fn merged_tracks(
  tracks: [Track],
  pit_count: Size,
  added: Pit,
  matches: [Match],
  projections: [Span],
) -> List<Track> {
  proved require are_in_order(tracks, pit_count)
  proved require every i in 1..matches.size { matches[i - 1].pair.is_below(matches[i].pair) }
  proved require every each in matches {
    alignment.is_sound(each.pair, tracks.map(track => track.latest), added.layers)
  }

  claim are_in_order(result, pit_count + 1)
  claim every pit in 0..pit_count { carries_over(result, tracks, tracks.size, pit) }
  claim holds_layers(result, pit_count, added.layers.size)
  claim every track in result { comes_from(track, tracks, added) }
  claim every track in result { joins_as_matched(track, tracks, matches) }

  var merged = List<Track>(), sought: Size = 0, found: Size = 0, matched: Size = 0
  while sought < tracks.size or found < added.layers.size {
    invariant sought <= tracks.size and found <= added.layers.size and matched <= matches.size

    invariant holds_layers(merged, pit_count, found)
    invariant every pit in 0..pit_count { carries_over(merged, tracks, sought, pit) }

    // The matches that are done are just those below both positions.
    invariant every at, each in matches {
      (at < matched) == (each.pair.found < found) and (at < matched) == (each.pair.sought < sought)
    }

    next = matches.get(matched)?.pair else Pair { sought: tracks.size, found: added.layers.size }
    if sought < next.sought {
      projected = projections[sought]
      if found == next.found or is_centered_lower(projected, added.layers[found].span) {
        merged.push(tracks[sought].unlocated(added, projected))
        sought += 1
        continue
      }
    }

    if found < next.found {
      merged.push(new_track(pit_count, added, found))
    } else {
      merged.push(tracks[sought].located(added, found, matches[matched].confidence))
      sought += 1
      matched += 1
    }

    found += 1
  }

  merged
}

fn in_new_order(tracks: [Track], pit_count: Size, order: [Size]) -> List<Track> {
  proved require are_in_order(tracks, pit_count) and ordering.is_allowed(order, tracks)

  claim result.size == order.size and are_in_order(result, pit_count)
  claim every at, index in order { identical(result[at], tracks[index]) }
  claim every pit in 0..pit_count { carries_over(result, tracks, tracks.size, pit) }

  order.map(index => tracks[index])
}

// What to look for in the next pit, for each track.
pub fn known_from(tracks: [Track]) -> List<Sought> { tracks.map(track => track.latest) }

// One of `tracks` continues the pair's track among the `earlier` ones, with the pair's layer.
spec fn is_joined(pair: Pair, earlier: [Track], tracks: [Track]) -> Bool {
  earlier.get(pair.sought) is some(sought) and any track in tracks {
    continues(track, sought) and position_in(track, sought.sightings.size) == pair.found
  }
}

// Each track whose name is in the pit is joined to a layer of that name, unless that clashes with
// another pair that was joined by name. So no match by looks stands in the way of a name.
pub spec fn honors_names(earlier: [Track], pit: Pit, tracks: [Track]) -> Bool {
  known = earlier.map(track => track.latest)
  every pair: Pair {
    if shares_a_name(pair, known, pit.layers)
        and naming.is_first_of_its_name(pit.layers, pair.found) {
      is_joined(pair, earlier, tracks) or any other: Pair {
        shares_a_name(other, known, pit.layers)
          and is_joined(other, earlier, tracks)
          and ordering.clash(other, pair, earlier)
      }
    }
  }
}

// Returns the tracks, which have `pit_count` pits so far, with one more. The pit is aligned with
// every track, and not just the previous pit's, so that an unlocated layer can be found again.
// Where the `wanted` matches clash, the earlier one is made. `outlined` has the outline's
// projections for some tracks, by their indexes.
pub fn with_pit(
  tracks: [Track],
  pit_count: Size,
  pit: Pit,
  view: View,
  wanted: [Pair],
  outlined: Map<Size, Span>,
) -> List<Track> {
  proved require are_in_order(tracks, pit_count)

  spec sought = tracks.map(track => track.latest)
  claim are_in_order(result, pit_count + 1)
  claim every earlier in 0..pit_count { carries_over(result, tracks, tracks.size, earlier) }
  claim holds_layers(result, pit_count, pit.layers.size)
  claim every track in result { comes_from(track, tracks, pit) }
  claim every at, pair in wanted {
    if every each in wanted[..=at] { shares_a_name(each, sought, pit.layers) } {
      is_joined(pair, tracks, result) or any earlier in wanted[..at] {
        is_joined(earlier, tracks, result) and ordering.clash(earlier, pair, tracks)
      }
    }
  }

  claim if pinning.puts_names_first(wanted, sought, pit.layers) {
    honors_names(tracks, pit, result)
  }

  (order, pinned) = ordering.make_room(tracks, wanted)
  reordered = in_new_order(tracks, pit_count, order)

  known = known_from(reordered)
  matches = alignment.align(known, pit.layers, pit.dug_at, view, pinned)
  pairs = matches.map(matched => matched.pair)
  moves = pairs.map(pair => (known[pair.sought].projected, pit.layers[pair.found].span))
  settling = Settling(moves, pit.snow_height)
  projections = List.filled_by(
    known.size,
    at => outlined.get(order[at]) else settling.span(known[at].projected),
  )
  merged = merged_tracks(reordered, pit_count, pit, matches, projections)
  prove every each in matches { is_joined(each.pair, reordered, merged) } by {
    match_is_joined(reordered, matches, merged, pit_count, each)
  }

  merged
}

// The index of the track that has one of the latest pit's layers.
pub fn track_of(tracks: [Track], position: Size) -> Size {
  tracks.find_where(track => track.sightings.last() is some(:located(at, _)) and at == position)
    else panic("every layer is on a track")
}
