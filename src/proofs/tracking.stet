// Lemmas for the claims in tracking.stet.
part of tracking

proof fn nothing_is_on(sightings: [Sighting], dug: [Pit]) {
  require every sighting in sightings { sighting is :not_yet_seen }
  claim layers_on(sightings, dug).size == 0
}

proof fn match_is_joined(
  earlier: [Track],
  matches: [Match],
  tracks: [Track],
  now: Int,
  matched: Match,
) {
  require matches.has(matched)
  require any track in tracks { position_in(track, now) == matched.pair.found }
  require every track in tracks {
    track.sightings.size == now + 1 and joins_as_matched(track, earlier, matches)
  }

  claim is_joined(matched.pair, earlier, tracks)
}

proof fn reordering_keeps_a_pit(tracks: [Track], order: [Size], reordered: [Track], pit: Int) {
  require ordering.is_allowed(order, tracks) and reordered.size == order.size
  require every at, index in order { identical(reordered[at], tracks[index]) }
  require never_cross(tracks, pit)

  claim never_cross(reordered, pit) and carries_over(reordered, tracks, tracks.size, pit)

  // Without this step the search is slow, and may give up.
  prove every index, track in tracks {
    any moved in reordered { identical(moved, track) }
  } by {
    if order.find_where(listed => listed == index) is some(at) {
      prove identical(reordered[at], track)
    }
  }
}

proof fn stays_one_layer(track: Track, earlier: [Track], dug: [Pit], pit: Pit) {
  require track.sightings.size == dug.size + 1 and comes_from(track, earlier, pit)
  require every each in earlier { is_one_layer(each, dug) }

  claim is_one_layer(track, dug + [pit])

  if earlier.first_where(each => carries_on(track, each, pit)) is some(was) {
    prove track.sightings[..dug.size] == was.sightings
    if track.sightings[dug.size] is :located(position, _) {
      lineage.joins_a_row(
        was.latest,
        layers_on(was.sightings, dug),
        pit.layers[position],
        pit.dug_at,
      )
    }
  } else {
    nothing_is_on(track.sightings[..dug.size], dug)
  }
}
