// Lemmas for the claims in tracking.stet.
part of tracking

proof fn match_is_joined(
  earlier: [Track],
  matches: [Match],
  tracks: [Track],
  now: Int,
  matched: Match,
) {
  require matches.has(matched)
  require any track in tracks { position_in(track, now) == matched.pair.found }
  require every track in tracks {
    track.sightings.size == now + 1 and joins_as_matched(track, earlier, matches)
  }

  claim is_joined(matched.pair, earlier, tracks)
}

proof fn reordering_keeps_a_pit(tracks: [Track], order: [Size], reordered: [Track], pit: Int) {
  require ordering.is_allowed(order, tracks) and reordered.size == order.size
  require every at, index in order { identical(reordered[at], tracks[index]) }
  require never_cross(tracks, pit)

  claim never_cross(reordered, pit) and carries_over(reordered, tracks, tracks.size, pit)

  // Without this step the search is slow, and may give up.
  prove every index, track in tracks {
    any moved in reordered { identical(moved, track) }
  } by {
    if order.find_where(listed => listed == index) is some(at) {
      prove identical(reordered[at], track)
    }
  }
}
