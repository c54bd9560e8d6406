// Lemmas for the claims in tracking.stet.
part of tracking

proof fn nothing_is_on(sightings: [Sighting], dug: [Pit]) {
  require every sighting in sightings { sighting is :not_yet_seen }
  claim layers_on(sightings, dug).size == 0
}

proof fn one_more_pit(sightings: [Sighting], dug: [Pit], sighting: Sighting, pit: Pit) {
  spec earlier = layers_on(sightings, dug)
  claim layers_on(sightings + [sighting], dug + [pit])
    == if sighting is :located(position, _) and pit.layers.get(position) is some(layer) {
      earlier + [layer]
    } else {
      earlier
    }
}

proof fn match_is_joined(
  earlier: [Track],
  matches: [Match],
  tracks: [Track],
  now: Int,
  matched: Match,
) {
  require matches.has(matched)
  require any track in tracks { position_in(track, now) == matched.pair.found }
  require every track in tracks {
    track.sightings.size == now + 1 and joins_as_matched(track, earlier, matches)
  }

  claim is_joined(matched.pair, earlier, tracks)

  if tracks.first_where(each => position_in(each, now) == matched.pair.found) is some(track) {
    prove track.sightings.last() is some(:located(position, _)) and position == matched.pair.found
    prove earlier.get(matched.pair.sought) is some(sought) and continues(track, sought)
  }
}
