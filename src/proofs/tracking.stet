// Lemmas for the claims in tracking.stet.
part of tracking

proof fn nothing_is_on(sightings: [Sighting], dug: [Pit]) {
  require every sighting in sightings { sighting is :not_yet_seen }
  claim layers_on(sightings, dug).size == 0
}

proof fn match_is_joined(
  earlier: [Track],
  matches: [Match],
  tracks: [Track],
  now: Int,
  matched: Match,
) {
  require matches.has(matched)
  require any track in tracks { position_in(track, now) == matched.pair.found }
  require every track in tracks {
    track.sightings.size == now + 1 and joins_as_matched(track, earlier, matches)
  }

  claim is_joined(matched.pair, earlier, tracks)
}

proof fn reordering_keeps_a_pit(
  tracks: [Track],
  order: [Size],
  reordered: [Track],
  pit: Int,
  count: Int,
) {
  require ordering.is_allowed(order, tracks) and reordered.size == order.size
  require every at, index in order { identical(reordered[at], tracks[index]) }
  require never_cross(tracks, pit) and holds_layers(tracks, pit, count)

  claim never_cross(reordered, pit) and holds_layers(reordered, pit, count)

  // Without this step the search is slow, and may give up.
  prove every index, track in tracks {
    any moved in reordered { identical(moved, track) }
  } by {
    if order.find_where(listed => listed == index) is some(at) {
      prove identical(reordered[at], track)
    }
  }
}

spec fn layer_at(sighting: Sighting, pit: Pit) -> Layer? {
  if sighting is :located(position, _) { pit.layers.get(position) } else { none }
}

proof fn the_same_layers_are_on(sightings: [Sighting], before: [Pit], after: [Pit]) {
  require before.size == sightings.size and after.size == sightings.size
  require every at, each in sightings { layer_at(each, after[at]) == layer_at(each, before[at]) }

  claim layers_on(sightings, after) == layers_on(sightings, before)
  decreases sightings.size

  spec last = sightings.size - 1
  if last >= 0 {
    the_same_layers_are_on(sightings[..last], before[..last], after[..last])
  }
}

spec fn is_renamed(sightings: [Sighting], before: [Pit], after: [Pit], name: Name) -> Bool {
  before.size == sightings.size and after.size == sightings.size and every at, each in sightings {
    layer_at(each, after[at]) == layer_at(each, before[at]).map(layer => Layer { ..layer, name })
  }
}

proof fn renamed_layers_are_on(sightings: [Sighting], before: [Pit], after: [Pit], name: Name) {
  require is_renamed(sightings, before, after, name)

  claim lineage.are_renamed(layers_on(sightings, before), layers_on(sightings, after), name)
  decreases sightings.size

  spec last = sightings.size - 1
  if last >= 0 {
    renamed_layers_are_on(sightings[..last], before[..last], after[..last], name)
  }
}

proof fn a_renamed_track_is_one_layer(
  was: Track,
  track: Track,
  before: [Pit],
  after: [Pit],
  name: Name,
) {
  require is_one_layer(was, before) and is_renamed(was.sightings, before, after, name)
  require track.sightings == was.sightings and track.latest == was.latest.renamed(name)

  claim is_one_layer(track, after)

  renamed_layers_are_on(was.sightings, before, after, name)
  lineage.renames_a_row(
    was.latest,
    layers_on(was.sightings, before),
    layers_on(was.sightings, after),
    name,
  )
}
