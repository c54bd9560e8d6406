// Lemmas for the claims in site.stet.
part of site

proof fn nothing_is_on(sightings: [Sighting], dug: [Pit]) {
  require every sighting in sightings { sighting is :not_yet_seen }
  claim layers_on(sightings, dug).size == 0
}

proof fn stays_one_layer(track: Track, earlier: [Track], dug: [Pit], pit: Pit) {
  require track.sightings.size == dug.size + 1 and comes_from(track, earlier, pit)
  require every each in earlier { is_one_layer(each, dug) }

  claim is_one_layer(track, dug + [pit])

  if earlier.first_where(each => carries_on(track, each, pit)) is some(was) {
    if track.sightings[dug.size] is :located(position, _) {
      lineage.joins_a_row(
        was.latest,
        layers_on(was.sightings, dug),
        pit.layers[position],
        pit.dug_at,
      )
    }
  } else {
    nothing_is_on(track.sightings[..dug.size], dug)
  }
}
