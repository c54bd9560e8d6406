// Lemmas for the claims in tracking.stet.
part of tracking

proof fn match_is_joined(
  earlier: [Track],
  matches: [Match],
  tracks: [Track],
  now: Int,
  matched: Match,
) {
  require matches.has(matched)
  require any track in tracks { position_in(track, now) == matched.pair.found }
  require every track in tracks {
    track.sightings.size == now + 1 and joins_as_matched(track, earlier, matches)
  }

  claim is_joined(matched.pair, earlier, tracks)
}
