import ./pits { Name }
import ./sketches { DrawnPit, sketch_of, weekly_pits }

// Writes each track as its layer's position in each pit, with ? where it's unlocated.
fn tracked(sketches: [Text]) -> List<Text> {
  track_season(weekly_pits(sketches))[0].tracks.map(track => track.sightings.map(mark).join(""))
}

fn mark(sighting: Sighting) -> Text {
  match sighting {
    :not_yet_seen => "."
    :located(position, _) => "{position}"
    :unlocated(_) => "?"
  }
}

test "a layer is followed as it's buried" {
  season: List<Text> = [
    "50 RG P, 1 SH F",
    "48 RG P, 1 SH F, 30 PP F",
    "47 RG P, 1 SH F, 20 DF 4F, 9 PP F",
  ]
  expect tracked(season) == ["000", "111", ".22", "..3"]
}

test "a layer that one pit misses is unlocated, and is found again" {
  (with_hoar, without) = ("50 RG P, 1 SH F, 30 RG 1F", "50 RG P, 30 RG 1F")
  expect tracked([with_hoar, without, without, with_hoar]) == ["0000", "1??1", "2112"]
  expect tracked([with_hoar, "78 RG P", with_hoar]) == ["000", "1?1", "2?2"]
}

test "a layer that seems to have melted is still only unlocated" {
  expect tracked(["50 RG P, 1 SH F, 10 DF 4F", "35 MF 1F"]) == ["00", "1?", "2?"]
}

test "hoar that appears where hoar melted out is only a doubtful match" {
  season =
    weekly_pits(["50 RG P, 1 SH F", "35 MF 1F", "35 MF 1F, 9 PP F", "35 MF 1F, 1 SH F, 7 DF F"])
  expect track_season(season)[0].tracks[1].sightings[3] == :located(1, :doubtful)
}

test "a pit that stops short of the ground leaves the deep layers unlocated" {
  full = "15 DH F, 60 RG P, 1 SH F, 30 RG 1F"
  var season = weekly_pits([full, full, full])
  season[1] = Pit { ..season[1], layers: season[1].layers[2..] }
  tracks = track_season(season)[0].tracks
  expect tracks.map(track => track.sightings.map(mark).join("")) == ["0?0", "1?1", "202", "313"]
}

test "a name is remembered through pits that don't repeat it" {
  expect tracked(["50 RG P, 1 SH F A", "50 RG P, 1 SH F", "50 RG P, 2 RG P A"]) == ["000", "111"]
}

test "not even names can make layers cross" {
  expect tracked(["50 RG P, 1 SH F A, 9 FC F B", "50 RG P, 9 FC F B, 1 SH F A"])
    == ["00", "1?", "21", ".2"]
}

test "pits are grouped by site and put in order of time" {
  var season = weekly_pits(["10 RG P", "20 RG P", "30 RG P"])
  season[1].site = Name("Aspen")
  season[2].site = Name("BOWL")
  sites = track_season(season.reversed())
  expect sites.map(site => site.pits) == [[season[1]], [season[0], season[2]]]
}

type DrawnSeason = List<DrawnPit> where 1 <= it.size <= 6

test "every pit can be read back from the tracks, in order" (drawn: DrawnSeason) {
  site = track_season(weekly_pits(drawn.map(pit => sketch_of(pit))))[0]
  for at, layers in drawn {
    column = site.tracks.filter_map(track => mark(track.sightings[at]).to_int())
    expect column == List.filled_by(layers.size, position => position)
  }
}
