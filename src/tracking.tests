import ./pits { Layer, Name }
import ./seasons { track_season }
import ./site { Site }
import ./sketches {
  Drawn, DrawnPit, Thickness, short_pit, site_of, sketch_of, track_index, weekly_pits,
}
import ./stability { TestResult }

// Writes each track as its layer's position in each pit, with ? where it's unlocated.
fn tracked(sketches: [Text]) -> List<Text> {
  site_of(weekly_pits(sketches)).tracks.map(track => track.sightings.map(mark).join(""))
}

fn mark(sighting: Sighting) -> Text {
  match sighting {
    :not_yet_seen => "."
    :located(position, _) => "{position}"
    :unlocated(_) => "?"
  }
}

test "a layer is followed as it's buried" {
  season: List<Text> = [
    "50 RG P, 1 SH F",
    "48 RG P, 1 SH F, 30 PP F",
    "47 RG P, 1 SH F, 20 DF 4F, 9 PP F",
  ]
  expect tracked(season) == ["000", "111", ".22", "..3"]
}

test "a layer that one pit misses is unlocated, and is found again" {
  (with_hoar, without) = ("50 RG P, 1 SH F, 30 RG 1F", "50 RG P, 30 RG 1F")
  expect tracked([with_hoar, without, without, with_hoar]) == ["0000", "1??1", "2112"]
  expect tracked([with_hoar, "78 RG P", with_hoar]) == ["000", "1?1", "2?2"]
}

test "a layer that seems to have melted is still only unlocated" {
  expect tracked(["50 RG P, 1 SH F, 10 DF 4F", "35 MF 1F"]) == ["00", "1?", "2?"]
}

test "hoar that appears where hoar melted out is only a doubtful match" {
  season =
    weekly_pits(["50 RG P, 1 SH F", "35 MF 1F", "35 MF 1F, 9 PP F", "35 MF 1F, 1 SH F, 7 DF F"])
  expect site_of(season).tracks[1].sightings[3] == :located(1, :doubtful)
}

test "facets and hoar don't become plain snow by way of a layer with a few facets" {
  first = "50 RG P, 3 {each("SH", "FC", "DH")} 4F"
  expect tracked([first, "50 RG P, 3 RG/FC 4F", "50 RG P, 3 RG 4F"]) == ["000", "11?", "..1"]
  expect tracked([first, "50 RG P, 3 RG/FC 4F", "50 RG P, 3 RG/FC 4F"]) == ["000", "111"]
}

test "a layer that I said has lost its facets is followed as plain snow" {
  expect tracked(["50 RG P, 3 FC 4F A", "50 RG P, 3 RG 4F A", "50 RG P, 3 RG 4F"]) == ["000", "111"]
}

test "a pit that stops short of the ground leaves the deep layers unlocated" {
  full = "15 DH F, 60 RG P, 1 SH F, 30 RG 1F"
  var season = weekly_pits([full, full, full])
  season[1] = short_pit(season[1], 2)
  tracks = site_of(season).tracks
  expect tracks.map(track => track.sightings.map(mark).join("")) == ["0?0", "1?1", "202", "313"]
}

test "two layers that are seen as one don't take turns at it as the snow around them settles" {
  (thin, both) = each(("SH F", "RG/SH F"), ("SH F", "DF/SH F"), ("MFcr K", "FC/MFcr K"))
  rows = tracked([
    "40 RG P, 1 {thin} A, 1 DF 4F, 1 {thin} B, 27 PP F",
    "40 RG P, 1 {both}, 24 DF 4F",
    "38 RG P, 1 {both}, 22 RG 4F",
    "37 RG P, 0.8 {both}, 20 RG 1F",
  ])
  expect rows.any(row => row.ends_with("111"))
}

test "a new name that parts a layer from a named row can still join it to another" {
  first: Text = "50 RG P, 1 SH F A, 2 DF F, 1 SH F"
  expect tracked([first, "50 RG P, 1 SH F, 9 PP F"]).has("11")
  expect tracked([first, "50 RG P, 1 SH F B, 9 PP F"]).has("31")
}

test "a name outweighs a layer's being unchanged" {
  expect tracked(["50 RG P, 1 SH F A, 9 DF F", "50 RG P, 1 SH F B, 9 DF F"])
    == ["00", "1?", ".1", "22"]
  expect tracked(["50 RG P, 1 SH F A, 9 DF F, 1 SH F", "50 RG P, 1 SH F, 9 DF F, 1 SH F A"])
    .has("13")
}

test "new snow that hasn't changed in a week stays on its row, but is still doubtful" {
  track = site_of(weekly_pits(["50 RG P, 9 PP F", "50 RG P, 9 PP F"])).tracks[1]
  expect track.sightings[1] == :located(1, :doubtful)
}

test "a name is remembered through pits that don't repeat it" {
  expect tracked(["50 RG P, 1 SH F A", "50 RG P, 1 SH F", "50 RG P, 2 RG P A"]) == ["000", "111"]
}

test "not even names can make layers cross" {
  expect tracked(["50 RG P, 1 SH F A, 9 FC F B", "50 RG P, 9 FC F B, 1 SH F A"])
    == ["00", "1?", "21", ".2"]
}

test "names that no pit had together may turn out to be in any order" {
  last = each("ABC", "ACB", "BAC", "BCA", "CAB", "CBA")
  together = last.char_list().map(name => "1 SH F {name}").join(",")
  site = site_of(weekly_pits(["1 SH F A", "1 SH F B", "1 SH F C", together]))
  expect site.tracks.filter_map(track => track.latest.name?.text).join("") == last
}

test "a named layer that changes places takes along what was seen above it" {
  expect tracked(["1 SH F A, 1 IF I", "9 DH F B", "9 DH F B, 1 SH F A, 1 IF I"])
    == [".00", "0?1", "1?2"]
}

test "an order that's shown through another layer keeps a name apart" {
  expect tracked(["1 SH F A, 30 RG P", "30 RG P, 1 IF I B", "1 IF I B, 1 SH F A, 30 RG P"])
    == ["..0", "0?1", "102", ".1?"]
}

test "pits are grouped by site and put in order of time" {
  var season = weekly_pits(["10 RG P", "20 RG P", "30 RG P"])
  season[1].site = Name("Aspen")
  season[2].site = Name("BOWL")
  sites = track_season(season.reversed())
  expect sites.map(site => site.pits) == [[season[1]], [season[0], season[2]]]
}

type DrawnSeason = List<DrawnPit> where 1 <= it.size <= 6

test "every pit can be read back from the tracks, in order" (drawn: DrawnSeason) {
  site = site_of(weekly_pits(drawn.map(pit => sketch_of(pit))))
  for at, layers in drawn {
    column = site.tracks.filter_map(track => mark(track.sightings[at]).to_int())
    expect column == List.filled_by(layers.size, position => position)
  }
}

type Label = a | b | c | d
type LabeledPit = List<(Drawn, Label?)> where 1 <= it.size <= 5
type LabeledSeason = List<LabeledPit> where 3 <= it.size <= 6

// A file that repeats a name is refused, so only a label's first use in a pit is a name.
fn named_sketch(layers: LabeledPit) -> Text {
  var sketches = List<Text>(), used = List<Label>()
  for (layer, label) in layers {
    name = if label is some(given) and not used.has(given) { given.name } else { "" }
    sketches.push("{layer.sketch()} {name}")
    if label is some(given) { used.push(given) }
  }

  sketches.join(",")
}

// Whether the pits up to `last` put one track under another, directly or through other tracks.
// In the last pit only named layers count, since a match by looks has to give way to a name.
fn is_shown_under(site: Site, lower: Size, upper: Size, last: Size) -> Bool {
  var reached: List<Size> = [lower], done = 0
  while done < reached.size {
    for pit, sighting in site.tracks[reached[done]].sightings.first_items(last + 1) {
      :located(from, _) = sighting else continue
      for index, track in site.tracks {
        :located(to, _) = track.sightings[pit] else continue
        are_named = [from, to].all(at => site.pits[pit].layers[at].name is not none)
        if from < to and (pit < last or are_named) { reached.push_unique(index) }
      }
    }

    done += 1
  }

  reached.has(upper)
}

test "layers of one name are kept apart only by an order that the pits show" (
  drawn: LabeledSeason,
) {
  site = site_of(weekly_pits(drawn.map(pit => named_sketch(pit))))
  first_pits = site.tracks.map(track => track.sightings.count(each => each is :not_yet_seen))
  for upper, track in site.tracks {
    for lower in 0..upper {
      is_apart =
        track.latest.name is not none and track.latest.name == site.tracks[lower].latest.name
      parted_in = max(first_pits[lower], first_pits[upper])
      expect not is_apart or is_shown_under(site, lower, upper, parted_in)
    }
  }
}

// A drawn layer, and where it's cut in two if it's a slab and that thick.
type CutPit = List<(Drawn, Thickness)> where 1 <= it.size <= 5
type CutSeason = List<CutPit> where 2 <= it.size <= 5

fn cut_sketch(layer: Drawn, cut: Thickness) -> Text {
  is_slab = layer.form is :rounds | :fresh | :decomposing
  if not is_slab or cut >= layer.thickness { return layer.sketch() }
  sketch_of([
    Drawn { ..layer, thickness: cut },
    Drawn { ..layer, thickness: layer.thickness - cut },
  ])
}

fn layer_on(site: Site, track: Track, pit: Size) -> Layer? {
  :located(position, _) = track.sightings[pit] else return none
  site.pits[pit].layers[position]
}

// Each match between facets or hoar in `site` is made in `other` too. If it would cross the matches
// there, the layer is unlocated instead.
fn expect_weak_matches_kept(site: Site, other: Site) {
  for track in site.tracks {
    var previous_row: Size? = none
    for pit in 0..site.pits.size {
      layer = layer_on(site, track, pit) else continue
      if not layer.is_persistent() { continue }

      position = other.pits[pit].layers.find(layer) else panic("only slabs were cut")
      row = track_index(other, pit, position)
      from = replace(edit previous_row, row) else continue
      would_cross = is_shown_under(other, min(from, row), max(from, row), site.pits.size)
      expect from == row or (would_cross and other.tracks[from].sightings[pit] is :unlocated(_))
    }
  }
}

fn expect_same_weak_matches(whole: [Text], in_parts: [Text]) {
  (first, second) = (site_of(weekly_pits(whole)), site_of(weekly_pits(in_parts)))
  expect_weak_matches_kept(first, second)
  expect_weak_matches_kept(second, first)
}

test "cutting slabs in two doesn't change what facets and hoar are matched to" (drawn: CutSeason) {
  expect_same_weak_matches(
    drawn.map(pit => pit.map(((layer, _)) => layer.sketch()).join(",")),
    drawn.map(pit => pit.map(((layer, cut)) => cut_sketch(layer, cut)).join(",")),
  )
}

test "a match for part of a slab doesn't stand in the way of hoar's" {
  last: Text = "13 FC F, 1 FC 1F"
  expect_same_weak_matches(
    ["24 DF 1F, 6 SH 1F, 6 PP F", "25 DF F, 6 MFcr F", last],
    ["1 DF 1F, 23 DF 1F, 6 SH 1F, 1 PP F, 5 PP F", "24 DF F, 1 DF F, 6 MFcr F", last],
  )
}

test "a weak layer of ordinary grains is followed when the slabs under it are recorded as one" {
  var season = weekly_pits([
    "20 FC 4F, 70 RG P, 10 RG 1F, 3 DF F, 18 RG 4F",
    "20 FC 4F, 80 RG P, 3 DF 4F, 12 RG 1F, 3 DF F, 15 RG 4F",
  ])
  match each(0..3) {
    0 => season[0].layers[3].name = Name("Storm")
    1 => season[0].layers[3].is_of_concern = true
    else => season[0].tests.push(TestResult { notation: "CT3", failed_at: 103 })
  }

  expect site_of(season).tracks.any(track => track.sightings.map(mark).join("") == "32")
}
