// Checks what keeps a layer on its row, in short seasons that are made to confuse: layers are
// often thin, alike, named once, overlooked or turning into something else.
import random
import ./pits { Name, Pit }
import ./site { Site }
import ./sketches { site_of, track_index, weekly_pits }
import ./tracking { Sighting }

data Bed { thickness: Int, grains: Text, hardness: Size, name: Text = "" }
data Snowpack { day: Int, beds: List<Bed> }

const hand_scale = ["F", "4F", "1F", "P"]

// A dash is a grain that wasn't recorded.
const kinds = "RG RG DF DF PP FC SH SH MFcr RG/SH DF/SH FC/MFcr RG/FC MF IF DH -"

table later_forms(grains: Str) -> Str? {
  "PP"    => "DF"
  "DF"    => "RG RG/FC FC"
  "RG"    => "RG/FC FC MF"
  "RG/FC" => "FC"
  "SH"    => "RG/SH DF/SH FC/SH FC"
  "MFcr"  => "FC/MFcr RG/MFcr"
  else    => none
}

fn any_word(words: Str, edit rng: random.Rng) -> Text {
  choices = words.words().list()
  choices[rng.below(choices.size)]
}

fn any_bed(edit rng: random.Rng) -> Bed {
  grains = any_word(kinds, edit rng)
  is_thin = grains.contains("SH") or grains.contains("MFcr") or rng.chance(0.3)
  Bed { thickness: rng.between(1, if is_thin { 2 } else { 35 }), grains, hardness: rng.below(4) }
}

fn first_beds(edit rng: random.Rng) -> List<Bed> {
  var beds = List<Bed>()
  for at in 0..rng.between(3, 7) {
    var bed = any_bed(edit rng)
    if beds.get(at - rng.between(1, 2)) is some(earlier) and rng.chance(0.4) {
      bed = Bed { ..earlier, thickness: bed.thickness }
    }

    beds.push(Bed { ..bed, name: if rng.chance(0.3) { "N{at}" } else { "" } })
  }

  beds
}

fn aged(beds: [Bed], edit rng: random.Rng) -> List<Bed> {
  var later = List<Bed>()
  for earlier in beds {
    if rng.chance(0.15) { continue }

    var bed = Bed { ..earlier, thickness: (earlier.thickness * rng.between(70, 105)).ceil_div(100) }
    if later_forms(bed.grains) is some(forms) and rng.chance(0.35) {
      bed.grains = any_word(forms, edit rng)
    }

    if bed.hardness < 3 and rng.chance(0.25) { bed.hardness += 1 }
    later.push(bed)
  }

  while later.is_empty() or rng.chance(0.4) { later.push(any_bed(edit rng)) }
  later
}

fn with_some_names(beds: [Bed], edit rng: random.Rng) -> List<Bed> {
  beds.map(bed => if rng.chance(0.3) { bed } else { Bed { ..bed, name: "" } })
}

fn any_season(edit rng: random.Rng) -> List<Snowpack> {
  var beds = first_beds(edit rng)
  var days: List<Snowpack> = [Snowpack { day: 0, beds }]
  for at in 0..rng.between(1, 3) {
    beds = aged(beds, edit rng)
    days.push(Snowpack {
      day: days[at].day + rng.between(1, 7),
      beds: with_some_names(beds, edit rng),
    })
  }

  days
}

fn Snowpack.pit(self) -> Pit {
  sketch =
    @beds.map(bed => "{bed.thickness} {bed.grains} {hand_scale[bed.hardness]} {bed.name}").join(",")
  Pit { ..weekly_pits([sketch])[0], dug_at: Moment.epoch() + 24h * @day }
}

fn tracked(days: [Snowpack]) -> Site { site_of(days.map(snowpack => snowpack.pit())) }

fn position(sighting: Sighting) -> Int? {
  if sighting is :located(at, _) { at } else { none }
}

// What's different in the next pit. The lowest layer settles by up to 5 cm.
type Change = nothing | new_snow | one_layer | settling

// Returns the next pit's layers, and the position of the one that's different.
fn Change.apply(self, take beds: List<Bed>, edit rng: random.Rng) -> (List<Bed>, Int?) {
  match self {
    :nothing => (beds, none)
    :new_snow => (beds + [any_bed(edit rng)], beds.size)
    :one_layer => {
      at = rng.below(beds.size)
      beds[at] = Bed { ..any_bed(edit rng), thickness: beds[at].thickness }
      (beds, at)
    }
    :settling => {
      beds[0].thickness -= rng.below(min(beds[0].thickness, 6))
      (beds, 0)
    }
  }
}

test "a layer that hasn't changed, among unchanged neighbors, stays on its row" {
  set_time_limit(120s)
  change = each(Change.all)
  for seed in 0..1500 {
    var rng = random.new(u64(seed))
    days = any_season(edit rng)
    last = days[days.size - 1]
    (beds, changed) = change.apply(with_some_names(last.beds, edit rng), edit rng)
    for track in tracked(days + [Snowpack { day: last.day + rng.below(8), beds }]).tracks {
      was = position(track.sightings[days.size - 1]) else continue
      if changed is some(at) and (was - at).abs() <= 1 { continue }
      expect (seed, position(track.sightings[days.size])) == (seed, some(was))
    }
  }
}

fn Bed.is_facets_hoar_or_crust(self) -> Bool {
  @grains.cut('/').0 is "FC" | "DH" | "SH" | "MFcr" or @grains.ends_with("/SH")
}

test "a new name for facets, hoar or a crust doesn't change its earlier matches" {
  set_time_limit(120s)
  batch = each(0..4)
  for seed in batch * 1000..(batch + 1) * 1000 {
    var rng = random.new(u64(seed))
    days = any_season(edit rng)
    (now, site) = (days.size - 1, tracked(days))
    for at, bed in days[now].beds {
      row = site.tracks[track_index(site, now, at)]
      if not bed.is_facets_hoar_or_crust() or row.latest.name is not none { continue }

      var named = copy days
      named[now].beds[at].name = "New"
      renamed = tracked(named)
      expect (seed, renamed.tracks[track_index(renamed, now, at)].sightings)
        == (seed, row.sightings)
    }
  }
}

test "a new name keeps a match where only the outline would have put the layer on a named row" {
  var season = weekly_pits([
    "2 IF 4F, 2 IF 4F, 27 RG 1F A, 10 RG/FC F, 1 RG/FC F, 2 RG/FC F, 2 RG/SH P",
    "2 IF 4F, 2 IF 4F, 1 RG/FC F, 2 RG/FC F, 2 RG/SH P, 2 FC/SH 4F",
  ])
  season[1].dug_at = season[0].dug_at + 48h
  unnamed = site_of(season)
  season[1].layers[4].name = Name("New")
  named = site_of(season)
  expect named.tracks[track_index(named, 1, 4)].sightings
    == unnamed.tracks[track_index(unnamed, 1, 4)].sightings
}
