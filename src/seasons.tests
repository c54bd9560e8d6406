// Grows snowpacks in which every layer's identity is known, digs noisy pits in them, and counts how
// often the tracker follows the buried hoar correctly.
import random
import ./sketches { weekly_pits }
import ./tracking

type Kind = storm | hoar | crust
data Deposit { id: Int, kind: Kind, week: Int, thickness: F64 }

// A pit's sketch, and the deposit that each of its layers really is.
data Observed { sketch: Text, truth: List<Deposit> }

const weeks = 14
const grains_by_age = ["PP", "DF", "RG"]
const hardness_by_age = ["F", "4F", "4F+", "1F", "1F+", "P-", "P"]

fn grow_snowpack(edit rng: random.Rng) -> List<Deposit> {
  var pack = List<Deposit>()
  for week in 0..weeks {
    pack.push(Deposit { id: pack.size, kind: :storm, week, thickness: F64(rng.between(10, 50)) })
    if rng.chance(0.5) {
      kind: Kind = if rng.chance(0.7) { :hoar } else { :crust }
      pack.push(Deposit { id: pack.size, kind, week, thickness: 1.5 })
    }
  }

  pack
}

fn Deposit.sketch(self, age: Int, scale: F64) -> Text {
  settled = @thickness * scale * (0.5 + 0.5 / F64(1 + age))
  looks: Text = match @kind {
    :storm => "{grains_by_age[min(age, 2)]} {hardness_by_age[min(age, 6)]}"
    :hoar => if age < 6 { "SH F" } else { "FCxr 4F" }
    :crust => "MFcr K"
  }

  "{settled.to_fixed(1)} {looks}"
}

// Each pit is up to 10% deeper or shallower than the site's mean, and each layer another 15%.
// The observer overlooks one thin layer in five.
fn dig(pack: [Deposit], week: Int, edit rng: random.Rng) -> Observed {
  pit_scale = 0.9 + 0.2 * rng.float()
  var truth = List<Deposit>(), layers = List<Text>()
  for deposit in pack {
    if deposit.week > week or (deposit.kind != :storm and rng.chance(0.2)) { continue }
    truth.push(deposit)
    layers.push(deposit.sketch(week - deposit.week, pit_scale * (0.85 + 0.3 * rng.float())))
  }

  Observed { sketch: layers.join(","), truth }
}

// What became of a layer of hoar in the pits after its first.
data Tally { followed: Int = 0, missed: Int = 0, mistaken: Int = 0 }

fn Tally.add_season(edit self, seed: u64) {
  var rng = random.new(seed)
  pack = grow_snowpack(edit rng)
  season = List.filled_by(weeks, week => dig(pack, week, edit rng))
  site = tracking.track_season(weekly_pits(season.map(pit => pit.sketch)))[0]

  for hoar in pack.filter(deposit => deposit.kind == :hoar) {
    first = season.find_where(pit => pit.truth.has(hoar)) else continue
    track = site.tracks.first_where(each => {
      each.sightings[first] is :located(position, _) and season[first].truth[position] == hoar
    }) else panic("every layer is on a track")

    for week in first + 1..weeks {
      if track.sightings[week] is :located(position, _) {
        if season[week].truth[position] == hoar { @followed += 1 } else { @mistaken += 1 }
      } else if season[week].truth.has(hoar) {
        @missed += 1
      }
    }
  }
}

test "buried hoar is followed through noisy seasons" {
  var tally = Tally {}
  for seed in 0..300 { tally.add_season(u64(seed)) }
  total = tally.followed + tally.missed + tally.mistaken
  expect total > 1000
  expect tally.followed * 100 >= total * 99
  expect tally.mistaken * 100 <= total
}
