// Grows snowpacks in which every layer's identity is known, digs noisy pits in them, and counts how
// often the tracker follows the buried hoar correctly.
import random
import ./sketches { weekly_pits }
import ./tracking

type Kind = storm | hoar | crust
data Deposit { id: Int, kind: Kind, week: Int, thickness: F64 }

// A layer as it's written down, and the deposit that its top really is.
data Observed { thickness: F64, looks: Text, truth: Deposit }

// How a pit's slabs are written down: one for each storm, as one wherever neighbors look the same,
// or often in two parts.
type Habit = separate | merged | split

// The sooner slabs harden, the more of them look the same.
type Hardening = slow | quick

const weeks = 14
const grains_by_age = ["PP", "DF", "RG"]

fn Hardening.at(self, age: Int) -> Str {
  match self {
    :slow => ["F", "4F", "4F+", "1F", "1F+", "P-", "P"][min(age, 6)]
    :quick => ["F", "4F", "1F", "P"][min(age, 3)]
  }
}

fn grow_snowpack(edit rng: random.Rng) -> List<Deposit> {
  var pack = List<Deposit>()
  for week in 0..weeks {
    pack.push(Deposit { id: pack.size, kind: :storm, week, thickness: F64(rng.between(10, 50)) })
    if rng.chance(0.5) {
      kind: Kind = if rng.chance(0.7) { :hoar } else { :crust }
      pack.push(Deposit { id: pack.size, kind, week, thickness: 1.5 })
    }
  }

  pack
}

fn Deposit.observed(self, age: Int, scale: F64, hardening: Hardening) -> Observed {
  settled = @thickness * scale * (0.5 + 0.5 / F64(1 + age))
  looks: Text = match @kind {
    :storm => "{grains_by_age[min(age, 2)]} {hardening.at(age)}"
    :hoar => if age < 6 { "SH F" } else { "FCxr 4F" }
    :crust => "MFcr K"
  }

  Observed { thickness: (settled * 10.0).round() / 10.0, looks, truth: self }
}

// Each pit is up to 10% deeper or shallower than the site's mean, and each layer another 15%.
// The observer overlooks one thin layer in five.
fn dig(pack: [Deposit], week: Int, hardening: Hardening, edit rng: random.Rng) -> List<Observed> {
  pit_scale = 0.9 + 0.2 * rng.float()
  var layers = List<Observed>()
  for deposit in pack {
    if deposit.week > week or (deposit.kind != :storm and rng.chance(0.2)) { continue }
    scale = pit_scale * (0.85 + 0.3 * rng.float())
    layers.push(deposit.observed(week - deposit.week, scale, hardening))
  }

  layers
}

fn Habit.record(self, pit: [Observed], edit rng: random.Rng) -> List<Observed> {
  var layers = List<Observed>()
  for layer in pit {
    var thickness = layer.thickness
    if self == :merged and layers.last()?.looks == layer.looks {
      thickness += layers.remove(layers.size - 1).thickness
    } else if self == :split and layer.truth.kind == :storm and rng.chance(0.5) {
      part = (thickness * (0.25 + 0.5 * rng.float())).round()
      layers.push(Observed { ..layer, thickness: part })
      thickness -= part
    }

    layers.push(Observed { ..layer, thickness })
  }

  layers
}

fn sketch_of(pit: [Observed]) -> Text {
  pit.map(layer => "{layer.thickness.to_fixed(1)} {layer.looks}").join(",")
}

// What became of a layer of hoar in the pits after its first.
data Tally { followed: Int = 0, missed: Int = 0, mistaken: Int = 0 }

// Each pit is recorded by one of the habits.
fn Tally.add_season(edit self, seed: u64, hardening: Hardening, habits: [Habit]) {
  var rng = random.new(seed)
  pack = grow_snowpack(edit rng)
  dug = List.filled_by(weeks, week => dig(pack, week, hardening, edit rng))
  season = dug.map(pit => habits[rng.below(habits.size)].record(pit, edit rng))
  site = tracking.track_season(weekly_pits(season.map(pit => sketch_of(pit))))[0]

  for hoar in pack.filter(deposit => deposit.kind == :hoar) {
    positions = season.map(pit => pit.find_where(layer => layer.truth == hoar))
    first = positions.find_where(position => position is not none) else continue
    track = site.tracks.first_where(each => {
      each.sightings[first] is :located(position, _) and position == positions[first]
    }) else panic("every layer is on a track")

    for week in first + 1..weeks {
      if track.sightings[week] is :located(position, _) {
        if position == positions[week] { @followed += 1 } else { @mistaken += 1 }
      } else if positions[week] is not none {
        @missed += 1
      }
    }
  }
}

fn expect_hoar_followed(hardening: Hardening, habits: [Habit]) {
  var tally = Tally {}
  for seed in 0..300 { tally.add_season(u64(seed), hardening, habits) }
  total = tally.followed + tally.missed + tally.mistaken
  expect total > 1000
  expect tally.followed * 100 >= total * 99
  expect tally.mistaken * 100 <= total
}

test "buried hoar is followed through noisy seasons" {
  set_time_limit(120s)
  expect_hoar_followed(:slow, [:separate])
}

test "buried hoar is followed as well when slabs are recorded merged and split" {
  set_time_limit(120s)
  expect_hoar_followed(each(Hardening.all), [:merged, :split])
}

test "how a season's slabs are recorded doesn't change what becomes of its hoar" (
  seed: u64,
  hardening: Hardening,
  habits: [Habit; 2],
) {
  var separate = Tally {}, redrawn = Tally {}
  separate.add_season(seed, hardening, [:separate])
  redrawn.add_season(seed, hardening, habits)
  expect redrawn == separate
}
