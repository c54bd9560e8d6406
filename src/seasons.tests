// Grows snowpacks in which every layer's identity is known, digs noisy pits in them, and counts how
// often the tracker follows the buried hoar correctly.
import random
import ./heights { Span }
import ./sketches { short_pit, site_of, track_index, weekly_pits }

type Kind = storm | hoar | crust
data Deposit { id: Int, kind: Kind, week: Int, thickness: F64, is_wet: Bool = false }

// A layer as it's written down, and the deposit that its top really is.
data Observed { thickness: F64, looks: Text, truth: Deposit }

// How a pit's slabs are written down: one for each storm, as one wherever neighbors look the same,
// or often in two parts.
type Habit = separate | merged | split

// The sooner slabs harden, the more of them look the same.
type Hardening = slow | quick

// What makes a season harder to follow than a cold one with full pits on even ground.
// The columns are limits, in percent of the hoar's later sightings. They aren't targets: each is
// within 0.2 of the worse of its two measured rates, so that matching can't get worse unnoticed.
// Tighten them if it gets better.
table Trouble  | min_firmly_followed: F64 | max_mistaken: F64 | max_firmly_mistaken: F64 {
  spring_melt  | 90.6                     | 5.5               | 3.9
  short_pits   | 97.6                     | 1.8               | 1.8
  uneven_depth | 85.2                     | 7.2               | 7.0
}

// Each pit is recorded by one of the habits.
data Winter { hardening: Hardening, habits: List<Habit>, trouble: Trouble? = none }

const weeks = 14
const first_spring_week = 9
const grains_by_age = ["PP", "DF", "RG"]

fn Hardening.at(self, age: Int) -> Str {
  match self {
    :slow => ["F", "4F", "4F+", "1F", "1F+", "P-", "P"][min(age, 6)]
    :quick => ["F", "4F", "1F", "P"][min(age, 3)]
  }
}

fn grow_snowpack(edit rng: random.Rng) -> List<Deposit> {
  var pack = List<Deposit>()
  for week in 0..weeks {
    pack.push(Deposit { id: pack.size, kind: :storm, week, thickness: F64(rng.between(10, 50)) })
    if rng.chance(0.5) {
      kind: Kind = if rng.chance(0.7) { :hoar } else { :crust }
      pack.push(Deposit { id: pack.size, kind, week, thickness: 1.5 })
    }
  }

  pack
}

// In spring most storms don't come. Each week takes snow off the top, with any hoar in it, and
// wets what's just beneath.
fn thaw(edit pack: List<Deposit>, week: Int, edit rng: random.Rng) {
  if rng.chance(0.7) { pack.retain(deposit => deposit.week != week) }

  var melting = F64(rng.between(15, 50)), wetting = 40.0
  for edit deposit in reverse pack {
    if deposit.week >= week { continue }

    melted = min(melting, deposit.thickness)
    deposit.thickness -= melted
    melting -= melted
    if wetting > 0.0 { deposit.is_wet = true }
    wetting -= deposit.thickness
  }

  // The first storm is always left, so that there's something to dig.
  pack[0].thickness = max(pack[0].thickness, 10.0)
  pack.retain(deposit => deposit.thickness >= 1.0)
}

fn Deposit.observed(self, age: Int, scale: F64, hardening: Hardening) -> Observed {
  settled = @thickness * scale * (0.5 + 0.5 / F64(1 + age))
  looks: Text = match @kind {
    :storm if @is_wet => "MF 4F"
    :storm => "{grains_by_age[min(age, 2)]} {hardening.at(age)}"
    :hoar => if age < 6 { "SH F" } else { "FCxr 4F" }
    :crust => "MFcr K"
  }

  Observed { thickness: (settled * 10.0).round() / 10.0, looks, truth: self }
}

// Each pit is up to 10% deeper or shallower than the site's mean, and each layer another 15%.
// On uneven ground the pits' depths have a standard deviation of 20% instead.
// The observer overlooks one thin layer in five.
fn dig(pack: [Deposit], week: Int, winter: Winter, edit rng: random.Rng) -> List<Observed> {
  pit_scale = if winter.trouble == :uneven_depth {
    max(1.0 + 0.2 * rng.normal(), 0.4)
  } else {
    0.9 + 0.2 * rng.float()
  }

  var layers = List<Observed>()
  for deposit in pack {
    if deposit.week > week or (deposit.kind != :storm and rng.chance(0.2)) { continue }
    scale = pit_scale * (0.85 + 0.3 * rng.float())
    layers.push(deposit.observed(week - deposit.week, scale, winter.hardening))
  }

  layers
}

fn Habit.record(self, pit: [Observed], edit rng: random.Rng) -> List<Observed> {
  var layers = List<Observed>()
  for layer in pit {
    var thickness = layer.thickness
    if self == :merged and layers.last()?.looks == layer.looks {
      thickness += layers.remove(layers.size - 1).thickness
    } else if self == :split
        and layer.truth.kind == :storm
        and thickness > 2.0
        and rng.chance(0.5) {
      part = (thickness * (0.25 + 0.5 * rng.float())).round()
      layers.push(Observed { ..layer, thickness: part })
      thickness -= part
    }

    layers.push(Observed { ..layer, thickness })
  }

  layers
}

fn sketch_of(pit: [Observed]) -> Text {
  pit.map(layer => "{layer.thickness.to_fixed(1)} {layer.looks}").join(",")
}

// Half of the pits stop at the first boundary that's 50 to 120 cm down. Returns how many layers
// that leaves undug.
fn undug_layers(pit: Pit, edit rng: random.Rng) -> Size {
  if rng.chance(0.5) { return 0 }

  reach = rng.between(50, 120)
  pit.layers.count(layer => (pit.snow_height - layer.span.top).to_int(:half_up) >= reach)
}

// Returns what each pit's layers really are, and the pits as the tracker gets them.
fn Winter.simulate(self, seed: u64) -> (List<List<Deposit>>, List<Pit>) {
  var rng = random.new(seed)
  var pack = grow_snowpack(edit rng), dug = List<List<Observed>>()
  for week in 0..weeks {
    if @trouble == :spring_melt and week >= first_spring_week { thaw(edit pack, week, edit rng) }
    dug.push(dig(pack, week, self, edit rng))
  }

  recorded = dug.map(pit => @habits[rng.below(@habits.size)].record(pit, edit rng))
  var truth = recorded.map(pit => pit.map(layer => layer.truth))
  var season = weekly_pits(recorded.map(pit => sketch_of(pit)))
  if @trouble == :short_pits {
    for week, edit pit in season {
      undug = undug_layers(pit, edit rng)
      pit = short_pit(pit, undug)
      truth[week].remove_range(0, undug)
    }
  }

  (truth, season)
}

// What became of a layer of hoar in the pits after its first. The last two count the matches that
// have no "?", among those followed and those mistaken.
data Tally {
  followed: Int = 0,
  missed: Int = 0,
  mistaken: Int = 0,
  firmly_followed: Int = 0,
  firmly_mistaken: Int = 0,
}

fn Tally.total(self) -> Int { @followed + @missed + @mistaken }

fn Tally.percent(self, count: Int) -> F64 { 100.0 * F64(count) / F64(@total()) }

fn Tally.add_season(edit self, seed: u64, winter: Winter) {
  (truth, season) = winter.simulate(seed)
  site = site_of(season)

  hoar_ids = truth.flat_map(pit => pit.filter(each => each.kind == :hoar).map(each => each.id))
  for id in Set.of(hoar_ids) {
    positions = truth.map(pit => pit.find_where(deposit => deposit.id == id))
    first = positions.find_where(position => position is not none) else panic("it was seen")
    track = site.tracks[track_index(site, first, positions[first] else panic("it was seen"))]

    for week in first + 1..weeks {
      if track.sightings[week] is :located(position, confidence) {
        is_right = position == positions[week]
        if is_right { @followed += 1 } else { @mistaken += 1 }
        if confidence == :firm {
          if is_right { @firmly_followed += 1 } else { @firmly_mistaken += 1 }
        }
      } else if positions[week] is not none {
        @missed += 1
      }
    }
  }
}

fn tally_of(winter: Winter) -> Tally {
  var tally = Tally {}
  for seed in 0..300 { tally.add_season(u64(seed), winter) }
  tally
}

fn expect_hoar_followed(hardening: Hardening, habits: [Habit]) {
  tally = tally_of(Winter { hardening, habits })
  total = tally.total()
  expect total > 1000
  expect tally.followed * 100 >= total * 99
  expect tally.mistaken * 100 <= total
  expect tally.percent(tally.firmly_followed) >= 98.5
}

test "buried hoar is followed through noisy seasons" {
  set_time_limit(120s)
  expect_hoar_followed(:slow, [:separate])
}

test "buried hoar is followed through noisy seasons whose slabs are recorded merged and split" {
  set_time_limit(120s)
  expect_hoar_followed(each(Hardening.all), [:merged, :split])
}

test "buried hoar is followed within the limits for melt, short pits and uneven ground" {
  set_time_limit(120s)
  trouble = each(Trouble.all)
  habits: List<Habit> = if each(true, false) { [:separate] } else { [:merged, :split] }
  tally = tally_of(Winter { hardening: :slow, habits, trouble })
  expect tally.total() > 5000
  expect tally.percent(tally.firmly_followed) >= trouble.min_firmly_followed
  expect tally.percent(tally.mistaken) <= trouble.max_mistaken
  expect tally.percent(tally.firmly_mistaken) <= trouble.max_firmly_mistaken
}

test "how a season's slabs are recorded doesn't change what becomes of its hoar" (
  seed: u64,
  hardening: Hardening,
  habits: [Habit; 2],
) {
  var separate = Tally {}, redrawn = Tally {}
  separate.add_season(seed, Winter { hardening, habits: [:separate] })
  redrawn.add_season(seed, Winter { hardening, habits })
  expect redrawn == separate
}

// For each row that starts as hoar, its projections in the pits that leave it unlocated. These are
// what's reported, except where placing.stet moves one.
fn projected_hoar(seed: u64, winter: Winter) -> Map<(Int, Int), List<Span>> {
  (truth, season) = winter.simulate(seed)
  var projections = Map<(Int, Int), List<Span>>()
  for track in site_of(season).tracks {
    first = track.sightings.count(sighting => sighting is :not_yet_seen)
    :located(position, _) = track.sightings[first] else panic("a track starts with a layer")
    if truth[first][position].kind != :hoar { continue }

    projections[(first, truth[first][position].id)] = track.sightings.filter_map(sighting => {
      if sighting is :unlocated(projected) { projected } else { none }
    })
  }

  projections
}

test "how a season's slabs are recorded doesn't change where unlocated hoar is looked for" (
  seed: u64,
  hardening: Hardening,
  habits: [Habit; 2],
) {
  expect projected_hoar(seed, Winter { hardening, habits })
    == projected_hoar(seed, Winter { hardening, habits: [:separate] })
}

// These are the two seasons in 10,000 where the two tests above don't hold. See README.md.
test "hoar whose match would cross a match of slabs is left unlocated, and isn't mistaken" {
  (seed, hardening) = each((6355, Hardening.quick), (6400, Hardening.slow))
  var tally = Tally {}
  tally.add_season(u64(seed), Winter { hardening, habits: [:merged, :split] })
  expect tally.mistaken == 0 and tally.missed == if seed == 6355 { 5 } else { 1 }
}
