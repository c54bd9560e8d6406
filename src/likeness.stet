// Scores how likely it is that one layer is another at a later date, by their looks alone.
// The scores are points, and an ordinary layer that hasn't changed earns 100.
import ./heights { Length }
import ./pits { Layer, has_no_facets_or_hoar, is_made_of_facets_or_hoar }
import ./snow { Class, Grain }

const ordinary_points = 100.0
const marker_points = 130.0

const unrecorded_grain_cost = 40.0
const secondary_grain_cost = 15.0

const outlived_cost = 70.0
const fresh_lifetime = 24h * 7
const decomposing_lifetime = 24h * 28

// For each step on the hand scale. Buried snow mostly hardens, unless it's melting.
const hardening_cost = 6.0
const softening_cost = 15.0

// A slab gains at least this many steps a week, until it's pencil hard. Each one that it falls
// short by has a cost, up to the first.
const steps_per_week = 0.5
const settled_step = 4.0
const stalled_cost = 60.0

// For each halving or doubling. Settling thins a layer, and little but uneven ground thickens one.
const thinning_cost = 15.0
const thickening_cost = 30.0

// This is added to both thicknesses, since 1 cm and 2 cm are much the same on a pit wall.
const thickness_slack_cm = 3.0

// What it costs for one class of grain to turn into another, or none if snow doesn't do that.
table aging_cost(before: Class, after: Class) -> F64? {
  :fresh                            | :decomposing                  => 0.0
  :decomposing or :machine_made     | :rounds                       => 5.0
  :fresh                            | :rounds                       => 15.0
  :decomposing                      | :fresh                        => 45.0
  :rounds                           | :decomposing                  => 35.0
  :fresh or :decomposing or :rounds | :facets                       => 40.0
  :facets                           | :depth_hoar                   => 10.0
  :depth_hoar                       | :facets                       => 20.0
  :surface_hoar                     | :facets                       => 25.0
  :facets                           | :surface_hoar                 => 40.0
  :crust or :ice                    | :crust or :ice                => 10.0
  :crust                            | :facets                       => 55.0
  :crust or :ice or :melt_forms     | :crust or :ice or :melt_forms => 20.0
  _                                 | :melt_forms                   => 35.0
  _                                 | :crust                        => 55.0
  _                                 | _                             => none
}

// Thin, unusual layers say more about where we are in the snowpack than one more slab does.
pub fn is_marker(class: Class) -> Bool { class is :surface_hoar | :crust | :ice | :graupel }

// The bulk of the snowpack, which one observer records as a single layer and another as several.
pub fn is_slab(layer: Layer) -> Bool {
  not layer.is_persistent() and not (layer.primary is some(grain) and is_marker(grain.class))
}

pub fn are_slabs(a: Layer, b: Layer) -> Bool { is_slab(a) and is_slab(b) }

// They have the same classes of grain and the same hardness.
pub fn look_the_same(a: Layer, b: Layer) -> Bool {
  a.primary?.class == b.primary?.class
    and a.secondary?.class == b.secondary?.class
    and a.hardness?.level == b.hardness?.level
}

fn grain_points(before: Grain?, after: Grain?) -> F64? {
  (from, to) = ((try before).class, (try after).class)
  if from != to { return ordinary_points - (try aging_cost(from, to)) }
  if is_marker(from) { marker_points } else { ordinary_points }
}

fn best_grain_points(before: Layer, after: Layer) -> F64? {
  if before.primary is none or after.primary is none {
    return ordinary_points - unrecorded_grain_cost
  }

  pairings = [
    (before.primary, after.primary, 0.0),
    (before.primary, after.secondary, secondary_grain_cost),
    (before.secondary, after.primary, secondary_grain_cost),
  ]
  pairings
    .filter_map(((from, to, cost)) => grain_points(from, to).map(points => points - cost))
    .max_by(points => points)
}

// Young snow doesn't stay young, and a layer is no older than the snow that it lies on. Without
// this cost, each storm and the hoar on top of it are taken for the ones before.
fn youth_cost(before: Layer, after: Layer, bed: Class?, elapsed: Duration) -> F64 {
  (from, to) = (before.primary?.class, after.primary?.class)
  is_fresh = to == :fresh or bed == :fresh
  if not is_fresh and not (from == :decomposing and to == :decomposing) { return 0.0 }

  lifetime = if is_fresh { fresh_lifetime } else { decomposing_lifetime }
  outlived_cost * min(elapsed.float_seconds() / lifetime.float_seconds(), 1.0)
}

fn hardness_cost(before: Layer, after: Layer) -> F64 {
  (some(from), some(to)) = (before.hardness?.level, after.hardness?.level) else return 0.0
  steps = F64(to - from) / F64(snow.levels_per_step)
  is_expected = steps >= 0.0 or after.primary?.class == :melt_forms
  steps.abs() * (if is_expected { hardening_cost } else { softening_cost })
}

// Without this cost, a slab that has hardened and joined the one below is taken for the younger
// slab that's now as soft as it was.
fn softness_cost(before: Layer, after: Layer, elapsed: Duration) -> F64 {
  (some(from), some(to)) = (before.hardness?.level, after.hardness?.level) else return 0.0
  to_go = settled_step - F64(from) / F64(snow.levels_per_step)
  weeks = elapsed.float_seconds() / (24h * 7).float_seconds()
  expected = steps_per_week * min(weeks, max(to_go, 0.0))
  stalled_cost * (expected - F64(to - from) / F64(snow.levels_per_step)).clamp(0.0, 1.0)
}

// How many times a thickness has doubled. It's negative for one that has shrunk.
pub fn doublings(from: Length, to: Length) -> F64 {
  ((F64(to) + thickness_slack_cm) / (F64(from) + thickness_slack_cm)).log2()
}

pub fn has_like_thickness(before: Layer, after: Layer) -> Bool {
  doublings(before.span.thickness(), after.span.thickness()).abs() <= 1.0
}

fn thickness_cost(before: Layer, after: Layer) -> F64 {
  growth = doublings(before.span.thickness(), after.span.thickness())
  growth.abs() * (if growth > 0.0 { thickening_cost } else { thinning_cost })
}

// The points for everything but thickness.
fn looks(before: Layer, after: Layer, elapsed: Duration, bed: Class?) -> F64? {
  // Such a match would tell the forecaster that a weak layer had healed, on no evidence.
  if before.is_persistent() and not after.has_weak_grains() { return none }

  grains = try best_grain_points(before, after)
  grains - hardness_cost(before, after) - youth_cost(before, after, bed, elapsed)
}

// Returns none if `after` can't be `before` grown older. `bed` is the snow just beneath `after`.
pub fn score(before: Layer, after: Layer, elapsed: Duration, bed: Class? = none) -> F64? {
  claim if result is not none { not hides_weakness(before, after) }

  points = (try looks(before, after, elapsed, bed)) - thickness_cost(before, after)
  if points > 0.0 { points } else { none }
}

// The same, for just the snow at the top of two slabs, whatever their thicknesses.
pub fn score_tops(before: Layer, after: Layer, elapsed: Duration, bed: Class? = none) -> F64? {
  claim if result is not none { not hides_weakness(before, after) }

  points = try looks(before, after, elapsed, bed)
  if points > 0.0 { points - softness_cost(before, after, elapsed) } else { none }
}

pub spec fn hides_weakness(before: Layer, after: Layer) -> Bool {
  is_made_of_facets_or_hoar(before) and has_no_facets_or_hoar(after)
}
