// Scores how likely it is that one layer is another at a later date, by their looks alone.
// The scores are points, and an ordinary layer that hasn't changed earns 100.
import ./pits { Layer }
import ./snow { Class, Grain }

const ordinary_points = 100.0
const marker_points = 130.0

const unrecorded_grain_cost = 40.0
const secondary_grain_cost = 15.0

const outlived_cost = 70.0
const fresh_lifetime = 24h * 7
const decomposing_lifetime = 24h * 28

// For each step on the hand scale. Buried snow mostly hardens, unless it's melting.
const hardening_cost = 6.0
const softening_cost = 15.0

// For each halving or doubling. Settling thins a layer, and little but uneven ground thickens one.
const thinning_cost = 15.0
const thickening_cost = 30.0

// This is added to both thicknesses, since 1 cm and 2 cm are much the same on a pit wall.
const thickness_slack_cm = 3.0

// What it costs for one class of grain to turn into another, or none if snow doesn't do that.
table aging_cost(before: Class, after: Class) -> F64? {
  :fresh                            | :decomposing                  => 0.0
  :decomposing or :machine_made     | :rounds                       => 5.0
  :fresh                            | :rounds                       => 15.0
  :decomposing                      | :fresh                        => 45.0
  :rounds                           | :decomposing                  => 35.0
  :fresh or :decomposing or :rounds | :facets                       => 40.0
  :facets                           | :depth_hoar                   => 10.0
  :depth_hoar                       | :facets                       => 20.0
  :surface_hoar                     | :facets                       => 25.0
  :facets                           | :surface_hoar                 => 40.0
  :crust or :ice                    | :crust or :ice                => 10.0
  :crust                            | :facets                       => 55.0
  :crust or :ice or :melt_forms     | :crust or :ice or :melt_forms => 20.0
  _                                 | :melt_forms                   => 35.0
  _                                 | :crust                        => 55.0
  _                                 | _                             => none
}

// Thin, unusual layers say more about where we are in the snowpack than one more slab does.
fn is_marker(class: Class) -> Bool { class is :surface_hoar | :crust | :ice | :graupel }

fn grain_points(before: Grain?, after: Grain?) -> F64? {
  (from, to) = ((try before).class, (try after).class)
  if from != to { return ordinary_points - (try aging_cost(from, to)) }
  if is_marker(from) { marker_points } else { ordinary_points }
}

fn best_grain_points(before: Layer, after: Layer) -> F64? {
  if before.primary is none or after.primary is none {
    return ordinary_points - unrecorded_grain_cost
  }

  pairings = [
    (before.primary, after.primary, 0.0),
    (before.primary, after.secondary, secondary_grain_cost),
    (before.secondary, after.primary, secondary_grain_cost),
  ]
  pairings
    .filter_map(((from, to, cost)) => grain_points(from, to).map(points => points - cost))
    .max_by(points => points)
}

// Young snow doesn't stay young, and a layer is no older than the snow that it lies on. Without
// this cost, each storm and the hoar on top of it are taken for the ones before.
fn youth_cost(before: Layer, after: Layer, bed: Class?, elapsed: Duration) -> F64 {
  (from, to) = (before.primary?.class, after.primary?.class)
  is_fresh = to == :fresh or bed == :fresh
  if not is_fresh and not (from == :decomposing and to == :decomposing) { return 0.0 }

  lifetime = if is_fresh { fresh_lifetime } else { decomposing_lifetime }
  outlived_cost * min(elapsed.float_seconds() / lifetime.float_seconds(), 1.0)
}

fn hardness_cost(before: Layer, after: Layer) -> F64 {
  (some(from), some(to)) = (before.hardness?.level, after.hardness?.level) else return 0.0
  steps = F64(to - from) / F64(snow.levels_per_step)
  is_expected = steps >= 0.0 or after.primary?.class == :melt_forms
  steps.abs() * (if is_expected { hardening_cost } else { softening_cost })
}

fn thickness_cost(before: Layer, after: Layer) -> F64 {
  from = F64(before.span.thickness()) + thickness_slack_cm
  to = F64(after.span.thickness()) + thickness_slack_cm
  (to / from).log2().abs() * (if to > from { thickening_cost } else { thinning_cost })
}

// Returns none if `after` can't be `before` grown older. `bed` is the snow just beneath `after`.
pub fn score(before: Layer, after: Layer, elapsed: Duration, bed: Class? = none) -> F64? {
  claim if result is not none { not hides_weakness(before, after) }

  // Such a match would tell the forecaster that a weak layer had healed, on no evidence.
  keeps_weak_grains = after.is_persistent() or after.secondary?.class.is_persistent == true
  if before.is_persistent() and not keeps_weak_grains { return none }

  grains = try best_grain_points(before, after)
  points = grains
    - hardness_cost(before, after)
    - thickness_cost(before, after)
    - youth_cost(before, after, bed, elapsed)
  if points > 0.0 { points } else { none }
}

spec fn is_facets_or_hoar(grain: Grain?) -> Bool {
  grain is some(known) and known.class is :facets | :depth_hoar | :surface_hoar
}

pub spec fn hides_weakness(before: Layer, after: Layer) -> Bool {
  (is_facets_or_hoar(before.primary) or before.secondary?.class == :surface_hoar)
    and not is_facets_or_hoar(after.primary)
    and not is_facets_or_hoar(after.secondary)
}
