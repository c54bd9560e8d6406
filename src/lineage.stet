// What has to be true of the layers that share a row. `seen` has them in order of time.
import ./alignment { Sought, may_be_matched }
import ./pits { Layer, has_no_facets_or_hoar, is_made_of_facets_or_hoar }

// One of the first `end` was facets or hoar, and all of them since have had some.
spec fn is_still_weak(seen: [Layer], end: Int) -> Bool {
  any at in 0..min(end, seen.size) {
    is_made_of_facets_or_hoar(seen[at])
      and every later in at..min(end, seen.size) { not has_no_facets_or_hoar(seen[later]) }
  }
}

// Facets or hoar only become a layer with none where the forecaster repeated the row's name.
pub spec fn is_never_passed_off(seen: [Layer]) -> Bool {
  every at, layer in seen {
    if is_still_weak(seen, at) and has_no_facets_or_hoar(layer) {
      layer.name is some(name) and any earlier in 0..at { seen[earlier].name?.key == name.key }
    }
  }
}

// What's looked for next has the latest looks, and the only name that any of them was given.
pub spec fn sums_up(sought: Sought, seen: [Layer]) -> Bool {
  seen.last() == sought.layer
    and (every layer in seen { layer.name is none or layer.name?.key == sought.name?.key })
    and (sought.name is none or any layer in seen { layer.name == sought.name })
    and sought.needs_weak_grains == is_still_weak(seen, seen.size)
}

pub proof fn joins_a_row(sought: Sought, seen: [Layer], layer: Layer, seen_at: Moment) {
  require sums_up(sought, seen) and is_never_passed_off(seen) and may_be_matched(sought, layer)

  claim sums_up(sought.found_again(layer, seen_at), seen + [layer])
  claim is_never_passed_off(seen + [layer])
}
