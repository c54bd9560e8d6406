// Reorders a site's tracks to make room for matches that would cross.
//
// The pits only put two tracks in order if one pit has both, or through other tracks that it has.
// The rest of the order came from where unlocated layers were projected, and gives way to a match.
import ./alignment { Pair, are_ascending }
import ./tracking { Track, position_in }

pub fn share_a_pit(a: Track, b: Track) -> Bool {
  claim result == not are_never_together(a, b)

  for pit, sighting in a.sightings {
    if sighting is :located(_, _) and b.sightings.get(pit) is some(:located(_, _)) { return true }
  }

  false
}

pub spec fn are_never_together(a: Track, b: Track) -> Bool {
  every pit in 0..a.sightings.size { position_in(a, pit) is none or position_in(b, pit) is none }
}

// `order` lists every track's index, and only swaps tracks that no pit has together.
pub spec fn is_allowed(order: [Size], tracks: [Track]) -> Bool {
  order.size == tracks.size
    and (every index in order { index < tracks.size })
    and (every index in 0..tracks.size {
      any listed in order { listed == index }
    })
    and every upper in 0..order.size {
      every lower in 0..upper {
        order[lower] < order[upper]
          or are_never_together(tracks[order[lower]], tracks[order[upper]])
      }
    }
}

// Some pit has `lower` under `upper`, or under a track that's shown under `upper`.
pub spec fn is_shown_under(tracks: [Track], lower: Int, upper: Int) -> Bool {
  decreases upper

  0 <= lower < upper < tracks.size and any between in lower..upper {
    not are_never_together(tracks[between], tracks[upper])
      and (between == lower or is_shown_under(tracks, lower, between))
  }
}

// The two matches can't both be made. They share a track or a layer, or the new pit has their
// layers in one order and the earlier pits show the other.
pub spec fn clash(a: Pair, b: Pair, tracks: [Track]) -> Bool {
  a.sought == b.sought
    or a.found == b.found
    or (a.found < b.found and is_shown_under(tracks, b.sought, a.sought))
    or (b.found < a.found and is_shown_under(tracks, a.sought, b.sought))
}

spec fn has_no_repeats(order: [Size]) -> Bool {
  every upper in 0..order.size {
    every lower in 0..upper { order[lower] != order[upper] }
  }
}

// A track's place in an order.
spec fn rank(order: [Size], index: Int) -> Int {
  order.find_where(listed => listed == index) else order.size
}

spec fn is_in_order(indexes: [Size], order: [Size]) -> Bool {
  every upper in 0..indexes.size {
    every lower in 0..upper { rank(order, indexes[lower]) < rank(order, indexes[upper]) }
  }
}

// It's one of `lifted`, or the pits show it above one.
spec fn is_held_up(index: Size, lifted: [Size], order: [Size], tracks: [Track]) -> Bool {
  any below in lifted {
    below == index
      or (is_shown_under(tracks, below, index) and rank(order, below) < rank(order, index))
  }
}

// Moves the tracks in `lifted`, and whatever the pits show above them, past all those in `passed`.
// Returns none if the pits show one of `passed` above one of `lifted`.
fn lift(tracks: [Track], order: [Size], lifted: [Size], passed: [Size]) -> List<Size>? {
  proved require is_allowed(order, tracks) and has_no_repeats(order)
  proved require is_in_order(lifted, order) and is_in_order(passed, order)
  proved require (every index in lifted { index < tracks.size })
    and every index in passed { index < tracks.size }

  claim if result is some(changed) { is_allowed(changed, tracks) and has_no_repeats(changed) }
  claim if result is some(changed) { is_in_order(passed + lifted, changed) }
  claim if result is none {
    any above in passed { is_held_up(above, lifted, order, tracks) }
  }

  highest = order.find_last_where(index => passed.has(index)) else return order
  var staying = List<Size>(), rising = List<Size>()
  for at, index in order {
    invariant every each in staying {
      rank(order, each) < at and not lifted.has(each) and not rising.has(each)
    }

    invariant every each in rising { rank(order, each) < at and not passed.has(each) }
    invariant if at <= highest {
      every each in rising { is_held_up(each, lifted, order, tracks) }
    }

    prove rank(order, index) == at
    prove every below in rising {
      if not are_never_together(tracks[index], tracks[below]) and at <= highest {
        is_held_up(index, lifted, order, tracks)
      }
    } by {
      prove below < index

      // Sharing a pit is the same from either side.
      prove not are_never_together(tracks[below], tracks[index])
    }

    rises = at > highest
      or lifted.has(index)
      or rising.any(below => share_a_pit(tracks[index], tracks[below]))
    if rises and passed.has(index) { return none }
    if rises { rising.push(index) } else { staying.push(index) }
  }

  proof parts_are_allowed(tracks, order, staying, rising)
  staying + rising
}

proof fn parts_are_allowed(tracks: [Track], order: [Size], staying: [Size], rising: [Size]) {
  require is_allowed(order, tracks) and staying.size + rising.size == order.size
  require is_in_order(staying, order) and is_in_order(rising, order)
  require (every index in staying { rank(order, index) < order.size })
    and every index in rising { rank(order, index) < order.size }
  require every index in order { staying.has(index) or rising.has(index) }
  require every low in staying {
    every high in rising { low < high or are_never_together(tracks[low], tracks[high]) }
  }

  claim is_allowed(staying + rising, tracks)

  spec changed = staying + rising

  // Without these steps the search is slow.
  prove every index in changed {
    rank(order, index) < order.size and order[rank(order, index)] == index and index < tracks.size
  }

  // Each track is in one of the parts.
  prove every index in 0..tracks.size { changed.has(index) }
}

fn place_in(order: [Size], index: Size) -> Size {
  claim result == rank(order, index) and result < order.size and order[result] == index

  order.find(index) else panic("an order lists every track")
}

// Returns an order with the track `index` above all those `beneath` and below all those `overhead`.
fn fit_between(
  tracks: [Track],
  order: [Size],
  beneath: [Size],
  index: Size,
  overhead: [Size],
) -> List<Size>? {
  proved require is_allowed(order, tracks) and has_no_repeats(order)
  proved require is_in_order(beneath + overhead, order)
  proved require every other in beneath + overhead { other < tracks.size and other != index }

  claim if result is some(changed) { is_allowed(changed, tracks) and has_no_repeats(changed) }
  claim if result is some(changed) { is_in_order(beneath + [index] + overhead, changed) }
  claim if result is none {
    (any other in beneath { is_shown_under(tracks, index, other) })
      or any other in overhead { is_shown_under(tracks, other, index) }
  }

  place = place_in(order, index)
  if beneath.last() is some(below) and place <= place_in(order, below) {
    lift(tracks, order, [index] + overhead, beneath)
  } else if overhead.first() is some(above) and place_in(order, above) <= place {
    lift(tracks, order, overhead, beneath + [index])
  } else {
    order
  }
}

pub spec fn is_granted(pair: Pair, order: [Size], places: [Pair]) -> Bool {
  any place in places {
    order.get(place.sought) == pair.sought and place.found == pair.found
  }
}

// Grants each wanted match in turn, unless the pits and those already granted rule it out.
// Returns the tracks' new order, and the granted matches' places in it, from the ground up.
pub fn make_room(tracks: [Track], wanted: [Pair]) -> (List<Size>, List<Pair>) {
  claim is_allowed(result.0, tracks)
  claim are_ascending(result.1)
  claim every at, pair in wanted {
    is_granted(pair, result.0, result.1) or any earlier in wanted[..at] {
      is_granted(earlier, result.0, result.1) and clash(earlier, pair, tracks)
    }
  }

  var order: List<Size> = List.filled_by(tracks.size, index => index), granted = List<Pair>()
  for at, pair in wanted {
    invariant every other in granted { wanted[..at].has(other) }
    invariant every done in 0..at {
      granted.has(wanted[done]) or any earlier in wanted[..done] {
        granted.has(earlier) and clash(earlier, wanted[done], tracks)
      }
    }

    // The granted pairs are in order both by track and by layer, so none of them cross.
    invariant is_in_order(granted.map(other => other.sought), order)
    invariant every other in granted { other.sought < tracks.size }
    invariant every upper in 0..granted.size {
      every lower in 0..upper { granted[lower].found < granted[upper].found }
    }

    if granted.any(other => other.sought == pair.sought or other.found == pair.found) { continue }

    slot = granted.find_where(other => other.found > pair.found) else granted.size
    taken = granted.map(other => other.sought)
    order = fit_between(tracks, order, taken[..slot], pair.sought, taken[slot..]) else continue
    granted.insert(slot, pair)
  }

  places = granted.map(pair => Pair { ..pair, sought: place_in(order, pair.sought) })
  prove every at, pair in granted { is_granted(pair, order, places) } by {
    prove order[places[at].sought] == pair.sought
  }

  (order, places)
}
