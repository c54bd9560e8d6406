// Reorders a site's tracks to make room for matches that would cross.
//
// The pits only put two tracks in order if one pit has both, or through other tracks that it has.
// The rest of the order came from where unlocated layers were expected, and gives way to a match.
import ./alignment { Pair }
import ./tracking { Track, position_in }

fn share_a_pit(a: Track, b: Track) -> Bool {
  claim result == not are_never_together(a, b)

  for pit, sighting in a.sightings {
    if sighting is :located(_, _) and b.sightings.get(pit) is some(:located(_, _)) { return true }
  }

  false
}

pub spec fn are_never_together(a: Track, b: Track) -> Bool {
  every pit in 0..a.sightings.size { position_in(a, pit) is none or position_in(b, pit) is none }
}

// `order` lists every track's index, and only swaps tracks that no pit has together.
pub spec fn is_allowed(order: [Size], tracks: [Track]) -> Bool {
  order.size == tracks.size
    and (every index in order { index < tracks.size })
    and (every index in 0..tracks.size {
      any listed in order { listed == index }
    })
    and every upper in 0..order.size {
      every lower in 0..upper {
        order[lower] < order[upper]
          or are_never_together(tracks[order[lower]], tracks[order[upper]])
      }
    }
}

// Moves the tracks in `lifted`, and whatever the pits show above them, past all those in `passed`.
// Returns none if the pits show one of `passed` above one of `lifted`.
fn lift(tracks: [Track], order: [Size], lifted: [Size], passed: [Size]) -> List<Size>? {
  proved require is_allowed(order, tracks)
  claim if result is some(changed) { is_allowed(changed, tracks) }

  highest = order.find_last_where(index => passed.has(index)) else return order
  var staying = List<Size>(), rising = List<Size>()
  for at, index in order {
    rises = at > highest
      or lifted.has(index)
      or rising.any(below => share_a_pit(tracks[index], tracks[below]))
    if rises and passed.has(index) { return none }
    if rises { rising.push(index) } else { staying.push(index) }
  }

  staying + rising
}

// Where a pair's track is in a new order.
fn moved(pair: Pair, order: [Size]) -> Pair {
  Pair { ..pair, sought: order.find(pair.sought) else panic("an order lists every track") }
}

// Grants each wanted match in turn, unless the pits and those already granted rule it out.
// Returns the tracks' new order, and the granted matches' places in it, from the ground up.
pub fn make_room(tracks: [Track], wanted: [Pair]) -> (List<Size>, List<Pair>) {
  claim is_allowed(result.0, tracks)

  var order: List<Size> = List.filled_by(tracks.size, index => index), granted = List<Pair>()
  for pair in wanted {
    if granted.any(other => other.sought == pair.sought or other.found == pair.found) { continue }

    slot = granted.count(other => other.found < pair.found)
    place = moved(pair, order)
    if granted.get(slot - 1) is some(below) and not moved(below, order).is_below(place) {
      beneath = granted[..slot].map(other => other.sought)
      order = lift(tracks, order, [pair.sought], beneath) else continue
    } else if granted.get(slot) is some(above) and not place.is_below(moved(above, order)) {
      overhead = granted[slot..].map(other => other.sought)
      order = lift(tracks, order, overhead, [pair.sought]) else continue
    }

    granted.insert(slot, pair)
  }

  (order, granted.map(pair => moved(pair, order)))
}
