// Says which matches the forecaster's names call for, and which they forbid.
import ./alignment { Pair, Sought }
import ./pits { Layer, Name }

pub fn is_same_name(a: Name?, b: Name?) -> Bool {
  a is some(first) and b is some(second) and first.key == second.key
}

pub spec fn shares_a_name(pair: Pair, known: [Sought], layers: [Layer]) -> Bool {
  known.get(pair.sought)?.name is some(known_as)
    and layers.get(pair.found)?.name is some(called)
    and known_as.key == called.key
}

// This is true of every named layer that's read, since a file that repeats a name is refused.
pub spec fn is_first_of_its_name(layers: [Layer], position: Size) -> Bool {
  every at, layer in layers {
    at >= position or layer.name?.key != layers.get(position)?.name?.key
  }
}

// The pairs that share a name, in the order of `known`.
pub fn namesakes(known: [Sought], layers: [Layer]) -> List<Pair> {
  claim every pair in result { shares_a_name(pair, known, layers) }
  claim every pair: Pair {
    if shares_a_name(pair, known, layers) and is_first_of_its_name(layers, pair.found) {
      result.has(pair)
    }
  }

  var pairs = List<Pair>()
  for sought, target in known {
    found = layers.find_where(layer => is_same_name(target.name, layer.name)) else continue
    pairs.push(Pair { sought, found })
  }

  pairs
}

// The keys of the names that both a track and one of the new pit's layers have.
pub fn in_common(known: [Sought], layers: [Layer]) -> Set<Text> {
  given = Set.of(layers.filter_map(layer => layer.name?.key))
  Set.of(known.filter_map(target => target.name?.key)).intersection(given)
}

// A track and a layer can't be matched if they have different names, or if one of them has a
// namesake to be matched with instead.
pub fn keeps_apart(known_as: Name?, called: Name?, names_in_common: Set<Text>) -> Bool {
  match (known_as, called) {
    (some(first), some(second)) => first.key != second.key
    (some(name), none) | (none, some(name)) => names_in_common.has(name.key)
    (none, none) => false
  }
}
