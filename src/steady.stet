// Finds the layers that haven't changed from one pit to the next, among unchanged neighbors.
import ./alignment { Pair }
import ./heights { Cm }
import ./likeness
import ./pits { Layer }

// How far any such layer may have moved. Higher up, the same three layers could be a later storm's.
// Lower down, they're only taken for the same if no others look like them.
const slack: Cm = 5

// Compares two layers, and then their neighbors on each side. Both or neither may lack one.
fn agree(before: [Layer], after: [Layer], pair: Pair, are_same: fn(Layer, Layer) -> Bool) -> Bool {
  [0, -1, 1].all(step => match (before.get(pair.sought + step), after.get(pair.found + step)) {
    (some(a), some(b)) => are_same(a, b)
    (none, none) => true
    else => false
  })
}

fn is_unchanged(before: Layer, after: Layer) -> Bool {
  before.span.thickness() == after.span.thickness() and likeness.look_the_same(before, after)
}

fn is_distinctive(layers: [Layer], sought: Size) -> Bool {
  every found in 0..layers.size {
    found == sought or not agree(layers, layers, Pair { sought, found }, likeness.look_the_same)
  }
}

// Returns each one's positions in the two pits, with those that haven't moved first. One that has
// moved is left out if it could be either of two.
pub fn unchanged(before: [Layer], after: [Layer]) -> List<Pair> {
  var still = List<Pair>(), moved = List<Pair>()
  for sought, earlier in before {
    for found, later in after {
      (pair, rise) = (Pair { sought, found }, later.span.top - earlier.span.top)
      if rise > slack or not agree(before, after, pair, is_unchanged) { continue }

      if rise == 0 {
        still.push(pair)
      } else if rise >= -slack
          or (is_distinctive(before, sought) and is_distinctive(after, found)) {
        moved.push(pair)
      }
    }
  }

  both = still + moved
  still + moved.filter(pair => both.count(other => other.overlaps(pair)) == 1)
}
