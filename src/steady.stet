// Finds the layers that haven't changed from one pit to the next, among unchanged neighbors.
import ./heights { Cm }
import ./likeness
import ./pits { Layer }

// How far any such layer may have moved. Higher up, the same three layers could be a later storm's.
// Lower down, they're only taken for the same if no others look like them.
const slack: Cm = 5

// A layer's position in the earlier pit, and in the later one.
pub data Positions { before: Size, after: Size }

fn Positions.overlap(self, other: Positions) -> Bool {
  @before == other.before or @after == other.after
}

// Compares two layers, and then their neighbors on each side. Both or neither may lack one.
fn agree(
  before: [Layer],
  after: [Layer],
  pair: Positions,
  are_same: fn(Layer, Layer) -> Bool,
) -> Bool {
  [0, -1, 1].all(step => match (before.get(pair.before + step), after.get(pair.after + step)) {
    (some(a), some(b)) => are_same(a, b)
    (none, none) => true
    else => false
  })
}

fn is_unchanged(before: Layer, after: Layer) -> Bool {
  before.span.thickness() == after.span.thickness() and likeness.look_the_same(before, after)
}

fn is_distinctive(layers: [Layer], position: Size) -> Bool {
  every other in 0..layers.size {
    pair = Positions { before: position, after: other }
    other == position or not agree(layers, layers, pair, likeness.look_the_same)
  }
}

// Returns each one's positions in the two pits, with those that haven't moved first. One that has
// moved is left out if it could be either of two.
pub fn unchanged(before: [Layer], after: [Layer]) -> List<Positions> {
  var still = List<Positions>(), moved = List<Positions>()
  for from, earlier in before {
    for to, later in after {
      (pair, rise) = (Positions { before: from, after: to }, later.span.top - earlier.span.top)
      if rise > slack or not agree(before, after, pair, is_unchanged) { continue }

      if rise == 0 {
        still.push(pair)
      } else if rise >= -slack or (is_distinctive(before, from) and is_distinctive(after, to)) {
        moved.push(pair)
      }
    }
  }

  both = still + moved
  still + moved.filter(pair => both.count(other => other.overlap(pair)) == 1)
}
