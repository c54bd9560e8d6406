// Projects where an unmatched layer has moved to, from the matched layers around it.
import ./heights { Cm, Length, Span }

// A height in the previous pit, and the same snow's height in the new one.
data Anchor { before: Length, after: Length }

pub type Settling { anchors: List<Anchor>, snow_height: Length }

// Layers don't swell, so one that has grown this much was recorded together with its neighbor,
// and its top may not be the same snow.
fn looks_merged(before: Span, after: Span) -> Bool {
  after.thickness() > before.thickness() + before.thickness().div(4, :down) + 3
}

// `moves` has each matched layer's span before and after, from the ground up.
pub fn Settling.new(moves: [(Span, Span)], snow_height: Length) -> Settling {
  anchors = moves
    .filter(((before, after)) => not looks_merged(before, after))
    .map(((before, after)) => Anchor { before: before.top, after: after.top })
  Settling { anchors, snow_height }
}

fn Settling.height(self, before: Length) -> Length {
  lower = @anchors.last_where(anchor => anchor.before <= before) else Anchor { before: 0, after: 0 }
  var rise: Cm = before - lower.before
  if @anchors.first_where(anchor => anchor.before > before) is some(upper) {
    rise = rise.mul_div_decimal(upper.after - lower.after, upper.before - lower.before, :half_even)
      else panic("a share of the distance between two anchors is in range")
  }

  // Snow that was above today's surface is best looked for at the surface.
  min(lower.after + rise, @snow_height)
}

pub fn Settling.span(self, before: Span) -> Span {
  (bottom, top) = (@height(before.bottom), @height(before.top))

  // Anchors that were themselves projections can be out of order, and turn a span over.
  Span { bottom: min(bottom, top), top: max(bottom, top) }
}
