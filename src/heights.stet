// Puts every measurement on one footing: centimeters above the ground.

pub type Cm = Decimal(3)

// A kilometer is beyond any snowpack, and keeps the product of two lengths in range.
pub type Length = Cm where 0 <= it <= 100_000

// A length as it was written. Only the heights that are worked out from these are rounded to Cm, or
// two ways of measuring to one boundary could put it in two places.
pub type Exact = Decimal(9)
pub type Measured = Exact where 0 <= it <= 100_000

// Where a profile's ruler starts: at the snow's surface, or at the ground.
pub type Direction = top_down | bottom_up

// The heights of a layer's two faces.
pub data Span { bottom: Length, top: Length } where bottom <= top

pub data Ruler { direction: Direction, snow_height: Measured }

table Unit | centimeters: F64 {
  mm       | 0.1
  cm       | 1.0
  m        | 100.0
}

// Exporters write numbers such as 33.300000000000004 for 33.3, and -0.000008 for 0.
pub fn parse_length(number: Str, unit: Str) -> Measured? {
  centimeters = (try number.to_float()) * (try Unit.from_name(unit)).centimeters
  length = try Exact.from_float(centimeters, :half_even)
  if length < 0 and rounded(length) == 0 { return 0 }
  Measured.of(length)
}

pub fn rounded(length: Exact) -> Cm {
  claim -500_000 <= result.units * 1_000_000 - length.units <= 500_000

  Cm.from_decimal(length, :half_even) else panic("a length fits with fewer places")
}

pub fn show(length: Cm) -> Text { length.text().without_trailing_zeros() }

pub fn Span.thickness(self) -> Length { @top - @bottom }

pub Span is Shown {
  fn text(self) -> Text { "{show(@bottom)}-{show(@top)}" }
}

fn Ruler.above_ground(self, reading: Measured) -> Exact {
  claim match @direction {
    :top_down => result + reading == @snow_height
    :bottom_up => result == reading
  }

  match @direction {
    :top_down => @snow_height - reading
    :bottom_up => reading
  }
}

// Returns a reading's height above the ground, or none if it's outside the snow.
pub fn Ruler.height(self, reading: Measured) -> Length? {
  spec place = rounded(@above_ground(reading))
  claim (result is not none) == (0 <= place <= rounded(@snow_height))
  claim if result is some(height) { height == place }

  height = rounded(@above_ground(reading))
  if height > rounded(@snow_height) { none } else { Length.of(height) }
}

// Places a layer by the reading at its top. Returns none if any of it is outside the snow.
pub fn Ruler.span(self, reading: Measured, thickness: Measured) -> Span? {
  spec base = rounded(@above_ground(reading) - thickness)
  claim (result is not none) == (@height(reading) is not none and base >= 0)
  claim if result is some(span) {
    span.top == @height(reading) and span.top <= rounded(@snow_height) and span.bottom == base
  }

  top = try @height(reading)
  bottom = try Length.of(rounded(@above_ground(reading) - thickness))
  Span { bottom, top }
}

// A layer or a test's failure is put in the same place, whichever end it was measured from.
pub proof fn either_end_agrees(
  snow_height: Measured,
  depth: Measured,
  height: Measured,
  thickness: Measured,
) {
  require depth + height == snow_height

  spec from_top = Ruler { direction: :top_down, snow_height }
  spec from_ground = Ruler { direction: :bottom_up, snow_height }
  claim from_top.height(depth) == from_ground.height(height)
  claim from_top.span(depth, thickness) == from_ground.span(height, thickness)
}

// A layer or a failure that was measured at a layer's base is put exactly there.
pub proof fn rounding_opens_no_gap(
  ruler: Ruler,
  top: Measured,
  thickness: Measured,
  base: Measured,
) {
  require base == if ruler.direction == :top_down { top + thickness } else { top - thickness }

  claim if ruler.span(top, thickness) is some(span) { ruler.height(base) == span.bottom }
}
