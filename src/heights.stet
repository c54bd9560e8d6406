// Puts every measurement on one footing: centimeters above the ground.

pub type Cm = Decimal(3)

// A kilometer is beyond any snowpack, and keeps the product of two lengths in range.
pub type Length = Cm where 0 <= it <= 100_000

// A length as it was written. Only the heights that are worked out from these are rounded to Cm, or
// two ways of measuring to one boundary could put it in two places.
pub type Exact = Decimal(9)
pub type Measured = Exact where 0 <= it <= 100_000

// Where a profile's ruler starts: at the snow's surface, or at the ground.
pub type Direction = top_down | bottom_up

// The heights of a layer's two faces.
pub data Span { bottom: Length, top: Length } where bottom <= top

// The same, as they were measured. The base may overlap another layer, or be under the ground.
pub data Extent { base: Cm, top: Length } where base <= top

// How far an exporter's rounding may leave a base from what it rests on.
const base_slack: Cm = 0.1

pub data Ruler { direction: Direction, snow_height: Measured }

table Unit | centimeters: F64 {
  mm       | 0.1
  cm       | 1.0
  m        | 100.0
}

// Exporters write numbers such as 33.300000000000004 for 33.3, and -0.000008 for 0.
pub fn parse_length(number: Str, unit: Str) -> Measured? {
  centimeters = (try number.to_float()) * (try Unit.from_name(unit)).centimeters
  length = try Exact.from_float(centimeters, :half_even)
  if length < 0 and rounded(length) == 0 { return 0 }
  Measured.of(length)
}

pub fn rounded(length: Exact) -> Cm {
  claim -500_000 <= result.units * 1_000_000 - length.units <= 500_000

  Cm.from_decimal(length, :half_even) else panic("a length fits with fewer places")
}

pub fn show(length: Cm) -> Text { length.text().without_trailing_zeros() }

pub fn Span.thickness(self) -> Length { @top - @bottom }

pub Span is Shown {
  fn text(self) -> Text { "{show(@bottom)}-{show(@top)}" }
}

pub Extent is Shown {
  fn text(self) -> Text { "{show(@base)}-{show(@top)}" }
}

// Places a layer over `floor`, which is the ground or the top of the layer under it. Returns none
// if they overlap by too much, or by all of the layer.
pub fn Extent.over(self, floor: Length) -> Span? {
  spec is_near = @base < @top and floor - 0.1 <= @base <= floor + 0.1
  claim (result is not none) == if is_near { floor < @top } else { floor <= @base }
  claim if result is some(span) {
    span.top == @top and span.bottom == if is_near { floor } else { @base }
  }

  if @base < @top and (@base - floor).abs() <= base_slack {
    return if floor < @top { Span { bottom: floor, top: @top } } else { none }
  }

  if floor <= @base { Span { bottom: @base, top: @top } } else { none }
}

fn Ruler.above_ground(self, reading: Measured) -> Exact {
  claim match @direction {
    :top_down => result + reading == @snow_height
    :bottom_up => result == reading
  }

  match @direction {
    :top_down => @snow_height - reading
    :bottom_up => reading
  }
}

// Returns a reading's height above the ground, or none if it's outside the snow.
pub fn Ruler.height(self, reading: Measured) -> Length? {
  spec place = rounded(@above_ground(reading))
  claim (result is not none) == (0 <= place <= rounded(@snow_height))
  claim if result is some(height) { height == place }

  height = rounded(@above_ground(reading))
  if height > rounded(@snow_height) { none } else { Length.of(height) }
}

// Places a layer by the reading at its top. Returns none if that's outside the snow.
pub fn Ruler.extent(self, reading: Measured, thickness: Measured) -> Extent? {
  claim (result is not none) == (@height(reading) is not none)
  claim if result is some(extent) {
    extent.top == @height(reading)
      and extent.top <= rounded(@snow_height)
      and extent.base == rounded(@above_ground(reading) - thickness)
  }

  top = try @height(reading)
  Extent { base: rounded(@above_ground(reading) - thickness), top }
}

// A layer or a test's failure is put in the same place, whichever end it was measured from.
pub proof fn either_end_agrees(
  snow_height: Measured,
  depth: Measured,
  height: Measured,
  thickness: Measured,
) {
  require depth + height == snow_height

  spec from_top = Ruler { direction: :top_down, snow_height }
  spec from_ground = Ruler { direction: :bottom_up, snow_height }
  claim from_top.height(depth) == from_ground.height(height)
  claim from_top.extent(depth, thickness) == from_ground.extent(height, thickness)
}

// A layer or a failure that was measured at a layer's base is put exactly there.
pub proof fn rounding_opens_no_gap(
  ruler: Ruler,
  top: Measured,
  thickness: Measured,
  base: Measured,
) {
  require base == if ruler.direction == :top_down { top + thickness } else { top - thickness }

  claim if ruler.extent(top, thickness) is some(extent) and extent.base >= 0 {
    ruler.height(base) == extent.base
  }
}
