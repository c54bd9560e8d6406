// Puts every measurement on one footing: centimeters above the ground.

pub type Cm = Decimal(3)

// A kilometer is beyond any snowpack, and keeps the product of two lengths in range.
pub type Length = Cm where 0 <= it <= 100_000

// Where a profile's ruler starts: at the snow's surface, or at the ground.
pub type Direction = top_down | bottom_up

// The heights of a layer's two faces.
pub data Span { bottom: Length, top: Length } where bottom <= top

pub data Ruler { direction: Direction, snow_height: Length }

table Unit | centimeters: F64 {
  mm       | 0.1
  cm       | 1.0
  m        | 100.0
}

// Rounds to the nearest 0.001 cm, since exporters write numbers such as 33.300000000000004.
pub fn parse_length(number: Str, unit: Str) -> Length? {
  centimeters = (try number.to_float()) * (try Unit.from_name(unit)).centimeters
  Length.of(try Cm.from_float(centimeters, :half_even))
}

pub fn show(length: Cm) -> Text { length.text().without_trailing_zeros() }

pub fn Span.thickness(self) -> Length { @top - @bottom }

pub Span is Shown {
  fn text(self) -> Text { "{show(@bottom)}-{show(@top)}" }
}

// Returns a reading's height above the ground, or none if it's outside the snow.
pub fn Ruler.height(self, reading: Length) -> Length? {
  claim (result is none) == (reading > @snow_height)
  claim if result is some(height) {
    match @direction {
      :top_down => height + reading == @snow_height
      :bottom_up => height == reading
    }
  }

  if reading > @snow_height { return none }
  match @direction {
    :top_down => @snow_height - reading
    :bottom_up => reading
  }
}

// Places a layer by the reading at its top. Returns none if any of it is outside the snow.
pub fn Ruler.span(self, reading: Length, thickness: Length) -> Span? {
  claim (result is not none) == (@height(reading) is some(top) and thickness <= top)
  claim if result is some(span) {
    span.top == @height(reading)
      and span.top <= @snow_height
      and span.top - span.bottom == thickness
  }

  top = try @height(reading)
  if thickness > top { return none }
  Span { bottom: top - thickness, top }
}

// A layer or a test's failure is put in the same place, whichever end it was measured from.
pub proof fn either_end_agrees(
  snow_height: Length,
  depth: Length,
  height: Length,
  thickness: Length,
) {
  require depth + height == snow_height

  spec from_top = Ruler { direction: :top_down, snow_height }
  spec from_ground = Ruler { direction: :bottom_up, snow_height }
  claim from_top.height(depth) == from_ground.height(height)
  claim from_top.span(depth, thickness) == from_ground.span(height, thickness)
}
