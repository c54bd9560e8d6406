// A pit on one footing. Nothing here remembers which end it was measured from.
import unicode
import ./heights { Cm, Length, Span }
import ./snow { Grain, Hardness }
import ./stability { TestResult, failed_at_base, failed_in }

// A site's or a layer's name. Spellings that differ only in case or spacing have the same key.
pub data Name { text: Text, key: Text }

pub fn Name.new(written: Str) -> Name {
  text = unicode.words(written).join(" ")
  Name { key: unicode.name_key(text), text }
}

pub data Layer {
  span: Span,
  primary: Grain? = none,
  secondary: Grain? = none,
  hardness: Hardness? = none,
  name: Name? = none,
  is_of_concern: Bool = false,
}

pub data Pit {
  file: Text = "",  // As it was named on the command line.
  site: Name,
  dug_at: Moment,
  label: Text,  // The date and time on the forecaster's own clock.
  snow_height: Length,
  layers: List<Layer>,  // From the ground up.
  tests: List<TestResult>,
} where every i in 1..layers.size { layers[i - 1].span.top <= layers[i].span.bottom }

pub spec fn is_facets_or_hoar(grain: Grain?) -> Bool {
  grain is some(known) and known.class is :facets | :depth_hoar | :surface_hoar
}

// Buried surface hoar is often noted only as the second grain of the snow around it.
pub spec fn is_made_of_facets_or_hoar(layer: Layer) -> Bool {
  is_facets_or_hoar(layer.primary) or layer.secondary?.class == :surface_hoar
}

pub fn Layer.is_persistent(self) -> Bool {
  claim result == is_made_of_facets_or_hoar(self)

  @primary?.class.is_persistent == true or @secondary?.class == :surface_hoar
}

pub spec fn has_no_facets_or_hoar(layer: Layer) -> Bool {
  not is_facets_or_hoar(layer.primary) and not is_facets_or_hoar(layer.secondary)
}

pub fn Layer.has_weak_grains(self) -> Bool {
  claim result == not has_no_facets_or_hoar(self)

  @primary?.class.is_persistent == true or @secondary?.class.is_persistent == true
}

// How far a height is below the surface. A layer's depth is that of its top.
pub fn Pit.depth_at(self, height: Length) -> Cm { @snow_height - height }

pub fn Pit.is_above_snow(self, span: Span) -> Bool { span.bottom >= @snow_height }

// A failure at a layer's base is left to the layer whose top is there, if one was recorded.
spec fn counts_against(tested: TestResult, span: Span, layers: [Layer]) -> Bool {
  failed_in(tested, span)
    or (failed_at_base(tested, span) and every other in layers { other.span.top != span.bottom })
}

pub spec fn is_weak_in(pit: Pit, layer: Layer) -> Bool {
  layer.name is not none
    or layer.is_of_concern
    or is_made_of_facets_or_hoar(layer)
    or any tested in pit.tests { counts_against(tested, layer.span, pit.layers) }
}

pub fn Pit.is_weak(self, position: Size) -> Bool {
  claim result == is_weak_in(self, @layers[position])

  layer = @layers[position]
  has_failed = @tests.any(tested => match tested.contact(layer.span) {
    some(:within_layer) => true
    some(:at_base) => not @layers.any(other => other.span.top == layer.span.bottom)
    none => false
  })

  layer.name is not none or layer.is_of_concern or layer.is_persistent() or has_failed
}

// Wherever a failure is between two layers that touch, it's held against the lower one alone.
pub proof fn a_boundary_weakens_the_lower_layer(pit: Pit, lower: Size, tested: TestResult) {
  require lower + 1 < pit.layers.size and pit.tests.has(tested)

  spec above = pit.layers[lower + 1].span

  require tested.failed_at == pit.layers[lower].span.top and tested.failed_at == above.bottom

  claim pit.is_weak(lower)
  claim if above.bottom < above.top {
    tested.contact(above) == :at_base and not counts_against(tested, above, pit.layers)
  }
}

pub spec fn touches(tested: TestResult, layer: Layer) -> Bool {
  tested.failed_at is some(height) and layer.span.bottom <= height <= layer.span.top
}

// No failure in or against a recorded layer goes without a weak layer to show for it.
pub proof fn a_failure_weakens_a_layer_that_it_touches(pit: Pit, tested: TestResult) {
  require pit.tests.has(tested) and any layer in pit.layers { touches(tested, layer) }

  claim any position, layer in pit.layers { touches(tested, layer) and pit.is_weak(position) }
}

// As in "RG(FC)". What wasn't recorded is a dash.
pub fn Layer.grain_text(self) -> Text {
  primary = @primary?.code else "-"
  if @secondary is some(secondary) { "{primary}({secondary.code})" } else { primary }
}

pub fn Layer.hardness_text(self) -> Text { @hardness?.code else "-" }

pub Layer is Shown {
  fn text(self) -> Text { "{@span} {@grain_text()} {@hardness_text()}" }
}
