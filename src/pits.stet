// A pit on one footing. Nothing here remembers which end it was measured from.
import unicode
import ./heights { Length, Span }
import ./snow { Grain, Hardness }
import ./stability { TestResult }

// A site's or a layer's name. Spellings that differ only in case or spacing have the same key.
pub data Name { text: Text, key: Text }

pub fn Name.new(written: Str) -> Name {
  text = unicode.words(written).join(" ")
  Name { key: unicode.name_key(text), text }
}

pub data Layer {
  span: Span,
  primary: Grain? = none,
  secondary: Grain? = none,
  hardness: Hardness? = none,
  name: Name? = none,
  is_of_concern: Bool = false,
}

pub data Pit {
  site: Name,
  dug_at: Moment,
  label: Text,  // The date and time on the forecaster's own clock.
  snow_height: Length,
  layers: List<Layer>,  // From the ground up.
  tests: List<TestResult>,
} where every i in 1..layers.size { layers[i - 1].span.top <= layers[i].span.bottom }

// Buried surface hoar is often noted only as the second grain of the snow around it.
pub fn Layer.is_persistent(self) -> Bool {
  @primary?.class.is_persistent == true or @secondary?.class == :surface_hoar
}

pub fn Pit.is_above_snow(self, span: Span) -> Bool { span.bottom >= @snow_height }

pub fn Pit.is_weak(self, position: Size) -> Bool {
  layer = @layers[position]
  has_failed = @tests.any(result => result.contact(layer.span) == :within_layer)
  layer.name is not none or layer.is_of_concern or layer.is_persistent() or has_failed
}

// As in "RG(FC)". What wasn't recorded is a dash.
pub fn Layer.grain_text(self) -> Text {
  primary = @primary?.code else "-"
  if @secondary is some(secondary) { "{primary}({secondary.code})" } else { primary }
}

pub fn Layer.hardness_text(self) -> Text { @hardness?.code else "-" }

pub Layer is Shown {
  fn text(self) -> Text { "{@span} {@grain_text()} {@hardness_text()}" }
}
