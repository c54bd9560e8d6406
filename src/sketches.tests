// Builds pits for the tests from a line of shorthand.
import ./heights { Length, Span }
import ./pits { Layer, Name }
import ./snow { Grain, Hardness }

// Reads "2 FC/SH 4F A": the thickness, the grains, the hardness and perhaps a name.
pub fn layer(sketch: Str, bottom: Length = 0) -> Layer {
  words = sketch.words().list()
  thickness = heights.parse_length(words[0], "cm") else panic("a sketch starts with a thickness")
  (primary, secondary) = words[1].cut('/')
  Layer {
    span: Span { bottom, top: bottom + thickness },
    primary: Grain.parse(primary),
    secondary: Grain.parse(secondary else ""),
    hardness: Hardness.parse(words[2]),
    name: words.get(3).map(name => Name(name)),
  }
}
