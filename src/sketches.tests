// Builds pits for the tests from a line of shorthand, and finds their layers once they're tracked.
import time
import ./heights { Length, Span }
import ./pits { Layer, Name, Pit }
import ./seasons
import ./site { Site }
import ./snow { Grain, Hardness }
import ./stability { TestResult }

pub fn span(bottom: Length, top: Length) -> Span { Span { bottom, top } }

// Reads "2 FC/SH 4F A": the thickness, the grains, the hardness and perhaps a name.
pub fn layer(sketch: Str, bottom: Length = 0) -> Layer {
  words = sketch.words().list()
  thickness = heights.parse_length(words[0], "cm") else panic("a sketch starts with a thickness")
  (primary, secondary) = words[1].cut('/')
  Layer {
    span: Span { bottom, top: bottom + heights.rounded(thickness) },
    primary: Grain.parse(primary),
    secondary: Grain.parse(secondary else ""),
    hardness: Hardness.parse(words[2]),
    name: if words.size > 3 { Name(words[3..].join(" ")) } else { none },
  }
}

// Reads layers from the ground up, with commas between them.
pub fn stack(sketch: Str) -> List<Layer> {
  var layers = List<Layer>()
  for part in sketch.split(',') { layers.push(layer(part, layers.last()?.span.top else 0)) }
  layers
}

pub fn weekly_pits(sketches: [Text]) -> List<Pit> {
  List.filled_by(sketches.size, week => {
    layers = stack(sketches[week])
    Pit {
      site: Name("Bowl"),
      dug_at: Moment.epoch() + 168h * week,
      label: "week {week + 1}",
      snow_height: layers[layers.size - 1].span.top,
      layers,
      tests: [],
    }
  })
}

// `written` is a date, or a time in UTC. A test with no height had no failure.
pub fn dug(site: Str, written: Str, sketch: Text, tests: [(Str, Length?)] = []) -> Pit {
  (day, clock) = written.cut(' ')
  Pit {
    ..weekly_pits([sketch])[0],
    site: Name(site),
    dug_at: time.parse("{day}T{clock else "00:00"}:00Z") else panic("a pit is dug at a time"),
    label: written,
    tests: tests.map(((notation, failed_at)) => TestResult { notation, failed_at }),
  }
}

// The pit with `count` layers left unrecorded, from the one at `position` up.
pub fn with_gap(pit: Pit, position: Size, count: Size = 1) -> Pit {
  Pit { ..pit, layers: pit.layers[..position] + pit.layers[position + count..] }
}

// The pit as it would be if its lowest layers hadn't been dug.
pub fn short_pit(pit: Pit, undug: Size = 1) -> Pit { with_gap(pit, 0, undug) }

// For a season that has only one site.
pub fn site_of(season: [Pit]) -> Site { seasons.track_season(season)[0] }

// The index of the track that has the layer at `position` in the pit `at`.
pub fn track_index(site: Site, at: Size, position: Size) -> Size {
  site.tracks.find_where(track => track.sightings[at] is :located(found, _) and found == position)
    else panic("every layer is on a track")
}

// For generated pits. There are few choices, so that many layers look alike.
pub table Form | code: Str {
  rounds       | "RG"
  fresh        | "PP"
  decomposing  | "DF"
  facets       | "FC"
  hoar         | "SH"
  crust        | "MFcr"
}

pub table Firmness | code: Str {
  fist             | "F"
  finger           | "1F"
  knife            | "K"
}

pub type Thickness = Int where 1 <= it <= 40
pub data Drawn { thickness: Thickness, form: Form, firmness: Firmness }

pub fn Drawn.sketch(self) -> Text { "{@thickness} {@form.code} {@firmness.code}" }

pub type DrawnPit = List<Drawn> where 1 <= it.size <= 5

pub fn sketch_of(layers: [Drawn]) -> Text { layers.map(layer => layer.sketch()).join(",") }
