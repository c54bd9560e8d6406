// Prints the history of each named layer, and the weak layers that are still unlocated.
import printf
import unicode
import ./alignment { Confidence }
import ./heights { Span }
import ./pits { Layer, Name, Pit }
import ./tracking { Site, Track }

// A column that held says nothing of any one layer, so it's marked as the whole pit's.
fn test_results(pit: Pit, layer: Layer) -> List<Text> {
  pit.tests.filter_map(result => {
    if result.failed_at is none { return "{result.notation} (whole pit)" }
    match try result.contact(layer.span) {
      :within_layer => result.notation
      :at_base => "{result.notation} (at its base)"
    }
  })
}

fn where_to_look(pit: Pit, expected: Span) -> Text {
  if pit.is_above_snow(expected) { return "expected at or above the surface" }

  is_undug = pit.layers.all(layer => expected.bottom < layer.span.bottom)
  remark = if is_undug { ", below the recorded layers" } else { "" }
  "expected near {expected.top.to_int(:half_up)} cm{remark}"
}

fn located_row(pit: Pit, layer: Layer, confidence: Confidence) -> List<Text> {
  var notes = test_results(pit, layer)
  if confidence == :doubtful { notes.insert(0, "doubtful match") }
  [
    pit.label,
    "{layer.span}",
    heights.show(pit.snow_height - layer.span.top),
    heights.show(layer.span.thickness()),
    layer.grain_text(),
    layer.hardness_text(),
    notes.join(", "),
  ]
}

fn history_table(site: Site, track: Track) -> Text {
  var rows: List<List<Text>> = [
    ["Pit", "Height", "Depth", "Thickness", "Grains", "Hardness", "Tests and notes"],
  ]

  for at, pit in site.pits {
    match track.sightings[at] {
      :not_yet_seen => {}
      :located(position, confidence) =>
        rows.push(located_row(pit, pit.layers[position], confidence))
      :unlocated(expected) =>
        rows.push([pit.label, "unlocated", "", "", "", "", where_to_look(pit, expected)])
    }
  }

  unicode.format_table(rows, [:left, :left, :right, :right])
}

fn heading(site: Site, index: Size, name: Name) -> Text {
  title = "Layer {index + 1}: {printf.replace_control_chars(name.text)}\n"
  if site.tracks.count(track => track.latest.name?.key == name.key) == 1 { return title }
  title + "Another layer has this name too. Joining them would make named layers cross.\n"
}

// Returns a section for each named layer, from the surface down.
pub fn named_layers(site: Site) -> List<Text> {
  var sections = List<Text>()
  for index, track in reverse site.tracks {
    name = track.latest.name else continue
    sections.push(heading(site, index, name) + history_table(site, track))
  }

  sections
}

// Lists every weak layer, named or not, that the site's latest pit didn't find.
pub fn still_unlocated(site: Site) -> Text {
  var rows: List<List<Text>> = [["", "Layer", "Last seen", "As", "Now"]]
  for index, track in reverse site.tracks {
    some(:unlocated(expected)) = track.sightings.last() else continue
    if not site.is_weak(track) { continue }

    last_seen = track.sightings.find_last_where(sighting => sighting is :located(_, _))
      else panic("a track starts with a layer that was seen")
    rows.push([
      "*{index + 1}",
      track.latest.name?.text else "",
      site.pits[last_seen].label,
      "{track.latest.layer}",
      where_to_look(site.pits[site.pits.size - 1], expected),
    ])
  }

  if rows.size == 1 { return "No weak layer is unlocated in the latest pit.\n" }
  "Weak layers that are unlocated in the latest pit, and may still be there:\n"
    + unicode.format_table(rows, [:right])
}
