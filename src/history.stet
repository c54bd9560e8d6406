// Prints the history of each named layer, and the weak layers that are still unlocated.
import printf
import unicode
import ./alignment { Confidence }
import ./heights { Span }
import ./pits { Layer, Name, Pit }
import ./placing
import ./site { Site }
import ./stability { TestResult, failed_at_base, failed_in }
import ./tracking { Track }
import ./weakness { was_ever_weak }

// A column that held says nothing of any one layer, so it's marked as the whole pit's.
pub fn test_note(tested: TestResult, span: Span) -> Text? {
  claim if tested.failed_at is none {
    result == "{tested.notation} (whole pit)"
  } else if failed_in(tested, span) {
    result == tested.notation
  } else if failed_at_base(tested, span) {
    result == "{tested.notation} (at its base)"
  } else {
    result is none
  }

  if tested.failed_at is none { return "{tested.notation} (whole pit)" }
  match try tested.contact(span) {
    :within_layer => tested.notation
    :at_base => "{tested.notation} (at its base)"
  }
}

fn notes_on(pit: Pit, layer: Layer, confidence: Confidence) -> List<Text> {
  spec results = pit.tests.filter_map(tested => test_note(tested, layer.span))
  claim result == if confidence == :doubtful { ["doubtful match"] + results } else { results }

  var notes = pit.tests.filter_map(tested => test_note(tested, layer.span))
  if confidence == :doubtful { notes.insert(0, "doubtful match") }
  notes
}

fn describe_place(pit: Pit, expected: Span) -> Text {
  if pit.is_above_snow(expected) { return "expected at or above the surface" }

  near = placing.near(expected)
  place = "expected near {heights.show(near)} cm"
  if pit.layers.any(layer => layer.span.bottom <= expected.bottom) { return place }

  is_top_dug = pit.layers.any(layer => layer.span.bottom < min(near, expected.top))
  "{place}, {if is_top_dug { "partly below" } else { "below" }} the recorded layers"
}

// For the track `index`, which the pit `at` left unlocated.
pub fn where_to_look(site: Site, index: Size, at: Size, projected: Span) -> Text {
  describe_place(site.pits[at], placing.expected(site, index, at, projected))
}

fn located_row(pit: Pit, layer: Layer, confidence: Confidence) -> List<Text> {
  claim result.size == 7 and result[0] == pit.label and result[1] == "{layer.span}"
  claim result[2] == heights.show(pit.snow_height - layer.span.top)
    and result[3] == heights.show(layer.span.top - layer.span.bottom)
  claim result[6] == notes_on(pit, layer, confidence).join(", ")

  [
    pit.label,
    "{layer.span}",
    heights.show(pit.depth_at(layer.span.top)),
    heights.show(layer.span.thickness()),
    layer.grain_text(),
    layer.hardness_text(),
    notes_on(pit, layer, confidence).join(", "),
  ]
}

// There's a row for every pit since the layer was first seen.
fn history_rows(site: Site, index: Size) -> List<List<Text>> {
  require index < site.tracks.size

  spec sightings = site.tracks[index].sightings
  spec first = site.pits.size - result.size
  claim first >= 0
  claim every at, pit in site.pits {
    match sightings[at] {
      :not_yet_seen => at < first
      :located(position, confidence) =>
        at >= first and result[at - first] == located_row(pit, pit.layers[position], confidence)
      :unlocated(projected) => at >= first
        and result[at - first]
          == [pit.label, "unlocated", "", "", "", "", where_to_look(site, index, at, projected)]
    }
  }

  var rows = List<List<Text>>()
  for at, pit in site.pits {
    match site.tracks[index].sightings[at] {
      :not_yet_seen => {}
      :located(position, confidence) =>
        rows.push(located_row(pit, pit.layers[position], confidence))
      :unlocated(projected) => rows.push([
        pit.label,
        "unlocated",
        "",
        "",
        "",
        "",
        where_to_look(site, index, at, projected),
      ])
    }
  }

  rows
}

fn history_table(site: Site, index: Size) -> Text {
  header: List<Text> = [
    "Pit", "Height", "Depth", "Thickness", "Grains", "Hardness", "Tests and notes",
  ]
  unicode.format_table([header] + history_rows(site, index), [:left, :left, :right, :right])
}

fn heading(site: Site, index: Size, name: Name) -> Text {
  title = "Layer {index + 1}: {printf.replace_control_chars(name.text)}\n"
  if site.tracks.count(track => track.latest.name?.key == name.key) == 1 { return title }
  title + "Another layer has this name too. Joining them would make named layers cross.\n"
}

// Returns a section for each named layer, from the surface down.
pub fn named_layers(site: Site) -> List<Text> {
  claim result.size == site.tracks.count(track => track.latest.name is not none)
  claim every index, track in site.tracks {
    if track.latest.name is some(name) {
      result.has(heading(site, index, name) + history_table(site, index))
    }
  }

  var sections = List<Text>()
  for index, track in reverse site.tracks {
    name = track.latest.name else continue
    sections.push(heading(site, index, name) + history_table(site, index))
  }

  sections
}

spec fn is_weak_and_unlocated(site: Site, track: Track) -> Bool {
  was_ever_weak(track, site.pits) and track.sightings.last() is some(:unlocated(_))
}

// A row for each weak layer, named or not, that the site's latest pit didn't find. Each starts with
// the layer's number.
fn unlocated_rows(site: Site) -> List<List<Text>> {
  claim result.size == site.tracks.count(track => is_weak_and_unlocated(site, track))
  claim every index, track in site.tracks {
    if is_weak_and_unlocated(site, track) {
      any row in result { row.first() == "*{index + 1}" }
    }
  }

  var rows = List<List<Text>>()
  for index, track in reverse site.tracks {
    some(:unlocated(projected)) = track.sightings.last() else continue
    if not weakness.is_weak(site, track) { continue }

    rows.push([
      "*{index + 1}",
      track.latest.name?.text else "",
      site.last_seen(track).label,
      "{track.latest.layer}",
      where_to_look(site, index, site.pits.size - 1, projected),
    ])
  }

  rows
}

const all_clear = "No weak layer is unlocated in the latest pit.\n"

pub fn still_unlocated(site: Site) -> Text {
  claim (result == all_clear) == not site.tracks.any(track => is_weak_and_unlocated(site, track))

  rows = unlocated_rows(site)
  if rows.is_empty() { return all_clear }

  header: List<Text> = ["", "Layer", "Last seen", "As", "Now"]
  "Weak layers that are unlocated in the latest pit, and may still be there:\n"
    + unicode.format_table([header] + rows, [:right])
}
