// Prints a site's pits side by side, with matched layers on the same row.
import unicode
import ./heights
import ./pits { Pit }
import ./tracking { Sighting, Site }

pub type PitsPerTable = Int where it >= 1

fn cell(pit: Pit, sighting: Sighting, is_weak: Bool) -> Text {
  match sighting {
    :not_yet_seen => ""
    :unlocated(_) => if is_weak { "unlocated" } else { "" }
    :located(position, confidence) => {
      doubt = if confidence == :doubtful { " ?" } else { "" }
      "{pit.layers[position]}{doubt}"
    }
  }
}

fn table_of(site: Site, start: Size, end: Size) -> Text {
  shown = site.pits[start..end]
  var rows: List<List<Text>> = [
    ["", "Layer"] + shown.map(pit => pit.label),
    ["", "(snow height)"] + shown.map(pit => heights.show(pit.snow_height)),
  ]

  for index, track in reverse site.tracks {
    is_weak = site.is_weak(track)
    cells = List.filled_by(shown.size, at => cell(shown[at], track.sightings[start + at], is_weak))
    if cells.all(text => text.is_empty()) { continue }

    star = if is_weak { "*" } else { "" }
    rows.push(["{star}{index + 1}", track.latest.name?.text else ""] + cells)
  }

  unicode.format_table(rows, [:right])
}

pub fn side_by_side(site: Site, per_table: PitsPerTable) -> List<Text> {
  var tables = List<Text>(), start: Size = 0
  while start < site.pits.size {
    end = start + min(per_table, site.pits.size - start)
    tables.push(table_of(site, start, end))
    start = end
  }

  tables
}
