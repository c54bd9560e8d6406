// Prints a site's pits side by side, with matched layers on the same row.
import unicode
import ./heights
import ./pits { Pit }
import ./site { Site }
import ./tracking { Sighting, Track }
import ./weakness { was_ever_weak }

pub type PitsPerTable = Int where it >= 1

fn cell(pit: Pit, sighting: Sighting, is_weak: Bool) -> Text {
  claim match sighting {
    :not_yet_seen => result == ""
    :unlocated(_) => result == if is_weak { "unlocated" } else { "" }
    :located(position, :firm) => result == "{pit.layers[position]}"
    :located(position, :doubtful) => result == "{pit.layers[position]} ?"
  }

  match sighting {
    :not_yet_seen => ""
    :unlocated(_) => if is_weak { "unlocated" } else { "" }
    :located(position, confidence) => {
      doubt = if confidence == :doubtful { " ?" } else { "" }
      "{pit.layers[position]}{doubt}"
    }
  }
}

// A track's number, its name, and a cell for each of the pits in `start..end`.
fn row_of(site: Site, index: Size, start: Size, end: Size) -> List<Text> {
  require index < site.tracks.size and start <= end <= site.pits.size

  spec weak = was_ever_weak(site.tracks[index], site.pits)
  claim result.size == 2 + end - start
  claim result[0] == if weak { "*{index + 1}" } else { "{index + 1}" }
  claim every at in start..end {
    result[2 + at - start] == cell(site.pits[at], site.tracks[index].sightings[at], weak)
  }

  track = site.tracks[index]
  is_weak = weakness.is_weak(site, track)
  star = if is_weak { "*" } else { "" }
  ["{star}{index + 1}", track.latest.name?.text else ""] + List.filled_by(
    end - start,
    at => cell(site.pits[start + at], track.sightings[start + at], is_weak),
  )
}

spec fn needs_a_row(site: Site, track: Track, start: Int, end: Int) -> Bool {
  any at in start..end {
    track.sightings.get(at) is some(:located(_, _))
      or (track.sightings.get(at) is some(:unlocated(_)) and was_ever_weak(track, site.pits))
  }
}

// The tracks that have something to show in the pits in `start..end`, from the surface down.
fn shown_tracks(site: Site, start: Size, end: Size) -> List<Size> {
  require start <= end <= site.pits.size

  claim every index in result { index < site.tracks.size }
  claim every index, track in site.tracks {
    result.has(index) == needs_a_row(site, track, start, end)
  }

  claim every i in 1..result.size { result[i - 1] > result[i] }

  var shown = List<Size>()
  for index, track in reverse site.tracks {
    is_weak = weakness.is_weak(site, track)
    has_cell = track.sightings[start..end].any(sighting => {
      sighting is :located(_, _) or (is_weak and sighting is :unlocated(_))
    })

    if has_cell { shown.push(index) }
  }

  shown
}

fn table_of(site: Site, start: Size, end: Size) -> Text {
  // Under its two lines of headings, the table has each row that's needed.
  claim before unicode.format_table(lines, _) {
    lines.size >= 2
      and lines[2..] == shown_tracks(site, start, end).map(index => row_of(site, index, start, end))
  }

  dug = site.pits[start..end]
  header: List<List<Text>> = [
    ["", "Layer"] + dug.map(pit => pit.label),
    ["", "(snow height)"] + dug.map(pit => heights.show(pit.snow_height)),
  ]

  rows = shown_tracks(site, start, end).map(index => row_of(site, index, start, end))
  unicode.format_table(header + rows, [:right])
}

// Each pit is in exactly one of the tables.
pub fn side_by_side(site: Site, per_table: PitsPerTable) -> List<Text> {
  claim (result.size - 1) * per_table < site.pits.size <= result.size * per_table
  claim every at, text in result {
    text == table_of(site, at * per_table, min((at + 1) * per_table, site.pits.size))
  }

  var tables = List<Text>(), start: Size = 0
  while start < site.pits.size {
    invariant start == min(tables.size * per_table, site.pits.size)

    end = start + min(per_table, site.pits.size - start)
    tables.push(table_of(site, start, end))
    start = end
  }

  tables
}
