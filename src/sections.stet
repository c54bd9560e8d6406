// Decides which section of the briefing each weak layer or stray failure is in, and in what order.
import ./heights { Cm, Length }
import ./pits { Name, Pit }
import ./status
import ./tracking { Site }

// The numbers are positions among the sites, and among that site's tracks.
pub type Row = layer(site: Size, track: Size) | not_named(site: Size)

pub data Section { name: Name, rows: List<Row> }

// The weak layers that have no name, by site and then from the surface down.
pub fn unnamed_rows(sites: [Site]) -> List<Row> {
  var rows = List<Row>()
  for at, site in sites {
    for index, track in reverse site.tracks {
      if track.latest.name is none and site.is_weak(track) { rows.push(:layer(at, index)) }
    }
  }

  rows
}

// Every site has a row: one for each of its layers with this name, or one to say that it has none.
fn named_rows(sites: [Site], key: Str) -> List<Row> {
  var rows = List<Row>()
  for at, site in sites {
    if not site.tracks.any(track => track.latest.name?.key == key) { rows.push(:not_named(at)) }
    for index, track in reverse site.tracks {
      if track.latest.name?.key == key { rows.push(:layer(at, index)) }
    }
  }

  rows
}

// Each name once. The layers are visited in the order of the rows, so the first row spells it.
fn names_at(sites: [Site]) -> List<Name> {
  var names = List<Name>()
  for site in sites {
    for track in reverse site.tracks {
      name = track.latest.name else continue
      if not names.any(known => known.key == name.key) { names.push(name) }
    }
  }

  names
}

// Returns none if no latest pit locates the name.
fn Section.least_depth(self, sites: [Site]) -> Cm? {
  depths = @rows.filter_map(row => match row {
    :layer(site, track) => status.latest_depth(sites[site], sites[site].tracks[track])
    :not_named(_) => none
  })

  depths.min()
}

// The shallowest names come first, and the unlocated ones last.
pub fn named_sections(sites: [Site]) -> List<Section> {
  names_at(sites)
    .map(name => Section { name, rows: named_rows(sites, name.key) })
    .sorted_by(section => {
      depth = section.least_depth(sites)
      (depth is none, depth else 0, section.name.key[..])
    })
}

pub data Stray { height: Length, notation: Text }

// A pit's failures that touch no recorded layer, from the surface down and then in the file's
// order.
pub fn stray_failures(pit: Pit) -> List<Stray> {
  var strays = List<Stray>()
  for tested in pit.tests {
    height = tested.failed_at else continue
    if pit.layers.all(layer => tested.contact(layer.span) is none) {
      strays.push(Stray { height, notation: tested.notation })
    }
  }

  strays.sorted_by(stray => pit.snow_height - stray.height)
}
