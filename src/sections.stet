// Decides which section of the briefing each weak layer is in, and in what order.
import ./tracking { Site }

// The numbers are positions among the sites, and among that site's tracks.
pub type Row = layer(site: Size, track: Size)

// The weak layers that have no name, by site and then from the surface down.
pub fn unnamed_rows(sites: [Site]) -> List<Row> {
  var rows = List<Row>()
  for at, site in sites {
    for index, track in reverse site.tracks {
      if track.latest.name is none and site.is_weak(track) { rows.push(:layer(at, index)) }
    }
  }

  rows
}
