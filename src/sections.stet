// Decides which section of the briefing each weak layer or stray failure is in, and in what order.
import ./heights { Cm, Length }
import ./pits { Name, Pit, touches }
import ./short_list { DepthLimit, belongs_in_short_list, is_short_listed }
import ./site { Site }
import ./stability { TestResult }
import ./weakness { was_ever_weak }

// The numbers are positions among the sites, and among that site's tracks.
pub type Row = layer(site: Size, track: Size) | not_named(site: Size)

pub data Section { name: Name, rows: List<Row> }

pub spec fn rows_for(rows: [Row], site: Int, track: Int) -> Int {
  rows.count(row => row is :layer(at, index) and at == site and index == track)
}

// `key` is that of the layer's name, or none for the layers that have no name.
spec fn is_listed_under(key: Text?, site: Site, index: Int) -> Bool {
  site.tracks.get(index) is some(track)
    and track.latest.name?.key == key
    and was_ever_weak(track, site.pits)
}

// From the surface down. `at` is the site's position.
fn rows_at(site: Site, at: Size, key: Text?) -> List<Row> {
  claim every other: Int, index: Int {
    rows_for(result, other, index)
      == if other == at and is_listed_under(key, site, index) { 1 } else { 0 }
  }

  claim every row in result { row is :layer(_, _) }
  claim if key is not none {
    result.is_empty() == every track in site.tracks { track.latest.name?.key != key }
  }

  prove every index in 0..site.tracks.size {
    if site.tracks[index].latest.name is not none { was_ever_weak(site.tracks[index], site.pits) }
  } by {
    weakness.a_named_layer_is_weak(site, index)
  }

  var rows = List<Row>()
  for index, track in reverse site.tracks {
    invariant every other: Int, each: Int {
      rows_for(rows, other, each)
        == if other == at and each >= index and is_listed_under(key, site, each) { 1 } else { 0 }
    }

    if track.latest.name?.key == key and weakness.is_weak(site, track) {
      rows.push(:layer(at, index))
    }
  }

  rows
}

// Under a name, a site with no layer of that name has a row to say so.
fn rows_under(sites: [Site], key: Text?) -> List<Row> {
  claim every at, site in sites {
    every index in 0..site.tracks.size {
      rows_for(result, at, index) == if is_listed_under(key, site, index) { 1 } else { 0 }
    }
  }

  claim every at, site in sites {
    result.has(:not_named(at))
      == (key is not none and every track in site.tracks { track.latest.name?.key != key })
  }

  var rows = List<Row>()
  for at, site in sites {
    invariant every other, each in sites {
      every index in 0..each.tracks.size {
        rows_for(rows, other, index)
          == if other < at and is_listed_under(key, each, index) { 1 } else { 0 }
      }
    }

    here = rows_at(site, at, key)
    if here.is_empty() and key is not none { rows.push(:not_named(at)) }
    rows += here
  }

  rows
}

pub fn unnamed_rows(sites: [Site], deep: DepthLimit?) -> List<Row> {
  claim every at, site in sites {
    every index, track in site.tracks {
      rows_for(result, at, index)
        == if is_listed_under(none, site, index) and not belongs_in_short_list(site, track, deep) {
          1
        } else {
          0
        }
    }
  }

  rows_under(sites, none).filter(
    row => not (row is :layer(at, index)
      and is_short_listed(sites[at], sites[at].tracks[index], deep))
  )
}

// Each name once. The layers are visited in the order of the rows, so the first row spells it.
fn names_at(sites: [Site]) -> List<Name> {
  claim every site in sites {
    every track in site.tracks {
      if track.latest.name is some(name) { result.count(each => each.key == name.key) == 1 }
    }
  }

  var names = List<Name>()
  for site in sites {
    for track in reverse site.tracks {
      name = track.latest.name else continue
      if not names.any(known => known.key == name.key) { names.push(name) }
    }
  }

  names
}

// Returns none if no latest pit locates the name.
fn Section.least_depth(self, sites: [Site]) -> Cm? {
  depths = @rows.filter_map(row => match row {
    :layer(site, track) => sites[site].latest_depth(sites[site].tracks[track])
    :not_named(_) => none
  })

  depths.min()
}

// The shallowest names come first, and the unlocated ones last.
pub fn named_sections(sites: [Site]) -> List<Section> {
  claim every section in result { section.rows == rows_under(sites, section.name.key) }
  claim every site in sites {
    every track in site.tracks {
      if track.latest.name is some(name) {
        result.count(section => section.name.key == name.key) == 1
      }
    }
  }

  names_at(sites)
    .map(name => Section { name, rows: rows_under(sites, name.key) })
    .sorted_by(section => {
      depth = section.least_depth(sites)
      (depth is none, depth else 0, section.name.key[..])
    })
}

// Each weak layer has one row in all of the sections together, or else one entry in the short list.
// No other layer has either.
pub proof fn each_weak_layer_has_one_row(sites: [Site], at: Size, index: Size, deep: DepthLimit?) {
  require at < sites.size and index < sites[at].tracks.size

  claim if named_sections(sites) returns named {
    named.sum(section => rows_for(section.rows, at, index))
      == if sites[at].tracks[index].latest.name is not none
          and was_ever_weak(sites[at].tracks[index], sites[at].pits) {
            1
          } else {
            0
          }
  }

  claim if named_sections(sites) returns named
      and unnamed_rows(sites, deep) returns unnamed
      and short_list.listed_tracks(sites[at], deep) returns listed {
    named.sum(section => rows_for(section.rows, at, index))
        + rows_for(unnamed, at, index)
        + listed.count(each => each == index)
      == if was_ever_weak(sites[at].tracks[index], sites[at].pits) { 1 } else { 0 }
  }
}

pub data Stray { height: Length, notation: Text }

spec fn is_stray(tested: TestResult, pit: Pit) -> Bool {
  tested.failed_at is not none and every layer in pit.layers { not touches(tested, layer) }
}

// A pit's failures that touch no recorded layer, from the surface down and then in the file's
// order.
pub fn stray_failures(pit: Pit) -> List<Stray> {
  claim result.size == pit.tests.count(tested => is_stray(tested, pit))
  claim every tested in pit.tests {
    if tested.failed_at is some(height) {
      result.has(Stray { height, notation: tested.notation }) == is_stray(tested, pit)
    }
  }

  pit.tests
    .filter(tested => pit.layers.all(layer => tested.contact(layer.span) is none))
    .filter_map(tested => tested.failed_at.map(height => Stray {
      height,
      notation: tested.notation,
    }))
    .sorted_by(stray => pit.depth_at(stray.height))
}
