// Sorts a season's pits into sites.
import ./pits { Pit }

pub spec fn is_one_site_in_order(dug: [Pit]) -> Bool {
  dug.size > 0
    and (every pit in dug { pit.site.key == dug[0].site.key })
    and every i in 1..dug.size { dug[i - 1].dug_at <= dug[i].dug_at }
}

spec fn is_sorted(season: [Pit]) -> Bool {
  every i in 1..season.size {
    season[i - 1].site.key < season[i].site.key
      or (season[i - 1].site.key == season[i].site.key and season[i - 1].dug_at <= season[i].dug_at)
  }
}

// Returns the sites in order of name. Pits dug at the same moment keep the order they came in.
pub fn by_site(season: [Pit]) -> List<List<Pit>> {
  claim is_permutation(result.flat_map(dug => dug), season)
  claim every dug in result { is_one_site_in_order(dug) }
  claim every i in 1..result.size { result[i - 1][0].site.key < result[i][0].site.key }

  in_order = season.sorted_by(pit => (pit.site.key[..], pit.dug_at))
  spec sorted = in_order
  prove is_sorted(sorted)
  var sites = List<List<Pit>>()
  for at, pit in take in_order {
    invariant sites.flat_map(dug => dug) == sorted[..at]
    invariant every dug in sites { is_one_site_in_order(dug) }
    invariant every i in 1..sites.size { sites[i - 1][0].site.key < sites[i][0].site.key }
    invariant if at == 0 { sites.size == 0 } else { sites.last()?.last() == sorted[at - 1] }

    if edit sites.last() is some(dug) and dug[0].site.key == pit.site.key {
      dug.push(pit)
    } else {
      sites.push([pit])
    }
  }

  sites
}

// A summer is taken to lie between two pits that are further apart than this.
pub const max_days = 180

pub spec fn is_one_winter(dug: [Pit]) -> Bool {
  every i in 1..dug.size { dug[i].dug_at - dug[i - 1].dug_at <= 24h * 180 }
}

// Returns the files of each two successive pits at a site that seem to be from different winters.
pub fn across_summers(season: [Pit]) -> List<(Text, Text)> {
  claim result.is_empty() == every dug in by_site(season) { is_one_winter(dug) }

  var pairs = List<(Text, Text)>()
  for dug in by_site(season) {
    for i in 1..dug.size {
      (earlier, later) = (dug[i - 1], dug[i])
      if later.dug_at - earlier.dug_at > 24h * max_days { pairs.push((earlier.file, later.file)) }
    }
  }

  pairs
}
