// Sorts a season's pits into sites.
import ./pits { Pit }

pub spec fn is_one_site_in_order(dug: [Pit]) -> Bool {
  dug.size > 0
    and (every pit in dug { pit.site.key == dug[0].site.key })
    and every i in 1..dug.size { dug[i - 1].dug_at <= dug[i].dug_at }
}

spec fn is_sorted(season: [Pit]) -> Bool {
  every i in 1..season.size {
    season[i - 1].site.key < season[i].site.key
      or (season[i - 1].site.key == season[i].site.key and season[i - 1].dug_at <= season[i].dug_at)
  }
}

// Returns the sites in order of name. Pits dug at the same moment keep the order they came in.
pub fn by_site(season: [Pit]) -> List<List<Pit>> {
  claim is_permutation(result.flat_map(dug => dug), season)
  claim every dug in result { is_one_site_in_order(dug) }
  claim every i in 1..result.size { result[i - 1][0].site.key < result[i][0].site.key }

  in_order = season.sorted_by(pit => (pit.site.key[..], pit.dug_at))
  prove is_sorted(in_order)
  var sites = List<List<Pit>>(), start: Size = 0
  for at, pit in in_order {
    invariant start <= at
      and (start < at
        or at == 0
        or at == in_order.size
        or in_order[at - 1].site.key < in_order[at].site.key)
    invariant if at == in_order.size { start == at }
    invariant sites.flat_map(dug => dug) == in_order[..start]
    invariant every dug in sites { is_one_site_in_order(dug) }
    invariant every i in 1..sites.size { sites[i - 1][0].site.key < sites[i][0].site.key }
    invariant if start < in_order.size and sites.size > 0 {
      sites[sites.size - 1][0].site.key < in_order[start].site.key
    }

    invariant every i in start..min(at + 1, in_order.size) {
      in_order[i].site.key == in_order[start].site.key
    }

    if in_order.get(at + 1)?.site.key == pit.site.key { continue }
    sites.push(copy in_order[start..=at])
    start = at + 1
  }

  sites
}
