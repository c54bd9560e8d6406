// Tracks a whole season. Each pit at a site is matched in outline first, and then as it was
// recorded.
import ./grouping
import ./outline { Outline }
import ./pits { Pit }
import ./site { Site }
import ./tracking { honors_names }

fn track_site(dug: [Pit]) -> Site {
  proved require grouping.is_one_winter(dug)

  claim result.pits == dug

  var in_outline = Outline(), site = Site()
  for pit in dug {
    in_outline = in_outline.with_pit(pit, site)
    spec before = site.tracks
    site.add(pit, in_outline.decisions(site, pit))

    // This is rule 8 in NOTES.md, for each pit of a season.
    prove honors_names(before, pit, site.tracks)
  }

  site
}

// Every pit is at one site, once, in order of time. The sites are in order of name.
pub fn track_season(season: [Pit]) -> List<Site> {
  proved require every dug in grouping.by_site(season) { grouping.is_one_winter(dug) }

  claim is_permutation(result.flat_map(site => site.pits), season)
  claim every site in result { grouping.is_one_site_in_order(site.pits) }
  claim every i in 1..result.size { result[i - 1].pits[0].site.key < result[i].pits[0].site.key }

  grouped = grouping.by_site(season)
  var sites = List<Site>()
  for at, dug in grouped {
    invariant sites.size == at and every i in 0..at { sites[i].pits == grouped[i] }
    invariant sites.flat_map(site => site.pits) == grouped[..at].flat_map(each => each)

    sites.push(track_site(dug))
  }

  sites
}
