// Puts the whole report together.
import printf
import ./columns { PitsPerTable }
import ./grouping
import ./history
import ./pits { Pit }
import ./seasons
import ./tracking

const legend = "Heights are in cm above the ground. * is a weak layer, and ? a doubtful match.\n"

pub fn season_report(season: [Pit], per_table: PitsPerTable) -> Text {
  proved require every dug in grouping.by_site(season) { grouping.is_one_winter(dug) }

  var sections: List<Text> = [legend]
  for site in seasons.track_season(season) {
    sections.push("== {printf.replace_control_chars(site.name())} ==\n")
    sections += columns.side_by_side(site, per_table)
    sections += history.named_layers(site)
    sections.push(history.still_unlocated(site))
  }

  sections.join("\n")
}
