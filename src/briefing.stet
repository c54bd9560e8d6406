// Puts the morning briefing together, from the same matches as the report.
import printf
import unicode
import ./grouping
import ./heights
import ./pits { Pit }
import ./seasons
import ./sections { Row, Stray }
import ./short_list { DepthLimit, belongs_in_short_list }
import ./site { Site, layer_in }
import ./status
import ./weakness { was_ever_weak }

const legend = "Heights are in cm above the ground, and depths in cm below the surface.\n"

fn site_row(site: Site, newest: Moment) -> List<Text> {
  pit = site.latest_pit()
  [
    site.name(),
    pit.label,
    "{(newest - pit.dug_at) / 24h}",
    heights.show(pit.snow_height),
    pit.tests.filter(tested => tested.failed_at is none).map(tested => tested.notation).join(", "),
  ]
}

fn sites_table(sites: [Site]) -> Text {
  newest = sites.map(site => site.latest_pit().dug_at).max() else panic("a season has a pit")
  header: List<Text> = ["Site", "Latest pit", "Days old", "Snow height", "No failure"]
  rows = sites.map(site => site_row(site, newest))
  unicode.format_table([header] + rows, [:left, :left, :right, :right])
}

fn heading(title: Str) -> Text { "== {printf.replace_control_chars(title)} ==\n" }

fn cells_of(row: Row, sites: [Site]) -> List<Text> {
  match row {
    :layer(site, track) => status.cells(sites[site], track)
    :not_named(site) => [sites[site].name(), "", "not named"]
  }
}

fn layers_table(title: Str, rows: [Row], sites: [Site]) -> Text {
  // Under its header, the table has a line for each row.
  claim before unicode.format_table(lines, _) {
    lines.size == 1 + rows.size and every at, row in rows {
      if row is :layer(site, track) { lines[1 + at] == status.cells(sites[site], track) }
    }
  }

  cells = [status.header] + rows.map(row => cells_of(row, sites))
  heading(title) + unicode.format_table(cells, [:left, :right, :left, :right, :right])
}

fn short_entry(site: Site, index: Size) -> Text {
  require index < site.tracks.size

  spec now = site.pits.size - 1
  claim layer_in(site.tracks[index], site.pits, now) is some(layer)
    and result == "{index + 1} ({heights.show(site.pits[now].snow_height - layer.span.top)})"

  depth = site.latest_depth(site.tracks[index]) else panic("a deep layer is located")
  "{index + 1} ({heights.show(depth)})"
}

fn short_row(site: Site, deep: DepthLimit?) -> List<Text>? {
  claim (result is none)
    == every track in site.tracks { not belongs_in_short_list(site, track, deep) }
  claim if result is some(cells) {
    cells.size == 2
      and cells[0] == site.name()
      and cells[1]
        == short_list.listed_tracks(site, deep).map(index => short_entry(site, index)).join(", ")
  }

  entries = short_list.listed_tracks(site, deep).map(index => short_entry(site, index))
  if entries.is_empty() { none } else { [site.name(), entries.join(", ")] }
}

fn short_table(sites: [Site], deep: DepthLimit?) -> Text? {
  claim (result is none) == every site in sites {
    every track in site.tracks { not belongs_in_short_list(site, track, deep) }
  }

  claim before unicode.format_table(lines, _) {
    lines.size >= 1 and lines[1..] == sites.filter_map(site => short_row(site, deep))
  }

  limit = try deep
  rows = sites.filter_map(site => short_row(site, deep))
  if rows.is_empty() { return none }

  header: List<Text> = ["Site", "Layers (depth)"]
  heading("Unnamed weak layers deeper than {limit} cm") + unicode.format_table([header] + rows, [])
}

fn weak_layers(sites: [Site], deep: DepthLimit? = none) -> List<Text> {
  spec by_name = sections.named_sections(sites)
    .map(section => layers_table(section.name.text, section.rows, sites))
  spec others = sections.unnamed_rows(sites, deep)
  spec in_full = if others.size > 0 {
    by_name + [layers_table("Unnamed weak layers", others, sites)]
  } else {
    by_name
  }

  claim if short_table(sites, deep) is some(short) {
    result == in_full + [short]
  } else if in_full.size > 0 {
    result == in_full
  } else {
    every site in sites {
      every track in site.tracks { not was_ever_weak(track, site.pits) }
    }
  }

  named = sections.named_sections(sites)
  var tables = named.map(section => layers_table(section.name.text, section.rows, sites))
  unnamed = sections.unnamed_rows(sites, deep)
  if not unnamed.is_empty() {
    tables.push(layers_table("Unnamed weak layers", unnamed, sites))
  }

  if short_table(sites, deep) is some(short) { tables.push(short) }
  if tables.is_empty() { ["No weak layer has been recorded.\n"] } else { tables }
}

fn stray_row(site: Site, stray: Stray) -> List<Text> {
  claim result.size == 4 and result[1] == heights.show(stray.height) and result[3] == stray.notation

  depth = site.latest_pit().depth_at(stray.height)
  [site.name(), heights.show(stray.height), heights.show(depth), stray.notation]
}

fn stray_rows(sites: [Site]) -> List<List<Text>> {
  claim every site in sites {
    every stray in sections.stray_failures(site.latest_pit()) { result.has(stray_row(site, stray)) }
  }

  sites.flat_map(
    site => sections.stray_failures(site.latest_pit()).map(stray => stray_row(site, stray))
  )
}

fn strays_table(sites: [Site]) -> Text? {
  claim (result is none) == stray_rows(sites).is_empty()
  claim before unicode.format_table(lines, _) {
    lines.size >= 1 and lines[1..] == stray_rows(sites)
  }

  rows = stray_rows(sites)
  if rows.is_empty() { return none }

  header: List<Text> = ["Site", "Height", "Depth", "Test"]
  heading("Failures in no recorded layer")
    + unicode.format_table([header] + rows, [:left, :right, :right])
}

pub fn season_briefing(season: [Pit], deep: DepthLimit? = none) -> Text {
  require season.size > 0
  proved require every dug in grouping.by_site(season) { grouping.is_one_winter(dug) }

  sites = seasons.track_season(season)
  var parts: List<Text> = [legend, sites_table(sites)]
  parts += weak_layers(sites, deep)
  if strays_table(sites) is some(strays) { parts.push(strays) }
  parts.join("\n")
}
