// Works out a generated season's briefing from its printed report and its field book, and compares
// that with the one that's printed. It shares no code with the briefing or its claims.
import random
import unicode
import ./briefing
import ./field_book { Dig, Digs, Entry, Label, Page, long_season }
import ./printed_report { Row, cell_at, column_of, read_rows, split_report }
import ./reading
import ./report
import ./short_list { DepthLimit }

// What the briefing should say of one of the report's starred rows. `failed_at` has the heights of
// the latest pit's failures in or against it.
data Briefed { site: Text, name: Text, depth: Int?, failed_at: List<Int>, cells: List<Text> }

// `closing` has the lines of the report's list of unlocated layers.
fn Briefed.new(number: Int, row: Row, pages: [Page], closing: [Str]) -> Briefed {
  var seen = List<(Page, Entry)>(), failed = "", doubted = ""
  for at, page in pages {
    entry = row.entry(at, pages) else continue
    seen.push((page, entry))
    results = page.results_for(entry).filter(text => not text.starts_with("CTN"))
    if results.size > 0 { failed = "{results.join(", ")} on {page.label}" }
    if row.cells[at].ends_with("?") { doubted = "doubtful match on {page.label}" }
  }

  (page, entry) = seen[seen.size - 1]
  looks = entry.cell().words().map(word => Text(word))
  var cells: List<Text> = [page.site, "{number}"], depth: Int? = none, missing = ""
  var failed_at = List<Int>()
  if closing.first_where(line => line.trim().starts_with("*{number} ")) is some(line) {
    cells += ["unlocated", "", ""]
    missing = "last seen {page.label}, {cell_at(line, column_of(closing[1], "Now"))}"
  } else {
    now = page.depth(entry.top)
    change = seen.get(seen.size - 2).map(((then, was)) => now - then.depth(was.top))
    sign = if change is some(cm) and cm > 0 { "+" } else { "" }
    cells += [looks[0], "{now}", if change is some(cm) { "{sign}{cm}" } else { "new" }]
    depth = now
    failed_at = page.failures.filter(at => entry.bottom <= at <= entry.top)
  }

  cells += [looks[1], looks[2], [missing, failed, doubted].filter(note => note != "").join("; ")]
  Briefed { site: page.site, name: row.name, depth, failed_at, cells }
}

fn Briefed.is_out_of_reach(self, deep: DepthLimit?) -> Bool {
  @name == "" and @depth is some(cm) and deep is some(limit) and cm > limit
}

// A deep, unnamed layer goes in the short list, unless that leaves a latest failure on no row.
fn Briefed.is_shortened(self, weak: [Briefed], deep: DepthLimit?) -> Bool {
  staying = weak.filter(layer => layer.site == @site and not layer.is_out_of_reach(deep))
  mentioned = staying.flat_map(layer => layer.failed_at)
  @is_out_of_reach(deep) and @failed_at.all(at => mentioned.has(at))
}

fn titles(line: Str) -> List<Text> { line.split('|').map(title => Text(title)) }

fn expected_section(title: Str, rows: [List<Text>]) -> Text {
  header = titles("Site|Layer|Height|Depth|Change|Grains|Hardness|Tests and notes")
  "== {title} ==\n" + unicode.format_table([header] + rows, [:left, :right, :left, :right, :right])
}

fn expected_layers(weak: [Briefed], latest: [Page], deep: DepthLimit?) -> List<Text> {
  if weak.is_empty() { return ["No weak layer has been recorded.\n"] }

  var named = List<(Int, Text, Text)>()
  for label in Label.all {
    layers = weak.filter(layer => layer.name == label.name)
    if layers.is_empty() { continue }

    var rows = List<List<Text>>()
    for page in latest {
      here = layers.filter(layer => layer.site == page.site).map(layer => layer.cells)
      rows += if here.is_empty() { [[page.site, "", "not named"]] } else { here }
    }

    least = layers.filter_map(layer => layer.depth).min() else Int.max_value()
    named.push((least, label.name, expected_section(label.name, rows)))
  }

  var sections = named.sorted().map(section => section.2)
  unnamed = weak
    .filter(layer => layer.name == "" and not layer.is_shortened(weak, deep))
    .map(layer => layer.cells)
  if unnamed.size > 0 {
    sections.push(expected_section("Unnamed weak layers", unnamed))
  }

  var short: List<List<Text>> = [titles("Site|Layers (depth)")]
  for page in latest {
    here = weak.filter(layer => layer.site == page.site and layer.is_shortened(weak, deep))
    entries = here.map(layer => "{layer.cells[1]} ({layer.cells[3]})")
    if entries.size > 0 { short.push([page.site, entries.join(", ")]) }
  }

  if short.size > 1 and deep is some(limit) {
    title = "== Unnamed weak layers deeper than {limit} cm ==\n"
    sections.push(title + unicode.format_table(short, [:left, :left]))
  }

  sections
}

fn expected_briefing(weak: [Briefed], latest: [Page], deep: DepthLimit?) -> Text {
  newest = latest.map(page => page.minutes()).max() else panic("there's a site")
  var sites: List<List<Text>> = [titles("Site|Latest pit|Days old|Snow height|No failure")]
  var strays: List<List<Text>> = [titles("Site|Height|Depth|Test")]
  for page in latest {
    days = (newest - page.minutes()) / (24 * 60)
    held = if page.dig.has_column_that_held { "CTN" } else { "" }
    sites.push([page.site, page.label, "{days}", "{page.depth(0)}", held])
    for at in reverse page.failures.sorted() {
      if page.entries.all(entry => at < entry.bottom or at > entry.top) {
        strays.push([page.site, "{at}", "{page.depth(at)}", "CT{at}"])
      }
    }
  }

  var text = "Heights are in cm above the ground, and depths in cm below the surface.\n\n"
  text += unicode.format_table(sites, [:left, :left, :right, :right])
  for section in expected_layers(weak, latest, deep) { text += "\n{section}" }
  if strays.size > 1 {
    text += "\n== Failures in no recorded layer ==\n"
    text += unicode.format_table(strays, [:left, :right, :right])
  }

  text
}

fn expect_briefing_is_true(digs: [Dig], deep: DepthLimit? = none) {
  pages = List.filled_by(digs.size, at => Page(digs[at], at))
  season = pages.map(page => reading.read_pit(page.xml()))
  var weak = List<Briefed>(), latest = List<Page>()
  for sections in split_report(report.season_report(season, 4)) {
    dug = pages.filter(page => "{page.site} ==" == sections[0]).sorted_by(page => page.label[..])
    latest.push(dug[dug.size - 1])
    rows = read_rows(sections[1..][..dug.size.ceil_div(4)], dug, 4)
    closing = sections[sections.size - 1].lines()
    for numbered in rows.entry_list().sorted_by(each => -each.key) {
      if numbered.value.is_starred {
        weak.push(Briefed(numbered.key, numbered.value, dug, closing))
      }
    }
  }

  printed = briefing.season_briefing(season, deep)
  expect printed == expected_briefing(weak, latest, deep)

  // Whatever the rules above say, no failure in a latest pit goes unmentioned.
  for page in latest {
    lines = printed.lines().filter(line => line.starts_with(page.site))
    for at in page.failures {
      expect lines.any(line => {
        is_on_a_row = line.contains(" on {page.label}")
          and line.words().any(word => word.trim_suffix(",") == "CT{at}")
        is_on_a_row or line.ends_with(" CT{at}")
      })
    }
  }
}

test "the briefing agrees with the report and with what was recorded" (digs: Digs) {
  expect_briefing_is_true(digs)
}

test "the briefing of a long, deep season agrees with the report and with what was recorded" {
  var rng = random.new(u64(each(0..20)))
  expect_briefing_is_true(long_season(edit rng))
}

// Generated pits are shallow, so a larger limit would seldom shorten anything.
type SmallLimit = Int where 1 <= it <= 60

test "--deep shortens just the deep, unnamed layers, and loses no failure" (
  digs: Digs,
  limit: SmallLimit,
) {
  expect_briefing_is_true(digs, limit)
}

test "--deep shortens just the deep, unnamed layers of a long season, and loses no failure" {
  var rng = random.new(u64(each(0..20)))
  digs = long_season(edit rng)
  expect_briefing_is_true(digs, rng.between(1, 150))
}
