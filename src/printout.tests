// Writes generated seasons as CAAML, reads the printed report back as a forecaster would, and holds
// it to what was recorded. This covers the steps between the claims, and shares no code with them.
// The briefing is then held to that report and to the field book.
import random
import unicode
import ./briefing
import ./depths { DepthLimit }
import ./documents { Document, layer_xml, nested, scored_test }
import ./reading
import ./report
import ./sketches { Drawn, Firmness, Form }

type Label = a | b | c
type Spot = top | inside | base

// A layer that's skipped leaves a gap, or a pit that stops short of the ground.
data Noted {
  drawn: Drawn,
  secondary: Form?,
  label: Label?,
  concern: OneInFour,
  skip: OneInFour,
  failure: Spot?,
}

type OneInFour = Int where 0 <= it <= 3
type Day = Int where 1 <= it <= 4
data Dig { is_at_aspen: Bool, day: Day, stack: List<Noted>, has_column_that_held: Bool }
type Digs = List<Dig> where 1 <= it.size <= 8
type Width = Int where 1 <= it <= 4

// What's in the field book. Heights are in whole centimeters above the ground.
data Entry { bottom: Int, top: Int, noted: Noted, name: Label? }
data Page { site: Text, label: Text, entries: List<Entry>, failures: List<Int>, dig: Dig }

fn Page.new(dig: Dig, minute: Int) -> Page {
  var entries = List<Entry>(), failures = List<Int>(), top = 0
  for noted in dig.stack {
    bottom = top
    top += noted.drawn.thickness + 1
    match noted.failure {
      some(:top) => failures.push(top)
      some(:inside) => failures.push(top - 1)
      some(:base) => failures.push(bottom)
      none => {}
    }

    // A file that repeats a name is refused.
    name = if entries.any(entry => entry.name == noted.label) { none } else { noted.label }
    if noted.skip != 2 { entries.push(Entry { bottom, top, noted, name }) }
  }

  site = if dig.is_at_aspen { "Aspen" } else { "Bowl" }
  Page { site, label: "2027-01-0{dig.day} 09:{minute.zero_pad(2)}", entries, failures, dig }
}

fn Entry.xml(self) -> Text {
  drawn = @noted.drawn
  more = nested("grainFormSecondary", @noted.secondary?.code else "")
    + nested("layerOfConcern", "{@noted.concern == 2}")
    + nested("metaData/comment", if @name is some(name) { "name: {name.name}" } else { "" })
  layer_xml("{@top}", "{@top - @bottom}", drawn.form.code, drawn.firmness.code, more)
}

fn Page.xml(self) -> Text {
  var tests = @failures.map(at => scored_test("ComprTest", "{at}", "{at}"))
  if @dig.has_column_that_held { tests.push(nested("ComprTest/noFailure", "")) }
  Document {
    site: @site,
    time: @label.replace(" ", "T") + ":00",
    direction: "bottom up",
    snow_height: "{@dig.stack.sum(noted => noted.drawn.thickness + 1)}",
    layers: @entries.map(entry => entry.xml()),
    tests,
  }.xml()
}

fn Entry.cell(self) -> Text {
  secondary = if @noted.secondary is some(form) { "({form.code})" } else { "" }
  "{@bottom}-{@top} {@noted.drawn.form.code}{secondary} {@noted.drawn.firmness.code}"
}

fn Entry.is_facets_or_hoar(self) -> Bool {
  @noted.drawn.form is :facets | :hoar or @noted.secondary == :hoar
}

fn Page.is_weak(self, entry: Entry) -> Bool {
  is_on_a_layer = @entries.any(other => other.top == entry.bottom)
  has_failed = @failures.any(at => entry.bottom < at <= entry.top)
    or (@failures.has(entry.bottom) and not is_on_a_layer)
  entry.name is not none or entry.noted.concern == 2 or entry.is_facets_or_hoar() or has_failed
}

fn Page.results_for(self, entry: Entry) -> List<Text> {
  var results = @failures
    .filter(at => entry.bottom <= at <= entry.top)
    .map(at => if at == entry.bottom { "CT{at} (at its base)" } else { "CT{at}" })
  if @dig.has_column_that_held { results.push("CTN (whole pit)") }
  results
}

// What a line has in the column that starts at `start`. Two spaces end a cell.
fn cell_at(line: Str, start: Size) -> Text { line[min(start, line.size)..].cut_text("  ").0 }

fn column_of(header: Str, title: Str) -> Size {
  header.find_bytes(title) else panic("the header has this column")
}

// A numbered row, gathered from all of a site's tables, with a cell for each pit.
data Row { is_starred: Bool, name: Text, cells: List<Text> }

fn read_rows(tables: [Text], pages: [Page], width: Width) -> Map<Int, Row> {
  var rows = Map<Int, Row>()
  for at, text in tables {
    lines = text.lines()
    shown = pages[at * width..].first_items(width)
    expect lines[0].words().list()[1..].join(" ") == shown.map(page => page.label).join(" ")

    var above = Int.max_value()
    for line in lines[2..] {
      mark = line.trim().cut(' ').0
      number = mark.trim_prefix("*").to_int() else panic("a row starts with its number")
      expect number < above
      above = number

      (is_starred, name) = (mark.starts_with("*"), cell_at(line, column_of(lines[0], "Layer")))
      edit row =
        rows.get_or_insert(number, Row { is_starred, name, cells: List.filled(pages.size, "") })
      expect row.is_starred == is_starred and row.name == name
      for offset, page in shown {
        row.cells[at * width + offset] = cell_at(line, column_of(lines[0], page.label))
      }
    }
  }

  rows
}

fn Row.entry(self, at: Size, pages: [Page]) -> Entry? {
  pages[at].entries.first_where(entry => entry.cell() == @cells[at].trim_suffix(" ?"))
}

fn expect_row_is_true(row: Row, pages: [Page]) {
  entries = List.filled_by(pages.size, at => row.entry(at, pages))
  is_weak = any at, page in pages { entries[at] is some(entry) and page.is_weak(entry) }
  expect row.is_starred == is_weak

  for at, entry in entries {
    is_missing = is_weak and entries[..at].any(earlier => earlier is not none)
    if entry is none {
      expect row.cells[at] == if is_missing { "unlocated" } else { "" }
    }
  }

  // Once it's facets or hoar, it has some until a repeated name says otherwise.
  var needs_some = false, has_name = false
  for entry in entries.filter_map(each => each) {
    has_some = entry.is_facets_or_hoar() or entry.noted.secondary == :facets
    expect has_some or not needs_some or (has_name and entry.name is not none)
    needs_some = entry.is_facets_or_hoar() or (needs_some and has_some)
    has_name = has_name or entry.name is not none
  }

  names = Set.of(entries.filter_map(entry => entry?.name.map(label => Text(label.name))))
  expect row.name == names.keys().join(" and ")
}

fn expect_history_is_true(history: Str, row: Row, pages: [Page]) {
  lines = history.lines()
  header = lines.first_where(line => line.starts_with("Pit")) else panic("a history has a header")
  var expected = List<(Text, Text, Text)>()
  for at, page in pages {
    if row.entry(at, pages) is some(entry) {
      var notes = page.results_for(entry)
      if row.cells[at].ends_with("?") { notes.insert(0, "doubtful match") }
      expected.push((page.label, "{entry.bottom}-{entry.top}", notes.join(", ")))
    } else if not expected.is_empty() {
      expected.push((page.label, "unlocated", "expected"))
    }
  }

  printed = lines.filter(line => line.starts_with("2027")).map(line => {
    notes = cell_at(line, column_of(header, "Tests"))
    is_a_guess = notes.starts_with("expected") and not notes.contains("CT")
    height = cell_at(line, column_of(header, "Height"))
    (cell_at(line, 0), height, if is_a_guess { Text("expected") } else { notes })
  })

  expect printed == expected

  // Once the surface has been down to a layer, only its name finds it again beyond doubt.
  var may_have_melted = false
  for at, page in pages {
    line = lines.first_where(each => each.starts_with(page.label)) else continue
    if line.ends_with("above the surface") { may_have_melted = true }
    entry = row.entry(at, pages) else continue
    expect not may_have_melted or entry.name is not none or line.contains("doubtful match")
    may_have_melted = false
  }
}

// `note` ends with where the row's layer is expected in the pit `at`. Any pit may show its order.
fn expect_on_its_own_side(note: Str, row: Row, at: Size, rows: [Row], pages: [Page]) {
  said = note.cut_text("expected ").1 else panic("the note says where to look")
  height = if said == "at or above the surface" {
    pages[at].depth(0)
  } else {
    said.words().get(1)?.to_int() else panic("the note gives a height")
  }

  for other in rows {
    located = other.entry(at, pages) else continue
    for pit in 0..pages.size {
      (some(own), some(beside)) = (row.entry(pit, pages), other.entry(pit, pages)) else continue
      expect if beside.top < own.top { height > located.bottom } else { height < located.top }
    }
  }
}

// `sections` has the site's tables, its histories and its closing list.
fn expect_site_is_true(sections: [Text], pages: [Page], width: Width) {
  table_count = pages.size.ceil_div(width)
  rows = read_rows(sections[..table_count], pages, width)
  numbers = rows.keys().sorted()
  expect numbers == List.filled_by(rows.size, at => at + 1)

  from_ground = rows.entry_list().sorted_by(entry => entry.key).map(entry => entry.value)
  for at, page in pages {
    expect from_ground.filter_map(row => row.entry(at, pages)) == page.entries
  }

  var histories = List<Text>(), unlocated = List<List<Text>>()
  for index, row in reverse from_ground {
    expect_row_is_true(row, pages)
    if row.cells.last() == "unlocated" {
      seen = row.cells.find_last_where(cell => cell != "unlocated") else panic("it was seen")
      last_looks = row.cells[seen].trim_suffix(" ?")
      unlocated.push(["*{index + 1}", row.name, pages[seen].label, last_looks])
    }

    if row.name.is_empty() { continue }

    history = sections[table_count + histories.size]
    histories.push(history)
    expect history.starts_with("Layer {index + 1}: {row.name}\n")
    expect history.contains("this name too")
      == (from_ground.count(each => each.name == row.name) > 1)
    expect_history_is_true(history, row, pages)
    for at, page in pages {
      if row.cells[at] != "unlocated" { continue }
      note = history.lines().first_where(line => line.starts_with(page.label)) else ""
      expect_on_its_own_side(note, row, at, from_ground, pages)
    }
  }

  expect sections.size == table_count + histories.size + 1
  closing = sections[sections.size - 1].lines()
  expect closing[0].starts_with("No weak layer") == unlocated.is_empty()
  listed = closing[min(2, closing.size)..].map(line => {
    number: List<Text> = [line.trim().cut(' ').0]
    number + ["Layer", "Last seen", "As"].map(title => cell_at(line, column_of(closing[1], title)))
  })

  expect listed == unlocated
  for at, row in from_ground.filter(row => row.cells.last() == "unlocated").reversed() {
    expect_on_its_own_side(closing[2 + at], row, pages.size - 1, from_ground, pages)
  }
}

// Each site's heading, and then its sections.
fn split_report(printed: Str) -> List<List<Text>> {
  printed.split_text("\n== ")
    .list()[1..]
    .map(text => text.split_text("\n\n").map(part => Text(part)))
}

fn expect_report_is_true(digs: [Dig], width: Width) {
  pages = List.filled_by(digs.size, at => Page(digs[at], at))
  printed = report.season_report(pages.map(page => reading.read_pit(page.xml())), width)
  site_names = Set.of(pages.map(page => page.site)).keys().sorted()
  sites = split_report(printed)
  expect sites.map(sections => sections[0]) == site_names.map(name => "{name} ==")

  for at, name in site_names {
    in_order = pages.filter(page => page.site == name).sorted_by(page => page.label[..])
    expect_site_is_true(sites[at][1..], in_order, width)
  }
}

test "the report says just what was recorded, and what's still unlocated" (
  digs: Digs,
  width: Width,
) {
  expect_report_is_true(digs, width)
}

fn any_layer(edit rng: random.Rng) -> Noted {
  Noted {
    drawn: Drawn {
      thickness: rng.between(1, 40),
      form: Form.all[rng.below(Form.all.size)],
      firmness: Firmness.all[rng.below(Firmness.all.size)],
    },
    secondary: Form.all.get(rng.below(12)),
    label: Label.all.get(rng.below(12)),
    concern: rng.below(4),
    skip: rng.below(4),
    failure: Spot.all.get(rng.below(9)),
  }
}

fn long_season(edit rng: random.Rng) -> List<Dig> {
  List.filled_by(24, _ => Dig {
    is_at_aspen: rng.chance(0.2),
    day: rng.between(1, 4),
    stack: List.filled_by(rng.below(15), _ => any_layer(edit rng)),
    has_column_that_held: rng.chance(0.5),
  })
}

// Generated seasons are small, so they don't make a long table, history or closing list.
test "so does the report of a long, deep season" {
  var rng = random.new(u64(each(0..20)))
  digs = long_season(edit rng)
  expect_report_is_true(digs, rng.between(1, 4))
}

fn Page.depth(self, height: Int) -> Int {
  @dig.stack.sum(noted => noted.drawn.thickness + 1) - height
}

fn Page.minutes(self) -> Int {
  @dig.day * 24 * 60 + (@label.last_bytes(2).to_int() else panic("a label ends with its minute"))
}

// What the briefing should say of one of the report's starred rows. `failed_at` has the heights of
// the latest pit's failures in or against it.
data Briefed { site: Text, name: Text, depth: Int?, failed_at: List<Int>, cells: List<Text> }

// `closing` has the lines of the report's list of unlocated layers.
fn Briefed.new(number: Int, row: Row, pages: [Page], closing: [Str]) -> Briefed {
  var seen = List<(Page, Entry)>(), failed = "", doubted = ""
  for at, page in pages {
    entry = row.entry(at, pages) else continue
    seen.push((page, entry))
    results = page.results_for(entry).filter(text => not text.starts_with("CTN"))
    if results.size > 0 { failed = "{results.join(", ")} on {page.label}" }
    if row.cells[at].ends_with("?") { doubted = "doubtful match on {page.label}" }
  }

  (page, entry) = seen[seen.size - 1]
  looks = entry.cell().words().map(word => Text(word))
  var cells: List<Text> = [page.site, "{number}"], depth: Int? = none, missing = ""
  var failed_at = List<Int>()
  if closing.first_where(line => line.trim().starts_with("*{number} ")) is some(line) {
    cells += ["unlocated", "", ""]
    missing = "last seen {page.label}, {cell_at(line, column_of(closing[1], "Now"))}"
  } else {
    now = page.depth(entry.top)
    change = seen.get(seen.size - 2).map(((then, was)) => now - then.depth(was.top))
    sign = if change is some(cm) and cm > 0 { "+" } else { "" }
    cells += [looks[0], "{now}", if change is some(cm) { "{sign}{cm}" } else { "new" }]
    depth = now
    failed_at = page.failures.filter(at => entry.bottom <= at <= entry.top)
  }

  cells += [looks[1], looks[2], [missing, failed, doubted].filter(note => note != "").join("; ")]
  Briefed { site: page.site, name: row.name, depth, failed_at, cells }
}

fn Briefed.is_out_of_reach(self, deep: DepthLimit?) -> Bool {
  @name == "" and @depth is some(cm) and deep is some(limit) and cm > limit
}

// The ticket's rule, except where it would leave a failure in a latest pit on no row.
fn Briefed.is_shortened(self, weak: [Briefed], deep: DepthLimit?) -> Bool {
  staying = weak.filter(layer => layer.site == @site and not layer.is_out_of_reach(deep))
  mentioned = staying.flat_map(layer => layer.failed_at)
  @is_out_of_reach(deep) and @failed_at.all(at => mentioned.has(at))
}

fn titles(line: Str) -> List<Text> { line.split('|').map(title => Text(title)) }

fn expected_section(title: Str, rows: [List<Text>]) -> Text {
  header = titles("Site|Layer|Height|Depth|Change|Grains|Hardness|Tests and notes")
  "== {title} ==\n" + unicode.format_table([header] + rows, [:left, :right, :left, :right, :right])
}

fn expected_layers(weak: [Briefed], latest: [Page], deep: DepthLimit?) -> List<Text> {
  if weak.is_empty() { return ["No weak layer has been recorded.\n"] }

  var named = List<(Int, Text, Text)>()
  for label in Label.all {
    layers = weak.filter(layer => layer.name == label.name)
    if layers.is_empty() { continue }

    var rows = List<List<Text>>()
    for page in latest {
      here = layers.filter(layer => layer.site == page.site).map(layer => layer.cells)
      rows += if here.is_empty() { [[page.site, "", "not named"]] } else { here }
    }

    least = layers.filter_map(layer => layer.depth).min() else Int.max_value()
    named.push((least, label.name, expected_section(label.name, rows)))
  }

  var sections = named.sorted().map(section => section.2)
  unnamed = weak
    .filter(layer => layer.name == "" and not layer.is_shortened(weak, deep))
    .map(layer => layer.cells)
  if unnamed.size > 0 {
    sections.push(expected_section("Unnamed weak layers", unnamed))
  }

  var short: List<List<Text>> = [titles("Site|Layers (depth)")]
  for page in latest {
    here = weak.filter(layer => layer.site == page.site and layer.is_shortened(weak, deep))
    entries = here.map(layer => "{layer.cells[1]} ({layer.cells[3]})")
    if entries.size > 0 { short.push([page.site, entries.join(", ")]) }
  }

  if short.size > 1 and deep is some(limit) {
    title = "== Unnamed weak layers deeper than {limit} cm ==\n"
    sections.push(title + unicode.format_table(short, [:left, :left]))
  }

  sections
}

fn expected_briefing(weak: [Briefed], latest: [Page], deep: DepthLimit?) -> Text {
  newest = latest.map(page => page.minutes()).max() else panic("there's a site")
  var sites: List<List<Text>> = [titles("Site|Latest pit|Days old|Snow height|No failure")]
  var strays: List<List<Text>> = [titles("Site|Height|Depth|Test")]
  for page in latest {
    days = (newest - page.minutes()) / (24 * 60)
    held = if page.dig.has_column_that_held { "CTN" } else { "" }
    sites.push([page.site, page.label, "{days}", "{page.depth(0)}", held])
    for at in reverse page.failures.sorted() {
      if page.entries.all(entry => at < entry.bottom or at > entry.top) {
        strays.push([page.site, "{at}", "{page.depth(at)}", "CT{at}"])
      }
    }
  }

  var text = "Heights are in cm above the ground, and depths in cm below the surface.\n\n"
  text += unicode.format_table(sites, [:left, :left, :right, :right])
  for section in expected_layers(weak, latest, deep) { text += "\n{section}" }
  if strays.size > 1 {
    text += "\n== Failures in no recorded layer ==\n"
    text += unicode.format_table(strays, [:left, :right, :right])
  }

  text
}

fn expect_briefing_is_true(digs: [Dig], deep: DepthLimit? = none) {
  pages = List.filled_by(digs.size, at => Page(digs[at], at))
  season = pages.map(page => reading.read_pit(page.xml()))
  var weak = List<Briefed>(), latest = List<Page>()
  for sections in split_report(report.season_report(season, 4)) {
    dug = pages.filter(page => "{page.site} ==" == sections[0]).sorted_by(page => page.label[..])
    latest.push(dug[dug.size - 1])
    rows = read_rows(sections[1..][..dug.size.ceil_div(4)], dug, 4)
    closing = sections[sections.size - 1].lines()
    for numbered in rows.entry_list().sorted_by(each => -each.key) {
      if numbered.value.is_starred {
        weak.push(Briefed(numbered.key, numbered.value, dug, closing))
      }
    }
  }

  printed = briefing.season_briefing(season, deep)
  expect printed == expected_briefing(weak, latest, deep)

  // Whatever the rules above say, no failure in a latest pit goes unmentioned.
  for page in latest {
    lines = printed.lines().filter(line => line.starts_with(page.site))
    for at in page.failures {
      expect lines.any(line => {
        is_on_a_row = line.contains(" on {page.label}")
          and line.words().any(word => word.trim_suffix(",") == "CT{at}")
        is_on_a_row or line.ends_with(" CT{at}")
      })
    }
  }
}

test "the briefing agrees with the report and with what was recorded" (digs: Digs) {
  expect_briefing_is_true(digs)
}

test "so does the briefing of a long, deep season" {
  var rng = random.new(u64(each(0..20)))
  expect_briefing_is_true(long_season(edit rng))
}

// Generated pits are shallow, so a larger limit would seldom shorten anything.
type SmallLimit = Int where 1 <= it <= 60

test "--deep shortens just the deep, unnamed layers, and loses no failure" (
  digs: Digs,
  limit: SmallLimit,
) {
  expect_briefing_is_true(digs, limit)
}

test "so it does in a long, deep season" {
  var rng = random.new(u64(each(0..20)))
  digs = long_season(edit rng)
  expect_briefing_is_true(digs, rng.between(1, 150))
}
