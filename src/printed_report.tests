// Reads the printed report of a generated season back as a forecaster would, and holds it to the
// field book. This covers the steps between the claims, and shares no code with them.
import random
import ./field_book { Dig, Digs, Entry, Page, long_season }
import ./reading
import ./report

pub type Width = Int where 1 <= it <= 4

// What a line has in the column that starts at `start`. Two spaces end a cell.
pub fn cell_at(line: Str, start: Size) -> Text { line[min(start, line.size)..].cut_text("  ").0 }

pub fn column_of(header: Str, title: Str) -> Size {
  header.find_bytes(title) else panic("the header has this column")
}

// A numbered row, gathered from all of a site's tables, with a cell for each pit.
pub data Row { is_starred: Bool, name: Text, cells: List<Text> }

pub fn read_rows(tables: [Text], pages: [Page], width: Width) -> Map<Int, Row> {
  var rows = Map<Int, Row>()
  for at, text in tables {
    lines = text.lines()
    shown = pages[at * width..].first_items(width)
    expect lines[0].words().list()[1..].join(" ") == shown.map(page => page.label).join(" ")

    var above = Int.max_value()
    for line in lines[2..] {
      mark = line.trim().cut(' ').0
      number = mark.trim_prefix("*").to_int() else panic("a row starts with its number")
      expect number < above
      above = number

      (is_starred, name) = (mark.starts_with("*"), cell_at(line, column_of(lines[0], "Layer")))
      edit row =
        rows.get_or_insert(number, Row { is_starred, name, cells: List.filled(pages.size, "") })
      expect row.is_starred == is_starred and row.name == name
      for offset, page in shown {
        row.cells[at * width + offset] = cell_at(line, column_of(lines[0], page.label))
      }
    }
  }

  rows
}

pub fn Row.entry(self, at: Size, pages: [Page]) -> Entry? {
  pages[at].entries.first_where(entry => entry.cell() == @cells[at].trim_suffix(" ?"))
}

fn expect_row_is_true(row: Row, pages: [Page]) {
  entries = List.filled_by(pages.size, at => row.entry(at, pages))
  is_weak = any at, page in pages { entries[at] is some(entry) and page.is_weak(entry) }
  expect row.is_starred == is_weak

  for at, entry in entries {
    is_missing = is_weak and entries[..at].any(earlier => earlier is not none)
    if entry is none {
      expect row.cells[at] == if is_missing { "unlocated" } else { "" }
    }
  }

  // Once it's facets or hoar, it has some until a repeated name says otherwise.
  var needs_some = false, has_name = false
  for entry in entries.filter_map(each => each) {
    has_some = entry.is_facets_or_hoar() or entry.noted.secondary == :facets
    expect has_some or not needs_some or (has_name and entry.name is not none)
    needs_some = entry.is_facets_or_hoar() or (needs_some and has_some)
    has_name = has_name or entry.name is not none
  }

  names = Set.of(entries.filter_map(entry => entry?.name.map(label => Text(label.name))))
  expect row.name == names.keys().join(" and ")
}

fn expect_history_is_true(history: Str, row: Row, pages: [Page]) {
  lines = history.lines()
  header = lines.first_where(line => line.starts_with("Pit")) else panic("a history has a header")
  var expected = List<(Text, Text, Text)>()
  for at, page in pages {
    if row.entry(at, pages) is some(entry) {
      var notes = page.results_for(entry)
      if row.cells[at].ends_with("?") { notes.insert(0, "doubtful match") }
      expected.push((page.label, "{entry.bottom}-{entry.top}", notes.join(", ")))
    } else if not expected.is_empty() {
      expected.push((page.label, "unlocated", "expected"))
    }
  }

  printed = lines.filter(line => line.starts_with("2027")).map(line => {
    notes = cell_at(line, column_of(header, "Tests"))
    is_a_guess = notes.starts_with("expected") and not notes.contains("CT")
    height = cell_at(line, column_of(header, "Height"))
    (cell_at(line, 0), height, if is_a_guess { Text("expected") } else { notes })
  })

  expect printed == expected

  // Once the surface has been down to a layer, only its name finds it again beyond doubt.
  var may_have_melted = false
  for at, page in pages {
    line = lines.first_where(each => each.starts_with(page.label)) else continue
    if line.ends_with("above the surface") { may_have_melted = true }
    entry = row.entry(at, pages) else continue
    expect not may_have_melted or entry.name is not none or line.contains("doubtful match")
    may_have_melted = false
  }
}

// `note` ends with where the row's layer is expected in the pit `at`. Any pit may show its order.
fn expect_on_its_own_side(note: Str, row: Row, at: Size, rows: [Row], pages: [Page]) {
  said = note.cut_text("expected ").1 else panic("the note says where to look")
  height = if said == "at or above the surface" {
    pages[at].depth(0)
  } else {
    said.words().get(1)?.to_int() else panic("the note gives a height")
  }

  for other in rows {
    located = other.entry(at, pages) else continue
    for pit in 0..pages.size {
      (some(own), some(beside)) = (row.entry(pit, pages), other.entry(pit, pages)) else continue
      expect if beside.top < own.top { height > located.bottom } else { height < located.top }
    }
  }
}

// `sections` has the site's tables, its histories and its closing list.
fn expect_site_is_true(sections: [Text], pages: [Page], width: Width) {
  table_count = pages.size.ceil_div(width)
  rows = read_rows(sections[..table_count], pages, width)
  numbers = rows.keys().sorted()
  expect numbers == List.filled_by(rows.size, at => at + 1)

  from_ground = rows.entry_list().sorted_by(entry => entry.key).map(entry => entry.value)
  for at, page in pages {
    expect from_ground.filter_map(row => row.entry(at, pages)) == page.entries
  }

  var histories = List<Text>(), unlocated = List<List<Text>>()
  for index, row in reverse from_ground {
    expect_row_is_true(row, pages)
    if row.cells.last() == "unlocated" {
      seen = row.cells.find_last_where(cell => cell != "unlocated") else panic("it was seen")
      last_looks = row.cells[seen].trim_suffix(" ?")
      unlocated.push(["*{index + 1}", row.name, pages[seen].label, last_looks])
    }

    if row.name.is_empty() { continue }

    history = sections[table_count + histories.size]
    histories.push(history)
    expect history.starts_with("Layer {index + 1}: {row.name}\n")
    expect history.contains("this name too")
      == (from_ground.count(each => each.name == row.name) > 1)
    expect_history_is_true(history, row, pages)
    for at, page in pages {
      if row.cells[at] != "unlocated" { continue }
      note = history.lines().first_where(line => line.starts_with(page.label)) else ""
      expect_on_its_own_side(note, row, at, from_ground, pages)
    }
  }

  expect sections.size == table_count + histories.size + 1
  closing = sections[sections.size - 1].lines()
  expect closing[0].starts_with("No weak layer") == unlocated.is_empty()
  listed = closing[min(2, closing.size)..].map(line => {
    number: List<Text> = [line.trim().cut(' ').0]
    number + ["Layer", "Last seen", "As"].map(title => cell_at(line, column_of(closing[1], title)))
  })

  expect listed == unlocated
  for at, row in from_ground.filter(row => row.cells.last() == "unlocated").reversed() {
    expect_on_its_own_side(closing[2 + at], row, pages.size - 1, from_ground, pages)
  }
}

// Each site's heading, and then its sections.
pub fn split_report(printed: Str) -> List<List<Text>> {
  printed.split_text("\n== ")
    .list()[1..]
    .map(text => text.split_text("\n\n").map(part => Text(part)))
}

fn expect_report_is_true(digs: [Dig], width: Width) {
  pages = List.filled_by(digs.size, at => Page(digs[at], at))
  printed = report.season_report(pages.map(page => reading.read_pit(page.xml())), width)
  site_names = Set.of(pages.map(page => page.site)).keys().sorted()
  sites = split_report(printed)
  expect sites.map(sections => sections[0]) == site_names.map(name => "{name} ==")

  for at, name in site_names {
    in_order = pages.filter(page => page.site == name).sorted_by(page => page.label[..])
    expect_site_is_true(sites[at][1..], in_order, width)
  }
}

test "the report says just what was recorded, and what's still unlocated" (
  digs: Digs,
  width: Width,
) {
  expect_report_is_true(digs, width)
}

// Generated seasons are small, so they don't make a long table, history or closing list.
test "the report of a long, deep season says just what was recorded" {
  var rng = random.new(u64(each(0..20)))
  digs = long_season(edit rng)
  expect_report_is_true(digs, rng.between(1, 4))
}
