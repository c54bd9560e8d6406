// Generates seasons as a forecaster's field book would have them, and writes them as CAAML. The
// printed report and briefing are held to these, so nothing here uses the program's own rules.
import random
import ./documents { Document, layer_xml, nested, scored_test }
import ./sketches { Drawn, Firmness, Form }

pub type Label = a | b | c
pub type Spot = top | inside | base

// A layer that's skipped leaves a gap, or a pit that stops short of the ground.
pub data Noted {
  drawn: Drawn,
  secondary: Form?,
  label: Label?,
  concern: OneInFour,
  skip: OneInFour,
  failure: Spot?,
}

pub type OneInFour = Int where 0 <= it <= 3
pub type Day = Int where 1 <= it <= 4
pub data Dig { is_at_aspen: Bool, day: Day, stack: List<Noted>, has_column_that_held: Bool }
pub type Digs = List<Dig> where 1 <= it.size <= 8

// What's in the field book. Heights are in whole centimeters above the ground.
pub data Entry { bottom: Int, top: Int, noted: Noted, name: Label? }
pub data Page { site: Text, label: Text, entries: List<Entry>, failures: List<Int>, dig: Dig }

pub fn Page.new(dig: Dig, minute: Int) -> Page {
  var entries = List<Entry>(), failures = List<Int>(), top = 0
  for noted in dig.stack {
    bottom = top
    top += noted.drawn.thickness + 1
    match noted.failure {
      some(:top) => failures.push(top)
      some(:inside) => failures.push(top - 1)
      some(:base) => failures.push(bottom)
      none => {}
    }

    // A file that repeats a name is refused.
    name = if entries.any(entry => entry.name == noted.label) { none } else { noted.label }
    if noted.skip != 2 { entries.push(Entry { bottom, top, noted, name }) }
  }

  site = if dig.is_at_aspen { "Aspen" } else { "Bowl" }
  Page { site, label: "2027-01-0{dig.day} 09:{minute.zero_pad(2)}", entries, failures, dig }
}

fn Entry.xml(self) -> Text {
  drawn = @noted.drawn
  more = nested("grainFormSecondary", @noted.secondary?.code else "")
    + nested("layerOfConcern", "{@noted.concern == 2}")
    + nested("metaData/comment", if @name is some(name) { "name: {name.name}" } else { "" })
  layer_xml("{@top}", "{@top - @bottom}", drawn.form.code, drawn.firmness.code, more)
}

pub fn Page.xml(self) -> Text {
  var tests = @failures.map(at => scored_test("ComprTest", "{at}", "{at}"))
  if @dig.has_column_that_held { tests.push(nested("ComprTest/noFailure", "")) }
  Document {
    site: @site,
    time: @label.replace(" ", "T") + ":00",
    direction: "bottom up",
    snow_height: "{@dig.stack.sum(noted => noted.drawn.thickness + 1)}",
    layers: @entries.map(entry => entry.xml()),
    tests,
  }.xml()
}

pub fn Entry.cell(self) -> Text {
  secondary = if @noted.secondary is some(form) { "({form.code})" } else { "" }
  "{@bottom}-{@top} {@noted.drawn.form.code}{secondary} {@noted.drawn.firmness.code}"
}

pub fn Entry.is_facets_or_hoar(self) -> Bool {
  @noted.drawn.form is :facets | :hoar or @noted.secondary == :hoar
}

pub fn Page.is_weak(self, entry: Entry) -> Bool {
  is_on_a_layer = @entries.any(other => other.top == entry.bottom)
  has_failed = @failures.any(at => entry.bottom < at <= entry.top)
    or (@failures.has(entry.bottom) and not is_on_a_layer)
  entry.name is not none or entry.noted.concern == 2 or entry.is_facets_or_hoar() or has_failed
}

pub fn Page.results_for(self, entry: Entry) -> List<Text> {
  var results = @failures
    .filter(at => entry.bottom <= at <= entry.top)
    .map(at => if at == entry.bottom { "CT{at} (at its base)" } else { "CT{at}" })
  if @dig.has_column_that_held { results.push("CTN (whole pit)") }
  results
}

pub fn Page.depth(self, height: Int) -> Int {
  @dig.stack.sum(noted => noted.drawn.thickness + 1) - height
}

pub fn Page.minutes(self) -> Int {
  @dig.day * 24 * 60 + (@label.last_bytes(2).to_int() else panic("a label ends with its minute"))
}

fn any_layer(edit rng: random.Rng) -> Noted {
  Noted {
    drawn: Drawn {
      thickness: rng.between(1, 40),
      form: Form.all[rng.below(Form.all.size)],
      firmness: Firmness.all[rng.below(Firmness.all.size)],
    },
    secondary: Form.all.get(rng.below(12)),
    label: Label.all.get(rng.below(12)),
    concern: rng.below(4),
    skip: rng.below(4),
    failure: Spot.all.get(rng.below(9)),
  }
}

pub fn long_season(edit rng: random.Rng) -> List<Dig> {
  List.filled_by(24, _ => Dig {
    is_at_aspen: rng.chance(0.2),
    day: rng.between(1, 4),
    stack: List.filled_by(rng.below(15), _ => any_layer(edit rng)),
    has_column_that_held: rng.chance(0.5),
  })
}
