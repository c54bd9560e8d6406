// Turns a CAAML document into a Pit, or says what's wrong with it.
part proofs/reading

import time
import unicode
import ./caaml { BadProfile, Caaml, LayerRecord, Measure, Profile, TestRecord }
import ./fields
import ./heights { Direction, Extent, Length, Measured, Ruler, Span }
import ./pits { Layer, Name, Pit }
import ./snow { Grain, Hardness }
import ./stability { TestResult }

table parse_direction(dir: Str) -> Direction? {
  "top down"  => :top_down
  "bottom up" => :bottom_up
  else        => none
}

table parse_flag(text: Str) -> Bool? {
  "true" or "1"  => true
  "false" or "0" => false
  else           => none
}

// Returns the moment and a label for it. A time with no offset is taken as UTC.
fn parse_time(written: Str) -> (Moment, Text)? {
  (day, rest) = written.cut('T')
  date = try time.Date.parse(day)
  clock = rest else return (date.start_of_day(), "{date}")
  moment = try (time.parse(written) else time.parse("{written}Z"))
  (moment, "{date} {clock.first_bytes("hh:mm".size)}")
}

const line_breaks = ["\n", "\r", "\u{85}", "\u{2028}", "\u{2029}"]

// Finds "name: Dec 4 hoar" among a comment's lines, or its parts between semicolons. A row has only
// one name, so a second is refused.
fn name_in(comment: Str) -> Name? {
  var parts: Text = comment, found: Name? = none
  for line_break in line_breaks { parts = parts.replace(line_break, ";") }

  for part in parts.split(';') {
    (label, some(rest)) = part.cut(':') else continue
    name = Name(rest)
    if not unicode.trim(label).equals_no_case_ascii("name") or name.key.is_empty() { continue }

    first = found else name
    if first.key != name.key {
      fail BadProfile { reason: "it's named both \"{first.text}\" and \"{name.text}\"" }
    }

    found = first
  }

  found
}

fn read_hardness(record: LayerRecord) -> Hardness? {
  whole = fields.code("hardness", record.hardness, Hardness.parse)
  top = fields.code("hardnessTop", record.hardness_top, Hardness.parse)
  bottom = fields.code("hardnessBottom", record.hardness_bottom, Hardness.parse)
  if top is some(upper) and bottom is some(lower) { return Hardness.graded(upper, lower) }
  whole else top else bottom
}

// Until it's stacked, `layer` is placed as if it were the only one. It's placed again from
// `extent`, so that its base is never moved twice.
data Listed { extent: Extent, layer: Layer }

fn read_layer(record: LayerRecord, ruler: Ruler) -> Listed {
  claim if succeeds {
    fields.length("depthTop", record.depth_top) returns at_top
      and fields.length("thickness", record.thickness) returns across
      and ruler.extent(at_top, across) == result.extent
  }

  reading = fields.length("depthTop", record.depth_top)
  thickness = fields.length("thickness", record.thickness)
  measured = ruler.extent(reading, thickness)
  (some(extent), some(span)) = (measured, measured?.over(0))
    else fail BadProfile { reason: "it isn't between the ground and the surface" }

  layer = Layer {
    span,
    primary: fields.code("grainFormPrimary", record.primary_grain, Grain.parse),
    secondary: fields.code("grainFormSecondary", record.secondary_grain, Grain.parse),
    hardness: read_hardness(record),
    name: if record.comment is some(comment) { name_in(comment) } else { none },
    is_of_concern: fields.code("layerOfConcern", record.concern, parse_flag) == true,
  }

  Listed { extent, layer }
}

// Two layers of no thickness at one height don't overlap, but have no order either.
spec fn is_under(lower: Span, upper: Span) -> Bool { lower.top <= upper.bottom and lower != upper }

spec fn is_stacked(layers: [Layer]) -> Bool {
  every upper in 0..layers.size {
    every lower in 0..upper { is_under(layers[lower].span, layers[upper].span) }
  }
}

// Returns the layers in the order that they're listed.
fn read_layers(records: [LayerRecord], ruler: Ruler) -> List<Listed> {
  claim if succeeds { result.size == records.size }
  claim if succeeds {
    every at, record in records {
      read_layer(record, ruler) returns _ and read_layer(record, ruler) == result[at]
    }
  }

  var layers = List<Listed>(), names = Set<Text>()
  for index, record in records {
    listed = read_layer(record, ruler) catch problem {
      fail BadProfile { reason: "layer {index + 1}: {problem.reason}" }
    }

    if listed.layer.name is some(name) {
      if names.has(name.key) {
        fail BadProfile { reason: "two layers are named \"{name.text}\"" }
      }

      names.add(name.key)
    }

    layers.push(listed)
  }

  layers
}

// A layer with no thickness goes over one that has the same top.
spec fn comes_before(lower: Extent, upper: Extent) -> Bool {
  lower.top < upper.top or (lower.top == upper.top and lower.base < upper.base)
}

spec fn is_in_order(listed: [Listed]) -> Bool {
  every upper in 0..listed.size {
    every lower in 0..upper { comes_before(listed[lower].extent, listed[upper].extent) }
  }
}

fn by_top(listed: [Listed]) -> List<Listed> {
  claim is_permutation(result, listed)
  claim every i in 1..result.size { not comes_before(result[i].extent, result[i - 1].extent) }

  listed.sorted_by(each => (each.extent.top, each.extent.base))
}

spec fn floor_of(in_order: [Listed], at: Int) -> Length { in_order.get(at - 1)?.extent.top else 0 }

// Each layer is as it was listed, and is placed over the one before it or the ground.
spec fn is_stack_of(layers: [Layer], in_order: [Listed]) -> Bool {
  layers.size == in_order.size and every at, listed in in_order {
    listed.extent.over(floor_of(in_order, at)) == layers[at].span
      and layers[at] == Layer { ..listed.layer, span: layers[at].span }
  }
}

// `in_order` runs from the ground up.
fn stacked(in_order: [Listed]) -> List<Layer> {
  claim if succeeds {
    is_stack_of(result, in_order) and is_stacked(result) and is_in_order(in_order)
  }

  claim fails == any at, listed in in_order {
    listed.extent.over(floor_of(in_order, at)) is none
      or in_order.get(at - 1)?.extent == listed.extent
  }

  // No top moves, no base moves by more than 0.1 cm, and no layer loses or gains all its thickness.
  claim if succeeds {
    every at, listed in in_order {
      result[at].span.top == listed.extent.top
        and -0.1 <= result[at].span.bottom - listed.extent.base <= 0.1
        and (result[at].span.bottom == result[at].span.top)
          == (listed.extent.base == listed.extent.top)
    }
  }

  var layers = List<Layer>(), lower = Extent { base: 0, top: 0 }
  for at, listed in in_order {
    upper = listed.extent
    placed = if at > 0 and upper == lower { none } else { upper.over(lower.top) }
    span = placed
      else fail BadProfile { reason: "the layers {lower} and {upper} cm above the ground overlap" }

    layers.push(Layer { ..listed.layer, span })
    lower = upper
  }

  layers
}

fn read_tests(records: [TestRecord], ruler: Ruler) -> List<TestResult> {
  claim if succeeds { result.size == records.size }
  claim if succeeds {
    every at, record in records {
      TestResult.read(record, ruler) returns _ and TestResult.read(record, ruler) == result[at]
    }
  }

  var tests = List<TestResult>()
  for index, record in records {
    tests.push(TestResult.read(record, ruler)) catch problem {
      fail BadProfile { reason: "test {index + 1}: {problem.reason}" }
    }
  }

  tests
}

spec fn ruler_of(profile: Profile) -> Ruler? {
  written = try profile.snow_height
  Ruler {
    direction: if profile.direction == "top down" { :top_down } else { :bottom_up },
    snow_height: try heights.parse_length(written.number, written.unit),
  }
}

fn pit_from(profile: Profile) -> Pit {
  // No layer or test is lost, repeated or made up.
  claim if succeeds {
    ruler_of(profile) is some(measured_by)
      and read_layers(profile.layers, measured_by) returns listed
      and stacked(by_top(listed)) returns layers
      and layers == result.layers
  }

  claim if succeeds {
    ruler_of(profile) is some(measured_by)
      and read_tests(profile.tests, measured_by) returns tests
      and tests == result.tests
  }

  claim if succeeds {
    ruler_of(profile) is some(measured_by)
      and heights.rounded(measured_by.snow_height) == result.snow_height
  }

  site = Name(fields.required("locRef/name", profile.site))
  written_time = fields.required("timePosition", profile.time)
  (dug_at, label) = parse_time(written_time) else fail BadProfile {
    reason: "timePosition is \"{written_time}\", not a time such as 2026-12-04T09:30:00",
  }

  direction = parse_direction(fields.required("dir", profile.direction))
    else fail BadProfile { reason: `dir has to be "top down" or "bottom up"` }

  // This isn't guessed from the layers, since a pit may stop short of the ground.
  snow_height = fields.length("the snow height, hS,", profile.snow_height)
  ruler = Ruler { direction, snow_height }
  layers = stacked(by_top(read_layers(profile.layers, ruler)))
  tests = read_tests(profile.tests, ruler)
  Pit { site, dug_at, label, snow_height: heights.rounded(snow_height), layers, tests }
}

pub fn read_pit(document: [u8]) -> Pit { pit_from(Caaml.parse(document)) }
