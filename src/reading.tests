import ./documents { Document, failure_xml, layer_xml, nested, sample }
import ./heights { Length }

fn refusal(xml: Str) -> Text {
  _ = read_pit(xml) catch problem { return problem.reason }
  "accepted"
}

fn refusal_with(original: Str, replacement: Str) -> Text {
  refusal(sample().xml().replace(original, replacement))
}

test "a pit's layers are stacked from the ground up" {
  pit = read_pit(sample().xml())
  expect pit.site.text == "Bowl" and pit.label == "2026-12-04 09:30" and pit.snow_height == 100
  expect pit.layers.map(layer => "{layer.span}") == ["0-69", "69-70", "70-100"]
  expect pit.layers[1].name?.text == "Dec hoar" and pit.layers[1].primary?.code == "SH"
}

test "a layer's grains and hardness may be left out or graded" {
  graded = nested("hardnessTop", "F") + nested("hardnessBottom", "1F")
  more = graded + nested("grainFormSecondary", "FC") + nested("layerOfConcern", "true")
  layers = [layer_xml("0", "10", "", "n/a"), layer_xml("20", "10", "RG", "", more)]
  pit = read_pit(Document { layers }.xml())
  expect pit.layers[1] == Layer { span: heights.Span { bottom: 90, top: 100 } }
  expect pit.layers[0].hardness?.code == "F/1F" and pit.layers[0].secondary?.code == "FC"
  expect pit.layers[0].is_of_concern
}

test "a time keeps the forecaster's date, and is ordered by its offset" {
  expect parse_time("2026-12-04T23:30:00-07:00")
    == time.parse("2026-12-05T06:30:00Z").map(moment => (moment, Text("2026-12-04 23:30")))
  expect parse_time("2026-12-04") is some((_, "2026-12-04"))
  expect parse_time(each("", "2026-02-30", "2026-12-04T", "2026-12-04T25:00:00")) is none
}

test "a time of day needs its seconds" {
  expect parse_time(each("2026-12-04T09:30", "2026-12-04T09:30Z", "2026-12-04T09:30-07:00")) is none
}

test "a space between words is part of a name" { expect Name("Dec 4").key != Name("Dec4").key }

test "a name is found in a comment" {
  expect name_in("3 mm; Name:  Dec  4 hoar \nupright")?.text == "Dec 4 hoar"
  expect name_in(each("", "name:", "no name: yet", "Dec 4 hoar")) is none
  expect Name("FÖHN  crust").key == Name("föhn crust").key
}

test "a name is found after a no-break space, and on a line that ends in a carriage return" {
  comment = each("3 mm;\u{a0}name: A", "name\u{a0}: A", "3 mm&#13;name: A", "name: A&#13;upright")
  expect read_pit(sample().xml().replace("name: Dec hoar", comment)).layers[1].name?.text == "A"
}

test "a layer's second name isn't dropped" {
  expect refusal_with("name: Dec hoar", "name: A; name: B")
    == `layer 2: it's named both "A" and "B"`
}

table Spacing | xml: Str {
  tight       | ""
  plain       | " "
  tab         | "\t"
  no_break    | "&#xa0;"
  ideographic | "&#x3000;"
}

table Ending | xml: Str {
  semicolon  | ";"
  lf         | "\n"
  cr         | "&#13;"
  cr_lf      | "&#13;&#10;"
  next_line  | "&#x85;"
  line       | "&#x2028;"
  paragraph  | "&#x2029;"
}

type Label = hoar | crust
data Remark { label: Label?, spacing: Spacing, ending: Ending }

fn Remark.xml(self) -> Text {
  space = @spacing.xml
  label = @label else return "size:{space}3 mm{@ending.xml}"
  "{space}name{space}:{space}{label.name}{space}{@ending.xml}"
}

test "every name in a comment is the layer's, or the file is refused" (remarks: List<Remark>) {
  xml = sample().xml().replace("name: Dec hoar", remarks.map(remark => remark.xml()).join(""))
  names = Set.of(remarks.filter_map(remark => remark.label)).keys()
  if names.size > 1 {
    expect refusal(xml).starts_with("layer 2: it's named both")
  } else {
    expect read_pit(xml).layers[1].name == names.first().map(label => Name(label.name))
  }
}

test "a mistake is refused with its place" {
  expect refusal_with(">SH<", ">XX<") == `layer 2: grainFormPrimary has the unknown code "XX"`
  expect refusal_with(">4F<", ">5F<") == `layer 1: hardness has the unknown code "5F"`
  expect refusal_with(">69<", ">70<") == "layer 3: it isn't between the ground and the surface"
  expect refusal_with(">69<", "><") == "layer 3: thickness is missing"
  expect refusal_with(">69<", ">-1<")
    == `layer 3: thickness is "-1 cm", not 0 to 1000 m in mm, cm or m`
  expect refusal_with(">1<", ">2<") == "the layers 0-69 and 68-70 cm above the ground overlap"
  expect refusal_with(">100<", "><") == "the snow height, hS, is missing"
  expect refusal_with("Bowl", " ") == "locRef/name is missing"
  expect refusal_with("top down", "sideways") == `dir has to be "top down" or "bottom up"`
  expect refusal_with("2026-12-04T09:30:00", "today")
    == `timePosition is "today", not a time such as 2026-12-04T09:30:00`
}

test "depths that are labeled as heights are refused" {
  expect refusal_with("top down", "bottom up")
    == "layer 1: it isn't between the ground and the surface"
}

test "layers that can't be told apart are refused" {
  name = nested("metaData/comment", "name: A")
  twins = [layer_xml("0", "1", "SH", "F", name), layer_xml("5", "1", "SH", "F", name)]
  expect refusal(Document { layers: twins }.xml()) == `two layers are named "A"`

  films = [layer_xml("5", "0", "SH", "F"), layer_xml("5", "0", "IF", "I")]
  expect refusal(Document { layers: films }.xml())
    == "the layers 95-95 and 95-95 cm above the ground overlap"
}

// Each layer is its depth and its thickness, in 51 cm of snow. Returns their heights from the
// ground up, or why they're refused.
fn heights_of(written: [(Str, Str)]) -> Text {
  layers = written.map(((depth, thickness)) => layer_xml(depth, thickness, "RG", "P"))
  pit = read_pit(Document { snow_height: "51", layers }.xml()) catch bad { return bad.reason }
  pit.layers.map(layer => "{layer.span}").join(" ")
}

test "an overlap of up to 0.1 cm is closed, and a larger one is refused" {
  expect heights_of([("0", each("30.01", "30.1", "30.1004")), ("30", "1"), ("31", "20")])
    == "0-20 20-21 21-51"
  expect heights_of([("0", "30.11"), ("30", "1"), ("31", "20")])
    == "the layers 20-21 and 20.89-51 cm above the ground overlap"
  expect heights_of([("0", "30.1006"), ("30", "1"), ("31", "20")])
    == "the layers 20-21 and 20.899-51 cm above the ground overlap"
}

test "a base may be up to 0.1 cm under the ground" {
  expect heights_of([("0", each("51.01", "51.1"))]) == "0-51"
  expect heights_of([("0", "51.101")]) == "layer 1: it isn't between the ground and the surface"

  // It goes to the top of a layer that's under it, and isn't moved twice to get there.
  expect heights_of([("0", "51.05"), ("50.95", "0.05")]) == "0-0.05 0.05-51"
  expect heights_of([("0", "51.05"), ("50.94", "0.06")]).ends_with("overlap")
}

test "a layer isn't moved to no thickness" {
  expect heights_of([("0", "31"), ("31", "0.1"), ("31", "20")])
    == "the layers 0-20 and 19.9-20 cm above the ground overlap"
  expect heights_of([("0", "51"), ("51", "0.05")])
    == "layer 2: it isn't between the ground and the surface"
}

test "a layer with no thickness stays where it is" {
  expect heights_of([("0", "30.9"), ("30.95", "0"), ("31", "20")]) == "0-20 20.05-20.05 20.05-51"
  expect heights_of([("31", "0"), ("31", "20"), ("50.95", "0")]) == "0.05-0.05 0.05-20 20-20"
}

test "a failure that was measured at a base doesn't move with it" {
  layers = [layer_xml("30", "1.01", "SH", "F"), layer_xml("31", "69.01", "RG", "P")]
  pit = read_pit(Document { layers, tests: [failure_xml("ComprTest", "31.01", "")] }.xml())
  expect pit.layers.map(layer => pit.tests[0].contact(layer.span)) == [:within_layer, none]
  expect refusal(Document { layers, tests: [failure_xml("ComprTest", "100.01", "")] }.xml())
    == "test 1: it isn't between the ground and the surface"
}

// In steps above the ground, in 12 steps of snow. These often overlap, or reach below the ground.
type Place = Int where 0 <= it <= 12
type Depth = Int where 0 <= it <= 3
type Slices = List<(Place, Depth)> where it.size <= 4

// `size` is in thousandths of a cm. The sizes put 0.1 cm at, just short of and between the steps.
table Step       | size: Int {
  millimeter     | 100
  just_over      | 101
  half           | 50
  under_the_half | 34
}

fn read_from(direction: Str, slices: [(Place, Depth)], failed_at: Place, step: Step) -> Pit? {
  places = slices.map(slice => slice.0) + [failed_at]
  readings =
    places.map(at => "{(if direction == "top down" { 12 - at } else { at }) * step.size}e-3")
  layers = List.filled_by(
    slices.size,
    at => layer_xml(readings[at], "{slices[at].1 * step.size}e-3", "RG", "P"),
  )
  tests = [failure_xml("ComprTest", readings[slices.size], "")]
  document = Document { direction, snow_height: "{12 * step.size}e-3", layers, tests }
  read_pit(document.xml()) catch BadProfile(_) { none }
}

// The base and top that each slice should get, in thousandths of a cm, or none for a refusal.
fn expected_faces(slices: [(Place, Depth)], step: Step) -> List<(Int, Int)>? {
  var faces = List<(Int, Int)>()
  for at, (top, thickness) in slices {
    others = slices[..at] + slices[at + 1..]
    if others.has(slices[at]) { return none }

    under = others.filter(other => other.0 < top or (other.0 == top and other.1 > thickness))
    floor = under.map(other => other.0).max() else 0
    gap = top - thickness - floor
    is_moved = thickness > 0 and gap.abs() * step.size <= 100
    if (is_moved and floor == top) or (not is_moved and gap < 0) { return none }
    faces.push(((if is_moved { floor } else { top - thickness }) * step.size, top * step.size))
  }

  faces.sorted()
}

test "a pit gets the same bases from both ends, or is refused from both" (
  slices: Slices,
  failed_at: Place,
  step: Step,
) {
  from_top = read_from("top down", slices, failed_at, step)
  expect from_top == read_from("bottom up", slices.reversed(), failed_at, step)

  faces =
    from_top.map(pit => pit.layers.map(layer => (layer.span.bottom.units, layer.span.top.units)))
  expect faces == expected_faces(slices, step)
  if from_top is some(pit) {
    expect pit.tests[0].failed_at?.units == failed_at * step.size
    expect pit.snow_height.units == 12 * step.size
  }
}

// A layer's thickness, and how far out an exporter has it, in thousandths of a cm.
type TrueThickness = Int where 101 <= it <= 50_000
type Slip = Int where -100 <= it <= 100
type Export = List<(TrueThickness, Slip)> where it.size <= 8

// The layers touch, from the ground to the surface, and a test fails at the base of each.
fn read_export(direction: Str, stack: [(TrueThickness, Slip)]) -> Pit {
  total = stack.sum(layer => layer.0)
  var layers = List<Text>(), tests = List<Text>(), base = 0
  for (thickness, slip) in stack {
    [at_base, at_top] = [base, base + thickness].map(height => {
      "{if direction == "top down" { total - height } else { height }}e-3"
    }) else panic("a layer has two faces")

    layers.push(layer_xml(at_top, "{thickness + slip}e-3", "RG", "P"))
    tests.push(failure_xml("ComprTest", at_base, ""))
    base += thickness
  }

  read_pit(Document { direction, snow_height: "{total}e-3", layers, tests }.xml())
}

test "thicknesses that are out by up to 0.1 cm give the pit that was dug" (stack: Export) {
  pit = read_export(each("top down", "bottom up"), stack)
  expect pit == read_export("top down", stack.map(((thickness, _)) => (thickness, Slip(0))))
  for at, layer in pit.layers { expect pit.tests[at].contact(layer.span) == :at_base }
}

test "a pit in eighths of an inch keeps its layers together, and its failure against the hoar" {
  from_top = Document {
    snow_height: "51.1175",
    layers: [layer_xml("20.0025", "0.9525", "SH", "F"), layer_xml("20.955", "30.1625", "RG", "P")],
    tests: [failure_xml("ComprTest", "20.955", "")],
  }

  from_ground = Document {
    direction: "bottom up",
    snow_height: "51.1175",
    layers: [layer_xml("31.115", "0.9525", "SH", "F"), layer_xml("30.1625", "30.1625", "RG", "P")],
    tests: [failure_xml("ComprTest", "30.1625", "")],
  }

  pit = read_pit(from_top.xml())
  expect pit.tests[0].contact(pit.layers[1].span) == :at_base
  expect pit == read_pit(from_ground.xml())
}

test "rounding doesn't make layers overlap" {
  layers = [layer_xml("20.6375", "0.3175", "SH", "F"), layer_xml("20.955", "30.48", "RG", "P")]
  expect refusal(Document { snow_height: "51.435", layers }.xml()) == "accepted"
}

// A ruler's marks needn't be a whole number of the thousandths that a pit is kept in.
table Mark       | centimeters: F64 {
  eighth_inch    | 0.3175
  sixteenth_inch | 0.15875
  third_of_a_cm  | 1.0 / 3.0
  odd            | 0.0123
}

type Marks = Int where 1 <= it <= 200
type MarkedStack = List<Marks> where 1 <= it.size <= 6

// The layers touch, from the ground to the surface, and a test fails at the top of each.
fn read_marked(direction: Str, stack: [Marks], mark: Mark) -> Pit {
  total = stack.sum()
  var layers = List<Text>(), tests = List<Text>(), top = 0
  for marks in stack {
    top += marks
    reading = F64(if direction == "top down" { total - top } else { top }) * mark.centimeters
    layers.push(layer_xml("{reading}", "{F64(marks) * mark.centimeters}", "RG", "P"))
    tests.push(failure_xml("ComprTest", "{reading}", ""))
  }

  snow_height = "{F64(total) * mark.centimeters}"
  read_pit(Document { direction, snow_height, layers, tests }.xml())
}

test "one place has one height, however it was measured" (stack: MarkedStack, mark: Mark) {
  pit = read_marked("top down", stack, mark)
  expect pit == read_marked("bottom up", stack, mark)

  var boundary: Length = 0
  for at, layer in pit.layers {
    expect layer.span.bottom == boundary
    boundary = layer.span.top
    expect pit.tests[at].failed_at == boundary
    expect (F64(boundary) - F64(stack[..=at].sum()) * mark.centimeters).abs() < 0.000501
  }

  expect pit.snow_height == boundary
}

test "a damaged file is read or refused, without a crash" (position: u16, byte: u8) {
  var document = sample().xml().into_bytes()
  document[Int(position) % document.size] = byte
  pit = read_pit(document) catch problem {
    expect not problem.reason.is_empty()
    return
  }

  expect pit.layers.size == 3
}
