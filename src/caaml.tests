import random
import ./documents { nested, prefixed, sample }

fn refusal(xml: Str) -> Text {
  _ = Caaml.parse(xml) catch problem { return problem.reason }
  "accepted"
}

test "values come back as they were written" {
  profile = Caaml.parse(sample().xml().replace("<thickness>1<", `<thickness uom="mm"> 10 <`))
  expect profile.site == "Bowl" and profile.direction == "top down"
  expect profile.time == "2026-12-04T09:30:00"
  expect profile.snow_height == Measure { number: "100", unit: "cm" }
  expect profile.layers.filter_map(layer => layer.primary_grain) == ["DF", "SH", "RG"]
  expect profile.layers[1].thickness == Measure { number: "10", unit: "mm" }
  expect profile.layers[1].comment == "name: Dec hoar"
  expect profile.layers[0].comment is none
  expect profile.tests.size == 1 and profile.tests[0].score == "12"
}

test "a namespace prefix and other people's elements make no difference" {
  plain = sample().xml()
  extended = plain.replace("<locRef>", `<locRef><name xmlns="urn:other">No</name>`)
  expect Caaml.parse(prefixed(plain)) == Caaml.parse(plain)
  expect Caaml.parse(extended) == Caaml.parse(plain)
}

test "a file is read in the encoding that it declares" {
  latin_1 = sample().xml().bytes.replace("Bowl", ['F', 0xf6, 'h', 'n'])
  expect Caaml.parse(concat([`<?xml version="1.0" encoding="ISO-8859-1"?>`, latin_1])).site
    == "Föhn"
}

test "what isn't a CAAML 6 profile is refused" {
  xml = sample().xml()
  expect refusal("") == "it isn't readable XML: no element found: line 1, column 0"
  expect refusal("<html/>") == "it isn't a CAAML 6 SnowProfile"
  expect refusal(xml.replace("v6.0.3", "v5.0")) == "it isn't a CAAML 6 SnowProfile"
  expect refusal(xml.replace("Measurements", "")) == "SnowProfileMeasurements is missing"
  expect refusal(`<!DOCTYPE a [<!ENTITY b "c">]>` + xml) == "a CAAML file can't have a DOCTYPE"
  expect refusal(xml.replace("<locRef>", "<locRef><name>Ridge</name>"))
    == "a SnowProfile has more than one locRef/name"
}

test "an encoding that can't be used is refused" {
  encoding = each("no-such", "shift_jis", "hex")
  expect refusal("<?xml version='1.0' encoding='{encoding}'?><a/>").starts_with("it isn't readable")
}

test "one failure's score isn't given another's depth" {
  expect refusal(sample().xml().replace("<Results>", "</failedOn><failedOn><Results>"))
    == "a ComprTest has more than one failedOn"
}

test "an element on the way to a value can't be repeated" {
  names = """
    timeRef recordTime TimeInstant timePosition locRef name snowProfileResultsOf
    snowPackCond hS Components height metaData comment failedOn Results testScore
    """
  name = each(names.words().list())
  xml = sample().xml().replace("<{name}>", "<{name}/><{name}>")
  expect refusal(xml).contains("has more than one") and refusal(xml).ends_with(name)
}

test "another program's element among the tests isn't taken for one" {
  extended = sample().xml().replace("<stbTests>", `<stbTests><HandTest xmlns="urn:other"/>`)
  expect Caaml.parse(extended).tests.size == 1
}

test "look-alike elements in another namespace are ignored, wherever they are" {
  plain = sample().xml()
  names = "recordTime locRef hS stratProfile Layer metaData stbTests ComprTest failedOn Results"
  name = each(names.words().list())
  (before, some(rest)) = plain.cut_text("<{name}>") else panic("the sample has this element")
  foreign = rest.cut_text("</{name}>").0.replace("<", "<x:").replace("<x:/", "</x:")
  extended = "{before}<{name} xmlns:x='urn:other'>{foreign}{rest}"
  expect Caaml.parse(extended) == Caaml.parse(plain)
}

test "a test with no namespace is still read" {
  plain = sample().xml()
  expect Caaml.parse(plain.replace("<ComprTest>", `<ComprTest xmlns="">`)) == Caaml.parse(plain)
}

// Has every element that's read.
fn full_sample() -> Text {
  more = ["grainFormSecondary", "hardnessTop", "hardnessBottom", "layerOfConcern"]
  results = ["fractureCharacter", "releaseType", "fracturePropagation", "cutLength", "columnLength"]
  sample()
    .xml()
    .replace("<metaData>", more.map(name => nested(name, name)).join("") + "<metaData>")
    .replace("<Results>", "<Results>" + results.map(name => nested(name, name)).join(""))
    .replace("<stbTests>", "<stbTests>" + nested("ExtColumnTest/noFailure", ""))
}

// Each element inside the profile has an even chance of keeping its prefix.
fn with_prefixes_forgotten(xml: Str, edit rng: random.Rng) -> Text {
  var written = "", prefixes = List<Text>()
  for tag in xml.replace("xmlns", "xmlns:c").split('<').list()[1..] {
    if tag.strip_prefix("/") is some(rest) {
      written.add("</{prefixes.remove(prefixes.size - 1)}{rest}")
    } else {
      prefixes.push(if prefixes.is_empty() or rng.chance(0.5) { "c:" } else { "" })
      written.add("<{prefixes[prefixes.size - 1]}{tag}")
    }
  }

  written
}

test "whichever prefixes are forgotten, the same profile is read" (seed: u64) {
  var rng = random.new(seed)
  expect Caaml.parse(with_prefixes_forgotten(full_sample(), edit rng)) == Caaml.parse(full_sample())
}

test "whichever prefixes are forgotten, a repeated element is refused" (seed: u64) {
  var rng = random.new(seed)
  name = each("locRef", "height", "thickness", "comment", "noFailure", "Results")
  xml = full_sample().replace("<{name}>", "<{name}></{name}><{name}>")
  expect refusal(xml).contains("has more than one")
  expect refusal(with_prefixes_forgotten(xml, edit rng)) == refusal(xml)
}

test "the profile itself needs its namespace, and another program's elements keep theirs" {
  xml = prefixed(sample().xml())
  expect refusal(
    xml.replace("c:SnowProfile ", "SnowProfile ").replace("/c:SnowProfile>", "/SnowProfile>")
  ) == "it isn't a CAAML 6 SnowProfile"

  foreign = `<o:Layer xmlns:o="urn:other"><Layer><depthTop>5</depthTop></Layer></o:Layer>`
  expect Caaml.parse(xml.replace("<c:stratProfile>", "<c:stratProfile>{foreign}"))
    == Caaml.parse(xml)
}
