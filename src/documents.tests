// Writes CAAML documents for the tests.

// Wraps `content` in each element of a path such as "hS/Components/height".
pub fn nested(path: Str, content: Str) -> Text {
  var xml: Text = content
  for name in reverse path.split('/').list() { xml = "<{name}>{xml}</{name}>" }
  xml
}

pub fn layer_xml(
  depth_top: Str,
  thickness: Str,
  grain: Str,
  hardness: Str,
  more: Str = "",
) -> Text {
  place = nested("depthTop", depth_top) + nested("thickness", thickness)
  nested("Layer", place + nested("grainFormPrimary", grain) + nested("hardness", hardness) + more)
}

pub fn failure_xml(element: Str, depth_top: Str, results: Str) -> Text {
  nested("{element}/failedOn", nested("Layer/depthTop", depth_top) + nested("Results", results))
}

pub fn scored_test(element: Str, depth_top: Str, score: Str) -> Text {
  failure_xml(element, depth_top, nested("testScore", score))
}

pub data Document {
  site: Text = "Bowl",
  time: Text = "2026-12-04T09:30:00",
  direction: Text = "top down",
  snow_height: Text = "100",
  layers: List<Text>,
  tests: List<Text> = [],
}

pub fn Document.xml(self) -> Text {
  """
    <SnowProfile xmlns="http://caaml.org/Schemas/SnowProfileIACS/v6.0.3">
      {nested("timeRef/recordTime/TimeInstant/timePosition", @time)}
      {nested("locRef/name", @site)}
      <snowProfileResultsOf><SnowProfileMeasurements dir="{@direction}">
        {nested("snowPackCond/hS/Components/height", @snow_height)}
        {nested("stratProfile", @layers.join("\n"))}
        {nested("stbTests", @tests.join("\n"))}
      </SnowProfileMeasurements></snowProfileResultsOf>
    </SnowProfile>
    """
}

// The same, with a unit on the snow height and on every depth and thickness.
pub fn Document.xml_in(self, unit: Str) -> Text {
  var xml = @xml()
  for name in ["height", "depthTop", "thickness"] {
    xml = xml.replace("<{name}>", "<{name} uom=\"{unit}\">")
  }

  xml
}

// Puts `c:` on every element. One that then loses it has no namespace.
pub fn prefixed(xml: Str) -> Text {
  xml.replace("<", "<c:").replace("<c:/", "</c:").replace("xmlns", "xmlns:c")
}

pub fn sample() -> Document {
  Document {
    layers: [
      layer_xml("0", "30", "DF", "4F"),
      layer_xml("30", "1", "SH", "F", nested("metaData/comment", "name: Dec hoar")),
      layer_xml("31", "69", "RG", "P"),
    ],
    tests: [scored_test("ComprTest", "30", "12")],
  }
}
