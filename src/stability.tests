import ./documents { Document, failure_xml, nested }
import ./reading

fn read_result(xml: Str) -> TestResult {
  reading.read_pit(Document { layers: [], tests: [xml] }.xml()).tests[0]
}

fn notation(element: Str, results: [(Str, Str)]) -> Text {
  xml = results.map(((name, value)) => nested(name, value)).join("")
  read_result(failure_xml(element, "30", xml)).notation
}

test "each kind of test is written in its shorthand" {
  expect notation("ComprTest", [("testScore", "12"), ("fractureCharacter", "SP")]) == "CT12 SP"
  expect notation("ComprTest", [("testScore", "CTV")]) == "CTV"
  expect notation("ExtColumnTest", [("testScore", "ECTP14")]) == "ECTP14"
  expect notation("RBlockTest", [("testScore", "RB3"), ("releaseType", "WB")]) == "RB3 WB"
  expect notation("ShearFrameTest", []) == "ShearFrameTest"

  saw = [("cutLength", "35"), ("columnLength", "100.0"), ("fracturePropagation", "End")]
  expect notation("PropSawTest", saw) == "PST 35/100 End"
}

test "a failure has a height, and a column that held has none" {
  expect read_result(failure_xml("ComprTest", "30", "")).failed_at == 70
  expect read_result(nested("ExtColumnTest/noFailure", ""))
    == TestResult { notation: "ECTX", failed_at: none }
}

test "a failure that can't be placed is refused" {
  expect read_result(failure_xml("ComprTest", "101", "")) fails BadProfile {
    reason: "test 1: it isn't between the ground and the surface",
  }

  expect read_result("<ComprTest/>") fails BadProfile { reason: "test 1: depthTop is missing" }
}

test "a failure's score isn't printed as a column that held" {
  scored = nested("ExtColumnTest", "<noFailure/>" + nested("failedOn/Results/testScore", "ECTP3"))
  expect read_result(scored) fails BadProfile { reason: "test 1: depthTop is missing" }
  expect read_result(scored.replace("ECTP3", each("ECTX", "X"))).notation == "ECTX"
}

test "a score that says that a test held is enough, whatever its depth" {
  (element, held, short) = each(
    ("ComprTest", "CTN", "N"),
    ("ExtColumnTest", "ECTX", "X"),
    ("RBlockTest", "RB7", "7"),
    ("ShovelShearTest", "STN", "N"),
    ("DeepTapTest", "DTN", "N"),
  )
  xml = failure_xml(element, each("30", "101", "deep", ""), nested("testScore", each(held, short)))
  expect read_result(xml.replace("<failedOn>", each("", "<noFailure/>") + "<failedOn>"))
    == TestResult { notation: held, failed_at: none }
}

test "a test with a depth and any other result failed there" {
  results = each(
    nested("testScore", "ECTN"),
    nested("testScore", "ECTX") + nested("fractureCharacter", "SP"),
    nested("cutLength", "30") + nested("columnLength", "100"),
  )
  xml = failure_xml("ExtColumnTest", "30", results)
  expect read_result(xml.replace("<failedOn>", each("", "<noFailure/>") + "<failedOn>")).failed_at
    == 70
}

test "a failure on a boundary concerns both layers" {
  failure = TestResult { notation: "CT12", failed_at: 70 }
  expect failure.contact(Span { bottom: 69, top: 70 }) == :within_layer
  expect failure.contact(Span { bottom: 70, top: 70 }) == :within_layer
  expect failure.contact(Span { bottom: 70, top: 90 }) == :at_base
  expect failure.contact(Span { bottom: 0, top: 69 }) is none
}

test "noFailure with no depth is read as having held, even if it says false or has a cut" {
  expect read_result(nested("ComprTest/noFailure", "false"))
    == TestResult { notation: "CTN", failed_at: none }

  cut = nested("failedOn/Results", nested("cutLength", "30") + nested("columnLength", "100"))
  expect read_result(nested("PropSawTest", "<noFailure/>" + cut))
    == TestResult { notation: "PST no failure", failed_at: none }
}

test "a saw test's score may repeat its noFailure, but isn't enough to say that it held" {
  scored = nested("failedOn/Results/testScore", "PST no failure")
  expect read_result(nested("PropSawTest", "<noFailure/>" + scored)).failed_at is none
  expect read_result(nested("PropSawTest", scored)) fails BadProfile {
    reason: "test 1: depthTop is missing",
  }

  xml = failure_xml("PropSawTest", "30", nested("testScore", "PST no failure"))
  expect read_result(xml.replace("<failedOn>", each("", "<noFailure/>") + "<failedOn>")).failed_at
    == 70
}
