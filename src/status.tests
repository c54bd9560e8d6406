import ./sketches { site_of, weekly_pits }
import ./stability { TestResult }

// The row of the second layer from the ground, from its height on.
fn second_layer(season: [Pit]) -> Text { cells(site_of(season), 1)[2..].join("|") }

test "a change is signed, and is from the last earlier pit that located the layer" {
  (cover, expected) =
    each(("32", "32|+12"), ("16.5", "16.5|-3.5"), ("19.5", "19.5|-0.5"), ("20", "20|0"))
  season = weekly_pits([
    "40 RG P, 1 SH F A, 5 DF 4F",
    "40 RG P, 1 SH F A, 20 DF 4F",
    "40 RG P, 18 DF 4F",
    "40 RG P, 1 SH 4F A, {cover} DF 4F",
  ])
  expect second_layer(season) == "40-41|{expected}|SH|4F|"
}

test "a layer that no earlier pit located is new" {
  expect second_layer(weekly_pits(["40 RG P", "40 RG P, 1.5 SH F"])) == "40-41.5|0|new|SH|F|"
}

test "the last pit with a failure gives all of its failures, and later tests don't erase them" {
  var season = weekly_pits(List.filled(3, Text("40 RG P, 1 SH F, 20 DF 4F")))
  season[0].tests = [TestResult { notation: "CT1", failed_at: 41 }]
  season[1].tests = [
    TestResult { notation: "ECTP19", failed_at: 40 },
    TestResult { notation: "CTN", failed_at: none },
    TestResult { notation: "CT2", failed_at: 41.001 },
    TestResult { notation: "CT17", failed_at: 41 },
  ]
  season[2].tests = [
    TestResult { notation: "ECTX", failed_at: none },
    TestResult { notation: "CT3", failed_at: 39.999 },
  ]
  expect second_layer(season) == "40-41|20|0|SH|F|ECTP19 (at its base), CT17 on week 2"
}

test "an unlocated layer has its last looks, failure and doubt, and no failure at its old height" {
  var season = weekly_pits([
    "40 RG P, 1 SH F, 10 DF 4F",
    "39 RG P",
    "39 RG P, 1 SH F, 20 DF 4F",
    "39 RG P, 1 SH/FC 4F, 20 DF 4F",
    "39 RG P, 20 DF 4F",
  ])
  season[0].tests = [TestResult { notation: "CT3", failed_at: 41 }]
  season[4].tests = [TestResult { notation: "CT9", failed_at: 39.5 }]
  notes = "last seen week 4, expected near 40 cm; CT3 on week 1; doubtful match on week 3"
  expect second_layer(season) == "unlocated|||SH(FC)|4F|{notes}"
}
