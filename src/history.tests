import ./sketches { short_pit, site_of, weekly_pits }
import ./stability { TestResult }

test "a history reaches back before the layer was named, and has only its own tests" {
  var season = weekly_pits([
    "50 RG P",
    "50 RG P, 1.5 SH F",
    "48 RG P, 30 DF 4F",
    "47 RG P, 1 SH 4F Dec, 25 RG 1F",
  ])
  season[2].tests = [TestResult { notation: "CT5", failed_at: 48 }]
  season[3].tests = [
    TestResult { notation: "CT12 SP", failed_at: 48 },
    TestResult { notation: "CT20", failed_at: 47 },
    TestResult { notation: "CT3", failed_at: 49 },
    TestResult { notation: "ECTX", failed_at: none },
  ]
  expect named_layers(site_of(season)).join("") == """
    Layer 2: Dec
    Pit     Height     Depth  Thickness  Grains  Hardness  Tests and notes
    week 2  50-51.5        0        1.5  SH      F
    week 3  unlocated                                      expected near 50 cm
    week 4  47-48         25          1  SH      4F        CT12 SP, CT20 (at its base), ECTX (whole pit)

    """
  expect still_unlocated(site_of(season)) == "No weak layer is unlocated in the latest pit.\n"
}

test "weak layers that melted out or weren't dug to are listed, even with no name" {
  var season = weekly_pits(["15 DH F, 60 RG P, 1 SH F Dec, 9 DF F", "15 DH F, 50 MF 1F"])
  season[1] = short_pit(season[1])
  expect still_unlocated(site_of(season)) == """
    Weak layers that are unlocated in the latest pit, and may still be there:
        Layer  Last seen  As          Now
    *3  Dec    week 1     75-76 SH F  expected at or above the surface
    *1         week 1     0-15 DH F   expected near 15 cm, below the recorded layers

    """
}

test "a height that was dug to isn't said to be below the recorded layers" {
  var season = weekly_pits(["40 FC 4F Base, 60 RG P", "5 FC 4F, 35 RG 1F, 60 RG P"])
  season[1] = short_pit(season[1])
  expect history_rows(site_of(season), 0)[1][6]
    == "expected near 40 cm, partly below the recorded layers"
}

// In millimeters above the ground, in 10 cm of snow.
type Place = Int where 0 <= it < 100

test "what's said of a layer's place agrees with the height that's printed" (
  faces: [Place; 2],
  floor: Place,
) {
  [bottom, top] = faces.sorted().map(face => heights.Cm.units(face * 100)) else panic("it has two")
  dug_to = heights.Cm.units(floor * 100)
  layers: List<Layer> = [Layer { span: Span { bottom: dug_to, top: 10 } }]
  said = describe_place(Pit { ..weekly_pits(["10 RG P"])[0], layers }, Span { bottom, top })
  near = said.words().get(2)?.to_int() else panic("it gives a height")

  expect said.contains("below") == (bottom < dug_to)
  if said.contains(", below") { expect near * 10 <= floor + 5 }
  if said.contains("partly") { expect near * 10 > floor and top > dug_to }
}

test "overlooked hoar is expected where it was when the slabs around it are recorded as one" {
  first: Text = "100 RG P, 1 SH F Dec, 20 RG {each("1F", "P")}"
  season = weekly_pits([first, "121 RG P", "100 RG P, 1 SH F, 20 RG P"])
  expect history_rows(site_of(season), 1).map(row => row[6]) == ["", "expected near 101 cm", ""]
}

test "a name that has two histories gets a warning in each" {
  season = weekly_pits(["50 RG P, 1 SH F A, 9 FC F B", "50 RG P, 9 FC F B, 1 SH F A"])
  sections = named_layers(site_of(season))
  expect sections.map(section => section.contains("would make named layers cross"))
    == [true, false, true]
}
