import ./heights { Length }
import ./sketches { dug, short_pit, with_gap }

test "each site has its own latest pit, its age in whole days, and the tests that held there" {
  season = [
    dug("Ridge", "2027-01-06 16:31", "59.5 RG P", [("ECTX", none), ("CT3", 20), ("CTN", none)]),
    dug("glades", "2027-01-08 16:30", "77 RG P"),
    dug("BOWL", "2027-01-06 16:30", "27 RG P"),
    dug("Bowl", "2027-01-01", "30 RG P", [("CTN", none)]),
  ]
  expect sites_table(seasons.track_season(season)) == """
    Site    Latest pit        Days old  Snow height  No failure
    Bowl    2027-01-06 16:30         2           27
    glades  2027-01-08 16:30         0           77
    Ridge   2027-01-06 16:31         1         59.5  ECTX, CTN

    """
}

test "unnamed weak layers go by site and from the surface down, and other layers aren't listed" {
  season = [
    dug("Ridge", "2027-01-08", "10 DH F, 40 RG P, 20 DF 4F", [("CT9", 50)]),
    dug("Aspen", "2027-01-08", "60 RG P"),
    dug("Bowl", "2027-01-01", "20 FC 4F, 30 RG P, 1 SH F, 20 DF 4F"),
    dug("Bowl", "2027-01-08", "19 FC 4F, 30 RG P, 25 DF 4F"),
  ]
  expect weak_layers(seasons.track_season(season)).join("\n") == """
    == Unnamed weak layers ==
    Site   Layer  Height     Depth  Change  Grains  Hardness  Tests and notes
    Bowl       3  unlocated                 SH      F         last seen 2027-01-01, expected near 50 cm
    Bowl       1  0-19          55      +4  FC      4F
    Ridge      2  10-50         20     new  RG      P         CT9 on 2027-01-08
    Ridge      1  0-10          60     new  DH      F

    """
}

test "a name has one section across the sites, and a failure on a boundary is on both rows" {
  season = [
    dug("Ridge", "2026-12-16", "30 RG P, 1.5 SH F dec  4 Hoar, 28 DF 4F", [
      ("ECTX", none),
      ("CTN", none),
    ]),
    dug("Bowl", "2026-12-19", "19 FC 4F, 22 RG 1F, 1 SH F, 30 RG 1F, 1 SH F, 16 PP F", [
      ("ECTP3", 73),
      ("CT17", 42),
      ("ECTP19", 41),
    ]),
    dug("Bowl", "2026-12-12", "19 FC 4F, 23 RG 1F, 1 SH F, 35 DF 4F", [("CT6", 43)]),
    dug("Bowl", "2026-12-04", "20 FC 4F, 25 RG 1F, 1 SH F Dec 4 hoar"),
  ]
  expect season_briefing(season) == """
    Heights are in cm above the ground, and depths in cm below the surface.

    Site   Latest pit  Days old  Snow height  No failure
    Bowl   2026-12-19         0           89
    Ridge  2026-12-16         3         59.5  ECTX, CTN

    == Dec 4 hoar ==
    Site   Layer  Height   Depth  Change  Grains  Hardness  Tests and notes
    Bowl       3  41-42       47     +12  SH      F         CT17, ECTP19 (at its base) on 2026-12-19
    Ridge      2  30-31.5     28     new  SH      F

    == Unnamed weak layers ==
    Site  Layer  Height  Depth  Change  Grains  Hardness  Tests and notes
    Bowl      5  72-73      16     new  SH      F         ECTP3 on 2026-12-19
    Bowl      2  19-41      48     +12  RG      1F        ECTP19 on 2026-12-19
    Bowl      1  0-19       70     +11  FC      4F

    """
}

test "a name that no latest pit locates comes last" {
  season = [
    dug("Bowl", "2027-01-01", "40 RG P, 1 SH F Alpha, 20 DF 4F", [("ECTP11", 41)]),
    dug("Bowl", "2027-01-08", "40 RG P, 18 DF 4F", [("CTN", none)]),
    dug("Ridge", "2027-01-01", "40 RG P, 1 SH F Zulu, 20 DF 4F", [("CT4", 41), ("CT9", 41)]),
    dug("Ridge", "2027-01-04", "40 RG P, 18 DF 4F"),
    dug("Ridge", "2027-01-08", "40 RG P, 1 SH F, 16.5 DF 4F", [("ECTX", none)]),
  ]
  expect season_briefing(season) == """
    Heights are in cm above the ground, and depths in cm below the surface.

    Site   Latest pit  Days old  Snow height  No failure
    Bowl   2027-01-08         0           58  CTN
    Ridge  2027-01-08         0         57.5  ECTX

    == Zulu ==
    Site   Layer  Height     Depth  Change  Grains  Hardness  Tests and notes
    Bowl          not named
    Ridge      2  40-41       16.5    -3.5  SH      F         CT4, CT9 on 2027-01-01

    == Alpha ==
    Site   Layer  Height     Depth  Change  Grains  Hardness  Tests and notes
    Bowl       2  unlocated                 SH      F         last seen 2027-01-01, expected near 41 cm; ECTP11 on 2027-01-01
    Ridge         not named

    """
}

test "names go by their least depth at any site, and then by name, ignoring case" {
  var season = [
    dug("Bowl", "2027-01-06 16:30", "15 DH 4F Basal, 12 RG P"),
    dug("Ridge", "2027-01-06 17:00", "10 DH 4F Basal, 30 RG P, 1 SH F beta, 25 DF 4F"),
    dug(
      "glades",
      "2027-01-08 09:30",
      "10 DH 4F Basal, 20 RG P, 1 SH F beta, 20 RG 1F, 1 SH F Gamma, 25 DF 4F",
    ),
  ]
  season[2].dug_at += 7h  // Its clock is behind UTC.
  expect season_briefing(season) == """
    Heights are in cm above the ground, and depths in cm below the surface.

    Site    Latest pit        Days old  Snow height  No failure
    Bowl    2027-01-06 16:30         2           27
    glades  2027-01-08 09:30         0           77
    Ridge   2027-01-06 17:00         1           66

    == Basal ==
    Site    Layer  Height  Depth  Change  Grains  Hardness  Tests and notes
    Bowl        1  0-15       12     new  DH      4F
    glades      1  0-10       67     new  DH      4F
    Ridge       1  0-10       56     new  DH      4F

    == beta ==
    Site    Layer  Height     Depth  Change  Grains  Hardness  Tests and notes
    Bowl           not named
    glades      3  30-31         46     new  SH      F
    Ridge       3  40-41         25     new  SH      F

    == Gamma ==
    Site    Layer  Height     Depth  Change  Grains  Hardness  Tests and notes
    Bowl           not named
    glades      5  51-52         25     new  SH      F
    Ridge          not named

    """
}

test "a doubtful match is still noted after a firm one" {
  season = [
    dug("Bowl", "2027-01-01", "40 RG P, 1 SH F Jan 1, 10 DF 4F", [("CT3", 41)]),
    dug("Bowl", "2027-01-05", "39 RG P"),
    dug("Bowl", "2027-01-12", "39 RG P, 1 SH F, 20 DF 4F"),
    dug("Bowl", "2027-01-15", "39 RG P, 1 SH F, 20 DF 4F"),
  ]
  expect season_briefing(season) == """
    Heights are in cm above the ground, and depths in cm below the surface.

    Site  Latest pit  Days old  Snow height  No failure
    Bowl  2027-01-15         0           60

    == Jan 1 ==
    Site  Layer  Height  Depth  Change  Grains  Hardness  Tests and notes
    Bowl      2  39-40      20       0  SH      F         CT3 on 2027-01-01; doubtful match on 2027-01-12

    """
}

test "a name with two histories has a row for each" {
  season = [
    dug("Bowl", "2027-01-01", "20 RG P, 1 SH F A, 20 RG 1F, 2 FC 4F B, 20 DF 4F"),
    dug("Bowl", "2027-01-08", "20 RG P, 2 FC 4F B, 20 RG 1F, 1 SH F A, 20 DF 4F"),
  ]
  expect season_briefing(season) == """
    Heights are in cm above the ground, and depths in cm below the surface.

    Site  Latest pit  Days old  Snow height  No failure
    Bowl  2027-01-08         0           63

    == A ==
    Site  Layer  Height     Depth  Change  Grains  Hardness  Tests and notes
    Bowl      6  42-43         20     new  SH      F
    Bowl      2  unlocated                 SH      F         last seen 2027-01-01, expected near 10 cm

    == B ==
    Site  Layer  Height  Depth  Change  Grains  Hardness  Tests and notes
    Bowl      4  20-22      41     +21  FC      4F

    """
}

test "a name is spelled as in the history of its first layer, not of its oldest or shallowest" {
  season = [
    dug("Aspen", "2027-01-01", "20 RG P"),
    dug("Bowl", "2027-01-02", "20 RG P, 1 SH F dec a, 20 RG 1F, 2 FC 4F B, 20 DF 4F"),
    dug("Bowl", "2027-01-08", "20 RG P, 2 FC 4F B, 20 RG 1F, 1 SH F DEC A, 20 DF 4F"),
    dug("Ridge", "2027-01-01", "20 RG P, 1 SH F Dec A"),
  ]
  expect season_briefing(season).lines().filter(line => line.starts_with("=="))
    == ["== DEC A ==", "== B =="]
}

test "a file can't send control characters to the terminal through the briefing" {
  season = [dug("B\u{9b}", "2027-01-08", "9 SH F h\u{9b}", [("\u{9b}", 9), ("\u{9b}", none)])]
  expect not season_briefing(season).contains("\u{9b}")
}

test "a season with no weak layer says so" {
  expect season_briefing([dug("Bowl", "2027-01-08", "30 RG P")])
    .ends_with("30\n\nNo weak layer has been recorded.\n")
}

test "a latest pit's failures in no layer go by site, depth and the file's order" {
  sketch = "50 RG P, 30 RG 1F, 20 DF 4F"
  season = [
    with_gap(dug("Ridge", "2027-01-08", "40 RG P, 15 PP F", [("CT2", 47.5)]), 1),
    short_pit(dug("Bowl", "2027-01-01", sketch, [("CT28", 20)])),
    short_pit(dug("Bowl", "2027-01-08", sketch, [
      ("CT25", 30),
      ("ECTP14", 45),
      ("CT12", 45),
      ("CT21", 50),
    ])),
  ]
  expect season_briefing(season) == """
    Heights are in cm above the ground, and depths in cm below the surface.

    Site   Latest pit  Days old  Snow height  No failure
    Bowl   2027-01-08         0          100
    Ridge  2027-01-08         0           55

    == Unnamed weak layers ==
    Site  Layer  Height  Depth  Change  Grains  Hardness  Tests and notes
    Bowl      1  50-80      20       0  RG      1F        CT21 (at its base) on 2027-01-08

    == Failures in no recorded layer ==
    Site   Height  Depth  Test
    Bowl       45     55  ECTP14
    Bowl       45     55  CT12
    Bowl       30     70  CT25
    Ridge    47.5    7.5  CT2

    """
}

test "a failure below a short pit is listed even if there's no weak layer" {
  pit = dug("Bowl", "2027-01-08", "50 RG P, 30 RG 1F, 20 DF 4F", [("CT24", 35), ("CTN", none)])
  expect season_briefing([short_pit(pit)]) == """
    Heights are in cm above the ground, and depths in cm below the surface.

    Site  Latest pit  Days old  Snow height  No failure
    Bowl  2027-01-08         0          100  CTN

    No weak layer has been recorded.

    == Failures in no recorded layer ==
    Site  Height  Depth  Test
    Bowl      35     65  CT24

    """
}

fn spring_pit(tests: [(Str, Length?)]) -> Pit {
  dug("Bowl", "2027-03-01", "15 DH 4F, 50 RG P, 1 SH 4F, 70 RG 1F, 1 SH F, 30 DF F", tests)
}

test "deep, unnamed layers go in a short list, from the surface down" {
  expect season_briefing([spring_pit([("CT12", 137)])], 100) == """
    Heights are in cm above the ground, and depths in cm below the surface.

    Site  Latest pit  Days old  Snow height  No failure
    Bowl  2027-03-01         0          167

    == Unnamed weak layers ==
    Site  Layer  Height   Depth  Change  Grains  Hardness  Tests and notes
    Bowl      5  136-137     30     new  SH      F         CT12 on 2027-03-01

    == Unnamed weak layers deeper than 100 cm ==
    Site  Layers (depth)
    Bowl  3 (101), 1 (152)

    """
}

test "a layer at just the limit keeps its row, and each table is lined up by its own rows" {
  (crust, depth) = each(("0.5", "100.5"), ("0.001", "100.001"))
  season = [
    dug("Bowl", "2027-03-01", "20 RG P, 0.5 SH 4F, {crust} MFcr K, 100 RG 1F"),
    dug("Ridge", "2027-03-01", "20 RG P, 30 FC 4F, 100 RG 1F"),
  ]
  expect weak_layers(seasons.track_season(season), 100).join("\n") == """
    == Unnamed weak layers ==
    Site   Layer  Height  Depth  Change  Grains  Hardness  Tests and notes
    Ridge      2  20-50     100     new  FC      4F

    == Unnamed weak layers deeper than 100 cm ==
    Site  Layers (depth)
    Bowl  2 ({depth})

    """
}

test "a named layer keeps its row at any depth, and an earlier pit's failure keeps no row" {
  season = [
    dug(
      "Bowl",
      "2027-02-01",
      "15 DH 4F, 40 RG P, 1 SH 4F Dec 4 hoar, 40 RG 1F, 2 FC 4F, 30 DF 4F",
      [("CT21", 98), ("CT25", 56)],
    ),
    dug("Bowl", "2027-02-08", "15 DH 4F, 39 RG P, 1 SH 4F, 38 RG 1F, 2 FC 4F, 25 RG 1F, 40 PP F", [
      ("CTN", none),
    ]),
    dug("Glades", "2027-02-07", "30 RG 1F, 1 SH F, 20 DF F", [("CT8", 31)]),
    dug("Ridge", "2027-02-05", "10 FC 4F, 80 RG 1F"),
  ]
  expect season_briefing(season, 60) == """
    Heights are in cm above the ground, and depths in cm below the surface.

    Site    Latest pit  Days old  Snow height  No failure
    Bowl    2027-02-08         0          160  CTN
    Glades  2027-02-07         1           51
    Ridge   2027-02-05         3           90

    == Dec 4 hoar ==
    Site    Layer  Height     Depth  Change  Grains  Hardness  Tests and notes
    Bowl        3  54-55        105     +33  SH      4F        CT25 on 2027-02-01
    Glades         not named
    Ridge          not named

    == Unnamed weak layers ==
    Site    Layer  Height  Depth  Change  Grains  Hardness  Tests and notes
    Glades      2  30-31      20     new  SH      F         CT8 on 2027-02-07

    == Unnamed weak layers deeper than 60 cm ==
    Site   Layers (depth)
    Bowl   5 (65), 1 (145)
    Ridge  1 (80)

    """
}

test "the short list takes the place of an empty section, before the failures in no layer" {
  pit = dug("Bowl", "2027-03-01", "12 DH 4F, 100 RG P, 10 RG P, 18 DF F", [("CT4", 117)])
  expect season_briefing([with_gap(pit, 2)], 50) == """
    Heights are in cm above the ground, and depths in cm below the surface.

    Site  Latest pit  Days old  Snow height  No failure
    Bowl  2027-03-01         0          140

    == Unnamed weak layers deeper than 50 cm ==
    Site  Layers (depth)
    Bowl  1 (128)

    == Failures in no recorded layer ==
    Site  Height  Depth  Test
    Bowl     117     23  CT4

    """
}

test "an empty short list is left out" {
  expect season_briefing([spring_pit([("CT12", 137)])], each(152, Int.max_value())) == """
    Heights are in cm above the ground, and depths in cm below the surface.

    Site  Latest pit  Days old  Snow height  No failure
    Bowl  2027-03-01         0          167

    == Unnamed weak layers ==
    Site  Layer  Height   Depth  Change  Grains  Hardness  Tests and notes
    Bowl      5  136-137     30     new  SH      F         CT12 on 2027-03-01
    Bowl      3  65-66      101     new  SH      4F
    Bowl      1  0-15       152     new  DH      4F

    """
}

test "a deep layer that isn't weak isn't in the short list" {
  expect season_briefing([dug("Bowl", "2027-03-01", "120 RG P, 30 DF F")], 1) == """
    Heights are in cm above the ground, and depths in cm below the surface.

    Site  Latest pit  Days old  Snow height  No failure
    Bowl  2027-03-01         0          150

    No weak layer has been recorded.

    """
}

test "an unlocated layer keeps its row, however deep it was or is expected" {
  season = [
    dug("Bowl", "2027-01-01", "30 RG P, 1 SH F, 120 RG 1F"),
    dug("Bowl", "2027-01-08", "30 RG P, 120 RG 1F"),
  ]
  expect season_briefing(season).contains("unlocated")
  expect season_briefing(season, 50) == season_briefing(season)
}

test "a deep layer keeps its row if a failure in the latest pit would be lost with it" {
  height: Length = each(66, 65.5)
  expect weak_layers(seasons.track_season([spring_pit([("CT22", height)])]), 20).join("\n") == """
    == Unnamed weak layers ==
    Site  Layer  Height  Depth  Change  Grains  Hardness  Tests and notes
    Bowl      3  65-66     101     new  SH      4F        CT22 on 2027-03-01

    == Unnamed weak layers deeper than 20 cm ==
    Site  Layers (depth)
    Bowl  5 (30), 1 (152)

    """
}

test "a failure between two deep weak layers keeps both rows, and one at the ground keeps one" {
  sites = seasons.track_season([spring_pit([("CT22", 65), ("CT29", 0)])])
  expect weak_layers(sites, 100) == weak_layers(sites)
}

test "a deep layer is in the short list if each of its failures is on a row that stays" {
  // The layer over it is named, or is weak and within the limit.
  upper = each("10 FC 4F A, 110 RG 1F", "20 FC 4F, 100 RG 1F")
  sketch = "15 DH 4F, {upper}"
  briefed = season_briefing([dug("Bowl", "2027-03-01", sketch, [("CT22", 15)])], 100)
  expect briefed.contains("CT22 (at its base) on 2027-03-01\n")
  expect briefed.ends_with("Layers (depth)\nBowl  1 (120)\n")

  season = [dug("Bowl", "2027-03-01", sketch, [("CT22", 15), ("CT24", 8)])]
  expect season_briefing(season, 100) == season_briefing(season)
}

test "hoar is expected on its own side of a named slab, but may hide in slabs recorded as one" {
  season = [
    dug("Bowl", "2026-12-01", "40 RG P, 20 RG 1F Nov slab, 1 SH F Dec 4, 19 DF 4F"),
    dug("Bowl", "2026-12-08", "70 RG P, 30 RG 1F Nov slab, 30 DF 4F"),
    dug("Ridge", "2026-12-01", "100 RG P, 1 SH F Dec 4, 10 RG 1F Wind slab, 30 DF 4F"),
    short_pit(dug("Ridge", "2026-12-08", "60 RG P, 20 RG 1F Wind slab, 45 DF 4F")),
    dug("Trees", "2026-12-01", "100 RG P, 1 SH F Dec 4, 20 RG P"),
    dug("Trees", "2026-12-08", "121 RG P"),
  ]
  expect season_briefing(season) == """
    Heights are in cm above the ground, and depths in cm below the surface.

    Site   Latest pit  Days old  Snow height  No failure
    Bowl   2026-12-08         0          130
    Ridge  2026-12-08         0          125
    Trees  2026-12-08         0          121

    == Nov slab ==
    Site   Layer  Height     Depth  Change  Grains  Hardness  Tests and notes
    Bowl       2  70-100        30     +10  RG      1F
    Ridge         not named
    Trees         not named

    == Wind slab ==
    Site   Layer  Height     Depth  Change  Grains  Hardness  Tests and notes
    Bowl          not named
    Ridge      3  60-80         45     +15  RG      1F
    Trees         not named

    == Dec 4 ==
    Site   Layer  Height     Depth  Change  Grains  Hardness  Tests and notes
    Bowl       3  unlocated                 SH      F         last seen 2026-12-01, expected near 100 cm
    Ridge      2  unlocated                 SH      F         last seen 2026-12-01, expected near 60 cm, below the recorded layers
    Trees      2  unlocated                 SH      F         last seen 2026-12-01, expected near 101 cm

    """
}

test "the only layer that keeps its row beyond the limit is the one that just failed" {
  expect season_briefing([spring_pit([("CT22", 66)])], 20) == """
    Heights are in cm above the ground, and depths in cm below the surface.

    Site  Latest pit  Days old  Snow height  No failure
    Bowl  2027-03-01         0          167

    == Unnamed weak layers ==
    Site  Layer  Height  Depth  Change  Grains  Hardness  Tests and notes
    Bowl      3  65-66     101     new  SH      4F        CT22 on 2027-03-01

    == Unnamed weak layers deeper than 20 cm ==
    Site  Layers (depth)
    Bowl  5 (30), 1 (152)

    """
}

test "a layer that's found again by its name has its change from the pit that last located it" {
  season = [
    dug("Bowl", "2026-12-10", "16 RG P, 28 RG 1F, 19 DF 4F, 1 SH F Dec 4, 48 PP F"),
    short_pit(dug("Bowl", "2026-12-12", "64 RG P, 16 DF 4F, 25 PP F")),
    short_pit(dug("Bowl", "2026-12-13", "63 RG P, 16 DF 4F, 1 SH F dec 4, 24 PP F", [("CT4", 80)])),
  ]
  expect season_briefing(season) == """
    Heights are in cm above the ground, and depths in cm below the surface.

    Site  Latest pit  Days old  Snow height  No failure
    Bowl  2026-12-13         0          104

    == Dec 4 ==
    Site  Layer  Height  Depth  Change  Grains  Hardness  Tests and notes
    Bowl      4  79-80      24     -24  SH      F         CT4 on 2026-12-13

    """
}

test "an unlocated layer is partly below a pit that reaches its top but not its base" {
  season = [
    dug("Bowl", "2027-01-01", "40 FC 4F Base, 60 RG P"),
    short_pit(dug("Bowl", "2027-01-08", "5 FC 4F, 35 RG 1F, 60 RG P")),
  ]
  expect season_briefing(season) == """
    Heights are in cm above the ground, and depths in cm below the surface.

    Site  Latest pit  Days old  Snow height  No failure
    Bowl  2027-01-08         0          100

    == Base ==
    Site  Layer  Height     Depth  Change  Grains  Hardness  Tests and notes
    Bowl      1  unlocated                 FC      4F        last seen 2027-01-01, expected near 40 cm, partly below the recorded layers

    """
}
