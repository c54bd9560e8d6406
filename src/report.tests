import ./documents { Document, failure_xml, layer_xml, nested, sample, scored_test }
import ./heights { Direction }
import ./reading
import ./sketches { DrawnPit, dug, short_pit }

// `named` and `failed` each pick one of the layers.
data MarkedPit { layers: DrawnPit, named: u8?, failed: u8 }
data Habit { direction: Direction, lists_surface_first: Bool }
type Season = List<(MarkedPit, Habit)> where 1 <= it.size <= 4

fn written_up(marked: MarkedPit, day: Int, habit: Habit) -> Pit {
  snow_height = marked.layers.sum(layer => layer.thickness)
  var document = Document {
    time: "2026-12-0{day + 1}",
    direction: if habit.direction == :top_down { "top down" } else { "bottom up" },
    snow_height: "{snow_height}",
    layers: [],
  }

  var top = 0
  for at, layer in marked.layers {
    top += layer.thickness
    position = "{if habit.direction == :top_down { snow_height - top } else { top }}"
    is_named = marked.named is some(pick) and Int(pick) % marked.layers.size == at
    comment = nested("metaData/comment", if is_named { "name: Watched" } else { "" })
    document.layers.push(
      layer_xml(position, "{layer.thickness}", layer.form.code, layer.firmness.code, comment)
    )
    if Int(marked.failed) % marked.layers.size == at {
      document.tests.push(scored_test("ComprTest", position, "12"))
    }
  }

  if habit.lists_surface_first { document.layers.reverse() }
  reading.read_pit(document.xml())
}

test "the report is the same whichever end each pit was measured from" (season: Season) {
  usual = Habit { direction: :top_down, lists_surface_first: true }
  from_top = List.filled_by(season.size, day => written_up(season[day].0, day, usual))
  mixed = List.filled_by(season.size, day => written_up(season[day].0, day, season[day].1))
  expect season_report(mixed, 4) == season_report(from_top, 4)
}

test "a file can't send control characters to the terminal through the report" {
  xml = sample()
    .xml()
    .replace("Bowl", "B&#x9b;")
    .replace("hoar", "h&#x9b;")
    .replace(">12<", ">&#x9b;<")
  expect not season_report([reading.read_pit(xml)], 4).contains("\u{9b}")
}

test "a named layer keeps its row when it's found on the far side of a newer one" {
  season = [
    dug("Bowl", "2027-01-01", "30 RG P, 1 SH F Dec 20 hoar, 30 RG 1F"),
    dug("Bowl", "2027-01-08", "30 RG P, 1 MFcr K Rain crust, 27 RG 1F"),
    dug("Bowl", "2027-01-15", "30 RG P, 1 MFcr K Rain crust, 1 SH F Dec 20 hoar, 25 RG 1F"),
  ]
  expect season_report(season, 4) == """
    Heights are in cm above the ground. * is a weak layer, and ? a doubtful match.

    == Bowl ==

        Layer          2027-01-01   2027-01-08    2027-01-15
        (snow height)  61           58            57
     4                 31-61 RG 1F  31-58 RG 1F   32-57 RG 1F
    *3  Dec 20 hoar    30-31 SH F   unlocated     31-32 SH F
    *2  Rain crust                  30-31 MFcr K  30-31 MFcr K
     1                 0-30 RG P    0-30 RG P     0-30 RG P

    Layer 3: Dec 20 hoar
    Pit         Height     Depth  Thickness  Grains  Hardness  Tests and notes
    2027-01-01  30-31         30          1  SH      F
    2027-01-08  unlocated                                      expected near 31 cm
    2027-01-15  31-32         25          1  SH      F

    Layer 2: Rain crust
    Pit         Height  Depth  Thickness  Grains  Hardness  Tests and notes
    2027-01-08  30-31      27          1  MFcr    K
    2027-01-15  30-31      26          1  MFcr    K

    No weak layer is unlocated in the latest pit.

    """
}

test "names that really cross get two histories and a warning" {
  season = [
    dug("Bowl", "2027-01-01", "30 RG P, 1 SH F Dec 20 hoar, 30 RG 1F, 1 MFcr K Rain crust"),
    dug("Bowl", "2027-01-08", "29 RG P, 1 MFcr K Rain crust, 1 SH F Dec 20 hoar, 28 RG 1F"),
  ]
  expect season_report(season, 4) == """
    Heights are in cm above the ground. * is a weak layer, and ? a doubtful match.

    == Bowl ==

        Layer          2027-01-01    2027-01-08
        (snow height)  62            59
    *5  Rain crust     61-62 MFcr K  unlocated
     4                 31-61 RG 1F   31-59 RG 1F
    *3  Dec 20 hoar    30-31 SH F    30-31 SH F
    *2  Rain crust                   29-30 MFcr K
     1                 0-30 RG P     0-29 RG P

    Layer 5: Rain crust
    Another layer has this name too. Joining them would make named layers cross.
    Pit         Height     Depth  Thickness  Grains  Hardness  Tests and notes
    2027-01-01  61-62          0          1  MFcr    K
    2027-01-08  unlocated                                      expected at or above the surface

    Layer 3: Dec 20 hoar
    Pit         Height  Depth  Thickness  Grains  Hardness  Tests and notes
    2027-01-01  30-31      31          1  SH      F
    2027-01-08  30-31      28          1  SH      F

    Layer 2: Rain crust
    Another layer has this name too. Joining them would make named layers cross.
    Pit         Height  Depth  Thickness  Grains  Hardness  Tests and notes
    2027-01-08  29-30      29          1  MFcr    K

    Weak layers that are unlocated in the latest pit, and may still be there:
        Layer       Last seen   As            Now
    *5  Rain crust  2027-01-01  61-62 MFcr K  expected at or above the surface

    """
}

test "buried hoar stays buried when the slabs under it are recorded as one" {
  season = [
    dug("Bowl", "2026-12-26", "20 FC 4F, 70 RG P, 10 RG 1F, 1 SH F Dec 13 hoar, 18 DF 4F"),
    dug("Bowl", "2027-01-02", "20 FC 4F, 80 RG P, 1 SH 4F, 12 RG 1F, 1 SH F", [("ECTP8", 101)]),
  ]
  expect season_report(season, 4) == """
    Heights are in cm above the ground. * is a weak layer, and ? a doubtful match.

    == Bowl ==

        Layer          2026-12-26     2027-01-02
        (snow height)  119            114
    *6                                113-114 SH F
     5                 101-119 DF 4F  101-113 RG 1F
    *4  Dec 13 hoar    100-101 SH F   100-101 SH 4F
     3                 90-100 RG 1F
     2                 20-90 RG P     20-100 RG P
    *1                 0-20 FC 4F     0-20 FC 4F

    Layer 4: Dec 13 hoar
    Pit         Height   Depth  Thickness  Grains  Hardness  Tests and notes
    2026-12-26  100-101     18          1  SH      F
    2027-01-02  100-101     13          1  SH      4F        ECTP8

    No weak layer is unlocated in the latest pit.

    """
}

test "hoar that was named on the surface isn't taken for the new surface hoar" {
  season = [
    dug("Bowl", "2026-12-19", "20 FC 4F, 40 RG P, 15 RG 1F, 1 SH F Dec 19 hoar"),
    dug("Bowl", "2027-01-02", "20 FC 4F, 52 RG P, 1 SH 4F, 15 RG 1F, 1 SH F", [("CT9", 73)]),
  ]
  expect season_report(season, 4) == """
    Heights are in cm above the ground. * is a weak layer, and ? a doubtful match.

    == Bowl ==

        Layer          2026-12-19   2027-01-02
        (snow height)  76           89
    *6                              88-89 SH F
     5                              73-88 RG 1F
    *4  Dec 19 hoar    75-76 SH F   72-73 SH 4F
     3                 60-75 RG 1F
     2                 20-60 RG P   20-72 RG P
    *1                 0-20 FC 4F   0-20 FC 4F

    Layer 4: Dec 19 hoar
    Pit         Height  Depth  Thickness  Grains  Hardness  Tests and notes
    2026-12-19  75-76       0          1  SH      F
    2027-01-02  72-73      16          1  SH      4F        CT9

    No weak layer is unlocated in the latest pit.

    """
}

test "named hoar isn't taken for newer hoar that has been buried too" {
  season = [
    dug("Bowl", "2026-12-19", "20 FC 4F, 40 RG P, 15 RG 1F, 1 SH F Dec 19 hoar"),
    dug("Bowl", "2027-01-02", "20 FC 4F, 52 RG P, 1 SH 4F, 15 RG 1F, 1 SH F, 25 PP F", [
      ("ECTP14", 73),
      ("CT3", 89),
    ]),
  ]
  expect season_report(season, 4) == """
    Heights are in cm above the ground. * is a weak layer, and ? a doubtful match.

    == Bowl ==

        Layer          2026-12-19   2027-01-02
        (snow height)  76           114
     7                              89-114 PP F
    *6                              88-89 SH F
     5                              73-88 RG 1F
    *4  Dec 19 hoar    75-76 SH F   72-73 SH 4F
     3                 60-75 RG 1F
     2                 20-60 RG P   20-72 RG P
    *1                 0-20 FC 4F   0-20 FC 4F

    Layer 4: Dec 19 hoar
    Pit         Height  Depth  Thickness  Grains  Hardness  Tests and notes
    2026-12-19  75-76       0          1  SH      F
    2027-01-02  72-73      41          1  SH      4F        ECTP14

    No weak layer is unlocated in the latest pit.

    """
}

test "hoar that has really been uncovered is followed to the surface" {
  season = [
    dug("Bowl", "2026-12-26", "20 FC 4F, 70 RG P, 10 RG 1F, 1 SH F Dec 13 hoar, 18 DF 4F"),
    dug("Bowl", "2027-01-02", "20 FC 4F, 78 RG P, 1 SH F"),
  ]
  expect season_report(season, 4) == """
    Heights are in cm above the ground. * is a weak layer, and ? a doubtful match.

    == Bowl ==

        Layer          2026-12-26     2027-01-02
        (snow height)  119            99
     5                 101-119 DF 4F
    *4  Dec 13 hoar    100-101 SH F   98-99 SH F
     3                 90-100 RG 1F
     2                 20-90 RG P     20-98 RG P
    *1                 0-20 FC 4F     0-20 FC 4F

    Layer 4: Dec 13 hoar
    Pit         Height   Depth  Thickness  Grains  Hardness  Tests and notes
    2026-12-26  100-101     18          1  SH      F
    2027-01-02  98-99        0          1  SH      F

    No weak layer is unlocated in the latest pit.

    """
}

fn report_on(season: [Document]) -> Text {
  season_report(season.map(document => reading.read_pit(document.xml())), 4)
}

test "snow that failed at the ground is unlocated in a pit that stops short of it" {
  slab = layer_xml("0", "30", "RG", "1F")
  to_the_ground = Document {
    time: "2026-03-01",
    snow_height: "40",
    layers: [slab, layer_xml("30", "10", "MF", "4F")],
    tests: [scored_test("ComprTest", "40", "5")],
  }

  short = Document { time: "2026-03-08", snow_height: "40", layers: [slab] }
  expect report_on([to_the_ground, short]) == """
    Heights are in cm above the ground. * is a weak layer, and ? a doubtful match.

    == Bowl ==

        Layer          2026-03-01   2026-03-08
        (snow height)  40           40
     2                 10-40 RG 1F  10-40 RG 1F
    *1                 0-10 MF 4F   unlocated

    Weak layers that are unlocated in the latest pit, and may still be there:
        Layer  Last seen   As          Now
    *1         2026-03-01  0-10 MF 4F  expected near 10 cm, below the recorded layers

    """
}

test "a failure at a layer's base makes it weak over a gap and at the bottom of a short pit" {
  pit = Document {
    time: "2027-01-01",
    snow_height: "90",
    layers: [
      layer_xml("0", "15", "PP", "F"),
      layer_xml("20", "15", "DF", "4F"),
      layer_xml("40", "10", "RG", "1F"),
      layer_xml("50", "10", "RG", "P"),
      layer_xml("60", "10", "MF", "4F"),
    ],
    tests: [
      scored_test("ComprTest", "70", "25"),
      scored_test("ComprTest", "50", "18"),
      scored_test("ComprTest", "35", "12"),
      scored_test("ComprTest", "18", "8"),
    ],
  }

  expect report_on([pit]) == """
    Heights are in cm above the ground. * is a weak layer, and ? a doubtful match.

    == Bowl ==

        Layer          2027-01-01
        (snow height)  90
     5                 75-90 PP F
    *4                 55-70 DF 4F
     3                 40-50 RG 1F
    *2                 30-40 RG P
    *1                 20-30 MF 4F

    No weak layer is unlocated in the latest pit.

    """
}

test "a rounded export is read, and the hoar's history has the failure under it" {
  pit = Document {
    time: "2027-01-01",
    snow_height: "51",
    layers: [
      layer_xml("0", "30.01", "DF", "4F"),
      layer_xml("30", "0.99", "SH", "F", nested("metaData/comment", "name: Hoar")),
      layer_xml("31", "10", "RG", "1F"),
      layer_xml("41", "10.01", "MF", "P"),
    ],
    tests: [scored_test("ComprTest", "31", "5")],
  }

  expect report_on([pit]) == """
    Heights are in cm above the ground. * is a weak layer, and ? a doubtful match.

    == Bowl ==

        Layer          2027-01-01
        (snow height)  51
     4                 21-51 DF 4F
    *3  Hoar           20-21 SH F
    *2                 10-20 RG 1F
     1                 0-10 MF P

    Layer 3: Hoar
    Pit         Height  Depth  Thickness  Grains  Hardness  Tests and notes
    2027-01-01  20-21      30          1  SH      F         CT5 (at its base)

    No weak layer is unlocated in the latest pit.

    """
}

test "a base moves by exactly 0.1 cm either way, and a larger gap stays" {
  pit = Document {
    time: "2027-01-01",
    direction: "bottom up",
    snow_height: "60",
    layers: [
      layer_xml("10", "9.9", "MF", "P", nested("metaData/comment", "name: Wet base")),
      layer_xml("20", "10.1", "RG", "P"),
      layer_xml("30", "9.9", "RG", "1F"),
      layer_xml("60", "29.89", "DF", "4F"),
    ],
    tests: [scored_test("ComprTest", "0", "22"), scored_test("ComprTest", "30.11", "9")],
  }

  expect report_on([pit]) == """
    Heights are in cm above the ground. * is a weak layer, and ? a doubtful match.

    == Bowl ==

        Layer          2027-01-01
        (snow height)  60
    *4                 30.11-60 DF 4F
     3                 20-30 RG 1F
     2                 10-20 RG P
    *1  Wet base       0-10 MF P

    Layer 1: Wet base
    Pit         Height  Depth  Thickness  Grains  Hardness  Tests and notes
    2027-01-01  0-10       50         10  MF      P         CT22 (at its base)

    No weak layer is unlocated in the latest pit.

    """
}

test "overlooked hoar is expected where the layers on both sides of it now meet" {
  season = [
    dug("Bowl", "2026-12-10", "16 RG P, 28 RG 1F, 19 DF 4F, 1 SH F Dec 4, 48 PP F"),
    short_pit(dug("Bowl", "2026-12-12", "64 RG P, 16 DF 4F, 25 PP F")),
  ]
  expect season_report(season, 4) == """
    Heights are in cm above the ground. * is a weak layer, and ? a doubtful match.

    == Bowl ==

        Layer          2026-12-10   2026-12-12
        (snow height)  112          105
     5                 64-112 PP F  80-105 PP F
    *4  Dec 4          63-64 SH F   unlocated
     3                 44-63 DF 4F  64-80 DF 4F
     2                 16-44 RG 1F
     1                 0-16 RG P

    Layer 4: Dec 4
    Pit         Height     Depth  Thickness  Grains  Hardness  Tests and notes
    2026-12-10  63-64         48          1  SH      F
    2026-12-12  unlocated                                      expected near 80 cm

    Weak layers that are unlocated in the latest pit, and may still be there:
        Layer  Last seen   As          Now
    *4  Dec 4  2026-12-10  63-64 SH F  expected near 80 cm

    """
}

test "two layers of hoar that are later seen as one don't take turns at it" {
  season = [
    dug("Bowl", "2026-12-01", "40 RG P, 1 SH F Nov 20, 1 DF 4F, 1 SH F Nov 25, 27 PP F"),
    dug("Bowl", "2026-12-08", "40 RG P, 1 RG/SH F, 24 DF 4F", [("CT5", 41)]),
    dug("Bowl", "2026-12-09", "40 RG P, 1 RG/SH F, 23 DF 4F", [("CT8", 41)]),
    dug("Bowl", "2026-12-10", "40 RG P, 1 RG/SH F, 23 DF 4F"),
  ]
  expect season_report(season, 4) == """
    Heights are in cm above the ground. * is a weak layer, and ? a doubtful match.

    == Bowl ==

        Layer          2026-12-01   2026-12-08      2026-12-09      2026-12-10
        (snow height)  70           65              64              64
     5                 43-70 PP F   41-65 DF 4F     41-64 DF 4F     41-64 DF 4F
    *4  Nov 25         42-43 SH F   40-41 RG(SH) F  40-41 RG(SH) F  40-41 RG(SH) F
     3                 41-42 DF 4F
    *2  Nov 20         40-41 SH F   unlocated       unlocated       unlocated
     1                 0-40 RG P    0-40 RG P       0-40 RG P       0-40 RG P

    Layer 4: Nov 25
    Pit         Height  Depth  Thickness  Grains  Hardness  Tests and notes
    2026-12-01  42-43      27          1  SH      F
    2026-12-08  40-41      24          1  RG(SH)  F         CT5
    2026-12-09  40-41      23          1  RG(SH)  F         CT8
    2026-12-10  40-41      23          1  RG(SH)  F

    Layer 2: Nov 20
    Pit         Height     Depth  Thickness  Grains  Hardness  Tests and notes
    2026-12-01  40-41         29          1  SH      F
    2026-12-08  unlocated                                      expected near 40 cm
    2026-12-09  unlocated                                      expected near 40 cm
    2026-12-10  unlocated                                      expected near 40 cm

    Weak layers that are unlocated in the latest pit, and may still be there:
        Layer   Last seen   As          Now
    *2  Nov 20  2026-12-01  40-41 SH F  expected near 40 cm

    """

  given_twice = season_report([season[0], season[1], season[1]], 4)
  expect given_twice.contains("*4  Nov 25         42-43 SH F   40-41 RG(SH) F  40-41 RG(SH) F\n")
}

test "facets that are named in the last pit keep their history and their failure" {
  season = [
    dug("Bowl", "2026-12-08", "36 RG P, 27 DF 4F, 13 DF 4F, 20 DF 4F Wind slab"),
    dug("Bowl", "2026-12-10", "37 RG P, 25 DF 4F, 12 RG/FC 4F, 15 DF 4F", [("CT4", 70)]),
    dug("Bowl", "2026-12-17", "32 RG P, 19 RG 1F, 9 FC 4F Dec facets, 15 RG 1F"),
  ]
  expect season_report(season, 4) == """
    Heights are in cm above the ground. * is a weak layer, and ? a doubtful match.

    == Bowl ==

        Layer          2026-12-08   2026-12-10       2026-12-17
        (snow height)  96           89               75
    *4  Wind slab      76-96 DF 4F  74-89 DF 4F      60-75 RG 1F
    *3  Dec facets     63-76 DF 4F  62-74 RG(FC) 4F  51-60 FC 4F
     2                 36-63 DF 4F  37-62 DF 4F      32-51 RG 1F
     1                 0-36 RG P    0-37 RG P        0-32 RG P

    Layer 4: Wind slab
    Pit         Height  Depth  Thickness  Grains  Hardness  Tests and notes
    2026-12-08  76-96       0         20  DF      4F
    2026-12-10  74-89       0         15  DF      4F
    2026-12-17  60-75       0         15  RG      1F

    Layer 3: Dec facets
    Pit         Height  Depth  Thickness  Grains  Hardness  Tests and notes
    2026-12-08  63-76      20         13  DF      4F
    2026-12-10  62-74      15         12  RG(FC)  4F        CT4
    2026-12-17  51-60      15          9  FC      4F

    No weak layer is unlocated in the latest pit.

    """
}

test "hoar that's found after the surface was down to it is doubtful, whatever the pits' units" {
  first = Document {
    time: "2027-01-01",
    snow_height: "510",
    layers: [
      layer_xml("0", "100", "DF", "4F"),
      layer_xml("100", "10", "SH", "F", nested("metaData/comment", "name: Jan 1")),
      layer_xml("110", "400", "RG", "P"),
    ],
    tests: [scored_test("ComprTest", "100", "3")],
  }

  scoured = Document {
    time: "2027-01-05",
    snow_height: "39",
    layers: [layer_xml("0", "39", "RG", "P")],
  }

  last = Document {
    time: "2027-01-12",
    direction: "bottom up",
    snow_height: "0.6",
    layers: [
      layer_xml("0.39", "0.39", "RG", "P"),
      layer_xml("0.4", "0.01", "SH", "F"),
      layer_xml("0.6", "0.2", "DF", "4F"),
    ],
    tests: [nested("ExtColumnTest/noFailure", "")],
  }

  files = [last.xml_in("m"), first.xml_in("mm"), scoured.xml_in("cm")]
  expect season_report(files.map(xml => reading.read_pit(xml)), 2) == """
    Heights are in cm above the ground. * is a weak layer, and ? a doubtful match.

    == Bowl ==

        Layer          2027-01-01   2027-01-05
        (snow height)  51           39
     3                 41-51 DF 4F
    *2  Jan 1          40-41 SH F   unlocated
     1                 0-40 RG P    0-39 RG P

        Layer          2027-01-12
        (snow height)  60
     3                 40-60 DF 4F ?
    *2  Jan 1          39-40 SH F ?
     1                 0-39 RG P

    Layer 2: Jan 1
    Pit         Height     Depth  Thickness  Grains  Hardness  Tests and notes
    2027-01-01  40-41         10          1  SH      F         CT3
    2027-01-05  unlocated                                      expected at or above the surface
    2027-01-12  39-40         20          1  SH      F         doubtful match, ECTX (whole pit)

    No weak layer is unlocated in the latest pit.

    """
}

test "a flagged layer, a graded hardness, missing grains and each kind of failure are printed" {
  graded = nested("hardnessTop", "F") + nested("hardnessBottom", "1F")
  cut = nested("cutLength", "35") + nested("columnLength", "100")
  pit = Document {
    time: "2027-01-08T09:30:00-07:00",
    snow_height: "90",
    layers: [
      layer_xml("0", "14", "PP", "F"),
      layer_xml("14", "25", "DF", "", graded + nested("layerOfConcern", "true")),
      layer_xml("39", "1", "SH", "F", nested("metaData/comment", "name: Dec 30")),
      layer_xml("40", "30", "RG", "P"),
      layer_xml("70", "20", "", ""),
    ],
    tests: [
      failure_xml("ComprTest", "39", nested("testScore", "12") + nested("fractureCharacter", "SP")),
      failure_xml("RBlockTest", "39", nested("testScore", "RB3") + nested("releaseType", "WB")),
      failure_xml("PropSawTest", "39", nested("fracturePropagation", "End") + cut),
      scored_test("DeepTapTest", "40", "21"),
    ],
  }

  expect report_on([pit]) == """
    Heights are in cm above the ground. * is a weak layer, and ? a doubtful match.

    == Bowl ==

        Layer          2027-01-08 09:30
        (snow height)  90
     5                 76-90 PP F
    *4                 51-76 DF F/1F
    *3  Dec 30         50-51 SH F
    *2                 20-50 RG P
     1                 0-20 - -

    Layer 3: Dec 30
    Pit               Height  Depth  Thickness  Grains  Hardness  Tests and notes
    2027-01-08 09:30  50-51      39          1  SH      F         CT12 SP, RB3 WB, PST 35/100 End, DT21 (at its base)

    No weak layer is unlocated in the latest pit.

    """
}

test "hoar that's unchanged but has another name starts a new row" {
  season = [
    dug("Bowl", "2027-01-01", "50 RG P, 1 SH F Dec 20, 9 DF F"),
    dug("Bowl", "2027-01-02", "50 RG P, 1 SH F Dec 28, 9 DF F"),
  ]
  expect season_report(season, 4) == """
    Heights are in cm above the ground. * is a weak layer, and ? a doubtful match.

    == Bowl ==

        Layer          2027-01-01  2027-01-02
        (snow height)  60          60
     4                 51-60 DF F  51-60 DF F
    *3  Dec 28                     50-51 SH F
    *2  Dec 20         50-51 SH F  unlocated
     1                 0-50 RG P   0-50 RG P

    Layer 3: Dec 28
    Pit         Height  Depth  Thickness  Grains  Hardness  Tests and notes
    2027-01-02  50-51       9          1  SH      F

    Layer 2: Dec 20
    Pit         Height     Depth  Thickness  Grains  Hardness  Tests and notes
    2027-01-01  50-51          9          1  SH      F
    2027-01-02  unlocated                                      expected near 51 cm

    Weak layers that are unlocated in the latest pit, and may still be there:
        Layer   Last seen   As          Now
    *2  Dec 20  2027-01-01  50-51 SH F  expected near 51 cm

    """
}
