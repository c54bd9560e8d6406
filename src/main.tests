import time
import server/scenarios { CommandResult, run_command, write_file }
import ./documents { Document, failure_xml, layer_xml, nested, prefixed, sample, scored_test }

fn with_tool(scene: fn()) { scenarios.run(main, autostart: false, scene) }

test "pits are printed by site, whatever order they're given in" with scenarios {
  with_tool(() => {
    write_file("a", sample().xml())
    write_file("b", Document { ..sample(), snow_height: "102" }.xml())
    write_file("c", Document { ..sample(), site: "Aspen" }.xml())
    run = run_command("a b c")
    expect run.exit_code == 0 and run.stderr == ""
    expect run.stdout.lines().filter(line => line.starts_with("=="))
      == ["== Aspen ==", "== Bowl =="]
    expect run.stdout.contains("*2  Dec hoar       69-70 SH F        71-72 SH F\n")
    expect run_command("c b a") == run
  })
}

test "a file that's given twice gets two columns" with scenarios {
  with_tool(() => {
    write_file("a", sample().xml())
    expect run_command("a a").stdout.contains("*2  Dec hoar       69-70 SH F        69-70 SH F\n")
  })
}

test "every unreadable file is named, and no report is printed" with scenarios {
  with_tool(() => {
    write_file("good", sample().xml())
    write_file("bad", sample().xml().replace(">SH<", ">XX<"))
    stderr = """
      snowlayers: bad: layer 2: grainFormPrimary has the unknown code "XX"
      snowlayers: "lost": no such file or folder

      """
    expect run_command("good bad lost") == CommandResult { exit_code: 1, stderr }
  })
}

fn winters_message(earlier: Str, later: Str) -> Text {
  "snowlayers: {earlier} and {later} seem to be from different winters, over 180 days apart\n"
}

test "last winter's depth hoar isn't passed off as this winter's" with scenarios {
  basal = layer_xml("100", "20", "DH", "4F", nested("metaData/comment", "name: Basal"))
  spring: List<Text> = [layer_xml("0", "100", "RG", "P"), basal]
  autumn: List<Text> = [layer_xml("0", "30", "DF", "4F"), layer_xml("30", "18", "DH", "4F")]
  with_tool(() => {
    write_file("april", Document { time: "2026-04-01", snow_height: "120", layers: spring }.xml())
    write_file("dec", Document { time: "2026-12-01", snow_height: "48", layers: autumn }.xml())
    expect run_command("dec april")
      == CommandResult { exit_code: 1, stderr: winters_message("april", "dec") }
  })
}

fn one_layer_pit(site: Str, dug_at: Str, snow_height: Str, grain: Str, hardness: Str) -> Text {
  layers: List<Text> = [layer_xml("0", snow_height, grain, hardness)]
  Document { site, time: dug_at, snow_height, layers }.xml()
}

test "pits that are just 180 days apart, or at different sites, are reported" with scenarios {
  with_tool(() => {
    write_file("a", one_layer_pit("Bowl", "2025-11-01", "20", "DH", "4F"))
    write_file("b", one_layer_pit("Bowl", "2026-04-30", "20", "DH", "4F"))
    write_file("c", one_layer_pit("Ridge", "2026-12-01", "30", "PP", "F"))
    stdout = """
      Heights are in cm above the ground. * is a weak layer, and ? a doubtful match.

      == Bowl ==

          Layer          2025-11-01  2026-04-30
          (snow height)  20          20
      *1                 0-20 DH 4F  0-20 DH 4F

      No weak layer is unlocated in the latest pit.

      == Ridge ==

         Layer          2026-12-01
         (snow height)  30
      1                 0-30 PP F

      No weak layer is unlocated in the latest pit.

      """
    expect run_command("a b c") == CommandResult { exit_code: 0, stdout }

    // The days are of 24 hours, whatever the forecaster's clock says.
    late = each("2026-04-30T00:00:01", "2026-04-29T23:30:00-01:00")
    write_file("b", one_layer_pit("Bowl", late, "20", "DH", "4F"))
    expect run_command("a b c") == CommandResult { exit_code: 1, stderr: winters_message("a", "b") }
  })
}

// Quarters of 90 days, give or take a second, so that many pits are tied or are near the limit.
type Quarter = Int where 0 <= it <= 8
type Second = Int where 0 <= it <= 1
data Visit { is_at_ridge: Bool, quarter: Quarter, second: Second }
type Visits = List<Visit> where 1 <= it.size <= 8

fn Visit.seconds(self) -> Int { @quarter * 90 * 86_400 + @second }

// Each file is named by its position, which settles ties.
fn are_successive(visits: [Visit], earlier: Size, later: Size) -> Bool {
  places = List.filled_by(visits.size, at => (visits[at].is_at_ridge, visits[at].seconds(), at))
  (from, to) = (places[earlier], places[later])
  from.0 == to.0 and from < to and not places.any(place => from < place and place < to)
}

test "just the successive pits that are over 180 days apart are named" (visits: Visits)
    with scenarios {
  var expected = List<Text>()
  for from, earlier in visits {
    for to, later in visits {
      if are_successive(visits, from, to) and later.seconds() - earlier.seconds() > 15_552_000 {
        expected.push(winters_message("{from}", "{to}").trim())
      }
    }
  }

  with_tool(() => {
    for at, visit in visits {
      site = if visit.is_at_ridge { "Ridge" } else if at % 2 == 0 { "Bowl" } else { "BOWL" }
      dug_at = time.format(Moment.from_seconds(visit.seconds()))
      write_file("{at}", one_layer_pit(site, dug_at, "20", "DH", "4F"))
    }

    run = run_command(List.filled_by(visits.size, at => "{at}").reversed().join(" "))
    expect run.stderr.lines().sorted().join("\n") == expected.sorted().join("\n")
    expect run.exit_code == if expected.is_empty() { 0 } else { 1 }
    expect run.stdout.is_empty() == (run.exit_code == 1)
  })
}

test "--briefing prints a briefing instead of the report, whatever --columns says" with scenarios {
  with_tool(() => {
    write_file("a", sample().xml())
    write_file("b", Document { ..sample(), time: "2026-12-11", snow_height: "102" }.xml())
    run = run_command("--briefing b a")
    expect run.exit_code == 0 and run.stderr == ""
    expect run.stdout.contains("\nBowl  2026-12-11         0          102\n")
    expect not run.stdout.contains("== Bowl ==")
    expect run_command("a b --columns 1 --briefing") == run
  })
}

test "a briefing is refused just as the report is" with scenarios {
  (arguments, exit_code) =
    each(("april january", 1), ("april bad lost", 1), ("--columns 0 april", 2), ("", 2))
  with_tool(() => {
    write_file("april", one_layer_pit("Bowl", "2026-04-01", "80", "FC", "4F"))
    write_file("january", one_layer_pit("Bowl", "2027-01-08", "50", "FC", "4F"))
    write_file("bad", one_layer_pit("Bowl", "2026-04-02", "80", "XX", "4F"))
    run = run_command("--briefing {arguments}")
    expect run.exit_code == exit_code and run.stdout == ""
    expect run == run_command(arguments)
  })
}

test "a wrong command line exits with 2" with scenarios {
  with_tool(() => {
    expect run_command("").exit_code == 2
    expect run_command("--columns 0 a").exit_code == 2
  })
}

test "--deep shortens the briefing, and is in the help" with scenarios {
  with_tool(() => {
    layers: List<Text> = [layer_xml("0", "80", "RG", "1F"), layer_xml("80", "20", "FC", "4F")]
    write_file("a", Document { layers }.xml())
    run = run_command("--briefing --deep 79 a")
    expect run.exit_code == 0 and run.stderr == ""
    expect run.stdout.ends_with("deeper than 79 cm ==\nSite  Layers (depth)\nBowl  1 (80)\n")
    expect run_command("--deep 80 a --briefing") == run_command("--briefing a")
    expect run_command("--help").stdout.contains("--deep N")
  })
}

test "--deep needs --briefing, and a whole number of at least 1" with scenarios {
  arguments = each(
    "--deep 100 a",
    "--deep 100 lost",
    "--briefing --deep 0 a",
    "--briefing --deep -5 a",
    "--briefing --deep 1.5 a",
    "--briefing --deep= a",
    "--briefing --deep a a",
    "--briefing --deep a",
    "--briefing --deep=0",
    "--briefing a --deep",
  )
  with_tool(() => {
    write_file("a", sample().xml())
    run = run_command(arguments)
    expect run.exit_code == 2 and run.stdout == "" and run.stderr.contains("--deep")
  })
}

fn hoar_pit(dug_at: Str, tests: [Text]) -> Text {
  layers: List<Text> = [
    layer_xml("0", "30", "RG", "1F"),
    layer_xml("30", "1", "SH", "F"),
    layer_xml("31", "40", "RG", "P"),
  ]
  Document { time: dug_at, snow_height: "71", layers, tests }.xml()
}

test "hoar and its failure are briefed when their lists have no namespace" with scenarios {
  xml = prefixed(hoar_pit("2026-12-08", [scored_test("ComprTest", "30", "3")]))
  with_tool(() => {
    write_file("a", xml.replace("c:strat", "strat").replace("c:stb", "stb"))
    stdout = """
      Heights are in cm above the ground, and depths in cm below the surface.

      Site  Latest pit  Days old  Snow height  No failure
      Bowl  2026-12-08         0           71

      == Unnamed weak layers ==
      Site  Layer  Height  Depth  Change  Grains  Hardness  Tests and notes
      Bowl      2  40-41      30     new  SH      F         CT3 on 2026-12-08

      """
    expect run_command("--briefing a") == CommandResult { exit_code: 0, stdout }
  })
}

test "a layer or a name with no namespace is read, but not another program's layer" with scenarios {
  pit = Document {
    time: "2026-12-08",
    snow_height: "71",
    layers: [
      layer_xml("0", "30", "RG", "1F"),
      layer_xml("30", "1", "SH", "F", "NAME"),
      layer_xml("31", "18", "RG", "P"),
      "FACETS",
      layer_xml("51", "20", "RG", "P"),
      "FOREIGN",
    ],
  }

  xml = prefixed(pit.xml())
    .replace("NAME", nested("metaData/comment", "name: Dec 4"))
    .replace("FACETS", layer_xml("49", "2", "FC", "4F"))
    .replace(
      "FOREIGN",
      layer_xml("5", "1", "SH", "F").replace("<Layer", `<Layer xmlns="urn:other"`),
    )
  with_tool(() => {
    write_file("a", xml)
    stdout = """
      Heights are in cm above the ground. * is a weak layer, and ? a doubtful match.

      == Bowl ==

          Layer          2026-12-08
          (snow height)  71
       5                 41-71 RG 1F
      *4  Dec 4          40-41 SH F
       3                 22-40 RG P
      *2                 20-22 FC 4F
       1                 0-20 RG P

      Layer 4: Dec 4
      Pit         Height  Depth  Thickness  Grains  Hardness  Tests and notes
      2026-12-08  40-41      30          1  SH      F

      No weak layer is unlocated in the latest pit.

      """
    expect run_command("a") == CommandResult { exit_code: 0, stdout }
  })
}

test "tests that held don't replace a failure or make a layer weak, though they have depths"
    with scenarios {
  held = [scored_test("ComprTest", "30", "CTN"), scored_test("ExtColumnTest", "51", "ECTX")]
  with_tool(() => {
    write_file("a", hoar_pit("2026-12-01", [scored_test("ComprTest", "30", "3")]))
    write_file("b", hoar_pit("2026-12-04", held))
    stdout = """
      Heights are in cm above the ground, and depths in cm below the surface.

      Site  Latest pit  Days old  Snow height  No failure
      Bowl  2026-12-04         0           71  CTN, ECTX

      == Unnamed weak layers ==
      Site  Layer  Height  Depth  Change  Grains  Hardness  Tests and notes
      Bowl      2  40-41      30       0  SH      F         CT3 on 2026-12-01

      """
    expect run_command("--briefing a b") == CommandResult { exit_code: 0, stdout }
  })
}

test "a test with just noFailure and a depth gets its file refused" with scenarios {
  unclear = nested("ComprTest", nested("failedOn/Layer/depthTop", "30") + "<noFailure/>")
  with_tool(() => {
    write_file("a", hoar_pit("2026-12-01", [scored_test("ComprTest", "30", "3")]))
    write_file("b", hoar_pit("2026-12-04", [unclear]))
    stderr = "snowlayers: b: test 1: it has both noFailure and a failure's depth\n"
    expect run_command("--briefing a b") == CommandResult { exit_code: 1, stderr }
  })
}

test "each kind of test is briefed as having held or failed, by its own scores" with scenarios {
  cracked = nested("testScore", "ECTX") + nested("fractureCharacter", "RP")
  tests: List<Text> = [
    nested("PropSawTest/noFailure", ""),
    scored_test("RBlockTest", "50", "7"),
    nested("ShearFrameTest/noFailure", ""),
    scored_test("ExtColumnTest", "30", "ECTN14"),
    scored_test("ComprTest", "30", "7"),
    failure_xml("ExtColumnTest", "30", cracked),
  ]
  with_tool(() => {
    write_file("a", hoar_pit("2027-01-08", tests))
    stdout = """
      Heights are in cm above the ground, and depths in cm below the surface.

      Site  Latest pit  Days old  Snow height  No failure
      Bowl  2027-01-08         0           71  PST no failure, RB7, ShearFrameTest no failure

      == Unnamed weak layers ==
      Site  Layer  Height  Depth  Change  Grains  Hardness  Tests and notes
      Bowl      2  40-41      30     new  SH      F         ECTN14, CT7, ECTX RP on 2027-01-08

      """
    expect run_command("--briefing a") == CommandResult { exit_code: 0, stdout }
  })
}
