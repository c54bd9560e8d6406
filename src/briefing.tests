import time
import ./heights { Length }
import ./pits { Name }
import ./sketches { weekly_pits }
import ./stability { TestResult }

// `written` is a date, or a time in UTC. A test with no height had no failure.
fn dug(site: Str, written: Str, sketch: Text, tests: [(Str, Length?)] = []) -> Pit {
  (day, clock) = written.cut(' ')
  Pit {
    ..weekly_pits([sketch])[0],
    site: Name(site),
    dug_at: time.parse("{day}T{clock else "00:00"}:00Z") else panic("a pit is dug at a time"),
    label: written,
    tests: tests.map(((notation, failed_at)) => TestResult { notation, failed_at }),
  }
}

test "each site has its own latest pit, its age in whole days, and the tests that held there" {
  season = [
    dug("Ridge", "2027-01-06 16:31", "59.5 RG P", [("ECTX", none), ("CT3", 20), ("CTN", none)]),
    dug("glades", "2027-01-08 16:30", "77 RG P"),
    dug("BOWL", "2027-01-06 16:30", "27 RG P"),
    dug("Bowl", "2027-01-01", "30 RG P", [("CTN", none)]),
  ]
  expect sites_table(tracking.track_season(season)) == """
    Site    Latest pit        Days old  Snow height  No failure
    Bowl    2027-01-06 16:30         2           27
    glades  2027-01-08 16:30         0           77
    Ridge   2027-01-06 16:31         1         59.5  ECTX, CTN

    """
}

test "unnamed weak layers go by site and from the surface down, and other layers aren't listed" {
  season = [
    dug("Ridge", "2027-01-08", "10 DH F, 40 RG P, 20 DF 4F", [("CT9", 50)]),
    dug("Aspen", "2027-01-08", "60 RG P"),
    dug("Bowl", "2027-01-01", "20 FC 4F, 30 RG P, 1 SH F, 20 DF 4F"),
    dug("Bowl", "2027-01-08", "19 FC 4F, 30 RG P, 25 DF 4F"),
  ]
  expect weak_layers(tracking.track_season(season)).join("\n") == """
    == Unnamed weak layers ==
    Site   Layer  Height     Depth  Change  Grains  Hardness  Tests and notes
    Bowl       3  unlocated                 SH      F         last seen 2027-01-01, expected near 50 cm
    Bowl       1  0-19          55      +4  FC      4F
    Ridge      2  10-50         20     new  RG      P         CT9 on 2027-01-08
    Ridge      1  0-10          60     new  DH      F

    """
}
