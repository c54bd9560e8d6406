import time
import ./heights { Length }
import ./pits { Name }
import ./sketches { weekly_pits }
import ./stability { TestResult }

// `written` is a date, or a time in UTC. A test with no height had no failure.
fn dug(site: Str, written: Str, sketch: Text, tests: [(Str, Length?)] = []) -> Pit {
  (day, clock) = written.cut(' ')
  Pit {
    ..weekly_pits([sketch])[0],
    site: Name(site),
    dug_at: time.parse("{day}T{clock else "00:00"}:00Z") else panic("a pit is dug at a time"),
    label: written,
    tests: tests.map(((notation, failed_at)) => TestResult { notation, failed_at }),
  }
}

test "each site has its own latest pit, its age in whole days, and the tests that held there" {
  season = [
    dug("Ridge", "2027-01-06 16:31", "59.5 RG P", [("ECTX", none), ("CT3", 20), ("CTN", none)]),
    dug("glades", "2027-01-08 16:30", "77 RG P"),
    dug("BOWL", "2027-01-06 16:30", "27 RG P"),
    dug("Bowl", "2027-01-01", "30 RG P", [("CTN", none)]),
  ]
  expect sites_table(tracking.track_season(season)) == """
    Site    Latest pit        Days old  Snow height  No failure
    Bowl    2027-01-06 16:30         2           27
    glades  2027-01-08 16:30         0           77
    Ridge   2027-01-06 16:31         1         59.5  ECTX, CTN

    """
}
