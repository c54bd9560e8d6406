import ./sketches { site_of, weekly_pits }
import ./stability { TestResult }

fn tables_for(season: [Pit], per_table: PitsPerTable) -> Text {
  side_by_side(site_of(season), per_table).join("\n")
}

test "matched layers share a row, and keep their numbers in the next table" {
  season = weekly_pits(["50 RG/FC P, 1 SH F Dec", "48 RG P, 6 FC 1F, 20 PP ?", "47 RG P"])
  expect tables_for(season, 2) == """
        Layer          week 1         week 2
        (snow height)  51             74
     3                                54-74 PP -
    *2  Dec            50-51 SH F     48-54 FC 1F ?
     1                 0-50 RG(FC) P  0-48 RG P

        Layer          week 3
        (snow height)  47
    *2  Dec            unlocated
     1                 0-47 RG P

    """
}

type Warning = named | flagged | faceted | failed

test "every kind of weak layer is shown as unlocated" {
  var season = weekly_pits(["50 RG P, 5 DF F", "50 RG P"])
  expect not tables_for(season, 2).contains("unlocated")

  match each(Warning.all) {
    :named => season[0].layers[1].name = pits.Name("Storm")
    :flagged => season[0].layers[1].is_of_concern = true
    :faceted => season[0].layers[1] = sketches.layer("5 FC F", 50)
    :failed => season[0].tests.push(TestResult { notation: "CT3", failed_at: 55 })
  }

  expect tables_for(season, 2).count("unlocated") == 1
}
