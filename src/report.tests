import ./documents { Document, failure_xml, layer_xml, nested, sample }
import ./heights { Direction }
import ./reading
import ./sketches { DrawnPit }

// `named` and `failed` each pick one of the layers.
data Dig { layers: DrawnPit, named: u8?, failed: u8 }
data Habit { direction: Direction, lists_surface_first: Bool }
type Season = List<(Dig, Habit)> where 1 <= it.size <= 4

fn written_up(dig: Dig, day: Int, habit: Habit) -> Pit {
  snow_height = dig.layers.sum(layer => layer.thickness)
  var document = Document {
    time: "2026-12-0{day + 1}",
    direction: if habit.direction == :top_down { "top down" } else { "bottom up" },
    snow_height: "{snow_height}",
    layers: [],
  }

  var top = 0
  for at, layer in dig.layers {
    top += layer.thickness
    position = "{if habit.direction == :top_down { snow_height - top } else { top }}"
    is_named = dig.named is some(pick) and Int(pick) % dig.layers.size == at
    comment = nested("metaData/comment", if is_named { "name: Watched" } else { "" })
    document.layers.push(
      layer_xml(position, "{layer.thickness}", layer.form.code, layer.firmness.code, comment)
    )
    if Int(dig.failed) % dig.layers.size == at {
      document.tests.push(failure_xml("ComprTest", position, nested("testScore", "12")))
    }
  }

  if habit.lists_surface_first { document.layers.reverse() }
  reading.read_pit(document.xml())
}

test "the report is the same whichever end each pit was measured from" (season: Season) {
  usual = Habit { direction: :top_down, lists_surface_first: true }
  from_top = List.filled_by(season.size, day => written_up(season[day].0, day, usual))
  mixed = List.filled_by(season.size, day => written_up(season[day].0, day, season[day].1))
  expect season_report(mixed, 4) == season_report(from_top, 4)
}

test "a file can't send control characters to the terminal" {
  xml = sample()
    .xml()
    .replace("Bowl", "B&#x9b;")
    .replace("hoar", "h&#x9b;")
    .replace(">12<", ">&#x9b;<")
  expect not season_report([reading.read_pit(xml)], 4).contains("\u{9b}")
}
