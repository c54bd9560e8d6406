import cli
import io
import system
import ./briefing
import ./caaml { BadProfile }
import ./columns { PitsPerTable }
import ./grouping { max_days }
import ./pits { Pit }
import ./reading
import ./report
import ./short_list { DepthLimit }

// Follows buried snow layers through a season's CAAML snow profiles.
data Options {
  files: Files,  // a CAAML 6 file for each pit, in any order
  columns: PitsPerTable = 4,  // how many pits to print side by side
  briefing: Bool,  // print a morning briefing across all sites, instead of the report
  deep: DepthLimit?,  // put the briefing's unnamed weak layers over N cm deep in a short list
} where deep is none or briefing, "--deep is only for use with --briefing"

type Files = List<cli.File> where it.size > 0

Options is cli.Cli {
  files as "FILE", columns as "-c --columns N", deep as "--deep N"
}

// Logs every file that can't be read, and then returns none. A report that left out a pit could
// show a weak layer as it was weeks ago, or not at all.
fn read_season(files: [cli.File]) -> List<Pit>? {
  claim if result is some(season) { season.size == files.size }

  var season = List<Pit>()
  for file in files {
    season.push(Pit { ..reading.read_pit(io.read(file.path())), file: file.text() }) catch e {
      match e {
        BadProfile(bad) => Log.line("snowlayers: {file}: {system.unquoted_line(bad.reason)}")
        io.Error(unread) => Log.line("snowlayers: {unread}")
      }
    }
  }

  if season.size == files.size { season } else { none }
}

// Logs each pair of files that seem to have a summer between them.
fn has_different_winters(season: [Pit]) -> Bool {
  claim result == any dug in grouping.by_site(season) { not grouping.is_one_winter(dug) }

  pairs = grouping.across_summers(season)
  for (earlier, later) in pairs {
    both = system.unquoted_line("{earlier} and {later}")
    Log.line("snowlayers: {both} seem to be from different winters, over {max_days} days apart")
  }

  not pairs.is_empty()
}

// If N is forgotten, --deep takes a file's name for it. The parser then says only that there's no
// file, since it counts those before it looks at any option's value.
fn usage_error(take e: cli.Error) -> cli.Error {
  if e.reason is :too_few and Env.args().any(arg => arg.starts_with("--deep")) {
    return cli.invalid("snowlayers", "expected --briefing --deep N, and at least one FILE")
  }

  e
}

fn main() -> u8 {
  options = cli.read<Options>("snowlayers") catch e { return cli.report(usage_error(e)) }

  // The files' names settle the order of pits that were dug at the same moment.
  season = read_season(options.files.sorted_by(file => file.text())) else return 1
  if has_different_winters(season) { return 1 }

  printout = if options.briefing {
    briefing.season_briefing(season, options.deep)
  } else {
    report.season_report(season, options.columns)
  }

  io.write_stdout(printout) catch e {
    return io.report(1, "snowlayers: the report is incomplete: {e}")
  }

  0
}
