import server/scenarios { CommandResult, run_command, write_file }
import ./documents { Document, sample }

fn with_tool(scene: fn()) { scenarios.run(main, autostart: false, scene) }

test "pits are printed by site, whatever order they're given in" with scenarios {
  with_tool(() => {
    write_file("a", sample().xml())
    write_file("b", Document { ..sample(), snow_height: "102" }.xml())
    write_file("c", Document { ..sample(), site: "Aspen" }.xml())
    run = run_command("a b c")
    expect run.exit_code == 0 and run.stderr == ""
    expect run.stdout.lines().filter(line => line.starts_with("=="))
      == ["== Aspen ==", "== Bowl =="]
    expect run.stdout.contains("*2  Dec hoar       69-70 SH F        71-72 SH F\n")
    expect run_command("c b a") == run
  })
}

test "every unreadable file is named, and no report is printed" with scenarios {
  with_tool(() => {
    write_file("good", sample().xml())
    write_file("bad", sample().xml().replace(">SH<", ">XX<"))
    stderr = """
      snowlayers: bad: layer 2: grainFormPrimary has the unknown code "XX"
      snowlayers: "lost": no such file or folder

      """
    expect run_command("good bad lost") == CommandResult { exit_code: 1, stderr }
  })
}

test "a wrong command line exits with 2" with scenarios {
  with_tool(() => {
    expect run_command("").exit_code == 2
    expect run_command("--columns 0 a").exit_code == 2
  })
}
