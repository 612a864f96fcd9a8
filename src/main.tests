// These tests run the real main on a simulated machine.
import server/scenarios { CommandResult, run_command, start_command }
import ./drawing

fn with_tool(scene: fn()) { scenarios.run(main, autostart: false, scene) }

fn refusal(message: Str) -> CommandResult {
  CommandResult { exit_code: 2, stderr: "onenet: {message}\n" }
}

test "boxes that can't share a cutout are refused" with scenarios {
  with_tool(() => {
    expect run_command("1x1x5 4x2x1")
      == refusal("the surface areas differ: 1x1x5 has 22 squares and 1x2x4 has 28")
    expect run_command("1x2x3 3x2x1") == refusal("both boxes are 1x2x3: give two different ones")
    expect run_command("1x1x5 1x2")
      == refusal("\"1x2\" isn't a box: give three whole sides above 0, as in 1x2x3")
    expect run_command("1x1x257 1x2x171")
      == refusal("1x1x257 is too large: a box can have at most 1024 squares")
    expect run_command("1x1x5000 1x2x3")
      == refusal("1x1x5000 is too large: a box can have at most 1024 squares")
    expect run_command("1x1x5").exit_code == 2
  })
}

test "cutouts are numbered, and come after one legend" with scenarios {
  with_tool(() => {
    result = run_command("3x2x1 1x5x1 --limit 2")
    expect result.exit_code == 0 and result.stderr == ""
    [legend, first, second, ending] = result.stdout.split_text("\n\n").list() else {
      panic("there should be four paragraphs")
    }

    expect legend == drawing.legend
    expect first.starts_with("Cutout 1\n1x2x3 ") and second.starts_with("Cutout 2\n1x2x3 ")
    expect ending == "Stopped at the limit of 2 cutouts for 1x2x3 and 1x1x5.\n"
  })
}

test "a count says whether the search ran to its end" with scenarios {
  with_tool(() => {
    expect run_command("1x1x5 1x2x3 -c -n 1")
      == CommandResult { stdout: "Stopped at the limit of 1 cutout for 1x1x5 and 1x2x3.\n" }
    expect run_command("1x1x5 1x2x3 -c -n 5000")
      == CommandResult { stdout: "The whole search found 2,294 cutouts for 1x1x5 and 1x2x3.\n" }
    expect run_command("1x1x5 1x2x3 -n 0").exit_code == 2
  })
}

test "a reader that goes away ends the search" with scenarios {
  with_tool(() => {
    process = start_command("1x1x9 1x3x4")
    process.close_output()
    expect process.wait_for_exit(1m) == 141
  })
}
