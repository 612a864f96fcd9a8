// These tests run the real main on a simulated machine.
import server/scenarios { CommandResult, run_command }

fn with_tool(scene: fn()) { scenarios.run(main, autostart: false, scene) }

fn refusal(message: Str) -> CommandResult {
  CommandResult { exit_code: 2, stderr: "onenet: {message}\n" }
}

test "boxes that can't share a cutout are refused" with scenarios {
  with_tool(() => {
    expect run_command("1x1x5 4x2x1")
      == refusal("the surface areas differ: 1x1x5 has 22 squares and 1x2x4 has 28")
    expect run_command("1x2x3 3x2x1") == refusal("both boxes are 1x2x3: give two different ones")
    expect run_command("1x1x5 1x2")
      == refusal("\"1x2\" isn't a box: give three whole sides above 0, as in 1x2x3")
    expect run_command("1x1x257 1x2x171")
      == refusal("1x1x257 is too large: a box can have at most 1024 squares")
    expect run_command("1x1x5000 1x2x3")
      == refusal("1x1x5000 is too large: a box can have at most 1024 squares")
    expect run_command("1x1x5").exit_code == 2
  })
}
