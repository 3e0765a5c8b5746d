// These tests run the real main on a simulated machine.
import server/scenarios { CommandResult, run_command }

fn with_tool(steps: fn()) { scenarios.run(main, autostart: false, steps) }

test "prints the factors" with scenarios {
  with_tool(() => {
    expect run_command("12") == CommandResult { stdout: "[3, 2, 2]\n" }
  })
}
