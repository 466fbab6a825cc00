// These tests run the real main on a simulated machine.
import server/scenarios { CommandResult, run_command }

fn with_tool(scene: fn()) { scenarios.run(main, autostart: false, scene) }

test "chip prints the built-in chip" with scenarios {
  with_tool(() => {
    expect run_command("chip") == CommandResult { stdout: chip.built_in }
  })
}
