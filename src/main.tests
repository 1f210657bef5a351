// These tests run the real main on a simulated machine.
import server/scenarios { CommandResult, run_command }

fn with_tool(scene: fn()) { scenarios.run(main, autostart: false, scene) }

test "a log that can't be read exits with 2, and prints no report" with scenarios {
  with_tool(() => {
    expect run_command("x")
      == CommandResult { exit_code: 2, stderr: "plusminus: \"x\": no such file or folder\n" }
    expect run_command("-", input: "period,team\n") == CommandResult {
      exit_code: 2,
      stderr: "plusminus: line 1: the header has no 'clock' column\n",
    }
  })
}
