// Runs the real main on a simulated machine, for the tests in command/, which are grouped by
// subject.
import server/scenarios { CommandResult, start_command }

pub const corner = "0 0\n8 800\n255 1047\n"

pub fn with_tool(scene: fn()) {
  scenarios.run(main, autostart: false, files: [("corner", corner)], scene)
}

pub fn refusal(exit_code: u8, message: Str) -> CommandResult {
  CommandResult { exit_code, stderr: "fixtab: {message}\n" }
}

test "a reader that goes away ends the tool with 141" with scenarios {
  with_tool(() => {
    process = start_command("--poly 1 --bits 4 --error 1")
    process.close_output()
    expect process.wait_for_exit(1m) == 141
  })
}
