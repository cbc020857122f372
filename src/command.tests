// Helpers for the tests that run the real main on a simulated machine.
import server/scenarios { CommandResult, run_command, write_file }
import ./main

pub fn with_tool(scene: fn()) { scenarios.run(main.main, autostart: false, scene) }

// This has to be called inside `with_tool`.
pub fn replay_text(options: Str, text: [u8]) -> CommandResult {
  write_file("incident.txt", text)
  run_command("--script incident.txt {options}")
}

// Replays a script on a machine of its own, and expects exactly this output.
pub fn expect_replay(options: Str, text: Str, output: Str) {
  with_tool(() => {
    expect replay_text(options, text) == CommandResult { exit_code: 0, stdout: output }
  })
}
