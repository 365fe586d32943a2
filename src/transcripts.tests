// Runs the real main on a simulated machine, and compares all that it prints.
import server/scenarios { CommandResult, run_command }
import ./main

// Plays a scene on a machine that has the tool, and this day in day.json.
pub fn with_tool(day: [u8], scene: fn()) {
  scenarios.run(main.main, autostart: false, files: [("day.json", day)], scene)
}

pub fn expect_rehearsal(day: [u8], typed: Str, shown: Str, exit_code: u8) {
  with_tool(day, () => {
    result = run_command("rehearse day.json", input: typed)
    expect result.stdout == shown and result.exit_code == exit_code
  })
}

pub fn expect_plan(day: [u8], shown: Str) {
  with_tool(day, () => {
    expect run_command("plan day.json") == CommandResult { stdout: shown }
  })
}
