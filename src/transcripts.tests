// Compares all that the real main prints.
import server/scenarios { CommandResult, run_command }
import ./main

pub fn expect_rehearsal(day: [u8], typed: Str, shown: Str, exit_code: u8) {
  scenarios.run(main.main, autostart: false, files: [("day.json", day)], () => {
    result = run_command("rehearse day.json", input: typed)
    expect result.stdout == shown and result.exit_code == exit_code
  })
}

pub fn expect_plan(day: [u8], shown: Str) {
  scenarios.run(main.main, autostart: false, files: [("day.json", day)], () => {
    expect run_command("plan day.json") == CommandResult { stdout: shown }
  })
}
