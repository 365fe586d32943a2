// These tests run the real main on a simulated machine.
import server/scenarios { CommandResult, run_command }
import ./samples { example_file }

fn with_tool(scene: fn()) {
  scenarios.run(main, autostart: false, files: [("day.json", example_file), ("bad", `{}`)], scene)
}

test "plan shows the day" with scenarios {
  with_tool(() => {
    expect run_command("plan day.json").stdout.contains("Ridge: 662.5 kg")
  })
}

test "a day that can't be read exits with 2" with scenarios {
  with_tool(() => {
    expect run_command("plan x")
      == CommandResult { exit_code: 2, stderr: "wetmill: x: no such file or folder\n" }
    expect run_command("plan bad")
      == CommandResult { exit_code: 2, stderr: "wetmill: bad: \"opens\": is needed\n" }
  })
}
