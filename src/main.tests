// These tests run the real main on a simulated machine.
import server/scenarios { CommandResult, run_command, write_file }
import ./samples { edited, example_file }
import ./transcripts { with_tool }

test "plan shows the day" with scenarios {
  stdout = """
    Plan at Jan 06 14:00, with 1500 L of water and a spring of 120 L an hour:
    Batch  Tank  Pulp          Wash          Coffee
    -      T1    Jan 06 14:00  Jan 07 06:40  400 kg of Ridge (Caturra)
    -      T2    Jan 06 14:40  Jan 07 07:16  262.5 kg of Ridge + 90 kg of Gate (Caturra)
    -      T3    Jan 06 15:16  Jan 07 07:43  180.25 kg of Creek (Geisha)
    Holding 300 kg of Hollow: not enough drying space.

    """
  with_tool(example_file, () => {
    expect run_command("plan day.json") == CommandResult { stdout }
  })
}

test "a day that can't be read exits with 2" with scenarios {
  with_tool(example_file, () => {
    write_file("bad", `{}`)
    expect run_command("plan x")
      == CommandResult { exit_code: 2, stderr: "wetmill: x: no such file or folder\n" }
    expect run_command("plan bad")
      == CommandResult { exit_code: 2, stderr: "wetmill: bad: \"opens\": is needed\n" }
  })
}

test "limits that leave no time to wash in exit with 2" with scenarios {
  with_tool(edited(example_file.utf8_lossy(), `"20h"`, `"16h30m"`), () => {
    reason = `"limits": ferment_at_most must be more than ferment_at_least plus spare`
    expect run_command("plan day.json")
      == CommandResult { exit_code: 2, stderr: "wetmill: day.json: {reason}\n" }
  })
}

test "the record of a folder that isn't there exits with 2" with scenarios {
  with_tool(example_file, () => {
    expect run_command("record today")
      == CommandResult { exit_code: 2, stderr: "wetmill: today: no day is there\n" }
  })
}

const crew: [u8] = embed "../examples/crew.txt"
const transcript: [u8] = embed "../examples/transcript.txt"

test "the example day, on which the spring runs low" with scenarios {
  with_tool(example_file, () => {
    expect run_command("rehearse day.json", input: crew)
      == CommandResult { stdout: transcript.utf8_lossy() }
  })
}

test "a rehearsal whose input ends early shows the record so far, and exits with 3" with scenarios {
  with_tool(example_file, () => {
    result = run_command("rehearse day.json", input: concat(["at 14:00\nat 99:00\n", [0xff]]))
    expect result.exit_code == 3 and result.stdout.count("Not understood") == 2
    expect result.stdout.contains("Record so far, at Jan 06 14:00\n")
  })
}
