// These tests run the real main on a simulated machine, whose clock starts at 09:00 on March 1.
import io
import sim
import tasks
import server/scenarios {
  CommandResult, HostProcess, becomes_true, main_host, move_clock, power_loss, read_file,
  run_command, set_disk_fault, start_command, wait, write_file,
}
import ./samples { example_file, file_open_until, with_water }
import ./transcripts { with_tool }
import ./units { length }

with scenarios

fn opening_now(file: Str) -> Text {
  file.replace("2027-01-06T14:00:00-05:00", "2027-03-01T14:00:00+05:00")
}

const day_file = opening_now(example_file.utf8_lossy())

fn says(process: HostProcess, text: Str) -> Bool {
  becomes_true(20s, () => process.stdout().contains(text))
}

fn start_day() -> HostProcess {
  process = start_command("run day.json today")
  expect says(process, "Then type: ")
  process
}

test "the worker follows the clock and the crew at once, to the end of the day" {
  with_tool(day_file, () => {
    process = start_day()
    for batch in 1..=3 {
      process.type_text("pulped {batch}\n")
      expect says(process, "Batch {batch} was pulped")
    }

    // Half a line is no reason to miss a washing turn, and it isn't lost meanwhile.
    process.type_text("was")
    move_clock(16h)
    expect says(process, "[Mar 02 06:00] WASH 400 kg of Ridge")
    process.type_text("hed 1\nspread 1\nwashed 2\nspread 2\n")
    expect says(process, "Batch 2 was spread")
    process.type_text("washed 3\nspread 3\n")
    expect process.wait_for_exit(1m) == 0

    move_clock(2h)
    final = run_command("record today")
    expect final.stdout.starts_with("Final record") and process.stdout().ends_with(final.stdout)
    expect run_command("run day.json today") == final
  })
}

test "a reminder comes with nothing typed" {
  with_tool(day_file, () => {
    process = start_day()
    wait(70m)
    expect says(process, `[Mar 01 15:10] Still waiting for "pulped 1"`)
  })
}

test "after a power cut, open tasks are repeated and not issued again" {
  with_tool(day_file, () => {
    first = start_day()
    first.type_text("pulped 1\n")
    expect says(first, "pulped 2")
    power_loss()
    move_clock(21h)

    second = start_day()
    expect second.stdout().starts_with("Still open since Mar 01 14:00: PULP 262.5 kg of Ridge")
    expect second.stdout().count("PULP") == 1
    expect says(second, "OVERLONG: batch 1") and says(second, "WASH 400 kg")
  })
}

test "a washing that was done during a power cut is recorded at its true time" {
  with_tool(day_file, () => {
    expect run_command("run day.json today", input: "pulped 1\n").exit_code == 3
    power_loss()
    move_clock(23h)
    expect run_command("run day.json today", input: "washed 1 06:30\n").exit_code == 3

    shown = run_command("record today").stdout
    expect shown.contains("washed Mar 02 06:30, fermented 16h30m\n")
    expect shown.contains("Overlong fermentation: none")
  })
}

test "the record shows a batch that turned overlong while the worker was stopped" {
  with_tool(day_file, () => {
    expect run_command("run day.json today", input: "pulped 1\n").exit_code == 3
    move_clock(23h)
    expect run_command("record today").stdout.contains("  Batch 1, by 3h00m: 400 kg of Ridge")
  })
}

test "the record is of the present, whether or not a worker runs, and changes nothing" {
  (is_running, minutes) = (each(false, true), each(1, 1200, 1201, 1560, 5000))
  with_tool(day_file, () => {
    // With no water, the batch stays in its tank, and the worker has hardly anything to say.
    lines = "spring 0\nwater 0\npulped 1\n"
    expect run_command("run day.json today", input: lines).exit_code == 3
    if is_running { expect says(start_command("run day.json today"), "Plan at") }
    saved = read_file("today/state.json")
    move_clock(1m * minutes)

    shown = run_command("record today").stdout
    expect shown.contains("still in the tank, fermented {length(minutes)}")
    expect shown.contains("Overlong fermentation: none") == (minutes <= 1200)
    if minutes > 1200 {
      expect shown.contains("  Batch 1, by {length(minutes - 1200)}: ")
    }

    if not is_running { expect read_file("today/state.json") == saved }
  })
}

test "the record gives a reason for each lot whose limit passed while the worker was stopped" {
  with_tool(day_file, () => {
    expect run_command("run day.json today").exit_code == 3
    move_clock(7h)
    shown = run_command("record today").stdout
    expect shown.count(" not pulped: ") == 4 and shown.count(" in batch ") == 1
  })
}

// Cuts the power as soon as the worker has said `text`, and returns what a new one then shows.
fn shown_after_power_cut(process: HostProcess, text: Str) -> Text {
  expect says(process, text)
  power_loss()
  run_command("run day.json today").stdout + run_command("record today").stdout
}

test "every kind of report outlasts a power cut that comes just after it's acknowledged" {
  (line, answer, trace) = each(
    ("pulped 3", "Batch 3 was pulped", "pulped Mar 02 06:00, still in the tank"),
    ("washed 2", "Batch 2 was washed", "Still open since Mar 02 06:00: SPREAD 262.5 kg"),
    ("spread 1", "Batch 1 was spread", "batch spread Mar 02 06:00 on Patio (400 kg)"),
    ("water 1999", "The reservoir has 1999 L", "with 1999 L of water"),
    ("spring 121", "The spring gives 121 L", "a spring of 121 L"),
    ("lot New, a, 5, 05:00", "Added 5 kg", "a, picked Mar 02 05:00\n  added Mar 02 06:00\n"),
    ("weigh Ridge 700", "Ridge weighs 700 kg", "Ridge: 700 kg of Caturra"),
    (
      "variety Creek, a",
      "Creek is a",
      "of a, picked Mar 01 12:00\n  corrected Mar 02 06:00, was G",
    ),
  )
  with_tool(day_file, () => {
    expect run_command("run day.json today", input: "pulped 1\npulped 2\n").exit_code == 3
    move_clock(16h)
    process = start_day()
    process.type_text("washed 1\n")
    expect says(process, "Then type: washed 2")

    process.type_text("{line}\n")
    expect shown_after_power_cut(process, answer).contains(trace)
  })
}

test "a withdrawal or a restoring outlasts a power cut that comes just after it's acknowledged" {
  (lines, answer, trace) = each(
    ("withdraw Gate\n", "Withdrew", "  90 kg not pulped: withdrawn"),
    ("withdraw Gate\nrestore Gate\n", "Restored", "  90 kg not pulped yet"),
  )
  with_tool(day_file, () => {
    process = start_day()
    process.type_text(lines)
    expect shown_after_power_cut(process, answer).contains(trace)
  })
}

test "a task that the clock brings outlasts a power cut" {
  with_tool(day_file, () => {
    process = start_day()
    process.type_text("pulped 1\n")
    expect says(process, "Batch 1 was pulped")
    move_clock(16h)
    expect shown_after_power_cut(process, "Then type: washed 1")
      .starts_with("Still open since Mar 02 06:00: WASH 400 kg of Ridge")
  })
}

test "whatever fails, all that the crew was told has been saved" {
  with_tool(day_file, () => {
    var told = ""
    simulate(() => {
      told = run_command("run day.json today", input: "pulped 1\npulped 2\nspring 121\n").stdout
    })

    power_loss()

    saved = run_command("record today").stdout
    for batch in 1..=3 {
      if told.contains("Then type: pulped {batch}") { expect saved.contains("in batch {batch},") }
    }

    expect saved.count("still in the tank") >= told.count("was pulped")
    restarted = run_command("run day.json today")
    expect restarted.exit_code == 3
    if told.contains("The spring gives 121 L") {
      expect restarted.stdout.contains("spring of 121 L")
    }
  })
}

test "a confirmation that can't be saved isn't acknowledged" {
  with_tool(day_file, () => {
    process = start_day()
    set_disk_fault(:full)
    process.type_text("pulped 1\n")
    expect process.wait_for_exit(1m) == 1 and not process.stdout().contains("was pulped")
  })
}

test "of two workers started at once one runs, and the record can be read beside it" {
  with_tool(day_file, () => simulate(only: [], () => {
    both = tasks.map_index(2, _ => start_command("run day.json today"))
    expect becomes_true(20s, () => both.any(process => process.stdout().contains("PULP")))
    expect becomes_true(20s, () => both.count(process => process.exit_code() == 2) == 1)
    expect both.any(process => process.stderr().contains("another wetmill is using that folder"))

    (_, read) = tasks.all(
      () => for process in both {
        if process.exit_code() is none { process.type_text("pulped 1\n") }
      },
      () => run_command("record today"),
    )
    expect read.exit_code == 0 and read.stdout.contains("400 kg in batch 1")
  }))
}

test "a worker whose folder is renamed doesn't save over the day that takes its name" {
  with_tool(day_file, () => {
    write_file("other.json", day_file.replace("Ridge", "Upper"))
    first = start_day()
    main_host().run_function(() => io.rename("today", "yesterday"))
    second = start_command("run other.json today")
    second.type_text("variety Gate, Bourbon\n")
    expect says(second, "Gate is Bourbon")

    first.type_text("pulped 1\n")
    expect says(first, "Batch 1 was pulped")
    power_loss()
    expect run_command("record today").stdout.contains("Gate: 90 kg of Bourbon")
    expect run_command("record yesterday").stdout.contains("still in the tank")
  })
}

type Swap = for_new_day | for_copy | for_copy_and_removed

// Moves today/ to moved/, and runs a second worker under the old name. Returns what that one saved.
fn swap_folder(swap: Swap) -> Text? {
  main_host().run_function(() => {
    io.rename("today", "moved")
    if swap is not :for_new_day {
      io.make_folders("today")
      io.copy_file("moved/state.json", "today/state.json")
    }

    if swap is :for_copy_and_removed { io.remove_tree("moved") }
  })

  file = if swap is :for_new_day { "other.json" } else { "day.json" }
  expect run_command("run {file} today", input: "variety Creek, Java\n").stdout
    .contains("Creek is Java")
  read_file("today/state.json")
}

test "whenever a worker's folder is swapped for another, neither loses what it acknowledged" {
  (swap, operation) = (each(Swap.all), each(1..=60))
  with_tool(day_file, () => {
    write_file("other.json", day_file.replace("Ridge", "Upper"))
    expect run_command("run day.json today").exit_code == 3
    (first, swapped) = sim.pause_at_file_operation(
      operation,
      1m,
      () => run_command("run day.json today", input: "weigh Gate 80\n"),
      _ => swap_folder(swap),
    )

    if operation == 60 { expect swapped is none }  // So no operation was left out.
    saved_by_second = swapped else return
    power_loss()
    today = run_command("record today").stdout
    expect today.contains("Creek: 180.25 kg of Java")

    // A worker that had yet to open its folder starts on the new one, or is refused it.
    if first.stdout.contains("Creek (Java)") {
      expect today.contains("Gate: 80 kg")
      return
    }

    expect read_file("today/state.json") == saved_by_second
    if first.stdout == "" and first.exit_code == 2 { return }
    if swap is :for_copy_and_removed {
      expect first.exit_code == 1 or first.stdout.contains("Gate weighs 80 kg")
      if first.stdout.contains("Gate weighs 80 kg") { expect today.contains("Gate: 80 kg") }
    } else {
      expect first.exit_code == 3 and run_command("record moved").stdout.contains("Gate: 80 kg")
    }
  })
}

test "a clock that's behind is pointed out" {
  with_tool(day_file, () => {
    expect run_command("run day.json today").exit_code == 3
    move_clock(-2h)
    expect says(start_day(), "The clock is behind. Time stands at Mar 01 14:00")
  })
}

test "a day that's first started after every limit for pulping is saved, and says why" {
  with_tool(day_file, () => {
    move_clock(each(7h, 24h))  // The last lot's limit is 7 hours after the opening.
    first = run_command("run day.json today")
    expect first.exit_code == 0 and first.stdout.contains("Final record")
    expect first.stdout.count("not pulped: past the limit for pulping") == 4

    power_loss()
    final = run_command("record today")
    expect final.stdout.starts_with("Final record") and first.stdout.ends_with(final.stdout)
    expect run_command("run day.json today") == final
  })
}

test "a day whose limits pass while the worker is stopped keeps the reasons that it gave" {
  with_tool(day_file, () => {
    write_file("day.json", with_water(day_file, litres: 0, spring: 0))
    expect run_command("run day.json today").exit_code == 3
    move_clock(24h)
    second = run_command("run day.json today")
    expect second.exit_code == 0 and second.stdout.count("not pulped: not enough water") == 4
  })
}

test "a folder with another day, a damaged one or none is refused, and left as it is" {
  with_tool(day_file, () => {
    expect run_command("record today")
      == CommandResult { exit_code: 2, stderr: "wetmill: today: no day is there\n" }
    expect run_command("run day.json today").exit_code == 3

    write_file("other.json", day_file.replace("90000", "90001"))
    expect run_command("run other.json today") == CommandResult {
      exit_code: 2,
      stderr: "wetmill: that folder was started with a different day file\n",
    }

    write_file("today/state.json", "[]")
    expect run_command("run day.json today").stderr.contains("the saved day is damaged")
    expect read_file("today/state.json") == "[]"
  })
}

test "a saved day that can't be read isn't taken for a missing one" {
  with_tool(day_file, () => {
    write_file("today/state.json/x", "")
    result = run_command(each("record today", "run day.json today"))
    expect result.exit_code == 1 and result.stdout == "" and result.stderr.contains("state.json")
  })
}

test "a saved day whose weights don't add up is refused" {
  with_tool(day_file, () => {
    expect run_command("run day.json today").exit_code == 3
    saved = read_file("today/state.json") else panic("it was saved")
    write_file("today/state.json", saved.replace("262500", "262501"))
    expect run_command("record today").stderr.contains("the saved day is damaged")
  })
}

test "a saved day whose ledger can't be followed is refused" {
  (from, to) = each(
    (`"opened":30064860`, `"opened":30064861`),
    (`"at":30064860`, `"at":30064859`),
    (`"at":30064860`, `"at":30064861`),
    (`"reading":1999`, `"reading":2001`),
  )
  with_tool(day_file, () => {
    expect run_command("run day.json today", input: "water 1999\n").exit_code == 3
    saved = read_file("today/state.json") else panic("it was saved")
    expect saved.contains(from)
    write_file("today/state.json", saved.replace(from, to))
    result = run_command("run day.json today", input: "pulped 1\n")
    expect result.exit_code == 1 and result.stderr.contains("the saved day is damaged")
  })
}

test "a day that ends at open_until is saved as it ended" {
  with_tool(day_file, () => {
    write_file("day.json", opening_now(file_open_until("14:30")))
    process = start_command("run day.json today")
    wait(29m)
    expect process.exit_code() is none and process.wait_for_exit(2m) == 0

    power_loss()
    move_clock(each(2h, -2h))
    stdout = "Final record, at Mar 01 14:30\nOverlong fermentation: none\n"
    expect process.stdout().ends_with(stdout)
    expect run_command(each("record today", "run day.json today")) == CommandResult { stdout }
  })
}

test "a day whose lots have changed carries on from its original file, and from no other" {
  (line, from, to) = each(
    (
      "lot New, a, 5, 13:00",
      `"13:00" }`,
      `"13:00" }, { "name": "New", "variety": "a", "grams": 5000, "picked": "13:00" }`,
    ),
    ("weigh Gate 80\nweigh Gate 70", "90000", "70000"),
    ("variety Creek, Java\nvariety Creek, Typica", "Geisha", "Typica"),
    ("withdraw Gate", "Gate", "gate"),
    ("plan", `"lots"`, `"open_until": "18:00", "lots"`),
  )
  with_tool(day_file, () => {
    expect run_command("run day.json today", input: "{line}\n").exit_code == 3
    write_file("other.json", day_file.replace(from, to))
    expect run_command("run other.json today").stderr.contains("a different day file")
    expect run_command("run day.json today").exit_code == 3
  })
}

// What the program saved after "pulped 1", before lots could be added, weighed or withdrawn.
const older_state = `{"mill":{"day":{"opens":30064860,"utc_offset":300,"limits":{"pulp_within":480,`
  + `"ferment_at_least":960,"ferment_at_most":1200,"spare":30},"water":{"reservoir_litres":2000,`
  + `"litres":1500,"spring_litres_per_hour":120},"pulper":{"grams_per_hour":600000,`
  + `"litres_per_tonne":1000},"washer":{"grams_per_hour":800000,"litres_per_tonne":2000},`
  + `"tanks":[{"name":"T1","grams":400000},{"name":"T2","grams":400000},{"name":"T3",`
  + `"grams":250000}],"beds":[{"name":"Patio","grams":600000},{"name":"Roof","grams":450000}],`
  + `"lots":[{"name":"Ridge","variety":"Caturra","grams":662500,"picked":30064680},`
  + `{"name":"Creek","variety":"Geisha","grams":180250,"picked":30064740},{"name":"Gate",`
  + `"variety":"Caturra","grams":90000,"picked":30064770},{"name":"Hollow","variety":"Bourbon",`
  + `"grams":300000,"picked":30064800}]},"now":30064860,"reservoir":{"capacity":2000,`
  + `"drops":66000,"spring":120},"unpulped":[0,180250,0,300000],"batches":[{"load":{"tank":0,`
  + `"portions":[{"lot":0,"grams":400000}]},"stage":{"fermenting":30064860}},{"load":{"tank":1,`
  + `"portions":[{"lot":0,"grams":262500},{"lot":2,"grams":90000}]},`
  + `"stage":{"pulping":30064860}}],"ledger":{"opened":30064860,"opening":{"capacity":2000,`
  + `"drops":90000,"spring":120},"entries":[{"at":30064860,"change":{"drawn":400}}]}},`
  + `"held":[null,null,null,{"why":"drying_space","is_final":false}]}`

test "a folder that an older program saved carries on, and its lots can be changed" {
  with_tool(day_file, () => {
    write_file("today/state.json", older_state)
    typed = "weigh Creek 170\nwithdraw Hollow\nlot New, geisha, 5, 13:00\n"
    first = run_command("run day.json today", input: typed)
    expect first.stdout.starts_with("Still open since Mar 01 14:00: PULP 262.5 kg of Ridge")
    expect run_command("run day.json today", input: "pulped 2\n").stdout
      .contains("PULP 170 kg of Creek + 5 kg of New (Geisha)")
    expect run_command("record today").stdout.contains("  300 kg not pulped: withdrawn")
  })
}

test "a folder that an older program saved takes corrections, and keeps its shared tank unmixed" {
  with_tool(day_file, () => {
    write_file("today/state.json", older_state)
    first = run_command("run day.json today", input: "variety Gate, Java\nvariety Creek, Java\n")
    expect first.stdout.contains("Refused: that would put two varieties in one tank.")
    expect run_command("run day.json today", input: "pulped 2\n").stdout
      .contains("PULP 180.25 kg of Creek (Java)")
  })
}

test "an open task is repeated with its lot's corrected variety" {
  with_tool(day_file, () => {
    process = start_day()
    process.type_text("variety Ridge, Typica\n")
    expect shown_after_power_cut(process, "Ridge is Typica")
      .starts_with("Still open since Mar 01 14:00: PULP 400 kg of Ridge (Typica) into T1")
  })
}

test "whatever fails, each change to a lot that was acknowledged has been saved" {
  with_tool(day_file, () => {
    var told = ""
    typed = "withdraw Creek\nlot New, a, 5, 13:00\nweigh New 6\nwithdraw Gate\nrestore Creek\n"
      + "variety Hollow, Typica\n"
    simulate(() => {
      told = run_command("run day.json today", input: typed).stdout
    })

    power_loss()

    saved = run_command("record today").stdout
    for (answer, trace) in [
      ("Added 5 kg", "  added Mar 01"),
      ("New weighs 6 kg", "New: 6 kg"),
      ("Withdrew 90 kg", "  90 kg not pulped: withdrawn"),
      ("Restored 180.25 kg", "  180.25 kg not pulped yet"),
      ("Hollow is Typica", "Hollow: 300 kg of Typica"),
    ] {
      if told.contains(answer) { expect saved.contains(trace) }
    }

    expect run_command("run day.json today").exit_code == 3
  })
}
