import ../crew { confirm_first_pulping, pulped_at, started, wash_turn, washed_at }
import ../samples { day_with }

test "a lot goes through each task in turn" {
  var worker = Worker.new(day_with([("a", 400_000)]), 0)
  expect worker.step(0)
    == "[Jan 01 00:00] PULP 400 kg of L1 (a) into T1, using 400 L. Then type: pulped 1\n"
  expect worker.step(pulped_at, "pulped 1")
    == "[Jan 01 00:40] Batch 1 was pulped at Jan 01 00:40. Its washing turn: Jan 01 16:40.\n"
  expect worker.step(wash_turn - 1) == ""
  expect worker.step(wash_turn)
    == "[Jan 01 16:40] WASH 400 kg of L1 (a) in T1, using 800 L. Then type: washed 1\n"
  expect worker.step(washed_at, "washed 1").lines() == [
    "[Jan 01 17:10] Batch 1 was washed at Jan 01 17:10.",
    "[Jan 01 17:10] SPREAD 400 kg of L1 (a) on Patio (400 kg). Then type: spread 1",
  ]
  expect not worker.is_finished()
  expect worker.step(washed_at + 10, "spread 1")
    == "[Jan 01 17:20] Batch 1 was spread at Jan 01 17:20.\n"
  expect worker.is_finished()
}

test "the pulper's next task waits for the last one's confirmation" {
  var worker = started([("a", 500_000)])
  expect worker.step(pulped_at) == "" and worker.step(pulped_at + 1) == ""
  expect worker.step(pulped_at + 5, "pulped 1").contains("PULP 100 kg of L1 (a) into T3")
}

test "pulping, washing and spreading can all be open at once, and confirmed in any order" {
  var day = day_with([("a", 100_000), ("b", 100_000), ("c", 100_000)])
  first_turn = 10 + 16 * 60  // Each lot takes ten minutes to pulp.
  day.lots[2].picked = first_turn + 15
  var worker = Worker.new(day, 0)
  _ = worker.step(0) + worker.step(10, "pulped 1") + worker.step(20, "pulped 2")
  _ = worker.step(first_turn) + worker.step(first_turn + 15, "washed 1")
  expect worker.mill.batches.map(batch => batch.open_task()?.work) == [:spread, :wash, :pulp]

  var lines: List<Text> = ["spread 1", "washed 2", "pulped 3"]
  lines.swap(0, each(0..3))
  lines.swap(1, each(1..3))
  for line in lines { expect worker.step(first_turn + 20, line).contains(" was ") }
  expect worker.mill.batches.map(batch => batch.open_task()?.work) == [none, :spread, none]
}

test "nothing is pulped before the mill opens" {
  var worker = Worker.new(Day { ..day_with([("a", 1000)]), opens: 60 }, 0)
  expect worker.step(59) == "" and worker.step(60).contains("PULP")
}

test "a pulping that takes no water goes ahead while a washing leaves the reservoir empty" {
  var day = day_with([("a", 400_000), ("b", 400_000)])
  day.pulper.litres_per_tonne = 0
  day.lots[1].picked = wash_turn + 10
  var worker = Worker.new(day, 0)
  _ = worker.step(0) + confirm_first_pulping(edit worker) + worker.step(wash_turn)

  // The spring brings the second washing's 800 L in time, but not the first one's as well.
  _ = worker.step(wash_turn, "spring 50") + worker.step(wash_turn, "water 0")
  expect worker.step(wash_turn + 10).contains("PULP 400 kg of L2")
}
