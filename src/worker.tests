import json
import zone
import ./crew {
  confirm_first_pulping, first_pulped, longest_ends_at, pulped_at, pulping_limit, started,
  wash_turn, washed_at, washing_first_of_two, washing_one,
}
import ./day { UtcOffset }
import ./mill { Batch }
import ./samples { day_with, example_day }
import ./units { minutes_per_day }

test "a lot goes through each task in turn" {
  var worker = Worker.new(day_with([("a", 400_000)]), 0)
  expect worker.step(0)
    == "[Jan 01 00:00] PULP 400 kg of L1 (a) into T1, using 400 L. Then type: pulped 1\n"
  expect worker.step(pulped_at, "pulped 1")
    == "[Jan 01 00:40] Batch 1 was pulped at Jan 01 00:40. Its washing turn: Jan 01 16:40.\n"
  expect worker.step(wash_turn - 1) == ""
  expect worker.step(wash_turn)
    == "[Jan 01 16:40] WASH 400 kg of L1 (a) in T1, using 800 L. Then type: washed 1\n"
  expect worker.step(washed_at, "washed 1").lines() == [
    "[Jan 01 17:10] Batch 1 was washed at Jan 01 17:10.",
    "[Jan 01 17:10] SPREAD 400 kg of L1 (a) on Patio (400 kg). Then type: spread 1",
  ]
  expect not worker.is_finished()
  expect worker.step(washed_at + 10, "spread 1")
    == "[Jan 01 17:20] Batch 1 was spread at Jan 01 17:20.\n"
  expect worker.is_finished()
}

test "the pulper's next task waits for the last one's confirmation" {
  var worker = started([("a", 500_000)])
  expect worker.step(pulped_at) == "" and worker.step(pulped_at + 1) == ""
  expect worker.step(pulped_at + 5, "pulped 1").contains("PULP 100 kg of L1 (a) into T3")
}

test "pulping, washing and spreading can all be open at once, and confirmed in any order" {
  var day = day_with([("a", 100_000), ("b", 100_000), ("c", 100_000)])
  first_turn = 10 + 16 * 60  // Each lot takes ten minutes to pulp.
  day.lots[2].picked = first_turn + 15
  var worker = Worker.new(day, 0)
  _ = worker.step(0) + worker.step(10, "pulped 1") + worker.step(20, "pulped 2")
  _ = worker.step(first_turn) + worker.step(first_turn + 15, "washed 1")
  expect worker.mill.batches.map(batch => batch.open_task()?.work) == [:spread, :wash, :pulp]

  var lines: List<Text> = ["spread 1", "washed 2", "pulped 3"]
  lines.swap(0, each(0..3))
  lines.swap(1, each(1..3))
  for line in lines { expect worker.step(first_turn + 20, line).contains(" was ") }
  expect worker.mill.batches.map(batch => batch.open_task()?.work) == [none, :spread, none]
}

test "a confirmation can give an earlier time, and fermentation counts from then" {
  var worker = started([("a", 400_000)])
  expect worker.step(100, "pulped 1 01:41").contains("Refused: that's before the task was issued.")
  expect worker.step(100, "pulped 1 00:30").contains("Its washing turn: Jan 01 16:30.")
}

test "a pulping that's confirmed over a day late isn't taken to have been done today" {
  var worker = started([("a", 400_000)])
  (before, late) = (copy worker.mill.batches, minutes_per_day + 60)
  expect worker.step(late, "pulped 1 00:40").contains("Refused: that task is a day old or more")
  expect worker.step(late, "pulped 1 1970-01-02 01:01").contains("Refused: that time hasn't come")
  expect worker.step(late, "pulped 1 1969-12-31 23:59").contains("Refused: that's before the task")
  expect worker.step(late, "washed 1 00:40").contains("Refused: that batch has no such task open")
  expect worker.mill.batches == before
  expect worker.step(late, "pulped 1 1970-01-01 00:40")
    .contains("was pulped at Jan 01 00:40. Its washing turn: Jan 02 01:00, overlong by 4h50m.")
}

test "a time needs its date from the minute that its task is a day old" {
  var worker = started([("a", 400_000)])
  (now, answer) =
    each((minutes_per_day - 1, "was pulped at Jan 01 00:00"), (minutes_per_day, "Refused"))
  expect worker.step(now, "pulped 1 00:00").contains(answer)
}

// Returns a worker whose one batch has just been given this task.
fn awaiting(work: Work, utc_offset: UtcOffset) -> Worker {
  var worker = Worker.new(Day { ..day_with([("a", 400_000)]), utc_offset }, 0)
  _ = worker.step(0)
  if work is not :pulp {
    _ = confirm_first_pulping(edit worker) + worker.step(wash_turn)
  }

  if work is :spread { _ = worker.step(washed_at, "washed 1") }
  worker
}

type Wait = Int where 0 <= it <= 3000

test "a typed time is recorded as the minute that it meant, and after a day's wait it needs its date" (
  work: Work,
  utc_offset: UtcOffset,
  until_done: Wait,
  until_typed: Wait,
) {
  var worker = awaiting(work, utc_offset)
  done = worker.mill.now + until_done
  var punctual = copy worker.mill
  punctual.advance_to(done)
  punctual.confirm(0, work, done)

  (now, shown) = (done + until_typed, Moment.from_seconds((done + utc_offset) * 60))
  if worker.step(now, "{work.confirmation} 1 {zone.format("%H:%M", shown)}").contains("Refused") {
    expect until_done + until_typed >= minutes_per_day
    expect worker.mill.batches == awaiting(work, utc_offset).mill.batches
    _ = worker.step(now, "{work.confirmation} 1 {zone.format("%Y-%m-%d %H:%M", shown)}")
  }

  expect confirmed_times(worker.mill.batches[0]) == confirmed_times(punctual.batches[0])
}

// The shortest fermentation ends at the batch's turn, but the worker is stopped until later.
test "however late a washing is ordered, its true time can be recorded, and no shorter one" (
  until_ordered: Wait,
  until_typed: Wait,
  before_typed: Wait,
) {
  var worker = first_pulped([("a", 400_000)])
  (ordered, now) = (wash_turn + until_ordered, wash_turn + until_ordered + until_typed)
  expect worker.step(ordered).contains("WASH")

  done = now - before_typed
  shown = Moment.from_seconds(done * 60)
  said = worker.step(now, "washed 1 {zone.format("%Y-%m-%d %H:%M", shown)}")
  if done < wash_turn {
    expect said.contains("Refused: that's before its shortest fermentation was over.")
    expect worker.mill.batches[0].stage == :washing(pulped_at, ordered)
  } else {
    expect worker.mill.batches[0].stage == :spreading(pulped_at, done)
    expect worker.mill.reservoir.litres() == min(2000 - 800 + 2 * before_typed, 2000)
  }
}

test "a time before a washing's order needs its date once the shortest fermentation is a day past" {
  var worker = first_pulped([("a", 400_000)])
  ordered = minutes_per_day + 16 * 60  // It's ready at 16:40, and ordered at 16:00 the next day.
  day_past = wash_turn + minutes_per_day
  _ = worker.step(ordered)
  (now, typed, answer) = each(
    (day_past - 1, "15:59", "was washed at Jan 02 15:59"),
    (day_past - 1, "16:40", "was washed at Jan 01 16:40"),
    (day_past, "15:59", "put the date first"),
    (day_past, "16:41", "put the date first"),
    (day_past, "16:00", "was washed at Jan 02 16:00"),
    (day_past, "1970-01-01 16:40", "was washed at Jan 01 16:40"),
    (day_past, "1970-01-02 16:41", "that time hasn't come yet"),
    (ordered + minutes_per_day, "16:00", "put the date first"),
  )
  expect worker.step(now, "washed 1 {typed}").contains(answer)
}

fn confirmed_times(batch: Batch) -> List<Minute> {
  match batch.stage {
    :pulping(_) => []
    :fermenting(pulped) | :washing(pulped, _) => [pulped]
    :spreading(pulped, washed) => [pulped, washed]
    :drying(pulped, washed, spread) => [pulped, washed, spread]
  }
}

test "a reading that was taken after a task ended doesn't lose that task's water again" {
  var worker = washing_first_of_two()
  _ = worker.step(washed_at + 20, "water 800")
  expect worker.step(washed_at + 20, "washed 1 17:10").contains("WASH 400 kg of L2")
  expect worker.mill.reservoir.litres() == 800
}

test "the spring has been refilling the reservoir since a task ended, however late it's confirmed" {
  var worker = washing_one()
  _ = worker.step(washed_at + 300, "washed 1 17:10")
  expect worker.mill.reservoir.litres() == 2000 - 800 + 5 * 120
}

test "a reading from a task's last minute includes its water, unless it follows the confirmation" {
  var worker = started([("a", 400_000)])
  (first, second, litres) =
    each(("water 900", "pulped 1 00:40", 500), ("pulped 1 00:40", "water 900", 900))
  _ = worker.step(pulped_at, first) + worker.step(pulped_at, second)
  expect worker.mill.reservoir.litres() == litres
}

test "a day that was saved with no ledger carries on, and its open task's water is taken out" {
  var worker = started([("a", 400_000)])
  _ = worker.step(60, "water 900")
  (before, some(_)) = json.encode(worker).cut_text(`,"ledger":`) else panic("it has a ledger")
  worker = json.decode<Worker>(before + `},"held":[null]}`)
  _ = worker.step(90, "pulped 1 00:40")
  expect worker.mill.reservoir.litres() == 900 + 60 - 400
}

test "a wrong line is answered, and changes nothing" {
  var worker = started([("a", 400_000)])
  before = copy worker
  expect worker.step(0, "pulped 2").contains("Refused: there's no such batch.")
  expect worker.step(0, "washed 1").contains("Refused: that batch has no such task open.")
  expect worker.step(0, "water 2001").contains("Refused: that's more than the reservoir holds.")
  expect worker.step(0, "hello").contains("Not understood.") and worker.step(0, " ") == ""
  expect worker == before
}

test "a time that no task can have is refused for that, even if there's no such task" {
  var worker = started([("a", 400_000)])
  (line, reason) = each(
    ("pulped 9 1970-01-01 00:01", "that time hasn't come yet"),
    ("washed 1 1970-01-01 00:01", "that time hasn't come yet"),
    ("spread 9 1969-12-31 23:59", "that's before the task was issued"),
    ("washed 1 1969-12-31 23:59", "that's before its shortest fermentation was over"),
  )
  expect worker.answer(line) == ["Refused: {reason}."]
}

test "nothing is pulped before the mill opens" {
  var worker = Worker.new(Day { ..day_with([("a", 1000)]), opens: 60 }, 0)
  expect worker.step(59) == "" and worker.step(60).contains("PULP")
}

test "washing turns are revised when the spring runs low, and again when it recovers" {
  var worker = first_pulped([("a", 400_000), ("b", 200_000)])
  _ = worker.step(60, "pulped 2")
  expect worker.step(60, "water 400").lines() == ["[Jan 01 01:00] The reservoir has 400 L."]
  expect worker.step(60, "spring 0").lines()[1..] == [
    "[Jan 01 01:00] Revised washing turn for batch 1: no water in sight (was Jan 01 16:40).",
    "[Jan 01 01:00] Revised washing turn for batch 2: Jan 01 17:00 (was Jan 01 17:10).",
  ]
  expect worker.step(wash_turn) == ""
  expect worker.step(wash_turn + 20).contains("WASH 200 kg of L2")
  _ = worker.step(wash_turn + 35, "washed 2")
  expect worker.step(wash_turn + 35, "spring 240")
    .contains("batch 1: Jan 01 20:35, overlong by 25m (was no water in sight).")
}

test "a confirmation that gets another batch out of trouble says so" {
  var worker = washing_first_of_two()
  _ = worker.step(wash_turn + 20, "spring 210")

  // The first washing ends ten minutes early, so the spring begins to refill the reservoir sooner.
  expect worker.step(wash_turn + 20, "water 0").contains("batch 2: Jan 01 20:59, overlong by 9m")
  expect worker.step(wash_turn + 20, "washed 1")
    .contains("batch 2: Jan 01 20:49 (was Jan 01 20:59, overlong")
}

fn revisions(said: Str) -> List<Text> {
  said.lines()
    .filter_map(line => line.cut_text("Revised washing turn for ").1.map(rest => "{rest}"))
}

test "a turn that slips by the minute is told each hour, and as it turns overlong" {
  var worker = washing_first_of_two(), told = List<(Int, Text)>()
  typed = each("", "plan", "hello")
  for minute in wash_turn + 1..=wash_turn + 300 {
    for line in revisions(worker.step(minute, typed)) { told.push((minute, line)) }
  }

  expect told == [
    (wash_turn + 99, "batch 2: Jan 01 18:20 (was Jan 01 17:20)."),
    (wash_turn + 159, "batch 2: Jan 01 19:20 (was Jan 01 18:20)."),
    (wash_turn + 219, "batch 2: Jan 01 20:20 (was Jan 01 19:20)."),
    (wash_turn + 250, "batch 2: Jan 01 20:51, overlong by 1m (was Jan 01 20:20)."),
  ]
}

test "a revision for news of the water counts as telling, and gives the turn from just before it" {
  var worker = washing_first_of_two()
  expect revisions(worker.step(wash_turn + 70)) == []
  expect revisions(worker.step(wash_turn + 70, "water 1580"))
    == ["batch 2: Jan 01 18:00 (was Jan 01 17:51)."]
  expect revisions(worker.step(wash_turn + 138)) == []
  expect revisions(worker.step(wash_turn + 139)) == ["batch 2: Jan 01 19:00 (was Jan 01 18:00)."]
}

test "the plan that's shown at a start counts as telling, even in a day saved with no turns" {
  saved = json.encode(washing_first_of_two())
  (older, some(_)) = saved.cut_text(`,"told":`) else panic("it has turns")
  var worker = json.decode<Worker>(each(saved, older + `}`))
  shown = worker.begin(wash_turn + 130)
  expect shown.contains("  Jan 01 18:51  ")
  expect revisions(shown + worker.step(wash_turn + 189)) == []
  expect revisions(worker.step(wash_turn + 190)) == ["batch 2: Jan 01 19:51 (was Jan 01 18:51)."]
}

test "a pulping that takes no water goes ahead while a washing leaves the reservoir empty" {
  var day = day_with([("a", 400_000), ("b", 400_000)])
  day.pulper.litres_per_tonne = 0
  day.lots[1].picked = wash_turn + 10
  var worker = Worker.new(day, 0)
  _ = worker.step(0) + confirm_first_pulping(edit worker) + worker.step(wash_turn)

  // The spring brings the second washing's 800 L in time, but not the first one's as well.
  _ = worker.step(wash_turn, "spring 50") + worker.step(wash_turn, "water 0")
  expect worker.step(wash_turn + 10).contains("PULP 400 kg of L2")
}

test "a batch's turn isn't followed until its pulping is confirmed" {
  var worker = started([("a", 400_000)])
  expect revisions(worker.step(400)) == []
}

test "the rest of a divided lot is held when the water fails, and pulped when it's back" {
  var worker = started([("a", 500_000)])
  _ = worker.step(0, "spring 0")
  expect worker.step(10, "water 1499").contains("Holding 100 kg of L1: not enough water.")
  expect not confirm_first_pulping(edit worker).contains("PULP")
  expect worker.step(pulped_at + 10) == ""
  expect worker.step(60, "water 1100").lines()[1..] == [
    "[Jan 01 01:00] L1 is back in the plan.",
    "[Jan 01 01:00] PULP 100 kg of L1 (a) into T3, using 100 L. Then type: pulped 2",
  ]
}

test "a held lot is left once its limit has passed, with the reason that it was held" {
  var worker = Worker.new(day_with([("a", 2_000_000)]), 0)
  expect worker.step(0) == "[Jan 01 00:00] Holding 2000 kg of L1: not enough drying space.\n"
  expect worker.step(pulping_limit - 1) == "" and not worker.is_finished()
  expect worker.step(pulping_limit)
    == "[Jan 01 08:00] Leaving 2000 kg of L1: not enough drying space.\n"
  expect worker.is_finished()
}

test "an overdue task gets a reminder every half hour, and just one after a long gap" {
  var worker = started([("a", 400_000)])
  expect worker.step(pulped_at + 29) == ""
  expect worker.step(pulped_at + 30) == "[Jan 01 01:10] Still waiting for \"pulped 1\", 1h10m on.\n"
  expect worker.step(pulped_at + 59) == "" and worker.step(pulped_at + 60).contains("Still waiting")
  expect worker.step(400).lines().size == 1
}

test "washing and spreading get reminders too, and a batch can turn overlong as it's washed" {
  var worker = washing_one()
  expect worker.step(washed_at + 29) == ""
  expect worker.step(washed_at + 30).contains(`Still waiting for "washed 1"`)
  expect worker.step(longest_ends_at + 1).contains("OVERLONG: batch 1")
  _ = worker.step(longest_ends_at + 10, "washed 1")
  expect worker.step(longest_ends_at + 39) == ""
  expect worker.step(longest_ends_at + 40).contains(`Still waiting for "spread 1"`)
}

test "the crew is warned once, in the first minute that a fermentation is overlong" {
  var worker = first_pulped([("a", 400_000)])
  _ = worker.step(pulped_at, "spring 0") + worker.step(pulped_at, "water 0")
  expect worker.step(longest_ends_at) == ""
  expect worker.step(longest_ends_at + 1)
    == "[Jan 01 20:41] OVERLONG: batch 1 has fermented for more than 20h00m.\n"
  expect worker.step(longest_ends_at + 1) == "" and worker.step(longest_ends_at + 2) == ""
}

test "a day with nothing to do stays open until its time, and no longer" {
  var worker = Worker.new(Day { ..day_with([]), open_until: 240 }, 0)
  expect worker.step(239) == "" and not worker.is_finished()
  expect worker.step(240) == "" and worker.is_finished()
  expect Worker.new(day_with([]), 0).is_finished()
}

test "open_until doesn't cut the day's work short" {
  var worker = Worker.new(Day { ..day_with([("a", 500_000)]), open_until: 10 }, 0)
  _ = worker.step(0)
  expect confirm_first_pulping(edit worker).contains("PULP 100 kg") and not worker.is_finished()
}

// The example day at 14:10, with 400 kg of Ridge at the pulper, and Hollow held for drying space.
fn afternoon() -> Worker {
  day = example_day()
  var worker = Worker.new(day, day.opens)
  _ = worker.step(day.opens) + worker.step(day.opens + 10)
  worker
}

// Types a line at the present time, and returns what's said without the time in front.
fn Worker.answer(edit self, line: Str) -> List<Text> {
  @step(@mill.now, line).lines().map(said => "{said.cut_text("] ").1 else said}")
}

test "a lot's time alone is when the clocks last showed it, and a date may be in the future" {
  (typed, picked) = each(
    ("14:10", "Jan 06 14:10"),
    ("06:11", "Jan 06 06:11"),
    ("2027-01-06 14:11", "Jan 06 14:11"),
    ("9575-01-01 00:00", "Jan 01 00:00"),
  )
  var worker = afternoon()
  expect worker.answer("lot New, a, 1, {typed}")[0]
    .starts_with("Added 1 kg of New (a), picked {picked}.")
}

test "a lot that's picked before midnight can be added after it" {
  var worker = Worker.new(Day { ..day_with([]), open_until: 2000 }, minutes_per_day + 10)
  expect worker.answer("lot New, a, 1, 23:50")[0]
    == "Added 1 kg of New (a), picked Jan 01 23:50. Its pulping turn: Jan 02 00:10."
}

test "a lot that can't be added changes nothing" {
  (line, answer) = each(
    ("lot gATE, a, 1, 14:00", "Refused: that name is taken."),
    ("lot Gate, a, 1, 1969-01-01 00:00", "Refused: that name is taken."),
    ("lot New, a, 1, 06:10", "Refused: that lot is past the limit for pulping."),
    ("lot New, a, 1, 14:11", "Refused: that lot is past the limit for pulping."),
    ("lot New, a, 1, 1969-01-01 00:00", "Refused: that lot is past the limit for pulping."),
    ("lot New, a, 1, 9999-12-31 23:59", not_understood),
  )
  var worker = afternoon()
  expect worker.answer(line) == [answer] and worker == afternoon()
}

test "an added lot's name is taken too, whatever its letters" {
  var worker = afternoon()
  _ = worker.answer("lot Peña Alta, a, 1, 14:00")
  expect worker.answer("lot PEÑA ALTA, a, 1, 14:00") == ["Refused: that name is taken."]
}

test "a typed variety only takes the day's spelling if there's just one" {
  var worker = started([("Java", 1), ("Java", 1), ("sl", 1), ("SL", 1)])
  _ = worker.answer("lot First, Típica, 1, 00:00")
  (typed, kept) =
    each(("JAVA", "Java"), ("Sl", "Sl"), ("SL", "SL"), ("TÍPICA", "Típica"), ("tipica", "tipica"))
  expect worker.answer("lot New, {typed}, 1, 00:00")[0].starts_with("Added 1 kg of New ({kept}),")
}

test "a weighing that's refused changes nothing" {
  var worker = afternoon()
  expect worker.answer("weigh Ridge 399.999") == ["Refused: more than that has gone to the pulper."]
  expect worker.answer("weigh Ridg 500") == ["Refused: there's no such lot."]
  expect worker == afternoon()
}

test "a held lot that's weighed down to nothing isn't back in the plan, and can grow again" {
  var worker = started([("a", 500_000)])
  expect worker.answer("weigh l1 2000")[1] == "Holding 1600 kg of L1: not enough drying space."
  expect worker.answer("weigh l1 400") == ["L1 weighs 400 kg (was 2000 kg)."]
  expect worker.answer("weigh l1 400.001")
    == ["L1 weighs 400.001 kg (was 400 kg). Its pulping turn: Jan 01 00:40."]
}

test "a lot's own hold is told before the news of others, and again at each weighing" {
  var worker = afternoon()
  expect worker.answer("lot Dawn, Typica, 200, 08:00")[1].starts_with("Holding 180.25 kg of Creek")
  held = "Holding 2000 kg of Dawn: not enough drying space."
  expect worker.answer("weigh Dawn 2000")[1..] == [held, "Creek is back in the plan."]
  expect worker.answer("weigh Dawn 2000") == ["Dawn weighs 2000 kg (was 2000 kg).", held]
}

test "a lot that grows after its limit is left as past it, whatever once held it" {
  var worker = started([("a", 400_000)])
  if each(false, true) {
    _ = worker.answer("weigh L1 2000") + worker.answer("weigh L1 400")
  }

  _ = confirm_first_pulping(edit worker)
  expect worker.step(pulping_limit) == ""
  expect worker.answer("weigh L1 410")
    == ["L1 weighs 410 kg (was 400 kg).", "Leaving 10 kg of L1: past the limit for pulping."]
}

test "a lot that was left keeps its reason, however it's weighed" {
  var worker = first_pulped([("a", 400_000)])
  _ = worker.step(pulped_at, "weigh L1 2000") + worker.step(pulping_limit)
  for kilos in [401, 400, 402] { expect worker.answer("weigh L1 {kilos}").size == 1 }
  expect worker.held == [Held { why: :drying_space, is_final: true }]
}

test "a held lot keeps its reason if it's weighed just as its limit comes" {
  var worker = Worker.new(day_with([("a", 2_000_000)]), 0)
  _ = worker.step(0)
  expect worker.step(pulping_limit, "weigh L1 1").lines()[1..]
    == ["[Jan 01 08:00] Leaving 1 kg of L1: not enough drying space."]
}

test "withdrawing or restoring twice is accepted, and a held lot's hold is told afresh" {
  var worker = afternoon()
  for _ in 0..2 {
    expect worker.answer("withdraw hollow") == ["Withdrew 300 kg of Hollow."]
  }

  for _ in 0..2 {
    expect worker.answer("restore HOLLOW")
      == ["Restored 300 kg of Hollow.", "Holding 300 kg of Hollow: not enough drying space."]
  }

  expect worker == afternoon()
}

test "a lot with no rest, or at its limit, can't be withdrawn or restored" {
  var worker = first_pulped([("a", 400_000), ("b", 2_000_000), ("c", 2_000_000)])
  expect worker.step(pulping_limit - 1, "withdraw L3").contains("Withdrew")
  (now, name) = each((pulping_limit - 1, "L1"), (pulping_limit, "L2"), (pulping_limit, "L3"))
  _ = worker.step(now)

  before = copy worker
  word = each("withdraw", "restore")
  expect worker.answer("{word} {name}") == ["Refused: nothing of that lot can still be pulped."]
  expect worker.answer("{word} L4") == ["Refused: there's no such lot."] and worker == before
}

test "a withdrawn lot isn't pulped, held or left, even if it's weighed to nothing and up again" {
  var worker = started([("a", 2_000_000), ("b", 500_000)])
  _ = worker.answer("withdraw L1") + worker.answer("withdraw L2")
  for kilos in [400, 450] { expect worker.answer("weigh L2 {kilos}").size == 1 }
  expect confirm_first_pulping(edit worker).lines().size == 1 and worker.step(pulping_limit) == ""
  expect worker.answer("weigh L1 5") == ["L1 weighs 5 kg (was 2000 kg)."]
  expect not worker.step(pulping_limit, "plan").contains("L1")
}

test "a correction takes the other lots' present spelling, if they have just one" {
  var worker = started([("java", 1), ("Java", 1), ("sl", 1), ("SL", 1), ("Old", 1)])
  _ = worker.answer("variety L5, Típica")
  (typed, kept) =
    each(("JAVA", "Java"), ("java", "Java"), ("Sl", "Sl"), ("TÍPICA", "Típica"), ("old", "old"))
  expect worker.answer("variety L1, {typed}") == ["L1 is {kept} (was java)."]
}

test "a correction that would mix a tank is refused, and one to the same variety isn't" {
  var worker = afternoon()
  expect worker.answer("pulped 1")[1].starts_with("PULP 262.5 kg of Ridge + 90 kg of Gate")

  (before, name) = (copy worker, each("Ridge", "Gate"))
  expect worker.answer("variety {name}, Bourbon")
    == ["Refused: that would put two varieties in one tank."]
  expect worker.answer("variety Gat, Bourbon") == ["Refused: there's no such lot."]
  expect worker == before
  expect worker.answer("variety {name}, CATURRA") == ["{name} is Caturra (was Caturra)."]
}

test "a held lot's hold is told again at each correction" {
  var worker = afternoon()
  for was in ["Bourbon", "Typica"] {
    expect worker.answer("variety hollow, Typica")
      == ["Hollow is Typica (was {was}).", "Holding 300 kg of Hollow: not enough drying space."]
  }
}

test "a lot that was left keeps its reason when it's corrected" {
  var worker = first_pulped([("a", 400_000), ("b", 2_000_000)])
  _ = worker.step(pulping_limit)
  expect worker.answer("variety L2, a") == ["L2 is a (was b)."]
  expect worker.held[1] == Held { why: :drying_space, is_final: true }
}
