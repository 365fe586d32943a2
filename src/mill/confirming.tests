// Which times a confirmation may have, as the crew types them to a worker.
import zone
import ../crew { confirm_first_pulping, first_pulped, pulped_at, started, wash_turn, washed_at }
import ../day { UtcOffset }
import ../samples { day_with }
import ../worker { Worker }

type Wait = Int where 0 <= it <= 3000

// Returns a worker whose one batch has just been given this task.
fn awaiting(work: Work, utc_offset: UtcOffset) -> Worker {
  var worker = Worker.new(Day { ..day_with([("a", 400_000)]), utc_offset }, 0)
  _ = worker.step(0)
  if work is not :pulp {
    _ = confirm_first_pulping(edit worker) + worker.step(wash_turn)
  }

  if work is :spread { _ = worker.step(washed_at, "washed 1") }
  worker
}

fn confirmed_times(batch: Batch) -> List<Minute> {
  match batch.stage {
    :pulping(_) => []
    :fermenting(pulped) | :washing(pulped, _) => [pulped]
    :spreading(pulped, washed) => [pulped, washed]
    :drying(pulped, washed, spread) => [pulped, washed, spread]
  }
}

test "a confirmation can give an earlier time, and fermentation counts from then" {
  var worker = started([("a", 400_000)])
  expect worker.step(100, "pulped 1 01:41").contains("Refused: that's before the task was issued.")
  expect worker.step(100, "pulped 1 00:30").contains("Its washing turn: Jan 01 16:30.")
}

test "a pulping that's confirmed over a day late isn't taken to have been done today" {
  var worker = started([("a", 400_000)])
  (before, late) = (copy worker.mill.batches, minutes_per_day + 60)
  expect worker.step(late, "pulped 1 00:40").contains("Refused: that task is a day old or more")
  expect worker.step(late, "pulped 1 1970-01-02 01:01").contains("Refused: that time hasn't come")
  expect worker.step(late, "pulped 1 1969-12-31 23:59").contains("Refused: that's before the task")
  expect worker.step(late, "washed 1 00:40").contains("Refused: that batch has no such task open")
  expect worker.mill.batches == before
  expect worker.step(late, "pulped 1 1970-01-01 00:40")
    .contains("was pulped at Jan 01 00:40. Its washing turn: Jan 02 01:00, overlong by 4h50m.")
}

test "a time needs its date from the minute that its task is a day old" {
  var worker = started([("a", 400_000)])
  (now, answer) =
    each((minutes_per_day - 1, "was pulped at Jan 01 00:00"), (minutes_per_day, "Refused"))
  expect worker.step(now, "pulped 1 00:00").contains(answer)
}

test "a time that no task can have is refused for that, even if there's no such task" {
  var worker = started([("a", 400_000)])
  (line, reason) = each(
    ("pulped 9 1970-01-01 00:01", "that time hasn't come yet"),
    ("washed 1 1970-01-01 00:01", "that time hasn't come yet"),
    ("spread 9 1969-12-31 23:59", "that's before the task was issued"),
    ("washed 1 1969-12-31 23:59", "that's before its shortest fermentation was over"),
  )
  expect worker.step(0, line) == "[Jan 01 00:00] Refused: {reason}.\n"
}

test "a typed time is recorded as the minute that it meant, and after a day's wait it needs its date" (
  work: Work,
  utc_offset: UtcOffset,
  until_done: Wait,
  until_typed: Wait,
) {
  var worker = awaiting(work, utc_offset)
  done = worker.mill.now + until_done
  var punctual = copy worker.mill
  punctual.advance_to(done)
  punctual.confirm(0, work, done)

  (now, shown) = (done + until_typed, Moment.from_seconds((done + utc_offset) * 60))
  if worker.step(now, "{work.confirmation} 1 {zone.format("%H:%M", shown)}").contains("Refused") {
    expect until_done + until_typed >= minutes_per_day
    expect worker.mill.batches == awaiting(work, utc_offset).mill.batches
    _ = worker.step(now, "{work.confirmation} 1 {zone.format("%Y-%m-%d %H:%M", shown)}")
  }

  expect confirmed_times(worker.mill.batches[0]) == confirmed_times(punctual.batches[0])
}

// The shortest fermentation ends at the batch's turn, but the worker is stopped until later.
test "however late a washing is ordered, its true time can be recorded, and no shorter one" (
  until_ordered: Wait,
  until_typed: Wait,
  before_typed: Wait,
) {
  var worker = first_pulped([("a", 400_000)])
  (ordered, now) = (wash_turn + until_ordered, wash_turn + until_ordered + until_typed)
  expect worker.step(ordered).contains("WASH")

  done = now - before_typed
  shown = Moment.from_seconds(done * 60)
  said = worker.step(now, "washed 1 {zone.format("%Y-%m-%d %H:%M", shown)}")
  if done < wash_turn {
    expect said.contains("Refused: that's before its shortest fermentation was over.")
    expect worker.mill.batches[0].stage == :washing(pulped_at, ordered)
  } else {
    expect worker.mill.batches[0].stage == :spreading(pulped_at, done)
    expect worker.mill.reservoir.litres() == min(2000 - 800 + 2 * before_typed, 2000)
  }
}

test "a time before a washing's order needs its date once the shortest fermentation is a day past" {
  var worker = first_pulped([("a", 400_000)])
  ordered = minutes_per_day + 16 * 60  // It's ready at 16:40, and ordered at 16:00 the next day.
  day_past = wash_turn + minutes_per_day
  _ = worker.step(ordered)
  (now, typed, answer) = each(
    (day_past - 1, "15:59", "was washed at Jan 02 15:59"),
    (day_past - 1, "16:40", "was washed at Jan 01 16:40"),
    (day_past, "15:59", "put the date first"),
    (day_past, "16:41", "put the date first"),
    (day_past, "16:00", "was washed at Jan 02 16:00"),
    (day_past, "1970-01-01 16:40", "was washed at Jan 01 16:40"),
    (day_past, "1970-01-02 16:41", "that time hasn't come yet"),
    (ordered + minutes_per_day, "16:00", "put the date first"),
  )
  expect worker.step(now, "washed 1 {typed}").contains(answer)
}
