// The tests of the worker's parts share these helpers.
import ./crew { confirm_first_pulping, started }
import ./samples { day_with, example_day }

// The example day at 14:10, with 400 kg of Ridge at the pulper, and Hollow held for drying space.
fn afternoon() -> Worker {
  day = example_day()
  var worker = Worker.new(day, day.opens)
  _ = worker.step(day.opens) + worker.step(day.opens + 10)
  worker
}

// Types a line at the present time, and returns what's said without the time in front.
fn Worker.answer(edit self, line: Str) -> List<Text> {
  @step(@mill.now, line).lines().map(said => "{said.cut_text("] ").1 else said}")
}

test "a wrong line is answered, and changes nothing" {
  var worker = started([("a", 400_000)])
  before = copy worker
  expect worker.step(0, "pulped 2").contains("Refused: there's no such batch.")
  expect worker.step(0, "washed 1").contains("Refused: that batch has no such task open.")
  expect worker.step(0, "water 2001").contains("Refused: that's more than the reservoir holds.")
  expect worker.step(0, "hello").contains("Not understood.") and worker.step(0, " ") == ""
  expect worker == before
}

test "a day with nothing to do stays open until its time, and no longer" {
  var worker = Worker.new(Day { ..day_with([]), open_until: 240 }, 0)
  expect worker.step(239) == "" and not worker.is_finished()
  expect worker.step(240) == "" and worker.is_finished()
  expect Worker.new(day_with([]), 0).is_finished()
}

test "open_until doesn't cut the day's work short" {
  var worker = Worker.new(Day { ..day_with([("a", 500_000)]), open_until: 10 }, 0)
  _ = worker.step(0)
  expect confirm_first_pulping(edit worker).contains("PULP 100 kg") and not worker.is_finished()
}
