import ../crew { confirm_first_pulping, first_pulped, pulping_limit, started }
import ../samples { day_with }
import ../units { minutes_per_day }

test "a lot's time alone is when the clocks last showed it, and a date may be in the future" {
  (typed, picked) = each(
    ("14:10", "Jan 06 14:10"),
    ("06:11", "Jan 06 06:11"),
    ("2027-01-06 14:11", "Jan 06 14:11"),
    ("9575-01-01 00:00", "Jan 01 00:00"),
  )
  var worker = afternoon()
  expect worker.answer("lot New, a, 1, {typed}")[0]
    .starts_with("Added 1 kg of New (a), picked {picked}.")
}

test "a lot that's picked before midnight can be added after it" {
  var worker = Worker.new(Day { ..day_with([]), open_until: 2000 }, minutes_per_day + 10)
  expect worker.answer("lot New, a, 1, 23:50")[0]
    == "Added 1 kg of New (a), picked Jan 01 23:50. Its pulping turn: Jan 02 00:10."
}

test "a lot that can't be added changes nothing" {
  (line, answer) = each(
    ("lot gATE, a, 1, 14:00", "Refused: that name is taken."),
    ("lot Gate, a, 1, 1969-01-01 00:00", "Refused: that name is taken."),
    ("lot New, a, 1, 06:10", "Refused: that lot is past the limit for pulping."),
    ("lot New, a, 1, 14:11", "Refused: that lot is past the limit for pulping."),
    ("lot New, a, 1, 1969-01-01 00:00", "Refused: that lot is past the limit for pulping."),
    ("lot New, a, 1, 9999-12-31 23:59", not_understood),
  )
  var worker = afternoon()
  expect worker.answer(line) == [answer] and worker == afternoon()
}

test "an added lot's name is taken too, whatever its letters" {
  var worker = afternoon()
  _ = worker.answer("lot Peña Alta, a, 1, 14:00")
  expect worker.answer("lot PEÑA ALTA, a, 1, 14:00") == ["Refused: that name is taken."]
}

test "a typed variety only takes the day's spelling if there's just one" {
  var worker = started([("Java", 1), ("Java", 1), ("sl", 1), ("SL", 1)])
  _ = worker.answer("lot First, Típica, 1, 00:00")
  (typed, kept) =
    each(("JAVA", "Java"), ("Sl", "Sl"), ("SL", "SL"), ("TÍPICA", "Típica"), ("tipica", "tipica"))
  expect worker.answer("lot New, {typed}, 1, 00:00")[0].starts_with("Added 1 kg of New ({kept}),")
}

test "a weighing that's refused changes nothing" {
  var worker = afternoon()
  expect worker.answer("weigh Ridge 399.999") == ["Refused: more than that has gone to the pulper."]
  expect worker.answer("weigh Ridg 500") == ["Refused: there's no such lot."]
  expect worker == afternoon()
}

test "a lot with no rest, or at its limit, can't be withdrawn or restored" {
  var worker = first_pulped([("a", 400_000), ("b", 2_000_000), ("c", 2_000_000)])
  expect worker.step(pulping_limit - 1, "withdraw L3").contains("Withdrew")
  (now, name) = each((pulping_limit - 1, "L1"), (pulping_limit, "L2"), (pulping_limit, "L3"))
  _ = worker.step(now)

  before = copy worker
  word = each("withdraw", "restore")
  expect worker.answer("{word} {name}") == ["Refused: nothing of that lot can still be pulped."]
  expect worker.answer("{word} L4") == ["Refused: there's no such lot."] and worker == before
}

test "a withdrawn lot isn't pulped, held or left, even if it's weighed to nothing and up again" {
  var worker = started([("a", 2_000_000), ("b", 500_000)])
  _ = worker.answer("withdraw L1") + worker.answer("withdraw L2")
  for kilos in [400, 450] { expect worker.answer("weigh L2 {kilos}").size == 1 }
  expect confirm_first_pulping(edit worker).lines().size == 1 and worker.step(pulping_limit) == ""
  expect worker.answer("weigh L1 5") == ["L1 weighs 5 kg (was 2000 kg)."]
  expect not worker.step(pulping_limit, "plan").contains("L1")
}

test "a correction takes the other lots' present spelling, if they have just one" {
  var worker = started([("java", 1), ("Java", 1), ("sl", 1), ("SL", 1), ("Old", 1)])
  _ = worker.answer("variety L5, Típica")
  (typed, kept) =
    each(("JAVA", "Java"), ("java", "Java"), ("Sl", "Sl"), ("TÍPICA", "Típica"), ("old", "old"))
  expect worker.answer("variety L1, {typed}") == ["L1 is {kept} (was java)."]
}

test "a correction that would mix a tank is refused, and one to the same variety isn't" {
  var worker = afternoon()
  expect worker.answer("pulped 1")[1].starts_with("PULP 262.5 kg of Ridge + 90 kg of Gate")

  (before, name) = (copy worker, each("Ridge", "Gate"))
  expect worker.answer("variety {name}, Bourbon")
    == ["Refused: that would put two varieties in one tank."]
  expect worker.answer("variety Gat, Bourbon") == ["Refused: there's no such lot."]
  expect worker == before
  expect worker.answer("variety {name}, CATURRA") == ["{name} is Caturra (was Caturra)."]
}
