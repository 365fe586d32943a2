import ../crew { confirm_first_pulping, first_pulped, pulped_at, pulping_limit, started }
import ../samples { day_with }

test "the rest of a divided lot is held when the water fails, and pulped when it's back" {
  var worker = started([("a", 500_000)])
  _ = worker.step(0, "spring 0")
  expect worker.step(10, "water 1499").contains("Holding 100 kg of L1: not enough water.")
  expect not confirm_first_pulping(edit worker).contains("PULP")
  expect worker.step(pulped_at + 10) == ""
  expect worker.step(60, "water 1100").lines()[1..] == [
    "[Jan 01 01:00] L1 is back in the plan.",
    "[Jan 01 01:00] PULP 100 kg of L1 (a) into T3, using 100 L. Then type: pulped 2",
  ]
}

test "a held lot is left once its limit has passed, with the reason that it was held" {
  var worker = Worker.new(day_with([("a", 2_000_000)]), 0)
  expect worker.step(0) == "[Jan 01 00:00] Holding 2000 kg of L1: not enough drying space.\n"
  expect worker.step(pulping_limit - 1) == "" and not worker.is_finished()
  expect worker.step(pulping_limit)
    == "[Jan 01 08:00] Leaving 2000 kg of L1: not enough drying space.\n"
  expect worker.is_finished()
}

test "a held lot that's weighed down to nothing isn't back in the plan, and can grow again" {
  var worker = started([("a", 500_000)])
  expect worker.answer("weigh l1 2000")[1] == "Holding 1600 kg of L1: not enough drying space."
  expect worker.answer("weigh l1 400") == ["L1 weighs 400 kg (was 2000 kg)."]
  expect worker.answer("weigh l1 400.001")
    == ["L1 weighs 400.001 kg (was 400 kg). Its pulping turn: Jan 01 00:40."]
}

test "a lot's own hold is told before the news of others, and again at each weighing" {
  var worker = afternoon()
  expect worker.answer("lot Dawn, Typica, 200, 08:00")[1].starts_with("Holding 180.25 kg of Creek")
  held = "Holding 2000 kg of Dawn: not enough drying space."
  expect worker.answer("weigh Dawn 2000")[1..] == [held, "Creek is back in the plan."]
  expect worker.answer("weigh Dawn 2000") == ["Dawn weighs 2000 kg (was 2000 kg).", held]
}

test "a lot that grows after its limit is left as past it, whatever once held it" {
  var worker = started([("a", 400_000)])
  if each(false, true) {
    _ = worker.answer("weigh L1 2000") + worker.answer("weigh L1 400")
  }

  _ = confirm_first_pulping(edit worker)
  expect worker.step(pulping_limit) == ""
  expect worker.answer("weigh L1 410")
    == ["L1 weighs 410 kg (was 400 kg).", "Leaving 10 kg of L1: past the limit for pulping."]
}

test "a lot that was left keeps its reason, however it's weighed" {
  var worker = first_pulped([("a", 400_000)])
  _ = worker.step(pulped_at, "weigh L1 2000") + worker.step(pulping_limit)
  for kilos in [401, 400, 402] { expect worker.answer("weigh L1 {kilos}").size == 1 }
  expect worker.held == [Held { why: :drying_space, is_final: true }]
}

test "a held lot keeps its reason if it's weighed just as its limit comes" {
  var worker = Worker.new(day_with([("a", 2_000_000)]), 0)
  _ = worker.step(0)
  expect worker.step(pulping_limit, "weigh L1 1").lines()[1..]
    == ["[Jan 01 08:00] Leaving 1 kg of L1: not enough drying space."]
}

test "withdrawing or restoring twice is accepted, and a held lot's hold is told afresh" {
  var worker = afternoon()
  for _ in 0..2 {
    expect worker.answer("withdraw hollow") == ["Withdrew 300 kg of Hollow."]
  }

  for _ in 0..2 {
    expect worker.answer("restore HOLLOW")
      == ["Restored 300 kg of Hollow.", "Holding 300 kg of Hollow: not enough drying space."]
  }

  expect worker == afternoon()
}

test "a held lot's hold is told again at each correction" {
  var worker = afternoon()
  for was in ["Bourbon", "Typica"] {
    expect worker.answer("variety hollow, Typica")
      == ["Hollow is Typica (was {was}).", "Holding 300 kg of Hollow: not enough drying space."]
  }
}

test "a lot that was left keeps its reason when it's corrected" {
  var worker = first_pulped([("a", 400_000), ("b", 2_000_000)])
  _ = worker.step(pulping_limit)
  expect worker.answer("variety L2, a") == ["L2 is a (was b)."]
  expect worker.held[1] == Held { why: :drying_space, is_final: true }
}
