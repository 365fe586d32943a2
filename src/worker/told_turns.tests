import ../crew { first_pulped, started, wash_turn, washing_first_of_two }

fn revisions(said: Str) -> List<Text> {
  said.lines()
    .filter_map(line => line.cut_text("Revised washing turn for ").1.map(rest => "{rest}"))
}

test "washing turns are revised when the spring runs low, and again when it recovers" {
  var worker = first_pulped([("a", 400_000), ("b", 200_000)])
  _ = worker.step(60, "pulped 2")
  expect worker.step(60, "water 400").lines() == ["[Jan 01 01:00] The reservoir has 400 L."]
  expect worker.step(60, "spring 0").lines()[1..] == [
    "[Jan 01 01:00] Revised washing turn for batch 1: no water in sight (was Jan 01 16:40).",
    "[Jan 01 01:00] Revised washing turn for batch 2: Jan 01 17:00 (was Jan 01 17:10).",
  ]
  expect worker.step(wash_turn) == ""
  expect worker.step(wash_turn + 20).contains("WASH 200 kg of L2")
  _ = worker.step(wash_turn + 35, "washed 2")
  expect worker.step(wash_turn + 35, "spring 240")
    .contains("batch 1: Jan 01 20:35, overlong by 25m (was no water in sight).")
}

test "a confirmation that gets another batch out of trouble says so" {
  var worker = washing_first_of_two()
  _ = worker.step(wash_turn + 20, "spring 210")

  // The first washing ends ten minutes early, so the spring begins to refill the reservoir sooner.
  expect worker.step(wash_turn + 20, "water 0").contains("batch 2: Jan 01 20:59, overlong by 9m")
  expect worker.step(wash_turn + 20, "washed 1")
    .contains("batch 2: Jan 01 20:49 (was Jan 01 20:59, overlong")
}

test "a turn that slips by the minute is told each hour, and as it turns overlong" {
  var worker = washing_first_of_two(), told = List<(Int, Text)>()
  typed = each("", "plan", "hello")
  for minute in wash_turn + 1..=wash_turn + 300 {
    for line in revisions(worker.step(minute, typed)) { told.push((minute, line)) }
  }

  expect told == [
    (wash_turn + 99, "batch 2: Jan 01 18:20 (was Jan 01 17:20)."),
    (wash_turn + 159, "batch 2: Jan 01 19:20 (was Jan 01 18:20)."),
    (wash_turn + 219, "batch 2: Jan 01 20:20 (was Jan 01 19:20)."),
    (wash_turn + 250, "batch 2: Jan 01 20:51, overlong by 1m (was Jan 01 20:20)."),
  ]
}

test "a revision for news of the water counts as telling, and gives the turn from just before it" {
  var worker = washing_first_of_two()
  expect revisions(worker.step(wash_turn + 70)) == []
  expect revisions(worker.step(wash_turn + 70, "water 1580"))
    == ["batch 2: Jan 01 18:00 (was Jan 01 17:51)."]
  expect revisions(worker.step(wash_turn + 138)) == []
  expect revisions(worker.step(wash_turn + 139)) == ["batch 2: Jan 01 19:00 (was Jan 01 18:00)."]
}

test "the plan that's shown at a start counts as telling, even in a day saved with no turns" {
  saved = json.encode(washing_first_of_two())
  (older, some(_)) = saved.cut_text(`,"told":`) else panic("it has turns")
  var worker = json.decode<Worker>(each(saved, older + `}`))
  shown = worker.begin(wash_turn + 130)
  expect shown.contains("  Jan 01 18:51  ")
  expect revisions(shown + worker.step(wash_turn + 189)) == []
  expect revisions(worker.step(wash_turn + 190)) == ["batch 2: Jan 01 19:51 (was Jan 01 18:51)."]
}

test "a batch's turn isn't followed until its pulping is confirmed" {
  var worker = started([("a", 400_000)])
  expect revisions(worker.step(400)) == []
}
