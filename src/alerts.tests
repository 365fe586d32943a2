import ./crew { first_pulped, longest_ends_at, pulped_at, started, washed_at, washing_one }

test "an overdue task gets a reminder every half hour, and just one after a long gap" {
  var worker = started([("a", 400_000)])
  expect worker.step(pulped_at + 29) == ""
  expect worker.step(pulped_at + 30) == "[Jan 01 01:10] Still waiting for \"pulped 1\", 1h10m on.\n"
  expect worker.step(pulped_at + 59) == "" and worker.step(pulped_at + 60).contains("Still waiting")
  expect worker.step(400).lines().size == 1
}

test "washing and spreading get reminders too, and a batch can turn overlong as it's washed" {
  var worker = washing_one()
  expect worker.step(washed_at + 29) == ""
  expect worker.step(washed_at + 30).contains(`Still waiting for "washed 1"`)
  expect worker.step(longest_ends_at + 1).contains("OVERLONG: batch 1")
  _ = worker.step(longest_ends_at + 10, "washed 1")
  expect worker.step(longest_ends_at + 39) == ""
  expect worker.step(longest_ends_at + 40).contains(`Still waiting for "spread 1"`)
}

test "the crew is warned once, in the first minute that a fermentation is overlong" {
  var worker = first_pulped([("a", 400_000)])
  _ = worker.step(pulped_at, "spring 0") + worker.step(pulped_at, "water 0")
  expect worker.step(longest_ends_at) == ""
  expect worker.step(longest_ends_at + 1)
    == "[Jan 01 20:41] OVERLONG: batch 1 has fermented for more than 20h00m.\n"
  expect worker.step(longest_ends_at + 1) == "" and worker.step(longest_ends_at + 2) == ""
}
