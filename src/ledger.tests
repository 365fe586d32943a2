// The water that a worker reckons with, as readings and confirmations come in out of order.
import json
import ./crew { pulped_at, started, washed_at, washing_first_of_two, washing_one }
import ./worker { Worker }

test "a reading that was taken after a task ended doesn't lose that task's water again" {
  var worker = washing_first_of_two()
  _ = worker.step(washed_at + 20, "water 800")
  expect worker.step(washed_at + 20, "washed 1 17:10").contains("WASH 400 kg of L2")
  expect worker.mill.reservoir.litres() == 800
}

test "the spring has been refilling the reservoir since a task ended, however late it's confirmed" {
  var worker = washing_one()
  _ = worker.step(washed_at + 300, "washed 1 17:10")
  expect worker.mill.reservoir.litres() == 2000 - 800 + 5 * 120
}

test "a reading from a task's last minute includes its water, unless it follows the confirmation" {
  var worker = started([("a", 400_000)])
  (first, second, litres) =
    each(("water 900", "pulped 1 00:40", 500), ("pulped 1 00:40", "water 900", 900))
  _ = worker.step(pulped_at, first) + worker.step(pulped_at, second)
  expect worker.mill.reservoir.litres() == litres
}

test "a day that was saved with no ledger carries on, and its open task's water is taken out" {
  var worker = started([("a", 400_000)])
  _ = worker.step(60, "water 900")
  (before, some(_)) = json.encode(worker).cut_text(`,"ledger":`) else panic("it has a ledger")
  worker = json.decode<Worker>(before + `},"held":[null]}`)
  _ = worker.step(90, "pulped 1 00:40")
  expect worker.mill.reservoir.litres() == 900 + 60 - 400
}
