import ./samples { example_day, pulp }
import ./units { Grams, Litres }

// Pulps a batch of each weight at the opening, and then changes the water. Each is ready at minute
// 960 and overlong after 1200. 400 kg take 30 minutes and 800 L to wash.
fn fermenting(weights: [Grams], litres: Litres, spring: Litres) -> Mill {
  var day = example_day()
  day.lots[0].grams = 2_000_000
  var mill = Mill.new(day, 0)
  for grams in weights { pulp(edit mill, [(0, grams)]) }
  mill.set_water(litres)
  mill.set_spring(spring)
  mill
}

fn starts(mill: Mill) -> List<Int?> { rota(mill).turns.map(turn => turn.slot?.start) }

test "with enough water, batches are washed as soon as they're ready, one at a time" {
  mill = fermenting([400_000, 400_000, 200_000], 2000, 0)
  expect starts(mill) == [960, 990, 1020] and not rota(mill).is_short_of_water
}

test "a turn waits for the spring" {
  mill = fermenting([400_000, 400_000], 500, 60)
  expect starts(mill) == [960, 1100] and not rota(mill).is_short_of_water
}

test "with a dry spring, the water goes to a batch that it's enough for" {
  mill = fermenting([400_000, 200_000], 500, 0)
  expect starts(mill) == [none, 960] and rota(mill).is_short_of_water
}

test "water is in sight until 30 days after a batch's limit" {
  // 800 L take 48,000 minutes to come, and the washing has to end by minute 44,400.
  expect starts(fermenting([400_000], 61, 1)) == [44_340]
  expect starts(fermenting([400_000], 60, 1)) == [none]
}

test "a batch that can't be saved gives way to one that can" {
  mill = fermenting([400_000, 200_000], 400, 6)
  expect starts(mill) == [8000, 960] and rota(mill).is_short_of_water
}

test "a batch that's just over its limit isn't made to wait for hours" {
  var mill = fermenting([200_000], 0, 20)
  mill.advance_to(1200)
  pulp(edit mill, [(0, 195_000)])
  mill.set_water(400)

  // The first is 15 minutes over. If it gave way, it would be 20 hours over.
  expect starts(mill) == [1200, 2370]
}

test "a batch that's made overlong by another's wait for water is short of water too" {
  var mill = fermenting([400_000, 400_000], 0, 2400)
  mill.advance_to(1140)
  expect starts(mill) == [1140, 1170] and not rota(mill).is_short_of_water

  // The first is still in time, and the second has its water as soon as the washer is free.
  mill.set_water(600)
  expect starts(mill) == [1145, 1175] and rota(mill).turns[1].minutes_over() == 5
  expect rota(mill).is_short_of_water
}

test "an overdue washing holds the washer, which is no shortage of water" {
  var mill = fermenting([400_000, 400_000], 2000, 0)
  mill.advance_to(960)
  mill.start_washing(0)
  mill.advance_to(1300)
  expect starts(mill) == [1301] and not rota(mill).is_short_of_water
  expect rota(mill).turns[0].minutes_over() == 131
}

test "a reading doesn't free the water of a task that's under way" {
  var mill = fermenting([400_000, 400_000], 2000, 0)
  mill.advance_to(960)
  mill.start_washing(0)
  mill.set_water(1599)
  expect starts(mill) == [none]
}
