import ./samples { UpTo8 }

fn forecast(capacity: Litres, litres: Litres, spring: Litres) -> Forecast {
  Forecast.new(0, Reservoir { capacity, drops: litres * 60, spring })
}

fn half_hour(start: Int, litres: Int) -> Draw { Draw { start, end: start + 30, litres } }

test "a task waits until the spring has brought its water" {
  expect forecast(1000, 400, 100).earliest_start(half_hour(0, 400), 9999) == 0
  expect forecast(1000, 400, 100).earliest_start(half_hour(0, 500), 9999) == 60
  expect forecast(1000, 400, 100).earliest_start(half_hour(0, 500), 59) is none
  expect forecast(1000, 400, 0).earliest_start(half_hour(0, 401), 9999) is none
  expect forecast(1000, 400, 100).earliest_start(half_hour(0, 1001), 9999) is none
}

test "a task can't take water that was promised to a later one" {
  var water = forecast(1000, 500, 60)
  water.promise(half_hour(100, 550))
  expect water.earliest_start(half_hour(0, 50), 9999) == 0
  expect water.earliest_start(half_hour(0, 51), 9999) == 101
}

test "what overflows can't be used" {
  var water = forecast(100, 100, 60)
  water.promise(half_hour(5000, 100))
  expect water.earliest_start(half_hour(5000, 100), 9999) == 5130
}

test "the reservoir stays between empty and full" {
  var reservoir = Reservoir { capacity: 100, drops: 0, spring: 7 }
  reservoir.fill_for(600)
  expect reservoir.litres() == 70
  reservoir.fill_for(600)
  expect reservoir.litres() == 100
  reservoir.draw(101)
  expect reservoir.drops == 0
}

// Follows the reservoir minute by minute, as the mill will once the tasks are confirmed. A draw
// that starts before minute 0 is under way.
fn is_supplied(take reservoir: Reservoir, draws: [Draw]) -> Bool {
  for minute in 0..=(draws.map(draw => draw.end).max() else 0) {
    for draw in draws {
      if draw.end == minute { reservoir.draw(draw.litres) }
    }

    wanted = draws.filter(draw => draw.start <= minute < draw.end).sum(draw => draw.litres * 60)
    if draws.any(draw => draw.start == minute and draw.litres > 0) and wanted > reservoir.drops {
      return false
    }

    reservoir.fill_for(1)
  }

  true
}

test "finds the same start as trying every minute" (
  litres: UpTo8,
  room: UpTo8,
  spring: UpTo8,
  under_way: [(UpTo8, UpTo8); 2],
  wishes: [(UpTo8, UpTo8, UpTo8); 5],
) {
  var water = forecast(litres + room, litres, spring * 7)
  var draws = under_way.map(((left, wanted)) => Draw { start: -1, end: left * 4, litres: wanted })
  for draw in draws { water.add_under_way(draw.end, draw.litres) }
  for (from, minutes, wanted) in wishes {
    starts = List.filled_by(81 - from * 5, delay => {
      start = from * 5 + delay
      Draw { start, end: start + minutes + 1, litres: wanted }
    })

    expected = starts.first_where(draw => is_supplied(water.reservoir, draws + [draw]))
    expect water.earliest_start(starts[0], 80) == expected?.start
    if expected is some(draw) {
      water.promise(draw)
      draws.push(draw)
    }
  }
}
