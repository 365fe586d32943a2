import ./samples { day_with }
import ./water { Forecast }

// A lot in two portions, which needs every litre that there is.
fn exact_fit() -> Mill {
  var day = day_with([("a", 500_000)])
  day.water.spring_litres_per_hour = 0
  Mill.new(day, 0)
}

test "a plan is accepted with just enough water, and refused with a litre less" {
  var mill = exact_fit()
  plan = planner.plan(mill)
  expect covers_first_run(mill, plan)
  mill.set_water(1499)
  expect not covers_first_run(mill, plan)
}

test "a plan is refused if it leaves out part of the lot, or is for another time" {
  var mill = exact_fit()
  plan = planner.plan(mill)
  expect not covers_first_run(mill, Plan { ..plan, runs: plan.runs[..each(0, 1)] })
  mill.advance_to(1)
  expect not covers_first_run(mill, plan)
}

test "a plan is refused if the lot's later portion can't be dried" {
  var day = exact_fit().day
  day.beds.truncate(1)
  day.beds[0].grams = 499_999
  expect not covers_first_run(Mill.new(day, 0), planner.plan(exact_fit()))
}

test "a plan has to count the coffee that's already in a tank" {
  var mill = exact_fit()
  pulp_first_run(edit mill, planner.plan(mill))
  mill.advance_to(40)
  plan = planner.plan(mill)
  expect covers_first_run(mill, plan)
  expect not covers_first_run(mill, Plan { ..plan, turns: [] })
  mill.set_water(1499)
  expect not covers_first_run(mill, plan)
}

type Few = Int where 0 <= it <= 8

test "the sums agree with the forecast" (
  litres: Few,
  room: Few,
  spring: Few,
  in_use: Few,
  wishes: [(Few, Few, Few); 5],
) {
  reservoir = Reservoir { capacity: litres + room, drops: litres * 60, spring: spring * 7 }
  var forecast = Forecast.new(0, reservoir), promised = List<Draw>()
  forecast.add_under_way(4, in_use)
  for (from, minutes, wanted) in wishes {
    draw = Draw { start: from * 5, end: from * 5 + minutes + 1, litres: wanted }
    fits = forecast.earliest_start(draw, draw.start) is not none
    under_way = [Draw { start: 0, end: 4, litres: in_use }]
    expect has_water(reservoir, 0, under_way, promised + [draw]) == fits
    if fits {
      forecast.promise(draw)
      promised.push(draw)
    }
  }
}
