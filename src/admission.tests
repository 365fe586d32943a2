import ./crew { confirm_first_pulping, longest_ends_at, second_pulped_at, wash_turn }
import ./samples { UpTo8, day_with }
import ./water { Forecast }
import ./worker { Worker }

// A lot in two portions, which needs every litre that there is.
fn exact_fit() -> Mill {
  var day = day_with([("a", 500_000)])
  day.water.spring_litres_per_hour = 0
  Mill.new(day, 0)
}

test "a plan is accepted with just enough water, and refused with a litre less" {
  var mill = exact_fit()
  plan = planner.plan(mill)
  expect covers_first_run(mill, plan)
  mill.set_water(1499)
  expect not covers_first_run(mill, plan)
}

test "a plan is refused if it leaves out part of the lot, or is for another time" {
  var mill = exact_fit()
  plan = planner.plan(mill)
  expect not covers_first_run(mill, Plan { ..plan, runs: plan.runs[..each(0, 1)] })
  mill.advance_to(1)
  expect not covers_first_run(mill, plan)
}

test "a plan is refused if the lot's later portion can't be dried" {
  var day = exact_fit().day
  day.beds.truncate(1)
  day.beds[0].grams = 499_999
  expect not covers_first_run(Mill.new(day, 0), planner.plan(exact_fit()))
}

test "a plan has to count the coffee that's already in a tank" {
  var mill = exact_fit()
  pulp_first_run(edit mill, planner.plan(mill))
  mill.advance_to(40)
  plan = planner.plan(mill)
  expect covers_first_run(mill, plan)
  expect not covers_first_run(mill, Plan { ..plan, turns: [] })
  mill.set_water(1499)
  expect not covers_first_run(mill, plan)
}

fn Slot.moved(self, minutes: Int) -> Slot { Slot { start: @start + minutes, end: @end + minutes } }

// Two portions with ample water. They're pulped at 0 and 40, and washed at 1000 and 1030.
fn ample() -> Mill {
  var day = day_with([("a", 500_000)])
  day.water.spring_litres_per_hour = 10_000
  Mill.new(day, 0)
}

test "a plan is refused if its water only comes after the longest fermentation" {
  var mill = exact_fit()
  var plan = planner.plan(mill)

  // At a litre an hour, the second portion's 200 L are there after some 200 hours.
  mill.set_water(1300)
  mill.set_spring(1)
  plan.runs[1].wash = plan.runs[1].wash.moved(12_000)
  expect has_water(
    mill.reservoir,
    0,
    [],
    planned_pulpings(mill, plan) + planned_washings(mill, plan),
  )
  expect not covers_first_run(mill, plan)
}

test "a new batch's washing has to lie between the limits, with the spare time left" {
  var plan = planner.plan(ample())
  plan.runs[0].wash = plan.runs[0].wash.moved(100)

  // The second portion is pulped by 50, and takes 8 minutes to wash.
  (start, is_accepted) = each((1009, false), (1010, true), (1212, true), (1213, false))
  plan.runs[1].wash = Slot { start, end: start + 8 }
  expect covers_first_run(ample(), plan) == is_accepted
}

test "a plan is refused if it hurries a machine, or gives it two loads at once" {
  var plan = planner.plan(ample())
  expect covers_first_run(ample(), plan)
  match each(0..5) {
    0 => plan.runs[1].pulp.end -= 1
    1 => plan.runs[1].wash.end -= 1
    2 => plan.runs[1].pulp = plan.runs[1].pulp.moved(-1)
    3 => plan.runs[1].wash = plan.runs[1].wash.moved(-1)
    else => plan.runs[1].pulp = plan.runs[1].pulp.moved(-50)
  }

  expect not covers_first_run(ample(), plan)
}

// The first batch is ready at 1000, takes 30 minutes to wash, and is overlong after 1240.
test "a batch in a tank has to have one turn, between the limits on its fermentation" {
  var mill = ample()
  pulp_first_run(edit mill, planner.plan(mill))
  mill.advance_to(40)
  if each(false, true) { mill.confirm(0, :pulp, 40) }
  var plan = planner.plan(mill)
  plan.runs[0].wash = plan.runs[0].wash.moved(50)

  (start, end, is_accepted) = each(
    (999, 1029, false),
    (1000, 1030, true),
    (1000, 1029, false),
    (1060, 1090, false),
    (1210, 1240, true),
    (1211, 1241, false),
  )
  plan.turns[0] = Turn { batch: 0, limit: 99_999, slot: Slot { start, end } }
  expect covers_first_run(mill, plan) == is_accepted

  extra = Turn { batch: each(0, 1), limit: 1240, slot: Slot { start: 1150, end: 1180 } }
  expect not covers_first_run(mill, Plan { ..plan, turns: plan.turns + [extra] })
  expect not covers_first_run(mill, Plan { ..plan, turns: [Turn { ..extra, slot: none }] })
}

test "a batch may be overlong for want of the washer, if it's washed as soon as that's free" {
  var day = day_with([("a", 400_000), ("b", 400_000), ("c", 1000)])
  now = longest_ends_at + 60  // The first washing is still open, and the second is overlong.
  day.lots[2].picked = now
  var worker = Worker.new(day, 0)
  _ = worker.step(0) + confirm_first_pulping(edit worker)
  _ = worker.step(second_pulped_at, "pulped 2") + worker.step(wash_turn)
  var mill = worker.mill
  mill.advance_to(now)

  var plan = planner.plan(mill)
  next_minute = Slot { start: now + 1, end: now + 31 }
  expect plan.turns[0].slot == next_minute and covers_first_run(mill, plan)
  plan.turns[0].slot = next_minute.moved(each(-1, 1))
  expect not covers_first_run(mill, plan)
}

test "the sums agree with the forecast" (
  litres: UpTo8,
  room: UpTo8,
  spring: UpTo8,
  in_use: [(UpTo8, UpTo8); 2],
  wishes: [(UpTo8, UpTo8, UpTo8); 5],
) {
  reservoir = Reservoir { capacity: litres + room, drops: litres * 60, spring: spring * 7 }
  var forecast = Forecast.new(0, reservoir), promised = List<Draw>()
  under_way = in_use.map(((left, wanted)) => Draw { start: 0, end: left * 4, litres: wanted })
  for draw in under_way { forecast.add_under_way(draw.end, draw.litres) }
  for (from, minutes, wanted) in wishes {
    draw = Draw { start: from * 5, end: from * 5 + minutes + 1, litres: wanted }
    fits = forecast.earliest_start(draw, draw.start) is not none
    expect has_water(reservoir, 0, under_way, promised + [draw]) == fits
    if fits {
      forecast.promise(draw)
      promised.push(draw)
    }
  }
}
