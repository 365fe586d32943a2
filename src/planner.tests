import ./day { Place }
import ./samples { UpTo4, UpTo9, day_with, pulp }

fn first_plan(day: Day) -> Plan { plan(Mill.new(day, 0)) }

// Each run's tank and weight.
fn Plan.fillings(self) -> List<(Int, Int)> {
  @runs.map(run => (Int(run.load.tank), run.load.grams()))
}

test "a large lot is divided among tanks, and its last portion takes the smallest that will do" {
  planned = first_plan(day_with([("a", 600_001)]))
  expect planned.fillings() == [(0, 400_000), (2, 200_001)] and planned.holds == [none]
  expect planned.runs.map(run => run.pulp)
    == [Slot { start: 0, end: 40 }, Slot { start: 40, end: 61 }]
  expect planned.runs.map(run => run.wash)
    == [Slot { start: 1000, end: 1030 }, Slot { start: 1030, end: 1046 }]
}

test "a lot that can't all be dried isn't begun, and a smaller one goes ahead" {
  planned = first_plan(day_with([("a", 1_050_001), ("b", 1000)]))
  expect planned.holds == [:drying_space, none] and planned.fillings() == [(2, 1000)]
}

test "a lot is admitted with exactly the water for pulping and washing, and not with less" {
  var day = day_with([("a", 500_000)])
  day.water.spring_litres_per_hour = 0
  expect first_plan(day).holds == [none]

  day.water.litres = 1499
  expect first_plan(day).holds == [:water] and first_plan(day).runs.is_empty()
}

test "pulping is put off until the spring can supply the washing in time" {
  var day = day_with([("a", 400_000)])
  day.water.litres = 500
  day.water.spring_litres_per_hour = 30
  [run] = first_plan(day).runs else panic("there's one run")
  expect run.wash == Slot { start: 1400, end: 1430 } and run.pulp == Slot { start: 220, end: 260 }
}

test "a lot is held when the tanks run out, or the pulper can't finish it in time" {
  expect first_plan(day_with([("a", 1), ("b", 1), ("c", 1), ("d", 1)])).holds
    == [none, none, none, :equipment]

  var day = day_with([("a", 400_000)])
  day.limits.pulp_within = 40
  expect first_plan(day).holds == [none]
  day.limits.pulp_within = 39
  expect first_plan(day).holds == [:equipment]
  expect plan(Mill.new(day, 39)).holds == [:too_late]
}

test "a tank is used again once it has been washed out" {
  var day = day_with([("a", 400_000), ("b", 100_000)])
  day.tanks.truncate(1)
  day.limits.pulp_within = 1440
  expect first_plan(day).runs.map(run => run.pulp.start) == [0, 1030]
}

test "a batch is no larger than the reservoir can wash" {
  var day = day_with([("a", 400_000)])
  day.water.reservoir_litres = 1500
  day.washer.litres_per_tonne = 5000
  expect first_plan(day).fillings() == [(0, 300_000), (2, 100_000)]
}

test "a batch is no larger than the reservoir can pulp" {
  var day = day_with([("a", 400_000)])
  day.water.reservoir_litres = 1500
  day.pulper.litres_per_tonne = 5000
  day.water.spring_litres_per_hour = 600
  expect first_plan(day).fillings() == [(0, 300_000), (2, 100_000)]
}

test "a batch is no larger than can be washed between the limits, with the spare time left" {
  var day = day_with([("a", 400_000)])
  day.washer.grams_per_hour = 100_000
  day.limits.pulp_within = 1440
  expect first_plan(day).fillings() == [(0, 350_000), (2, 50_000)]
}

test "lots go in the order that they were picked, and none before it's picked" {
  var day = day_with([("a", 1000), ("b", 1000)])
  day.lots[0].picked = 100
  expect first_plan(day).runs.map(run => (run.load.portions[0].lot, run.pulp.start))
    == [(1, 0), (0, 100)]
}

test "nothing more is admitted while coffee in a tank is short of water" {
  var mill = Mill.new(day_with([("a", 400_000), ("b", 1000)]), 0)
  mill.start_pulping(plan(mill).runs[0].load)
  mill.set_spring(0)
  mill.set_water(1199)
  expect plan(mill).holds == [none, :water] and plan(mill).runs.is_empty()
}

test "a day with no lots, tanks or beds has an empty plan" {
  expect first_plan(day_with([])) == Plan { turns: [], runs: [], holds: [] }
  expect first_plan(Day { ..day_with([("a", 1)]), tanks: [] }).holds == [:equipment]
  expect first_plan(Day { ..day_with([("a", 1)]), beds: [] }).holds == [:drying_space]
}

fn Plan.lots_by_run(self) -> List<List<Size>> {
  @runs.map(run => run.load.portions.map(portion => portion.lot))
}

test "small lots share a tank with their own variety, and with no other" {
  planned = first_plan(day_with([("a", 100_000), ("b", 1), ("a", 150_000), ("a", 1), ("A", 1)]))
  expect planned.lots_by_run() == [[0, 2], [1], [3]]
  expect planned.holds == [none, none, none, none, :equipment]
}

test "a lot joins the last portion of a divided one" {
  expect first_plan(day_with([("a", 500_000), ("a", 50_000)])).lots_by_run() == [[0], [0, 1]]
}

test "sharing a tank doesn't get a lot past the need for water or drying space" {
  var day = day_with([("a", 100_000), ("a", 100_000)])
  day.water.spring_litres_per_hour = 0
  day.water.litres = 599
  expect first_plan(day).holds == [none, :water]

  day.water.litres = 600
  expect first_plan(day).lots_by_run() == [[0, 1]]
  day.beds.truncate(1)
  day.beds[0].grams = 199_999
  expect first_plan(day).holds == [none, :drying_space]
}

test "a tank isn't kept waiting for a lot that hasn't been picked" {
  var day = day_with([("a", 1000), ("a", 1000)])
  day.lots[1].picked = 1
  expect first_plan(day).lots_by_run() == [[0], [1]]
}

test "a lot doesn't join a tank if that would take the first one past its limit for pulping" {
  var day = day_with([("a", 100_000), ("a", 100_000)])
  day.lots[1].picked = 10
  day.limits.pulp_within = 30
  expect plan(Mill.new(day, 10)).lots_by_run() == [[0, 1]]
  expect plan(Mill.new(day, 11)).lots_by_run() == [[0], [1]]
}

test "the rest of a lot that has been begun goes before a lot that was picked earlier" {
  var day = day_with([("a", 100_000), ("b", 200_000)])
  day.lots[1].picked = 10
  var mill = Mill.new(day, 10)
  pulp(edit mill, [(1, 100_000)])
  expect plan(mill).lots_by_run() == [[1], [0]]

  day.beds = [Place { name: "B", grams: 299_999 }]
  mill = Mill.new(day, 10)
  pulp(edit mill, [(1, 100_000)])
  expect plan(mill).holds == [:drying_space, none]
}

test "a new lot doesn't share a tank to get ahead of one that has been begun" {
  var day = day_with([("a", 100_000), ("b", 100_000), ("a", 50_000)])
  day.tanks.push(Place { name: "T4", grams: 250_000 })
  day.beds = [Place { name: "B", grams: 249_999 }]
  var mill = Mill.new(day, 0)
  pulp(edit mill, [(0, 50_000)])
  pulp(edit mill, [(1, 50_000)])
  expect plan(mill).holds == [none, none, :drying_space]
}

test "a begun lot that's held doesn't stop others from sharing a tank" {
  var mill = Mill.new(day_with([("a", 2_000_000), ("b", 1000), ("b", 1000)]), 0)
  pulp(edit mill, [(0, 1000)])
  expect plan(mill).lots_by_run() == [[1, 2]]
}

test "new lots never cost a begun one its place in the plan" (
  lots: [(UpTo4, UpTo4, Bool); 5],
  drying: UpTo4,
  litres: UpTo4,
) {
  var day = day_with(lots.map(((size, _, is_b)) => {
    (if is_b { "b" } else { "a" }, Grams(20_000 + size * 10_000))
  }))

  for index, (_, picked, _) in lots { day.lots[index].picked = picked }
  day.tanks = List.filled_by(6, index => Place { name: "T{index}", grams: 100_000 })
  day.beds = [Place { name: "B", grams: 60_000 + drying * 30_000 }]
  day.water.litres = 180 + litres * 90
  day.water.spring_litres_per_hour = 0

  var with_new = Mill.new(day, 5), alone = Mill.new(Day { ..day, lots: day.lots[..3] }, 5)
  for lot in 0..3 {
    pulp(edit with_new, [(lot, 10_000)])
    pulp(edit alone, [(lot, 10_000)])
  }

  for lot, hold in plan(alone).holds {
    if hold is none { expect plan(with_new).holds[lot] is none }
  }
}

// The example's mill with more tanks, ample beds and little water. Each lot is its own variety.
fn low_water_day(
  sizes: [UpTo9],
  lots: [UpTo9],
  litres: UpTo9,
  spring: UpTo9,
  pulp_within: UpTo9,
) -> Day {
  var day = day_with(lots.map(size => ("a", Grams(300_000 + size * 70_000))))
  for edit lot in day.lots { lot.variety = lot.name }
  for index, size in sizes {
    day.tanks.push(Place { name: "U{index}", grams: 100_000 + size * 100_000 })
  }

  day.beds[0].grams = 3_000_000
  day.water.litres = 100 + litres * 100
  day.water.spring_litres_per_hour = 40 + spring * 15
  day.limits.pulp_within = 240 + pulp_within * 180
  day
}

test "a lot that fits the smaller tanks is never held because larger ones are listed" (
  sizes: [UpTo9; 5],
  size: UpTo9,
  litres: UpTo9,
  spring: UpTo9,
  pulp_within: UpTo9,
) {
  day = low_water_day(sizes, [size], litres, spring, pulp_within)
  is_planned = first_plan(day).holds == [none]
  for largest in day.tanks {
    smaller = Day { ..day, tanks: day.tanks.filter(tank => tank.grams <= largest.grams) }
    if first_plan(smaller).holds == [none] { expect is_planned }
  }
}

test "a lot takes the first try that fits, as if no size were skipped" (
  sizes: [UpTo9; 4],
  lots: [UpTo9; 3],
  litres: UpTo9,
  spring: UpTo9,
  pulp_within: UpTo9,
) {
  day = low_water_day(sizes, lots, litres, spring, pulp_within)
  mill = Mill.new(day, 0)
  var draft = Draft.new(mill, washing.rota(mill))
  for lot in 0..lots.size {
    for largest in day.tanks.map(tank => tank.grams).sorted().reversed() {
      draft = draft.divided(mill, lot, smaller_than: largest + 1).found else continue
      break
    }
  }

  expect plan(mill).runs == draft.runs
}

test "each lot starts with every tank" {
  var day = low_water_day([7], [5, 5], 2, 3, 0)
  day.limits.pulp_within = 300
  day.lots[1].picked = 5000  // The reservoir is full by then.
  expect first_plan(day).fillings() == [(0, 400_000), (2, 250_000), (3, 650_000)]
}
