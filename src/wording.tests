import ./samples { example_day }
import ./timetable { Slot }

test "a batch that doesn't fit on what's left of a bed goes on to the next" {
  day = example_day()
  var mill = Mill.new(day, day.opens)
  for index, run in planner.plan(mill).runs {
    mill.start_pulping(run.load)
    mill.confirm(index, :pulp, mill.now)
  }

  expect beds(mill, 0) == "Patio (400 kg)"
  expect beds(mill, 1) == "Patio (200 kg), Roof (152.5 kg)"
  expect beds(mill, 2) == "Roof (180.25 kg)"
}

test "a turn that ends in the last allowed minute isn't called overlong" {
  day = example_day()
  mill = Mill.new(day, day.opens)
  slot = Slot { start: day.opens, end: day.opens + 30 }
  expect turn(mill, Turn { batch: 0, limit: slot.end, slot }) == "Jan 06 14:00"
  expect turn(mill, Turn { batch: 0, limit: slot.end - 1, slot }) == "Jan 06 14:00, overlong by 1m"
}

test "the overview has the batches in tanks, and says which are in trouble" {
  day = example_day()
  var mill = Mill.new(day, day.opens)
  mill.start_pulping(planner.plan(mill).runs[0].load)
  mill.set_water(400)
  mill.set_spring(30)
  expect overview(mill, planner.plan(mill)) == """
    Plan at Jan 06 14:00, with 400 L of water and a spring of 30 L an hour:
    Batch  Tank  Pulp       Wash                             Coffee
    1      T1    under way  Jan 07 16:40, overlong by 6h30m  400 kg of Ridge (Caturra)
    Holding 262.5 kg of Ridge: not enough water.
    Holding 180.25 kg of Creek: not enough water.
    Holding 90 kg of Gate: not enough water.
    Holding 300 kg of Hollow: not enough water.

    """
}
