// The one way to start pulping. The planner proposes, and this checks its plan from the weights up,
// by sums and not by the planner's own forecast.
part proofs/admission

import ./coverage { Task }
import ./day { Machine }
import ./mill { Load, Mill }
import ./planner { Plan, Run }
import ./timetable { Slot, Station, expected_end }
import ./washing { Turn }
import ./water { Draw, Reservoir, drops_per_litre }

pub fn pulp_first_run(edit mill: Mill, plan: Plan) {
  require covers_first_run(mill, plan)
  claim before Mill.start_pulping(state, load) {
    coverage.admits_first_run(state, plan) and load == plan.runs[0].load
  }

  // allow(slow-guard): this runs once for each batch.
  mill.start_pulping(plan.runs[0].load)
}

// Whether the plan starts a run now, and has water and drying space for all that's left of each lot
// in it, on top of the coffee that's already in tanks. Water only counts if it comes in time.
pub fn covers_first_run(mill: Mill, plan: Plan) -> Bool {
  claim if result { coverage.admits_first_run(mill, plan) }

  first = plan.runs.first() else return false
  first.pulp.start == mill.now
    and first.load.portions.all(portion => {
      plan.runs.sum(run => run.load.grams_of(portion.lot)) == mill.unpulped[portion.lot]
    })
    and has_drying_space(mill, plan)
    and has_water_in_time(mill, plan)
}

fn has_drying_space(mill: Mill, plan: Plan) -> Bool {
  claim result == coverage.has_drying_space(mill, plan)

  plan.runs.sum(run => run.load.grams()) <= mill.free_drying_grams()
}

fn has_water_in_time(mill: Mill, plan: Plan) -> Bool {
  claim if result { coverage.has_water(mill, plan) }
  claim if result { coverage.is_in_time(mill, plan) }

  if not has_every_turn(mill, plan.turns) { return false }

  (pulping, being_washed) = (draws_under_way(mill, :pulper), draws_under_way(mill, :washer))
  (pulpings, washings) = (planned_pulpings(mill, plan), planned_washings(mill, plan))
  prove as_tasks(pulping + being_washed + (pulpings + washings))
    == as_tasks(pulping) + as_tasks(being_washed) + (as_tasks(pulpings) + as_tasks(washings))
  at_washer = being_washed + washings
  plan.runs.all(run => is_run_in_time(mill, run))
    and plan.turns.all(turn => is_turn_in_time(mill, turn, at_washer))
    and is_one_at_a_time(pulping, pulpings)
    and is_one_at_a_time(being_washed, washings)
    and has_water(mill.reservoir, mill.now, pulping + being_washed, pulpings + washings)
}

// Whether the batches that still have to be washed have a slot each, and no others do.
fn has_every_turn(mill: Mill, turns: [Turn]) -> Bool {
  claim if result { coverage.has_every_turn(mill, turns) }

  turns.all(turn => turn.batch < mill.batches.size and turn.slot is not none)
    and every index, batch in mill.batches {
      turns.count(turn => turn.batch == index)
        == if batch.stage is :pulping(_) | :fermenting(_) { 1 } else { 0 }
    }
}

fn draw_of(machine: Machine, load: Load, slot: Slot) -> Draw {
  Draw { start: slot.start, end: slot.end, litres: machine.litres_for(load.grams()) }
}

fn draws_under_way(mill: Mill, station: Station) -> List<Draw> {
  claim as_tasks(result) == coverage.under_way(mill, station, mill.batches)
  claim every draw in result { draw.litres >= 0 and draw.start <= draw.end }

  var draws = List<Draw>()
  for index, batch in mill.batches {
    invariant as_tasks(draws) == coverage.under_way(mill, station, mill.batches[..index])

    (machine, issued) = match (station, batch.stage) {
      (:pulper, :pulping(since)) => (mill.day.pulper, since)
      (:washer, :washing(_, since)) => (mill.day.washer, since)
      else => continue
    }

    end = expected_end(machine, batch.load.grams(), issued, mill.now)
    draws.push(draw_of(machine, batch.load, Slot { start: issued, end }))
  }

  draws
}

fn planned_pulpings(mill: Mill, plan: Plan) -> List<Draw> {
  claim as_tasks(result) == coverage.planned_pulpings(mill, plan)

  plan.runs.map(run => draw_of(mill.day.pulper, run.load, run.pulp))
}

fn planned_washings(mill: Mill, plan: Plan) -> List<Draw> {
  claim as_tasks(result) == coverage.planned_washings(mill, plan)

  turns = plan.turns.map(turn => {
    slot = turn.slot else panic("every turn has a slot")
    draw_of(mill.day.washer, mill.batches[turn.batch].load, slot)
  })

  turns + plan.runs.map(run => draw_of(mill.day.washer, run.load, run.wash))
}

fn is_run_in_time(mill: Mill, run: Run) -> Bool {
  claim result == coverage.is_run_in_time(mill, run)

  (day, grams) = (mill.day, run.load.grams())
  run.pulp.start >= mill.now
    and run.pulp.end == run.pulp.start + day.pulper.minutes_for(grams)
    and run.wash.end == run.wash.start + day.washer.minutes_for(grams)
    and run.wash.start >= run.pulp.end + day.limits.ferment_at_least
    and run.wash.end <= run.pulp.end + day.limits.ferment_at_most - day.limits.spare
}

// A late crew can make a batch overlong, and that needn't stop the pulping. But then it mustn't be
// waiting for water, so the washer has to have had no room for it any sooner.
fn is_turn_in_time(mill: Mill, turn: Turn, at_washer: [Draw]) -> Bool {
  claim if result { coverage.is_turn_in_time(mill, turn, as_tasks(at_washer)) }

  slot = turn.slot else return false
  (day, batch) = (mill.day, mill.batches[turn.batch])
  pulped: Int = match batch.stage {
    :pulping(issued) => expected_end(day.pulper, batch.load.grams(), issued, mill.now)
    :fermenting(since) => since
    :washing(_, _) | :spreading(_, _) | :drying(_, _, _) => return false
  }

  ready = max(pulped + day.limits.ferment_at_least, mill.now)
  slot.start >= ready
    and slot.end == slot.start + day.washer.minutes_for(batch.load.grams())
    and (slot.end <= pulped + day.limits.ferment_at_most or is_first_room(slot, ready, at_washer))
}

fn is_first_room(slot: Slot, ready: Int, bookings: [Draw]) -> Bool {
  claim if result {
    coverage.has_no_room(as_tasks(bookings), slot.end - slot.start, ready, slot.start)
  }

  var free_at = ready
  for other in bookings.sorted_by(draw => draw.start) {
    invariant every start in ready..free_at {
      any booked in bookings {
        booked.start < start + slot.end - slot.start and start < booked.end <= slot.start
      }
    }

    if other.end <= slot.start and other.start < free_at + slot.end - slot.start {
      free_at = max(free_at, other.end)
    }
  }

  free_at >= slot.start
}

fn is_one_at_a_time(under_way: [Draw], planned: [Draw]) -> Bool {
  claim if result {
    coverage.is_one_at_a_time(as_tasks(under_way), as_tasks(planned))
  }

  every index, draw in planned {
    under_way.all(other => is_apart(draw, other))
      and planned[..index].all(other => is_apart(draw, other))
  }
}

fn is_apart(one: Draw, other: Draw) -> Bool { one.end <= other.start or other.end <= one.start }

spec fn as_tasks(draws: [Draw]) -> [Task] {
  draws.map(draw => Task { start: draw.start, end: draw.end, drops: draw.litres * 60 })
}

// Whether each promised draw finds its water in the reservoir as it starts.
fn has_water(reservoir: Reservoir, now: Int, under_way: [Draw], promised: [Draw]) -> Bool {
  proved require every draw in under_way + promised { draw.litres >= 0 and draw.start <= draw.end }
  proved require every draw in promised { draw.start >= now }
  claim if result {
    every draw in promised {
      draw.litres == 0
        or coverage.is_supplied_at(reservoir, now, as_tasks(under_way + promised), draw.start)
    }
  }

  latest_first = (under_way + promised).sorted_by(draw => -draw.end)
  prove every draw in promised {
    coverage.is_supplied_at(reservoir, now, as_tasks(latest_first), draw.start)
      == coverage.is_supplied_at(reservoir, now, as_tasks(under_way + promised), draw.start)
  } by {
    order_is_ignored(reservoir, now, latest_first, under_way + promised, draw.start)
  }

  promised.all(draw => draw.litres == 0 or has_water_at(reservoir, now, latest_first, draw.start))
}

// When a draw starts, those that have started can't have taken more than the present level and the
// spring have provided. Nor can those that end after any earlier time have taken more than a full
// reservoir and what the spring has brought since. But the reservoir is at worst empty as a draw
// ends, so nothing before then matters if the spring alone supplies those that end later.
fn has_water_at(reservoir: Reservoir, now: Int, latest_first: [Draw], minute: Int) -> Bool {
  proved require now <= minute
  proved require every later, draw in latest_first {
    every earlier in 0..later { latest_first[earlier].end >= draw.end }
  }

  proved require every draw in latest_first { draw.litres >= 0 and draw.start <= draw.end }
  claim if result {
    coverage.is_supplied_at(reservoir, now, as_tasks(latest_first), minute)
  }

  var drops = 0
  for index, draw in latest_first {
    invariant drops == begun(as_tasks(latest_first[..index]), minute)
    invariant fits_after_any_refill(reservoir, now, as_tasks(latest_first[..index]), minute)

    if draw.start > minute { continue }
    refill = reservoir.spring * max(minute - draw.end, 0)
    if now <= draw.end <= minute and drops <= refill {
      proof later_ones_suffice(reservoir, now, as_tasks(latest_first), minute, index)
      return true
    }

    drops += draw.litres * drops_per_litre
    if drops > reservoir.capacity * drops_per_litre + refill { return false }
  }

  if drops > reservoir.drops + reservoir.spring * (minute - now) { return false }
  proof level_keeps_up(reservoir, now, as_tasks(latest_first), minute, now, minute)
  true
}
