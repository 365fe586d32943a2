// The one way to start pulping. The planner proposes, and this checks its plan from the weights up,
// by sums and not by the planner's own forecast.
import ./mill { Mill }
import ./planner { Plan }
import ./timetable { expected_end }
import ./water { Draw, Reservoir, drops_per_litre }

pub fn pulp_first_run(edit mill: Mill, plan: Plan) {
  require covers_first_run(mill, plan)

  // allow(slow-guard): this runs once for each batch.
  mill.start_pulping(plan.runs[0].load)
}

// Whether the plan starts a run now, and has water and drying space for all that's left of each lot
// in it, on top of the coffee that's already in tanks.
pub fn covers_first_run(mill: Mill, plan: Plan) -> Bool {
  first = plan.runs.first() else return false
  promised = planned_draws(mill, plan) else return false
  first.pulp.start == mill.now
    and first.load.portions.all(portion => {
      plan.runs.sum(run => run.load.grams_of(portion.lot)) == mill.unpulped[portion.lot]
    })
    and plan.runs.sum(run => run.load.grams()) <= mill.free_drying_grams()
    and has_water(mill.reservoir, mill.now, draws_under_way(mill), promised)
}

// Returns none if a batch that still has to be washed has no turn.
fn planned_draws(mill: Mill, plan: Plan) -> List<Draw>? {
  (pulper, washer) = (mill.day.pulper, mill.day.washer)
  var draws = List<Draw>()
  for index, batch in mill.batches {
    if batch.stage is :pulping(_) | :fermenting(_) {
      slot = try (try plan.turns.first_where(turn => turn.batch == index)).slot
      litres = washer.litres_for(batch.load.grams())
      draws.push(Draw { start: slot.start, end: slot.end, litres })
    }
  }

  for run in plan.runs {
    grams = run.load.grams()
    draws.push(Draw { start: run.pulp.start, end: run.pulp.end, litres: pulper.litres_for(grams) })
    draws.push(Draw { start: run.wash.start, end: run.wash.end, litres: washer.litres_for(grams) })
  }

  draws
}

fn draws_under_way(mill: Mill) -> List<Draw> {
  var draws = List<Draw>()
  for batch in mill.batches {
    (machine, issued) = match batch.stage {
      :pulping(since) => (mill.day.pulper, since)
      :washing(_, since) => (mill.day.washer, since)
      :fermenting(_) | :spreading(_, _) | :drying(_, _, _) => continue
    }

    grams = batch.load.grams()
    end = expected_end(machine, grams, issued, mill.now)
    draws.push(Draw { start: issued, end, litres: machine.litres_for(grams) })
  }

  draws
}

// When a draw starts, those that have started can't have taken more than the present level and the
// spring have provided. Nor can those that end after any earlier time have taken more than a full
// reservoir and what the spring has brought since.
fn has_water(reservoir: Reservoir, now: Int, under_way: [Draw], promised: [Draw]) -> Bool {
  latest_first = (under_way + promised).sorted_by(draw => -draw.end)
  for draw in promised {
    if draw.litres == 0 { continue }
    var drops = 0
    for other in latest_first {
      if other.start > draw.start { continue }
      drops += other.litres * drops_per_litre
      refill = reservoir.spring * max(draw.start - other.end, 0)
      if drops > reservoir.capacity * drops_per_litre + refill { return false }
    }

    if drops > reservoir.drops + reservoir.spring * (draw.start - now) { return false }
  }

  true
}
