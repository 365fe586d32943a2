// What it means for a plan to have water and drying space. These definitions are only for claims,
// and share no code with the planner or with the check that's proved against them.
import ./day { Machine }
import ./mill { Batch, Load, Mill }
import ./planner { Plan, Run }
import ./timetable { Station }
import ./washing { Turn }
import ./water { Reservoir }

// The spec's rule for pulping.
pub spec fn admits_first_run(mill: Mill, plan: Plan) -> Bool {
  plan.runs.first() is some(first)
    and first.pulp.start == mill.now
    and has_whole_lots(mill, plan, first.load)
    and has_drying_space(mill, plan)
    and has_water(mill, plan)
    and is_in_time(mill, plan)
}

// Whether the plan's runs hold all that's left of each lot in the load.
spec fn has_whole_lots(mill: Mill, plan: Plan, load: Load) -> Bool {
  every portion in load.portions {
    mill.unpulped.get(portion.lot) is some(left)
      and left == plan.runs.sum(run => {
        run.load.portions.sum(part => if part.lot == portion.lot { part.grams } else { 0 })
      })
  }
}

// Whether the beds hold all that has been pulped, and all that's planned.
pub spec fn has_drying_space(mill: Mill, plan: Plan) -> Bool {
  mill.batches.sum(batch => weight(batch.load)) + plan.runs.sum(run => weight(run.load))
    <= mill.day.beds.sum(bed => bed.grams)
}

// Whether every batch that awaits washing has a turn, and each planned pulping and washing finds
// its water in the reservoir as it starts.
pub spec fn has_water(mill: Mill, plan: Plan) -> Bool {
  planned = planned_pulpings(mill, plan) + planned_washings(mill, plan)
  all = under_way(mill, :pulper, mill.batches) + under_way(mill, :washer, mill.batches) + planned
  has_every_turn(mill, plan.turns) and every task in planned {
    task.drops == 0 or is_supplied_at(mill.reservoir, mill.now, all, task.start)
  }
}

pub spec fn has_every_turn(mill: Mill, turns: [Turn]) -> Bool {
  every index, batch in mill.batches {
    if batch.stage is :pulping(_) | :fermenting(_) {
      any turn in turns { turn.batch == index and turn.slot is not none }
    }
  }
}

// Whether the machines can keep to the plan's times, and its water comes soon enough to be of use.
pub spec fn is_in_time(mill: Mill, plan: Plan) -> Bool {
  (being_washed, washings) = (under_way(mill, :washer, mill.batches), planned_washings(mill, plan))
  is_one_at_a_time(under_way(mill, :pulper, mill.batches), planned_pulpings(mill, plan))
    and is_one_at_a_time(being_washed, washings)
    and every run in plan.runs { is_run_in_time(mill, run) }
    and every turn in plan.turns { is_turn_in_time(mill, turn, being_washed + washings) }
}

pub spec fn is_one_at_a_time(open: [Task], planned: [Task]) -> Bool {
  every index, task in planned {
    every other in open + planned[..index] { task.end <= other.start or other.end <= task.start }
  }
}

pub spec fn is_run_in_time(mill: Mill, run: Run) -> Bool {
  limits = mill.day.limits
  mill.now <= run.pulp.start
    and run.pulp.end - run.pulp.start == minutes(mill.day.pulper, run.load)
    and run.wash.end - run.wash.start == minutes(mill.day.washer, run.load)
    and limits.ferment_at_least <= run.wash.start - run.pulp.end
    and run.wash.end - run.pulp.end + limits.spare <= limits.ferment_at_most
}

// A batch in a tank is only overlong if the washer had no room for it sooner.
pub spec fn is_turn_in_time(mill: Mill, turn: Turn, washings: [Task]) -> Bool {
  (some(batch), some(slot)) = (mill.batches.get(turn.batch), turn.slot) else return false
  pulped: Int = match batch.stage {
    :pulping(issued) => open_task_of(mill.day.pulper, batch.load, issued, mill.now).end
    :fermenting(since) => since
    else => return false
  }

  ready = max(pulped + mill.day.limits.ferment_at_least, mill.now)
  length = minutes(mill.day.washer, batch.load)
  ready <= slot.start
    and slot.end - slot.start == length
    and (slot.end - pulped <= mill.day.limits.ferment_at_most
      or has_no_room(washings, length, ready, slot.start))
}

// Whether a task of this length that started in `from..until` would run into one that ends by then.
pub spec fn has_no_room(tasks: [Task], length: Int, from: Int, until: Int) -> Bool {
  every start in from..until {
    any task in tasks { task.start < start + length and start < task.end <= until }
  }
}

// A machine's work on one load. A drop is a sixtieth of a litre.
pub spec data Task { start: Int, end: Int, drops: Int }

spec fn weight(load: Load) -> Int { load.portions.sum(portion => portion.grams) }

spec fn minutes(machine: Machine, load: Load) -> Int {
  (weight(load) * 60).ceil_div(machine.grams_per_hour)
}

spec fn task_of(machine: Machine, load: Load, start: Int, end: Int) -> Task {
  Task { start, end, drops: (weight(load) * machine.litres_per_tonne).ceil_div(1_000_000) * 60 }
}

// An overdue task is taken to end in the next minute.
spec fn open_task_of(machine: Machine, load: Load, issued: Int, now: Int) -> Task {
  due = issued + minutes(machine, load)
  task_of(machine, load, issued, if due < now { now + 1 } else { due })
}

pub spec fn under_way(mill: Mill, station: Station, batches: [Batch]) -> [Task] {
  last = batches.last() else return []
  under_way(mill, station, batches[..batches.size - 1]) + match (station, last.stage) {
    (:pulper, :pulping(issued)) => [open_task_of(mill.day.pulper, last.load, issued, mill.now)]
    (:washer, :washing(_, issued)) => [open_task_of(mill.day.washer, last.load, issued, mill.now)]
    else => []
  }
}

pub spec fn planned_pulpings(mill: Mill, plan: Plan) -> [Task] {
  plan.runs.map(run => task_of(mill.day.pulper, run.load, run.pulp.start, run.pulp.end))
}

pub spec fn planned_washings(mill: Mill, plan: Plan) -> [Task] {
  turns = plan.turns.map(turn => match (mill.batches.get(turn.batch), turn.slot) {
    (some(batch), some(slot)) => task_of(mill.day.washer, batch.load, slot.start, slot.end)
    else => Task { start: 0, end: 0, drops: 0 }
  })

  turns + plan.runs.map(run => task_of(mill.day.washer, run.load, run.wash.start, run.wash.end))
}

// Follows the reservoir minute by minute from `now`. A task's water is only taken out as it ends,
// which lets the most overflow. One that needs more than is there leaves it empty.
pub spec fn level(reservoir: Reservoir, now: Int, tasks: [Task], minute: Int) -> Int {
  decreases minute - now
  claim result >= 0

  if minute <= now {
    taken = tasks.sum(task => if task.end <= now { task.drops } else { 0 })
    return max(reservoir.drops - taken, 0)
  }

  filled = min(level(reservoir, now, tasks, minute - 1) + reservoir.spring, reservoir.capacity * 60)
  max(filled - tasks.sum(task => if task.end == minute { task.drops } else { 0 }), 0)
}

// Whether the reservoir then holds all the water of every task that has begun and not ended.
pub spec fn is_supplied_at(reservoir: Reservoir, now: Int, tasks: [Task], minute: Int) -> Bool {
  tasks.sum(task => if task.start <= minute < task.end { task.drops } else { 0 })
    <= level(reservoir, now, tasks, minute)
}
