// What it means for a plan to have water for its tasks. These definitions are only for claims, and
// share no code with the planner or with the check that's proved against them.
import ./water { Reservoir }

// A machine's work on one load. A drop is a sixtieth of a litre.
pub spec data Task { start: Int, end: Int, drops: Int }

// Follows the reservoir minute by minute from `now`. A task's water is only taken out as it ends,
// which lets the most overflow.
pub spec fn level(reservoir: Reservoir, now: Int, tasks: [Task], minute: Int) -> Int {
  decreases minute - now

  if minute <= now {
    return reservoir.drops - tasks.sum(task => if task.end <= now { task.drops } else { 0 })
  }

  filled = level(reservoir, now, tasks, minute - 1) + reservoir.spring
  min(filled, reservoir.capacity * 60)
    - tasks.sum(task => if task.end == minute { task.drops } else { 0 })
}

// Whether the reservoir then holds all the water of every task that has begun and not ended.
pub spec fn is_supplied_at(reservoir: Reservoir, now: Int, tasks: [Task], minute: Int) -> Bool {
  tasks.sum(task => if task.start <= minute < task.end { task.drops } else { 0 })
    <= level(reservoir, now, tasks, minute)
}
